// How stand-ins judge what they might sing. Each judgment is a cost, and lower is better.
import ./keys { Key }
import ./pitch { Pitch }
import ./score { Parts, Section }

pub const strongest = 10

pub type Liking = Int where 0 <= it <= strongest

// `open` is the liking for bare fifths and octaves over chords with a third in them. `steps` is the
// liking for moving to a neighboring note over leaping.
pub data Taste { open: Liking, steps: Liking }

pub type Quality = open | steps

pub const customary = Taste { open: 7, steps: 7 }

// Returns the average of what people have stated, to the nearest whole number.
pub fn consensus(stated: [Liking]) -> Liking? {
  if stated.is_empty() { return none }
  (2 * stated.sum() + stated.size) / (2 * stated.size)
}

// This outweighs all the other costs of a note, so a stand-in never clashes if it has a choice.
const clash_cost = 10_000

pub fn is_clash(key: Key, one: Pitch, other: Pitch) -> Bool {
  key.interval(one, other) is 1 | 2 | 6 | 10 | 11
}

// A sixth counts too, since it's a third turned over.
pub fn is_third(key: Key, one: Pitch, other: Pitch) -> Bool {
  key.interval(one, other) is 3 | 4 | 8 | 9
}

// A section that's silent has none.
pub fn Taste.chord_cost(self, key: Key, sounding: Parts<Pitch?>) -> Int {
  var cost = 0, has_third = false, is_one_note = true
  for index, upper_section in Section.all {
    upper = sounding.at(upper_section) else continue
    for lower_section in Section.all[index + 1..] {
      lower = sounding.at(lower_section) else continue
      if is_clash(key, upper, lower) { cost += clash_cost }
      if is_third(key, upper, lower) { has_third = true }
      if key.interval(upper, lower) != 0 { is_one_note = false }
      if upper == lower { cost += 4 }

      // The upper parts cross freely in this music, but the bass holds the chord up.
      if lower_section is :bass {
        if upper < lower { cost += 40 }
        if key.interval(upper, lower) == 5 { cost += 12 }
      }
    }
  }

  if is_one_note { cost += 30 }
  cost + 6 * if has_third { @open } else { strongest - @open }
}

pub fn Taste.move_cost(self, key: Key, from: Pitch, to: Pitch) -> Int {
  distance = (to - from).abs()
  is_awkward = distance > pitch.octave or (distance > 1 and is_clash(key, from, to))
  if is_awkward { return 60 + 8 * distance }
  match distance {
    0 => 10  // A part that stays on one note is dull to sing.
    1 => strongest - @steps
    else => distance + @steps * (distance - 1)
  }
}

// A verse begins and ends at home, on the key's own chord with the key note in the bass.
pub fn cadence_cost(key: Key, section: Section, sung: Pitch) -> Int {
  match key.degree(sung) {
    :key_note => 0
    :third | :fifth => if section is :bass { 60 } else { 0 }
    :second | :fourth | :sixth | :seventh => 80
  }
}
