// How stand-ins judge what they might sing. Each judgment is a cost, and lower is better.
import ./keys { Key }
import ./pitch { Pitch }
import ./score { Parts, Section }

pub const strongest = 10

pub type Liking = Int where 0 <= it <= strongest

// `open` is the liking for bare fifths and octaves over chords with a third in them. `steps` is the
// liking for moving to a neighboring note over leaping.
pub data Taste { open: Liking, steps: Liking }

pub type Quality = open | steps

pub const customary = Taste { open: 7, steps: 7 }

// Returns the average of what people have stated, to the nearest whole number.
pub fn consensus(stated: [Liking]) -> Liking? {
  if stated.is_empty() { return none }
  (2 * stated.sum() + stated.size) / (2 * stated.size)
}

// ## Intervals, which are counted in semitones

pub fn is_clash(key: Key, one: Pitch, other: Pitch) -> Bool {
  key.interval(one, other) is 1 | 2 | 6 | 10 | 11
}

// A sixth counts too, since it's a third turned over.
pub fn is_third(key: Key, one: Pitch, other: Pitch) -> Bool {
  key.interval(one, other) is 3 | 4 | 8 | 9
}

fn is_fourth(key: Key, one: Pitch, other: Pitch) -> Bool { key.interval(one, other) == 5 }

// ## Chords

// This outweighs all the other costs of a note, so a stand-in never clashes if it has a choice.
const clash_cost = 10_000

const unison_cost = 4                 // for each two parts on the same pitch
const under_the_bass_cost = 40        // for each part that's lower than the bass
const fourth_from_the_bass_cost = 12  // since a chord that stands on a fourth sounds unsettled
const one_note_cost = 30              // for a chord that has only unisons and octaves
const disliked_chord_cost = 6         // for each point of liking for the other kind, open or full

// A section that's silent has none.
pub fn Taste.chord_cost(self, key: Key, sounding: Parts<Pitch?>) -> Int {
  var cost = 0, has_third = false, is_one_note = true
  for index, upper_section in Section.all {
    upper = sounding.at(upper_section) else continue
    for lower_section in Section.all[index + 1..] {
      lower = sounding.at(lower_section) else continue
      if is_clash(key, upper, lower) { cost += clash_cost }
      if is_third(key, upper, lower) { has_third = true }
      if key.interval(upper, lower) != 0 { is_one_note = false }
      if upper == lower { cost += unison_cost }

      // The upper parts cross freely in this music, but the bass holds the chord up.
      if lower_section is :bass {
        if upper < lower { cost += under_the_bass_cost }
        if is_fourth(key, upper, lower) { cost += fourth_from_the_bass_cost }
      }
    }
  }

  if is_one_note { cost += one_note_cost }
  cost + disliked_chord_cost * if has_third { @open } else { strongest - @open }
}

// ## Moves

const repeat_cost = 10  // A part that stays on one note is dull to sing.

// A leap is awkward if it's over an octave, or between two notes that would clash.
const awkward_leap_cost = 60
const awkward_leap_cost_per_letter = 8

// The more that steps are liked, the less a step costs, and the more a leap does.
pub fn Taste.move_cost(self, key: Key, from: Pitch, to: Pitch) -> Int {
  distance = (to - from).abs()
  is_awkward = distance > pitch.octave or (distance > 1 and is_clash(key, from, to))
  if is_awkward {
    return awkward_leap_cost + awkward_leap_cost_per_letter * distance
  }

  match distance {
    0 => repeat_cost
    1 => strongest - @steps
    else => distance + @steps * (distance - 1)
  }
}

// ## Cadences

const bass_off_the_key_note_cost = 60
const outside_the_chord_cost = 80

// A verse begins and ends at home, on the key's own chord with the key note in the bass.
pub fn cadence_cost(key: Key, section: Section, sung: Pitch) -> Int {
  match key.degree(sung) {
    :key_note => 0
    :third | :fifth => if section is :bass { bass_off_the_key_note_cost } else { 0 }
    :second | :fourth | :sixth | :seventh => outside_the_chord_cost
  }
}
