// The stand-ins, who sing whatever people haven't written.
//
// They work as the shape-note composers did, adding one whole part at a time. Each finds its best
// line against what the others are singing, and then they go round again to listen to each other.
import random
import ./keys { Degree, Key, Mode }
import ./pitch { Pitch }
import ./score { Chord, Note, Parts, Section, Sketch }
import ./taste { Taste }

const order_of_entry: [Section; 4] = [:tenor, :bass, :treble, :alto]
const rounds = 3

// A stand-in leans toward a contour that turns this often, so that its line goes somewhere. The
// contour and a small cost on each note are random, which keeps the verses from all being the same.
const beats_per_turn = 4
const max_whim = 12
const straying_cost = 4  // for each step away from the contour

// This is for each other part that makes the same move, so that the parts don't sound like one.
const lockstep_cost = 9

// Every range spans this many letters.
const range_size = 11

claim every section: Section { section.lowest + range_size - 1 == section.highest }

// No stand-in's note sounds outside its section's range.
pub spec fn is_within_ranges(chords: [Chord], key: Key) -> Bool {
  every chord in chords {
    every section: Section {
      if chord.at(section) is :supplied(sung) { section.has_in_range(key.tone(sung)) }
    }
  }
}

// Every note and rest that a person wrote in `draft` is in `chords`, on the same beat, and nothing
// else there passes for a person's.
pub spec fn keeps_writing(draft: [Sketch], chords: [Chord]) -> Bool {
  chords.size == draft.size and every beat in 0..draft.size {
    every section: Section {
      match draft[beat].at(section) {
        some(:written(_)) | some(:rest) => draft[beat].at(section) == chords[beat].at(section)
        some(:supplied(_)) | none => chords[beat].at(section) is :supplied(_)
      }
    }
  }
}

// Every stand-in's note that `draft` has in this section is in `chords`, on the same beat. The
// exception is one that's out of range, which only a page saved under other ranges could bring.
pub spec fn keeps_supplied(draft: [Sketch], chords: [Chord], key: Key, section: Section) -> Bool {
  chords.size == draft.size and every beat in 0..draft.size {
    if draft[beat].at(section) is some(:supplied(sung)) and section.has_in_range(key.tone(sung)) {
      chords[beat].at(section) == :supplied(sung)
    }
  }
}

// The section has a stand-in's note that's 1, 2, 6, 10 or 11 semitones from a person's on this
// beat, ignoring octaves.
spec fn clashes_with_a_person(sketch: Sketch, key: Key, section: Section) -> Bool {
  sketch.at(section) is some(:supplied(sung)) and any other: Section {
    sketch.at(other) is some(:written(own))
      and (key.tone(sung).sound() - key.tone(own).sound()).abs() % 12 is 1 | 2 | 6 | 10 | 11
  }
}

// This is like `keeps_supplied`, but a note that clashes with a person's may have been replaced.
pub spec fn keeps_unless_clashing(
  draft: [Sketch],
  chords: [Chord],
  key: Key,
  section: Section,
) -> Bool {
  chords.size == draft.size and every beat in 0..draft.size {
    if draft[beat].at(section) is some(:supplied(sung)) and section.has_in_range(key.tone(sung)) {
      chords[beat].at(section) == :supplied(sung)
        or clashes_with_a_person(draft[beat], key, section)
    }
  }
}

// The stand-in chooses this note, since there's none there that it has to leave alone.
spec fn is_chosen(sketch: Sketch, key: Key, held: Parts<Bool>, section: Section) -> Bool {
  match sketch.at(section) {
    some(:written(_)) | some(:rest) => false
    some(:supplied(sung)) => not (held.at(section) and section.has_in_range(key.tone(sung)))
    none => true
  }
}

// If every note that has to be left alone on this beat is in the key's chord, so is one that's
// chosen. The bass's is then the key note, and in a minor key none is the third.
spec fn is_fit_ending(
  note: Note,
  sketch: Sketch,
  key: Key,
  held: Parts<Bool>,
  section: Section,
) -> Bool {
  is_led_away = any other: Section {
    not is_chosen(sketch, key, held, other)
      and sketch.at(other) is some(:written(kept) | :supplied(kept))
      and key.degree(kept) is :second | :fourth | :sixth | :seventh
  }

  if is_led_away or not is_chosen(sketch, key, held, section) { return true }
  note is :supplied(sung)
    and key.degree(sung) is :key_note | :third | :fifth
    and (section != :bass or key.degree(sung) == :key_note)
    and (key.mode != :minor or key.degree(sung) != :third)
}

pub spec fn ends_at_home(draft: [Sketch], chords: [Chord], key: Key, held: Parts<Bool>) -> Bool {
  sketch = draft.last() else return true
  chord = chords.last() else return false
  every section: Section { is_fit_ending(chord.at(section), sketch, key, held, section) }
}

// Leaves a gap in place of each stand-in's note that clashes with a person's.
pub fn without_clashes(draft: [Sketch], key: Key) -> List<Sketch> {
  claim result.size == draft.size and every beat in 0..draft.size {
    every section: Section {
      result[beat].at(section)
        == if clashes_with_a_person(draft[beat], key, section) {
          none
        } else {
          draft[beat].at(section)
        }
    }
  }

  draft.map(sketch => score.parts_by(section => {
    if must_give_way(sketch, key, section) { none } else { sketch.at(section) }
  }))
}

fn must_give_way(sketch: Sketch, key: Key, section: Section) -> Bool {
  claim result == clashes_with_a_person(sketch, key, section)

  some(:supplied(sung)) = sketch.at(section) else return false
  Section.all.any(
    other => sketch.at(other) is some(:written(own)) and taste.is_clash(key, sung, own)
  )
}

// Completes a draft. In a section that's `held`, earlier stand-in notes stay too, and only the gaps
// are filled. The same seed gives the same music.
pub fn harmonize(
  draft: [Sketch],
  key: Key,
  held: Parts<Bool>,
  liked: Taste,
  seed: Int,
) -> List<Chord> {
  claim is_within_ranges(result, key)
  claim keeps_writing(draft, result)
  claim ends_at_home(draft, result, key, held)
  claim every section: Section {
    if held.at(section) { keeps_supplied(draft, result, key, section) }
  }

  allowed = List.filled_by(draft.size, beat => score.parts_by(section => {
    allowed_notes(draft[beat], key, section, held, is_last: beat == draft.size - 1)
  }))

  picks = compose(allowed, key, liked, seed)
  List.filled_by(draft.size, beat => score.parts_by(section => {
    allowed[beat].at(section)[picks.at(section)[beat]]
  }))
}

// Returns the notes that a section may sing on one beat. The search only picks among these, so no
// cost can make it break a rule.
fn allowed_notes(
  sketch: Sketch,
  key: Key,
  section: Section,
  held: Parts<Bool>,
  is_last: Bool,
) -> List<Note> {
  claim every note in result {
    if is_chosen(sketch, key, held, section) {
      note is :supplied(sung) and section.has_in_range(key.tone(sung))
    } else {
      sketch.at(section) == note
    }
  }

  claim if is_last {
    every note in result { is_fit_ending(note, sketch, key, held, section) }
  }

  // The rules never leave a section with nothing to sing, which would stop the song.
  claim not result.is_empty()

  if settled_note(sketch, key, section, held) is some(note) { return [note] }
  is_home = is_last
    and Section.all.all(other => fits_home_chord(key, settled_note(sketch, key, other, held)))
  range_of(key, section)
    .filter(sung => not is_home or may_end_on(key.degree(sung), section, key.mode))
    .map(sung => Note.supplied(sung))
}

fn fits_home_chord(key: Key, note: Note?) -> Bool {
  sung = note?.pitch() else return true
  key.degree(sung) is :key_note | :third | :fifth
}

// Singers tell the key by the bass's last note, and leave the third out of a last minor chord.
table may_end_on(degree: Degree, section: Section, mode: Mode) -> Bool {
  :key_note | _     | _      => true
  _         | :bass | _      => false
  :fifth    | _     | _      => true
  :third    | _     | :major => true
  _         | _     | _      => false
}

fn range_of(key: Key, section: Section) -> List<Pitch> {
  claim every sung in result { section.has_in_range(key.tone(sung)) }
  claim any sung in result { key.degree(sung) is :key_note }

  letters: List<Pitch> = List.filled_by(range_size, rung => section.lowest + rung)

  // The key note comes within an octave above the lowest letter, clear of both ends of the range.
  spec home = key.signature.height + if key.mode is :major { 0 } else { 5 }
  spec above_lowest = 1 + (home - section.lowest - 1).floor_mod(pitch.octave)
  prove key.degree(letters[above_lowest]) is :key_note
  letters.filter(sung => section.has_in_range(key.tone(sung)))
}

// Returns the note that the stand-in has to leave alone, if there is one.
fn settled_note(sketch: Sketch, key: Key, section: Section, held: Parts<Bool>) -> Note? {
  note = try sketch.at(section)
  match note {
    :written(_) | :rest => note
    :supplied(sung) if held.at(section) and section.has_in_range(key.tone(sung)) => note
    :supplied(_) => none
  }
}

// ## The search

// A note that a section may sing on some beat, and what that costs.
data Choice { sung: Pitch?, cost: Int }

// One stand-in's view of a beat: its choices, and how far the others move to get there.
data Options { choices: List<Choice>, other_moves: List<Int> }

// Returns each section's line, as a position among the notes that are allowed on each beat.
fn compose(allowed: [Parts<List<Note>>], key: Key, liked: Taste, seed: Int) -> Parts<List<Int>> {
  var sounding = allowed.map(notes => score.parts_by(section => {
    if notes.at(section) is [only] { only.pitch() } else { none }
  }))

  var lines = score.parts_by(_ => List<Int>())
  for _ in 0..rounds {
    for section in order_of_entry {
      leanings = leanings_of(key, section, allowed.size, seed)
      beats = List.filled_by(allowed.size, beat => {
        choices = allowed[beat].at(section).map(note => {
          :supplied(sung) = note else return Choice { sung: note.pitch(), cost: 0 }
          var chord = copy sounding[beat]
          chord.at(section) = sung
          Choice {
            sung,
            cost: leanings[beat][sung - section.lowest] + liked.chord_cost(key, chord),
          }
        })

        Options { choices, other_moves: other_moves(sounding, section, beat) }
      })

      line = cheapest_line(beats, key, liked)
      for beat, pick in line { sounding[beat].at(section) = beats[beat].choices[pick].sung }
      lines.at(section) = line
    }
  }

  lines
}

// Returns what each letter of its range costs a stand-in on each beat, whatever the others sing.
fn leanings_of(key: Key, section: Section, beats: Size, seed: Int) -> List<List<Int>> {
  var whims = random.stream(seed, Int(section))
  turns = List.filled_by(beats / beats_per_turn + 2, _ => whims.below(range_size))
  List.filled_by(beats, beat => {
    from = turns[beat / beats_per_turn]
    to = turns[beat / beats_per_turn + 1]
    contour = from + (to - from) * (beat % beats_per_turn) / beats_per_turn
    is_cadence = beat == 0 or beat == beats - 1
    List.filled_by(range_size, rung => {
      cadence = if is_cadence { taste.cadence_cost(key, section, section.lowest + rung) } else { 0 }
      cadence + straying_cost * (rung - contour).abs() + whims.below(max_whim)
    })
  })
}

fn other_moves(sounding: [Parts<Pitch?>], section: Section, beat: Size) -> List<Int> {
  if beat == 0 { return [] }
  Section.all.filter(other => other != section).filter_map(other => {
    (try sounding[beat].at(other)) - (try sounding[beat - 1].at(other))
  })
}

// Picks a choice for each beat, so that the notes and the moves between them cost the least in all.
fn cheapest_line(take beats: List<Options>, key: Key, liked: Taste) -> List<Int> {
  // Working back from the end, add to each choice the least that the rest of the line can cost.
  for beat in reverse 1..beats.size {
    for pick in 0..beats[beat - 1].choices.size {
      from = beats[beat - 1].choices[pick].sung
      next = beats[beat].choices[beats[beat].cheapest(from, key, liked)]
      onward = beats[beat].cost(from, next, key, liked)
      beats[beat - 1].choices[pick].cost += onward
    }
  }

  var line = List<Int>(), from: Pitch? = none
  for options in beats {
    pick = options.cheapest(from, key, liked)
    line.push(pick)
    from = options.choices[pick].sung
  }

  line
}

fn Options.cheapest(self, from: Pitch?, key: Key, liked: Taste) -> Int {
  @choices.find_min_by(choice => @cost(from, choice, key, liked)) else panic("some note is allowed")
}

fn Options.cost(self, from: Pitch?, choice: Choice, key: Key, liked: Taste) -> Int {
  start = from else return choice.cost
  end = choice.sung else return choice.cost
  in_lockstep = @other_moves.count(move => move == end - start)
  choice.cost + liked.move_cost(key, start, end) + lockstep_cost * in_lockstep
}
