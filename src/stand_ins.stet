// The stand-ins, who sing whatever people haven't written.
//
// They work as the shape-note composers did, adding one whole part at a time. Each finds its best
// line against what the others are singing, and then they go round again to listen to each other.
import random
import ./keys { Degree, Key, Mode }
import ./pitch { Pitch }
import ./score { Chord, Note, Parts, Section, Sketch }
import ./taste { Taste }

const order_of_entry: [Section; 4] = [:tenor, :bass, :treble, :alto]
const rounds = 3

// A stand-in leans toward a contour that turns this often, so that its line goes somewhere. The
// contour and a small cost on each note are random, which keeps the verses from all being the same.
const beats_per_turn = 4
const max_whim = 12
const straying_cost = 4  // for each step away from the contour

// This is for each other part that makes the same move, so that the parts don't sound like one.
const lockstep_cost = 9

// Every range spans this many letters.
const range_size = 11

claim every section: Section { section.lowest + range_size - 1 == section.highest }

// Which of its own notes a section's stand-in keeps from the draft. People's notes are always kept,
// and a stand-in's that's out of range never is. It chooses afresh wherever no note is kept.
pub type Keeping = nothing | unless_clashing | everything

pub const keeping_nothing = score.parts_by(_ => Keeping.nothing)

// Completes a draft. The same seed gives the same music.
pub fn harmonize(
  draft: [Sketch],
  key: Key,
  keeping: Parts<Keeping>,
  liked: Taste,
  seed: Int,
) -> List<Chord> {
  claim is_within_ranges(result, key)
  claim keeps_writing(draft, result)
  claim ends_at_home(draft, result, key, keeping)
  claim every section: Section {
    keeps_notes(draft, result, key, section, keeping.at(section))
  }

  allowed = List.filled_by(draft.size, beat => score.parts_by(section => {
    allowed_notes(draft[beat], key, section, keeping, is_last: beat == draft.size - 1)
  }))

  picks = compose(allowed, key, liked, seed)
  List.filled_by(draft.size, beat => score.parts_by(section => {
    allowed[beat].at(section)[picks.at(section)[beat]]
  }))
}

// Returns the notes that a section may sing on one beat. The search only picks among these, so no
// cost can make it break a rule.
fn allowed_notes(
  sketch: Sketch,
  key: Key,
  section: Section,
  keeping: Parts<Keeping>,
  is_last: Bool,
) -> List<Note> {
  claim every note in result {
    if is_kept(sketch, key, section, keeping.at(section)) {
      sketch.at(section) == note
    } else {
      note is :supplied(sung) and section.has_in_range(key.tone(sung))
    }
  }

  claim if is_last {
    every note in result { is_fit_ending(note, sketch, key, section, keeping) }
  }

  // The rules never leave a section with nothing to sing, which would stop the song.
  claim not result.is_empty()

  if kept_note(sketch, key, section, keeping.at(section)) is some(note) { return [note] }
  is_home = is_last
    and Section.all.all(
      other => fits_home_chord(key, kept_note(sketch, key, other, keeping.at(other)))
    )
  range_of(key, section)
    .filter(sung => not is_home or may_end_on(key.degree(sung), section, key.mode))
    .map(sung => Note.supplied(sung))
}

// Returns none if the stand-in has to choose a note.
fn kept_note(sketch: Sketch, key: Key, section: Section, keeping: Keeping) -> Note? {
  claim result == if is_kept(sketch, key, section, keeping) { sketch.at(section) } else { none }

  note = try sketch.at(section)
  :supplied(sung) = note else return note
  stays = match keeping {
    :nothing => false
    :unless_clashing => not must_give_way(sketch, key, section)
    :everything => true
  }

  if stays and section.has_in_range(key.tone(sung)) { note } else { none }
}

fn must_give_way(sketch: Sketch, key: Key, section: Section) -> Bool {
  claim result == clashes_with_a_person(sketch, key, section)

  some(:supplied(sung)) = sketch.at(section) else return false
  Section.all.any(
    other => sketch.at(other) is some(:written(own)) and taste.is_clash(key, sung, own)
  )
}

fn fits_home_chord(key: Key, note: Note?) -> Bool {
  sung = note?.pitch() else return true
  key.degree(sung) is :key_note | :third | :fifth
}

// Singers tell the key by the bass's last note, and leave the third out of a last minor chord.
table may_end_on(degree: Degree, section: Section, mode: Mode) -> Bool {
  :key_note | _     | _      => true
  _         | :bass | _      => false
  :fifth    | _     | _      => true
  :third    | _     | :major => true
  _         | _     | _      => false
}

fn range_of(key: Key, section: Section) -> List<Pitch> {
  claim every sung in result { section.has_in_range(key.tone(sung)) }
  claim any sung in result { key.degree(sung) is :key_note }

  letters: List<Pitch> = List.filled_by(range_size, rung => section.lowest + rung)

  // The key note comes within an octave above the lowest letter, clear of both ends of the range.
  spec home = key.signature.height + if key.mode is :major { 0 } else { 5 }
  spec above_lowest = 1 + (home - section.lowest - 1).floor_mod(pitch.octave)
  prove key.degree(letters[above_lowest]) is :key_note
  letters.filter(sung => section.has_in_range(key.tone(sung)))
}

// ## The search

// A note that a section may sing on some beat, and what that costs.
data Choice { sung: Pitch?, cost: Int }

// One stand-in's view of a beat: its choices, and how far the others move to get there.
data Options { choices: List<Choice>, other_moves: List<Int> }

// Returns each section's line, as a position among the notes that are allowed on each beat.
fn compose(allowed: [Parts<List<Note>>], key: Key, liked: Taste, seed: Int) -> Parts<List<Int>> {
  var sounding = allowed.map(notes => score.parts_by(section => {
    if notes.at(section) is [only] { only.pitch() } else { none }
  }))

  var lines = score.parts_by(_ => List<Int>())
  for _ in 0..rounds {
    for section in order_of_entry {
      leanings = leanings_of(key, section, allowed.size, seed)
      beats = List.filled_by(allowed.size, beat => {
        choices = allowed[beat].at(section).map(note => {
          :supplied(sung) = note else return Choice { sung: note.pitch(), cost: 0 }
          var chord = copy sounding[beat]
          chord.at(section) = sung
          Choice {
            sung,
            cost: leanings[beat][sung - section.lowest] + liked.chord_cost(key, chord),
          }
        })

        Options { choices, other_moves: other_moves(sounding, section, beat) }
      })

      line = cheapest_line(beats, key, liked)
      for beat, pick in line { sounding[beat].at(section) = beats[beat].choices[pick].sung }
      lines.at(section) = line
    }
  }

  lines
}

// Returns what each letter of its range costs a stand-in on each beat, whatever the others sing.
fn leanings_of(key: Key, section: Section, beats: Size, seed: Int) -> List<List<Int>> {
  var whims = random.stream(seed, Int(section))
  turns = List.filled_by(beats / beats_per_turn + 2, _ => whims.below(range_size))
  List.filled_by(beats, beat => {
    from = turns[beat / beats_per_turn]
    to = turns[beat / beats_per_turn + 1]
    contour = from + (to - from) * (beat % beats_per_turn) / beats_per_turn
    is_cadence = beat == 0 or beat == beats - 1
    List.filled_by(range_size, rung => {
      cadence = if is_cadence { taste.cadence_cost(key, section, section.lowest + rung) } else { 0 }
      cadence + straying_cost * (rung - contour).abs() + whims.below(max_whim)
    })
  })
}

fn other_moves(sounding: [Parts<Pitch?>], section: Section, beat: Size) -> List<Int> {
  if beat == 0 { return [] }
  Section.all.filter(other => other != section).filter_map(other => {
    (try sounding[beat].at(other)) - (try sounding[beat - 1].at(other))
  })
}

// Picks a choice for each beat, so that the notes and the moves between them cost the least in all.
fn cheapest_line(take beats: List<Options>, key: Key, liked: Taste) -> List<Int> {
  // Working back from the end, add to each choice the least that the rest of the line can cost.
  for beat in reverse 1..beats.size {
    for pick in 0..beats[beat - 1].choices.size {
      from = beats[beat - 1].choices[pick].sung
      next = beats[beat].choices[beats[beat].cheapest(from, key, liked)]
      onward = beats[beat].cost(from, next, key, liked)
      beats[beat - 1].choices[pick].cost += onward
    }
  }

  var line = List<Int>(), from: Pitch? = none
  for options in beats {
    pick = options.cheapest(from, key, liked)
    line.push(pick)
    from = options.choices[pick].sung
  }

  line
}

fn Options.cheapest(self, from: Pitch?, key: Key, liked: Taste) -> Int {
  @choices.find_min_by(choice => @cost(from, choice, key, liked)) else panic("some note is allowed")
}

fn Options.cost(self, from: Pitch?, choice: Choice, key: Key, liked: Taste) -> Int {
  start = from else return choice.cost
  end = choice.sung else return choice.cost
  in_lockstep = @other_moves.count(move => move == end - start)
  choice.cost + liked.move_cost(key, start, end) + lockstep_cost * in_lockstep
}

// ## Terms for claims

// No stand-in's note sounds outside its section's range.
pub spec fn is_within_ranges(chords: [Chord], key: Key) -> Bool {
  every chord in chords {
    every section: Section {
      if chord.at(section) is :supplied(sung) { section.has_in_range(key.tone(sung)) }
    }
  }
}

// Every note and rest that a person wrote in `draft` is in `chords`, on the same beat, and nothing
// else there passes for a person's.
pub spec fn keeps_writing(draft: [Sketch], chords: [Chord]) -> Bool {
  chords.size == draft.size and every beat in 0..draft.size {
    every section: Section {
      match draft[beat].at(section) {
        some(:written(_)) | some(:rest) => draft[beat].at(section) == chords[beat].at(section)
        some(:supplied(_)) | none => chords[beat].at(section) is :supplied(_)
      }
    }
  }
}

// The section has a stand-in's note that's 1, 2, 6, 10 or 11 semitones from a person's on this
// beat, ignoring octaves.
spec fn clashes_with_a_person(sketch: Sketch, key: Key, section: Section) -> Bool {
  sketch.at(section) is some(:supplied(sung)) and any other: Section {
    sketch.at(other) is some(:written(own))
      and (key.tone(sung).sound() - key.tone(own).sound()).abs() % 12 is 1 | 2 | 6 | 10 | 11
  }
}

// The section has a note on this beat that has to be kept. Only a page that was saved under other
// ranges could bring a stand-in's note that's out of range.
spec fn is_kept(sketch: Sketch, key: Key, section: Section, keeping: Keeping) -> Bool {
  match sketch.at(section) {
    some(:written(_)) | some(:rest) => true
    some(:supplied(sung)) => section.has_in_range(key.tone(sung))
      and (keeping is :everything
        or (keeping is :unless_clashing and not clashes_with_a_person(sketch, key, section)))
    none => false
  }
}

// Every note of this section that has to be kept from `draft` is in `chords`, on the same beat.
pub spec fn keeps_notes(
  draft: [Sketch],
  chords: [Chord],
  key: Key,
  section: Section,
  keeping: Keeping,
) -> Bool {
  chords.size == draft.size and every beat in 0..draft.size {
    if is_kept(draft[beat], key, section, keeping) {
      draft[beat].at(section) == chords[beat].at(section)
    }
  }
}

// If every note that's kept on this beat is in the key's chord, so is one that's chosen. The bass's
// is then the key note, and in a minor key none is the third.
spec fn is_fit_ending(
  note: Note,
  sketch: Sketch,
  key: Key,
  section: Section,
  keeping: Parts<Keeping>,
) -> Bool {
  is_led_away = any other: Section {
    is_kept(sketch, key, other, keeping.at(other))
      and sketch.at(other) is some(:written(kept) | :supplied(kept))
      and key.degree(kept) is :second | :fourth | :sixth | :seventh
  }

  if is_led_away or is_kept(sketch, key, section, keeping.at(section)) { return true }
  note is :supplied(sung)
    and key.degree(sung) is :key_note | :third | :fifth
    and (section != :bass or key.degree(sung) == :key_note)
    and (key.mode != :minor or key.degree(sung) != :third)
}

pub spec fn ends_at_home(
  draft: [Sketch],
  chords: [Chord],
  key: Key,
  keeping: Parts<Keeping>,
) -> Bool {
  sketch = draft.last() else return true
  chord = chords.last() else return false
  every section: Section {
    is_fit_ending(chord.at(section), sketch, key, section, keeping)
  }
}
