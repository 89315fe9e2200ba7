// The stand-ins, who sing whatever people haven't written.
//
// They work as the shape-note composers did, adding one whole part at a time. Each finds its best
// line against what the others are singing, and then they go round again to listen to each other.
import random
import ./pitch { Pitch }
import ./score { Chord, Note, Parts, Section, Sketch }
import ./taste { Taste }

const order_of_entry: [Section; 4] = [:tenor, :bass, :treble, :alto]
const rounds = 3

// A small random cost on each note, which keeps the verses from all being the same.
const max_whim = 12

// A stand-in picks a note by its position in the section's range. Every range has the same size.
type Rung = Int where 0 <= it < rung_count

const rung_count = 11
const rungs: List<Rung> = [0, 1, 2, 3, 4, 5, 6, 7, 8, 9, 10]

claim every section: Section { section.lowest + rung_count - 1 == section.highest }

fn note_on(section: Section, rung: Rung) -> Note { :supplied(section.lowest + rung) }

// No stand-in's note is outside its section's range.
pub spec fn is_within_ranges(chords: [Chord]) -> Bool {
  every chord in chords {
    every section: Section {
      if chord.at(section) is :supplied(sung) { section.lowest <= sung <= section.highest }
    }
  }
}

// Every note and rest that a person wrote in `draft` is in `chords`, on the same beat, and nothing
// else there passes for a person's.
pub spec fn keeps_writing(draft: [Sketch], chords: [Chord]) -> Bool {
  chords.size == draft.size and every beat in 0..draft.size {
    every section: Section {
      match draft[beat].at(section) {
        some(:written(_)) | some(:rest) => draft[beat].at(section) == chords[beat].at(section)
        some(:supplied(_)) | none => chords[beat].at(section) is :supplied(_)
      }
    }
  }
}

// Completes a draft. In a section that's `held`, earlier stand-in notes stay too, and only the gaps
// are filled. The same seed gives the same music.
pub fn harmonize(draft: [Sketch], held: Parts<Bool>, liked: Taste, seed: Int) -> List<Chord> {
  claim is_within_ranges(result)
  claim keeps_writing(draft, result)

  lines = compose(draft, held, liked, seed)
  List.filled_by(draft.size, beat => score.parts_by(section => {
    settled_note(draft[beat], section, held) else note_on(section, lines.at(section)[beat])
  }))
}

// Returns the note that the stand-in has to leave alone, if there is one.
fn settled_note(sketch: Sketch, section: Section, held: Parts<Bool>) -> Note? {
  note = try sketch.at(section)
  match note {
    :written(_) | :rest => note
    :supplied(sung) if held.at(section) and section.lowest <= sung <= section.highest => note
    :supplied(_) => none
  }
}

// ## The search

// What a stand-in would sing by picking a rung on some beat, and what that costs. On a settled
// beat, every rung gives the settled note.
data Choice { sung: Pitch?, cost: Int }

fn compose(draft: [Sketch], held: Parts<Bool>, liked: Taste, seed: Int) -> Parts<List<Rung>> {
  settled = draft.map(sketch => score.parts_by(section => settled_note(sketch, section, held)))
  var sounding = settled.map(sketch => score.parts_by(section => (try sketch.at(section)).pitch()))
  var lines = score.parts_by(_ => List<Rung>())
  for _ in 0..rounds {
    for section in order_of_entry {
      var whims = random.stream(seed, Int(section))
      choices = List.filled_by(draft.size, beat => rungs.map(rung => {
        if settled[beat].at(section) is some(note) { return Choice { sung: note.pitch(), cost: 0 } }
        sung: Pitch = section.lowest + rung
        is_cadence = beat == 0 or beat == draft.size - 1
        cost = note_cost(sounding[beat], section, sung, is_cadence, liked)
        Choice { sung, cost: cost + whims.below(max_whim) }
      }))

      line = cheapest_line(choices, liked)
      for beat, rung in line { sounding[beat].at(section) = choices[beat][rung].sung }
      lines.at(section) = line
    }
  }

  lines
}

fn note_cost(
  others: Parts<Pitch?>,
  section: Section,
  sung: Pitch,
  is_cadence: Bool,
  liked: Taste,
) -> Int {
  var sounding = others
  sounding.at(section) = sung
  strain = (sung - section.middle()).abs()
  liked.chord_cost(sounding)
    + strain
    + if is_cadence { taste.cadence_cost(section, sung) } else { 0 }
}

// Returns a rung for each beat, so that the notes and the moves between them cost the least in all.
fn cheapest_line(take choices: List<List<Choice>>, liked: Taste) -> List<Rung> {
  // Working back from the end, add to each choice the least that the rest of the line can cost.
  for beat in reverse 1..choices.size {
    for rung in rungs {
      from = choices[beat - 1][rung].sung
      next = choices[beat][cheapest_rung(from, choices[beat], liked)]
      choices[beat - 1][rung].cost += cost_after(from, next, liked)
    }
  }

  var line = List<Rung>(), from: Pitch? = none
  for options in choices {
    rung = cheapest_rung(from, options, liked)
    line.push(rung)
    from = options[rung].sung
  }

  line
}

fn cheapest_rung(from: Pitch?, options: [Choice], liked: Taste) -> Rung {
  rungs.min_by(rung => cost_after(from, options[rung], liked)) else panic("a range has notes")
}

fn cost_after(from: Pitch?, next: Choice, liked: Taste) -> Int {
  if from is some(start) and next.sung is some(end) {
    next.cost + liked.move_cost(start, end)
  } else {
    next.cost
  }
}
