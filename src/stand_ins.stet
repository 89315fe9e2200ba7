// The stand-ins, who sing whatever people haven't written.
//
// They work as the shape-note composers did, adding one whole part at a time. Each finds its best
// line against what the others are singing, and then they go round again to listen to each other.
import random
import ./pitch { Pitch }
import ./score { Chord, Note, Parts, Section, Sketch }
import ./taste { Taste }

const order_of_entry: [Section; 4] = [:tenor, :bass, :treble, :alto]
const rounds = 3

// A stand-in leans toward a contour that turns this often, so that its line goes somewhere. The
// contour and a small cost on each note are random, which keeps the verses from all being the same.
const beats_per_turn = 4
const max_whim = 12
const straying_cost = 4  // for each step away from the contour

// This is for each other part that makes the same move, so that the parts don't sound like one.
const lockstep_cost = 9

// A stand-in picks a note by its position in the section's range. Every range has the same size.
type Rung = Int where 0 <= it < rung_count

const rung_count = 11
const rungs: List<Rung> = [0, 1, 2, 3, 4, 5, 6, 7, 8, 9, 10]

claim every section: Section { section.lowest + rung_count - 1 == section.highest }

fn note_on(section: Section, rung: Rung) -> Note { :supplied(section.lowest + rung) }

// No stand-in's note is outside its section's range.
pub spec fn is_within_ranges(chords: [Chord]) -> Bool {
  every chord in chords {
    every section: Section {
      if chord.at(section) is :supplied(sung) { section.lowest <= sung <= section.highest }
    }
  }
}

// Every note and rest that a person wrote in `draft` is in `chords`, on the same beat, and nothing
// else there passes for a person's.
pub spec fn keeps_writing(draft: [Sketch], chords: [Chord]) -> Bool {
  chords.size == draft.size and every beat in 0..draft.size {
    every section: Section {
      match draft[beat].at(section) {
        some(:written(_)) | some(:rest) => draft[beat].at(section) == chords[beat].at(section)
        some(:supplied(_)) | none => chords[beat].at(section) is :supplied(_)
      }
    }
  }
}

// Every stand-in's note that `draft` has in this section is in `chords`, on the same beat. The
// exception is one that's out of range, which only a page saved under other ranges could bring.
pub spec fn keeps_supplied(draft: [Sketch], chords: [Chord], section: Section) -> Bool {
  chords.size == draft.size and every beat in 0..draft.size {
    if draft[beat].at(section) is some(:supplied(sung))
        and section.lowest <= sung <= section.highest {
      chords[beat].at(section) == :supplied(sung)
    }
  }
}

// Completes a draft. In a section that's `held`, earlier stand-in notes stay too, and only the gaps
// are filled. The same seed gives the same music.
pub fn harmonize(draft: [Sketch], held: Parts<Bool>, liked: Taste, seed: Int) -> List<Chord> {
  claim is_within_ranges(result)
  claim keeps_writing(draft, result)
  claim every section: Section {
    if held.at(section) { keeps_supplied(draft, result, section) }
  }

  lines = compose(draft, held, liked, seed)
  List.filled_by(draft.size, beat => score.parts_by(section => {
    settled_note(draft[beat], section, held) else note_on(section, lines.at(section)[beat])
  }))
}

// Returns the note that the stand-in has to leave alone, if there is one.
fn settled_note(sketch: Sketch, section: Section, held: Parts<Bool>) -> Note? {
  note = try sketch.at(section)
  match note {
    :written(_) | :rest => note
    :supplied(sung) if held.at(section) and section.lowest <= sung <= section.highest => note
    :supplied(_) => none
  }
}

// ## The search

// What a stand-in would sing by picking a rung on some beat, and what that costs. On a settled
// beat, every rung gives the settled note.
data Choice { sung: Pitch?, cost: Int }

// One stand-in's view of a beat: a choice for each rung, and how far the others move to get there.
data Options { choices: List<Choice>, other_moves: List<Int> }

fn compose(draft: [Sketch], held: Parts<Bool>, liked: Taste, seed: Int) -> Parts<List<Rung>> {
  settled = draft.map(sketch => score.parts_by(section => settled_note(sketch, section, held)))
  var sounding = settled.map(sketch => score.parts_by(section => (try sketch.at(section)).pitch()))
  var lines = score.parts_by(_ => List<Rung>())
  for _ in 0..rounds {
    for section in order_of_entry {
      leanings = leanings_of(section, draft.size, seed)
      beats = List.filled_by(draft.size, beat => {
        choices = rungs.map(rung => match settled[beat].at(section) {
          some(note) => Choice { sung: note.pitch(), cost: 0 }
          none => choose(sounding[beat], section, rung, leanings[beat][rung], liked)
        })

        Options { choices, other_moves: other_moves(sounding, section, beat) }
      })

      line = cheapest_line(beats, liked)
      for beat, rung in line { sounding[beat].at(section) = beats[beat].choices[rung].sung }
      lines.at(section) = line
    }
  }

  lines
}

// Returns what each rung costs a stand-in on each beat, whatever the others sing.
fn leanings_of(section: Section, beats: Size, seed: Int) -> List<List<Int>> {
  var whims = random.stream(seed, Int(section))
  turns = List.filled_by(beats / beats_per_turn + 2, _ => whims.below(rung_count))
  List.filled_by(beats, beat => {
    from = turns[beat / beats_per_turn]
    to = turns[beat / beats_per_turn + 1]
    contour = from + (to - from) * (beat % beats_per_turn) / beats_per_turn
    is_cadence = beat == 0 or beat == beats - 1
    rungs.map(rung => {
      cadence = if is_cadence { taste.cadence_cost(section, section.lowest + rung) } else { 0 }
      cadence + straying_cost * (rung - contour).abs() + whims.below(max_whim)
    })
  })
}

fn choose(
  others: Parts<Pitch?>,
  section: Section,
  rung: Rung,
  leaning: Int,
  liked: Taste,
) -> Choice {
  sung: Pitch = section.lowest + rung
  var sounding = others
  sounding.at(section) = sung
  Choice { sung, cost: leaning + liked.chord_cost(sounding) }
}

fn other_moves(sounding: [Parts<Pitch?>], section: Section, beat: Size) -> List<Int> {
  if beat == 0 { return [] }
  Section.all.filter(other => other != section).filter_map(other => {
    (try sounding[beat].at(other)) - (try sounding[beat - 1].at(other))
  })
}

// Returns a rung for each beat, so that the notes and the moves between them cost the least in all.
fn cheapest_line(take beats: List<Options>, liked: Taste) -> List<Rung> {
  // Working back from the end, add to each choice the least that the rest of the line can cost.
  for beat in reverse 1..beats.size {
    for rung in rungs {
      from = beats[beat - 1].choices[rung].sung
      onward = beats[beat].cost(from, beats[beat].cheapest_rung(from, liked), liked)
      beats[beat - 1].choices[rung].cost += onward
    }
  }

  var line = List<Rung>(), from: Pitch? = none
  for options in beats {
    rung = options.cheapest_rung(from, liked)
    line.push(rung)
    from = options.choices[rung].sung
  }

  line
}

fn Options.cheapest_rung(self, from: Pitch?, liked: Taste) -> Rung {
  rungs.min_by(rung => @cost(from, rung, liked)) else panic("a range has notes")
}

fn Options.cost(self, from: Pitch?, rung: Rung, liked: Taste) -> Int {
  choice = @choices[rung]
  start = from else return choice.cost
  end = choice.sung else return choice.cost
  in_lockstep = @other_moves.count(move => move == end - start)
  choice.cost + liked.move_cost(start, end) + lockstep_cost * in_lockstep
}
