const nobody = score.parts_by(_ => false)

fn part(chords: [Chord], section: Section) -> List<Pitch> {
  chords.filter_map(chord => chord.at(section).pitch())
}

fn any_pair(chord: Chord, is_found: fn(Pitch, Pitch) -> Bool) -> Bool {
  sounding = Section.all.filter_map(section => chord.at(section).pitch())
  sounding.any(one => sounding.any(other => is_found(one, other)))
}

// Ten verses of the opening tune, one after another.
fn sing(liked: Taste) -> List<Chord> {
  List
    .filled_by(10, seed => harmonize(score.opening_tune(), nobody, liked, seed))
    .flat_map(verse => verse)
}

fn count_open_chords(chords: [Chord]) -> Int {
  chords.count(chord => not any_pair(chord, taste.is_third))
}

fn count_leaps(chords: [Chord]) -> Int {
  [Section.treble, Section.alto, Section.bass].sum(section => {
    line = part(chords, section)
    List.filled_by(line.size - 1, at => (line[at + 1] - line[at]).abs()).count(move => move > 1)
  })
}

test "the more the room likes open chords, the more it gets" {
  counts = [0, 5, 10].map(open => count_open_chords(sing(Taste { open, steps: 7 })))
  expect counts[0] < 16 and counts[0] < counts[1] < counts[2] and counts[2] > 144
}

test "the more the room likes steps, the fewer leaps it gets" {
  counts = [0, 5, 10].map(steps => count_leaps(sing(Taste { open: 5, steps })))
  expect counts[0] > 2 * counts[2] and counts[0] > counts[1] > counts[2]
}

test "verses differ, but each begins and ends with C in the bass" {
  verses = sing(taste.customary).chunks(16).list()
  expect verses.count(verse => verse == verses[0]) < 3
  for verse in verses {
    bass = part(verse, :bass)
    expect pitch.letter(bass[0]) is :c and pitch.letter(bass[15]) is :c
  }
}

test "the stand-ins seldom move in lockstep with the tune" {
  chords = sing(taste.customary)
  tune = part(chords, :tenor)
  line = part(chords, each(Section.treble, Section.alto, Section.bass))
  alike = List.filled_by(tune.size - 1, at => line[at + 1] - line[at] == tune[at + 1] - tune[at])
  expect alike.count(is_alike => is_alike) < alike.size / 3
}

test "a tune that's made up from nothing covers some ground" {
  chords = harmonize(List.filled(16, score.blank), nobody, taste.customary, each(0..10))
  expect Set.of(part(chords, :tenor)).size >= 5
}

test "stand-ins never clash with a lone tune, however wild" (
  tune: [Pitch],
  section: Section,
  liked: Taste,
  seed: Int,
) {
  draft = tune.map(sung => score.parts_by(each => if each == section {
    Note.written(sung)
  } else {
    none
  }))

  chords = harmonize(draft, nobody, liked, seed)
  expect part(chords, section) == tune
  expect not chords.any(chord => any_pair(chord, taste.is_clash))
}

test "a held section keeps its notes while the others move" {
  first = harmonize(score.opening_tune(), nobody, Taste { open: 10, steps: 10 }, 1)
  draft = first.map(score.sketch_of)
  second = harmonize(draft, Parts { ..nobody, alto: true }, Taste { open: 0, steps: 0 }, 2)
  expect part(second, :alto) == part(first, :alto)
  expect part(second, :treble) != part(first, :treble)
}

test "any draft can be completed" (draft: [Sketch], held: Parts<Bool>, liked: Taste, seed: Int) {
  expect harmonize(draft, held, liked, seed).size == draft.size
}
