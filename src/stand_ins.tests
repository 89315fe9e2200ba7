fn part(chords: [Chord], section: Section) -> List<Pitch> {
  chords.filter_map(chord => chord.at(section).pitch())
}

fn any_pair(chord: Chord, is_found: fn(Pitch, Pitch) -> Bool) -> Bool {
  sounding = Section.all.filter_map(section => chord.at(section).pitch())
  sounding.any(one => sounding.any(other => is_found(one, other)))
}

// Ten verses of the opening tune, one after another. It's moved to begin on the key note.
fn sing(liked: Taste, key: Key = keys.c_major) -> List<Chord> {
  letters = key.signature.height - if key.mode is :minor { 2 } else { 0 }
  draft = score.opening_tune().map(sketch => {
    some(:written(sung)) = sketch.tenor else panic("the tenor has the tune")
    Parts { ..sketch, tenor: Note.written(sung + letters) }
  })

  List
    .filled_by(10, seed => harmonize(draft, key, keeping_nothing, liked, seed))
    .flat_map(verse => verse)
}

fn count_open_chords(chords: [Chord], key: Key) -> Int {
  chords.count(chord => not any_pair(chord, (one, other) => taste.is_third(key, one, other)))
}

fn count_leaps(chords: [Chord]) -> Int {
  [Section.treble, Section.alto, Section.bass].sum(section => {
    line = part(chords, section)
    List.filled_by(line.size - 1, at => (line[at + 1] - line[at]).abs()).count(move => move > 1)
  })
}

test "the more the room likes open chords, the more it gets" {
  key = each(keys.all())
  counts = [0, 5, 10].map(open => count_open_chords(sing(Taste { open, steps: 7 }, key), key))
  expect counts[0] < 16 and counts[0] < counts[1] < counts[2] and counts[2] > 144
}

test "the more the room likes steps, the fewer leaps it gets" {
  key = each(keys.all())
  counts = [0, 5, 10].map(steps => count_leaps(sing(Taste { open: 5, steps }, key)))
  expect counts[0] > 2 * counts[2] and counts[0] > counts[1] > counts[2]
}

test "verses differ, but each begins and ends with the key note in the bass" {
  key = each(keys.all())
  verses = sing(taste.customary, key).chunks(16).list()
  expect verses.count(verse => verse == verses[0]) < 3
  for verse in verses {
    bass = part(verse, :bass)
    expect key.degree(bass[0]) is :key_note and key.degree(bass[15]) is :key_note
  }
}

test "the stand-ins seldom move in lockstep with the tune" {
  chords = sing(taste.customary)
  tune = part(chords, :tenor)
  line = part(chords, each(Section.treble, Section.alto, Section.bass))
  alike = List.filled_by(tune.size - 1, at => line[at + 1] - line[at] == tune[at + 1] - tune[at])
  expect alike.count(is_alike => is_alike) < alike.size / 3
}

test "a tune that's made up from nothing covers some ground" {
  chords = harmonize(
    List.filled(16, score.blank),
    keys.c_major,
    keeping_nothing,
    taste.customary,
    each(0..10),
  )
  expect Set.of(part(chords, :tenor)).size >= 5
}

test "stand-ins never clash with a lone tune, however wild" (
  tune: [Pitch],
  key: Key,
  section: Section,
  liked: Taste,
  seed: Int,
) {
  draft = tune.map(sung => score.parts_by(each => if each == section {
    Note.written(sung)
  } else {
    none
  }))

  chords = harmonize(draft, key, keeping_nothing, liked, seed)
  expect part(chords, section) == tune
  expect not chords.any(chord => any_pair(chord, (one, other) => taste.is_clash(key, one, other)))
}

test "one section keeps its notes while the others move" {
  first =
    harmonize(score.opening_tune(), keys.c_major, keeping_nothing, Taste { open: 10, steps: 10 }, 1)
  draft = first.map(score.sketch_of)
  keeping = Parts { ..keeping_nothing, alto: each(Keeping.unless_clashing, Keeping.everything) }
  second = harmonize(draft, keys.c_major, keeping, Taste { open: 0, steps: 0 }, 2)
  expect part(second, :alto) == part(first, :alto)
  expect part(second, :treble) != part(first, :treble)
}

test "any draft can be completed" (
  draft: [Sketch],
  key: Key,
  keeping: Parts<Keeping>,
  liked: Taste,
  seed: Int,
) {
  expect harmonize(draft, key, keeping, liked, seed).size == draft.size
}

fn ranges_in(name: Str) -> List<Text> {
  key = keys.named(name)
  Section.all.map(section => {
    tones = range_of(key, section).map(sung => key.tone(sung).name())
    "{tones[0]}-{tones[tones.size - 1]}"
  })
}

expect ranges_in("C major") == ["D4-G5", "G3-C5", "D3-G4", "G2-C4"]
expect ranges_in("A major") == ["D4-F#5", "G#3-B4", "D3-F#4", "G#2-B3"]
expect ranges_in("Db major") == ["Eb4-Gb5", "Ab3-C5", "Eb3-Gb4", "Ab2-C4"]

// Semitones above the note that names the key, which is found by its name alone.
fn above_key_note(key: Key, sung: Pitch) -> Int {
  tones = pitch.Letter.all.map(letter => key.tone(pitch.of(letter, 0)))
  home =
    tones.first_where(tone => tone.name() == "{key.name().cut(' ').0}0") else panic("no key note")
  (key.tone(sung).sound() - home.sound()).floor_mod(12)
}

test "however a verse gets there, it ends at home unless a note that's kept is outside it" (
  before: [Sketch; 2],
  last: Sketch,
  key: Key,
  keeping: Parts<Keeping>,
  liked: Taste,
  seed: Int,
) {
  ending = harmonize([before[0], before[1], last], key, keeping, liked, seed)[2]
  kept =
    Section.all.filter(section => kept_note(last, key, section, keeping.at(section)) is not none)
  home_chord = [0, if key.mode is :major { 4 } else { 3 }, 7]
  kept_notes = kept.filter_map(section => ending.at(section).pitch())
  if kept_notes.any(sung => not home_chord.has(above_key_note(key, sung))) { return }

  for section in Section.all.filter(section => not kept.has(section)) {
    above = above_key_note(key, part([ending], section)[0])
    expect above == 0 or (section != :bass and (above == 7 or (above == 4 and key.mode is :major)))
  }
}

test "a tune that ends away from home gets a chord that suits it" {
  key = each(keys.all())
  sung = pitch.of(each(pitch.Letter.all), 4)
  draft = [score.blank, Parts { ..score.blank, tenor: Note.written(sung) }]
  ending = harmonize(draft, key, keeping_nothing, taste.customary, 1)[1]
  expect not any_pair(ending, (one, other) => taste.is_clash(key, one, other))
}
