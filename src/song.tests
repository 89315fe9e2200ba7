const nobody = score.parts_by(_ => false)
const high_c = Note.written(pitch.of(:c, 6))

fn Song.finish_verse(edit self, occupied: Parts<Bool> = nobody) {
  loop {
    @advance(occupied, taste.customary)
    if @beat == 0 { return }
  }
}

// The opening tune, at the start of a verse that could take days to reach.
pub fn at_verse(number: Int) -> Song {
  opening = Song()
  Song { ..opening, verse: Verse { ..opening.verse, number } }
}

test "edits wait for the next verse, and then stay" {
  var song = Song()
  opening = song.verse
  song.write(:alto, 14, [high_c, Note.rest])
  song.write(:bass, 0, [high_c])
  for _ in 1..16 {
    song.advance(nobody, taste.customary)
    expect song.verse == opening
  }

  for number in 2..5 {
    song.finish_verse()
    chords = song.verse.chords
    expect song.verse.number == number
    expect chords[0].bass == high_c and chords[14].alto == high_c and chords[15].alto is :rest
  }
}

test "a line that runs past the end is refused whole" {
  var song = Song()
  expect song.write(:alto, 15, [high_c, high_c]) fails :past_the_end(16)
  expect song.draft == Song().draft
}

test "in an occupied section, the stand-in fills a gap and leaves the rest" {
  var song = Song()
  before = song.verse.chords.map(chord => chord.alto)
  song.write(:alto, 0, [high_c])
  song.finish_verse(Parts { ..nobody, alto: true })
  song.write(:alto, 0, [none])
  song.finish_verse(Parts { ..nobody, alto: true })
  after = song.verse.chords.map(chord => chord.alto)
  expect after[0] is :supplied(_) and after[1..] == before[1..]
}

test "a stand-in's note that clashes with a person's is chosen just as a gap there would be" (
  tune: [Pitch; 4],
  writer: Section,
  key: Key,
  occupied: Parts<Bool>,
) {
  var song = Song()
  song.clear(:tenor)
  song.move_notes(:to_key(key))
  song.resize(4)
  song.finish_verse()
  song.write(writer, 0, tune.map(sung => some(Note.written(sung))))

  var with_gaps = copy song
  for beat, sketch in song.draft {
    for section in Section.all {
      some(:supplied(sung)) = sketch.at(section) else continue
      if (key.tone(sung).sound() - key.tone(tune[beat]).sound()).abs() % 12 is 1 | 2 | 6 | 10 | 11 {
        with_gaps.write(section, beat, [none])
      }
    }
  }

  song.finish_verse(occupied)
  with_gaps.finish_verse(occupied)
  expect song.verse == with_gaps.verse
}

test "beats that are cut come back as they were, and new ones are filled in every section" {
  var song = Song()
  song.write(:alto, 15, [high_c])
  song.resize(4)
  expect song.verse.chords.size == 16
  song.finish_verse()
  expect song.verse.chords.size == 4

  song.resize(max_beats)
  song.finish_verse(score.parts_by(_ => true))
  expect song.verse.chords.size == max_beats and song.verse.chords[15].alto == high_c
  expect song.verse.chords[16..].all(
    chord => Section.all.all(part => chord.at(part) is :supplied(_))
  )
}

// Eight beats with a person's tune in the treble, which the stand-ins harmonized to another taste.
fn saved_page() -> List<Chord> {
  draft = List.filled(8, Parts { ..score.blank, treble: high_c })
  stand_ins.harmonize(
    draft,
    keys.c_major,
    stand_ins.keeping_nothing,
    Taste { open: 0, steps: 0 },
    99,
  )
}

test "lengthening a page that was called brings back nothing of the tune before it" {
  var song = Song()
  song.resize(4)
  song.call(saved_page(), keys.c_major)
  song.resize(16)
  expect song.draft == saved_page().map(score.sketch_of) + List.filled(8, score.blank)
}

test "an edit to a page that was called leaves the rest of it to be sung as it was saved" {
  var song = Song(), expected = saved_page()
  song.call(saved_page(), keys.c_major)
  song.write(:alto, 2, [Note.rest])
  song.finish_verse()
  expected[2].alto = :rest
  expect song.verse.chords == expected
}

test "going back to the first key gives people's pitches back" (changes: [Key]) {
  var song = Song()
  song.resize(4)
  for key in changes { song.move_notes(:to_key(key)) }
  song.move_notes(:to_key(keys.c_major))
  song.resize(16)
  expect song.draft.map(sketch => sketch.tenor) == score.opening_tune().map(sketch => sketch.tenor)
}

test "a key that would take a person's note off either end of the scale changes nothing" {
  (sung, name) = each((0, "B major"), (pitch.highest, "Db major"))
  var song = Song()
  song.write(:bass, each(3, 15), [Note.written(sung)])
  song.resize(4)
  before = song
  expect song.move_notes(:to_key(keys.named(name))) fails :off_the_scale
  expect song == before
}

test "a sharp alone can take a stand-in's note out of its range" {
  top = Note.supplied(Section.treble.highest)
  var song = Song()
  song.call([Parts { ..score.parts_by(_ => Note.rest), treble: top }], keys.named("Ab major"))
  song.move_notes(:to_key(keys.named("A major")))
  expect song.draft[0].treble is none
}

test "moving a part back gives people's pitches back, whatever keys came between" (
  changes: [Key],
  shift: Shift,
) {
  var song = Song()
  song.resize(4)
  song.move_notes(:by_octave(:tenor, shift))
  for key in changes { song.move_notes(:to_key(key)) }
  song.move_notes(:by_octave(:tenor, if shift is :up { :down } else { :up }))
  song.move_notes(:to_key(keys.c_major))
  song.resize(16)
  expect song.draft.map(sketch => sketch.tenor) == score.opening_tune().map(sketch => sketch.tenor)
}

test "a part moves as far as either end of the scale, and a move past it changes nothing" {
  (shift, last_to_fit, end, too_far) = each(
    (Shift.down, pitch.of(:c, 1), pitch.of(:c, 0), pitch.of(:b, 0)),
    (Shift.up, pitch.of(:b, 7), pitch.of(:b, 8), pitch.of(:c, 8)),
  )

  beat = each(3, 15)
  var song = Song()
  song.write(:tenor, beat, [Note.written(last_to_fit)])
  song.write(:bass, beat, [Note.written(too_far)])
  song.resize(4)
  before = song
  expect song.move_notes(:by_octave(:bass, shift)) fails :off_the_scale
  expect song == before

  song.move_notes(:by_octave(:tenor, shift))
  expect (song.draft + song.cut_beats)[beat].tenor == Note.written(end)
}

test "an octave takes a stand-in's C3 to the top of the bass's range, and its C#3 past it" {
  (name, moved) = each(("C major", some(Note.supplied(pitch.of(:c, 4)))), ("D major", none))
  chord = Parts { ..score.parts_by(_ => Note.rest), bass: Note.supplied(pitch.of(:c, 3)) }
  var song = Song()
  song.call([chord], keys.named(name))
  song.move_notes(:by_octave(:bass, :up))
  expect song.draft[0].bass == moved
}
