pub fn named(name: Str) -> Key { from_name(name) else panic("not a key") }

// Eight notes upward, from the key note in the third octave.
fn scale(key: Key) -> List<Pitch> {
  third_octave = Letter.all.map(letter => pitch.of(letter, 3))
  [first] = third_octave.filter(sung => key.degree(sung) is :key_note) else panic("one key note")
  List.filled_by(8, step => first + step)
}

fn spelled_scale(name: Str) -> Text {
  key = named(name)
  scale(key).map(sung => key.tone(sung).name()).join(" ")
}

expect spelled_scale("C major") == "C3 D3 E3 F3 G3 A3 B3 C4"
expect spelled_scale("B major") == "B3 C#4 D#4 E4 F#4 G#4 A#4 B4"
expect spelled_scale("bb MINOR") == "Bb3 C4 Db4 Eb4 F4 Gb4 Ab4 Bb4"
expect from_name(each("", "G", "H major", "F# major", "Db minor", "G major 7")) is none

expect c_major.interval(pitch.of(:g, 4), pitch.of(:c, 3)) == 7
expect c_major.interval(pitch.of(:g, 3), pitch.of(:c, 4)) == 5
expect c_major.interval(pitch.of(:b, 3), pitch.of(:f, 4)) == 6
expect named("G major").interval(pitch.of(:b, 3), pitch.of(:f, 4)) == 7

test "every scale begins on the note that names it, and has its mode's steps and syllables" {
  key = each(all())
  tones = scale(key).map(sung => key.tone(sung))
  expect named("{tones[0].name().trim_suffix("3")} {key.mode.name}") == key

  steps = List.filled_by(7, at => tones[at + 1].sound() - tones[at].sound())
  syllables = scale(key).map(sung => key.syllable(sung).name).join(" ")
  match key.mode {
    :major => expect steps == [2, 2, 1, 2, 2, 2, 1] and syllables == "fa sol la fa sol la mi fa"
    :minor => expect steps == [2, 1, 2, 2, 1, 2, 2] and syllables == "la mi fa sol la fa sol la"
  }
}

test "the keys rise from G major and E minor to F major and D minor" {
  (mode, notes) =
    each(("major", "G Ab A Bb B C Db D Eb E F"), ("minor", "E F F# G G# A Bb B C C# D"))
  expect notes.words().map(note => named("{note} {mode}").signature.height)
    == [-3, -2, -2, -1, -1, 0, 1, 1, 2, 2, 3]
}
