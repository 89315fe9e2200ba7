import ./score { Chord, Parts }

const chord: Chord = Parts {
  treble: Note.supplied(pitch.of(:g, 4)),
  alto: Note.rest,
  tenor: Note.written(pitch.of(:b, 3)),
  bass: Note.supplied(pitch.of(:e, 3)),
}

test "a beat is a line of syllables, under the sections' names" {
  verse = Verse { number: 12, key: keys.c_major, chords: [chord, chord] }
  expect column_names(verse) == "        treble      alto        tenor       bass"
  expect beat_line(verse, 1) == "12.02   ●sol G4      -          ◆MI  B3     ■la  E3"
}

test "a score has eight beats to a row" {
  beats = List.filled(8, score.sketch_of(chord)) + [Parts { ..score.blank, bass: chord.bass }]
  expect full_score("Verse 1", beats, keys.c_major) == """
    Verse 1
             1        2        3        4        5        6        7        8
    treble  ●sol G4  ●sol G4  ●sol G4  ●sol G4  ●sol G4  ●sol G4  ●sol G4  ●sol G4
    alto     -        -        -        -        -        -        -        -
    tenor   ◆MI  B3  ◆MI  B3  ◆MI  B3  ◆MI  B3  ◆MI  B3  ◆MI  B3  ◆MI  B3  ◆MI  B3
    bass    ■la  E3  ■la  E3  ■la  E3  ■la  E3  ■la  E3  ■la  E3  ■la  E3  ■la  E3
             9
    treble   ?
    alto     ?
    tenor    ?
    bass    ■la  E3
    """
}

test "a note has the shape, the syllable and the sharp or flat that its verse's key gives it" {
  (name, line) = each(
    ("F# minor", "1.01    ◆mi  G#4     -          ●SOL B3     ●sol E3"),
    ("Db major", "1.01    ◣fa  Gb4     -          ■LA  Bb3    ●sol Eb3"),
  )
  expect beat_line(Verse { number: 1, key: keys.named(name), chords: [chord] }, 0) == line
}

test "a score fits in 80 columns in every key, with a space between its notes" {
  verse = Verse { number: 1, key: each(keys.all()), chords: List.filled(song.max_beats, chord) }
  lines = verse_score(verse).lines().map(line => "{line}")
  expect lines.all(line => line.char_count() <= 80)
  expect lines[2].words().count() == 1 + 2 * beats_per_row
}
