import ./score { Chord, Parts }

const chord: Chord = Parts {
  treble: Note.supplied(pitch.of(:g, 4)),
  alto: Note.rest,
  tenor: Note.written(pitch.of(:b, 3)),
  bass: Note.supplied(pitch.of(:e, 3)),
}

test "a beat is a line of syllables, under the sections' names" {
  verse = Verse { number: 12, chords: [chord, chord] }
  expect column_names(verse) == "        treble      alto        tenor       bass"
  expect beat_line(verse, 1) == "12.02   ●sol G4      -          ◆MI  B3     ■la  E3"
}

test "a score has eight beats to a row" {
  beats = List.filled(8, score.sketch_of(chord)) + [Parts { ..score.blank, bass: chord.bass }]
  expect full_score("Verse 1", beats) == """
    Verse 1
             1        2        3        4        5        6        7        8
    treble  ●sol G4  ●sol G4  ●sol G4  ●sol G4  ●sol G4  ●sol G4  ●sol G4  ●sol G4
    alto     -        -        -        -        -        -        -        -
    tenor   ◆MI  B3  ◆MI  B3  ◆MI  B3  ◆MI  B3  ◆MI  B3  ◆MI  B3  ◆MI  B3  ◆MI  B3
    bass    ■la  E3  ■la  E3  ■la  E3  ■la  E3  ■la  E3  ■la  E3  ■la  E3  ■la  E3
             9
    treble   ?
    alto     ?
    tenor    ?
    bass    ■la  E3
    """
}
