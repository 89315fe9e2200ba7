fn spell(line: Str, start: Str, key_name: Str = "C major") -> Text {
  key = keys.named(key_name)
  marks = line.words().map(word => parse_mark(word) else panic("not a mark"))
  notes = resolve(marks, pitch.from_name(start)?.pitch else panic("not a pitch"), key)
  notes
    .map(note => match note {
      some(:written(sung)) => key.tone(sung).name()
      some(:supplied(_)) => panic("people don't write a stand-in's notes")
      some(:rest) => "-"
      none => "?"
    })
    .join(" ")
}

expect spell("fa sol la fa sol la mi fa", "C4") == "C4 D4 E4 F4 G4 A4 B4 C5"
expect spell("fa fa mi la sol fa+ sol la", "C4") == "C4 C4 B3 A3 G3 C4 D4 E4"
expect spell("fa+ fa+ mi- mi-", "C4") == "F4 C5 B4 B3"
expect spell("fa", "A3") == "F3"
expect spell("g2 - ? la", "C5") == "G2 - ? A2"
expect spell("mi+", "B8") fails :off_the_scale
expect spell("fa-", "C0") fails :off_the_scale
expect spell("fa fa mi la sol", "G3", "G major") == "G3 G3 F#3 E3 D3"
expect spell("bb3 mi fa db0", "C4", "Bb minor") == "Bb3 C4 Db4 Db0"
expect spell(each("f#4", "cb0", "b#8", "e#4", "b8 fa+ f#4"), "C4") fails :not_in_key(_, _)
expect spell(each("f4", "gb4"), "C4", "G major") fails :not_in_key(_, _)
expect parse_mark(each("do", "fa++", "+", "c4+", "--", "")) is none

test "a syllable lands on the closest pitch that has it, in the direction asked" {
  key = Key { signature: each(keys.Signature.all), mode: :major }
  previous = each(0..=pitch.highest)
  syllable = each(Syllable.all)
  places = List.filled_by(pitch.highest + 1, at => at).filter(at => key.syllable(at) == syllable)
  expect place(syllable, :nearest, previous, key)
    == places.min_by(at => ((at - previous).abs(), at))
  expect place(syllable, :above, previous, key) == places.filter(at => at > previous).min()
  expect place(syllable, :below, previous, key) == places.filter(at => at < previous).max()
}
