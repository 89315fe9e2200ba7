fn spell(line: Str, start: Str) -> Text {
  marks = line.words().map(word => parse_mark(word) else panic("not a mark"))
  notes = resolve(marks, pitch.from_name(start) else panic("not a pitch"))
  notes
    .map(note => match note {
      some(:written(sung)) => pitch.name(sung)
      some(:supplied(_)) => panic("people don't write a stand-in's notes")
      some(:rest) => "-"
      none => "?"
    })
    .join(" ")
}

expect spell("fa sol la fa sol la mi fa", "C4") == "C4 D4 E4 F4 G4 A4 B4 C5"
expect spell("fa fa mi la sol fa+ sol la", "C4") == "C4 C4 B3 A3 G3 C4 D4 E4"
expect spell("fa+ fa+ mi- mi-", "C4") == "F4 C5 B4 B3"
expect spell("fa", "A3") == "F3"
expect spell("g2 - ? la", "C5") == "G2 - ? A2"
expect spell("mi+", "B8") fails :off_the_scale
expect spell("fa-", "C0") fails :off_the_scale
expect parse_mark(each("do", "fa++", "+", "c4+", "--", "")) is none

test "a syllable lands on the closest pitch that has it, in the direction asked" {
  previous = each(0..=pitch.highest)
  syllable = each(Syllable.all)
  places = List.filled_by(pitch.highest + 1, at => at).filter(at => pitch.syllable(at) == syllable)
  expect place(syllable, :nearest, previous) == places.min_by(at => ((at - previous).abs(), at))
  expect place(syllable, :above, previous) == places.filter(at => at > previous).min()
  expect place(syllable, :below, previous) == places.filter(at => at < previous).max()
}
