test "every pitch is read back from its name" {
  tone = Tone { pitch: each(0..=highest), accidental: each(Accidental.all) }
  expect from_name(tone.name()) == tone
}

expect Tone { pitch: of(:b, 3) + 1 }.name() == "C4"
expect from_name("g2") == Tone { pitch: of(:g, 2) }
expect from_name("bb3") == Tone { pitch: of(:b, 3), accidental: :flat }

expect from_name(each("", "c", "h4", "c9", "c44", "4c", "é", "bb", "#4", "f##4", "f4#", "cé4"))
  is none
