import ./keys { c_major }

fn note(name: Str) -> Pitch { pitch.from_name(name)?.pitch else panic("not a note") }

fn chord(names: Str) -> Parts<Pitch?> {
  words = names.words().list()
  score.parts_by(section => pitch.from_name(words[Int(section)])?.pitch)
}

test "a liking for open chords decides between a bare fifth and a triad" {
  bare = chord("C5 G4 C4 C3")
  triad = chord("G4 E4 C4 C3")
  open = Taste { open: 10, steps: 5 }
  full = Taste { open: 0, steps: 5 }
  expect open.chord_cost(c_major, bare) < open.chord_cost(c_major, triad)
  expect full.chord_cost(c_major, triad) < full.chord_cost(c_major, bare)
}

test "a liking for steps decides between a step and a leap" {
  smooth = Taste { open: 5, steps: 10 }
  bold = Taste { open: 5, steps: 0 }
  expect smooth.move_cost(c_major, note("C4"), note("D4"))
    < smooth.move_cost(c_major, note("C4"), note("E4"))
  expect bold.move_cost(c_major, note("C4"), note("G4"))
    < bold.move_cost(c_major, note("C4"), note("D4"))
}

test "no taste prefers a clash, or a leap of a tritone" (taste: Taste) {
  expect taste.chord_cost(c_major, chord("C3 C3 - C4"))
    < taste.chord_cost(c_major, chord("G4 D4 C4 -"))
  expect taste.move_cost(c_major, note("F4"), note("C5"))
    < taste.move_cost(c_major, note("F4"), note("B4"))
}

expect consensus([]) is none
expect consensus([10, 0, 0]) == 3
expect consensus([3, 4]) == 4

test "the consensus is never beyond what anyone asked for" (first: Liking, others: List<Liking>) {
  stated = others + [first]
  expect consensus(stated) is some(agreed)
    and stated.any(one => one <= agreed)
    and stated.any(one => one >= agreed)
}
