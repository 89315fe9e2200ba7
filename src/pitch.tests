test "the scale is sung fa sol la fa sol la mi fa" {
  middle_c = of(:c, 4)
  sung = List.filled_by(8, step => syllable(middle_c + step).name)
  expect sung.join(" ") == "fa sol la fa sol la mi fa"
}

test "every pitch is read back from its name" {
  pitch = each(0..=highest)
  expect from_name(name(pitch)) == pitch
}

expect name(of(:b, 3) + 1) == "C4"
expect from_name("g2") == of(:g, 2)
expect from_name(each("", "c", "h4", "c9", "c44", "4c", "é")) is none
