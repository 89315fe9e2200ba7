import ./keys

test "the opening tune is Old Hundred, in the tenor" {
  sung = opening_tune()
    .filter_map(beat => (try beat.tenor).pitch())
    .map(p => keys.c_major.syllable(p).name)
  expect sung.join(" ") == "fa fa mi la sol fa sol la sol la fa sol fa la sol fa"
}

test "each section has its own place in a beat" {
  section = each(Section.all)
  var names = parts_by(part => "{part.name}")
  expect names.at(section) == section.name
  names.at(section) = "changed"
  expect Section.all.filter(part => names.at(part) == "changed") == [section]
}
