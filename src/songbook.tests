fn page_called(title: Title) -> Page { Page { title, saved_by: "ann", chords: [] } }

expect Title.of(each("", "a\tb", "a\rb", "\u{1b}[2J", "a\u{202e}b", "x".repeat(61))) is none
expect Title.of("é".repeat(60)) is not none

test "a title is used only once, whatever its case" {
  var book = Songbook {}
  expect book.add(page_called("Idumea")) == 1
  expect book.add(page_called("IDUMEA")) fails :title_taken(1)
  expect book.add(page_called("Nehemiah")) == 2
  expect book.page(1).title == "Idumea"
  expect book.page(3) fails :no_such_page
}

test "a full book takes no more, and is listed twenty pages at a time" {
  var book = Songbook {}
  expect book.listing(none) == "The songbook has 0 pages."
  for number in 1..=max_pages { expect book.add(page_called("Tune {number}")) == number }
  expect book.add(page_called("One more")) fails :book_full

  newest = book.listing(none)
  expect newest.lines().size == 21 and newest.lines()[20].starts_with("Page 10000: \"Tune 10000\"")
  earlier = book.listing(5)
  expect earlier.lines().size == 21 and earlier.lines()[1].starts_with("Page 5: \"Tune 5\"")
  expect book.listing(max_pages + 1).lines().size == 1
}
