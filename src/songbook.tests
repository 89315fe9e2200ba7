fn page_called(title: Title) -> Page { Page { title, saved_by: "ann", chords: [] } }

expect Title.of(each("", "a\tb", "a\rb", "\u{1b}[2J", "a\u{202e}b", "x".repeat(61))) is none
expect Title.of("é".repeat(60)) is not none

test "a title is used only once, whatever its case" {
  var book = Songbook {}
  expect book.add(page_called("Idumea")) == 1
  expect book.add(page_called("IDUMEA")) fails :title_taken(1)
  expect book.add(page_called("Nehemiah")) == 2
  expect book.page(1).title == "Idumea"
  expect book.page(3) fails :no_such_page
}

test "a full book takes no more, and is listed twenty pages at a time" {
  var book = Songbook {}
  expect book.listing(none) == "The songbook has 0 pages."
  for number in 1..=max_pages { expect book.add(page_called("Tune {number}")) == number }
  expect book.add(page_called("One more")) fails :book_full

  newest = book.listing(none)
  expect newest.lines().size == 21 and newest.lines()[20].starts_with("Page 10000: \"Tune 10000\"")
  earlier = book.listing(5)
  expect earlier.lines().size == 21 and earlier.lines()[1].starts_with("Page 5: \"Tune 5\"")
  expect book.listing(max_pages + 1).lines().size == 1
}

// Returns whether the songbook's rule allows this edit to a book of one page.
fn is_allowed(make_edit: fn(edit Songbook)) -> Bool {
  var before = Songbook {}
  before.pages.insert(1, page_called("Idumea"))
  var after = copy before, tx = saved_state.fake_tx("", Moment.epoch())
  make_edit(edit after)
  saved_state.run_rules(before, after, edit tx)
  tx.broken_rule is none
}

// No command breaks the rule, so nothing else would notice if it were weakened.
test "a page can be added, but not changed or removed" {
  expect is_allowed(book => book.pages.insert(2, page_called("Nehemiah")))
  expect not is_allowed(book => book.pages.put(1, page_called("Nehemiah")))
  expect not is_allowed(book => book.pages.remove(1))
}
