fn page_called(title: Title) -> Page { Page { title, saved_by: "ann", chords: [] } }

expect Title.of(each("", "a\tb", "a\rb", "\u{1b}[2J", "a\u{202e}b", "x".repeat(61))) is none
expect Title.of("é".repeat(60)) is not none

test "a title is used only once, whatever its case" {
  var book = Songbook {}
  expect book.add(page_called("Idumea")) == 1
  expect book.add(page_called("IDUMEA")) fails :title_taken(1)
  expect book.add(page_called("Nehemiah")) == 2
  expect book.page(1).title == "Idumea"
  expect book.page(3) fails :no_such_page
}

table Glyph        | typed: Str  | is_enough: Bool {
  latin            | "x"         | true
  cyrillic         | "Ж"         | true
  han              | "光"        | true
  deseret          | "\u{10400}" | true
  digit            | "7"         | true
  arabic_digit     | "\u{663}"   | true
  space            | " "         | false
  no_break_space   | "\u{a0}"    | false
  zero_width_space | "\u{200b}"  | false
  soft_hyphen      | "\u{ad}"    | false
  blank_braille    | "\u{2800}"  | false
  accent           | "\u{301}"   | false
  period           | "."         | false
  underscore       | "_"         | false
  shape            | "◣"         | false
  emoji            | "\u{1f3b5}" | false
}

type Glyphs = List<Glyph> where 1 <= it.size <= 4

test "a title is taken just if it has a letter or a digit, and is kept as typed" (glyphs: Glyphs) {
  title = Title.of(glyphs.map(glyph => glyph.typed).join("")) else panic("these are printable")
  var book = Songbook {}
  if glyphs.any(glyph => glyph.is_enough) {
    expect book.add(page_called(title)) == 1 and book.page(1).title == title
  } else {
    expect book.add(page_called(title)) fails :blank_title
    expect book.pages.size() == 0
  }
}

// Each row has three ways to type one thing, and no two rows mean the same.
table Symbol | one: Str   | two: Str          | three: Str {
  e          | "e"        | "E"               | "e"
  e_acute    | "\u{e9}"   | "\u{c9}"          | "e\u{301}"
  e_stacked  | "\u{1ec7}" | "E\u{302}\u{323}" | "\u{1eb9}\u{302}"
  sharp_s    | "ß"        | "SS"              | "ẞ"
  sigma      | "σ"        | "Σ"               | "ς"
  short_i    | "\u{439}"  | "\u{419}"         | "\u{418}\u{306}"
}

type Way = Int where 0 <= it < 3

table Space  | typed: Str {
  plain      | " "
  no_break   | "\u{a0}"
  wide       | "\u{3000}"
  zero_width | "\u{200b}"
  run        | "\u{202f} \u{2003}\u{feff}"
}

// The first or the second of two symbols, with any spaces around it.
data Stroke { before: Space?, is_second: Bool, way: Way, after: Space? }

// Tries to add the page, and returns the number of the one that it's refused for.
fn Songbook.holder_of(edit self, page: Page) -> Int? {
  _ = @add(page) catch :title_taken(number) { return number }
  none
}

test "a title is refused just if an earlier page's means the same" (
  symbols: (Symbol, Symbol),
  saves: [[Stroke; 2]; 8],
) {
  var book = Songbook {}, meanings = List<Text>()
  for strokes in saves {
    var typed = "", meaning = ""
    for stroke in strokes {
      symbol = if stroke.is_second { symbols.1 } else { symbols.0 }
      spelling = [symbol.one, symbol.two, symbol.three][stroke.way]
      typed.add("{stroke.before?.typed else ""}{spelling}{stroke.after?.typed else ""}")
      meaning.add(symbol.name)
    }

    if strokes[0].after is not none or strokes[1].before is not none { meaning.add(", apart") }
    page = page_called(Title.of(typed) else panic("these are printable"))
    if meanings.find(meaning) is some(index) {
      expect book.holder_of(page) == index + 1
    } else {
      meanings.push(meaning)
      expect book.add(page) == meanings.size and book.page(meanings.size).title == typed
    }
  }
}

test "i has the capital that Turkish gives it as well as the usual one, and its dot counts" {
  var book = Songbook {}
  (first, second) =
    each((page_called("sık"), page_called("sik")), (page_called("sik"), page_called("sık")))
  expect book.add(first) == 1 and book.add(second) == 2
  expect book.add(page_called("SIK")) fails :title_taken(1)

  expect book.add(page_called("ipek")) == 3
  expect book.add(page_called(each("İPEK", "I\u{307}pek", "IPEK"))) fails :title_taken(3)
  expect book.add(page_called("İz")) == 4 and book.add(page_called("Iz")) == 5
}

test "a full book takes no more, and is listed twenty pages at a time" {
  var book = Songbook {}
  expect book.listing(none) == "The songbook has 0 pages."
  for number in 1..=max_pages { expect book.add(page_called("Tune {number}")) == number }
  expect book.add(page_called("One more")) fails :book_full

  newest = book.listing(none)
  expect newest.lines().size == 21 and newest.lines()[20].starts_with("Page 10000: \"Tune 10000\"")
  earlier = book.listing(5)
  expect earlier.lines().size == 21 and earlier.lines()[1].starts_with("Page 5: \"Tune 5\"")
  expect book.listing(max_pages + 1).lines().size == 1
}

// Returns whether the songbook's rule allows this edit to a book of one page.
fn is_allowed(make_edit: fn(edit Songbook)) -> Bool {
  var before = Songbook {}
  before.pages.insert(1, page_called("Idumea"))
  var after = copy before, tx = saved_state.fake_tx("", Moment.epoch())
  make_edit(edit after)
  saved_state.run_rules(before, after, edit tx)
  tx.broken_rule is none
}

// No command breaks the rule, so nothing else would notice if it were weakened.
test "a page can be added, but not changed or removed" {
  expect is_allowed(book => book.pages.insert(2, page_called("Nehemiah")))
  expect not is_allowed(book => book.pages.put(1, page_called("Nehemiah")))
  expect not is_allowed(book => book.pages.remove(1))
}
