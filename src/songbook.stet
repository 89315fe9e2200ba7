// The songbook, which is all that's kept on disk.
import unicode
import server/saved_state
import server/store
import ./company { Name }
import ./keys { Key }
import ./refusal { Refusal }
import ./score { Chord }

pub const max_title_length = 60

const max_pages = 10_000
const pages_per_listing = 20

// Everyone sees a title, so it can't hold anything that would move a terminal's cursor.
pub type Title = Text where is_title(it)

fn is_title(text: Str) -> Bool {
  1 <= text.char_count() <= max_title_length
    and not text.char_list().any(char => char < ' ' or char.is_unsafe_to_print())
}

// Only a new title has to pass this. It isn't part of Title, since a saved page may not.
fn has_letter_or_digit(title: Str) -> Bool {
  title.char_list().any(char => unicode.is_letter(char) or unicode.is_digit(char))
}

// Returns the form that titles are compared in, which leaves out their case, their spacing and how
// their accents were typed.
fn folded(title: Str) -> Text {
  // Unicode doesn't count the zero-width spaces as white space.
  spaced = title.replace("\u{200b}", " ").replace("\u{feff}", " ")
  unicode.name_key(unicode.words(spaced).join(" "))
}

// In Turkish, the capital of i is İ and the capital of ı is I. One form can't cover that too, or it
// would make i and ı the same letter.
fn folded_in_turkish(title: Str) -> Text {
  folded(unicode.nfc(title).replace("İ", "i").replace("I", "ı"))
}

spec fn is_same_title(one: Title, other: Title) -> Bool {
  folded(one) == folded(other) or folded_in_turkish(one) == folded_in_turkish(other)
}

// The default is for pages that were saved before there were keys.
pub data Page { title: Title, saved_by: Name, chords: List<Chord>, key: Key = keys.c_major }

// These aren't unique, since a songbook that already has matching titles has to open.
data PageIndexes { title: store.Index<Text>, turkish_title: store.Index<Text> }

PageIndexes is store.Indexes<Int, Page> {
  fn add_keys(edit self, _number: Int, page: Page) {
    @title.add(folded(page.title))
    @turkish_title.add(folded_in_turkish(page.title))
  }
}

// Pages are numbered from 1, in the order that they were saved.
pub type Songbook {
  pages: store.Table<Int, Page, store.InMemory, PageIndexes> = store.Table(max_rows: max_pages),
}

pub Songbook is store.Tables

pub Songbook is saved_state.Stored {
  fn rules(before: Songbook, after: Songbook, edit tx: saved_state.Tx) {
    kept = tx.keeps_rule(
      "a page is never changed or removed",
      after.pages.all_old_rows(before.pages, _ => false),
    )
    proved require kept
  }
}

pub const database = saved_state.Database<Songbook>.new()

// Returns the page's number. Since a title can be used only once, it's safe to try a save again.
pub fn Songbook.add(edit self, page: Page) -> Int {
  claim if succeeds {
    not (old self).pages.has(result) and @pages.get(result) == page
  }

  // A new page's title has a letter or a digit.
  claim if succeeds {
    any char in page.title.char_list() { unicode.is_letter(char) or unicode.is_digit(char) }
  }

  // No earlier page has the same title.
  claim if succeeds {
    every number: Int {
      if (old @pages).row(number) is some(earlier) { not is_same_title(earlier.title, page.title) }
    }
  }

  if not has_letter_or_digit(page.title) { fail Refusal.blank_title }
  if @first_page_titled(page.title) is some(number) { fail Refusal.title_taken(number) }
  if @pages.size() >= max_pages { fail Refusal.book_full }
  number = @pages.size() + 1
  @pages.insert(number, page)
  number
}

fn Songbook.first_page_titled(self, title: Title) -> Int? {
  usual = @pages.all_with_key(indexes => indexes.title, folded(title)).keys()
  turkish = @pages.all_with_key(indexes => indexes.turkish_title, folded_in_turkish(title)).keys()
  (usual + turkish).min()
}

pub fn Songbook.page(self, number: Int) -> Page {
  claim if @pages.get(number) is some(saved) { succeeds and result == saved } else { fails }

  @pages.get(number) else fail Refusal.no_such_page
}

pub fn Page.heading(self, number: Int) -> Text {
  "Page {number}: \"{@title}\", {@chords.size} beats in {@key.name()}, saved by {@saved_by}"
}

// Lists some pages from `first` on, or else the newest ones.
pub fn Songbook.listing(self, first: Int?) -> Text {
  start = first else @pages.size() - pages_per_listing + 1
  rows = @pages.all().from(start).limit(pages_per_listing).to_list()
  headings = rows.map(((number, page)) => page.heading(number))
  (["The songbook has {@pages.size().with_noun("page", "pages")}."] + headings).join("\n")
}
