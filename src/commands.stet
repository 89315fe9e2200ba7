// Reads what a visitor types.
import ./company { Name }
import ./keys { Key }
import ./notation { Mark }
import ./pitch { Shift }
import ./refusal { Refusal }
import ./score { Section }
import ./song
import ./songbook { Title }
import ./taste { Liking, Quality }

pub const max_line_size = 512

// What a visitor asks of the room, apart from changes to the song. None of these has a long
// announcement, so none waits in src/announcing.stet.
pub type Request =
  | help
  | who
  | show
  | show_verse(Int)
  | show_next
  | hush
  | listen
  | join(Section)
  | leave
  | prefer(Quality, Liking)

// A change to the draft of the next verse.
pub type Edit =
  | write(first: Size, marks: List<Mark>)
  | clear
  | change_octave(Shift)
  | change_key(Key)
  | resize(song.Length)

pub type Command =
  | room(Request)
  | draft(Edit)
  | save(verse: Int, title: Title)
  | book(first: Int?)
  | page(Int)
  | call(page: Int)
  | quit

pub const help = """
  join SECTION, leave  take over treble, alto, tenor or bass, or stand aside
  write BEAT NOTES     rewrite your part from that beat, as in: write 5 fa sol la
                         fa sol la mi   the nearest one to the note before
                         fa+ fa-        the next one above it, or below
                         G4 F#4 Bb3     an exact pitch in the key (C4 is middle C)
                         -  ?           a rest, or a gap for the stand-in to fill
                       your first note is placed by the one that it replaces
  clear                ask the stand-in for a whole new part
  octave up            move your whole part up an octave
  octave down          move it down an octave
  prefer open N        from 0 for full chords to 10 for bare fifths and octaves
  prefer steps N       from 0 for bold leaps to 10 for singable steps
  show, show next      see this verse, or the draft of the next one
  show VERSE           see a recent verse again
  hush, listen         stop the beats while you type, and start them again
  who                  see who is here
  book, book PAGE      list the songbook's newest pages, or those from PAGE on
  page PAGE            read a page of the songbook
  quit                 go home
  For the leader:
  save VERSE TITLE     keep this verse or a recent one in the songbook
  call PAGE            sing a page of the songbook next, in place of the draft
  beats N              make all four parts N beats long, from {song.min_beats} to {song.max_beats}
  key G major          pitch the song in a key of up to five sharps or flats:
                         major   G  Ab A  Bb B  C  Db D  Eb E  F   (low to high)
                         minor   E  F  F# G  G# A  Bb B  C  C# D
                       every note of the draft moves, and keeps its syllable
  """

pub fn parse_name(line: [u8]) -> Name? { Name.of((try line.utf8()).trim().lower_ascii()) }

pub fn parse(line: [u8]) -> Command {
  text = line.utf8() else fail Refusal.unknown_command
  lowered = text.lower_ascii()
  match lowered.words().list() {
    ["save", ..] => parse_save(text) else fail Refusal.usage(
      "save 3 Morning Light (a verse, and a title of up to {songbook.max_title_length} characters)"
    )
    ["book"] => :book(none)
    ["book", word] if parse_number(word) is some(number) => :book(number)
    ["book", ..] => fail Refusal.usage("book, or book 21")
    ["page", word] if parse_number(word) is some(number) => :page(number)
    ["page", ..] => fail Refusal.usage("page 1")
    ["call", word] if parse_number(word) is some(number) => :call(number)
    ["call", ..] => fail Refusal.usage("call 1")
    ["quit"] => :quit
    words if parse_edit(words) is some(change) => :draft(change)
    words => :room(parse_request(words))
  }
}

// Returns none if the words are some other kind of command.
fn parse_edit(words: [Str]) -> Edit? {
  match words {
    ["write", word, _, ..] if parse_number(word) is some(beat) => {
      :write(
        beat - 1,
        words[2..].map(mark => notation.parse_mark(mark) else fail Refusal.not_a_note),
      )
    }
    ["write", ..] => fail Refusal.usage("write 5 fa sol la (which fills beats 5, 6 and 7)")
    ["clear"] => :clear
    ["octave", word] if Shift.from_name(word) is some(shift) => :change_octave(shift)
    ["octave", ..] => fail Refusal.usage("octave up, or octave down")
    ["beats", word]
      if parse_number(word) is some(number) and song.Length.of(number) is some(beats) =>
        :resize(beats)
    ["beats", ..] => fail Refusal.usage("beats 24 (from {song.min_beats} to {song.max_beats})")
    ["key", ..] if keys.from_name(words[1..].join(" ")) is some(key) => :change_key(key)
    ["key", ..] => fail Refusal.usage("key G major, or key F# minor (up to five sharps or flats)")
    else => none
  }
}

fn parse_request(words: [Str]) -> Request {
  match words {
    ["help"] => :help
    ["who"] => :who
    ["show"] => :show
    ["show", "next"] => :show_next
    ["show", word] if parse_number(word) is some(number) => :show_verse(number)
    ["show", ..] => fail Refusal.usage("show, show next, or show 3")
    ["hush"] => :hush
    ["listen"] => :listen
    ["join", word] if Section.from_name(word) is some(section) => :join(section)
    ["join", ..] => fail Refusal.usage("join alto (or treble, tenor or bass)")
    ["leave"] => :leave
    ["prefer", ..] => parse_preference(words[1..])
      else fail Refusal.usage("prefer open 9, or prefer steps 2 (from 0 to 10)")
    else => fail Refusal.unknown_command
  }
}

// This reads the line as it was typed, since a title keeps its capitals.
fn parse_save(text: Str) -> Command? {
  words = text.words().list()
  verse = try parse_number(try words.get(1))
  :save(verse, try Title.of(words[2..].join(" ")))
}

fn parse_preference(words: [Str]) -> Request? {
  [quality, liking] = words else return none
  :prefer(try Quality.from_name(quality), try Liking.of(try liking.parse_digits(10)))
}

// People count from 1.
type Number = Size where it >= 1

fn parse_number(word: Str) -> Number? { Number.of(try word.parse_digits(10)) }
