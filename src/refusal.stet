// The reasons that a visitor's line can be refused. A refused line changes nothing.
import ./keys { Key }
import ./pitch { Tone }

pub type Refusal =
  | unknown_command
  | name_taken
  | past_the_end(beats: Int)
  | off_the_scale
  | not_in_key(Tone, Key)
  | not_seated
  | not_leader
  | not_a_note
  | no_such_verse(oldest: Int, newest: Int)
  | no_such_page
  | blank_title
  | title_taken(page: Int)
  | book_full
  | saving_too_often
  | usage(example: Text)

pub fn Refusal.explanation(self) -> Text {
  match self {
    :unknown_command => "That isn't a command. Type help to see them."
    :name_taken => "Someone here has that name. Try another."
    :past_the_end(beats) => "That runs past the end. The next verse has {beats} beats."
    :off_the_scale => "That goes off the scale, which runs from C0 to B8."
    :not_in_key(tone, key) => "{tone.name()} isn't in {key.name()}."
    :not_seated => "Take a seat first: join treble, alto, tenor or bass."
    :not_leader => "Only the leader can do that. Everyone who is seated gets a turn."
    :not_a_note =>
      "A note is fa, sol, la or mi, perhaps with + or -, or a pitch such as G4, or - or ?."
    :no_such_verse(oldest, newest) => "The room remembers verses {oldest} to {newest}."
    :no_such_page => "The songbook has no such page. Type book to see what it has."
    :blank_title => "A title needs a letter or a digit."
    :title_taken(page) => "Page {page} already has that title."
    :book_full => "The songbook is full."
    :saving_too_often => "That's a lot of saving. Try again in a while."
    :usage(example) => "Try it like this: {example}"
  }
}
