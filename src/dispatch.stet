// Hands each command to the room or the songbook.
import shared_state
import ./announcing
import ./commands
import ./company { Name }
import ./delivery { reply }
import ./display
import ./refusal { Refusal }
import ./room { Room, Shared }
import ./saving { save }
import ./score
import ./songbook { database }

// What a connection does after a command.
pub type Next = stay | go_home | shut_down

pub fn carry_out(name: Name, source: u64, line: [u8]) -> Next {
  match commands.parse(line) {
    :room(request) => shared_state.change(Shared, (room, tx) => room.answer(edit tx, name, request))
    :draft(change) => return edit_song(room => room.edit_draft(name, change))
    :save(verse, title) => save(name, source, verse, title)
    :book(first) => reply(name, database.state().listing(first))
    :page(number) => {
      page = database.state().page(number)
      reply(
        name,
        display.full_score(page.heading(number), page.chords.map(score.sketch_of), page.key),
      )
    }
    :call(number) => {
      page = database.state().page(number)
      return edit_song(room => room.call_page(name, number, page))
    }
    :quit => return :go_home
  }

  :stay
}

fn edit_song(change: fn(edit Room) -> Text fails Refusal) -> Next {
  if announcing.change_and_announce(change) { :stay } else { :shut_down }
}
