// Handles one connection: it asks for a name, and then passes lines between the visitor and the
// room.
import error
import net
import queue
import shared_state
import tasks
import server/listener
import server/rate
import server/rules
import server/saved_state
import ./announcing
import ./commands
import ./company { Name, max_visitors }
import ./display
import ./outboxes
import ./pace
import ./refusal { Refusal }
import ./room { Room, Shared }
import ./score
import ./songbook { database, Title }

const max_line_size = 512

// Pages are never removed, so this keeps one address from filling the songbook in an afternoon.
const saves = rate.Rate { name: "saves", n: 60, per: 1h }

pub const options: listener.Options = listener.Options {
  max_connections: max_visitors,
  files_per_connection: 0,
  memory_per_connection: 20_480 + 2 * outboxes.max_outbox_size,
  shutdown_timeout: 4s,
  // An announcement copies every outbox, and they may all be full. A connection that ran out of
  // memory for that couldn't announce its own leaving either, and would stay in the room.
  limits: tasks.Limits {
    cpu: :per_slice(10s),
    memory: 2 * max_visitors * outboxes.max_outbox_size,
  },
}

// However the connection ends, even in a panic, this is dropped, and the visitor leaves the room.
unique type Presence { name: Name } cleanup depart(name)

fn depart(name: Name) {
  shared_state.change(Shared, (room, tx) => room.depart(edit tx, name))
}

pub fn handle_connection(edit connection: listener.Connection) {
  presence = admit(edit connection) else return
  name = presence.name
  connection.read_timeout = 10m
  connection.idle_timeout = forever  // A visitor may only listen.
  loop {
    if not deliver(edit connection, name) { return }
    connection.mark_idle()
    line = connection.read_line_or(max_line_size, outboxes.signal_for(name), () => has_output(name))
      else continue
    while not pace.admit_line(connection.source()) {
      pace.pause(edit connection)
      if not deliver(edit connection, name) { return }
    }

    if line.trim().is_empty() { continue }
    source = connection.source()
    next = deliver_during(edit connection, name, () => carry_out(name, source, line) catch reason {
      reply(name, "! {reason.explanation()}")
      :stay
    }) else return

    match next {
      :stay => {}
      :go_home => return connection.send("Go well.\n")
      :shut_down => fail listener.EndReason.draining
    }
  }
}

fn has_output(name: Name) -> Bool {
  shared_state.read(Shared, room => room.outboxes.has_output(name))
}

// Sends what's in the visitor's outbox. Returns false if they've fallen too far behind to go on.
fn deliver(edit connection: listener.Connection, name: Name) -> Bool {
  outbox = shared_state.change(Shared, (room, _) => room.outboxes.collect(name))
  connection.send(outbox.text)
  not outbox.is_last
}

// A command may wait for the disk or to be announced, and its visitor goes on hearing the room
// meanwhile. Returns none if their connection can't go on. The command finishes even so, or a page
// that was stored might never be announced.
fn deliver_during(
  edit connection: listener.Connection,
  name: Name,
  command: concurrent fn() -> Next,
) -> Next? {
  (can_go_on, next) = queue.Queue<Bool>.new(1).with_handle(
    finished => tasks.all(
      () => deliver_until(edit connection, name, finished) catch _ { false },
      () => {
        next = command()
        _ = queue.try_put(finished, true)
        next
      },
    )
  )

  if can_go_on { next } else { none }
}

// Delivers until the `finished` queue has an item. Only the waits are raced, so a send is never cut
// short. Returns false if the visitor has fallen too far behind to go on.
fn deliver_until(
  edit connection: listener.Connection,
  name: Name,
  finished: concurrent fn(take queue.Request<Bool>) -> queue.Response<Bool>,
) -> Bool {
  while queue.try_pop(finished) is not :ok(_) and not tasks.is_canceled() {
    if not deliver(edit connection, name) { return false }
    connection.flush()
    _ = tasks.race(
      () => queue.wait_for_item(finished),
      () => outboxes.signal_for(name).wait_until(forever, () => has_output(name)),
    )
  }

  true
}

// Asks until the visitor gives a name that's free. A line that isn't a name at all ends the
// connection, since the client may be speaking some other protocol.
fn admit(edit connection: listener.Connection) -> Presence? {
  rule = "A name is 1 to {company.max_name_size} letters (a to z) or digits."
  connection.send("This is the Hollow Square. {rule}\nWhat's your name?\n")
  loop {
    connection.mark_idle()
    name = commands.parse_name(connection.read_line(max_line_size)) else {
      connection.send("! {rule}\n")
      return none
    }

    while not pace.admit_line(connection.source()) { pace.pause(edit connection) }
    shared_state.change(Shared, (room, tx) => room.arrive(edit tx, name)) catch reason {
      connection.send("! {reason.explanation()}\n")
      continue
    }

    return Presence { name }
  }
}

type Next = stay | go_home | shut_down

fn carry_out(name: Name, source: u64, line: [u8]) -> Next {
  match commands.parse(line) {
    :room(request) => shared_state.change(Shared, (room, tx) => room.answer(edit tx, name, request))
    :draft(change) => return edit_song(room => room.edit_draft(name, change))
    :save(verse, title) => save(name, source, verse, title)
    :book(first) => reply(name, database.state().listing(first))
    :page(number) => {
      page = database.state().page(number)
      reply(
        name,
        display.full_score(page.heading(number), page.chords.map(score.sketch_of), page.key),
      )
    }
    :call(number) => {
      page = database.state().page(number)
      return edit_song(room => room.call_page(name, number, page))
    }
    :quit => return :go_home
  }

  :stay
}

fn edit_song(change: fn(edit Room) -> Text fails Refusal) -> Next {
  if announcing.change_and_announce(change) { :stay } else { :shut_down }
}

// The room hears of a page only once it's on disk. It's who led when they asked that counts, so the
// lead may have moved on by then.
fn save(name: Name, source: u64, verse: Int, title: Title) {
  // The page is the one that this visitor asked for, and it's announced only once it's stored.
  claim before songbook.Songbook.add(_, page) {
    room.Room.page_to_save(_, name, verse, title) returned page
  }

  claim before outboxes.Outboxes.tell_everyone(_, _, _) {
    songbook.Songbook.add returned _ and saved_state.Database.change returned _
  }

  page = shared_state.read(Shared, room => room.page_to_save(name, verse, title))
  if not rate.spend(saves, "{source}", 1) { fail Refusal.saving_too_often }
  number = database.change(
    rules.no_caller(),
    (book, _) => book.add(page),
  ) catch error.Error(failure) {
    Log.line("can't save a page: {failure}")
    outcome = if failure.had_no_effect() { "wasn't saved" } else { "may not have been saved" }
    return reply(name, "! That verse {outcome}. It's safe to try again.")
  }

  news = "* {name} saves verse {verse} as \"{title}\", on page {number} of the songbook."
  announcing.announce(news)
}

// A reply goes through the outbox too, so it keeps its place among the room's other lines.
fn reply(name: Name, message: Str) {
  shared_state.change(Shared, (room, tx) => room.outboxes.tell(edit tx, name, message))
}

pub fn send_goodbye(socket: net.Conn, reason: listener.EndReason) {
  message = match reason {
    :full => "! The room is full. Try again later.\n"
    :too_long => "! That line is too long.\n"
    :idle => "! You took too long to answer.\n"
    :draining => "The singing is over for now.\n"
    :stopped(_) | :closed | :aborted => return
  }

  _ = Net.write(socket, message)
}
