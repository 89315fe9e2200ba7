// Sends a visitor what's in their outbox.
import queue
import shared_state
import tasks
import server/listener
import ./company { Name }
import ./outboxes
import ./room { Shared }

// A reply goes through the outbox too, so it keeps its place among the room's other lines.
pub fn reply(name: Name, message: Str) {
  shared_state.change(Shared, (room, tx) => room.outboxes.tell(edit tx, name, message))
}

pub fn has_output(name: Name) -> Bool {
  shared_state.read(Shared, room => room.outboxes.has_output(name))
}

// Sends what's in the visitor's outbox. Returns false if they've fallen too far behind to go on.
pub fn deliver(edit connection: listener.Connection, name: Name) -> Bool {
  outbox = shared_state.change(Shared, (room, _) => room.outboxes.collect(name))
  connection.send(outbox.text)
  not outbox.is_last
}

// A command may wait for the disk or to be announced, and its visitor goes on hearing the room
// meanwhile. Returns none if their connection can't go on. The command finishes even so, or a page
// that was stored might never be announced.
pub fn deliver_during<T: Owned>(
  edit connection: listener.Connection,
  name: Name,
  command: concurrent fn() -> T,
) -> T? {
  (can_go_on, outcome) = queue.Queue<Bool>.new(1).with_handle(
    finished => tasks.all(
      () => deliver_until(edit connection, name, finished) catch _ { false },
      () => {
        outcome = command()
        _ = queue.try_put(finished, true)
        outcome
      },
    )
  )

  if can_go_on { outcome } else { none }
}

// Delivers until the `finished` queue has an item. Only the waits are raced, so a send is never cut
// short. Returns false if the visitor has fallen too far behind to go on.
fn deliver_until(
  edit connection: listener.Connection,
  name: Name,
  finished: concurrent fn(take queue.Request<Bool>) -> queue.Response<Bool>,
) -> Bool {
  while queue.try_pop(finished) is not :ok(_) and not tasks.is_canceled() {
    if not deliver(edit connection, name) { return false }
    connection.flush()
    _ = tasks.race(
      () => queue.wait_for_item(finished),
      () => outboxes.signal_for(name).wait_until(forever, () => has_output(name)),
    )
  }

  true
}
