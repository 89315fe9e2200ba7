// What each visitor has yet to be sent. Only a visitor's own task writes to their socket, so their
// lines stay in order, and a slow reader delays nobody else.
import shared_state { Table, Tx }
import tasks
import ./company { Name }
import ./pace { Backlog }

// A visitor who falls further behind than this is disconnected, so nobody is left with a gap.
pub const max_outbox_size = 64 << 10

const output_added = tasks.Notify.new()

// If `is_last` is set, the connection ends after `text`.
pub data Outbox { text: Text = "", is_last: Bool = false }

pub type Outboxes {
  by_name: Table<Name, Outbox> = Table(),
  pub readonly backlog: Backlog = Backlog(),  // of what everyone has been told
}

pub spec fn Outboxes.of(self, name: Name) -> Outbox? { @by_name.get(name) }

// The message has been added to the end of this visitor's outbox. If it hasn't, they've fallen too
// far behind, and are told nothing after the gap.
pub spec fn Outboxes.has_told(self, before: Outboxes, name: Name, message: Str) -> Bool {
  was = before.of(name) else return false
  now = @of(name) else return false
  if was.is_last { return now == was }
  if was.text.size + message.size > max_outbox_size {
    return now.is_last and now.text.bytes.starts_with(was.text.bytes)
  }

  not now.is_last and now.text.bytes == was.text.bytes + message.bytes + ['\n']
}

// The message is the last that this visitor was told, or else they've been cut off.
pub spec fn Outboxes.has_latest(self, name: Name, message: Str) -> Bool {
  outbox = @of(name) else return false
  outbox.is_last or outbox.text.bytes.ends_with(message.bytes + ['\n'])
}

pub fn Outboxes.new() -> Outboxes { Outboxes {} }

pub fn Outboxes.visit(edit self, edit visitor: shared_state.Visitor) {
  @by_name.visit(edit visitor)
}

// This is woken whenever the visitor is told something.
pub fn signal_for(name: Name) -> tasks.Notify { output_added.derive_from_text(name) }

pub fn Outboxes.open(edit self, name: Name) { @by_name.put(name, Outbox {}) }

pub fn Outboxes.close(edit self, name: Name) { @by_name.remove(name) }

pub fn Outboxes.has_output(self, name: Name) -> Bool { not @by_name.at(name).text.is_empty() }

pub fn Outboxes.collect(edit self, name: Name) -> Outbox {
  claim (old self).of(name) == result and @of(name) == Outbox {}
  claim every other: Name { other == name or @of(other) == (old self).of(other) }

  replace(edit @by_name.at_to_edit(name), Outbox {})
}

// `message` is one or more lines, without the last newline.
pub fn Outboxes.tell(edit self, edit tx: Tx, name: Name, message: Str) {
  claim @has_told(old self, name, message)
  claim every other: Name { other == name or @of(other) == (old self).of(other) }

  if @by_name.at(name).is_last { return }
  edit outbox = @by_name.at_to_edit(name)
  outbox.is_last = outbox.text.size + message.size > max_outbox_size
  outbox.text.add(if outbox.is_last { "You fell too far behind. Come again!" } else { message })
  outbox.text.add("\n")
  tx.wake_all(signal_for(name))
}

pub fn Outboxes.tell_everyone(edit self, edit tx: Tx, message: Str) {
  @backlog.add(message, Clock.monotonic())
  for name in @by_name.keys() { @tell(edit tx, name, message) }
}
