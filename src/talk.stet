// One connection from start to end: the greeting, and then lines between the visitor and the room.
import net
import tasks
import server/listener
import ./commands { max_line_size }
import ./company { max_visitors }
import ./delivery { deliver, deliver_during, has_output, reply }
import ./dispatch { carry_out }
import ./greeting
import ./outboxes
import ./pace

pub const options: listener.Options = listener.Options {
  max_connections: max_visitors,
  files_per_connection: 0,
  memory_per_connection: 20_480 + 2 * outboxes.max_outbox_size,
  shutdown_timeout: 4s,
  // An announcement copies every outbox, and they may all be full. A connection that ran out of
  // memory for that couldn't announce its own leaving either, and would stay in the room.
  limits: tasks.Limits {
    cpu: :per_slice(10s),
    memory: 2 * max_visitors * outboxes.max_outbox_size,
  },
}

pub fn handle_connection(edit connection: listener.Connection) {
  presence = greeting.admit(edit connection) else return
  name = presence.name
  connection.read_timeout = 10m
  connection.idle_timeout = forever  // A visitor may only listen.
  loop {
    if not deliver(edit connection, name) { return }
    connection.mark_idle()
    line = connection.read_line_or(max_line_size, outboxes.signal_for(name), () => has_output(name))
      else continue
    while not pace.admit_line(connection.source()) {
      pace.pause(edit connection)
      if not deliver(edit connection, name) { return }
    }

    if line.trim().is_empty() { continue }
    source = connection.source()
    next = deliver_during(edit connection, name, () => carry_out(name, source, line) catch reason {
      reply(name, "! {reason.explanation()}")
      :stay
    }) else return

    match next {
      :stay => {}
      :go_home => return connection.send("Go well.\n")
      :shut_down => fail listener.EndReason.draining
    }
  }
}

pub fn send_goodbye(socket: net.Conn, reason: listener.EndReason) {
  message = match reason {
    :full => "! The room is full. Try again later.\n"
    :too_long => "! That line is too long.\n"
    :idle => "! You took too long to answer.\n"
    :draining => "The singing is over for now.\n"
    :stopped(_) | :closed | :aborted => return
  }

  _ = Net.write(socket, message)
}
