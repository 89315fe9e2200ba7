// Asks a newcomer for a name, which is theirs in the room until their connection ends.
import shared_state
import server/listener
import ./commands { max_line_size }
import ./company { Name }
import ./pace
import ./room { Shared }

// However the connection ends, even in a panic, this is dropped, and the visitor leaves the room.
pub unique type Presence { pub readonly name: Name } cleanup depart(name)

pub fn depart(name: Name) {
  shared_state.change(Shared, (room, tx) => room.depart(edit tx, name))
}

// Asks until the visitor gives a name that's free. A line that isn't a name at all ends the
// connection, since the client may be speaking some other protocol.
pub fn admit(edit connection: listener.Connection) -> Presence? {
  rule = "A name is 1 to {company.max_name_size} letters (a to z) or digits."
  connection.send("This is the Hollow Square. {rule}\nWhat's your name?\n")
  loop {
    connection.mark_idle()
    name = commands.parse_name(connection.read_line(max_line_size)) else {
      connection.send("! {rule}\n")
      return none
    }

    while not pace.admit_line(connection.source()) { pace.pause(edit connection) }
    shared_state.change(Shared, (room, tx) => room.arrive(edit tx, name)) catch reason {
      connection.send("! {reason.explanation()}\n")
      continue
    }

    return Presence { name }
  }
}
