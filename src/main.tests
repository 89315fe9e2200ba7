// These tests run the real main on a simulated network and clock.
import tasks
import server/scenarios { checkpoint, close, send_sigterm, wait, write_bytes }

with scenarios

const greeting = "This is the Hollow Square. What's your name?"

fn with_server(scenario: fn()) {
  scenarios.run(main, settings: ["--listen", "127.0.0.1:8090"], scenario)
}

// Sends text on the named connection, which stays open, and returns the lines that have arrived.
fn exchange(connection: Str, text: Str) -> List<Text> {
  write_bytes(connection, text, 200ms).bytes().utf8_lossy().lines().map(line => "{line}")
}

fn receive(connection: Str) -> List<Text> { exchange(connection, "") }

// Sends a line, and returns what's said after it.
fn say(connection: Str, line: Str) -> List<Text> {
  _ = receive(connection)
  exchange(connection, "{line}\n")
}

fn enter(name: Str) { expect say(name, name)[0].starts_with("Welcome, {name}.") }

// ## Coming and going

test "visitors see each other come and go, and a name is free again afterward" {
  with_server(() => {
    expect receive("ann") == [greeting]
    enter("ann")
    expect say("second", "Ann") == ["! Someone here has that name. Try another."]
    expect say("second", " Bo\r")[0].starts_with("Welcome, bo.")
    expect receive("ann") == ["* bo comes in."]

    expect say("second", "quit") == ["Go well."]
    expect receive("ann") == ["* bo goes home."]
    enter("bo")
    close("bo")
    expect receive("ann") == ["* bo comes in.", "* bo goes home."]
  })
}

test "when several ask for one name at once, only one gets it" {
  with_server(() => {
    replies = simulate(only: [], () => tasks.map_index(3, i => say("client-{i}", "ann")))
    expect replies.count(lines => lines[0].starts_with("Welcome")) == 1
  })
}

test "a first line that isn't a name closes the connection, but a later slip doesn't" {
  with_server(() => {
    reply = write_bytes("stranger", "EHLO example\nann\n", 1s)
    expect reply.bytes() == "{greeting}\n! A name is 1 to 16 letters (a to z) or digits.\n"
    expect reply.is_closed()

    enter("ann")
    expect say("ann", "hlep") == ["! That isn't a command. Type help to see them."]
    expect say("ann", "") == []
    expect say("ann", "x".repeat(513)) == ["! That line is too long."]
  })
}

test "a visitor may listen in silence, and doesn't hold up a shutdown" {
  with_server(() => {
    enter("ann")
    wait(2m)
    _ = receive("ann")
    since = checkpoint()
    send_sigterm()
    expect since.exit_codes() == [0]
    expect checkpoint().at - since.at < 1000
    expect receive("ann").last() == "The singing is over for now."
  })
}
