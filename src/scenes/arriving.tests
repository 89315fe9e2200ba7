// Giving a name, coming in and going home.
import tasks
import server/scenarios { checkpoint, close, send_sigterm, wait, write_bytes, write_bytes_until }
import /src/main { with_server }
import ./client { enter, exchange, lines_of, receive, say }

with scenarios

const greeting = """
  This is the Hollow Square. A name is 1 to 16 letters (a to z) or digits.
  What's your name?
  """

table NamePart | typed: Str | fits_the_rule: Bool {
  small        | "a"        | true
  capital      | "Z"        | true
  digit        | "0"        | true
  several      | "Hallelu"  | true
  accented     | "é"        | false
  spaced       | "y A"      | false
  hyphen       | "-"        | false
}

type NameParts = List<NamePart> where it.size <= 6

test "visitors see each other come and go, and a name is free again afterward" {
  with_server(() => {
    expect receive("ann").join("\n") == greeting
    enter("ann")
    expect say("second", "Ann") == ["! Someone here has that name. Try another."]
    expect say("second", " Bo\r")[0].starts_with("Welcome, bo.")
    expect receive("ann") == ["* bo comes in."]

    expect say("second", "quit") == ["Go well."]
    expect receive("ann") == ["* bo goes home."]
    enter("bo")
    close("bo")
    expect receive("ann") == ["* bo comes in.", "* bo goes home."]
  })
}

test "when several ask for one name at once, only one gets it" {
  with_server(() => {
    replies = simulate(only: [], () => tasks.map_index(3, i => say("client-{i}", "ann")))
    expect replies.count(lines => lines[0].starts_with("Welcome")) == 1
  })
}

test "a first line that isn't a name closes the connection, but a later slip doesn't" {
  with_server(() => {
    reply = write_bytes("stranger", "EHLO example\nann\n", 1s)
    expect reply.bytes() == "{greeting}\n! A name is 1 to 16 letters (a to z) or digits.\n"
    expect reply.is_closed()

    enter("ann")
    expect say("ann", "hlep") == ["! That isn't a command. Type help to see them."]
    expect say("ann", "") == []
    expect say("ann", "x".repeat(513)) == ["! That line is too long."]
  })
}

test "a newcomer reads the rule for names before typing one" {
  with_server(() => {
    for connection in ["first", "second"] { expect receive(connection).join("\n") == greeting }
    expect exchange("first", "Ann\n")[0].starts_with("Welcome, ann.")
    reply = write_bytes("second", "{each("Mary Ann", "José")}\n", 1s)
    expect lines_of(reply) == ["! A name is 1 to 16 letters (a to z) or digits."]
    expect reply.is_closed()
  })
}

test "a newcomer is turned away only by a rule that they were told first" (parts: NameParts) {
  name = parts.map(part => part.typed).join("")
  with_server(() => {
    told = receive("newcomer").join("\n")
    reply = write_bytes("newcomer", "{name}\n", 1s)
    answer = lines_of(reply)[0]
    if 1 <= name.size <= 16 and parts.all(part => part.fits_the_rule) {
      expect answer.starts_with("Welcome, {name.lower_ascii()}.") and not reply.is_closed()
    } else {
      expect answer.strip_prefix("! ") is some(rule) and told.contains(rule) and reply.is_closed()
    }
  })
}

test "a newcomer who gives no name is sent away after a minute" {
  with_server(() => {
    since = checkpoint()
    reply = write_bytes_until("newcomer", "", 2m, _ => false)
    expect reply.bytes() == "{greeting}\n! You took too long to answer.\n" and reply.is_closed()
    expect 60_000 <= checkpoint().at - since.at < 61_000
  })
}

test "a visitor may listen in silence, and doesn't hold up a shutdown" {
  with_server(() => {
    enter("ann")
    wait(2m)
    _ = receive("ann")
    since = checkpoint()
    send_sigterm()
    expect since.exit_codes() == [0]
    expect checkpoint().at - since.at < 1000
    expect receive("ann").last() == "The singing is over for now."
  })
}
