// Visitors who type as fast as they can. All of a scene's clients have one address, so floods from
// many are in src/dispatch.tests, src/pace.tests, test/flood.py and test/slow_link.py.
import tasks
import server/scenarios { checkpoint, send_sigterm, write_bytes, write_bytes_until }
import /src/main { with_server, with_server_on }
import /src/slow_link { SlowLink }
import ./client {
  enter, exchange, hear_until, is_beat, lines_of, longest_writes, perform, receive, say, sit,
}

with scenarios

type ShortLine = List<u8> where it.size <= 40

// Listens until `last` arrives, and checks that a slow link would have carried each line in time.
fn hear_on_slow_link(connection: Str, last: Str) -> List<Text> {
  var heard = List<u8>(), asked_at = Clock.monotonic(), link = SlowLink()
  loop {
    reply = write_bytes(connection, "", 100ms)
    expect link.carries_in_time(reply.bytes().size, since: asked_at) and not reply.is_closed()
    asked_at = Clock.monotonic()
    heard.extend(reply.bytes())
    if reply.bytes().contains(last) { return heard.utf8_lossy().lines().map(line => "{line}") }
  }
}

// Repeats a write for a minute, as fast as it's announced. Returns how many were sent.
fn repeat_write(name: Str, line: Str) -> Int {
  end = Clock.monotonic() + 1m
  var sent = 0
  while Clock.monotonic() < end {
    _ = write_bytes_until(name, "{line}\n".repeat(40), 1m, reply => {
      reply.bytes().utf8_lossy().count("* {name} writes") == 40
    })

    sent += 40
  }

  _ = say(name, "leave")
  sent
}

test "a flood is slowed down, and none of it is lost" {
  with_server(() => {
    enter("ann")
    enter("bo")
    since = checkpoint()
    _ = exchange("ann", "prefer open 1\n".repeat(239) + "prefer steps 1\n")
    heard = hear_until("bo", "prefers steps 1")
    expect heard.count(line => line.starts_with("* ann prefers")) == 240
    expect checkpoint().at - since.at >= 5000
  })
}

test "a flood of blank lines is slowed down too" {
  with_server(() => {
    enter("ann")
    since = checkpoint()
    expect exchange("ann", each("\n", " \t\r\n").repeat(239) + "prefer steps 1\n") == []
    _ = hear_until("ann", "prefers steps 1")
    expect checkpoint().at - since.at >= 5000
  })
}

test "no line, whatever it holds, is taken faster than 40 a second" (line: ShortLine) {
  if line.lower_ascii().contains("quit") { return }  // That can be said only once.
  with_server(() => {
    enter("ann")
    since = checkpoint()
    var flood = List<u8>()
    for _ in 0..80 { flood += concat([line, "\n"]) }
    flood.extend("prefer steps 1\n")
    reply = write_bytes_until("ann", flood, 1m, heard => heard.bytes().contains("prefers steps 1"))
    expect reply.bytes().contains("prefers steps 1") and checkpoint().at - since.at >= 1000
  })
}

test "asking for a name over and over is slowed down too" {
  with_server(() => {
    enter("ann")
    since = checkpoint()
    _ = exchange("second", "ann\n".repeat(239) + "bo\n")
    _ = hear_until("ann", "* bo comes in.")
    expect checkpoint().at - since.at >= 5000
  })
}

test "visitors who are waiting to be heard still hear everything, in the same order" {
  with_server(() => {
    names = List.filled_by(30, index => "v{index}")
    for name in names { sit(name, "alto") }
    perform("v0", ["beats 64", "key G major"])
    _ = tasks.map(names, name => hear_until(name, "2.01 "))

    heard = tasks.map(names, name => {
      write_bytes_until(
        name,
        longest_writes(10),
        1m,
        reply => reply.bytes().last_items(200).contains("2.05 "),
      )
    })

    lines = lines_of(heard[0])
    expect heard.all(reply => reply.bytes() == heard[0].bytes())
    expect lines.filter(is_beat).map(line => "{line[..4]}") == ["2.02", "2.03", "2.04", "2.05"]
    for name in names {
      expect lines.count(line => line.starts_with("* {name} writes")) == 10
    }
  })
}

test "a visitor who stops reading is cut off with no gap before it, and delays nobody" {
  with_server(() => {
    sit("ann", "tenor")
    perform("ann", ["beats 64", "key G major"])
    enter("bo")
    _ = tasks.map(["ann", "bo"], name => hear_until(name, "1.02 "))

    reply =
      write_bytes_until("ann", longest_writes(240), 1m, heard => heard.bytes().contains("1.06 "))
    everything = lines_of(reply)
    expect everything.count(line => line.starts_with("* ann writes")) == 240

    late = write_bytes_until("bo", "", 1m, _ => false)
    lines = lines_of(late)
    expect late.is_closed() and lines.last() == "You fell too far behind. Come again!"
    expect lines.size > 80 and everything.starts_with(lines[..lines.size - 1])
    expect receive("ann") == ["* bo goes home."]
  })
}

test "a minute of long writes costs a listener on a slow link no beat, and holds up nobody" {
  with_server_on([], 1s, () => {
    enter("ann")
    sit("bo", "bass")
    perform("bo", ["beats 64"])
    enter("cy")
    (heard, writes, _) = tasks.all(
      () => hear_on_slow_link("ann", "* bo leaves"),
      () => repeat_write("bo", "write 1{" C3".repeat(64)}"),
      () => for _ in 0..20 {
        _ = write_bytes_until("cy", "", 2s, _ => false)
        reply = write_bytes_until("cy", "who\n", 1s, said => said.bytes().contains("standing by"))
        expect reply.bytes().contains("standing by")
      },
    )

    news = "* bo writes the next verse's bass, from beat 1: ◣FA  C3{"  ◣FA  C3".repeat(63)}"
    expect heard.count(line => line == news) == writes
    beats = heard.filter(is_beat).map(line => "{line[..4]}")
    expect beats.size >= 60 and beats[0] == "1.02"
    for index, label in beats {
      expect label
        == if index < 15 { "1.{(index + 2).zero_pad(2)}" } else { "2.{(index - 14).zero_pad(2)}" }
    }
  })
}

test "a flood doesn't hold up a shutdown" {
  flood = each("prefer open 1\n".repeat(1000), longest_writes(100))
  with_server(() => {
    sit("ann", "tenor")
    perform("ann", ["beats 64", "key G major"])
    _ = exchange("ann", flood)
    since = checkpoint()
    send_sigterm()
    expect since.exit_codes() == [0]
    expect checkpoint().at - since.at < 1000
    expect receive("ann").last() == "The singing is over for now."
  })
}
