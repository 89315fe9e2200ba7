// What a scene's visitors type and hear. A connection is named by the test, and usually for its
// visitor.
import server/scenarios { write_bytes, write_bytes_until }

pub fn lines_of(reply: scenarios.Reply) -> List<Text> {
  reply.bytes().utf8_lossy().lines().map(line => "{line}")
}

pub fn is_beat(line: Str) -> Bool { line.cut('.').0.to_u64() is not none }

// Sends text on the named connection, which stays open, and returns what has arrived, except beats.
pub fn exchange(connection: Str, text: Str) -> List<Text> {
  lines_of(write_bytes(connection, text, 200ms)).filter(line => not is_beat(line))
}

pub fn receive(connection: Str) -> List<Text> { exchange(connection, "") }

// Sends a line, and returns what's said after it.
pub fn say(connection: Str, line: Str) -> List<Text> {
  _ = receive(connection)
  exchange(connection, "{line}\n")
}

pub fn enter(name: Str) { expect say(name, name)[0].starts_with("Welcome, {name}.") }

pub fn sit(name: Str, section: Str) {
  enter(name)
  expect say(name, "join {section}")[0] == "* {name} joins the {section} section."
}

// Has the visitor type each line, and checks that the room announces it.
pub fn perform(name: Str, lines: [Str]) {
  for line in lines { expect say(name, line)[0].starts_with("* {name} ") }
}

// Returns every line that arrives, up to the one that has `text`.
pub fn hear_until(connection: Str, text: Str) -> List<Text> {
  reply = write_bytes_until(connection, "", 10m, heard => heard.bytes().contains(text))
  expect reply.bytes().contains(text)
  lines_of(reply)
}

// Listens to the end of a verse, and returns its beats.
pub fn hear_verse(connection: Str, number: Int, beats: Int = 16) -> List<Text> {
  heard = hear_until(connection, "{number}.{beats.zero_pad(2)} ")
  heard.filter(line => line.starts_with("{number}."))
}

// No line makes a longer announcement than this one, which needs a verse of 64 beats in G major.
pub fn longest_writes(count: Size) -> Text { "write 1{" F#4".repeat(64)}\n".repeat(count) }

pub fn saved_as(title: Str, page: Int) -> List<Text> {
  ["* ann saves verse 1 as \"{title}\", on page {page} of the songbook."]
}
