// The example in README.md, played as it's written there.
import server/scenarios
import /src/main { with_server }
import ./client { hear_until, receive, say }

with scenarios

const readme: [u8] = embed "../../README.md"

test "the README's first visit goes as it's shown" {
  blocks = readme.utf8_lossy().split_text("```\n").map(block => "{block}")
  (visit, next_verse) = (blocks[1], blocks[3])
  with_server(() => {
    var seen = receive("ann")
    for line in visit.lines() {
      typed = line.strip_prefix("> ") else continue
      seen += ["{line}"] + say("ann", typed)
    }

    expect seen.join("\n") + "\n" == visit
    expect (hear_until("ann", "2.04 ").join("\n") + "\n").ends_with(next_verse)
  })
}
