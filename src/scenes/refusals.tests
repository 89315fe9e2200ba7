// What a visitor is told about a line that's mistyped, or is wrong in more ways than one.
import server/scenarios
import /src/main { with_server }
import ./client { enter, perform, say }

with scenarios

test "a mistyped command is told how to type it, and the visitor stays" {
  with_server(() => {
    enter("ann")
    for line in ["show 0", "show two"] {
      expect say("ann", line) == ["! Try it like this: show, show next, or show 3"]
    }

    expect say("ann", "book 0") == ["! Try it like this: book, or book 21"]
    expect say("ann", "page") == ["! Try it like this: page 1"]
    expect say("ann", "call 0") == ["! Try it like this: call 1"]
    for line in ["quit now", "clear all"] {
      expect say("ann", line) == ["! That isn't a command. Type help to see them."]
    }

    expect say("ann", "who").has("standing by    ann")
  })
}

test "a line with several faults is refused for the one that's checked first" {
  with_server(() => {
    enter("bo")
    expect say("bo", "call 1") == ["! The songbook has no such page. Type book to see what it has."]
    expect say("bo", "save 9 ...")
      == ["! Only the leader can do that. Everyone who is seated gets a turn."]
    expect say("bo", "write 1 F#4") == ["! Take a seat first: join treble, alto, tenor or bass."]

    perform("bo", ["join tenor"])
    expect say("bo", "save 9 ...") == ["! The room remembers verses 1 to 1."]
    expect say("bo", "write 20 F#4") == ["! F#4 isn't in C major."]
    expect say("bo", "write 16 B8 fa+") == ["! That goes off the scale, which runs from C0 to B8."]
  })
}
