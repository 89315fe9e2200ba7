// The room's preferences, and how the stand-ins follow them.
import server/scenarios { close }
import /src/keys
import /src/main { with_server }
import /src/score
import /src/taste
import ./client { enter, hear_verse, perform, say }
import ./reading { natural_named, sung_by }

with scenarios

// Counts the beats whose only notes are an octave or a fifth apart.
fn count_open_chords(beats: [Text]) -> Int {
  beats.count(line => {
    sounding = line.words().filter_map(natural_named)
    not sounding.any(one => sounding.any(other => taste.is_third(keys.c_major, one, other)))
  })
}

// Counts the treble's, alto's and bass's moves that are larger than a step.
fn count_leaps(beats: [Text]) -> Int {
  sections: List<score.Section> = [:treble, :alto, :bass]
  sections.sum(section => {
    line = sung_by(section, beats).filter_map(note => natural_named(note.last_bytes(2)))
    List.filled_by(line.size - 1, at => (line[at + 1] - line[at]).abs()).count(move => move > 1)
  })
}

test "the room's preference is the average of those who are present and have stated one" {
  with_server(() => {
    for name in ["ann", "bo", "cy"] { enter(name) }
    expect say("ann", "prefer open 10")
      == ["* ann prefers open 10. The room prefers open 10, steps 7."]
    expect say("bo", "prefer open 2") == ["* bo prefers open 2. The room prefers open 6, steps 7."]
    expect say("bo", "prefer steps 0")
      == ["* bo prefers steps 0. The room prefers open 6, steps 0."]
    for line in ["prefer open 11", "prefer open -1", "prefer loud 3", "prefer"] {
      expect say("cy", line)[0].starts_with("! Try it like this: prefer")
    }

    close("bo")
    expect say("cy", "who").last() == "The room prefers open 10, steps 7."
  })
}

test "the stand-ins follow the room's preference from the next verse" {
  with_server(() => {
    enter("ann")
    before = say("ann", "show")
    perform("ann", ["prefer open 0"])
    expect say("ann", "show") == before
    expect count_open_chords(hear_verse("ann", 2)) <= 2
    perform("ann", ["prefer open 10"])
    expect count_open_chords(hear_verse("ann", 3)) >= 14
  })
}

test "the stand-ins leap less once the room prefers steps" {
  with_server(() => {
    enter("ann")
    perform("ann", ["prefer steps 0"])
    bold = [2, 3, 4].sum(number => count_leaps(hear_verse("ann", number)))
    perform("ann", ["prefer steps 10"])
    expect 2 * [5, 6, 7].sum(number => count_leaps(hear_verse("ann", number))) < bold
  })
}
