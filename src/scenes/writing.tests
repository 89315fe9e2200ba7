// Taking a seat, and writing or clearing a part.
import tasks
import server/scenarios { close }
import /src/main { with_server }
import /src/pitch
import /src/score
import ./client { enter, hear_verse, perform, say, sit }
import ./reading { gaps, is_stand_ins, natural_named, scored_for, sung_by }

with scenarios

test "edits that are made at once arrive together at the next verse, and everyone hears the same" {
  with_server(() => {
    sit("ann", "tenor")
    sit("bo", "bass")
    sit("cy", "bass")
    edits = [("ann", "write 14 la sol+ -"), ("bo", "write 15 G2 fa+"), ("cy", "WRITE 1 c2")]
    simulate(only: [], () => { _ = tasks.map(edits, ((name, line)) => say(name, line)) })

    expect sung_by(:tenor, hear_verse("ann", 1)).last_items(3) == ["■LA  E4", "●SOL D4", "◣FA  C4"]
    second = hear_verse("ann", 2)
    expect sung_by(:tenor, second)[13..] == ["■LA  E4", "●SOL G4", "-"]
    expect sung_by(:bass, second)[14..] == ["●SOL G2", "◣FA  C3"]
    expect sung_by(:bass, second)[0] == "◣FA  C2"
    expect hear_verse("bo", 2) == second and hear_verse("cy", 2) == second
  })
}

test "a newcomer takes over a part as it stands, and what they write outlasts them" {
  with_server(() => {
    sit("ann", "alto")
    enter("bo")
    expect say("ann", "write 1 mi- A5 -").size == 1
    expect say("ann", "write 1 B4") == ["* ann writes the next verse's alto, from beat 1: ◆MI  B4"]
    first = sung_by(:alto, hear_verse("bo", 1))
    second = sung_by(:alto, hear_verse("bo", 2))
    expect second[..3] == ["◆MI  B4", "■LA  A5", "-"] and second[3..] == first.last_items(13)

    close("ann")
    third = sung_by(:alto, hear_verse("bo", 3))
    expect third[..3] == second[..3] and third[3..] != second[3..]
  })
}

test "the first syllable is placed by the note that it replaces, even after a rest or a gap" {
  with_server(() => {
    sit("ann", "tenor")
    perform("ann", ["write 4 C2 C6"])
    expect say("ann", "write 4 {each("-", "?")} sol")[0].ends_with("●SOL D6")
  })
}

test "the nearest syllable is counted in letters, as on a staff" {
  with_server(() => {
    sit("ann", "tenor")
    expect say("ann", "write 1 A4 fa")[0].ends_with("■LA  A4  ◣FA  F4")
  })
}

test "clearing the tune has the stand-in make up another" {
  with_server(() => {
    sit("ann", "tenor")
    expect say("ann", "clear") == ["* ann clears the tenor for the next verse."]
    expect say("ann", "show next")[4] == "tenor    ?" + "        ?".repeat(7)
    tune = sung_by(:tenor, hear_verse("ann", 2))
    expect tune.all(note => is_stand_ins(note))
  })
}

test "clearing a part empties the beats that are cut off too" {
  with_server(() => {
    sit("ann", "tenor")
    before = say("ann", "show next")
    perform("ann", ["beats 4", "clear", "beats 16"])
    after = say("ann", "show next")
    for section in score.Section.all {
      expect scored_for(section, after)
        == if section is :tenor { gaps(16) } else { scored_for(section, before) }
    }

    tune = sung_by(:tenor, hear_verse("ann", 2))
    expect tune.size == 16 and tune.all(note => is_stand_ins(note))
    expect tune.all(note => {
      natural_named(note.last_bytes(2)) is some(sung) and pitch.of(:d, 3) <= sung <= pitch.of(:g, 4)
    })
  })
}

test "cleared beats come back as gaps verses later, and the other parts keep theirs" {
  with_server(() => {
    sit("ann", "tenor")
    sit("bo", "bass")
    perform("bo", ["write 9 C3 G2"])
    perform("ann", ["beats 4", "clear", "write 1 E4"])
    expect say("ann", "write 5 E4") == ["! That runs past the end. The next verse has 4 beats."]
    _ = hear_verse("ann", 3, beats: 4)

    perform("ann", ["beats 16"])
    draft = say("ann", "show next")
    tenor = scored_for(:tenor, draft)
    expect tenor[0] == "■LA  E4" and tenor[1..4].all(note => is_stand_ins(note))
    expect tenor[4..] == gaps(12)
    expect scored_for(:bass, draft)[8..10] == ["◣FA  C3", "●SOL G2"]
  })
}

test "a singer who doesn't lead clears their whole part, and leaves the tune" {
  with_server(() => {
    sit("ann", "tenor")
    sit("bo", "alto")
    tune = scored_for(:tenor, say("ann", "show"))
    perform("ann", ["beats 4"])
    expect say("bo", "clear") == ["* bo clears the alto for the next verse."]
    perform("ann", ["beats 16"])
    draft = say("ann", "show next")
    expect scored_for(:alto, draft) == gaps(16)
    expect tune.size == 16 and scored_for(:tenor, draft) == tune
  })
}

test "a write that's refused says why, and changes nothing" {
  with_server(() => {
    enter("ann")
    before = say("ann", "show next")
    for line in ["write 1 fa", "clear", "leave"] {
      expect say("ann", line) == ["! Take a seat first: join treble, alto, tenor or bass."]
    }

    expect say("ann", "join soprano")
      == ["! Try it like this: join alto (or treble, tenor or bass)"]
    perform("ann", ["join alto"])
    for line in ["write 16 fa fa", "write 17 fa", "write 72057594037927936 fa"] {
      expect say("ann", line) == ["! That runs past the end. The next verse has 16 beats."]
    }

    for line in ["write 0 fa", "write 1", "write fa", "write 99999999999999999999 fa"] {
      expect say("ann", line)[0].starts_with("! Try it like this: write 5")
    }

    expect say("ann", "write 1 fa re")[0].starts_with("! A note is")
    expect say("ann", "write 1 G4 f#4 BB3") == ["! F#4 isn't in C major."]
    expect say("ann", "write 1 B8 fa+")[0].starts_with("! That goes off the scale")
    expect say("ann", "show next") == before
  })
}

test "who shows the square" {
  with_server(() => {
    for name in ["ann", "bo", "cy"] { sit(name, "alto") }
    expect say("bo", "leave")[0] == "* bo leaves the alto section."
    expect say("bo", "who")[5..] == [
      "treble  D4-G5  a stand-in",
      "alto    G3-C5  ann, cy",
      "tenor   D3-G4  a stand-in",
      "bass    G2-C4  a stand-in",
      "standing by    bo",
      "The room prefers open 7, steps 7.",
    ]
  })
}
