// Whose turn it is to lead, and setting the length of a verse.
import server/scenarios { close }
import /src/main { with_server }
import ./client { enter, hear_until, hear_verse, is_beat, perform, receive, say, sit }
import ./reading { natural_named, sung_by }

with scenarios

test "the lead goes round the seated singers, and passes at once when the leader goes" {
  with_server(() => {
    for name in ["ann", "bo", "cy"] { sit(name, "bass") }
    enter("di")
    _ = say("di", "hush")
    expect say("di", "who")[2] == "  bass |      ann       | treble"
    expect hear_until("di", "Verse 5") == [
      "~ Verse 2, 16 beats in C major, led by ann",
      "~ Verse 3, 16 beats in C major, led by ann",
      "~ Verse 4, 16 beats in C major, led by ann",
      "* bo steps into the square to lead.",
      "~ Verse 5, 16 beats in C major, led by bo",
    ]

    expect say("bo", "join alto") == ["* bo joins the alto section."]
    close("bo")
    expect receive("di").last() == "* cy steps into the square to lead."
    expect say("cy", "leave").last() == "* ann steps into the square to lead."
    perform("ann", ["leave"])
    expect hear_until("di", "Verse 6").last() == "~ Verse 6, 16 beats in C major"
  })
}

test "the leader sets the length of all four parts, from the next verse" {
  with_server(() => {
    sit("ann", "tenor")
    sit("bo", "alto")
    expect say("bo", "beats 8")[0].starts_with("! Only the leader")
    for line in ["beats 3", "beats 65", "beats"] {
      expect say("ann", line) == ["! Try it like this: beats 24 (from 4 to 64)"]
    }

    expect say("ann", "beats 18") == ["* ann calls for 18 beats in the next verse."]
    perform("bo", ["write 18 E4"])
    expect hear_until("ann", "2.01 ").filter(is_beat).last_items(2)[0].starts_with("1.16 ")
    last_beats = hear_verse("ann", 2, beats: 18).last_items(2)
    expect last_beats.all(line => line.words().filter_map(natural_named).size == 4)
    expect sung_by(:alto, last_beats)[1] == "■LA  E4"
  })
}
