// Hearing the beats, and seeing past verses.
import server/scenarios { checkpoint }
import /src/main { beat_length, with_server }
import ./client { enter, hear_until, hear_verse, perform, saved_as, say, sit }
import ./reading { pitches_of, sung_by }

with scenarios

test "the tune circles, a beat at a time" {
  with_server(() => {
    enter("ann")
    _ = hear_verse("ann", 1)
    since = checkpoint()
    heard = hear_until("ann", "2.16 ")
    expect ((checkpoint().at - since.at) - (beat_length * 16).ms()).abs() < 100
    expect heard[0].starts_with("~ Verse 2, 16 beats in C major")
    expect heard[1] == "        treble      alto        tenor       bass"
    expect sung_by(:tenor, heard[2..6]) == ["◣FA  C4", "◣FA  C4", "◆MI  B3", "■LA  A3"]
    expect sung_by(:tenor, hear_verse("ann", 3)) == sung_by(:tenor, heard[2..])
  })
}

test "a hushed visitor is told only of each new verse" {
  with_server(() => {
    enter("ann")
    expect say("ann", "hush") == ["The singing goes on without you. Type listen to hear it."]
    expect hear_until("ann", "Verse 2") == ["~ Verse 2, 16 beats in C major"]
    expect say("ann", "show")[0] == "Verse 2 in C major"
    _ = say("ann", "listen")
    expect hear_verse("ann", 2).size == 15
  })
}

test "the room remembers the thousand verses before this one" {
  with_server(() => {
    sit("ann", "tenor")
    _ = say("ann", "hush")
    perform("ann", ["beats 4"])
    expect say("ann", "show 2") == ["! The room remembers verses 1 to 1."]
    first = say("ann", "show")
    _ = hear_until("ann", "Verse 2,")
    second = say("ann", "show")
    for number in 3..=1001 { _ = hear_until("ann", "Verse {number},") }
    expect say("ann", "show 1") == first and say("ann", "save 1 Mine") == saved_as("Mine", 1)
    expect say("ann", "page 1")[1..] == first[1..]

    _ = hear_until("ann", "Verse 1002,")
    expect say("ann", "show 2") == second
    for line in ["show 1", "save 1 Other"] {
      expect say("ann", line) == ["! The room remembers verses 2 to 1002."]
    }
  })
}

test "left to themselves, the stand-ins always sing the same second verse" {
  with_server(() => {
    enter("ann")
    beats = hear_verse("ann", 2)
    expect pitches_of(sung_by(:treble, beats)) == "G4 A4 G4 A4 D5 C5 D5 B4 G4 B4 C5 D5 C5 E5 G5 G5"
    expect pitches_of(sung_by(:alto, beats)) == "G4 F4 D4 D4 D4 F4 D4 B3 C4 B3 E4 D4 C4 A3 D4 C4"
    expect pitches_of(sung_by(:bass, beats)) == "C3 A2 B2 A2 G2 A2 G2 B2 C3 E3 E3 G3 A3 A3 G3 C4"
  })
}
