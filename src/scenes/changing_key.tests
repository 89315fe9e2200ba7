// Pitching the song in another key.
import server/scenarios { close, send_sigterm, start }
import /src/keys
import /src/main { with_server, with_server_on }
import /src/pitch
import /src/score
import /src/taste
import ./client { enter, hear_until, hear_verse, perform, receive, say, sit }
import ./reading { drafted, is_stand_ins, pitches_of, scored_for, sung_by }

with scenarios

// The last release that had no keys saved the opening verse here.
const songbook_from_before_keys = embed "songbooks/before_keys/"

// This is how that release showed the page.
const morning_light = """
           1        2        3        4        5        6        7        8
  treble  ◣fa  C5  ■la  E5  ◆mi  B4  ●sol D5  ◆mi  B4  ◣fa  C5  ◆mi  B4  ■la  A4
  alto    ●sol G3  ◣fa  C4  ■la  E4  ■la  A4  ◆mi  B4  ◣fa  C5  ◆mi  B4  ■la  A4
  tenor   ◣FA  C4  ◣FA  C4  ◆MI  B3  ■LA  A3  ●SOL G3  ◣FA  C4  ●SOL D4  ■LA  E4
  bass    ◣fa  C3  ■la  A2  ◆mi  B2  ●sol D3  ●sol D3  ◣fa  F3  ●sol G3  ■la  A3
           9        10       11       12       13       14       15       16
  treble  ◆mi  B4  ■la  A4  ◣fa  C5  ●sol D5  ◣fa  C5  ■la  A4  ◆mi  B4  ●sol G4
  alto    ◆mi  B4  ■la  A4  ●sol G4  ●sol D4  ■la  A3  ■la  A3  ◆mi  B3  ◣fa  C4
  tenor   ●SOL G4  ■LA  E4  ◣FA  C4  ●SOL D4  ◣FA  F4  ■LA  E4  ●SOL D4  ◣FA  C4
  bass    ●sol G3  ■la  A3  ●sol G3  ●sol G3  ■la  A3  ■la  A3  ●sol D3  ◣fa  C3
  """

test "a new key takes effect at the next verse, and lasts" {
  with_server(() => {
    sit("ann", "tenor")
    enter("bo")
    first = say("ann", "show")
    news: List<Text> = ["* ann pitches the next verse in G major."]
    expect say("ann", "key g MAJOR") == news and receive("bo") == news
    expect say("ann", "show next")[0] == "The next verse, so far, in G major"
    tune = drafted("ann", :tenor)
    expect pitches_of(tune) == "G3 G3 F#3 E3 D3 G3 A3 B3 D4 B3 G3 A3 C4 B3 A3 G3"
    expect tune[0] == "◣FA  G3" and tune[2] == "◆MI  F#3"
    expect say("cy", "cy").has("~ Verse 1, 16 beats in C major, led by ann")

    rest = hear_verse("ann", 1).last_items(15)
    for section in score.Section.all {
      expect sung_by(section, rest) == scored_for(section, first)[1..]
    }

    for number in 2..=3 {
      heard = hear_until("ann", "{number}.16 ")
      expect heard[0] == "~ Verse {number}, 16 beats in G major, led by ann"
      expect sung_by(:tenor, heard[2..]) == tune
      expect sung_by(:bass, heard[2..])[15] is "◣fa  G2" | "◣fa  G3"
    }

    expect say("ann", "show 1") == first and first[0] == "Verse 1 in C major"
    expect say("ann", "show 2")[0] == "Verse 2 in G major"
  })
}

test "a write is read in the draft's key, and moves with it" {
  with_server(() => {
    sit("ann", "tenor")
    opening = drafted("ann", :tenor)
    perform("ann", ["key Eb major"])
    notes = "◣FA  Eb4  ●SOL F4  ■LA  G4  ◣FA  Ab4  ●SOL Bb3"
    expect say("ann", "write 1 eb4 sol la fa bb3")
      == ["* ann writes the next verse's tenor, from beat 1: {notes}"]
    expect say("ann", "write 1 G4 b3 A3") == ["! B3 isn't in Eb major."]
    expect say("ann", "write 1 D#4") == ["! D#4 isn't in Eb major."]

    perform("ann", ["key A major", "key D minor", "key C major"])
    tune = drafted("ann", :tenor)
    expect pitches_of(tune[..5]) == "C4 D4 E4 F4 G3" and tune[5..] == opening[5..]
  })
}

test "a minor tune ends on its key note and fifth, whatever the room prefers" {
  with_server(() => {
    sit("ann", "tenor")
    opening = say("ann", "show next")
    perform("ann", ["key A minor"])
    expect say("ann", "show next")[1..] == opening[1..]
    perform("ann", ["write 1 A3 A3 G3 A3 C4 D4 C4 A3 E4 G4 E4 D4 C4 A3 G3 A3", "key E minor"])
    tune = drafted("ann", :tenor)
    expect pitches_of(tune) == "E3 E3 D3 E3 G3 A3 G3 E3 B3 D4 B3 A3 G3 E3 D3 E3"
    expect tune[15] == "■LA  E3"

    key = keys.named("E minor")
    for index, open in [7, 7, 0, 0, 0, 10, 10] {
      perform("ann", ["prefer open {open}"])
      chords = hear_verse("ann", index + 2).map(line => line.words().filter_map(pitch.from_name))
      ending = chords[15].map(tone => tone.name())
      expect ending[0] is "E4" | "B4" | "E5"
        and ending[1] is "B3" | "E4" | "B4"
        and ending[3] == "E3"
      for chord in chords {
        expect not chord.any(tone => taste.is_clash(key, tone.pitch, chord[2].pitch))
      }
    }
  })
}

test "a seated bass keeps its notes, even the last, when major becomes minor" {
  with_server(() => {
    sit("ann", "bass")
    perform("ann", ["key A minor"])
    _ = hear_until("ann", "2.01 ")
    second = say("ann", "show")
    expect second[0] == "Verse 2 in A minor"
    expect pitches_of(scored_for(:bass, second))
      == "C3 A2 B2 D3 D3 F3 G3 A3 G3 A3 G3 G3 A3 A3 D3 C3"
  })
}

test "a stand-in's note that would leave its range becomes a gap, which the next verse fills" {
  with_server(() => {
    sit("ann", "tenor")
    sit("bo", "bass")
    expect pitches_of(drafted("ann", :bass)) == "C3 A2 B2 D3 D3 F3 G3 A3 G3 A3 G3 G3 A3 A3 D3 C3"
    perform("ann", ["key F major"])
    moved = drafted("ann", :bass)
    expect pitches_of(moved) == "F3 D3 E3 G3 G3 Bb3 C4 ? C4 ? C4 C4 ? ? G3 F3"

    sung = sung_by(:bass, hear_verse("ann", 2))
    for beat, note in moved {
      expect is_stand_ins(sung[beat]) and (note == "?" or sung[beat] == note)
    }
  })
}

test "no stand-in sings a sharp or a flat that's just outside its range" {
  (name, outside) =
    each(("A major", ["G#5", "C#5", "G#4", "C#4"]), ("Db major", ["Db4", "Gb3", "Db3", "Gb2"]))
  with_server(() => {
    sit("ann", "tenor")
    sit("bo", "bass")
    perform("ann", ["key F major"])
    _ = hear_until("ann", "2.01 ")
    perform("ann", ["key {name}"])
    for number in 3..=8 {
      beats = hear_verse("ann", number)
      for section in score.Section.all {
        expect not sung_by(section, beats).any(note => note.ends_with(outside[Int(section)]))
      }
    }
  })
}

test "beats that are cut off change key too, and a note of theirs can't go off the scale" {
  with_server(() => {
    sit("ann", "tenor")
    perform("ann", ["write 15 - B8", "beats 4"])
    before = say("ann", "show next")
    expect say("ann", "key D major") == ["! That goes off the scale, which runs from C0 to B8."]
    expect say("ann", "show next") == before and before[0] == "The next verse, so far, in C major"

    perform("ann", ["key Bb major", "beats 16"])
    tune = drafted("ann", :tenor)
    expect tune[4] == "●SOL F3" and tune[14..] == ["-", "◆MI  A8"]
  })
}

test "a verse is saved in the key that it was sung in, and a call brings that key" {
  with_server(() => {
    sit("ann", "tenor")
    perform("ann", ["key F# minor"])
    _ = hear_until("ann", "2.01 ")
    sung = say("ann", "show")
    perform("ann", ["key D major", "save 2 Evening Shade"])

    send_sigterm()
    close("ann")
    start([])
    sit("ann", "tenor")
    expect say("ann", "show")[0] == "Verse 1 in C major"
    heading = "Page 1: \"Evening Shade\", 16 beats in F# minor, saved by ann"
    expect say("ann", "book") == ["The songbook has 1 page.", heading]
    perform("ann", ["call 1"])
    _ = hear_until("ann", "2.01 ")
    expect say("ann", "show") == sung and sung[0] == "Verse 2 in F# minor"

    perform("ann", ["call 1", "key B minor"])
    expect pitches_of(drafted("ann", :tenor)[..4]) == "D4 D4 C#4 B3"
    page = say("ann", "page 1")
    expect page == [heading] + sung[1..]
    expect pitches_of(scored_for(:tenor, page)[..4]) == "A3 A3 G#3 F#3"
  })
}

test "only the leader changes the key, and anyone is told how to name one" {
  with_server(() => {
    sit("ann", "tenor")
    sit("bo", "alto")
    before = say("ann", "show next")
    expect say("bo", "key G major")
      == ["! Only the leader can do that. Everyone who is seated gets a turn."]
    for name in ["ann", "bo"] {
      for line in ["key", "key G", "key H major", "key F# major", "key Db minor", "key G major 7"] {
        expect say(name, line)
          == ["! Try it like this: key G major, or key F# minor (up to five sharps or flats)"]
      }
    }

    expect say("ann", "key C major") == ["* ann pitches the next verse in C major."]
    expect say("ann", "show next") == before
  })
}

test "help lists every key, within 80 columns" {
  with_server(() => {
    enter("ann")
    lines = say("ann", "help")
    expect lines.all(line => line.char_count() <= 80)
    words = lines.join(" ").words().list().join(" ")
    expect words.contains("major {keys.Signature.all.map(signature => signature.major).join(" ")}")
    expect words.contains("minor {keys.Signature.all.map(signature => signature.minor).join(" ")}")
  })
}

test "a page that was saved before there were keys is in C major" {
  with_server_on(songbook_from_before_keys, () => {
    sit("ann", "tenor")
    expect say("ann", "page 1").join("\n")
      == "Page 1: \"Morning Light\", 16 beats in C major, saved by ann\n{morning_light}"
    perform("ann", ["key E minor", "call 1"])
    expect say("ann", "show next").join("\n")
      == "The next verse, so far, in C major\n{morning_light}"
  })
}
