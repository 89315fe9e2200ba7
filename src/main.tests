// These tests run the real main on a simulated network and clock.
import tasks
import server/scenarios { close, send_sigterm, start }
import ./keys
import ./pitch
import ./score
import ./taste
import ./scenes/client { enter, exchange, hear_until, hear_verse, perform, receive, say, sit }
import ./scenes/reading {
  drafted, gaps, is_stand_ins, natural_named, pitches_of, scored_for, sung_by,
}

with scenarios

// The beats are slow, so that a test can say a good deal within one verse.
pub const beat_length = 5s

pub fn with_server(scenario: fn()) { with_server_on([], scenario) }

pub fn with_server_on(files: [(Str, [u8])], beat: Duration = beat_length, scenario: fn()) {
  scenarios.run(
    main,
    settings: ["--listen", "127.0.0.1:8090", "--beat", "{beat}"],
    files: files,
    scenario,
  )
}

test "a beat that's too short or too long is refused" {
  with_server(() => {
    expect scenarios.run_command(
      "--listen 127.0.0.1:8091 --beat {each("0s", "9ms", "61s")}"
    ).exit_code == 2
  })
}

// ## Keys

test "a new key takes effect at the next verse, and lasts" {
  with_server(() => {
    sit("ann", "tenor")
    enter("bo")
    first = say("ann", "show")
    news: List<Text> = ["* ann pitches the next verse in G major."]
    expect say("ann", "key g MAJOR") == news and receive("bo") == news
    expect say("ann", "show next")[0] == "The next verse, so far, in G major"
    tune = drafted("ann", :tenor)
    expect pitches_of(tune) == "G3 G3 F#3 E3 D3 G3 A3 B3 D4 B3 G3 A3 C4 B3 A3 G3"
    expect tune[0] == "◣FA  G3" and tune[2] == "◆MI  F#3"
    expect say("cy", "cy").has("~ Verse 1, 16 beats in C major, led by ann")

    rest = hear_verse("ann", 1).last_items(15)
    for section in score.Section.all {
      expect sung_by(section, rest) == scored_for(section, first)[1..]
    }

    for number in 2..=3 {
      heard = hear_until("ann", "{number}.16 ")
      expect heard[0] == "~ Verse {number}, 16 beats in G major, led by ann"
      expect sung_by(:tenor, heard[2..]) == tune
      expect sung_by(:bass, heard[2..])[15] is "◣fa  G2" | "◣fa  G3"
    }

    expect say("ann", "show 1") == first and first[0] == "Verse 1 in C major"
    expect say("ann", "show 2")[0] == "Verse 2 in G major"
  })
}

test "a write is read in the draft's key, and moves with it" {
  with_server(() => {
    sit("ann", "tenor")
    opening = drafted("ann", :tenor)
    perform("ann", ["key Eb major"])
    notes = "◣FA  Eb4  ●SOL F4  ■LA  G4  ◣FA  Ab4  ●SOL Bb3"
    expect say("ann", "write 1 eb4 sol la fa bb3")
      == ["* ann writes the next verse's tenor, from beat 1: {notes}"]
    expect say("ann", "write 1 G4 b3 A3") == ["! B3 isn't in Eb major."]
    expect say("ann", "write 1 D#4") == ["! D#4 isn't in Eb major."]

    perform("ann", ["key A major", "key D minor", "key C major"])
    tune = drafted("ann", :tenor)
    expect pitches_of(tune[..5]) == "C4 D4 E4 F4 G3" and tune[5..] == opening[5..]
  })
}

test "a minor tune ends on its key note and fifth, whatever the room prefers" {
  with_server(() => {
    sit("ann", "tenor")
    opening = say("ann", "show next")
    perform("ann", ["key A minor"])
    expect say("ann", "show next")[1..] == opening[1..]
    perform("ann", ["write 1 A3 A3 G3 A3 C4 D4 C4 A3 E4 G4 E4 D4 C4 A3 G3 A3", "key E minor"])
    tune = drafted("ann", :tenor)
    expect pitches_of(tune) == "E3 E3 D3 E3 G3 A3 G3 E3 B3 D4 B3 A3 G3 E3 D3 E3"
    expect tune[15] == "■LA  E3"

    key = keys.named("E minor")
    for index, open in [7, 7, 0, 0, 0, 10, 10] {
      perform("ann", ["prefer open {open}"])
      chords = hear_verse("ann", index + 2).map(line => line.words().filter_map(pitch.from_name))
      ending = chords[15].map(tone => tone.name())
      expect ending[0] is "E4" | "B4" | "E5"
        and ending[1] is "B3" | "E4" | "B4"
        and ending[3] == "E3"
      for chord in chords {
        expect not chord.any(tone => taste.is_clash(key, tone.pitch, chord[2].pitch))
      }
    }
  })
}

test "a stand-in's note that would leave its range becomes a gap, which the next verse fills" {
  with_server(() => {
    sit("ann", "tenor")
    sit("bo", "bass")
    expect pitches_of(drafted("ann", :bass)) == "C3 A2 B2 D3 D3 F3 G3 A3 G3 A3 G3 G3 A3 A3 D3 C3"
    perform("ann", ["key F major"])
    moved = drafted("ann", :bass)
    expect pitches_of(moved) == "F3 D3 E3 G3 G3 Bb3 C4 ? C4 ? C4 C4 ? ? G3 F3"

    sung = sung_by(:bass, hear_verse("ann", 2))
    for beat, note in moved {
      expect is_stand_ins(sung[beat]) and (note == "?" or sung[beat] == note)
    }
  })
}

test "no stand-in sings a sharp or a flat that's just outside its range" {
  (name, outside) =
    each(("A major", ["G#5", "C#5", "G#4", "C#4"]), ("Db major", ["Db4", "Gb3", "Db3", "Gb2"]))
  with_server(() => {
    sit("ann", "tenor")
    sit("bo", "bass")
    perform("ann", ["key F major"])
    _ = hear_until("ann", "2.01 ")
    perform("ann", ["key {name}"])
    for number in 3..=8 {
      beats = hear_verse("ann", number)
      for section in score.Section.all {
        expect not sung_by(section, beats).any(note => note.ends_with(outside[Int(section)]))
      }
    }
  })
}

test "beats that are cut off change key too, and a note of theirs can't go off the scale" {
  with_server(() => {
    sit("ann", "tenor")
    perform("ann", ["write 15 - B8", "beats 4"])
    before = say("ann", "show next")
    expect say("ann", "key D major") == ["! That goes off the scale, which runs from C0 to B8."]
    expect say("ann", "show next") == before and before[0] == "The next verse, so far, in C major"

    perform("ann", ["key Bb major", "beats 16"])
    tune = drafted("ann", :tenor)
    expect tune[4] == "●SOL F3" and tune[14..] == ["-", "◆MI  A8"]
  })
}

test "a verse is saved in the key that it was sung in, and a call brings that key" {
  with_server(() => {
    sit("ann", "tenor")
    perform("ann", ["key F# minor"])
    _ = hear_until("ann", "2.01 ")
    sung = say("ann", "show")
    perform("ann", ["key D major", "save 2 Evening Shade"])

    send_sigterm()
    close("ann")
    start([])
    sit("ann", "tenor")
    expect say("ann", "show")[0] == "Verse 1 in C major"
    heading = "Page 1: \"Evening Shade\", 16 beats in F# minor, saved by ann"
    expect say("ann", "book") == ["The songbook has 1 page.", heading]
    perform("ann", ["call 1"])
    _ = hear_until("ann", "2.01 ")
    expect say("ann", "show") == sung and sung[0] == "Verse 2 in F# minor"

    perform("ann", ["call 1", "key B minor"])
    expect pitches_of(drafted("ann", :tenor)[..4]) == "D4 D4 C#4 B3"
    page = say("ann", "page 1")
    expect page == [heading] + sung[1..]
    expect pitches_of(scored_for(:tenor, page)[..4]) == "A3 A3 G#3 F#3"
  })
}

test "only the leader changes the key, and anyone is told how to name one" {
  with_server(() => {
    sit("ann", "tenor")
    sit("bo", "alto")
    before = say("ann", "show next")
    expect say("bo", "key G major")
      == ["! Only the leader can do that. Everyone who is seated gets a turn."]
    for name in ["ann", "bo"] {
      for line in ["key", "key G", "key H major", "key F# major", "key Db minor", "key G major 7"] {
        expect say(name, line)
          == ["! Try it like this: key G major, or key F# minor (up to five sharps or flats)"]
      }
    }

    expect say("ann", "key C major") == ["* ann pitches the next verse in C major."]
    expect say("ann", "show next") == before
  })
}

test "help lists every key, within 80 columns" {
  with_server(() => {
    enter("ann")
    lines = say("ann", "help")
    expect lines.all(line => line.char_count() <= 80)
    words = lines.join(" ").words().list().join(" ")
    expect words.contains("major {keys.Signature.all.map(signature => signature.major).join(" ")}")
    expect words.contains("minor {keys.Signature.all.map(signature => signature.minor).join(" ")}")
  })
}

// The last release that had no keys saved the opening verse here.
const keyless_songbook = embed "keyless_songbook/"

// This is how that release showed the page.
const morning_light = """
           1        2        3        4        5        6        7        8
  treble  ◣fa  C5  ■la  E5  ◆mi  B4  ●sol D5  ◆mi  B4  ◣fa  C5  ◆mi  B4  ■la  A4
  alto    ●sol G3  ◣fa  C4  ■la  E4  ■la  A4  ◆mi  B4  ◣fa  C5  ◆mi  B4  ■la  A4
  tenor   ◣FA  C4  ◣FA  C4  ◆MI  B3  ■LA  A3  ●SOL G3  ◣FA  C4  ●SOL D4  ■LA  E4
  bass    ◣fa  C3  ■la  A2  ◆mi  B2  ●sol D3  ●sol D3  ◣fa  F3  ●sol G3  ■la  A3
           9        10       11       12       13       14       15       16
  treble  ◆mi  B4  ■la  A4  ◣fa  C5  ●sol D5  ◣fa  C5  ■la  A4  ◆mi  B4  ●sol G4
  alto    ◆mi  B4  ■la  A4  ●sol G4  ●sol D4  ■la  A3  ■la  A3  ◆mi  B3  ◣fa  C4
  tenor   ●SOL G4  ■LA  E4  ◣FA  C4  ●SOL D4  ◣FA  F4  ■LA  E4  ●SOL D4  ◣FA  C4
  bass    ●sol G3  ■la  A3  ●sol G3  ●sol G3  ■la  A3  ■la  A3  ●sol D3  ◣fa  C3
  """

test "a page that was saved before there were keys is in C major" {
  with_server_on(keyless_songbook, () => {
    sit("ann", "tenor")
    expect say("ann", "page 1").join("\n")
      == "Page 1: \"Morning Light\", 16 beats in C major, saved by ann\n{morning_light}"
    perform("ann", ["key E minor", "call 1"])
    expect say("ann", "show next").join("\n")
      == "The next verse, so far, in C major\n{morning_light}"
  })
}

// ## Octaves

fn other_parts(moved: score.Section, lines: [Text]) -> List<List<Text>> {
  score.Section.all.filter(section => section != moved).map(section => scored_for(section, lines))
}

test "a part that's moved by an octave is sung there from the next verse" {
  with_server(() => {
    sit("ann", "tenor")
    enter("bo")
    first = say("ann", "show")
    perform("ann", ["key F major"])
    before = say("ann", "show next")
    _ = receive("bo")
    news: List<Text> = ["* ann moves the next verse's tenor down an octave."]
    expect say("ann", "OCTAVE Down") == news and receive("bo") == news
    after = say("ann", "show next")
    tune = scored_for(:tenor, after)
    expect pitches_of(tune) == "F3 F3 E3 D3 C3 F3 G3 A3 C4 A3 F3 G3 Bb3 A3 G3 F3"
    expect tune[12] == "◣FA  Bb3" and other_parts(:tenor, after) == other_parts(:tenor, before)

    rest = hear_verse("ann", 1).last_items(15)
    for section in score.Section.all {
      expect sung_by(section, rest) == scored_for(section, first)[1..]
    }

    for number in 2..=3 {
      heard = hear_until("ann", "{number}.16 ")
      expect heard[0] == "~ Verse {number}, 16 beats in F major, led by ann"
      expect sung_by(:tenor, heard[2..]) == tune
    }
  })
}

test "any singer in a section can move it again and again, and another can move it back" {
  with_server(() => {
    sit("ann", "tenor")
    sit("bo", "tenor")
    perform("bo", ["write 2 - ?"])
    before = say("ann", "show next")
    news: List<Text> = ["* bo moves the next verse's tenor up an octave."]
    for _ in 0..2 {
      expect say("bo", "octave up") == news and receive("ann") == news
    }

    expect pitches_of(drafted("ann", :tenor)[..5]) == "C6 - ? A5 G5"

    perform("ann", ["octave down", "octave down"])
    expect say("ann", "show next") == before
  })
}

test "beats that are cut off move too, and a syllable is placed by the note that moved" {
  with_server(() => {
    sit("ann", "tenor")
    perform("ann", ["beats 4", "octave down", "beats 16"])
    expect pitches_of(drafted("ann", :tenor)) == "C3 C3 B2 A2 G2 C3 D3 E3 G3 E3 C3 D3 F3 E3 D3 C3"
    expect say("ann", "write 1 sol")
      == ["* ann writes the next verse's tenor, from beat 1: ●SOL D3"]
  })
}

test "a move that would go off the scale changes nothing, and nobody else hears of it" {
  refusal: List<Text> = ["! That goes off the scale, which runs from C0 to B8."]
  with_server(() => {
    sit("ann", "tenor")
    enter("bo")
    perform("ann", ["write 16 C8", "beats 4"])
    _ = receive("bo")
    expect say("ann", "octave up") == refusal and receive("bo") == []
    expect pitches_of(drafted("ann", :tenor)) == "C4 C4 B3 A3"

    perform("ann", ["beats 16", "write 16 B0"])
    expect say("ann", "octave down") == refusal
    perform("ann", ["write 16 C1", "octave down"])
    tune = drafted("ann", :tenor)
    expect tune[0] == "◣FA  C3" and tune[15] == "◣FA  C0"
  })
}

test "a stand-in's notes move with the part, and stay the stand-in's" {
  with_server(() => {
    sit("ann", "tenor")
    sit("bo", "bass")
    perform("bo", ["write 4 D3 D3 F3 G3 A3 G3 A3 G3 G3 A3 A3 D3 C3"])
    expect say("bo", "octave up") == ["* bo moves the next verse's bass up an octave."]
    moved = drafted("ann", :bass)
    expect moved[..4] == ["◣fa  C4", "■la  A3", "◆mi  B3", "●SOL D4"] and moved[15] == "◣FA  C4"
    expect sung_by(:bass, hear_verse("ann", 2)) == moved
  })
}

test "a stand-in's note that an octave would take out of its range is a gap, filled within it" {
  with_server(() => {
    sit("ann", "tenor")
    sit("bo", "bass")
    perform("bo", ["octave up"])
    moved = drafted("ann", :bass)
    expect pitches_of(moved) == "C4 A3 B3 ? ? ? ? ? ? ? ? ? ? ? ? C4"

    for beat, note in sung_by(:bass, hear_verse("ann", 2)) {
      expect is_stand_ins(note) and (moved[beat] == "?" or note == moved[beat])
      expect natural_named(pitches_of([note])) is some(sung)
        and pitch.of(:g, 2) <= sung <= pitch.of(:c, 4)
    }
  })
}

test "everyone is told how many new gaps a move leaves, counting beats that are cut off" {
  with_server(() => {
    sit("ann", "bass")
    enter("bo")
    perform("ann", ["beats 4"])
    _ = receive("bo")
    moved = "* ann moves the next verse's bass"
    up = ["{moved} up an octave. That leaves 12 new gaps, where the stand-in can't reach."]
    expect say("ann", "octave up") == up and receive("bo") == up
    down = ["{moved} down an octave."]
    expect say("ann", "octave down") == down and receive("bo") == down
  })
}

test "a move that leaves one new gap says so, and a change of key doesn't" {
  with_server(() => {
    sit("ann", "bass")
    perform("ann", ["write 4 D3 D3 F3 G3 A3 G3 A3 G3 G3 A3 A3"])
    moved = "* ann moves the next verse's bass up an octave."
    expect say("ann", "octave up")
      == ["{moved} That leaves 1 new gap, where the stand-in can't reach."]
    expect drafted("ann", :bass).find("?") == 14

    expect say("ann", "key F major") == ["* ann pitches the next verse in F major."]
    expect drafted("ann", :bass)[0] == "?"
  })
}

test "moving a part of a called page leaves its other parts, and the page itself, as saved" {
  with_server(() => {
    sit("ann", "tenor")
    first = say("ann", "show")
    perform("ann", ["save 1 Morning Light", "call 1", "octave down"])
    _ = hear_until("ann", "2.01 ")
    second = say("ann", "show 2")
    expect pitches_of(scored_for(:tenor, second)[..4]) == "C3 C3 B2 A2"
    expect other_parts(:tenor, second) == other_parts(:tenor, first)

    expect pitches_of(scored_for(:tenor, first)[..4]) == "C4 C4 B3 A3"
    expect say("ann", "page 1")[1..] == first[1..] and say("ann", "show 1") == first
  })
}

test "only a seated singer moves a part, and anyone is told how to ask" {
  with_server(() => {
    sit("ann", "tenor")
    enter("cy")
    expect say("cy", "octave up") == ["! Take a seat first: join treble, alto, tenor or bass."]
    for name in ["ann", "cy"] {
      for line in ["octave", "octave 2", "octave higher", "octave up 2"] {
        expect say(name, line) == ["! Try it like this: octave up, or octave down"]
      }
    }

    help = say("cy", "help").join("\n")
    expect help.contains("octave up") and help.contains("octave down")
  })
}

test "moving a part that has only gaps is announced all the same" {
  with_server(() => {
    sit("ann", "tenor")
    enter("bo")
    perform("ann", ["clear"])
    _ = receive("bo")
    news: List<Text> = ["* ann moves the next verse's tenor up an octave."]
    expect say("ann", "octave up") == news and receive("bo") == news
    expect drafted("ann", :tenor) == gaps(16)
  })
}

test "when several move one part at once, each move counts until the scale runs out" {
  with_server(() => {
    names: List<Text> = ["ann", "bo", "cy", "di"]
    for name in names { sit(name, "tenor") }
    for name in names { _ = receive(name) }
    replies = simulate(only: [], () => tasks.map(names, name => exchange(name, "octave down\n")))
    heard = List.filled_by(names.size, at => replies[at] + receive(names[at]))

    news = heard.map(lines => lines.filter(line => line.starts_with("* ")))
    expect news[0].size == 3 and news.all(lines => lines == news[0])
    expect heard.count(lines => lines.any(line => line.starts_with("! That goes off"))) == 1
    expect pitches_of(drafted("ann", :tenor)[..4]) == "C1 C1 B0 A0"
  })
}

// ## Clashes

// Returns the beats, counted from 1, on which two versions of a part differ.
fn changed_beats(before: [Text], after: [Text]) -> List<Int> {
  expect after.size == before.size
  List.filled_by(before.size, at => at + 1).filter(beat => before[beat - 1] != after[beat - 1])
}

fn has_clash(beat: Str) -> Bool {
  sounds = beat.words().filter_map(pitch.from_name).map(tone => tone.sound())
  sounds.any(one => sounds.any(other => (one - other).abs() % 12 is 1 | 2 | 6 | 10 | 11))
}

test "a seated section's stand-in notes give way to a new tune just where they clash with it" {
  with_server(() => {
    sit("ann", "alto")
    sit("bo", "tenor")
    first = scored_for(:alto, say("ann", "show"))
    expect pitches_of(first) == "G3 C4 E4 A4 B4 C5 B4 A4 B4 A4 G4 D4 A3 A3 B3 C4"
    perform("bo", ["write 1 D4 D4 C4 B3 A3 D4 E4 F4"])
    expect drafted("ann", :alto) == first

    second = hear_verse("ann", 2)
    alto = sung_by(:alto, second)
    expect changed_beats(first, alto) == [2, 4, 5, 6] and alto.all(note => is_stand_ins(note))
    expect not second.any(beat => has_clash(beat))
    expect sung_by(:alto, hear_verse("ann", 3)) == alto
  })
}

test "a person's note stays though it clashes, and so does one whose clash was written over" {
  with_server(() => {
    sit("ann", "alto")
    sit("bo", "tenor")
    first = scored_for(:alto, say("ann", "show"))
    perform("ann", ["write 2 C4"])
    perform("bo", ["write 2 D4", "write 7 F4", "write 4 B3", "write 4 A3"])

    alto = sung_by(:alto, hear_verse("ann", 2))
    expect alto[1] == "◣FA  C4" and alto[3] == "■la  A4" and is_stand_ins(alto[6])
    expect changed_beats(first, alto) == [2, 7]
  })
}

test "a page that's called is sung once with its clashes, which give way in the verse after" {
  with_server(() => {
    sit("ann", "alto")
    perform("ann", ["save 1 Morning Light", "call 1"])
    page = say("ann", "page 1")
    sit("bo", "tenor")
    perform("bo", ["write 2 D4"])

    second = sung_by(:alto, hear_verse("ann", 2))
    expect second == scored_for(:alto, page) and second[1] == "◣fa  C4"
    expect changed_beats(second, sung_by(:alto, hear_verse("ann", 3))) == [2]
    expect say("ann", "page 1") == page
  })
}
