// Moving a part by an octave.
import tasks
import server/scenarios
import /src/main { with_server }
import /src/pitch
import /src/score
import ./client { enter, exchange, hear_until, hear_verse, perform, receive, say, sit }
import ./reading { drafted, gaps, is_stand_ins, natural_named, pitches_of, scored_for, sung_by }

with scenarios

fn other_parts(moved: score.Section, lines: [Text]) -> List<List<Text>> {
  score.Section.all.filter(section => section != moved).map(section => scored_for(section, lines))
}

test "a part that's moved by an octave is sung there from the next verse" {
  with_server(() => {
    sit("ann", "tenor")
    enter("bo")
    first = say("ann", "show")
    perform("ann", ["key F major"])
    before = say("ann", "show next")
    _ = receive("bo")
    news: List<Text> = ["* ann moves the next verse's tenor down an octave."]
    expect say("ann", "OCTAVE Down") == news and receive("bo") == news
    after = say("ann", "show next")
    tune = scored_for(:tenor, after)
    expect pitches_of(tune) == "F3 F3 E3 D3 C3 F3 G3 A3 C4 A3 F3 G3 Bb3 A3 G3 F3"
    expect tune[12] == "◣FA  Bb3" and other_parts(:tenor, after) == other_parts(:tenor, before)

    rest = hear_verse("ann", 1).last_items(15)
    for section in score.Section.all {
      expect sung_by(section, rest) == scored_for(section, first)[1..]
    }

    for number in 2..=3 {
      heard = hear_until("ann", "{number}.16 ")
      expect heard[0] == "~ Verse {number}, 16 beats in F major, led by ann"
      expect sung_by(:tenor, heard[2..]) == tune
    }
  })
}

test "any singer in a section can move it again and again, and another can move it back" {
  with_server(() => {
    sit("ann", "tenor")
    sit("bo", "tenor")
    perform("bo", ["write 2 - ?"])
    before = say("ann", "show next")
    news: List<Text> = ["* bo moves the next verse's tenor up an octave."]
    for _ in 0..2 {
      expect say("bo", "octave up") == news and receive("ann") == news
    }

    expect pitches_of(drafted("ann", :tenor)[..5]) == "C6 - ? A5 G5"

    perform("ann", ["octave down", "octave down"])
    expect say("ann", "show next") == before
  })
}

test "beats that are cut off move too, and a syllable is placed by the note that moved" {
  with_server(() => {
    sit("ann", "tenor")
    perform("ann", ["beats 4", "octave down", "beats 16"])
    expect pitches_of(drafted("ann", :tenor)) == "C3 C3 B2 A2 G2 C3 D3 E3 G3 E3 C3 D3 F3 E3 D3 C3"
    expect say("ann", "write 1 sol")
      == ["* ann writes the next verse's tenor, from beat 1: ●SOL D3"]
  })
}

test "a move that would go off the scale changes nothing, and nobody else hears of it" {
  refusal: List<Text> = ["! That goes off the scale, which runs from C0 to B8."]
  with_server(() => {
    sit("ann", "tenor")
    enter("bo")
    perform("ann", ["write 16 C8", "beats 4"])
    _ = receive("bo")
    expect say("ann", "octave up") == refusal and receive("bo") == []
    expect pitches_of(drafted("ann", :tenor)) == "C4 C4 B3 A3"

    perform("ann", ["beats 16", "write 16 B0"])
    expect say("ann", "octave down") == refusal
    perform("ann", ["write 16 C1", "octave down"])
    tune = drafted("ann", :tenor)
    expect tune[0] == "◣FA  C3" and tune[15] == "◣FA  C0"
  })
}

test "a stand-in's notes move with the part, and stay the stand-in's" {
  with_server(() => {
    sit("ann", "tenor")
    sit("bo", "bass")
    perform("bo", ["write 4 D3 D3 F3 G3 A3 G3 A3 G3 G3 A3 A3 D3 C3"])
    expect say("bo", "octave up") == ["* bo moves the next verse's bass up an octave."]
    moved = drafted("ann", :bass)
    expect moved[..4] == ["◣fa  C4", "■la  A3", "◆mi  B3", "●SOL D4"] and moved[15] == "◣FA  C4"
    expect sung_by(:bass, hear_verse("ann", 2)) == moved
  })
}

test "a stand-in's note that an octave would take out of its range is a gap, filled within it" {
  with_server(() => {
    sit("ann", "tenor")
    sit("bo", "bass")
    perform("bo", ["octave up"])
    moved = drafted("ann", :bass)
    expect pitches_of(moved) == "C4 A3 B3 ? ? ? ? ? ? ? ? ? ? ? ? C4"

    for beat, note in sung_by(:bass, hear_verse("ann", 2)) {
      expect is_stand_ins(note) and (moved[beat] == "?" or note == moved[beat])
      expect natural_named(pitches_of([note])) is some(sung)
        and pitch.of(:g, 2) <= sung <= pitch.of(:c, 4)
    }
  })
}

test "everyone is told how many new gaps a move leaves, counting beats that are cut off" {
  with_server(() => {
    sit("ann", "bass")
    enter("bo")
    perform("ann", ["beats 4"])
    _ = receive("bo")
    moved = "* ann moves the next verse's bass"
    up = ["{moved} up an octave. That leaves 12 new gaps, where the stand-in can't reach."]
    expect say("ann", "octave up") == up and receive("bo") == up
    down = ["{moved} down an octave."]
    expect say("ann", "octave down") == down and receive("bo") == down
  })
}

test "a move that leaves one new gap says so, and a change of key doesn't" {
  with_server(() => {
    sit("ann", "bass")
    perform("ann", ["write 4 D3 D3 F3 G3 A3 G3 A3 G3 G3 A3 A3"])
    moved = "* ann moves the next verse's bass up an octave."
    expect say("ann", "octave up")
      == ["{moved} That leaves 1 new gap, where the stand-in can't reach."]
    expect drafted("ann", :bass).find("?") == 14

    expect say("ann", "key F major") == ["* ann pitches the next verse in F major."]
    expect drafted("ann", :bass)[0] == "?"
  })
}

test "moving a part of a called page leaves its other parts, and the page itself, as saved" {
  with_server(() => {
    sit("ann", "tenor")
    first = say("ann", "show")
    perform("ann", ["save 1 Morning Light", "call 1", "octave down"])
    _ = hear_until("ann", "2.01 ")
    second = say("ann", "show 2")
    expect pitches_of(scored_for(:tenor, second)[..4]) == "C3 C3 B2 A2"
    expect other_parts(:tenor, second) == other_parts(:tenor, first)

    expect pitches_of(scored_for(:tenor, first)[..4]) == "C4 C4 B3 A3"
    expect say("ann", "page 1")[1..] == first[1..] and say("ann", "show 1") == first
  })
}

test "only a seated singer moves a part, and anyone is told how to ask" {
  with_server(() => {
    sit("ann", "tenor")
    enter("cy")
    expect say("cy", "octave up") == ["! Take a seat first: join treble, alto, tenor or bass."]
    for name in ["ann", "cy"] {
      for line in ["octave", "octave 2", "octave higher", "octave up 2"] {
        expect say(name, line) == ["! Try it like this: octave up, or octave down"]
      }
    }

    help = say("cy", "help").join("\n")
    expect help.contains("octave up") and help.contains("octave down")
  })
}

test "moving a part that has only gaps is announced all the same" {
  with_server(() => {
    sit("ann", "tenor")
    enter("bo")
    perform("ann", ["clear"])
    _ = receive("bo")
    news: List<Text> = ["* ann moves the next verse's tenor up an octave."]
    expect say("ann", "octave up") == news and receive("bo") == news
    expect drafted("ann", :tenor) == gaps(16)
  })
}

test "when several move one part at once, each move counts until the scale runs out" {
  with_server(() => {
    names: List<Text> = ["ann", "bo", "cy", "di"]
    for name in names { sit(name, "tenor") }
    for name in names { _ = receive(name) }
    replies = simulate(only: [], () => tasks.map(names, name => exchange(name, "octave down\n")))
    heard = List.filled_by(names.size, at => replies[at] + receive(names[at]))

    news = heard.map(lines => lines.filter(line => line.starts_with("* ")))
    expect news[0].size == 3 and news.all(lines => lines == news[0])
    expect heard.count(lines => lines.any(line => line.starts_with("! That goes off"))) == 1
    expect pitches_of(drafted("ann", :tenor)[..4]) == "C1 C1 B0 A0"
  })
}
