// When a stand-in's note gives way to a person's.
import server/scenarios
import /src/main { with_server }
import /src/pitch
import ./client { hear_until, hear_verse, perform, say, sit }
import ./reading { drafted, is_stand_ins, pitches_of, scored_for, sung_by }

with scenarios

// Returns the beats, counted from 1, on which two versions of a part differ.
fn changed_beats(before: [Text], after: [Text]) -> List<Int> {
  expect after.size == before.size
  List.filled_by(before.size, at => at + 1).filter(beat => before[beat - 1] != after[beat - 1])
}

fn has_clash(beat: Str) -> Bool {
  sounds = beat.words().filter_map(pitch.from_name).map(tone => tone.sound())
  sounds.any(one => sounds.any(other => (one - other).abs() % 12 is 1 | 2 | 6 | 10 | 11))
}

test "a seated section's stand-in notes give way to a new tune just where they clash with it" {
  with_server(() => {
    sit("ann", "alto")
    sit("bo", "tenor")
    first = scored_for(:alto, say("ann", "show"))
    expect pitches_of(first) == "G3 C4 E4 A4 B4 C5 B4 A4 B4 A4 G4 D4 A3 A3 B3 C4"
    perform("bo", ["write 1 D4 D4 C4 B3 A3 D4 E4 F4"])
    expect drafted("ann", :alto) == first

    second = hear_verse("ann", 2)
    alto = sung_by(:alto, second)
    expect changed_beats(first, alto) == [2, 4, 5, 6] and alto.all(note => is_stand_ins(note))
    expect not second.any(beat => has_clash(beat))
    expect sung_by(:alto, hear_verse("ann", 3)) == alto
  })
}

test "a person's note stays though it clashes, and so does one whose clash was written over" {
  with_server(() => {
    sit("ann", "alto")
    sit("bo", "tenor")
    first = scored_for(:alto, say("ann", "show"))
    perform("ann", ["write 2 C4"])
    perform("bo", ["write 2 D4", "write 7 F4", "write 4 B3", "write 4 A3"])

    alto = sung_by(:alto, hear_verse("ann", 2))
    expect alto[1] == "◣FA  C4" and alto[3] == "■la  A4" and is_stand_ins(alto[6])
    expect changed_beats(first, alto) == [2, 7]
  })
}

test "a page that's called is sung once with its clashes, which give way in the verse after" {
  with_server(() => {
    sit("ann", "alto")
    perform("ann", ["save 1 Morning Light", "call 1"])
    page = say("ann", "page 1")
    sit("bo", "tenor")
    perform("bo", ["write 2 D4"])

    second = sung_by(:alto, hear_verse("ann", 2))
    expect second == scored_for(:alto, page) and second[1] == "◣fa  C4"
    expect changed_beats(second, sung_by(:alto, hear_verse("ann", 3))) == [2]
    expect say("ann", "page 1") == page
  })
}

test "a clash on a beat that's cut off gives way once it's sung, though its writer has gone" {
  with_server(() => {
    sit("ann", "alto")
    sit("bo", "tenor")
    first = scored_for(:alto, say("ann", "show"))
    perform("bo", ["write 11 A4"])
    _ = say("bo", "quit")
    perform("ann", ["beats 8"])
    _ = hear_until("ann", "2.01 ")
    perform("ann", ["beats 16"])
    expect drafted("ann", :alto)[10] == "●sol G4"

    third = sung_by(:alto, hear_verse("ann", 3))
    expect pitches_of(third) == "G3 C4 E4 A4 B4 C5 B4 A4 B4 A4 D4 D4 A3 A3 B3 C4"
    expect changed_beats(first, third) == [11]
  })
}
