import ./pitch
import ./score { Note, Section }

type Person = ann | bo | cy
type Beat = Int where 0 <= it < 6

type Event =
  | ask(Person, Request)
  | sit(Person, Section)
  | write(Person, Beat, pitch.Pitch)
  | come_back(Person)
  | sing(Beat)

// This keeps its own record of what people wrote, from the requests that weren't refused.
test "whatever people do, each verse has all that they wrote before it began" (events: [Event]) {
  var room = Room { song: Song() }, tx = Tx.for_test()
  var written = Map<(Text, Int), pitch.Pitch>()
  for person in Person.all { room.arrive(edit tx, person.name) }
  room.song.resize(6)

  for event in events + List.filled(4, Event.sing(5)) {
    verse = room.song.verse
    match event {
      :ask(_, :write(_, _) | :clear | :resize(_)) => {}  // The record doesn't follow these.
      :ask(person, request) => room.answer(edit tx, person.name, request) catch _ {}
      :sit(person, section) => room.answer(edit tx, person.name, :join(section))
      :write(person, beat, sung) => {
        room.answer(edit tx, person.name, :write(beat, [:exact(sung)])) catch :not_seated {
          continue
        }

        written[(room.company.seat_of(person.name).name, beat)] = sung
      }
      :come_back(person) => {
        room.depart(edit tx, person.name)
        room.arrive(edit tx, person.name)
      }
      :sing(beats) => for _ in 0..beats { room.sing_beat(edit tx) }
    }

    if room.song.verse.number == verse.number {
      expect room.song.verse == verse
    } else {
      for (name, beat), sung in written {
        section = Section.from_name(name) else panic("not a section")
        expect room.song.verse.chords[beat].at(section) == Note.written(sung)
      }
    }

    // The line of leaders is exactly those who are seated.
    seated = Section.all.flat_map(section => room.company.names_in(section))
    expect room.rota.line.sorted() == seated.sorted()
  }
}

type Verb = write | save | show | book | page | call | beats | prefer | join

test "any line is understood or refused, without a panic" (
  verb: Verb,
  number: Int,
  rest: List<u8>,
) {
  var room = Room { song: Song() }, tx = Tx.for_test()
  room.arrive(edit tx, "ann")
  room.answer(edit tx, "ann", :join(:bass))
  for line in [rest, concat(["{verb.name} ", rest]), concat(["{verb.name} {number} fa ", rest])] {
    {
      if commands.parse(line) is :room(request) { room.answer(edit tx, "ann", request) }
    } catch reason {
      expect not reason.explanation().is_empty()
    }
  }
}
