import ./notation { Direction }
import ./pitch { Pitch, Syllable }
import ./score { Chord, Note, Section }

type Person = ann | bo | cy

// Verses are kept short, so that edits often meet and verses often turn.
type Beat = Int where 0 <= it < 8
type Beats = Int where 4 <= it <= 8
type Phrase = List<Mark> where 1 <= it.size <= 4

type Event =
  | sit(Person, Section)
  | leave(Person)
  | write(Person, Beat, Phrase)  // with the sharps and flats that the key has
  | write_carelessly(Person, Beat, Phrase)
  | clear(Person)
  | change_octave(Person, Shift)
  | resize(Person, Beats)
  | change_key(Person, Key)
  | save(Person, verses_ago: Beat)
  | call(Person)
  | ask(Person, Request)
  | come_back(Person)
  | sing(Beat)
  | finish_verse

// A plain record of what the room should hold. It's written from README.md and NOTES.md, and has no
// stand-ins.
type Model {
  seats: Map<Person, Section> = Map(),
  hushed: Set<Person> = Set(),
  line: List<Person> = [],
  verses_led: Int = 0,
  beats: Int = 16,  // in the next verse
  key: Key = keys.c_major,
  written: Map<(Section, Int), Note> = Map(),  // people's notes and rests
  fixed: Map<(Section, Int), Note> = Map(),    // stand-ins' notes that haven't been written over
  is_called: Bool = false,
  sung: List<Verse> = [],
  page: Page? = none,
}

fn Model.leads(self, person: Person) -> Bool { @line.first() == person }

fn Model.unseat(edit self, person: Person) {
  if @leads(person) { @verses_led = 0 }
  @seats.swap_remove(person)
  @line.retain(other => other != person)
}

fn Model.put(edit self, section: Section, beat: Int, note: Note?) {
  @written.swap_remove((section, beat))
  @fixed.swap_remove((section, beat))
  match note {
    some(:supplied(sung)) => @fixed[(section, beat)] = :supplied(sung)
    some(own) => @written[(section, beat)] = own
    none => {}
  }
}

fn Model.put_chords(edit self, chords: [Chord]) {
  for beat, chord in chords {
    for section in Section.all { @put(section, beat, chord.at(section)) }
  }
}

fn is_in_range(section: Section, sung: Int, key: Key) -> Bool {
  if sung == section.lowest { return key.tone(sung).accidental is not :flat }
  if sung == section.highest { return key.tone(sung).accidental is not :sharp }
  section.lowest < sung < section.highest
}

// Returns false, and changes nothing, if a person's note would go off the scale.
fn Model.change_key(edit self, key: Key) -> Bool {
  letters = key.signature.height - @key.signature.height
  var moved = Model { ..self, key, fixed: Map() }
  for spot, note in @written {
    :written(sung) = note else continue
    moved.written[spot] = :written(Pitch.of(sung + letters) else return false)
  }

  for spot, note in @fixed {
    if note is :supplied(sung) and is_in_range(spot.0, sung + letters, key) {
      moved.fixed[spot] = :supplied(sung + letters)
    }
  }

  self = moved
  true
}

// Returns false, and changes nothing, if a person's note would go off the scale.
fn Model.change_octave(edit self, section: Section, shift: Shift) -> Bool {
  letters = if shift is :up { 7 } else { -7 }
  var moved = self
  for beat in 0..song.max_beats {
    if @written.get((section, beat)) is some(:written(sung)) {
      moved.put(section, beat, Note.written(Pitch.of(sung + letters) else return false))
    } else if @fixed.get((section, beat)) is some(:supplied(sung)) {
      fits = is_in_range(section, sung + letters, @key)
      moved.put(section, beat, if fits { Note.supplied(sung + letters) } else { none })
    }
  }

  self = moved
  true
}

fn Model.clashes_with_a_person(self, beat: Int, note: Note) -> Bool {
  sung = note.pitch() else return false
  Section.all.any(section => {
    @written.get((section, beat)) is some(:written(own))
      and (@key.tone(sung).sound() - @key.tone(own).sound()).abs() % 12 is 1 | 2 | 6 | 10 | 11
  })
}

fn Model.people_clash(self, beat: Int) -> Bool {
  Section.all.any(section => {
    @written.get((section, beat)) is some(own) and @clashes_with_a_person(beat, own)
  })
}

// Checks a verse that has just begun, and records it.
fn Model.begin(edit self, verse: Verse) {
  expect verse.number == @sung.size + 1 and verse.chords.size == @beats and verse.key == @key
  for section in Section.all {
    is_occupied = @seats.values().has(section)
    for beat, chord in verse.chords {
      note = chord.at(section)
      if @written.get((section, beat)) is some(own) {
        expect note == own
      } else if @fixed.get((section, beat)) is some(kept)
          and (@is_called or (is_occupied and not @clashes_with_a_person(beat, kept))) {
        expect note == kept
      } else {
        expect note is :supplied(sung) and is_in_range(section, sung, @key)
      }

      // Outside a called page, a person is clashed with only if people's own notes clash.
      expect @is_called or @people_clash(beat) or not @clashes_with_a_person(beat, note)
    }
  }

  @put_chords(verse.chords)
  @sung.push(verse)
  @is_called = false
  if @line.is_empty() { return }
  @verses_led += 1
  if @verses_led > 3 {
    @line = @line[1..] + @line[..1]
    @verses_led = 1
  }
}

fn nearest(syllable: Syllable, direction: Direction, guide: Pitch, key: Key) -> Pitch? {
  places = List.filled_by(pitch.highest + 1, at => at).filter(at => key.syllable(at) == syllable)
  match direction {
    :nearest => places.min_by(at => ((at - guide).abs(), at))
    :above => places.filter(at => at > guide).min()
    :below => places.filter(at => at < guide).max()
  }
}

// Returns the notes that a write asks for, or none if one would be off the scale or out of the key.
fn Model.meaning(self, section: Section, first: Int, marks: [Mark]) -> List<Note?>? {
  var notes = List<Note?>()
  for offset, mark in marks {
    spot = (section, first + offset)
    replaced = @written.get(spot) else @fixed.get(spot) else Note.rest
    note_before = notes.filter_map(note => (try note).pitch()).last()
    guide = note_before else replaced.pitch() else section.middle()
    notes.push(match mark {
      :sung(syllable, direction) => Note.written(try nearest(syllable, direction, guide, @key))
      :exact(tone) => if @key.tone(tone.pitch) == tone {
        Note.written(tone.pitch)
      } else {
        return none
      }
      :rest => Note.rest
      :gap => none
    })
  }

  notes
}

fn Room.accepts(edit self, person: Person, request: Request) -> Bool {
  var tx = Tx.for_test()
  @answer(edit tx, person.name, request) catch _ { return false }
  true
}

// An edit that's accepted is announced, as the server does it.
fn Room.accepts_edit(edit self, person: Person, change: Edit) -> Bool {
  var tx = Tx.for_test()
  news = @edit_draft(person.name, change) catch _ { return false }
  @outboxes.tell_everyone(edit tx, news)
  true
}

fn sing(edit room: Room, edit model: Model, beats: Int) {
  var tx = Tx.for_test()
  for _ in 0..beats {
    was_last = room.song.beat + 1 == room.song.verse.chords.size
    room.sing_beat(edit tx)
    if was_last { model.begin(room.song.verse) }

    label = "{room.song.verse.number}.{(room.song.beat + 1).zero_pad(2)} "
    for person in Person.all {
      heard = room.outboxes.collect(person.name).text
      expect heard.lines().count(line => line.starts_with(label))
        == if model.hushed.has(person) { 0 } else { 1 }
    }
  }
}

// Has the event happen in both, and checks that the room accepts just what the model allows.
fn act(edit room: Room, edit model: Model, event: Event) {
  var tx = Tx.for_test()
  match event {
    :sit(person, section) => {
      expect room.accepts(person, :join(section))
      model.seats[person] = section
      model.line.push_unique(person)
    }
    :leave(person) => {
      expect room.accepts(person, :leave) == model.seats.has(person)
      model.unseat(person)
    }
    :write(person, first, marks) => {
      spelled = marks.map(mark => if mark is :exact(tone) {
        Mark.exact(model.key.tone(tone.pitch))
      } else {
        mark
      })

      act(edit room, edit model, :write_carelessly(person, first, spelled))
    }
    :write_carelessly(person, first, marks) => {
      fits = model.seats.has(person) and first + marks.size <= model.beats
      notes = if fits { model.meaning(model.seats[person], first, marks) } else { none }
      expect room.accepts_edit(person, :write(first, marks)) == (notes is not none)
      for offset, note in notes else [] { model.put(model.seats[person], first + offset, note) }
    }
    :clear(person) => {
      expect room.accepts_edit(person, :clear) == model.seats.has(person)
      section = model.seats.get(person) else return
      for beat in 0..song.max_beats { model.put(section, beat, none) }
    }
    :change_octave(person, shift) => {
      notes_before = model.fixed.size
      is_allowed = model.seats.has(person) and model.change_octave(model.seats[person], shift)
      expect room.accepts_edit(person, :change_octave(shift)) == is_allowed
      if not is_allowed { return }

      // Everyone is told of each note that's been lost.
      part = "the next verse's {model.seats[person].name}"
      loss = match notes_before - model.fixed.size {
        0 => ""
        1 => " That leaves 1 new gap, where the stand-in can't reach."
        lost => " That leaves {lost} new gaps, where the stand-in can't reach."
      }

      for hearer in Person.all {
        expect room.outboxes.collect(hearer.name).text
          == "* {person.name} moves {part} {shift.name} an octave.{loss}\n"
      }
    }
    :resize(person, beats) => {
      expect room.accepts_edit(person, :resize(beats)) == model.leads(person)
      if model.leads(person) { model.beats = beats }
    }
    :change_key(person, key) => {
      is_allowed = model.leads(person) and model.change_key(key)
      expect room.accepts_edit(person, :change_key(key)) == is_allowed
    }
    :save(person, verses_ago) => {
      number = model.sung.size - verses_ago
      page = room.page_to_save(person.name, number, "Hope") catch _ {
        expect not model.leads(person) or number < 1
        return
      }

      expect model.leads(person) and page.chords == model.sung[number - 1].chords
      expect page.key == model.sung[number - 1].key
      model.page = page
    }
    :call(person) => {
      page = model.page else return
      _ = room.call_page(person.name, 1, page) catch _ {
        expect not model.leads(person)
        return
      }

      expect model.leads(person)
      model = Model {
        ..model,
        beats: page.chords.size,
        key: page.key,
        written: Map(),
        fixed: Map(),
        is_called: true,
      }

      model.put_chords(page.chords)
    }
    :ask(_, :join(_) | :leave) => {}  // These have events of their own.
    :ask(person, request) => {
      _ = room.accepts(person, request)
      if request is :hush { model.hushed.add(person) }
      if request is :listen { model.hushed.swap_remove(person) }
    }
    :come_back(person) => {
      room.depart(edit tx, person.name)
      room.arrive(edit tx, person.name)
      model.unseat(person)
      model.hushed.swap_remove(person)
    }
    :sing(beats) => sing(edit room, edit model, beats)
    :finish_verse => sing(edit room, edit model, room.song.verse.chords.size - room.song.beat)
  }
}

// Two are seated and there's a page to call, so that few events are refused.
const opening: List<Event> = [
  :sit(:ann, :alto),
  :sit(:bo, :tenor),
  :resize(:ann, 6),
  :finish_verse,
  :save(:ann, 0),
]

fn check_against_model(events: [Event]) {
  var room = Room { song: Song() }, tx = Tx.for_test()
  var model = Model { sung: [room.song.verse] }
  model.put_chords(room.song.verse.chords)
  for person in Person.all { room.arrive(edit tx, person.name) }

  for event in opening + events + [Event.finish_verse] {
    act(edit room, edit model, event)

    // A connection empties its outbox after each line, and nobody who does so is cut off.
    for person in Person.all { expect not room.outboxes.collect(person.name).is_last }
    expect room.song.verse == model.sung.last()
    expect room.rota.line == model.line.map(person => "{person.name}")
    expect model.line.is_empty() or room.rota.verses_led == model.verses_led
    for section in Section.all {
      seated = model.line.filter(person => model.seats[person] == section)
      expect room.company.names_in(section).sorted()
        == seated.map(person => "{person.name}").sorted()
    }
  }

  // A longer verse brings back whatever was cut off.
  act(edit room, edit model, :sit(:ann, :alto))
  act(edit room, edit model, :resize(model.line[0], 8))
  act(edit room, edit model, :finish_verse)
}

test "whatever people do, each verse has all that they wrote before it began" (events: [Event]) {
  check_against_model(events)
}

// Few of the events above are writes that fit, so this tries more of those.
test "a phrase lands where it's meant to, whatever it's written over" (
  earlier: Phrase,
  later: Phrase,
  key: Key,
) {
  check_against_model([
    :change_key(:ann, key),
    :write(:ann, 0, earlier),
    :write(:ann, 0, later),
    :write(:bo, 2, later),
  ])
}

// Few of them clear a part while it has notes that are cut off, either.
test "a clear empties one whole part, whatever was written and cut off" (
  phrase: Phrase,
  beats: Beats,
  later: [Event; 2],
) {
  written: List<Event> = [:resize(:ann, 8), :write(:ann, 4, phrase), :write(:bo, 4, phrase)]
  cleared: List<Event> = [:resize(:ann, beats), :clear(each(Person.ann, Person.bo))]
  check_against_model(written + cleared + later)
}

test "notes follow the key through any changes, in a called page and while they're cut off" (
  phrase: Phrase,
  changes: [Key; 3],
  between: Event,
) {
  written: List<Event> = [:call(:ann), :resize(:ann, 8), :write(:bo, 3, phrase), :resize(:ann, 4)]
  check_against_model(written + changes.flat_map(key => [Event.change_key(:ann, key), between]))
}

test "one part moves by octaves in any key, in a called page and while it's cut off" (
  phrase: Phrase,
  key: Key,
  shifts: [Shift; 3],
  between: Event,
) {
  mover = each(Person.ann, Person.bo)
  written: List<Event> = [:call(:ann), :resize(:ann, 8), :write(mover, 3, phrase), :resize(:ann, 4)]
  moved = shifts.flat_map(shift => [Event.change_octave(mover, shift), between])
  check_against_model(written + [Event.change_key(:ann, key)] + moved)
}

test "stand-ins give way to what's written in any section, whoever sits where" (
  phrase: Phrase,
  key: Key,
  writer: Section,
  sitters: [Section; 2],
  between: Event,
) {
  seated: List<Event> = [:sit(:ann, sitters[0]), :sit(:cy, sitters[1]), :sit(:bo, writer)]
  written: List<Event> = [:change_key(:ann, key), :write(:bo, 2, phrase), between, :finish_verse]
  check_against_model(seated + written)
}

test "someone who asks for many scores, and reads them, still hears the beats" {
  check_against_model(List.filled(177, Event.ask(:cy, :show_next)))
}

test "a rest is still a rest after its writer has gone" {
  check_against_model([:write(:bo, 1, [:rest]), each(Event.leave(:bo), Event.come_back(:bo))])
}

test "a page that's called, and then edited or resized, keeps the rest of its notes" {
  change = each(Event.write(:bo, 0, [:gap, :rest]), Event.clear(:bo), Event.resize(:ann, 4))
  check_against_model([:finish_verse, :call(:ann), change])
}

test "a singer can save every verse since they sat down, all through their first turn to lead" {
  ahead = each(0, 18, company.max_visitors - 1)
  var room = Room { song: Song() }, tx = Tx.for_test()
  for name in List.filled_by(ahead, index => "v{index}") + ["ann"] {
    room.arrive(edit tx, name)
    room.answer(edit tx, name, :join(:alto))
    room.answer(edit tx, name, :hush)
  }

  room.song.resize(4)
  var sung: List<Verse> = [room.song.verse], verses_led = 0
  while verses_led < rota.verses_per_turn {
    room.sing_beat(edit tx)
    if room.song.beat != 0 { continue }
    sung.push(room.song.verse)
    if room.rota.leader() != "ann" { continue }
    verses_led += 1
    for verse in sung {
      expect room.page_to_save("ann", verse.number, "Mine").chords == verse.chords
    }
  }
}

// Returns the columns, counted in characters, at which one of `starts` begins.
fn columns_of(line: Str, starts: [Text]) -> List<Int> {
  offsets = List.filled_by(line.size, at => at)
  found = offsets.filter(at => starts.any(start => line.bytes[at..].starts_with(start)))
  found.map(at => line[..at].char_count())
}

// Checks that each beat's notes begin under the names that were last shown above it. Returns the
// number of beats.
fn check_columns(heard: Str) -> Int {
  var names = List<Int>(), beats = 0
  for line in heard.lines() {
    if line.trim().starts_with("treble") {
      names = columns_of(line, Section.all.map(section => "{section.name}"))
    } else if line.bytes[0].is_digit() {
      expect names.size == 4
      expect columns_of(line, Syllable.all.map(syllable => "{syllable.shape}")) == names
      beats += 1
    }
  }

  beats
}

test "notes are under their sections' names from a verse's start, for a newcomer and after listen" {
  number = each(9_999, 10_000, 100_000)
  var room = Room { song: song.at_verse(number - 1) }, tx = Tx.for_test()
  room.arrive(edit tx, "ann")
  room.arrive(edit tx, "cy")
  room.answer(edit tx, "cy", :hush)
  for _ in 0..16 { room.sing_beat(edit tx) }
  expect room.song.verse.number == number

  room.arrive(edit tx, "bo")
  room.answer(edit tx, "cy", :listen)
  room.sing_beat(edit tx)
  (name, beats) = each(("ann", 17), ("bo", 1), ("cy", 1))
  heard = room.outboxes.collect(name).text
  expect check_columns(heard) == beats
  if number == 9_999 {
    expect heard.lines().has("        treble      alto        tenor       bass")
    expect columns_of(heard.lines().last() else "", ["9999.02 ", "◣FA  C4"]) == [0, 32]
  }
}

type Digits = Int where 1 <= it <= 18
type Attention = hush | listen | come_back

// Each run begins in the last verse that has so many digits, and sings on into the next.
test "notes are under their sections' names in any verse, whenever someone starts listening" (
  digits: Digits,
  steps: [(Attention, Beat); 6],
) {
  var room = Room { song: song.at_verse(10.pow(digits) - 1) }, tx = Tx.for_test()
  room.arrive(edit tx, "ann")
  room.arrive(edit tx, "bo")
  for _ in 0..10 { room.sing_beat(edit tx) }

  for (step, beats) in steps {
    match step {
      :hush => room.answer(edit tx, "bo", :hush)
      :listen => room.answer(edit tx, "bo", :listen)
      :come_back => {
        _ = check_columns(room.outboxes.collect("bo").text)
        room.depart(edit tx, "bo")
        room.arrive(edit tx, "bo")
      }
    }

    for _ in 0..=beats { room.sing_beat(edit tx) }
  }

  _ = check_columns(room.outboxes.collect("bo").text)
  expect check_columns(room.outboxes.collect("ann").text) >= 16
}

type Verb = write | save | show | book | page | call | beats | prefer | join | key | octave

test "any line is understood or refused, without a panic" (
  verb: Verb,
  number: Int,
  rest: List<u8>,
) {
  var room = Room { song: Song() }, tx = Tx.for_test()
  room.arrive(edit tx, "ann")
  room.answer(edit tx, "ann", :join(:bass))
  for line in [rest, concat(["{verb.name} ", rest]), concat(["{verb.name} {number} fa ", rest])] {
    {
      command = commands.parse(line)
      if command is :room(request) { room.answer(edit tx, "ann", request) }
      if command is :draft(change) { _ = room.edit_draft("ann", change) }
    } catch reason {
      expect not reason.explanation().is_empty()
    }
  }
}
