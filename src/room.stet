// The state that all connections share. Each change tells the visitors about itself before it
// commits, so they all hear of changes in the same order.
import shared_state { SharedState, Table, Tx }
import ./commands { Request }
import ./company { Company, Name }
import ./display
import ./notation { Mark }
import ./outboxes { Outboxes }
import ./refusal { Refusal }
import ./rota { Rota }
import ./score { Section }
import ./song { Song, Verse }
import ./songbook { Page, Title }
import ./stand_ins

const verses_remembered = 1000

// Even at the back of a full room's line, a singer's first turn ends before the verse in which they
// sat down is forgotten.
claim company.max_visitors * rota.verses_per_turn + 1 <= verses_remembered

pub shared port Shared = SharedState<Room>

pub type Room {
  song: Song,
  past_verses: Table<Int, Verse> = Table(),  // by number
  company: Company = Company(),
  rota: Rota = Rota(),
  pub outboxes: Outboxes = Outboxes(),
}
  // The line to lead holds exactly those who are seated.
  claim every name: Name { @rota.line.has(name) == @company.is_seated(name) }

  // Visitors change only in these, whose own claims say that nobody moves or hushes anyone else.
  claim every method except [arrive, depart, answer] { @company == old @company }

  // Nothing that anyone else does puts off a seated singer's turn to lead.
  claim every method { @rota.is_closer_by(old @rota, 0) }

  // The lead moves only in these, whose own claims say that nobody's turn is cut short.
  claim every method except [depart, answer, sing_beat] { @rota == old @rota }

  // Someone who takes over partway through a verse has a whole turn ahead of them.
  claim every method except [sing_beat] {
    @rota.line.is_empty() or @rota.leader() == old @rota.leader() or @rota.verses_led == 0
  }

  // Each verse that's remembered is filed under its own number.
  claim every number: Int {
    if @past_verses.get(number) is some(past) { past.number == number }
  }

  // A verse is remembered as it was sung, until it's forgotten.
  claim every method {
    every number: Int {
      if @past_verses.get(number) is some(past) {
        past == old @song.verse or (old @past_verses).get(number) == past
      }
    }
  }

  // No verse is forgotten early.
  claim every method {
    every number: Int {
      was_known = number == old @song.verse.number or (old @past_verses).has(number)
      if was_known and 1 <= @song.verse.number - number <= verses_remembered {
        @past_verses.has(number)
      }
    }
  }

  // Nothing that anyone does changes the verse that's being sung, or moves it on.
  claim every method except [sing_beat] {
    @song.verse == old @song.verse and @song.beat == old @song.beat
  }

  // Coming, going and the rest leave the whole song alone.
  claim every method except [sing_beat, answer, write, call_page] { @song == old @song }

  // What people wrote is changed only by a request or a call, whose own claims say how.
  claim every method except [answer, write, call_page] { @song.has_same_writing(old @song) }

  // The key lasts until it's changed.
  claim every method except [answer, call_page] { @song.draft_key == old @song.draft_key }

fn Room.visit_tables(edit self, edit visitor: shared_state.Visitor) {
  @past_verses.visit(edit visitor)
  @outboxes.visit(edit visitor)
}

pub fn new() -> SharedState<Room> { shared_state.new(Room { song: Song() }, Room.visit_tables) }

// ## Coming and going

pub fn Room.arrive(edit self, edit tx: Tx, name: Name) {
  // Anyone whose name is free comes in, and starts out listening.
  claim succeeds == every visitor in old @company.visitors { visitor.name != name }
  claim if succeeds {
    @company.visitors.last() is some(visitor) and visitor.name == name and visitor.is_listening
  }

  claim @company.has_moved_only(old @company, name)
  claim @company.has_hushed_only(old @company, name)

  @company.arrive(name)
  @outboxes.tell_everyone(edit tx, "* {name} comes in.")
  @outboxes.open(name)
  @outboxes.tell(
    edit tx,
    name,
    "Welcome, {name}. Notes in CAPITALS are people's, and stand-ins sing the rest.",
  )
  @outboxes.tell(
    edit tx,
    name,
    "Try: join tenor, and then: write 1 sol la fa sol. Type help for more.",
  )
  @outboxes.tell(edit tx, name, "{@verse_heading()}\n{display.column_names(@song.verse)}")
}

pub fn Room.depart(edit self, edit tx: Tx, name: Name) {
  claim @company.has_moved_only(old @company, name)
  claim @company.has_hushed_only(old @company, name)
  claim not @company.is_seated(name)
  claim old @rota.leader() == name or @rota.is_same_turn(old @rota)

  @company.depart(name)
  @outboxes.close(name)
  @outboxes.tell_everyone(edit tx, "* {name} goes home.")
  change_rota(edit @rota, edit @outboxes, edit tx, turns => turns.withdraw(name))
}

// ## Singing

pub fn Room.sing_beat(edit self, edit tx: Tx) {
  // The song moves on by one beat, and a new verse has everything that people wrote for it.
  claim if old @song.is_on_last_beat() {
    @song.beat == 0
      and @song.verse.number == old @song.verse.number + 1
      and @song.verse.key == old @song.draft_key
      and stand_ins.keeps_writing(old @song.draft, @song.verse.chords)
  } else {
    @song.beat == old @song.beat + 1
      and @song.verse == old @song.verse
      and @song.draft == old @song.draft
      and @song.is_called == old @song.is_called
  }

  // Each new verse brings every waiting singer's turn a verse closer.
  claim if old @song.is_on_last_beat() {
    @rota.is_closer_by(old @rota, 1)
  } else {
    @rota == old @rota
  }

  // The leader keeps the lead until three verses have begun under them.
  claim if old @song.is_on_last_beat() and old @rota.leader() is some(leader) {
    if old @rota.verses_led < 3 {
      @rota.leader() == leader and @rota.verses_led == old @rota.verses_led + 1
    } else {
      @rota.verses_led == 1
    }
  }

  // Every listener is sent this same beat, unless they've fallen too far behind to be sent more.
  claim every visitor in @company.visitors {
    if visitor.is_listening {
      @outboxes.has_latest(visitor.name, display.beat_line(@song.verse, @song.beat))
    }
  }

  // The verse that has just ended can still be saved.
  claim if old @song.is_on_last_beat() {
    @past_verses.get(old @song.verse.number) == old @song.verse
  }

  // Stand-ins change nothing in a page that's been called. In a section where someone sits, they
  // change only their own notes that clash with a person's.
  claim every section: Section {
    is_occupied = any visitor in @company.visitors { visitor.seat == section }
    if old @song.is_on_last_beat() and old @song.is_called {
      stand_ins.keeps_notes(
        old @song.draft,
        @song.verse.chords,
        @song.verse.key,
        section,
        :everything,
      )
    } else if old @song.is_on_last_beat() and is_occupied {
      stand_ins.keeps_notes(
        old @song.draft,
        @song.verse.chords,
        @song.verse.key,
        section,
        :unless_clashing,
      )
    }
  }

  if @song.is_on_last_beat() {
    @past_verses.put(@song.verse.number, @song.verse)
    @past_verses.remove(@song.verse.number - verses_remembered)
  }

  @song.advance(@company.occupied(), @company.taste())
  if @song.beat == 0 {
    change_rota(edit @rota, edit @outboxes, edit tx, turns => turns.begin_verse())
    @outboxes.tell_everyone(edit tx, @verse_heading())
    @tell_listeners(edit tx, display.column_names(@song.verse))
  }

  @tell_listeners(edit tx, display.beat_line(@song.verse, @song.beat))
}

fn Room.verse(self, number: Int) -> Verse {
  current = @song.verse.number
  if number == current { return @song.verse }
  @past_verses.get(number)
    else fail Refusal.no_such_verse(max(current - verses_remembered, 1), current)
}

fn Room.verse_heading(self) -> Text {
  led_by = if @rota.leader() is some(leader) { ", led by {leader}" } else { "" }
  verse = @song.verse
  "~ Verse {verse.number}, {verse.chords.size} beats in {verse.key.name()}{led_by}"
}

fn Room.tell_listeners(edit self, edit tx: Tx, message: Str) {
  claim every visitor in @company.visitors {
    if visitor.is_listening { @outboxes.has_told(old @outboxes, visitor.name, message) }
  }

  for done, visitor in @company.visitors {
    invariant every index, each in @company.visitors {
      if index < done and each.is_listening {
        @outboxes.has_told(old @outboxes, each.name, message)
      } else {
        @outboxes.of(each.name) == (old @outboxes).of(each.name)
      }
    }

    if visitor.is_listening { @outboxes.tell(edit tx, visitor.name, message) }
  }
}

// ## Leading

fn Room.check_leader(self, name: Name) {
  if @rota.leader() != name { fail Refusal.not_leader }
}

// Returns the page that the leader wants to add to the songbook.
pub fn Room.page_to_save(self, name: Name, number: Int, title: Title) -> Page {
  claim if succeeds { @rota.leader() == name and result.saved_by == name }

  // The leader can save any verse that's remembered, and the page is the one that they asked for.
  spec asked = if number == @song.verse.number {
    some(@song.verse)
  } else {
    @past_verses.get(number)
  }

  claim succeeds == (@rota.leader() == name and asked is not none)
  claim if succeeds {
    asked is some(verse)
      and verse.number == number
      and result.chords == verse.chords
      and result.key == verse.key
      and result.title == title
  }

  @check_leader(name)
  sung = @verse(number)
  Page { title, saved_by: name, chords: sung.chords, key: sung.key }
}

pub fn Room.call_page(edit self, edit tx: Tx, name: Name, number: Int, page: Page) {
  // The leader can always call a page, and nobody else can.
  claim succeeds == (old @rota.leader() == name)
  claim if succeeds {
    song.is_draft_of(@song.draft, page.chords)
      and @song.draft_key == page.key
      and @song.cut_beats.is_empty()
      and @song.is_called
  } else {
    @song == old @song
  }

  @check_leader(name)
  @song.call(page.chords, page.key)
  @outboxes.tell_everyone(
    edit tx,
    "* {name} calls page {number}, \"{page.title}\", for the next verse.",
  )
}

// Announces the new leader, if the change brings one.
fn change_rota(edit turns: Rota, edit outgoing: Outboxes, edit tx: Tx, change: fn(edit Rota)) {
  last_leader = turns.leader()
  change(edit turns)
  if turns.leader() is some(leader) and last_leader != leader {
    outgoing.tell_everyone(edit tx, "* {leader} steps into the square to lead.")
  }
}

// ## Requests

// A refusal leaves the room as it was, since the change that it's in is dropped.
pub fn Room.answer(edit self, edit tx: Tx, name: Name, request: Request) {
  // Only these five requests touch the song, and a new length loses nobody's notes.
  claim match request {
    :write(first, marks) if succeeds => any section: Section {
      @company.has_seated(name, section) and @song.has_rewritten(old @song, section, first, marks)
    }
    :clear if succeeds => any section: Section {
      @company.has_seated(name, section) and @song.has_cleared(old @song, section)
    }
    :shift_part(shift) if succeeds => any section: Section {
      @company.has_seated(name, section) and @song.has_moved(old @song, :by_octave(section, shift))
    }
    :resize(beats) if succeeds => @song.draft.size == beats
      and @song.has_same_writing(old @song)
      and @song.is_called == old @song.is_called
    :change_key(key) if succeeds => @song.has_moved(old @song, :to_key(key))
    else => @song == old @song
  }

  claim request is :change_key(_) or @song.draft_key == old @song.draft_key

  // Anyone can take a seat or give it up, and nobody can be moved by someone else.
  claim @company.has_moved_only(old @company, name)
  claim match request {
    :join(section) => succeeds and @company.has_seated(name, section)
    :leave => not @company.is_seated(name)
    else => @rota == old @rota
  }

  // Only the leader can end their turn early, by standing aside.
  claim (request is :leave and old @rota.leader() == name) or @rota.is_same_turn(old @rota)

  // Each visitor alone decides whether they hear the beats.
  claim @company.has_hushed_only(old @company, name)
  claim @company.has_listener(name) == match request {
    :hush => false
    :listen => true
    else => (old @company).has_listener(name)
  }

  // A seated singer can always clear their part, or write rests, gaps and the key's pitches that
  // fit.
  claim match request {
    :clear => succeeds == @company.is_seated(name)
    :write(first, marks) if every mark in marks { mark is not :sung(_, _) } => succeeds
      == (@company.is_seated(name)
        and first + marks.size <= @song.draft.size
        and every mark in marks { not notation.is_out_of_key(mark, @song.draft_key) })
    else => true
  }

  // They can always move it by an octave too, so long as people's notes would stay on the scale.
  claim if request is :shift_part(shift) {
    succeeds == any section: Section {
      @company.has_seated(name, section) and (old @song).can_move(:by_octave(section, shift))
    }
  }

  // The leader can always change the length, and nobody else can.
  claim if request is :resize(_) { succeeds == (old @rota.leader() == name) }

  // The same goes for the key, so long as people's notes would stay on the scale.
  claim if request is :change_key(key) {
    succeeds == (old @rota.leader() == name and (old @song).can_move(:to_key(key)))
  }

  match request {
    :help => @outboxes.tell(edit tx, name, commands.help)
    :who => @outboxes.tell(edit tx, name, display.seating(@company, @rota.leader()))
    :show => @outboxes.tell(edit tx, name, display.verse_score(@song.verse))
    :show_verse(number) => @outboxes.tell(edit tx, name, display.verse_score(@verse(number)))
    :show_next => {
      heading = "The next verse, so far, in {@song.draft_key.name()}"
      @outboxes.tell(edit tx, name, display.full_score(heading, @song.draft, @song.draft_key))
    }
    :hush => {
      @company.set_listening(name, false)
      @outboxes.tell(edit tx, name, "The singing goes on without you. Type listen to hear it.")
    }
    :listen => {
      @company.set_listening(name, true)
      @outboxes.tell(edit tx, name, display.column_names(@song.verse))
    }
    :join(section) => {
      @company.set_seat(name, section)
      @outboxes.tell_everyone(edit tx, "* {name} joins the {section.name} section.")
      change_rota(edit @rota, edit @outboxes, edit tx, turns => turns.enter(name))
    }
    :leave => {
      section = @company.seat_of(name)
      @company.set_seat(name, none)
      @outboxes.tell_everyone(edit tx, "* {name} leaves the {section.name} section.")
      change_rota(edit @rota, edit @outboxes, edit tx, turns => turns.withdraw(name))
    }
    :write(first, marks) => @write(edit tx, name, first, marks)
    :clear => {
      section = @company.seat_of(name)
      @song.clear(section)
      @outboxes.tell_everyone(edit tx, "* {name} clears the {section.name} for the next verse.")
    }
    :shift_part(shift) => {
      section = @company.seat_of(name)
      gaps_before = @song.gaps_in(section)
      @song.move_notes(:by_octave(section, shift))
      part = "the next verse's {section.name}"
      loss = display.new_gaps_text(@song.gaps_in(section) - gaps_before)
      @outboxes.tell_everyone(edit tx, "* {name} moves {part} {shift.name} an octave.{loss}")
    }
    :prefer(quality, liking) => {
      @company.prefer(name, quality, liking)
      outcome = display.taste_text(@company.taste())
      @outboxes.tell_everyone(edit tx, "* {name} prefers {quality.name} {liking}. {outcome}")
    }
    :resize(beats) => {
      @check_leader(name)
      @song.resize(beats)
      @outboxes.tell_everyone(edit tx, "* {name} calls for {beats} beats in the next verse.")
    }
    :change_key(key) => {
      @check_leader(name)
      @song.move_notes(:to_key(key))
      @outboxes.tell_everyone(edit tx, "* {name} pitches the next verse in {key.name()}.")
    }
  }
}

fn Room.write(edit self, edit tx: Tx, name: Name, first: Size, marks: [Mark]) {
  claim if succeeds {
    any section: Section {
      @company.has_seated(name, section) and @song.has_rewritten(old @song, section, first, marks)
    }
  } else {
    @song == old @song
  }

  section = @company.seat_of(name)

  // The first syllable is placed by the note that it replaces, if there is one.
  syllable_at = first + (marks.find_where(mark => mark is :sung(_, _)) else 0)
  start = @song.drafted_pitch(section, syllable_at) else section.middle()
  notes = notation.resolve(marks, start, @song.draft_key)
  @song.write(section, first, notes)
  place = "the next verse's {section.name}, from beat {first + 1}"
  shown = display.notes_text(notes, @song.draft_key)
  @outboxes.tell_everyone(edit tx, "* {name} writes {place}: {shown}")
}
