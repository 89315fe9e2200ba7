// The state that all connections share. The visitors are told of each change before it commits, so
// they all hear of changes in the same order.
part edits

import shared_state { SharedState, Table, Tx }
import ./commands { Edit, Request }
import ./company { Company, Name }
import ./display
import ./keys { Key }
import ./notation { Mark }
import ./outboxes { Outboxes }
import ./pitch { Shift }
import ./refusal { Refusal }
import ./rota { Rota }
import ./score { Section }
import ./song { Song, Verse }
import ./songbook { Page, Title }
import ./stand_ins

const verses_remembered = 1000

// Even at the back of a full room's line, a singer's first turn ends before the verse in which they
// sat down is forgotten.
claim company.max_visitors * rota.verses_per_turn + 1 <= verses_remembered

pub shared port Shared = SharedState<Room>

pub type Room {
  song: Song,
  past_verses: Table<Int, Verse> = Table(),  // by number
  company: Company = Company(),
  rota: Rota = Rota(),
  pub outboxes: Outboxes = Outboxes(),
}
  // The line to lead holds exactly those who are seated.
  claim every name: Name { @rota.line.has(name) == @company.is_seated(name) }

  // Visitors change only in these, whose own claims say that nobody moves or hushes anyone else.
  claim every method except [arrive, depart, answer] { @company == old @company }

  // Nothing that anyone else does puts off a seated singer's turn to lead.
  claim every method { @rota.is_closer_by(old @rota, 0) }

  // The lead moves only in these, whose own claims say that nobody's turn is cut short.
  claim every method except [depart, answer, sing_beat] { @rota == old @rota }

  // Someone who takes over partway through a verse has a whole turn ahead of them.
  claim every method except [sing_beat] {
    @rota.line.is_empty() or @rota.leader() == old @rota.leader() or @rota.verses_led == 0
  }

  // Each verse that's remembered is filed under its own number.
  claim every number: Int {
    if @past_verses.get(number) is some(past) { past.number == number }
  }

  // A verse is remembered as it was sung, until it's forgotten.
  claim every method {
    every number: Int {
      if @past_verses.get(number) is some(past) {
        past == old @song.verse or (old @past_verses).get(number) == past
      }
    }
  }

  // No verse is forgotten early.
  claim every method {
    every number: Int {
      was_known = number == old @song.verse.number or (old @past_verses).has(number)
      if was_known and 1 <= @song.verse.number - number <= verses_remembered {
        @past_verses.has(number)
      }
    }
  }

  // Nothing that anyone does changes the verse that's being sung, or moves it on.
  claim every method except [sing_beat] {
    @song.verse == old @song.verse and @song.beat == old @song.beat
  }

  // Coming, going and the rest leave the whole song alone.
  claim every method except [
    sing_beat,
    call_page,
    edit_draft,
    write,
    clear,
    change_octave,
    change_key,
    resize,
  ] { @song == old @song }

  // What people wrote is changed only by a call or an edit, whose own claims say how.
  claim every method except [call_page, edit_draft, write, clear, change_octave, change_key] {
    @song.has_same_writing(old @song)
  }

  // The key lasts until it's changed.
  claim every method except [call_page, edit_draft, change_key] {
    @song.draft_key == old @song.draft_key
  }

fn Room.visit_tables(edit self, edit visitor: shared_state.Visitor) {
  @past_verses.visit(edit visitor)
  @outboxes.visit(edit visitor)
}

pub fn new() -> SharedState<Room> { shared_state.new(Room { song: Song() }, Room.visit_tables) }

// ## Coming and going

pub fn Room.arrive(edit self, edit tx: Tx, name: Name) {
  // Anyone whose name is free comes in, and starts out listening.
  claim succeeds == every visitor in old @company.visitors { visitor.name != name }
  claim if succeeds {
    @company.visitors.last() is some(visitor) and visitor.name == name and visitor.is_listening
  }

  claim @company.has_moved_only(old @company, name)
  claim @company.has_hushed_only(old @company, name)

  @company.arrive(name)
  @outboxes.tell_everyone(edit tx, "* {name} comes in.")
  @outboxes.open(name)
  @outboxes.tell(
    edit tx,
    name,
    "Welcome, {name}. Notes in CAPITALS are people's, and stand-ins sing the rest.",
  )
  @outboxes.tell(
    edit tx,
    name,
    "Try: join tenor, and then: write 1 sol la fa sol. Type help for more.",
  )
  @outboxes.tell(edit tx, name, "{@verse_heading()}\n{display.column_names(@song.verse)}")
}

pub fn Room.depart(edit self, edit tx: Tx, name: Name) {
  claim @company.has_moved_only(old @company, name)
  claim @company.has_hushed_only(old @company, name)
  claim not @company.is_seated(name)
  claim old @rota.leader() == name or @rota.is_same_turn(old @rota)

  @company.depart(name)
  @outboxes.close(name)
  @outboxes.tell_everyone(edit tx, "* {name} goes home.")
  change_rota(edit @rota, edit @outboxes, edit tx, turns => turns.withdraw(name))
}

// ## Singing

pub fn Room.sing_beat(edit self, edit tx: Tx) {
  // The song moves on by one beat, and a new verse has everything that people wrote for it.
  claim if old @song.is_on_last_beat() {
    @song.beat == 0
      and @song.verse.number == old @song.verse.number + 1
      and @song.verse.key == old @song.draft_key
      and stand_ins.keeps_writing(old @song.draft, @song.verse.chords)
  } else {
    @song.beat == old @song.beat + 1
      and @song.verse == old @song.verse
      and @song.draft == old @song.draft
      and @song.is_called == old @song.is_called
  }

  // Each new verse brings every waiting singer's turn a verse closer.
  claim if old @song.is_on_last_beat() {
    @rota.is_closer_by(old @rota, 1)
  } else {
    @rota == old @rota
  }

  // The leader keeps the lead until three verses have begun under them.
  claim if old @song.is_on_last_beat() and old @rota.leader() is some(leader) {
    if old @rota.verses_led < 3 {
      @rota.leader() == leader and @rota.verses_led == old @rota.verses_led + 1
    } else {
      @rota.verses_led == 1
    }
  }

  // Every listener is sent this same beat, unless they've fallen too far behind to be sent more.
  claim every visitor in @company.visitors {
    if visitor.is_listening {
      @outboxes.has_latest(visitor.name, display.beat_line(@song.verse, @song.beat))
    }
  }

  // The verse that has just ended can still be saved.
  claim if old @song.is_on_last_beat() {
    @past_verses.get(old @song.verse.number) == old @song.verse
  }

  // Stand-ins change nothing in a page that's been called. In a section where someone sits, they
  // change only their own notes that clash with a person's.
  claim every section: Section {
    is_occupied = any visitor in @company.visitors { visitor.seat == section }
    if old @song.is_on_last_beat() and old @song.is_called {
      stand_ins.keeps_notes(
        old @song.draft,
        @song.verse.chords,
        @song.verse.key,
        section,
        :everything,
      )
    } else if old @song.is_on_last_beat() and is_occupied {
      stand_ins.keeps_notes(
        old @song.draft,
        @song.verse.chords,
        @song.verse.key,
        section,
        :unless_clashing,
      )
    }
  }

  if @song.is_on_last_beat() {
    @past_verses.put(@song.verse.number, @song.verse)
    @past_verses.remove(@song.verse.number - verses_remembered)
  }

  @song.advance(@company.occupied(), @company.taste())
  if @song.beat == 0 {
    change_rota(edit @rota, edit @outboxes, edit tx, turns => turns.begin_verse())
    @outboxes.tell_everyone(edit tx, @verse_heading())
    @tell_listeners(edit tx, display.column_names(@song.verse))
  }

  @tell_listeners(edit tx, display.beat_line(@song.verse, @song.beat))
}

fn Room.verse(self, number: Int) -> Verse {
  current = @song.verse.number
  if number == current { return @song.verse }
  @past_verses.get(number)
    else fail Refusal.no_such_verse(max(current - verses_remembered, 1), current)
}

fn Room.verse_heading(self) -> Text {
  led_by = if @rota.leader() is some(leader) { ", led by {leader}" } else { "" }
  verse = @song.verse
  "~ Verse {verse.number}, {verse.chords.size} beats in {verse.key.name()}{led_by}"
}

fn Room.tell_listeners(edit self, edit tx: Tx, message: Str) {
  claim every visitor in @company.visitors {
    if visitor.is_listening { @outboxes.has_told(old @outboxes, visitor.name, message) }
  }

  for done, visitor in @company.visitors {
    invariant every index, each in @company.visitors {
      if index < done and each.is_listening {
        @outboxes.has_told(old @outboxes, each.name, message)
      } else {
        @outboxes.of(each.name) == (old @outboxes).of(each.name)
      }
    }

    if visitor.is_listening { @outboxes.tell(edit tx, visitor.name, message) }
  }
}

// ## Leading

fn Room.check_leader(self, name: Name) {
  if @rota.leader() != name { fail Refusal.not_leader }
}

// Returns the page that the leader wants to add to the songbook.
pub fn Room.page_to_save(self, name: Name, number: Int, title: Title) -> Page {
  claim if succeeds { @rota.leader() == name and result.saved_by == name }

  // The leader can save any verse that's remembered, and the page is the one that they asked for.
  spec asked = if number == @song.verse.number {
    some(@song.verse)
  } else {
    @past_verses.get(number)
  }

  claim succeeds == (@rota.leader() == name and asked is not none)
  claim if succeeds {
    asked is some(verse)
      and verse.number == number
      and result.chords == verse.chords
      and result.key == verse.key
      and result.title == title
  }

  @check_leader(name)
  sung = @verse(number)
  Page { title, saved_by: name, chords: sung.chords, key: sung.key }
}

// Returns its announcement, as an edit does.
pub fn Room.call_page(edit self, name: Name, number: Int, page: Page) -> Text {
  // The leader can always call a page, and nobody else can.
  claim succeeds == (old @rota.leader() == name)
  claim if succeeds {
    song.is_draft_of(@song.draft, page.chords)
      and @song.draft_key == page.key
      and @song.cut_beats.is_empty()
      and @song.is_called
  } else {
    @song == old @song
  }

  @check_leader(name)
  @song.call(page.chords, page.key)
  "* {name} calls page {number}, \"{page.title}\", for the next verse."
}

// Announces the new leader, if the change brings one.
fn change_rota(edit turns: Rota, edit outgoing: Outboxes, edit tx: Tx, change: fn(edit Rota)) {
  last_leader = turns.leader()
  change(edit turns)
  if turns.leader() is some(leader) and last_leader != leader {
    outgoing.tell_everyone(edit tx, "* {leader} steps into the square to lead.")
  }
}

// ## Requests

// A refusal leaves the room as it was, since the change that it's in is dropped.
pub fn Room.answer(edit self, edit tx: Tx, name: Name, request: Request) {
  // Anyone can take a seat or give it up, and nobody can be moved by someone else.
  claim @company.has_moved_only(old @company, name)
  claim match request {
    :join(section) => succeeds and @company.has_seated(name, section)
    :leave => not @company.is_seated(name)
    else => @rota == old @rota
  }

  // Only the leader can end their turn early, by standing aside.
  claim (request is :leave and old @rota.leader() == name) or @rota.is_same_turn(old @rota)

  // Each visitor alone decides whether they hear the beats.
  claim @company.has_hushed_only(old @company, name)
  claim @company.has_listener(name) == match request {
    :hush => false
    :listen => true
    else => (old @company).has_listener(name)
  }

  match request {
    :help => @outboxes.tell(edit tx, name, commands.help)
    :who => @outboxes.tell(edit tx, name, display.seating(@company, @rota.leader()))
    :show => @outboxes.tell(edit tx, name, display.verse_score(@song.verse))
    :show_verse(number) => @outboxes.tell(edit tx, name, display.verse_score(@verse(number)))
    :show_next => {
      heading = "The next verse, so far, in {@song.draft_key.name()}"
      @outboxes.tell(edit tx, name, display.full_score(heading, @song.draft, @song.draft_key))
    }
    :hush => {
      @company.set_listening(name, false)
      @outboxes.tell(edit tx, name, "The singing goes on without you. Type listen to hear it.")
    }
    :listen => {
      @company.set_listening(name, true)
      @outboxes.tell(edit tx, name, display.column_names(@song.verse))
    }
    :join(section) => {
      @company.set_seat(name, section)
      @outboxes.tell_everyone(edit tx, "* {name} joins the {section.name} section.")
      change_rota(edit @rota, edit @outboxes, edit tx, turns => turns.enter(name))
    }
    :leave => {
      section = @company.seat_of(name)
      @company.set_seat(name, none)
      @outboxes.tell_everyone(edit tx, "* {name} leaves the {section.name} section.")
      change_rota(edit @rota, edit @outboxes, edit tx, turns => turns.withdraw(name))
    }
    :prefer(quality, liking) => {
      @company.prefer(name, quality, liking)
      outcome = display.taste_text(@company.taste())
      @outboxes.tell_everyone(edit tx, "* {name} prefers {quality.name} {liking}. {outcome}")
    }
  }
}
