// The commands that edit the draft. Each method returns its announcement, for the caller to make in
// the same change. Above each is its promise: when it's accepted, and what it then does.
part of room

// A refusal leaves the room as it was, since the change that it's in is dropped.
pub fn Room.edit_draft(edit self, name: Name, change: Edit) -> Text {
  claim match change {
    :write(first, marks) => @keeps_write_promise(old self, name, first, marks, succeeds)
    :clear => @keeps_clear_promise(old self, name, succeeds)
    :change_octave(shift) => @keeps_octave_promise(old self, name, shift, succeeds)
    :change_key(key) => @keeps_key_promise(old self, name, key, succeeds)
    :resize(beats) => @keeps_resize_promise(old self, name, beats, succeeds)
  }

  claim if fails { @song == old @song }
  claim change is :change_key(_) or @song.draft_key == old @song.draft_key

  match change {
    :write(first, marks) => @write(name, first, marks)
    :clear => @clear(name)
    :change_octave(shift) => @change_octave(name, shift)
    :change_key(key) => @change_key(name, key)
    :resize(beats) => @resize(name, beats)
  }
}

// ## write

// A seated singer can always write rests, gaps and the key's pitches that fit. They land in the
// singer's own section.
spec fn Room.keeps_write_promise(
  self,
  before: Room,
  name: Name,
  first: Int,
  marks: [Mark],
  is_accepted: Bool,
) -> Bool {
  has_syllable = any mark in marks { mark is :sung(_, _) }
  is_allowed = @company.is_seated(name)
    and first + marks.size <= @song.draft.size
    and every mark in marks { not notation.is_out_of_key(mark, @song.draft_key) }
  is_done = any section: Section {
    @company.has_seated(name, section) and @song.has_rewritten(before.song, section, first, marks)
  }

  (has_syllable or is_accepted == is_allowed) and (is_done or not is_accepted)
}

fn Room.write(edit self, name: Name, first: Size, marks: [Mark]) -> Text {
  claim @keeps_write_promise(old self, name, first, marks, succeeds)

  section = @company.seat_of(name)

  // The first syllable is placed by the note that it replaces, if there is one.
  syllable_at = first + (marks.find_where(mark => mark is :sung(_, _)) else 0)
  start = @song.drafted_pitch(section, syllable_at) else section.middle()
  notes = notation.resolve(marks, start, @song.draft_key)
  @song.write(section, first, notes)
  shown = display.notes_text(notes, @song.draft_key)
  "* {name} writes the next verse's {section.name}, from beat {first + 1}: {shown}"
}

// ## clear

// A seated singer can always clear their own part, and nobody else can.
spec fn Room.keeps_clear_promise(self, before: Room, name: Name, is_accepted: Bool) -> Bool {
  is_done = any section: Section {
    @company.has_seated(name, section) and @song.has_cleared(before.song, section)
  }

  is_accepted == @company.is_seated(name) and (is_done or not is_accepted)
}

fn Room.clear(edit self, name: Name) -> Text {
  claim @keeps_clear_promise(old self, name, succeeds)

  section = @company.seat_of(name)
  @song.clear(section)
  "* {name} clears the {section.name} for the next verse."
}

// ## octave

// A seated singer can always move their own part, so long as people's notes would stay on the
// scale, and nobody else can.
spec fn Room.keeps_octave_promise(
  self,
  before: Room,
  name: Name,
  shift: Shift,
  is_accepted: Bool,
) -> Bool {
  is_allowed = any section: Section {
    @company.has_seated(name, section) and before.song.can_move(:by_octave(section, shift))
  }

  is_done = any section: Section {
    @company.has_seated(name, section) and @song.has_moved(before.song, :by_octave(section, shift))
  }

  is_accepted == is_allowed and (is_done or not is_accepted)
}

fn Room.change_octave(edit self, name: Name, shift: Shift) -> Text {
  claim @keeps_octave_promise(old self, name, shift, succeeds)

  section = @company.seat_of(name)
  gaps_before = @song.gaps_in(section)
  @song.move_notes(:by_octave(section, shift))
  loss = display.new_gaps_text(@song.gaps_in(section) - gaps_before)
  "* {name} moves the next verse's {section.name} {shift.name} an octave.{loss}"
}

// ## key

// The leader can always change the key, so long as people's notes would stay on the scale, and
// nobody else can.
spec fn Room.keeps_key_promise(
  self,
  before: Room,
  name: Name,
  key: Key,
  is_accepted: Bool,
) -> Bool {
  is_allowed = before.rota.leader() == name and before.song.can_move(:to_key(key))
  is_done = @song.has_moved(before.song, :to_key(key))
  is_accepted == is_allowed and (is_done or not is_accepted)
}

fn Room.change_key(edit self, name: Name, key: Key) -> Text {
  claim @keeps_key_promise(old self, name, key, succeeds)

  @check_leader(name)
  @song.move_notes(:to_key(key))
  "* {name} pitches the next verse in {key.name()}."
}

// ## beats

// The leader can always change the length, and nobody else can. It loses nobody's notes.
spec fn Room.keeps_resize_promise(
  self,
  before: Room,
  name: Name,
  beats: Int,
  is_accepted: Bool,
) -> Bool {
  is_done = @song.draft.size == beats
    and @song.has_same_writing(before.song)
    and @song.is_called == before.song.is_called
  is_accepted == (before.rota.leader() == name) and (is_done or not is_accepted)
}

fn Room.resize(edit self, name: Name, beats: song.Length) -> Text {
  claim @keeps_resize_promise(old self, name, beats, succeeds)

  @check_leader(name)
  @song.resize(beats)
  "* {name} calls for {beats} beats in the next verse."
}
