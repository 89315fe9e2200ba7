// Moving notes up or down: the whole draft to another key, or one part by an octave.
part of song

pub type Move = to_key(Key) | by_octave(Section, Shift)

// This includes the beats that are cut off.
pub fn Song.move_notes(edit self, move: Move) {
  claim @verse == old @verse and @beat == old @beat
  claim succeeds == (old self).can_move(move)
  claim if succeeds { @has_moved(old self, move) } else { self == old self }

  draft = move_beats(@draft, move, @draft_key)
  @cut_beats = move_beats(@cut_beats, move, @draft_key)
  @draft = draft
  if move is :to_key(key) { @draft_key = key }
}

fn move_beats(sketches: [Sketch], move: Move, from: Key) -> List<Sketch> {
  claim if succeeds { are_beats_moved(sketches, result, move, from) }

  (letters, key) = match move {
    :to_key(to) => (to.signature.height - from.signature.height, to)
    :by_octave(_, shift) => (shift.letters, from)
  }

  sketches.map(sketch => score.parts_by(section => {
    note = try sketch.at(section)
    if move is :by_octave(part, _) and part != section { return note }
    move_note(note, section, letters, key)
  }))
}

// Returns none, which is a gap, for a stand-in's note that would leave its range.
fn move_note(note: Note, section: Section, letters: Int, key: Key) -> Note? {
  match note {
    :written(sung) => Note.written(Pitch.of(sung + letters) else fail Refusal.off_the_scale)
    :supplied(sung) => {
      moved = try Pitch.of(sung + letters)
      if section.has_in_range(key.tone(moved)) { Note.supplied(moved) } else { none }
    }
    :rest => note
  }
}

// ## Terms for claims

spec fn Move.affects(self, section: Section) -> Bool {
  match self {
    :to_key(_) => true
    :by_octave(part, _) => part == section
  }
}

spec fn Move.key_after(self, from: Key) -> Key {
  match self {
    :to_key(to) => to
    :by_octave(_, _) => from
  }
}

// Where the move takes a pitch, which may be off the scale.
spec fn Move.target(self, sung: Pitch, from: Key) -> Int {
  match self {
    :to_key(to) => sung + to.signature.height - from.signature.height
    :by_octave(_, :up) => sung + 7
    :by_octave(_, :down) => sung - 7
  }
}

// After the move, every note that a person wrote would still be from C0 to B8.
pub spec fn Song.can_move(self, move: Move) -> Bool {
  every sketch in @draft + @cut_beats {
    every section: Section {
      if move.affects(section) and sketch.at(section) is some(:written(sung)) {
        0 <= move.target(sung, @draft_key) <= pitch.highest
      }
    }
  }
}

// Every note that the move affects, even one that's cut off, has moved on its own beat, and the
// rest of the draft is as it was.
pub spec fn Song.has_moved(self, before: Song, move: Move) -> Bool {
  are_beats_moved(before.draft, @draft, move, before.draft_key)
    and are_beats_moved(before.cut_beats, @cut_beats, move, before.draft_key)
    and @draft_key == move.key_after(before.draft_key)
    and @is_called == before.is_called
}

spec fn are_beats_moved(was: [Sketch], now: [Sketch], move: Move, from: Key) -> Bool {
  now.size == was.size and every beat in 0..now.size {
    every section: Section {
      if move.affects(section) {
        is_note_moved(was[beat].at(section), now[beat].at(section), section, move, from)
      } else {
        now[beat].at(section) == was[beat].at(section)
      }
    }
  }
}

spec fn is_note_moved(was: Note?, now: Note?, section: Section, move: Move, from: Key) -> Bool {
  match was {
    some(:written(sung)) => now is some(:written(moved)) and is_pitch_moved(sung, moved, move, from)
    some(:supplied(sung))
      if Pitch.of(move.target(sung, from)) is some(moved)
        and section.has_in_range(move.key_after(from).tone(moved)) =>
          now == Note.supplied(moved) and is_pitch_moved(sung, moved, move, from)
    some(:supplied(_)) | none => now is none
    some(:rest) => now == Note.rest
  }
}

// It keeps its syllable, and an octave sounds twelve semitones away.
spec fn is_pitch_moved(sung: Pitch, moved: Pitch, move: Move, from: Key) -> Bool {
  moved == move.target(sung, from)
    and move.key_after(from).syllable(moved) == from.syllable(sung)
    and match move {
      :to_key(_) => true
      :by_octave(_, :up) => from.tone(moved).sound() == from.tone(sung).sound() + 12
      :by_octave(_, :down) => from.tone(moved).sound() == from.tone(sung).sound() - 12
    }
}

// People's notes are as they were, on the same beats and syllables, apart from the key's height.
spec fn Song.has_same_tune(self, first: Song) -> Bool {
  every beat: Int {
    every section: Section {
      was = first.writing_at(beat, section)
      is_note_moved(was, @writing_at(beat, section), section, :to_key(@draft_key), first.draft_key)
    }
  }
}

// ## Moving back

// However often the key changes, people's notes keep their beats and syllables, and going back to
// the first key gives their pitches back exactly. This is the step from one change to the next.
pub proof fn changes_of_key_keep_the_tune(first: Song, before: Song, after: Song) {
  require before == first or before.has_same_tune(first)
  require after.has_moved(before, :to_key(after.draft_key))
  claim after.has_same_tune(first)
  claim if after.draft_key == first.draft_key { after.has_same_writing(first) }
}

// Nothing stops a part from being moved back.
pub proof fn a_part_can_be_moved_back(
  first: Song,
  moved: Song,
  section: Section,
  there: Shift,
  home: Shift,
) {
  require there != home and moved.has_moved(first, :by_octave(section, there))
  claim moved.can_move(:by_octave(section, home))
}

// Moving a part back gives people's pitches back exactly.
pub proof fn moving_back_restores_the_writing(
  first: Song,
  moved: Song,
  back: Song,
  section: Section,
  there: Shift,
  home: Shift,
) {
  require there != home and moved.has_moved(first, :by_octave(section, there))
  require back.has_moved(moved, :by_octave(section, home))
  claim back.has_same_writing(first)
}
