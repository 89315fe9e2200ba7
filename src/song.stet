// The song as it circles: the verse that's being sung, and the draft of the next one. Edits go into
// the draft, and only the turn of a verse makes music of it.
import ./keys { Key }
import ./pitch { Pitch, Shift }
import ./refusal { Refusal }
import ./score { Chord, Note, Parts, Section, Sketch }
import ./stand_ins { Keeping }
import ./taste { Taste }

pub const min_beats = 4
pub const max_beats = 64

pub type Length = Int where min_beats <= it <= max_beats

pub data Verse { number: Int, key: Key, chords: List<Chord> }

pub type Song {
  pub readonly verse: Verse,
  pub readonly beat: Int = 0,  // the one that's sounding, counted from 0
  pub readonly draft_key: Key,
  pub readonly draft: List<Sketch>,
  pub readonly cut_beats: List<Sketch> = [],  // these come back if the draft is lengthened again
  pub readonly is_called: Bool = false,  // whether the draft is a saved page that's yet to be sung
}
  claim 0 <= @beat < @verse.chords.size and @draft.size > 0
  claim stand_ins.is_within_ranges(@verse.chords, @verse.key)

  // Nothing changes a verse until its last beat has been sung.
  claim every method {
    @verse == old @verse or (old @is_on_last_beat() and @beat == 0)
  }

  // Only a write, a clear, a call, a new key or a new octave changes what people wrote.
  claim every method except [write, clear, call, change_key, shift_part] {
    @has_same_writing(old self)
  }

  // The key lasts until it's changed.
  claim every method except [call, change_key] { @draft_key == old @draft_key }

  // A page that's been called stays called until a verse begins.
  claim every method except [advance] {
    if old @is_called { @is_called }
  }

// The note or rest that a person has on this beat, whether it's in the draft or has been cut off.
pub spec fn Song.writing_at(self, beat: Int, section: Section) -> Note? {
  sketches = @draft + @cut_beats
  if not (0 <= beat < sketches.size) { return none }
  match sketches[beat].at(section) {
    some(:written(_)) | some(:rest) => sketches[beat].at(section)
    some(:supplied(_)) | none => none
  }
}

// Nothing that people wrote has been added, changed or lost.
pub spec fn Song.has_same_writing(self, before: Song) -> Bool {
  every beat: Int {
    every section: Section {
      @writing_at(beat, section) == before.writing_at(beat, section)
    }
  }
}

// The section has no note on any beat, even one that's cut off, and all else is as it was.
pub spec fn Song.has_cleared(self, before: Song, section: Section) -> Bool {
  now = @draft + @cut_beats
  was = before.draft + before.cut_beats
  @draft.size == before.draft.size
    and now.size == was.size
    and @is_called == before.is_called
    and every beat in 0..now.size {
      every part: Section {
        now[beat].at(part) == if part == section { none } else { was[beat].at(part) }
      }
    }
}

// Every note, even one that's cut off, has moved from the old key to the new on its own beat.
pub spec fn Song.is_transposed(self, before: Song) -> Bool {
  are_moved(before.draft, @draft, before.draft_key, @draft_key)
    and are_moved(before.cut_beats, @cut_beats, before.draft_key, @draft_key)
    and @is_called == before.is_called
}

spec fn are_moved(was: [Sketch], now: [Sketch], from: Key, to: Key) -> Bool {
  now.size == was.size and every beat in 0..now.size {
    every section: Section {
      is_moved(was[beat].at(section), now[beat].at(section), section, from, to)
    }
  }
}

spec fn is_moved(was: Note?, now: Note?, section: Section, from: Key, to: Key) -> Bool {
  letters = to.signature.height - from.signature.height
  match was {
    some(:written(sung)) => now is some(:written(moved))
      and moved == sung + letters
      and to.syllable(moved) == from.syllable(sung)
    some(:supplied(sung))
      if Pitch.of(sung + letters) is some(moved) and section.has_in_range(to.tone(moved)) =>
        now == Note.supplied(moved) and to.syllable(moved) == from.syllable(sung)
    some(:supplied(_)) | none => now is none
    some(:rest) => now == Note.rest
  }
}

// People's notes are as they were, on the same beats and syllables, apart from the key's height.
spec fn Song.has_same_tune(self, first: Song) -> Bool {
  every beat: Int {
    every section: Section {
      was = first.writing_at(beat, section)
      is_moved(was, @writing_at(beat, section), section, first.draft_key, @draft_key)
    }
  }
}

// However often the key changes, people's notes keep their beats and syllables, and going back to
// the first key gives their pitches back exactly. This is the step from one change to the next.
pub proof fn changes_of_key_keep_the_tune(first: Song, before: Song, after: Song) {
  require before == first or before.has_same_tune(first)
  require after.is_transposed(before)
  claim after.has_same_tune(first)
  claim if after.draft_key == first.draft_key { after.has_same_writing(first) }
}

// In that key, every note that a person wrote would still be from C0 to B8.
pub spec fn Song.fits_in(self, key: Key) -> Bool {
  letters = key.signature.height - @draft_key.signature.height
  every sketch in @draft + @cut_beats {
    every section: Section {
      if sketch.at(section) is some(:written(sung)) { 0 <= sung + letters <= pitch.highest }
    }
  }
}

// Every note of the section, even one that's cut off, has moved by an octave on its own beat, and
// all else is as it was.
pub spec fn Song.is_shifted(self, before: Song, section: Section, shift: Shift) -> Bool {
  are_shifted(before.draft, @draft, section, shift, @draft_key)
    and are_shifted(before.cut_beats, @cut_beats, section, shift, @draft_key)
    and @draft_key == before.draft_key
    and @is_called == before.is_called
}

spec fn are_shifted(
  was: [Sketch],
  now: [Sketch],
  section: Section,
  shift: Shift,
  key: Key,
) -> Bool {
  now.size == was.size and every beat in 0..now.size {
    every part: Section {
      if part == section {
        is_note_shifted(was[beat].at(part), now[beat].at(part), section, shift, key)
      } else {
        now[beat].at(part) == was[beat].at(part)
      }
    }
  }
}

spec fn is_note_shifted(was: Note?, now: Note?, section: Section, shift: Shift, key: Key) -> Bool {
  match was {
    some(:written(sung)) => now is some(:written(moved)) and is_octave(sung, moved, shift, key)
    some(:supplied(sung))
      if Pitch.of(octave_from(sung, shift)) is some(moved)
        and section.has_in_range(key.tone(moved)) =>
          now == Note.supplied(moved) and is_octave(sung, moved, shift, key)
    some(:supplied(_)) | none => now is none
    some(:rest) => now == Note.rest
  }
}

spec fn octave_from(sung: Pitch, shift: Shift) -> Int {
  if shift is :up { sung + 7 } else { sung - 7 }
}

// It's the same letter and syllable, and it sounds twelve semitones away.
spec fn is_octave(sung: Pitch, moved: Pitch, shift: Shift, key: Key) -> Bool {
  moved == octave_from(sung, shift)
    and key.syllable(moved) == key.syllable(sung)
    and key.tone(moved).sound() - key.tone(sung).sound() == if shift is :up { 12 } else { -12 }
}

// Moving a part back gives people's pitches back exactly.
pub proof fn moving_back_restores_the_writing(
  first: Song,
  moved: Song,
  back: Song,
  section: Section,
  there: Shift,
  home: Shift,
) {
  require there != home
  require moved.is_shifted(first, section, there) and back.is_shifted(moved, section, home)
  claim back.has_same_writing(first)
}

// Nothing stops a part from being moved back.
pub proof fn a_part_can_be_moved_back(
  first: Song,
  moved: Song,
  section: Section,
  there: Shift,
  home: Shift,
) {
  require there != home and moved.is_shifted(first, section, there)
  claim moved.can_shift(section, home)
}

// An octave away, every note that a person wrote in the section would still be from C0 to B8.
pub spec fn Song.can_shift(self, section: Section, shift: Shift) -> Bool {
  every sketch in @draft + @cut_beats {
    if sketch.at(section) is some(:written(sung)) { 0 <= octave_from(sung, shift) <= pitch.highest }
  }
}

// The draft has exactly the notes of `chords`, with no gaps.
pub spec fn is_draft_of(draft: [Sketch], chords: [Chord]) -> Bool {
  draft.size == chords.size and every beat in 0..draft.size {
    every section: Section { draft[beat].at(section) == chords[beat].at(section) }
  }
}

pub fn Song.new() -> Song {
  draft = score.opening_tune()
  if draft.is_empty() { panic("the opening tune has notes") }
  key = keys.c_major
  chords = stand_ins.harmonize(draft, key, stand_ins.keeping_nothing, taste.customary, 1)
  Song {
    verse: Verse { number: 1, key, chords },
    draft_key: key,
    draft: chords.map(score.sketch_of),
  }
}

pub fn Song.is_on_last_beat(self) -> Bool {
  claim result == (@beat + 1 == @verse.chords.size)

  @beat == @verse.chords.size - 1
}

pub fn Song.drafted_pitch(self, section: Section, beat: Int) -> Pitch? {
  (try (try @draft.get(beat)).at(section)).pitch()
}

// This counts beats that are cut off too.
pub fn Song.gaps_in(self, section: Section) -> Int {
  (@draft + @cut_beats).count(sketch => sketch.at(section) is none)
}

// Puts notes in one section of the draft, from beat `first` on. A none leaves a gap for the
// stand-in.
pub fn Song.write(edit self, section: Section, first: Size, notes: [Note?]) {
  claim @verse == old @verse and @beat == old @beat and @draft.size == old @draft.size
  claim @cut_beats == old @cut_beats and @is_called == old @is_called
  claim succeeds == (first + notes.size <= @draft.size)

  // The notes land where they were aimed, and nothing else moves.
  claim every beat in 0..@draft.size {
    every part: Section {
      is_aimed_at = succeeds and part == section and first <= beat < first + notes.size
      @draft[beat].at(part)
        == if is_aimed_at { notes[beat - first] } else { (old @draft)[beat].at(part) }
    }
  }

  if first + notes.size > @draft.size { fail Refusal.past_the_end(@draft.size) }
  for offset, note in notes {
    invariant every beat in 0..@draft.size {
      every part: Section {
        is_done = part == section and first <= beat < first + offset
        @draft[beat].at(part)
          == if is_done { notes[beat - first] } else { (old @draft)[beat].at(part) }
      }
    }

    @draft[first + offset].at(section) = note
  }
}

// Leaves every beat of one section to the stand-in, including those that are cut off.
pub fn Song.clear(edit self, section: Section) {
  claim @verse == old @verse and @beat == old @beat
  claim @has_cleared(old self, section)

  for edit sketch in @draft { sketch.at(section) = none }
  for edit sketch in @cut_beats { sketch.at(section) = none }
}

pub fn Song.resize(edit self, beats: Length) {
  claim @verse == old @verse and @beat == old @beat and @draft.size == beats
  claim @is_called == old @is_called

  // Nobody's notes are lost.
  spec before = old @draft + old @cut_beats
  claim (@draft + @cut_beats)[..before.size] == before

  // Any beats beyond those are left to the stand-ins.
  claim every sketch in (@draft + @cut_beats)[before.size..] { sketch == score.blank }

  @draft.extend(@cut_beats)
  @draft.grow_to(beats, score.blank)
  @cut_beats = @draft.split_off(beats)
}

// Moves the whole draft to another key, including the beats that are cut off.
pub fn Song.change_key(edit self, key: Key) {
  claim @verse == old @verse and @beat == old @beat
  claim succeeds == (old self).fits_in(key)
  claim if succeeds { @draft_key == key and @is_transposed(old self) } else { self == old self }

  draft = transpose(@draft, @draft_key, key)
  @cut_beats = transpose(@cut_beats, @draft_key, key)
  @draft = draft
  @draft_key = key
}

fn transpose(sketches: [Sketch], from: Key, to: Key) -> List<Sketch> {
  letters = to.signature.height - from.signature.height
  sketches.map(
    sketch => score.parts_by(section => move_note(try sketch.at(section), section, letters, to))
  )
}

// Moves one section of the draft by an octave, including the beats that are cut off.
pub fn Song.shift_part(edit self, section: Section, shift: Shift) {
  claim @verse == old @verse and @beat == old @beat
  claim succeeds == (old self).can_shift(section, shift)
  claim if succeeds { @is_shifted(old self, section, shift) } else { self == old self }

  draft = shifted(@draft, section, shift, @draft_key)
  @cut_beats = shifted(@cut_beats, section, shift, @draft_key)
  @draft = draft
}

fn shifted(sketches: [Sketch], section: Section, shift: Shift, key: Key) -> List<Sketch> {
  claim if succeeds { are_shifted(sketches, result, section, shift, key) }

  sketches.map(sketch => score.parts_by(part => {
    note = try sketch.at(part)
    if part == section { move_note(note, section, shift.letters, key) } else { note }
  }))
}

// Returns none, which is a gap, for a stand-in's note that would leave its range.
fn move_note(note: Note, section: Section, letters: Int, key: Key) -> Note? {
  match note {
    :written(sung) => Note.written(Pitch.of(sung + letters) else fail Refusal.off_the_scale)
    :supplied(sung) => {
      moved = try Pitch.of(sung + letters)
      if section.has_in_range(key.tone(moved)) { Note.supplied(moved) } else { none }
    }
    :rest => note
  }
}

// Replaces the draft with a saved verse. The stand-ins sing it once as it was saved, and after that
// they're free again.
pub fn Song.call(edit self, chords: [Chord], key: Key) {
  require not chords.is_empty()
  claim @verse == old @verse and @beat == old @beat

  // The draft is the page, and nothing is left of the tune before it.
  claim is_draft_of(@draft, chords) and @draft_key == key and @cut_beats.is_empty() and @is_called

  @draft = chords.map(score.sketch_of)
  @draft_key = key
  @cut_beats = []
  @is_called = true
}

// Moves on by a beat. After the last, the stand-ins complete the draft, and it becomes the verse.
pub fn Song.advance(edit self, occupied: Parts<Bool>, liked: Taste) {
  // The next verse has all that people wrote, and it stays in the draft for the verses after that.
  claim if old @is_on_last_beat() {
    @beat == 0
      and @verse.number == old @verse.number + 1
      and @verse.key == old @draft_key
      and stand_ins.keeps_writing(old @draft, @verse.chords)
      and stand_ins.keeps_writing(@draft, @verse.chords)
  } else {
    @beat == old @beat + 1 and @verse == old @verse and @draft == old @draft
  }

  claim @cut_beats == old @cut_beats
  claim @is_called == (old @is_called and not old @is_on_last_beat())
  claim if old @is_on_last_beat() { is_draft_of(@draft, @verse.chords) }

  // Stand-ins change nothing in a page that's been called, and in an occupied section only their
  // own notes that clash with a person's.
  spec promised = score.parts_by(section => {
    if old @is_called { return Keeping.everything }
    if occupied.at(section) { Keeping.unless_clashing } else { Keeping.nothing }
  })

  claim every section: Section {
    if old @is_on_last_beat() {
      stand_ins.keeps_notes(old @draft, @verse.chords, @verse.key, section, promised.at(section))
    }
  }

  claim if old @is_on_last_beat() {
    stand_ins.ends_at_home(old @draft, @verse.chords, @verse.key, promised)
  }

  if not @is_on_last_beat() {
    @beat += 1
    return
  }

  number = @verse.number + 1
  keeping = score.parts_by(section => keeping_for(@is_called, occupied.at(section)))
  chords = stand_ins.harmonize(@draft, @draft_key, keeping, liked, seed: number)
  @draft = chords.map(score.sketch_of)
  @verse = Verse { number, key: @draft_key, chords }
  @beat = 0
  @is_called = false
}

// A page that's been called is sung as it was saved, and a seated singer keeps the line they know.
table keeping_for(is_called: Bool, is_occupied: Bool) -> Keeping {
  true  | _     => :everything
  false | true  => :unless_clashing
  false | false => :nothing
}
