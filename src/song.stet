// The song as it circles: the verse that's being sung, and the draft of the next one. Edits go into
// the draft, and only the turn of a verse makes music of it.
part moves

import ./keys { Key }
import ./notation { Mark }
import ./pitch { Pitch, Shift }
import ./refusal { Refusal }
import ./score { Chord, Note, Parts, Section, Sketch }
import ./stand_ins { Keeping }
import ./taste { Taste }

pub const min_beats = 4
pub const max_beats = 64

pub type Length = Int where min_beats <= it <= max_beats

pub data Verse { number: Int, key: Key, chords: List<Chord> }

pub type Song {
  pub readonly verse: Verse,
  pub readonly beat: Int = 0,  // the one that's sounding, counted from 0
  pub readonly draft_key: Key,
  pub readonly draft: List<Sketch>,
  pub readonly cut_beats: List<Sketch> = [],  // these come back if the draft is lengthened again
  pub readonly is_called: Bool = false,  // whether the draft is a saved page that's yet to be sung
}
  claim 0 <= @beat < @verse.chords.size and @draft.size > 0
  claim stand_ins.is_within_ranges(@verse.chords, @verse.key)

  // Nothing changes a verse until its last beat has been sung.
  claim every method {
    @verse == old @verse or (old @is_on_last_beat() and @beat == 0)
  }

  // Only a write, a clear, a call or a move changes what people wrote.
  claim every method except [write, clear, call, move_notes] { @has_same_writing(old self) }

  // The key lasts until it's changed.
  claim every method except [call, move_notes] { @draft_key == old @draft_key }

  // A page that's been called stays called until a verse begins.
  claim every method except [advance] {
    if old @is_called { @is_called }
  }

pub fn Song.new() -> Song {
  draft = score.opening_tune()
  if draft.is_empty() { panic("the opening tune has notes") }
  key = keys.c_major
  chords = stand_ins.harmonize(draft, key, stand_ins.keeping_nothing, taste.customary, 1)
  Song {
    verse: Verse { number: 1, key, chords },
    draft_key: key,
    draft: chords.map(score.sketch_of),
  }
}

pub fn Song.is_on_last_beat(self) -> Bool {
  claim result == (@beat + 1 == @verse.chords.size)

  @beat == @verse.chords.size - 1
}

pub fn Song.drafted_pitch(self, section: Section, beat: Int) -> Pitch? {
  (try (try @draft.get(beat)).at(section)).pitch()
}

// This counts beats that are cut off too.
pub fn Song.gaps_in(self, section: Section) -> Int {
  (@draft + @cut_beats).count(sketch => sketch.at(section) is none)
}

// Puts notes in one section of the draft, from beat `first` on. A none leaves a gap for the
// stand-in.
pub fn Song.write(edit self, section: Section, first: Size, notes: [Note?]) {
  claim @verse == old @verse and @beat == old @beat and @draft.size == old @draft.size
  claim @cut_beats == old @cut_beats and @is_called == old @is_called
  claim succeeds == (first + notes.size <= @draft.size)

  // The notes land where they were aimed, and nothing else moves.
  claim every beat in 0..@draft.size {
    every part: Section {
      is_aimed_at = succeeds and part == section and first <= beat < first + notes.size
      @draft[beat].at(part)
        == if is_aimed_at { notes[beat - first] } else { (old @draft)[beat].at(part) }
    }
  }

  if first + notes.size > @draft.size { fail Refusal.past_the_end(@draft.size) }
  for offset, note in notes {
    invariant every beat in 0..@draft.size {
      every part: Section {
        is_done = part == section and first <= beat < first + offset
        @draft[beat].at(part)
          == if is_done { notes[beat - first] } else { (old @draft)[beat].at(part) }
      }
    }

    @draft[first + offset].at(section) = note
  }
}

// Leaves every beat of one section to the stand-in, including those that are cut off.
pub fn Song.clear(edit self, section: Section) {
  claim @verse == old @verse and @beat == old @beat
  claim @has_cleared(old self, section)

  for edit sketch in @draft { sketch.at(section) = none }
  for edit sketch in @cut_beats { sketch.at(section) = none }
}

pub fn Song.resize(edit self, beats: Length) {
  claim @verse == old @verse and @beat == old @beat and @draft.size == beats
  claim @is_called == old @is_called

  // Nobody's notes are lost.
  spec before = old @draft + old @cut_beats
  claim (@draft + @cut_beats)[..before.size] == before

  // Any beats beyond those are left to the stand-ins.
  claim every sketch in (@draft + @cut_beats)[before.size..] { sketch == score.blank }

  @draft.extend(@cut_beats)
  @draft.grow_to(beats, score.blank)
  @cut_beats = @draft.split_off(beats)
}

// Replaces the draft with a saved verse. The stand-ins sing it once as it was saved, and after that
// they're free again.
pub fn Song.call(edit self, chords: [Chord], key: Key) {
  require not chords.is_empty()
  claim @verse == old @verse and @beat == old @beat

  // The draft is the page, and nothing is left of the tune before it.
  claim is_draft_of(@draft, chords) and @draft_key == key and @cut_beats.is_empty() and @is_called

  @draft = chords.map(score.sketch_of)
  @draft_key = key
  @cut_beats = []
  @is_called = true
}

// Moves on by a beat. After the last, the stand-ins complete the draft, and it becomes the verse.
pub fn Song.advance(edit self, occupied: Parts<Bool>, liked: Taste) {
  // The next verse has all that people wrote, and it stays in the draft for the verses after that.
  claim if old @is_on_last_beat() {
    @beat == 0
      and @verse.number == old @verse.number + 1
      and @verse.key == old @draft_key
      and stand_ins.keeps_writing(old @draft, @verse.chords)
      and stand_ins.keeps_writing(@draft, @verse.chords)
  } else {
    @beat == old @beat + 1 and @verse == old @verse and @draft == old @draft
  }

  claim @cut_beats == old @cut_beats
  claim @is_called == (old @is_called and not old @is_on_last_beat())
  claim if old @is_on_last_beat() { is_draft_of(@draft, @verse.chords) }

  // Stand-ins change nothing in a page that's been called, and in an occupied section only their
  // own notes that clash with a person's.
  spec promised = score.parts_by(section => {
    if old @is_called { return Keeping.everything }
    if occupied.at(section) { Keeping.unless_clashing } else { Keeping.nothing }
  })

  claim every section: Section {
    if old @is_on_last_beat() {
      stand_ins.keeps_notes(old @draft, @verse.chords, @verse.key, section, promised.at(section))
    }
  }

  claim if old @is_on_last_beat() {
    stand_ins.ends_at_home(old @draft, @verse.chords, @verse.key, promised)
  }

  if not @is_on_last_beat() {
    @beat += 1
    return
  }

  number = @verse.number + 1
  keeping = score.parts_by(section => keeping_for(@is_called, occupied.at(section)))
  chords = stand_ins.harmonize(@draft, @draft_key, keeping, liked, seed: number)
  @draft = chords.map(score.sketch_of)
  @verse = Verse { number, key: @draft_key, chords }
  @beat = 0
  @is_called = false
}

// A page that's been called is sung as it was saved, and a seated singer keeps the line they know.
table keeping_for(is_called: Bool, is_occupied: Bool) -> Keeping {
  true  | _     => :everything
  false | true  => :unless_clashing
  false | false => :nothing
}

// ## Terms for claims

// The note or rest that a person has on this beat, whether it's in the draft or has been cut off.
pub spec fn Song.writing_at(self, beat: Int, section: Section) -> Note? {
  sketches = @draft + @cut_beats
  if not (0 <= beat < sketches.size) { return none }
  match sketches[beat].at(section) {
    some(:written(_)) | some(:rest) => sketches[beat].at(section)
    some(:supplied(_)) | none => none
  }
}

// Nothing that people wrote has been added, changed or lost.
pub spec fn Song.has_same_writing(self, before: Song) -> Bool {
  every beat: Int {
    every section: Section {
      @writing_at(beat, section) == before.writing_at(beat, section)
    }
  }
}

// The draft has a note for each of `marks` in this section, from beat `first` on.
pub spec fn Song.has_rewritten(
  self,
  before: Song,
  section: Section,
  first: Int,
  marks: [Mark],
) -> Bool {
  @differs_only_in(before, section, first, first + marks.size) and every offset, mark in marks {
    notation.stands_for(mark, @draft[first + offset].at(section), @draft_key)
  }
}

// The beats `first..end` are in the draft, and all is as it was except this section of them.
spec fn Song.differs_only_in(self, before: Song, section: Section, first: Int, end: Int) -> Bool {
  @draft.size == before.draft.size
    and 0 <= first <= end <= @draft.size
    and @cut_beats == before.cut_beats
    and @is_called == before.is_called
    and every beat in 0..@draft.size {
      every part: Section {
        (part == section and first <= beat < end)
          or @draft[beat].at(part) == before.draft[beat].at(part)
      }
    }
}

// The section has no note on any beat, even one that's cut off, and all else is as it was.
pub spec fn Song.has_cleared(self, before: Song, section: Section) -> Bool {
  now = @draft + @cut_beats
  was = before.draft + before.cut_beats
  @draft.size == before.draft.size
    and now.size == was.size
    and @is_called == before.is_called
    and every beat in 0..now.size {
      every part: Section {
        now[beat].at(part) == if part == section { none } else { was[beat].at(part) }
      }
    }
}

// The draft has exactly the notes of `chords`, with no gaps.
pub spec fn is_draft_of(draft: [Sketch], chords: [Chord]) -> Bool {
  draft.size == chords.size and every beat in 0..draft.size {
    every section: Section { draft[beat].at(section) == chords[beat].at(section) }
  }
}
