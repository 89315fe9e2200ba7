// The four sections, and the music that they sing. Music is a list of beats, each with a note for
// every section, so one part can't be longer than another.
import ./pitch { Pitch, Tone }

// The range is the one that the section's stand-in keeps to. Its ends are naturals in every key.
pub table Section | lowest: Pitch   | highest: Pitch {
  treble          | pitch.of(:d, 4) | pitch.of(:g, 5)
  alto            | pitch.of(:g, 3) | pitch.of(:c, 5)
  tenor           | pitch.of(:d, 3) | pitch.of(:g, 4)
  bass            | pitch.of(:g, 2) | pitch.of(:c, 4)
}

pub fn Section.middle(self) -> Pitch { (@lowest + @highest) / 2 }

// A range goes by sound, so a key that flattens its lowest letter or sharpens its highest puts that
// one outside it.
pub fn Section.has_in_range(self, tone: Tone) -> Bool {
  claim result
    == (@lowest <= tone.pitch <= @highest
      and tone != Tone { pitch: @lowest, accidental: :flat }
      and tone != Tone { pitch: @highest, accidental: :sharp })

  Tone { pitch: @lowest }.sound() <= tone.sound() <= Tone { pitch: @highest }.sound()
}

// One value for each section.
pub data Parts<T> { treble: T, alto: T, tenor: T, bass: T }

pub fn parts_by<T: Owned, E>(value_for: fn(Section) -> T fails E) -> Parts<T> {
  Parts {
    treble: value_for(:treble),
    alto: value_for(:alto),
    tenor: value_for(:tenor),
    bass: value_for(:bass),
  }
}

pub fn Parts.at(self, section: Section) -> edit T {
  match section {
    :treble => @treble
    :alto => @alto
    :tenor => @tenor
    :bass => @bass
  }
}

// A stand-in supplies a note. A person writes a note or a rest.
pub type Note = supplied(Pitch) | written(Pitch) | rest

pub fn Note.pitch(self) -> Pitch? {
  match self {
    :supplied(sounded) | :written(sounded) => sounded
    :rest => none
  }
}

// What the four sections sing on one beat.
pub type Chord = Parts<Note>

// A beat that hasn't been sung yet, in which some sections may still have no note.
pub type Sketch = Parts<Note?>

pub const blank: Sketch = Parts { treble: none, alto: none, tenor: none, bass: none }

pub fn sketch_of(chord: Chord) -> Sketch { parts_by(section => some(chord.at(section))) }

// The first and last lines of Old Hundred (Genevan Psalter, 1551). The tenor has the tune, as it
// does in the shape-note books. It's in C major.
pub fn opening_tune() -> List<Sketch> {
  "C4 C4 B3 A3 G3 C4 D4 E4 G4 E4 C4 D4 F4 E4 D4 C4".words().map(word => {
    sounded = pitch.from_name(word) else panic("the opening tune has only notes")
    Parts { ..blank, tenor: Note.written(sounded.pitch) }
  })
}
