// The notes of the scale, and their shapes.

// A pitch counts letters, from C0 to B8. Like a place on a staff, it takes its sharp or flat from
// the key.
pub type Pitch = Int where 0 <= it <= highest

pub const highest = 62
pub const octave = 7

pub table Syllable | shape: Str {
  fa               | "◣"
  sol              | "●"
  la               | "■"
  mi               | "◆"
}

// This is C major. Four syllables cover its seven notes, so all but mi come twice in an octave.
pub table Letter | syllable: Syllable | semitones: Int {
  c              | :fa                | 0
  d              | :sol               | 2
  e              | :la                | 4
  f              | :fa                | 5
  g              | :sol               | 7
  a              | :la                | 9
  b              | :mi                | 11
}

pub type Octave = Int where 0 <= it <= 8

// A move of one octave.
pub table Shift | letters: Int {
  up            | octave
  down          | -octave
}

pub fn of(letter: Letter, octave_number: Octave) -> Pitch { octave_number * octave + Int(letter) }

pub fn letter(pitch: Pitch) -> Letter { Letter.all[pitch % octave] }

pub table Accidental | sign: Str | semitones: Int {
  flat               | "b"       | -1
  natural            | ""        | 0
  sharp              | "#"       | 1
}

// A pitch with its sharp or flat, as people read and write it.
pub data Tone { pitch: Pitch, accidental: Accidental = :natural }

// How high it sounds, in semitones above C0.
pub fn Tone.sound(self) -> Int {
  12 * (@pitch / octave) + letter(@pitch).semitones + @accidental.semitones
}

// Middle C is "C4", and the semitone above it is "C#4" or "Db4".
pub fn Tone.name(self) -> Text {
  "{letter(@pitch).name.upper_ascii()}{@accidental.sign}{@pitch / octave}"
}

// The letter may be a capital or not.
pub fn from_name(word: Str) -> Tone? {
  [first, .., digit] = word.bytes else return none
  named = try Letter.from_name("{Char(first.lower_ascii())}")
  sign = word.bytes[1..word.size - 1]
  accidental = try Accidental.all.first_where(known => known.sign.bytes == sign)
  Tone { pitch: of(named, try Octave.of(try digit.to_digit(10))), accidental }
}
