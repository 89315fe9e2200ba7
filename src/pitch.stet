// The notes of the scale, and their shapes. The song is in C major, so there are no sharps or
// flats.

// A pitch counts steps of the scale, from C0 to B8.
pub type Pitch = Int where 0 <= it <= highest

pub const highest = 62
pub const octave = 7

pub table Syllable | shape: Str {
  fa               | "◣"
  sol              | "●"
  la               | "■"
  mi               | "◆"
}

// Four syllables cover the seven notes, so all but mi come twice in an octave.
pub table Letter | syllable: Syllable | semitones: Int {
  c              | :fa                | 0
  d              | :sol               | 2
  e              | :la                | 4
  f              | :fa                | 5
  g              | :sol               | 7
  a              | :la                | 9
  b              | :mi                | 11
}

pub type Octave = Int where 0 <= it <= 8

pub fn of(letter: Letter, octave_number: Octave) -> Pitch { octave_number * octave + Int(letter) }

pub fn letter(pitch: Pitch) -> Letter { Letter.all[pitch % octave] }

pub fn syllable(pitch: Pitch) -> Syllable { letter(pitch).syllable }

// The distance from one pitch to the other in semitones, without any whole octaves.
pub fn interval(one: Pitch, other: Pitch) -> Int {
  (letter(max(one, other)).semitones - letter(min(one, other)).semitones).floor_mod(12)
}

// Middle C is "C4".
pub fn name(pitch: Pitch) -> Text { "{letter(pitch).name.upper_ascii()}{pitch / octave}" }

pub fn from_name(word: Str) -> Pitch? {
  [first, digit] = word.bytes else return none
  named = try Letter.from_name("{Char(first.lower_ascii())}")
  of(named, try Octave.of(try digit.to_digit(10)))
}
