// The keys that the song can be pitched in. A key gives each pitch its sharp or flat and its
// syllable, so music that's kept as pitches and a key can't have a note from outside that key.
import ./pitch { Accidental, Letter, Pitch, Syllable, Tone }

// The sharps or flats that a major and a minor key share. A tune lies `height` letters higher here
// than it does in C major.
pub table Signature | major: Str | minor: Str | sharps: Int | flats: Int | height: Int {
  one_sharp         | "G"        | "E"        | 1           | 0          | -3
  four_flats        | "Ab"       | "F"        | 0           | 4          | -2
  three_sharps      | "A"        | "F#"       | 3           | 0          | -2
  two_flats         | "Bb"       | "G"        | 0           | 2          | -1
  five_sharps       | "B"        | "G#"       | 5           | 0          | -1
  natural           | "C"        | "A"        | 0           | 0          | 0
  five_flats        | "Db"       | "Bb"       | 0           | 5          | 1
  two_sharps        | "D"        | "B"        | 2           | 0          | 1
  three_flats       | "Eb"       | "C"        | 0           | 3          | 2
  four_sharps       | "E"        | "C#"       | 4           | 0          | 2
  one_flat          | "F"        | "D"        | 0           | 1          | 3
}

pub type Mode = major | minor

pub data Key { signature: Signature, mode: Mode }

pub const c_major = Key { signature: :natural, mode: :major }

fn Key.key_note_name(self) -> Str {
  match @mode {
    :major => @signature.major
    :minor => @signature.minor
  }
}

pub fn Key.name(self) -> Text { "{@key_note_name()} {@mode.name}" }

// Reads a name such as "F# minor", in capitals or not.
pub fn from_name(name: Str) -> Key? {
  all().first_where(key => key.name().equals_no_case_ascii(name))
}

pub fn all() -> List<Key> {
  Mode.all.flat_map(mode => Signature.all.map(signature => Key { signature, mode }))
}

// A signature takes its sharps in this order, and its flats in the opposite one.
table sharp_order(letter: Letter) -> Int {
  :f => 1
  :c => 2
  :g => 3
  :d => 4
  :a => 5
  :e => 6
  :b => 7
}

fn Signature.accidental(self, letter: Letter) -> Accidental {
  if sharp_order(letter) <= @sharps { return :sharp }
  if sharp_order(letter) > pitch.octave - @flats { return :flat }
  :natural
}

pub fn Key.tone(self, sung: Pitch) -> Tone {
  Tone { pitch: sung, accidental: @signature.accidental(pitch.letter(sung)) }
}

pub fn Key.has(self, tone: Tone) -> Bool { @tone(tone.pitch) == tone }

// The letter that the note would have if its tune were moved to C major or A minor.
fn Key.natural_letter(self, sung: Pitch) -> Letter {
  Letter.all[(sung - @signature.height).floor_mod(pitch.octave)]
}

pub fn Key.syllable(self, sung: Pitch) -> Syllable { @natural_letter(sung).syllable }

// The distance from one pitch to the other in semitones, without any whole octaves.
pub fn Key.interval(self, one: Pitch, other: Pitch) -> Int {
  claim result == (@tone(one).sound() - @tone(other).sound()).abs() % 12

  upper = @natural_letter(max(one, other))
  lower = @natural_letter(min(one, other))
  (upper.semitones - lower.semitones).floor_mod(12)
}

// A note's place in its scale.
pub type Degree = key_note | second | third | fourth | fifth | sixth | seventh

pub fn Key.degree(self, sung: Pitch) -> Degree {
  home: Letter = if @mode is :major { :c } else { :a }
  Degree.all[(Int(@natural_letter(sung)) - Int(home)).floor_mod(pitch.octave)]
}
