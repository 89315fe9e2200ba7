// Reads notes back out of the lines that the server sends.
import /src/pitch
import /src/score
import ./client { say }

// Returns what one section sings in the lines of some beats, as in "◣FA  C4".
pub fn sung_by(section: score.Section, beats: [Text]) -> List<Text> {
  beats.map(line => {
    column =
      line.pad_end(56).char_list()[8 + 12 * Int(section)..][..12].map(char => "{char}").join("")
    "{column.trim()}"
  })
}

// Returns one section's notes in the lines of a score.
pub fn scored_for(section: score.Section, lines: [Text]) -> List<Text> {
  lines.filter(line => line.starts_with(section.name)).flat_map(line => {
    line.char_list()[8..].chunks(9).map(cell => "{cell.map(char => "{char}").join("").trim()}")
  })
}

// Has the visitor ask for the draft, and returns one section's notes in it.
pub fn drafted(name: Str, section: score.Section) -> List<Text> {
  scored_for(section, say(name, "show next"))
}

// Returns just the pitches of some notes, as in "G3 F#3 - ?".
pub fn pitches_of(notes: [Text]) -> Text {
  notes.map(note => "{note.words().last() else panic("a note isn't blank")}").join(" ")
}

// Reads a pitch that has no sharp or flat.
pub fn natural_named(word: Str) -> pitch.Pitch? {
  tone = try pitch.from_name(word)
  if tone.accidental is :natural { tone.pitch } else { none }
}

pub fn is_stand_ins(note: Str) -> Bool {
  ["fa", "sol", "la", "mi"].any(syllable => note.contains(syllable))
}

pub fn gaps(count: Size) -> List<Text> { List.filled_by(count, _ => "?") }
