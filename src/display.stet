// Turns the music and the room into lines of text. The music fits in 80 columns.
import ./company { Company, Name }
import ./keys { Key }
import ./pitch { Pitch, Tone }
import ./score { Note, Section, Sketch }
import ./song { Verse }
import ./taste { Taste }

const label_width = 8
const beats_per_row = 8

// These are the widths of a note and the space after it, in a beat's line and in a score.
const beat_column_width = 12
const score_column_width = 9

// A person's notes are in capitals.
fn note_text(note: Note?, key: Key) -> Text {
  match note {
    some(:supplied(sung)) => shaped(sung, key, key.syllable(sung).name)
    some(:written(sung)) => shaped(sung, key, key.syllable(sung).name.upper_ascii())
    some(:rest) => " -"
    none => " ?"
  }
}

fn shaped(sung: Pitch, key: Key, syllable: Str) -> Text {
  "{key.syllable(sung).shape}{syllable.pad_end(3)} {key.tone(sung).name()}"
}

fn row(label: Str, cells: [Text], width: Size) -> Text {
  line = "{label} ".pad_end(label_width) + cells.map(cell => cell.pad_end(width)).join("")
  line.trim_end()
}

// All of a verse's labels are the same size, since its beats have at most two digits.
fn beat_label(verse: Verse, beat: Int) -> Text { "{verse.number}.{(beat + 1).zero_pad(2)}" }

// This goes above the lines of a verse's beats, and leaves room for their labels.
pub fn column_names(verse: Verse) -> Text {
  margin = " ".repeat(beat_label(verse, 0).size)
  row(margin, Section.all.map(section => "{section.name}"), beat_column_width)
}

pub fn beat_line(verse: Verse, beat: Int) -> Text {
  notes = Section.all.map(section => note_text(verse.chords[beat].at(section), verse.key))
  row(beat_label(verse, beat), notes, beat_column_width)
}

// Lays out the four parts one above another, as a tunebook does.
pub fn full_score(heading: Str, beats: [Sketch], key: Key) -> Text {
  var lines: List<Text> = [heading]
  for index, chunk in beats.chunks(beats_per_row).list() {
    numbers = List.filled_by(chunk.size, at => " {index * beats_per_row + at + 1}")
    lines.push(row("", numbers, score_column_width))
    for section in Section.all {
      lines.push(
        row(section.name, chunk.map(beat => note_text(beat.at(section), key)), score_column_width)
      )
    }
  }

  lines.join("\n")
}

pub fn verse_score(verse: Verse) -> Text {
  full_score(
    "Verse {verse.number} in {verse.key.name()}",
    verse.chords.map(score.sketch_of),
    verse.key,
  )
}

pub fn notes_text(notes: [Note?], key: Key) -> Text {
  notes.map(note => "{note_text(note, key).trim()}").join("  ")
}

// This goes on the end of another sentence.
pub fn new_gaps_text(count: Int) -> Text {
  if count == 0 { return "" }
  " That leaves {count.with_noun("new gap", "new gaps")}, where the stand-in can't reach."
}

pub fn taste_text(liked: Taste) -> Text {
  "The room prefers open {liked.open}, steps {liked.steps}."
}

// The sections face one another across the hollow square, where the leader stands.
pub fn seating(present: Company, leader: Name?) -> Text {
  name = leader else ""
  middle = name.pad_start((company.max_name_size + name.size) / 2).pad_end(company.max_name_size)
  var lines: List<Text> = [
    "              alto",
    "       +----------------+",
    "  bass |{middle}| treble",
    "       +----------------+",
    "              tenor",
  ]

  for section in Section.all {
    names = present.names_in(section)
    singers = if names.is_empty() { "a stand-in" } else { names.join(", ") }
    range = [section.lowest, section.highest].map(end => Tone { pitch: end }.name()).join("-")
    lines.push("{section.name.pad_end(label_width)}{range}  {singers}")
  }

  standing = present.names_in(none)
  if not standing.is_empty() { lines.push("standing by    {standing.join(", ")}") }
  lines.push(taste_text(present.taste()))
  lines.join("\n")
}
