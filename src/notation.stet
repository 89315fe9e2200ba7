// How people write notes: as syllables, each of which is placed by the note before it, or as exact
// pitches.
import ./keys { Key }
import ./pitch { Pitch, Syllable, Tone }
import ./refusal { Refusal }
import ./score { Note }

pub type Direction = nearest | above | below

pub type Mark = sung(Syllable, Direction) | exact(Tone) | rest | gap

// `word` is in lower case.
pub fn parse_mark(word: Str) -> Mark? {
  if word == "-" { return :rest }
  if word == "?" { return :gap }
  if word.strip_suffix("+") is some(name) { return :sung(try Syllable.from_name(name), :above) }
  if word.strip_suffix("-") is some(name) { return :sung(try Syllable.from_name(name), :below) }
  if Syllable.from_name(word) is some(syllable) { return :sung(syllable, :nearest) }
  :exact(try pitch.from_name(word))
}

// This is a note that someone could mean by the mark. It leaves open which octave a syllable is in.
pub spec fn stands_for(mark: Mark, note: Note?, key: Key) -> Bool {
  match mark {
    :sung(syllable, _) => note is some(:written(sung)) and key.syllable(sung) == syllable
    :exact(tone) => note is some(:written(sung)) and key.tone(sung) == tone
    :rest => note == Note.rest
    :gap => note is none
  }
}

pub spec fn is_out_of_key(mark: Mark, key: Key) -> Bool {
  mark is :exact(tone) and not key.has(tone)
}

// Returns a note for each mark, or none for a gap. The first syllable is placed by `start`.
pub fn resolve(marks: [Mark], start: Pitch, key: Key) -> List<Note?> {
  claim if succeeds {
    result.size == marks.size
      and every index, mark in marks { stands_for(mark, result[index], key) }
  }

  // Only a syllable can go off the scale, and only an exact pitch can be out of the key.
  claim succeeds or any mark in marks { mark is :sung(_, _) or is_out_of_key(mark, key) }

  for mark in marks {
    if mark is :exact(tone) and not key.has(tone) { fail Refusal.not_in_key(tone, key) }
  }

  var notes = List<Note?>(), previous = start
  for mark in marks {
    note: Note? = match mark {
      :sung(syllable, direction) =>
        Note.written(place(syllable, direction, previous, key) else fail Refusal.off_the_scale)
      :exact(tone) => Note.written(tone.pitch)
      :rest => Note.rest
      :gap => none
    }

    if note is some(:written(sung)) { previous = sung }
    notes.push(note)
  }

  notes
}

// Of two that are equally near, this takes the lower.
fn place(syllable: Syllable, direction: Direction, previous: Pitch, key: Key) -> Pitch? {
  claim if result is some(found) { key.syllable(found) == syllable }

  for distance in 0..=pitch.octave {
    offsets: List<Int> = match direction {
      :nearest => [-distance, distance]
      :above => [distance + 1]
      :below => [-distance - 1]
    }

    for offset in offsets {
      if Pitch.of(previous + offset) is some(found) and key.syllable(found) == syllable {
        return found
      }
    }
  }

  none
}
