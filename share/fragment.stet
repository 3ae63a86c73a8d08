// A remembered scrap of melody.
import ./keys { Key }
import ./melodies { PlayedNote }
import ./notation
import ./repeats
import ./score { Pitch, Score }

// How many notes a text has depends on its key, since "F-F#" is one tied note in D major and two
// notes in C. So that's tested by `is_acceptable`, and not in this `where`.
pub type FragmentNotes = Text where it.char_count() <= 1_000, "Keep the notes to 1,000 characters."

pub data Fragment { key: Key = :unstated, notes: FragmentNotes }

// With fewer notes, and one of them free to differ, nearly every tune would match.
pub fn Fragment.is_acceptable(self) -> Bool {
  written = notation.parse(@notes, @key) catch _ { return false }
  4 <= melodies.of_fragment(written).size <= 128
}

pub fn Fragment.score(self) -> Score {
  notation.parse(@notes, @key) catch _ { panic("a fragment that was accepted can be read") }
}

pub fn Fragment.played(self) -> List<PlayedNote> { melodies.of_fragment(@score()) }

pub fn Fragment.pitches(self) -> List<Pitch> {
  claim @is_acceptable() == (4 <= result.size <= 128)
  claim result == melodies.melody_of(repeats.unfold_fragment(@score()))

  melodies.pitches_of(@played())
}
