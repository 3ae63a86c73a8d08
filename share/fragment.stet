// A remembered scrap of melody.
import ./keys { Key }
import ./notation
import ./repeats
import ./score { Score }

// How many notes a text has depends on its key, since "F-F#" is one tied note in D major and two
// notes in C. So that's tested by `is_acceptable`, and not in this `where`.
pub type FragmentNotes = Text where it.char_count() <= 1_000, "Keep the notes to 1,000 characters."

pub data Fragment { key: Key = :unstated, notes: FragmentNotes }

// With fewer notes, and one of them free to differ, nearly every tune would match.
pub fn Fragment.is_acceptable(self) -> Bool {
  written = notation.parse(@notes, @key) catch _ { return false }
  4 <= Score { bars: repeats.unfold_fragment(written) }.note_count() <= 128
}

pub fn Fragment.score(self) -> Score {
  notation.parse(@notes, @key) catch _ { panic("a fragment that was accepted can be read") }
}
