// A remembered scrap of melody.
import ./keys { Key }
import ./notation
import ./score { Score }

// With fewer notes, and one of them free to differ, nearly every tune would match.
pub type FragmentNotes = Text
  where it.char_count() <= 1_000 and 4 <= notation.count_notes(it) <= 128,
    "Enter from 4 to 128 notes that can be read."

pub data Fragment { key: Key = :unstated, notes: FragmentNotes }

pub fn Fragment.score(self) -> Score {
  notation.parse(@notes, @key) catch _ { panic("FragmentNotes can be read in any key") }
}
