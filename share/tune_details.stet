// What a player says about a tune. A form shows the message that follows each `where`.
import ./keys { Key }
import ./melodies { PlayedNote }
import ./notation
import ./score { Pitch, Score }

pub table Rhythm | label: Str {
  reel           | "Reel"
  jig            | "Jig"
  slip_jig       | "Slip jig"
  hornpipe       | "Hornpipe"
  polka          | "Polka"
  slide          | "Slide"
  barndance      | "Barndance"
  waltz          | "Waltz"
  march          | "March"
  air            | "Air"
  other          | "Other"
}

pub type TuneName = Text
  where not it.is_blank() and it.char_count() <= 100, "Enter a name of up to 100 characters."

pub type OtherNames = List<TuneName> where it.size <= 20, "Give at most 20 other names."
pub type Story = Text where it.char_count() <= 1_000, "Keep this to 1,000 characters."

// `State.invariants` sees that a saved tune's notes can be read. If that were in this `where`, it
// would be tested again each time that a row is fetched.
pub type TuneNotes = Text where it.char_count() <= 4_000, "Keep the notes to 4,000 characters."

pub data TuneDetails {
  title: TuneName,
  other_names: OtherNames = [],
  rhythm: Rhythm = :reel,
  key: Key = :unstated,
  notes: TuneNotes,
  story: Story = "",
}

pub fn TuneDetails.score(self) -> Score {
  notation.parse(@notes, @key) catch _ { panic("a saved tune's notes can be read") }
}

pub fn TuneDetails.played(self) -> List<PlayedNote> { melodies.of_tune(@score()) }
pub fn TuneDetails.pitches(self) -> List<Pitch> { melodies.pitches_of(@played()) }
