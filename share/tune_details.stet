// What a player says about a tune. A form shows the message that follows each `where`.
import ./keys { Key }

pub table Rhythm | label: Str {
  reel           | "Reel"
  jig            | "Jig"
  slip_jig       | "Slip jig"
  hornpipe       | "Hornpipe"
  polka          | "Polka"
  slide          | "Slide"
  barndance      | "Barndance"
  waltz          | "Waltz"
  march          | "March"
  air            | "Air"
  other          | "Other"
}

pub type TuneName = Text
  where not it.is_blank() and it.char_count() <= 100, "Enter a name of up to 100 characters."

pub type OtherNames = List<TuneName> where it.size <= 20, "Give at most 20 other names."
pub type Story = Text where it.char_count() <= 1_000, "Keep this to 1,000 characters."

pub data TuneDetails {
  title: TuneName,
  other_names: OtherNames = [],
  rhythm: Rhythm = :reel,
  key: Key = :unstated,
  notation: Text,
  story: Story = "",
}
