// What's left of a melody when octaves are ignored, and each run of one pitch is taken as one note.
// Loose matches compare these.
import ./score { Pitch }

// Semitones above the melody's first note, within an octave. So a melody has the same outline in
// every key.
pub type Interval = u8 where it < 12

pub const fewest_fragment_notes = 6
pub const most_fragment_notes = 24
pub const most_slips = 3
pub type SlipCount = Int where 0 <= it <= most_slips

// Gives none if a fragment's outline of this size is too short for loose matches.
pub table slips_allowed(size: Size) -> SlipCount? {
  0..=5   => none
  6..=7   => 0
  8..=11  => 1
  12..=15 => 2
  else    => 3
}

// The position of each run's first note.
pub fn run_starts(melody: [Pitch]) -> List<Size> {
  var starts = List<Size>()
  for at in 0..melody.size {
    if at == 0 or (melody[at] - melody[at - 1]) % 12 != 0 { starts.push(at) }
  }

  starts
}

pub fn of(melody: [Pitch]) -> List<Interval> {
  run_starts(melody).map(at => Interval((melody[at] - melody[0]).floor_mod(12)))
}

pub fn of_fragment(fragment: [Pitch]) -> List<Interval> {
  var outline = of(fragment)
  outline.truncate(min(outline.size, most_fragment_notes))
  outline
}
