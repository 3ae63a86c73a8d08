// What's left of a melody when octaves are ignored, and each run of one pitch is taken as one note.
// Loose matches compare these.
import ./score { Pitch }

part proofs/outlines

// Semitones above the melody's first note, within an octave. So a melody has the same outline in
// every key.
pub type Interval = u8 where it < 12

pub const fewest_fragment_notes = 6
pub const most_fragment_notes = 24
pub const most_slips = 3
pub type SlipCount = Int where 0 <= it <= most_slips

// Gives none if a fragment's outline of this size is too short for loose matches.
pub table slips_allowed(size: Size) -> SlipCount? {
  0..=5   => none
  6..=7   => 0
  8..=11  => 1
  12..=15 => 2
  else    => 3
}

// The outline of the notes before `end`.
spec fn outline_before(melody: [Pitch], end: Int) -> List<Int> {
  if not (0 < end <= melody.size) { return [] }
  earlier = outline_before(melody, end - 1)
  note = (melody[end - 1] - melody[0]).floor_mod(12)
  if earlier.last() == note { earlier } else { earlier + [note] }
}

// The position of each run's first note.
pub fn run_starts(melody: [Pitch]) -> List<Size> {
  claim every at in 0..melody.size {
    result.has(at) == (at == 0 or melody[at].floor_mod(12) != melody[at - 1].floor_mod(12))
  }

  claim every i in 0..result.size { result[i] < melody.size }
  claim every i in 0..result.size {
    every k in 0..i { result[k] < result[i] }
  }

  claim result.map(at => (melody[at] - melody[0]).floor_mod(12))
    == outline_before(melody, melody.size)

  var starts = List<Size>()
  for at in 0..melody.size {
    spec outline = outline_before(melody, at)

    invariant every i in 0..starts.size {
      starts[i] < at and every k in 0..i { starts[k] < starts[i] }
    }

    invariant starts.map(first => (melody[first] - melody[0]).floor_mod(12)) == outline
    invariant at == 0 or outline.last() == (melody[at - 1] - melody[0]).floor_mod(12)

    if at == 0 or (melody[at] - melody[at - 1]) % 12 != 0 { starts.push(at) }
  }

  starts
}

pub fn of(melody: [Pitch]) -> List<Interval> {
  claim never panics
  claim result.map(note => Int(note)) == outline_before(melody, melody.size)

  run_starts(melody).map(at => Interval((melody[at] - melody[0]).floor_mod(12)))
}

pub fn of_fragment(fragment: [Pitch]) -> List<Interval> {
  claim result == of(fragment)[..min(of(fragment).size, 24)]

  var outline = of(fragment)
  outline.truncate(min(outline.size, most_fragment_notes))
  outline
}

// ## What makes no difference to an outline

// The whole melody is moved by `semitones`, and each note by any number of octaves besides.
pub spec fn is_moved_but_for_octaves(moved: [Pitch], melody: [Pitch], semitones: Int) -> Bool {
  moved.size == melody.size
    and every i in 0..melody.size { (moved[i] - melody[i] - semitones).floor_mod(12) == 0 }
}

pub proof fn is_same_when_moved(melody: [Pitch], moved: [Pitch], semitones: Int) {
  require is_moved_but_for_octaves(moved, melody, semitones)
  claim of(moved) == of(melody)

  opening_is_same_when_moved(melody, moved, semitones, melody.size)
}

pub proof fn is_same_when_struck_again(melody: [Pitch], struck: [Pitch], at: Int) {
  require 0 <= at < melody.size and struck == melody[..=at] + melody[at..]
  claim of(struck) == of(melody)

  opening_is_same_when_struck_again(melody, struck, at, struck.size)
}
