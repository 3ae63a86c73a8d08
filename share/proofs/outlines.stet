// Lemmas for the claims in outlines.stet.
part of outlines

proof fn opening_is_same_when_moved(melody: [Pitch], moved: [Pitch], semitones: Int, end: Int) {
  require is_moved_but_for_octaves(moved, melody, semitones) and 0 <= end <= melody.size
  claim outline_before(moved, end) == outline_before(melody, end)

  if end > 0 {
    opening_is_same_when_moved(melody, moved, semitones, end - 1)
  }
}

proof fn opening_is_same_when_struck_again(melody: [Pitch], struck: [Pitch], at: Int, end: Int) {
  require 0 <= at < melody.size and struck == melody[..=at] + melody[at..]
  require 0 <= end <= struck.size
  claim outline_before(struck, end)
    == outline_before(melody, if end > at + 1 { end - 1 } else { end })

  if end > 0 {
    opening_is_same_when_struck_again(melody, struck, at, end - 1)
  }
}
