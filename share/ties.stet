// A tie holds a note into the next symbol, which then has that note's sign and isn't struck again.
// The next symbol on paper isn't always the next that's played, so ties are followed twice:
// 1. notation.stet follows them as it reads. That settles every pitch, and which notes are tied on
//    a staff as it's written.
// 2. repeats.stet follows them from bar to bar as those are played. That changes no pitch, but
//    settles afresh whether each bar's first note is tied, on that time through.
import ./score { Alteration, Bar, Note }

pub type Ties {
  held: Note? = none,               // into the next symbol
  held_into_endings: Note? = none,  // from the bar before a first ending, for the second too
  is_over_an_ending: Bool = false,  // On paper, a first ending comes between `held` and the next.
}

pub fn Ties.new() -> Ties { Ties {} }

// A tie carries any sign, even over a bar line, for the tied note alone.
pub fn Ties.held_sign(self, degree: Int) -> Alteration? {
  if @held is some(note) and note.degree == degree { note.alteration } else { none }
}

// A tie isn't drawn over a first ending, so as it's written, the second starts with a fresh note.
pub fn Ties.reaches(self, next: Note?) -> Bool {
  next is not none and next == @held and not @is_over_an_ending
}

// Moves on past a note or a rest.
pub fn Ties.pass(edit self, note: Note?, starts_tie: Bool) {
  @held = if starts_tie { note } else { none }
  @is_over_an_ending = false
}

pub fn Ties.begin_first_ending(edit self) { @held_into_endings = @held }

// A second ending is played after the same note as the first, and never after the first itself.
pub fn Ties.begin_second_ending(edit self) {
  @held = @held_into_endings.take()
  @is_over_an_ending = true
}

// Ties the bar that's played next to the one before it, or unties it, and moves on past it.
pub fn Ties.play(edit self, edit bar: Bar) {
  if bar.symbols.is_empty() { return }
  bar.symbols[0].is_tied = @reaches(bar.symbols[0].note)
  last = bar.symbols[bar.symbols.size - 1]
  @pass(last.note, last.starts_tie)
}
