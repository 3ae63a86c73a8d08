// Finds a fragment in tunes. Here a melody is only its pitches.
import ../share/outlines { SlipCount }
import ../share/score { Pitch }
import ./slips

part proofs/matching

// `odd_note` is the position in the fragment of the one note that differs.
pub type Fit = exact | variation(odd_note: Int)

// With fewer notes than this, there'd be no telling which of them is the odd one.
pub const fewest_notes = 3

// ## What it means to match

// Each step between neighbors is the same in the fragment as in the tune from `start` on.
spec fn has_same_steps(tune: [Pitch], fragment: [Pitch], start: Int) -> Bool {
  0 <= start <= tune.size - fragment.size and every i in 1..fragment.size {
    tune[start + i] - tune[start + i - 1] == fragment[i] - fragment[i - 1]
  }
}

// Leaving out one note, any two are as far apart in the fragment as in the tune. That's stricter
// than letting one step differ, which would move all the notes after it.
spec fn agrees_but_for(tune: [Pitch], fragment: [Pitch], start: Int, odd: Int) -> Bool {
  0 <= start <= tune.size - fragment.size and every i in 0..fragment.size {
    every j in 0..fragment.size {
      i == odd or j == odd or tune[start + i] - tune[start + j] == fragment[i] - fragment[j]
    }
  }
}

// ## One place in one tune

pub fn fit_at(tune: [Pitch], fragment: [Pitch], start: Int) -> Fit? {
  require fragment.size >= fewest_notes
  proved require fragment.size >= fewest_notes
  claim (result is some(:exact)) == has_same_steps(tune, fragment, start)
  claim if result is some(:variation(odd)) {
    0 <= odd < fragment.size and agrees_but_for(tune, fragment, start, odd)
  }

  claim if result is none {
    every odd in 0..fragment.size { not agrees_but_for(tune, fragment, start, odd) }
  }

  if start < 0 or start > tune.size - fragment.size { return none }
  shift = shift_at(tune, fragment, start)
  var fit = Fit.exact
  for i in 0..fragment.size {
    invariant every k in 0..i {
      (tune[start + k] - fragment[k] != shift) == (fit == :variation(k))
    }

    // One odd note is enough to spoil a step, so a variation is never also exact.
    invariant if fit is :variation(odd) {
      0 <= odd < i and not has_same_steps(tune, fragment, start)
    }

    if tune[start + i] - fragment[i] == shift { continue }
    if fit is not :exact { return none }
    fit = :variation(i)
  }

  fit
}

// How far the tune is above the fragment. In a match, two of the first three notes agree on that.
pub fn shift_at(tune: [Pitch], fragment: [Pitch], start: Int) -> Int {
  require 0 <= start <= tune.size - fewest_notes and fragment.size >= fewest_notes

  first = tune[start] - fragment[0]
  if first == tune[start + 1] - fragment[1] { first } else { tune[start + 2] - fragment[2] }
}

// ## A whole tune

pub type Closeness = exact | variation | loose(slips: SlipCount)

// Returns none if the tune isn't a match of any kind.
pub fn closeness(tune: [Pitch], fragment: [Pitch]) -> Closeness? {
  claim never panics
  claim match note_for_note(tune, fragment) {
    some(how_close) => result == how_close
    none => match slips.within_allowance(tune, fragment) {
      some(nearest) => result is some(:loose(count)) and count == nearest.slips
      none => result is none
    }
  }

  if note_for_note(tune, fragment) is some(how_close) { return how_close }
  :loose((try slips.within_allowance(tune, fragment)).slips)
}

pub fn is_match(tune: [Pitch], fragment: [Pitch]) -> Bool { closeness(tune, fragment) is not none }

// Returns none unless the tune is exact or a variation. No new fragment is too short to compare,
// but earlier releases saved some that are, and those match nothing.
pub fn note_for_note(tune: [Pitch], fragment: [Pitch]) -> Closeness? {
  claim never panics
  claim result is not some(:loose(_))
  claim if fragment.size < fewest_notes { result is none }
  claim if fragment.size >= fewest_notes {
    (result is some(:exact))
      == any start in 0..tune.size { fit_at(tune, fragment, start) is some(:exact) }
  }

  claim if fragment.size >= fewest_notes {
    (result is none) == every start in 0..tune.size { fit_at(tune, fragment, start) is none }
  }

  if fragment.size < fewest_notes { return none }

  // Nearly every tune is ruled out by the opening notes, which is quicker than what follows.
  opening = fragment[..min(fragment.size, 8)]
  if not has_passage(tune, opening) {
    prove every start in 0..tune.size { fit_at(tune, fragment, start) is none } by {
      opening_fits_too(tune, fragment, opening.size, start)
    }

    return none
  }

  // Trying the whole fragment at every start would be slow on a tune of one repeated note. So it's
  // only tried where enough of its notes keep in step, counting in from each end.
  from_first = notes_in_step(tune, fragment)
  from_last = notes_in_step(tune.reversed(), fragment.reversed())
  last = fragment.size - 1
  var best: Closeness? = none
  for start in 0..tune.size - last {
    invariant every earlier in 0..start { fit_at(tune, fragment, earlier) is not some(:exact) }
    invariant (best is none)
      == every earlier in 0..start { fit_at(tune, fragment, earlier) is none }

    (head, tail) = (from_first[start], from_last[tune.size - 1 - last - start])
    ends_agree = tune[start] - fragment[0] == tune[start + last] - fragment[last]
    may_vary = head >= last or tail >= last or (head + tail >= last and ends_agree)
    proof no_passage_is_skipped(tune, fragment, start, head, tail)
    if head <= last and (best is not none or not may_vary) { continue }
    match fit_at(tune, fragment, start) {
      some(:exact) => return :exact
      some(:variation(_)) => best = :variation
      none => {}
    }
  }

  best
}

fn has_passage(tune: [Pitch], fragment: [Pitch]) -> Bool {
  proved require fragment.size >= fewest_notes
  claim result == any start in 0..tune.size { fit_at(tune, fragment, start) is not none }

  for start in 0..tune.size {
    if fit_at(tune, fragment, start) is not none { return true }
  }

  false
}

// `count` is the whole fragment, or else the first of its notes that's out of step.
spec fn stops_at_misstep(tune: [Pitch], fragment: [Pitch], start: Int, count: Int) -> Bool {
  count >= fragment.size
    or (count >= 1
      and 0 <= start
      and start + count < tune.size
      and tune[start + count] - tune[start] != fragment[count] - fragment[0])
}

// For each start in the tune, counts the fragment's first notes that keep in step with it. This is
// the Z algorithm, whose work grows with the two sizes' sum.
fn notes_in_step(tune: [Pitch], fragment: [Pitch]) -> List<Size> {
  proved require fragment.size >= 1
  claim never panics
  claim result.size == tune.size
  claim every start in 0..=tune.size - fragment.size {
    stops_at_misstep(tune, fragment, start, result[start])
  }

  both = fragment + tune

  // The notes at `from..to` keep in step with the opening, so the counts there start from its own.
  var counts: List<Size> = [both.size], from = 0, to = 0
  for at in 1..both.size {
    invariant counts.size == at and 0 <= from < at and to <= both.size and (from > 0 or to == 0)
    invariant every i in 0..at {
      1 <= counts[i] <= both.size - i
        and (i + counts[i] == both.size
          or both[i + counts[i]] - both[i] != both[counts[i]] - both[0])
    }

    var count = if at < to { min(counts[at - from], to - at) } else { 1 }
    while at + count < both.size and both[at + count] - both[at] == both[count] - both[0] {
      invariant 1 <= count <= both.size - at

      count += 1
    }

    counts.push(count)
    if at + count > to { (from, to) = (at, at + count) }
  }

  counts.remove_range(0, fragment.size)
  counts
}

// ## Many tunes

// The positions before `end` whose tunes are just this close.
pub spec fn positions_of(found: [Closeness?], wanted: Closeness, end: Int) -> List<Int> {
  range_list(0, end).filter(i => found.get(i) is some(how_close) and how_close == wanted)
}

// Takes each tune's closeness, and returns the positions of those that match, with the best first.
pub fn rank(found: [Closeness?]) -> List<Int> {
  claim result
    == positions_of(found, :exact, found.size)
      + positions_of(found, :variation, found.size)
      + positions_of(found, :loose(0), found.size)
      + positions_of(found, :loose(1), found.size)
      + positions_of(found, :loose(2), found.size)
      + positions_of(found, :loose(3), found.size)

  // SPEC.md's rule, in its own right: only an exact match is ever above an exact match.
  claim every lower in 0..result.size {
    every higher in 0..lower {
      if found[result[lower]] is some(:exact) { found[result[higher]] is some(:exact) }
    }
  }

  var exact = List<Int>(), variations = List<Int>(), by_slips = List.filled(4, List<Int>())
  for i, how_close in found {
    invariant exact == positions_of(found, :exact, i)
    invariant variations == positions_of(found, :variation, i)
    invariant by_slips.size == 4
      and every count in 0..4 { by_slips[count] == positions_of(found, :loose(count), i) }

    match how_close {
      some(:exact) => exact.push(i)
      some(:variation) => variations.push(i)
      some(:loose(count)) => by_slips[count].push(i)
      none => {}
    }
  }

  exact + variations + by_slips[0] + by_slips[1] + by_slips[2] + by_slips[3]
}

// ## Any key

spec fn is_moved(moved: [Pitch], melody: [Pitch], semitones: Int) -> Bool {
  moved.size == melody.size and every i in 0..melody.size { moved[i] == melody[i] + semitones }
}

// Moving a tune, a fragment or both changes neither whether they match, nor where, nor how well.
pub proof fn key_makes_no_difference(
  tune: [Pitch],
  moved_tune: [Pitch],
  tune_up: Int,
  fragment: [Pitch],
  moved_fragment: [Pitch],
  fragment_up: Int,
) {
  require fragment.size >= fewest_notes
  require is_moved(moved_tune, tune, tune_up) and is_moved(moved_fragment, fragment, fragment_up)
  claim every start in 0..tune.size {
    fit_at(moved_tune, moved_fragment, start) == fit_at(tune, fragment, start)
  }

  claim closeness(moved_tune, moved_fragment) == closeness(tune, fragment)

  // A loose match's passage and slips are worked out from these alone.
  claim outlines.of(moved_tune) == outlines.of(tune)
    and outlines.of_fragment(moved_fragment) == outlines.of_fragment(fragment)

  key_changes_no_fit(tune, moved_tune, tune_up, fragment, moved_fragment, fragment_up)
  outlines.is_same_when_moved(tune, moved_tune, tune_up)
  outlines.is_same_when_moved(fragment, moved_fragment, fragment_up)
}

// ## A scrap that's remembered a little differently

pub proof fn striking_again_loses_no_loose_match(
  tune: [Pitch],
  fragment: [Pitch],
  struck: [Pitch],
  at: Int,
) {
  require 0 <= at < fragment.size and struck == fragment[..=at] + fragment[at..]
  claim if closeness(tune, fragment) is some(:loose(_)) { closeness(tune, struck) is not none }

  outlines.is_same_when_struck_again(fragment, struck, at)
}

// Any of the fragment's notes may be moved, by any number of octaves.
pub proof fn octaves_lose_no_loose_match(tune: [Pitch], fragment: [Pitch], moved: [Pitch]) {
  require outlines.is_moved_but_for_octaves(moved, fragment, 0)
  claim if closeness(tune, fragment) is some(:loose(_)) { closeness(tune, moved) is not none }

  outlines.is_same_when_moved(fragment, moved, 0)
}
