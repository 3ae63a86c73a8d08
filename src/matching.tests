const scale: List<Pitch> = [0, 2, 4, 5, 7, 9, 11, 12]

test "a fragment is found in any key and octave, right up to the tune's last note" {
  up = each(-25..=25)
  expect fit_at(scale, [5, 7, 9, 11, 12].map(pitch => Pitch(pitch + up)), 3) is some(:exact)
}

test "any one note may differ, even the first or the last" {
  odd = each(0..5)
  var fragment: List<Pitch> = [10, 12, 14, 15, 17]
  fragment[odd] += each(-12, -1, 1, 12)
  expect fit_at(scale, fragment, 0) == some(Fit.variation(odd))
}

test "two notes may not differ, even if that changes only one step" {
  expect fit_at(scale, [0, 3, 4, 6, 7], 0) is none
  expect fit_at(scale, [0, 2, 4, 6, 8], 0) is none
}

test "a fragment that's longer than the tune isn't in it" {
  expect closeness([0, 2, 4], [0, 2, 4, 5]) is none
  expect closeness([], [0, 2, 4, 5]) is none
}

test "a fragment that's too short to compare matches nothing" {
  expect closeness(scale, scale[..each(0..=2)]) is none
}

test "exact matches come first, and ties keep their order" {
  tunes: List<List<Pitch>> = [
    [0, 2, 3, 5],
    [0, 0, 0, 0],
    [0, 2, 3, 5, 0, 2, 4, 5],
    [9, 2, 4, 5],
    [7, 9, 11, 12],
  ]
  expect rank(tunes.map(tune => closeness(tune, [0, 2, 4, 5]))) == [2, 4, 0, 3]
  expect rank([]).is_empty()
}

test "loose matches come last, with the fewest slips first" {
  found: List<Closeness?> = [
    :loose(3), :loose(1), none, :variation, :loose(0), :loose(2), :loose(1), :exact,
  ]
  expect rank(found) == [7, 3, 4, 1, 6, 5, 0]
}

fn steps(melody: [Pitch]) -> List<Int> {
  List.filled_by(melody.size - 1, i => melody[i + 1] - melody[i])
}

// This reads the rule as literally as it can, by trying other pitches for each note in turn.
fn slow_closeness(passage: [Pitch], fragment: [Pitch]) -> Closeness? {
  if steps(passage) == steps(fragment) { return :exact }
  for odd in 0..fragment.size {
    for pitch in -4..=6 {
      var changed: List<Pitch> = copy fragment
      changed[odd] = pitch
      if steps(passage) == steps(changed) { return :variation }
    }
  }

  none
}

test "matching agrees with trying every change of one note" (a: [u8; 5], b: [u8; 5]) {
  (passage, fragment) = (a.map(it => Pitch(it % 3)), b.map(it => Pitch(it % 3)))
  expect closeness(passage, fragment) == slow_closeness(passage, fragment)
}

// With few pitches and long runs, passages overlap, and many nearly match.
test "a whole tune is as close as its closest passage" (
  notes: List<(Bool, u8)>,
  from: u8,
  size: u8,
  odd_notes: List<(u8, u8)>,
) {
  tune = notes.flat_map(
    ((is_high, length)) => List.filled(Int(length % 6), Pitch(if is_high { 2 } else { 0 }))
  )
  if tune.size < 3 { return }
  start = Int(from) % (tune.size - 2)
  var fragment: List<Pitch> = copy tune[start..min(start + 3 + Int(size % 20), tune.size)]
  for (at, pitch) in odd_notes[..min(odd_notes.size, 3)] {
    fragment[Int(at) % fragment.size] = pitch % 3
  }

  found = List.filled_by(
    tune.size - fragment.size + 1,
    at => slow_closeness(tune[at..at + fragment.size], fragment),
  )
  best: Closeness? = if found.has(:exact) {
    :exact
  } else if found.has(:variation) {
    :variation
  } else {
    none
  }

  expect note_for_note(tune, fragment) == best
  expect if best is none {
    closeness(tune, fragment) is none | some(:loose(_))
  } else {
    closeness(tune, fragment) == best
  }
}
