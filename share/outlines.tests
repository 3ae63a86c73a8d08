test "octaves are ignored, and then each run is one note" {
  // G G g A B B G
  melody: List<Pitch> = [7, 7, 19, 9, 11, 11, 7]
  expect of(melody) == [0, 2, 4, 0] and run_starts(melody) == [0, 3, 4, 6]
}

test "notes below middle C and below the first note are in the same octave as the rest" {
  expect of([2, -10, -1, 11, -13, 0]) == [0, 9, 10]
}

test "a drone's outline is one note, and silence has none" {
  expect of([5, 5, 17, 5]) == [0] and of([]).is_empty() and of_fragment([]).is_empty()
}

test "a fragment's outline is cut to 24 notes, after its runs are joined" {
  runs = each(23, 24, 25, 64)
  fragment = List.filled_by(runs * 2, at => Pitch(at / 2 % 5))
  expect of(fragment).size == runs
  expect of_fragment(fragment) == of(fragment)[..min(runs, 24)]
}

test "a longer outline allows more slips" {
  expect [0, 5].all(size => slips_allowed(size) is none) and fewest_fragment_notes == 6
  expect [6, 7, 8, 11, 12, 15, 16, 24].filter_map(size => slips_allowed(size))
    == [0, 0, 1, 1, 2, 2, 3, 3]
}
