// Lemmas for the claims in matching.stet.
part of matching

proof fn opening_fits_too(tune: [Pitch], fragment: [Pitch], size: Int, start: Int) {
  require fewest_notes <= size <= fragment.size
  claim if fit_at(tune, fragment, start) is not none {
    fit_at(tune, fragment[..size], start) is not none
  }

  match fit_at(tune, fragment, start) {
    some(:exact) => prove has_same_steps(tune, fragment[..size], start)
    some(:variation(odd)) => prove agrees_but_for(tune, fragment[..size], start, min(odd, size - 1))
    none => {}
  }
}

proof fn no_passage_is_skipped(
  tune: [Pitch],
  fragment: [Pitch],
  start: Int,
  head: Size,
  tail: Size,
) {
  spec last = fragment.size - 1

  require fragment.size >= fewest_notes and 0 <= start < tune.size - last
  require stops_at_misstep(tune, fragment, start, head)
  require stops_at_misstep(tune.reversed(), fragment.reversed(), tune.size - 1 - last - start, tail)

  claim if fit_at(tune, fragment, start) is some(:exact) { head > last }
  claim if fit_at(tune, fragment, start) is some(:variation(_)) {
    head >= last
      or tail >= last
      or (head + tail >= last and tune[start] - fragment[0] == tune[start + last] - fragment[last])
  }

  if head <= last and has_same_steps(tune, fragment, start) {
    steps_add_up(tune, fragment, start, head)
  }
}

proof fn steps_add_up(tune: [Pitch], fragment: [Pitch], start: Int, at: Int) {
  require has_same_steps(tune, fragment, start) and 0 <= at < fragment.size
  claim tune[start + at] - tune[start] == fragment[at] - fragment[0]

  if at > 0 { steps_add_up(tune, fragment, start, at - 1) }
}

proof fn key_changes_no_fit(
  tune: [Pitch],
  moved_tune: [Pitch],
  tune_up: Int,
  fragment: [Pitch],
  moved_fragment: [Pitch],
  fragment_up: Int,
) {
  require fragment.size >= fewest_notes
  require is_moved(moved_tune, tune, tune_up) and is_moved(moved_fragment, fragment, fragment_up)
  claim every start in 0..tune.size {
    fit_at(moved_tune, moved_fragment, start) == fit_at(tune, fragment, start)
  }

  claim note_for_note(moved_tune, moved_fragment) == note_for_note(tune, fragment)
}
