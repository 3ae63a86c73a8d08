import ./plain_slips { Memory }

const wanted: List<Interval> = [0, 4, 7, 9, 0, 4, 2, 11]

test "an outline is found in any key, at either end of a tune" {
  up = each(0..12)
  moved = wanted.map(note => Interval((Int(note) + up) % 12))
  expect nearest(moved, wanted) == Nearest { start: 0, slips: 0 }
  expect nearest([1, 3] + moved, wanted) == Nearest { start: 2, slips: 0 }
}

test "a tune that's shorter than the fragment lacks the rest of its notes" {
  expect nearest(wanted[..5], wanted) == Nearest { start: 0, slips: 3 }
  expect nearest(wanted[3..], wanted) == Nearest { start: 0, slips: 3 }
  expect nearest(wanted[..4], wanted) is none and nearest([], wanted) is none
}

test "the nearest passage is the one that trying them all finds" (memory: Memory) {
  (tune, fragment) = (memory.tune(), memory.fragment())
  outline = outlines.of_fragment(fragment)
  if outline.size <= most_slips { return }
  best = plain_slips.best_stretch(tune, fragment) else never
  due: Nearest? = if best.slips <= 3 {
    Nearest { start: best.start, slips: best.slips }
  } else {
    none
  }

  expect nearest(outlines.of(tune), outline) == due
}
