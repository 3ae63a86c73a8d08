import ./plain_slips { Memory }

const wanted: List<Interval> = [0, 4, 7, 9, 0, 4, 2, 11]

test "an outline is found in any key, at either end of a tune" {
  up = each(0..12)
  moved = wanted.map(note => Interval((Int(note) + up) % 12))
  expect nearest(moved, wanted) == Nearest { start: 0, slips: 0 }
  expect nearest([1, 3] + moved, wanted) == Nearest { start: 2, slips: 0 }
}

test "a tune that's shorter than the fragment lacks the rest of its notes" {
  expect nearest(wanted[..5], wanted) == Nearest { start: 0, slips: 3 }
  expect nearest(wanted[3..], wanted) == Nearest { start: 0, slips: 3 }
  expect nearest(wanted[..4], wanted) is none and nearest([], wanted) is none
}

test "the nearest passage is the one that trying them all finds" (memory: Memory) {
  (tune, fragment) = (memory.tune(), memory.fragment())
  outline = outlines.of_fragment(fragment)
  if outline.size <= most_slips { return }
  best = plain_slips.best_stretch(tune, fragment) else never
  due: Nearest? = if best.slips <= 3 {
    Nearest { start: best.start, slips: best.slips }
  } else {
    none
  }

  expect nearest(outlines.of(tune), outline) == due
}

fn aligned(tune: [Interval]) -> Alignment { align(tune, wanted, nearest(tune, wanted) else never) }

test "a slip is a note that the tune changes, adds or lacks" {
  expect aligned([0, 4, 7, 10, 0, 4, 2, 11]).slips == [:changed(3, 3)]
  expect aligned([0, 4, 7, 9, 11, 0, 4, 2, 11]).slips == [:extra(4)]
  expect aligned([0, 4, 7, 9, 4, 2, 11]).slips == [:missing(4)]
}

test "a passage takes in a wrong note at either end, since it's then earlier or longer" {
  expect aligned([3, 1, 4, 7, 9, 0, 4, 2, 10, 3])
    == Alignment { start: 1, end: 9, up: 0, slips: [:changed(0, 0), :changed(7, 7)] }
}

test "the passage is the first and longest, and its slips turn the fragment into it" (
  memory: Memory,
) {
  (tune, outline) = (outlines.of(memory.tune()), outlines.of_fragment(memory.fragment()))
  due = plain_slips.loose_stretch(memory.tune(), memory.fragment()) else return
  found = align(tune, outline, nearest(tune, outline) else never)
  expect (found.start, found.end, found.slips.size) == (due.start, due.end, due.slips)

  passage = tune[found.start..found.end]
  var notes = outline.map(note => Interval((note + found.up) % 12)), added = 0
  for slip in found.slips {
    match slip {
      :changed(at, wanted_at) => {
        expect at == wanted_at + added and notes[at] != passage[at]
        notes[at] = passage[at]
      }
      :extra(at) => {
        notes.insert(at, passage[at])
        added += 1
      }
      :missing(wanted_at) => {
        _ = notes.remove(wanted_at + added)
        added -= 1
      }
    }
  }

  expect notes == passage
}
