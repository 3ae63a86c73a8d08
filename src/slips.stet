// Finds a fragment's outline in a tune's, in any key. A slip is one note changed, added or left
// out.
import ../share/outlines { Interval, SlipCount, most_fragment_notes, most_slips }
import ../share/score { Pitch }

part proofs/slips

// ## What slips are

// The fewest that turn `wanted`, moved `up` by so many semitones, into `passage`.
pub spec fn slips_between(passage: [Interval], wanted: [Interval], up: Int) -> Int {
  claim max(0, passage.size - wanted.size) <= result <= passage.size + wanted.size
  claim result >= wanted.size - passage.size

  if passage.is_empty() or wanted.is_empty() { return passage.size + wanted.size }
  is_changed = Int(passage[0]) != (Int(wanted[0]) + up) % 12
  paired = slips_between(passage[1..], wanted[1..], up) + (if is_changed { 1 } else { 0 })
  extra = slips_between(passage[1..], wanted, up) + 1
  missing = slips_between(passage, wanted[1..], up) + 1
  min(paired, min(extra, missing))
}

// Some passage that begins at `start` has no more slips than that, in some key.
pub spec fn is_within(tune: [Interval], wanted: [Interval], start: Int, slips: Int) -> Bool {
  0 <= start <= tune.size and any up in 0..12 {
    any end in start..=tune.size { slips_between(tune[start..end], wanted, up) <= slips }
  }
}

// No passage has fewer slips, and no earlier one has as few.
pub spec fn is_nearest(found: Nearest, tune: [Interval], wanted: [Interval]) -> Bool {
  found.start < tune.size
    and is_within(tune, wanted, found.start, found.slips)
    and (every start in 0..tune.size { not is_within(tune, wanted, start, found.slips - 1) })
    and every start in 0..found.start { not is_within(tune, wanted, start, found.slips) }
}

// README.md's table, stated apart from `slips_allowed` so that a mistake in either shows.
spec fn allowance(size: Int) -> Int {
  if size < 6 { -1 } else { min(size / 4 - 1, 3) }
}

// ## Where the nearest passage starts

pub data Nearest { start: Size, slips: SlipCount }

// A set of a fragment's tails. Bit n stands for its last n notes.
type Tails = u32

// The twelve keys are tried side by side. Four of them come twice, which fills a vector.
const lanes = 16
type InEachKey = [Tails; lanes]

// Returns none if the tune has more slips than the fragment allows.
pub fn within_allowance(tune: [Pitch], fragment: [Pitch]) -> Nearest? {
  spec outline = outlines.of(tune)
  spec opening = outlines.of_fragment(fragment)
  claim never panics
  claim (result is not none)
    == any start in 0..outline.size { is_within(outline, opening, start, allowance(opening.size)) }
  claim if result is some(found) { is_nearest(found, outline, opening) }

  wanted = outlines.of_fragment(fragment)
  allowed = try outlines.slips_allowed(wanted.size)
  found = try nearest(outlines.of(tune), wanted)
  if found.slips <= allowed { found } else { none }
}

// Of the passages with the fewest slips, finds the first, unless they have more than any fragment
// allows. Every search does this for every tune, so it's Wu and Manber's algorithm, which takes a
// few instructions for each of the tune's notes, whatever they are.
simd fn nearest(tune: [Interval], wanted: [Interval]) -> Nearest? {
  require most_slips < wanted.size <= most_fragment_notes
  claim match result {
    some(found) => is_nearest(found, tune, wanted)
    none => every start in 0..tune.size { not is_within(tune, wanted, start, most_slips) }
  }

  opened_by = tails_by_first_note(wanted)

  // `within[n]` has the tails that n slips or fewer turn into a passage that begins at `start`.
  // Past the tune's end, each of a tail's notes has to be left out.
  var within: [InEachKey; 4] = [[0b1; lanes], [0b11; lanes], [0b111; lanes], [0b1111; lanes]]
  var best: Nearest? = none
  for start in reverse 0..tune.size {
    invariant are_tails_within(within, tune[start..], wanted)
    invariant is_best_from(best, tune, wanted, start)

    spec later = within
    spec later_best = best
    within = one_note_earlier(within, opened_by[Int(tune[start])])
    proof tails_follow_the_note(later, within, opened_by[Int(tune[start])], tune[start..], wanted)
    proof whole_tail_is_the_fragment(within, tune, wanted, start)
    for slips in reverse 0..=most_slips {
      invariant if slips < (later_best?.slips else most_slips) {
        best is some(found)
          and found.start == start
          and found.slips == slips + 1
          and is_within(tune, wanted, start, slips + 1)
      } else {
        best == later_best
      }

      if slips > (best?.slips else most_slips) { continue }
      if not has_in_any_key(within[slips], wanted.size) { break }
      best = Nearest { start, slips }
    }
  }

  best
}

fn tails_by_first_note(wanted: [Interval]) -> [InEachKey; 12] {
  require wanted.size <= most_fragment_notes
  claim every note in 0..12 { are_tails_opened_by(result[note], wanted, note) }

  var tails = [[Tails(0); lanes]; 12]
  for at, note in wanted {
    invariant are_tails_sorted(tails, wanted, at, 0)

    for up in 0..lanes {
      invariant are_tails_sorted(tails, wanted, at, up)

      tails[(Int(note) + up) % 12][up] |= Tails(1) << (wanted.size - at)
    }
  }

  tails
}

// `agreeing` has the tails that begin with the tune's earlier note.
inline fn one_note_earlier(later: [InEachKey; 4], agreeing: InEachKey) -> [InEachKey; 4] {
  claim is_one_note_earlier(result, later, agreeing)

  var here = [[Tails(0); lanes]; 4]
  for up in 0..lanes { here[0][up] = (longer(later[0][up]) & agreeing[up]) | 1 }
  for slips in 1..=most_slips {
    for up in 0..lanes {
      same = longer(later[slips][up]) & agreeing[up]
      changed = longer(later[slips - 1][up])
      extra = later[slips - 1][up]
      missing = longer(here[slips - 1][up])
      here[slips][up] = same | changed | extra | missing
    }
  }

  here
}

// Takes one more note into each tail. Only bits that stand for no tail could be shifted out.
inline fn longer(tails: Tails) -> Tails { tails <<% 1 }

inline fn has_in_any_key(tails: InEachKey, size: Size) -> Bool {
  require size <= most_fragment_notes
  claim result == any up in 0..lanes { has(tails[up], size) }

  var in_any = Tails(0)
  for up in 0..lanes { in_any |= tails[up] }
  (in_any >> size) & 1 == 1
}

// ## What its slips are

// What the tune does. `at` is a position in the passage, and `wanted_at` one in the fragment.
pub type Slip = changed(at: Size, wanted_at: Size) | extra(at: Size) | missing(wanted_at: Size)

// The slips turn the fragment's outline, moved `up` by so many semitones, into `tune[start..end]`.
pub data Alignment { start: Size, end: Size, up: Size, slips: List<Slip> }

pub spec fn is_in_range(slip: Slip, passage_size: Int, wanted_size: Int) -> Bool {
  match slip {
    :changed(at, wanted_at) => at < passage_size and wanted_at < wanted_size
    :extra(at) => at < passage_size
    :missing(wanted_at) => wanted_at < wanted_size
  }
}

// Going back from the ends, each note is either the last slip's, or is the same in both.
spec fn turn_into(slips: [Slip], passage: [Interval], wanted: [Interval], up: Int) -> Bool {
  (last, last_wanted) = (passage.size - 1, wanted.size - 1)
  earlier = slips[..max(slips.size - 1, 0)]
  match slips.last() {
    some(:changed(at, wanted_at)) if (at, wanted_at) == (last, last_wanted) =>
      turn_into(earlier, passage[..last], wanted[..last_wanted], up)
    some(:extra(at)) if at == last => turn_into(earlier, passage[..last], wanted, up)
    some(:missing(wanted_at)) if wanted_at == last_wanted =>
      turn_into(earlier, passage, wanted[..last_wanted], up)
    _ if last < 0 or last_wanted < 0 => slips.is_empty() and last == last_wanted
    else => Int(passage[last]) == (Int(wanted[last_wanted]) + up) % 12
      and turn_into(slips, passage[..last], wanted[..last_wanted], up)
  }
}

// Gives the longest passage that's as near as the one that was found, and starts where it does.
pub fn align(tune: [Interval], wanted: [Interval], found: Nearest) -> Alignment {
  proved require is_nearest(found, tune, wanted) and most_slips < wanted.size <= most_fragment_notes
  claim never panics
  claim result.start == found.start and result.start < result.end <= tune.size and result.up < 12
  claim slips_between(tune[result.start..result.end], wanted, result.up) == found.slips
  claim every end in result.end + 1..=tune.size {
    every up in 0..12 {
      slips_between(tune[result.start..end], wanted, up) > found.slips
    }
  }

  claim result.slips.size == found.slips
  claim turn_into(result.slips, tune[result.start..result.end], wanted, result.up)
  claim every slip in result.slips { is_in_range(slip, result.end - result.start, wanted.size) }

  start = found.start
  for end in reverse start..=min(start + wanted.size + found.slips, tune.size) {
    invariant every later in end + 1..=tune.size {
      every up in 0..12 { slips_between(tune[start..later], wanted, up) > found.slips }
    }

    for up in 0..12 {
      invariant every tried in 0..up {
        slips_between(tune[start..end], wanted, tried) > found.slips
      }

      costs = costs_of_tails(tune[start..end], wanted, up)
      if costs[0][0] == found.slips {
        return Alignment { start, end, up, slips: tell(tune[start..end], wanted, up, costs) }
      }
    }
  }

  panic("`nearest` found a passage with that many slips")
}

// `result[at][wanted_at]` is the fewest slips between what's left of each from there on.
fn costs_of_tails(passage: [Interval], wanted: [Interval], up: Size) -> List<List<Int>> {
  proved require passage.size <= most_fragment_notes + most_slips
    and wanted.size <= most_fragment_notes
  claim never panics
  claim are_costs_from(result, passage, wanted, up, 0)

  var costs = List.filled(passage.size + 1, List<Int>())
  for at in reverse 0..=passage.size {
    invariant are_costs_from(costs, passage, wanted, up, at + 1)

    var row = List.filled(wanted.size + 1, 0)
    for wanted_at in reverse 0..=wanted.size {
      invariant row.size == wanted.size + 1 and every done in wanted_at + 1..=wanted.size {
        row[done] == slips_between(passage[at..], wanted[done..], up)
      }

      row[wanted_at] = if at == passage.size or wanted_at == wanted.size {
        passage.size - at + wanted.size - wanted_at
      } else {
        paired = costs[at + 1][wanted_at + 1] + Int(differs(passage[at], wanted[wanted_at], up))
        min(paired, min(costs[at + 1][wanted_at], row[wanted_at + 1]) + 1)
      }
    }

    costs[at] = row
  }

  costs
}

fn differs(note: Interval, wanted: Interval, up: Size) -> Bool { (wanted + up) % 12 != note }

// Walks through both, always taking a way that needs no more slips than it has to.
fn tell(passage: [Interval], wanted: [Interval], up: Size, costs: [List<Int>]) -> List<Slip> {
  proved require are_costs_from(costs, passage, wanted, up, 0)
  claim never panics
  claim result.size == slips_between(passage, wanted, up) and turn_into(result, passage, wanted, up)
  claim every slip in result { is_in_range(slip, passage.size, wanted.size) }

  var slips = List<Slip>(), at = 0, wanted_at = 0
  while at < passage.size or wanted_at < wanted.size {
    invariant 0 <= at <= passage.size and 0 <= wanted_at <= wanted.size
    invariant slips.size + costs[at][wanted_at] == costs[0][0]
    invariant every slip in slips { is_in_range(slip, at, wanted_at) }
    invariant turn_into(slips, passage[..at], wanted[..wanted_at], up)

    left = costs[at][wanted_at]
    can_pair = at < passage.size and wanted_at < wanted.size
    is_changed = can_pair and differs(passage[at], wanted[wanted_at], up)
    if can_pair and costs[at + 1][wanted_at + 1] + Int(is_changed) == left {
      if is_changed { slips.push(:changed(at, wanted_at)) }
      (at, wanted_at) = (at + 1, wanted_at + 1)
    } else if at < passage.size and costs[at + 1][wanted_at] + 1 == left {
      slips.push(:extra(at))
      at += 1
    } else {
      slips.push(:missing(wanted_at))
      wanted_at += 1
    }
  }

  slips
}
