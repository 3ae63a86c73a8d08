// Finds a fragment's outline in a tune's, in any key. A slip is one note changed, added or left
// out.
import ../share/outlines { Interval, SlipCount, most_fragment_notes, most_slips }
import ../share/score { Pitch }

// ## Where the nearest passage starts

pub data Nearest { start: Size, slips: SlipCount }

// A set of a fragment's tails. Bit n stands for its last n notes.
type Tails = u32

// The twelve keys are tried side by side. Four of them come twice, which fills a vector.
const lanes = 16
type InEachKey = [Tails; lanes]

// Returns none if the tune has more slips than the fragment allows.
pub fn within_allowance(tune: [Pitch], fragment: [Pitch]) -> Nearest? {
  wanted = outlines.of_fragment(fragment)
  allowed = try outlines.slips_allowed(wanted.size)
  found = try nearest(outlines.of(tune), wanted)
  if found.slips <= allowed { found } else { none }
}

// Of the passages with the fewest slips, finds the first, unless they have more than any fragment
// allows. Every search does this for every tune, so it's Wu and Manber's algorithm, which takes a
// few instructions for each of the tune's notes, whatever they are.
simd fn nearest(tune: [Interval], wanted: [Interval]) -> Nearest? {
  require most_slips < wanted.size <= most_fragment_notes

  opened_by = tails_by_first_note(wanted)

  // `within[n]` has the tails that n slips or fewer turn into a passage that begins at `start`.
  // Past the tune's end, each of a tail's notes has to be left out.
  var within: [InEachKey; 4] = [[0b1; lanes], [0b11; lanes], [0b111; lanes], [0b1111; lanes]]
  var best: Nearest? = none
  for start in reverse 0..tune.size {
    within = one_note_earlier(within, opened_by[Int(tune[start])])
    for slips in reverse 0..=most_slips {
      if slips > (best?.slips else most_slips) { continue }
      if not has_in_any_key(within[slips], wanted.size) { break }
      best = Nearest { start, slips }
    }
  }

  best
}

fn tails_by_first_note(wanted: [Interval]) -> [InEachKey; 12] {
  require wanted.size <= most_fragment_notes

  var tails = [[Tails(0); lanes]; 12]
  for at, note in wanted {
    for up in 0..lanes {
      tails[(Int(note) + up) % 12][up] |= Tails(1) << (wanted.size - at)
    }
  }

  tails
}

// `agreeing` has the tails that begin with the tune's earlier note.
inline fn one_note_earlier(later: [InEachKey; 4], agreeing: InEachKey) -> [InEachKey; 4] {
  var here = [[Tails(0); lanes]; 4]
  for up in 0..lanes { here[0][up] = (longer(later[0][up]) & agreeing[up]) | 1 }
  for slips in 1..=most_slips {
    for up in 0..lanes {
      same = longer(later[slips][up]) & agreeing[up]
      changed = longer(later[slips - 1][up])
      extra = later[slips - 1][up]
      missing = longer(here[slips - 1][up])
      here[slips][up] = same | changed | extra | missing
    }
  }

  here
}

// Takes one more note into each tail. Only bits that stand for no tail could be shifted out.
inline fn longer(tails: Tails) -> Tails { tails <<% 1 }

inline fn has_in_any_key(tails: InEachKey, size: Size) -> Bool {
  require size <= most_fragment_notes

  var in_any = Tails(0)
  for up in 0..lanes { in_any |= tails[up] }
  (in_any >> size) & 1 == 1
}

// ## What its slips are

// What the tune does. `at` is a position in the passage, and `wanted_at` one in the fragment.
pub type Slip = changed(at: Size, wanted_at: Size) | extra(at: Size) | missing(wanted_at: Size)

// The slips turn the fragment's outline, moved `up` by so many semitones, into `tune[start..end]`.
pub data Alignment { start: Size, end: Size, up: Size, slips: List<Slip> }

// Gives the longest passage that's as near as the one that was found, and starts where it does.
pub fn align(tune: [Interval], wanted: [Interval], found: Nearest) -> Alignment {
  start = found.start
  for end in reverse start..=min(start + wanted.size + found.slips, tune.size) {
    for up in 0..12 {
      costs = costs_of_tails(tune[start..end], wanted, up)
      if costs[0][0] == found.slips {
        return Alignment { start, end, up, slips: tell(tune[start..end], wanted, up, costs) }
      }
    }
  }

  panic("`nearest` found a passage with that many slips")
}

// `result[at][wanted_at]` is the fewest slips between what's left of each from there on.
fn costs_of_tails(passage: [Interval], wanted: [Interval], up: Size) -> List<List<Int>> {
  var costs = List.filled(passage.size + 1, List<Int>())
  for at in reverse 0..=passage.size {
    var row = List.filled(wanted.size + 1, 0)
    for wanted_at in reverse 0..=wanted.size {
      row[wanted_at] = if at == passage.size or wanted_at == wanted.size {
        passage.size - at + wanted.size - wanted_at
      } else {
        paired = costs[at + 1][wanted_at + 1] + Int(differs(passage[at], wanted[wanted_at], up))
        min(paired, min(costs[at + 1][wanted_at], row[wanted_at + 1]) + 1)
      }
    }

    costs[at] = row
  }

  costs
}

fn differs(note: Interval, wanted: Interval, up: Size) -> Bool { (wanted + up) % 12 != note }

// Walks through both, always taking a way that needs no more slips than it has to.
fn tell(passage: [Interval], wanted: [Interval], up: Size, costs: [List<Int>]) -> List<Slip> {
  var slips = List<Slip>(), at = 0, wanted_at = 0
  while at < passage.size or wanted_at < wanted.size {
    left = costs[at][wanted_at]
    can_pair = at < passage.size and wanted_at < wanted.size
    is_changed = can_pair and differs(passage[at], wanted[wanted_at], up)
    if can_pair and costs[at + 1][wanted_at + 1] + Int(is_changed) == left {
      if is_changed { slips.push(:changed(at, wanted_at)) }
      (at, wanted_at) = (at + 1, wanted_at + 1)
    } else if at < passage.size and costs[at + 1][wanted_at] + 1 == left {
      slips.push(:extra(at))
      at += 1
    } else {
      slips.push(:missing(wanted_at))
      wanted_at += 1
    }
  }

  slips
}
