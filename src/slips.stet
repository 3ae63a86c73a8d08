// Finds a fragment's outline in a tune's, in any key. A slip is one note changed, added or left
// out.
import ../share/outlines { Interval, SlipCount, most_fragment_notes, most_slips }

// ## Where the nearest passage starts

pub data Nearest { start: Size, slips: SlipCount }

// A set of a fragment's tails. Bit n stands for its last n notes.
type Tails = u32

// The twelve keys are tried side by side. Four of them come twice, which fills a vector.
const lanes = 16
type InEachKey = [Tails; lanes]

// Of the passages with the fewest slips, finds the first, unless they have more than any fragment
// allows. Every search does this for every tune, so it's Wu and Manber's algorithm, which takes a
// few instructions for each of the tune's notes, whatever they are.
pub simd fn nearest(tune: [Interval], wanted: [Interval]) -> Nearest? {
  require most_slips < wanted.size <= most_fragment_notes

  opened_by = tails_by_first_note(wanted)

  // `within[n]` has the tails that n slips or fewer turn into a passage that begins at `start`.
  // Past the tune's end, each of a tail's notes has to be left out.
  var within: [InEachKey; 4] = [[0b1; lanes], [0b11; lanes], [0b111; lanes], [0b1111; lanes]]
  var best: Nearest? = none
  for start in reverse 0..tune.size {
    within = one_note_earlier(within, opened_by[Int(tune[start])])
    for slips in reverse 0..=most_slips {
      if slips > (best?.slips else most_slips) { continue }
      if not has_in_any_key(within[slips], wanted.size) { break }
      best = Nearest { start, slips }
    }
  }

  best
}

fn tails_by_first_note(wanted: [Interval]) -> [InEachKey; 12] {
  require wanted.size <= most_fragment_notes

  var tails = [[Tails(0); lanes]; 12]
  for at, note in wanted {
    for up in 0..lanes {
      tails[(Int(note) + up) % 12][up] |= Tails(1) << (wanted.size - at)
    }
  }

  tails
}

// `agreeing` has the tails that begin with the tune's earlier note.
inline fn one_note_earlier(later: [InEachKey; 4], agreeing: InEachKey) -> [InEachKey; 4] {
  var here = [[Tails(0); lanes]; 4]
  for up in 0..lanes { here[0][up] = (longer(later[0][up]) & agreeing[up]) | 1 }
  for slips in 1..=most_slips {
    for up in 0..lanes {
      same = longer(later[slips][up]) & agreeing[up]
      changed = longer(later[slips - 1][up])
      extra = later[slips - 1][up]
      missing = longer(here[slips - 1][up])
      here[slips][up] = same | changed | extra | missing
    }
  }

  here
}

// Takes one more note into each tail. Only bits that stand for no tail could be shifted out.
inline fn longer(tails: Tails) -> Tails { tails <<% 1 }

inline fn has_in_any_key(tails: InEachKey, size: Size) -> Bool {
  require size <= most_fragment_notes

  var in_any = Tails(0)
  for up in 0..lanes { in_any |= tails[up] }
  (in_any >> size) & 1 == 1
}
