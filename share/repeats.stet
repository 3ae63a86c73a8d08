// The order in which a score's bars are played. A remembered scrap can run from the end of a part
// back into its start, or into a second ending, and those bars aren't neighbors on paper.
import ./score { Bar, Score }
import ./ties { Ties }

pub fn unfold(written: Score) -> List<Bar> {
  claim are_bars_at(result, written.bars, order_of(written.bars))

  in_order(written.bars, order_of(written.bars))
}

// The same bars with the same notes, each with its turn, though their ties may differ.
spec fn are_bars_at(played: [Bar], bars: [Bar], positions: [Int]) -> Bool {
  played.size == positions.size and every turn in 0..played.size {
    bars.get(positions[turn]) is some(bar)
      and is_same_bar(played[turn], bar)
      and played[turn].turn == turn
  }
}

spec fn is_same_bar(played: Bar, bar: Bar) -> Bool {
  played.number == bar.number
    and played.symbols.size == bar.symbols.size
    and every i in 0..bar.symbols.size {
      played.symbols[i].id == bar.symbols[i].id and played.symbols[i].note == bar.symbols[i].note
    }
}

// A fragment may have just one end of a repeat. So this is the shortest stretch, as it's played,
// that starts at its first bar and has them all, apart from any that `skipped_ending` lists.
// Usually that's each bar once.
pub fn unfold_fragment(written: Score) -> List<Bar> {
  claim if written.bars.all(bar => bar.closed_by is not :repeat) {
    are_bars_at(result, written.bars, range_list(0, written.bars.size))
  }

  // It never takes a way through its bars that a tune with the same bars wouldn't.
  spec as_tune = order_of(written.bars)
  claim any from in 0..=as_tune.size {
    from + result.size <= as_tune.size
      and are_bars_at(result, written.bars, as_tune[from..from + result.size])
  }

  order = order_of(written.bars)
  last = order.find(written.bars.size - 1) else return []
  skipped = skipped_ending(written)
  wanted = run(0, written.bars.size).filter(at => not skipped.has(at))
  var start = 0
  for at in 0..=last {
    if order[at] == wanted.first() and Set.of(order[at..=last]).size == wanted.size { start = at }
  }

  in_order(written.bars, order[start..=last])
}

// A fragment can't go back from its first ending if no sign says where that part began, so it goes
// straight into the second. Returns the positions of the bars that it then leaves out.
pub fn skipped_ending(written: Score) -> List<Int> {
  bars = written.bars
  first = bars.find_where(bar => bar.ending == 1) else return []
  shows_start = written.opens_part
    or bars[..first].any(bar => bar.closed_by is not :single)
    or bars[..=first].any(bar => bar.opens_repeat)
  if shows_start { return [] }

  repeat_at = end_of_first_time(bars, 0)
  has_second = bars[repeat_at - 1].closed_by is :repeat and bars.get(repeat_at)?.ending == 2
  if has_second { run(0, repeat_at).filter(at => at >= first) } else { [] }
}

fn in_order(bars: [Bar], positions: [Int]) -> List<Bar> {
  claim are_bars_at(result, bars, positions)

  var played = List<Bar>(), ties = Ties()
  for at in positions {
    var bar = Bar { ..bars[at], turn: played.size }
    ties.play(edit bar)
    played.push(bar)
  }

  played
}

// A first ending runs from its "1" to the next repeat sign.
spec fn is_in_first_ending(bars: [Bar], at: Int) -> Bool {
  at < bars.size and any start in 0..=at {
    bars[start].ending == 1 and every i in start..at { bars[i].closed_by is not :repeat }
  }
}

// The bar before a repeat sign is played again, unless it's in a first ending.
spec fn obeys_repeat_signs(played: [Int], bars: [Bar], start: Int, end: Int) -> Bool {
  every at, bar in bars {
    if start <= at < end and bar.closed_by is :repeat {
      played.count_of(at) >= 2 or is_in_first_ending(bars, at)
    }
  }
}

// Returns positions in `bars`.
fn order_of(bars: [Bar]) -> List<Int> {
  claim every at in result { 0 <= at < bars.size }
  claim every at in 0..bars.size { result.has(at) }
  claim if bars.all(bar => bar.closed_by is not :repeat) { result == range_list(0, bars.size) }
  claim obeys_repeat_signs(result, bars, 0, bars.size)

  var played = List<Int>(), start = 0
  while start < bars.size {
    // The bars before `start` are done with, since no repeat reaches back into an earlier part.
    invariant 0 <= start <= bars.size and obeys_repeat_signs(played, bars, 0, start)

    part = part_from(bars, start)
    played.extend(part.played)
    start = part.end
  }

  played
}

data Part { played: List<Int>, end: Int }

fn part_from(bars: [Bar], start: Int) -> Part {
  proved require 0 <= start < bars.size
  claim start < result.end <= bars.size
  claim every at in result.played { start <= at < result.end }
  claim every at in start..result.end { result.played.has(at) }
  claim obeys_repeat_signs(result.played, bars, start, result.end)

  repeat_at = end_of_first_time(bars, start)
  if bars[repeat_at - 1].closed_by is not :repeat {
    return Part { played: run(start, repeat_at), end: repeat_at }
  }

  first_ending =
    start + (bars[start..repeat_at].find_where(bar => bar.ending == 1) else (repeat_at - start))
  end = end_of_second_ending(bars, repeat_at, repeat_at - first_ending)
  both_times = run(start, repeat_at) + run(start, first_ending) + run(repeat_at, end)

  // A repeat sign that closes the second ending has no new bars to repeat, so it repeats them all.
  goes_again = end > repeat_at and bars[end - 1].closed_by is :repeat
  Part { played: if goes_again { both_times + both_times } else { both_times }, end }
}

fn run(start: Int, end: Int) -> List<Int> {
  claim result == range_list(start, end)
  claim every at in start..end { result.count_of(at) >= 1 }

  List.filled_by(end - start, i => start + i)
}

// Returns the position after the part's first time through, which is where any repeat sign is. A
// double bar ends a part, unless "|:" or a first ending shows that a repeat sign is still to come.
fn end_of_first_time(bars: [Bar], start: Int) -> Int {
  proved require 0 <= start < bars.size
  claim start < result <= bars.size
  claim every at in start..result - 1 { bars[at].closed_by is not :repeat }

  var awaits_repeat = bars[start].opens_repeat or bars[start].ending == 1
  for next in start + 1..bars.size {
    if bars[next].ending == 1 { awaits_repeat = true }
    line = bars[next - 1].closed_by
    if bars[next].opens_repeat or line is :repeat or (line is :double and not awaits_repeat) {
      return next
    }
  }

  bars.size
}

// Players often don't mark where a second ending stops. It's then as long as the first.
fn end_of_second_ending(bars: [Bar], start: Int, size_of_first: Int) -> Int {
  proved require 0 <= start <= bars.size and size_of_first >= 0
  claim start <= result <= bars.size
  claim every at in start..result - 1 { bars[at].closed_by is :single }

  if bars.get(start)?.ending != 2 { return start }
  latest = min(start + size_of_first, bars.size)
  for at in start..latest {
    if bars[at].opens_repeat or bars[at].ending == 1 { return at }
    if bars[at].closed_by is not :single { return at + 1 }
  }

  latest
}
