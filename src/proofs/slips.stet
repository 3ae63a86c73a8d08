// What the loops in slips.stet keep true, and lemmas for its claims.
part of slips

// ## Passages that may end anywhere

// The fewest slips of any passage that `rest` begins with.
spec fn slips_to_open(rest: [Interval], wanted: [Interval], up: Int) -> Int {
  claim 0 <= result <= wanted.size

  if rest.is_empty() or wanted.is_empty() { return wanted.size }
  is_changed = Int(rest[0]) != (Int(wanted[0]) + up) % 12
  paired = slips_to_open(rest[1..], wanted[1..], up) + (if is_changed { 1 } else { 0 })
  min(paired, min(slips_to_open(rest[1..], wanted, up), slips_to_open(rest, wanted[1..], up)) + 1)
}

proof fn no_opening_has_fewer(rest: [Interval], wanted: [Interval], up: Int, size: Int) {
  require 0 <= size <= rest.size
  claim slips_to_open(rest, wanted, up) <= slips_between(rest[..size], wanted, up)

  if size > 0 and wanted.size > 0 {
    no_opening_has_fewer(rest[1..], wanted[1..], up, size - 1)
    no_opening_has_fewer(rest[1..], wanted, up, size - 1)
    no_opening_has_fewer(rest, wanted[1..], up, size)
  }
}

// The size of an opening that has just that many.
spec fn best_size(rest: [Interval], wanted: [Interval], up: Int) -> Int {
  claim 0 <= result <= rest.size
  claim slips_between(rest[..result], wanted, up) <= slips_to_open(rest, wanted, up)

  if rest.is_empty() or wanted.is_empty() { return 0 }
  fewest = slips_to_open(rest, wanted, up)
  if fewest == slips_to_open(rest, wanted[1..], up) + 1 { return best_size(rest, wanted[1..], up) }
  if fewest == slips_to_open(rest[1..], wanted, up) + 1 {
    return best_size(rest[1..], wanted, up) + 1
  }

  best_size(rest[1..], wanted[1..], up) + 1
}

// ## Sets of tails

spec fn has(tails: Tails, size: Int) -> Bool { 0 <= size < 32 and (tails >> size) & 1 == 1 }

spec fn are_tails_opened_by(tails: InEachKey, wanted: [Interval], note: Int) -> Bool {
  every up in 0..lanes {
    every size in 1..=wanted.size {
      has(tails[up], size) == ((Int(wanted[wanted.size - size]) + up) % 12 == note)
    }
  }
}

// It has the tails that begin before `at`, and the one that begins there in the first `keys` lanes.
spec fn are_tails_sorted(tails: [InEachKey; 12], wanted: [Interval], at: Int, keys: Int) -> Bool {
  every note in 0..12 {
    every up in 0..lanes {
      every size in 1..=wanted.size {
        first = wanted.size - size
        has(tails[note][up], size)
          == ((first < at or (first == at and up < keys))
            and (Int(wanted[first]) + up) % 12 == note)
      }
    }
  }
}

spec fn are_tails_within(within: [InEachKey; 4], rest: [Interval], wanted: [Interval]) -> Bool {
  every slips in 0..4 {
    every up in 0..lanes {
      every size in 0..=wanted.size {
        has(within[slips][up], size)
          == (slips_to_open(rest, wanted[wanted.size - size..], up % 12) <= slips)
      }
    }
  }
}

spec fn is_one_note_earlier(
  here: [InEachKey; 4],
  later: [InEachKey; 4],
  agreeing: InEachKey,
) -> Bool {
  every up in 0..lanes {
    here[0][up] == ((later[0][up] <<% 1) & agreeing[up]) | 1 and every slips in 1..4 {
      here[slips][up]
        == ((later[slips][up] <<% 1) & agreeing[up])
          | (later[slips - 1][up] <<% 1)
          | later[slips - 1][up]
          | (here[slips - 1][up] <<% 1)
    }
  }
}

proof fn tails_follow_the_note(
  later: [InEachKey; 4],
  here: [InEachKey; 4],
  agreeing: InEachKey,
  rest: [Interval],
  wanted: [Interval],
) {
  require rest.size > 0 and wanted.size <= most_fragment_notes
  require are_tails_within(later, rest[1..], wanted)
    and are_tails_opened_by(agreeing, wanted, rest[0])
  require is_one_note_earlier(here, later, agreeing)
  claim are_tails_within(here, rest, wanted)

  prove every slips in 0..4 {
    every up in 0..lanes {
      every size in 0..=wanted.size {
        has(here[slips][up], size)
          == (slips_to_open(rest, wanted[wanted.size - size..], up % 12) <= slips)
      }
    }
  } by {
    tail_follows_the_note(later, here, agreeing, rest, wanted, slips, up, size)
  }
}

proof fn tail_follows_the_note(
  later: [InEachKey; 4],
  here: [InEachKey; 4],
  agreeing: InEachKey,
  rest: [Interval],
  wanted: [Interval],
  slips: Int,
  up: Int,
  size: Int,
) {
  require rest.size > 0 and wanted.size <= most_fragment_notes
  require are_tails_within(later, rest[1..], wanted)
    and are_tails_opened_by(agreeing, wanted, rest[0])
  require is_one_note_earlier(here, later, agreeing)
  require 0 <= slips < 4 and 0 <= up < lanes and 0 <= size <= wanted.size
  claim has(here[slips][up], size)
    == (slips_to_open(rest, wanted[wanted.size - size..], up % 12) <= slips)

  if slips > 0 and size > 0 {
    tail_follows_the_note(later, here, agreeing, rest, wanted, slips - 1, up, size - 1)
  }
}

proof fn whole_tail_is_the_fragment(
  within: [InEachKey; 4],
  tune: [Interval],
  wanted: [Interval],
  start: Int,
) {
  require 0 <= start < tune.size and are_tails_within(within, tune[start..], wanted)
  claim every slips in 0..4 {
    is_within(tune, wanted, start, slips)
      == any up in 0..lanes { has(within[slips][up], wanted.size) }
  }

  prove every up in 0..12 {
    every end in start..=tune.size {
      slips_to_open(tune[start..], wanted, up) <= slips_between(tune[start..end], wanted, up)
    }
  } by {
    no_opening_has_fewer(tune[start..], wanted, up, end - start)
  }

  prove every up in 0..12 {
    slips_between(tune[start..start + best_size(tune[start..], wanted, up)], wanted, up)
      <= slips_to_open(tune[start..], wanted, up)
  }
}

// As `nearest` claims, for the passages that begin at `from` or later.
spec fn is_best_from(best: Nearest?, tune: [Interval], wanted: [Interval], from: Int) -> Bool {
  match best {
    some(found) => from <= found.start < tune.size
      and is_within(tune, wanted, found.start, found.slips)
      and (every start in from..tune.size { not is_within(tune, wanted, start, found.slips - 1) })
      and every start in from..found.start { not is_within(tune, wanted, start, found.slips) }
    none => every start in from..tune.size { not is_within(tune, wanted, start, most_slips) }
  }
}

// ## The table of costs

spec fn are_costs_from(
  costs: [List<Int>],
  passage: [Interval],
  wanted: [Interval],
  up: Int,
  from: Int,
) -> Bool {
  costs.size == passage.size + 1 and every at in max(from, 0)..=passage.size {
    costs[at].size == wanted.size + 1 and every wanted_at in 0..=wanted.size {
      costs[at][wanted_at] == slips_between(passage[at..], wanted[wanted_at..], up)
    }
  }
}
