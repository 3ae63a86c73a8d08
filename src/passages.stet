// One stretch of a tune that has a fragment, as it's played: its bars, its marks and how it
// differs.
import ../share/melodies { PlayedNote, pitches_of }
import ../share/outlines
import ../share/places { Marks, PlayedPlace }
import ../share/score { Pitch }
import ./matching { Closeness, Fit }
import ./slips { Slip }

// The tune's note that differs. `position` counts the fragment's notes from 1.
pub data OddNote { position: Int, letter: Text, semitones_above: Int }

// A run of a loose match, named by its first note. `position` counts the fragment's notes from 1.
pub data TuneNote { bar: Int, letter: Text }
pub data FragmentNote { position: Int, letter: Text }
pub type ShownSlip = changed(TuneNote, FragmentNote) | extra(TuneNote) | missing(FragmentNote)

// One place where a tune has the fragment. Its bars are in the order that they're played. Its marks
// are for the bars that `repeats.unfold` gives, from `first_turn` to `last_turn`.
pub data Passage {
  bars: List<Int>,
  first_turn: Int,
  last_turn: Int,
  marks: Marks<PlayedPlace>,
  semitones_above: Int,
  odd_note: OddNote?,
  slips: List<ShownSlip> = [],
}

// ## What should be marked

// A passage is marked if it's exact, or if it's a variation and the tune has nothing closer.
spec fn marked_fit(played: [PlayedNote], wanted: [Pitch], best: Closeness, start: Int) -> Fit? {
  if wanted.size < matching.fewest_notes or not (0 <= start <= played.size - wanted.size) {
    return none
  }

  fit = matching.fit_at(pitches_of(played), wanted, start)
  if fit is some(:exact) or best is :variation { fit } else { none }
}

// There's one passage for each start before `end` that's marked, in order.
spec fn are_passages_of(
  passages: [Passage],
  played: [PlayedNote],
  wanted: [Pitch],
  best: Closeness,
  end: Int,
) -> Bool {
  starts = range_list(0, end).filter(start => marked_fit(played, wanted, best, start) is not none)
  passages.size == starts.size and every i, start in starts {
    marked_fit(played, wanted, best, start) is some(fit)
      and covers(passages[i], played[start..start + wanted.size], fit)
  }
}

spec fn covers(passage: Passage, notes: [PlayedNote], fit: Fit) -> Bool {
  passage.marks.matched == notes.map(note => note.place)
    and notes.first()?.place.turn == passage.first_turn
    and notes.last()?.place.turn == passage.last_turn
    and (every bar: Int { passage.bars.has(bar) == notes.any(note => note.bar == bar) })
    and match fit {
      :exact => passage.marks.odd.is_empty()
      :variation(at) => notes.get(at) is some(odd) and passage.marks.odd == [odd.place]
    }
}

// The passage is all the notes of the runs that `slips.align` gives. Its odd notes are those of the
// runs that are changed or extra.
pub spec fn covers_runs(passage: Passage, played: [PlayedNote], wanted: [Pitch]) -> Bool {
  melody = pitches_of(played)
  nearest = slips.within_allowance(melody, wanted) else return false
  found = slips.align(outlines.of(melody), outlines.of_fragment(wanted), nearest)
  notes = notes_of_runs(played, found.start, found.end)
  passage.marks.matched == notes.map(note => note.place)
    and notes.first()?.place.turn == passage.first_turn
    and notes.last()?.place.turn == passage.last_turn
    and (every bar: Int { passage.bars.has(bar) == notes.any(note => note.bar == bar) })
    and passage.marks.odd == found.slips.flat_map(slip => odd_places(played, found.start, slip))
    and passage.slips.size == nearest.slips
}

spec fn notes_of_runs(played: [PlayedNote], start: Int, end: Int) -> [PlayedNote] {
  starts = outlines.run_starts(pitches_of(played))
  played[starts[start]..(starts.get(end) else played.size)]
}

spec fn odd_places(played: [PlayedNote], start: Int, slip: Slip) -> List<PlayedPlace> {
  match slip {
    :changed(at, _) | :extra(at) =>
      notes_of_runs(played, start + at, start + at + 1).map(note => note.place)
    :missing(_) => []
  }
}

// ## Marking it

pub fn passages_in(played: [PlayedNote], wanted: [Pitch], best: Closeness) -> List<Passage> {
  proved require wanted.size >= matching.fewest_notes
  claim are_passages_of(result, played, wanted, best, played.size)

  melody = pitches_of(played)
  var passages = List<Passage>()
  for start in 0..melody.size {
    invariant are_passages_of(passages, played, wanted, best, start)

    fit = matching.fit_at(melody, wanted, start) else continue
    if fit is :exact or best is :variation {
      passages.push(describe(played[start..start + wanted.size], wanted, fit))
    }
  }

  passages
}

fn describe(notes: [PlayedNote], wanted: [Pitch], fit: Fit) -> Passage {
  claim covers(result, notes, fit)

  shift = matching.shift_at(pitches_of(notes), wanted, 0)
  var passage = passage_of(notes, shift)
  if fit is :variation(at) {
    odd = notes[at]
    semitones_above = odd.note.pitch() - (wanted[at] + shift)
    passage.marks.odd.push(odd.place)
    passage.odd_note = OddNote { position: at + 1, letter: odd.note.letter(), semitones_above }
  }

  passage
}

pub fn loose_passage(played: [PlayedNote], remembered: [PlayedNote]) -> Passage {
  proved require slips.within_allowance(pitches_of(played), pitches_of(remembered)) is not none
  claim never panics
  claim covers_runs(result, played, pitches_of(remembered))

  (melody, wanted) = (pitches_of(played), pitches_of(remembered))
  nearest = slips.within_allowance(melody, wanted) else panic("it's a loose match")
  found = slips.align(outlines.of(melody), outlines.of_fragment(wanted), nearest)

  // The passage's run number n is the notes from `edges[n]` up to `edges[n + 1]`.
  edges = (outlines.run_starts(melody) + [melody.size])[found.start..=found.end]

  // Each outline is measured from its own first note.
  shift = shorter_way(melody[0] - wanted[0] + found.up)
  var passage = passage_of(played[edges[0]..edges[edges.size - 1]], shift)
  passage.marks.odd = found.slips.flat_map(slip => odd_notes(played, edges, slip))
  prove every slip in found.slips {
    odd_notes(played, edges, slip) == odd_places(played, found.start, slip)
  }

  wanted_starts = outlines.run_starts(wanted)
  passage.slips = found.slips.map(slip => match slip {
    :changed(at, wanted_at) =>
      :changed(tune_note(played[edges[at]]), fragment_note(remembered, wanted_starts[wanted_at]))
    :extra(at) => :extra(tune_note(played[edges[at]]))
    :missing(wanted_at) => :missing(fragment_note(remembered, wanted_starts[wanted_at]))
  })

  passage
}

fn odd_notes(played: [PlayedNote], edges: [Size], slip: Slip) -> List<PlayedPlace> {
  match slip {
    :changed(at, _) | :extra(at) => played[edges[at]..edges[at + 1]].map(odd => odd.place)
    :missing(_) => []
  }
}

fn tune_note(played: PlayedNote) -> TuneNote {
  TuneNote { bar: played.bar, letter: played.note.letter() }
}

fn fragment_note(remembered: [PlayedNote], at: Size) -> FragmentNote {
  FragmentNote { position: at + 1, letter: remembered[at].note.letter() }
}

// A tritone is as far either way, and counts as upward.
fn shorter_way(semitones: Int) -> Int { (semitones + 5).floor_mod(12) - 5 }

fn passage_of(notes: [PlayedNote], semitones_above: Int) -> Passage {
  Passage {
    bars: distinct(notes.map(played => played.bar)),
    first_turn: notes[0].place.turn,
    last_turn: notes[notes.size - 1].place.turn,
    marks: Marks { matched: notes.map(played => played.place) },
    semitones_above,
    odd_note: none,
  }
}

// Keeps the first of each.
pub fn distinct<T: Key + Copy>(items: [T]) -> List<T> {
  claim every item: T { result.has(item) == items.has(item) }

  Set.of(items).keys()
}
