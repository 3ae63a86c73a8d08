// Turns a match between pitches back into what a player looks for: bars and notes on the page.
import ../share/fragment { Fragment }
import ../share/repeats
import ../share/score { Bar, Marks, Note, Pitch, Score }
import ../share/tune_details { TuneDetails }
import ./matching { Closeness, Fit }

// The tune's note that differs. `position` counts the fragment's notes from 1.
pub data OddNote { position: Int, letter: Text, semitones_above: Int }

// One place where a tune has the fragment. Its bars are in the order that they're played.
pub data Passage { bars: List<Int>, marks: Marks, semitones_above: Int, odd_note: OddNote? }

// `bars` and `marks` cover every passage that's as close as the first.
pub data Finding { closeness: Closeness, first: Passage, bars: List<Int>, marks: Marks }

data PlayedNote { id: Int, bar: Int, note: Note }

fn notes_in(bars: [Bar]) -> List<PlayedNote> {
  claim result.size
    == bars.sum(bar => bar.symbols.count(symbol => symbol.note is not none and not symbol.is_tied))

  var notes = List<PlayedNote>()
  for bar in bars {
    for symbol in bar.symbols {
      if symbol.note is some(note) and not symbol.is_tied {
        notes.push(PlayedNote { id: symbol.id, bar: bar.number, note })
      }
    }
  }

  notes
}

fn as_played(written: Score) -> List<PlayedNote> { notes_in(repeats.unfold(written)) }

fn pitches_of(notes: [PlayedNote]) -> List<Pitch> { notes.map(played => played.note.pitch()) }

pub fn played_pitches(written: Score) -> List<Pitch> {
  claim never panics

  pitches_of(as_played(written))
}

pub fn tune_pitches(tune: TuneDetails) -> List<Pitch> { played_pitches(tune.score()) }

// A fragment's repeat signs are ignored, since the start of their part is usually missing.
pub fn fragment_pitches(scrap: Fragment) -> List<Pitch> {
  claim scrap.is_acceptable() == (4 <= result.size <= 128)

  pitches_of(notes_in(scrap.score().bars))
}

pub fn contains(tune: TuneDetails, scrap: Fragment) -> Bool {
  matching.closeness(tune_pitches(tune), fragment_pitches(scrap)) is not none
}

pub fn find(tune: TuneDetails, scrap: Fragment) -> Finding? {
  played = as_played(tune.score())
  (melody, wanted) = (pitches_of(played), fragment_pitches(scrap))
  closeness = try matching.closeness(melody, wanted)
  var passages = List<Passage>()
  for start in 0..melody.size {
    fit = matching.fit_at(melody, wanted, start) else continue
    if fit is :exact or closeness is :variation {
      passages.push(describe(played[start..start + wanted.size], wanted, fit))
    }
  }

  Finding {
    closeness,
    first: passages[0],
    bars: distinct(passages.flat_map(passage => passage.bars)).sorted(),
    marks: Marks {
      matched: distinct(passages.flat_map(passage => passage.marks.matched)),
      odd: distinct(passages.flat_map(passage => passage.marks.odd)),
    },
  }
}

fn describe(notes: [PlayedNote], wanted: [Pitch], fit: Fit) -> Passage {
  shift = matching.shift_at(pitches_of(notes), wanted, 0)
  var passage = Passage {
    bars: distinct(notes.map(played => played.bar)),
    marks: Marks { matched: notes.map(played => played.id) },
    semitones_above: shift,
    odd_note: none,
  }

  if fit is :variation(at) {
    odd = notes[at]
    semitones_above = odd.note.pitch() - (wanted[at] + shift)
    passage.marks.odd.push(odd.id)
    passage.odd_note = OddNote { position: at + 1, letter: odd.note.letter(), semitones_above }
  }

  passage
}

fn distinct(numbers: [Int]) -> List<Int> {
  var kept = List<Int>()
  for number in Set.of(numbers) { kept.push(number) }
  kept
}
