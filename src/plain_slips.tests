// A slow model of loose matches, from the words of the rules. It shares no code with the program.
import ../share/score { Pitch }

// A pitch from 0 to 11, and the positions of the notes that have it.
pub data Run { pitch: Int, notes: List<Int> }

pub fn runs_of(melody: [Pitch]) -> List<Run> {
  var runs = List<Run>()
  for at, note in melody {
    pitch = (note + 120) % 12
    if runs.last()?.pitch != pitch { runs.push(Run { pitch, notes: [] }) }
    runs[runs.size - 1].notes.push(at)
  }

  runs
}

pub fn opening_runs(fragment: [Pitch]) -> List<Run> {
  var runs = runs_of(fragment)
  while runs.size > 24 { _ = runs.pop() }
  runs
}

// A stretch of a tune's runs.
pub data Stretch { start: Int, end: Int, slips: Int }

// Tries every passage in every key.
pub fn best_stretch(tune: [Pitch], fragment: [Pitch]) -> Stretch? {
  (runs, wanted) = (runs_of(tune), opening_runs(fragment))
  var all = List<Stretch>()
  for start in 0..runs.size {
    for up in 0..12 {
      // The slips that turn each opening of the fragment into the passage so far.
      var costs = List.filled_by(wanted.size + 1, size => Int(size))
      for end in start + 1..=runs.size {
        var next: List<Int> = [end - start]
        for i, run in wanted {
          changed = if (run.pitch + up) % 12 == runs[end - 1].pitch { 0 } else { 1 }
          next.push(min(costs[i] + changed, min(costs[i + 1], next[i]) + 1))
        }

        costs = next
        all.push(Stretch { start, end, slips: costs[wanted.size] })
      }
    }
  }

  all.min_by(it => (it.slips, it.start, -it.end))
}

pub fn loose_stretch(tune: [Pitch], fragment: [Pitch]) -> Stretch? {
  size = opening_runs(fragment).size
  allowed = [6, 8, 12, 16].count(least => size >= least) - 1
  best = try best_stretch(tune, fragment)
  if best.slips <= allowed { best } else { none }
}

// ## Melodies to try

// With so few pitches, passages often tie. Some are an octave or a tritone apart.
const pitches: List<Pitch> = [0, 2, 6, 7, -12, 14]

pub type Lapse = change(u8) | add(u8) | leave_out | nothing

// A tune, and a stretch of it that's remembered with some lapses and in some key.
pub data Memory {
  notes: [u8; 40],
  variety: u8,
  from: u8,
  size: u8,
  lapses: [(u8, Lapse); 4],
  up: u8,
}

fn Memory.pitch(self, pick: u8) -> Pitch { pitches[Int(pick) % (2 + Int(@variety) % 5)] }

// Generated numbers lean toward a few values, which would make mostly drones.
pub fn Memory.tune(self) -> List<Pitch> { List.filled_by(40, at => @pitch(@notes[at] +% u8(at))) }

pub fn Memory.fragment(self) -> List<Pitch> {
  start = Int(@from) % 24
  var notes: List<Pitch> = copy @tune()[start..min(start + 8 + Int(@size) % 32, 40)]
  for (place, lapse) in @lapses {
    at = Int(place) % notes.size
    match lapse {
      :change(pick) => notes[at] = @pitch(pick)
      :add(pick) => notes.insert(at, @pitch(pick))
      :leave_out => _ = notes.remove(at)
      :nothing => {}
    }
  }

  notes.map(note => Pitch(note + Int(@up) % 12))
}
