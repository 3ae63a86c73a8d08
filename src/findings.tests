import ../share/keys { Key }
import ../share/score { Note, Pitch }
import ./passages { OddNote }
import ./plain_slips { Memory }

fn search(
  tune_notes: Str,
  notes: Str,
  tune_key: Key = :unstated,
  key: Key = :unstated,
) -> Finding? {
  find(TuneDetails { title: "A tune", key: tune_key, notes: tune_notes }, Fragment { key, notes })
}

const kesh = "GAG GAB | ABA ABd | edd gdd | edB dBA | GAG GAB | ABA ABd | edd gdB | AGF G3"

test "every exact passage is marked, and the first is described" {
  found = search(kesh, "E F# E F# E E F# A", :g_major) else never
  expect found.closeness is :exact and found.bars == [1, 2, 5, 6]
  expect found.first.bars == [1, 2] and found.first.semitones_above == 5
  expect found.first.marks == Marks {
    matched: [4, 5, 6, 7, 8, 9, 10, 11].map(id => PlayedPlace { id, turn: Size(id / 6) }),
  }

  expect found.marks.matched.size == 16
}

test "a variation names the tune's note, and how far off it is" {
  found = search(kesh, "B A A c# A A | B A F#", :g_major) else never
  expect found.closeness is :variation
    and found.bars == [3, 4]
    and found.marks.odd == [WrittenPlace { id: 15 }]
  expect found.first.odd_note == OddNote { position: 4, letter: "g", semitones_above: 1 }
}

test "near misses aren't marked in a tune that has the fragment exactly" {
  expect search(kesh, "edd gdB")?.bars == some([7])
}

test "a fragment can run back over a repeat, or into a second ending" {
  tune = "|: CEG | Bdf |1 acA :|2 gDb ||"
  expect search(tune, "acA CE")?.first.bars == some([3, 1])
  expect search(tune, "Bdf gD")?.first.bars == some([2, 4])
  expect search(tune, "acA gDb") is none
  expect search(tune, "df | acA :|")?.bars == some([2, 3])
}

test "a fragment that has both endings, or a whole repeat in its middle, finds its tune" {
  notes = each("|: GAG GAB |1 ABA ABd :|2 edd gdd ||", "DE |: GAG GAB :| edd gdd")
  expect search(notes, notes)?.closeness == some(Closeness.exact)
}

fn played(notes: Str) -> List<Pitch> { TuneDetails { title: "A tune", notes }.pitches() }

test "a tie joins the notes that are played in turn, and loses none at a repeat or an ending" {
  expect played("C-|: C D E :|") == played("C D E C D E")
  expect played("|: C D C-:|") == played("C D C D C")
  expect played("|: C D |1 E-:|2 E F") == played("C D E C D E F")
  expect played("|: C D-|1 D E :|2 D F") == played("C D E C D F")
  expect played("|: C ^D-|1 D E :|2 D D") == played("C D# E C D# D")
  expect played("|: C D |1 ^F-:|2 F") == played("C D F# C D F")
}

test "rhythm, rests, ties and bar lines make no difference" {
  expect search("D2-|D z E>F | (3GAB", "DE | FGA")?.closeness == some(Closeness.exact)
}

// Each of these is one letter above the last.
const rising_keys: List<Key> = [
  :c_major, :d_major, :e_flat_major, :f_major, :g_major, :a_major, :b_flat_major,
]

fn typed(degrees: [u8], up: Int) -> Text {
  degrees.map(degree => Note { degree: Int(degree % 4) + up }.letter()).join(" ")
}

test "typing a tune in another key or octave leaves the same notes marked" (
  tune: [u8; 24],
  scrap: [u8; 4],
  up: u8,
) {
  letters_up = Int(up % 28) - 14
  in_c = search(typed(tune, 0), typed(scrap, 0))
  moved = search(typed(tune, letters_up), typed(scrap, 0), rising_keys[letters_up.floor_mod(7)])
  expect moved?.marks == in_c?.marks and moved?.closeness == in_c?.closeness
}

const note_names: List<Text> = ["C", "C#", "D", "D#", "E", "F", "F#", "G", "G#", "A", "A#", "B"]

fn spelled(melody: [Pitch], up: Int = 0) -> Text {
  melody
    .map(pitch => {
      octave = (pitch + up).floor_div(12)
      note_names[(pitch + up).floor_mod(12)]
        + if octave < 0 { ",".repeat(-octave) } else { "'".repeat(octave) }
    })
    .join(" ")
}

test "without what its slips name, a loose match is the fragment's outline in the key that's given" (
  memory: Memory,
) {
  (tune, fragment) = (memory.tune(), memory.fragment())
  found = search(spelled(tune), spelled(fragment)) else return
  :loose(count) = found.closeness else return
  passage = found.first
  expect passage.slips.size == count and -6 < passage.semitones_above <= 6

  runs = plain_slips.runs_of(tune)
    .filter(run => run.notes.any(id => found.marks.matched.has(WrittenPlace { id })))
  odd = runs.filter(run => found.marks.odd.has(WrittenPlace { id: run.notes[0] }))
  expect found.marks.matched == runs.flat_map(run => run.notes).map(id => WrittenPlace { id })
  expect found.marks.odd == odd.flat_map(run => run.notes).map(id => WrittenPlace { id })
  expect odd.size == passage.slips.count(slip => slip is not :missing(_))

  named = passage.slips.filter_map(slip => match slip {
    :changed(_, note) | :missing(note) => some(note.position - 1)
    :extra(_) => none
  })

  kept = plain_slips.opening_runs(fragment).filter(run => not named.has(run.notes[0]))
  expect kept.map(run => (run.pitch + passage.semitones_above + 12) % 12)
    == runs.filter(run => not odd.has(run)).map(run => run.pitch)
}

test "striking a note again, or moving it by an octave, never loses a loose match" (
  memory: Memory,
  place: u8,
) {
  (tune, fragment) = (spelled(memory.tune()), memory.fragment())
  if search(tune, spelled(fragment))?.closeness is not some(:loose(_)) { return }
  at = Int(place) % fragment.size
  note = fragment[at]
  in_its_place: List<List<Pitch>> = [[note, note], [note + 12], [note - 12]]
  for notes in in_its_place {
    expect search(tune, spelled(fragment[..at] + notes + fragment[at + 1..])) is not none
  }
}

test "a loose match is the same in every key and octave, even where two keys tie" (
  memory: Memory,
  tune_up: i8,
  fragment_up: i8,
) {
  (up, also_up) = (Int(tune_up) % 25, Int(fragment_up) % 25)
  given = search(spelled(memory.tune()), spelled(memory.fragment()))
  moved = search(spelled(memory.tune(), up), spelled(memory.fragment(), also_up))
  expect moved?.closeness == given?.closeness and moved?.marks == given?.marks
  (some(was), some(now)) = (given, moved) else return
  expect (now.first.semitones_above - was.first.semitones_above - up + also_up) % 12 == 0
}
