// Puts a match into a player's words.
import ../../src/finder { Tally }
import ../../src/findings { Finding }
import ../../src/passages { FragmentNote, OddNote, ShownSlip }

pub fn tally(found: Tally) -> Text {
  var counts = List<Text>()
  if found.exact > 0 {
    counts.push(found.exact.with_noun("exact match", "exact matches"))
  }

  if found.variations > 0 {
    counts.push(found.variations.with_noun("variation", "variations"))
  }

  if found.loose > 0 {
    counts.push(found.loose.with_noun("loose match", "loose matches"))
  }

  if counts.is_empty() { "No matches yet" } else { listed(counts) }
}

// Gives a text such as "a, b and c".
fn listed(parts: [Text]) -> Text {
  last = parts.size - 1
  if last == 0 { parts[0] } else { "{parts[..last].join(", ")} and {parts[last]}" }
}

pub fn finding(found: Finding) -> Text {
  above = found.first.semitones_above
  moved = if found.closeness is :loose(_) { change_of_key(above) } else { shift(above) }
  var text: Text = "In {bars(found.first.bars)}, {moved}."
  if found.first.odd_note is some(odd) { text.add(" {difference(odd)}") }
  if found.closeness is :loose(_) { text.add(" {slips(found.first.slips)}") }
  elsewhere = found.bars.filter(number => not found.first.bars.has(number))
  if not elsewhere.is_empty() { text.add(" Also in {bars(elsewhere)}.") }
  text
}

// Gives a text such as "bars 1–2, 5".
fn bars(numbers: [Int]) -> Text {
  var runs = List<Text>(), first = 0
  for i, number in numbers {
    if numbers.get(i - 1) != number - 1 { first = number }
    if numbers.get(i + 1) == number + 1 { continue }
    runs.push(if first == number { "{number}" } else { "{first}–{number}" })
  }

  "{if numbers.size == 1 { "bar" } else { "bars" }} {runs.join(", ")}"
}

fn shift(semitones: Int) -> Text {
  if semitones == 0 { "at the same pitch" } else { distance(semitones) }
}

fn change_of_key(semitones: Int) -> Text {
  if semitones == 0 { "in the same key" } else { distance(semitones) }
}

fn difference(odd: OddNote) -> Text {
  "Note {odd.position} differs: this tune has {odd.letter}, {distance(odd.semitones_above)} than remembered."
}

fn slips(all: [ShownSlip]) -> Text {
  if all.is_empty() { return "No slips: the outline is the same." }
  "{all.size.with_noun("slip", "slips")}: this tune {listed(all.map(slip))}."
}

// No comma comes straight after a letter, where it would read as a lower octave.
fn slip(shown: ShownSlip) -> Text {
  match shown {
    :changed(note, wanted) =>
      "has another note ({note.letter} in bar {note.bar}) in place of {remembered(wanted)}"
    :extra(note) => "has an extra {note.letter} in bar {note.bar}"
    :missing(wanted) => "lacks {remembered(wanted)}"
  }
}

fn remembered(note: FragmentNote) -> Text { "the {note.letter} (your note {note.position})" }

const intervals: List<Text> = [
  "a semitone", "a tone", "a minor third", "a major third", "a fourth", "a tritone", "a fifth",
  "a minor sixth", "a major sixth", "a minor seventh", "a major seventh", "an octave",
]

fn distance(semitones: Int) -> Text {
  size = semitones.abs()
  "{intervals.get(size - 1) else "{size} semitones"} {if semitones > 0 { "higher" } else { "lower" }}"
}

expect bars([4]) == "bar 4"
expect bars([1, 2, 3, 5, 7, 8]) == "bars 1–3, 5, 7–8"
expect shift(7) == "a fifth higher" and shift(-12) == "an octave lower"
expect shift(0) == "at the same pitch" and shift(14) == "14 semitones higher"
