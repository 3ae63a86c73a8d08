test "in every key, each place on the fingerboard types the pitch that it sounds" {
  before = each("", "^F _B =c", "^G _e |", "^F-|", "=c-|", "F# Bb")
  for key in Key.all {
    for pitch in -5..=23 {
      typed: Text = "{before} {spelling(note_at(pitch, key), key, after: before)}"
      expect notation.parse(typed, key).bars.last()?.symbols.last()?.note?.pitch() == pitch
    }
  }
}

test "a note is still spelled for its key after a typing mistake" {
  expect spelling(Note { degree: 3 }, :d_major, after: "H") == "F♮"
}

test "taking back drops one note or bar line at a time" {
  expect without_last("DE f♯' ") == "DE" and without_last("DE |") == "DE"
  expect without_last("DE") == "D" and without_last("") == ""
  expect without_last("DE H") == "DE"
}

test "taking back a note takes its sign too" {
  expect without_last(each("DE Bb", "DE ^F", "DE :|")) == "DE"
}

const notes: List<Text> = [
  "D",
  "b",
  "Bb",
  "Eb'",
  "f♯",
  "^F",
  "__B,",
  "=c2-",
  "A3/2",
  "z2",
  `G"Em"`,
  "A!turn!",
]

const bar_lines: List<Text> = ["|", "||", "|]", "[|", "|:", ":|", "::", "|1", ":|2", "[1"]

test "taking back undoes each note or bar line in turn, however it was typed" (
  picks: List<(u8, u8?)>,
) {
  var typed = ""
  for (note, line) in picks {
    var words = [copy notes[Int(note) % notes.size]].list()
    if line is some(pick) { words.push(bar_lines[Int(pick) % bar_lines.size]) }
    for word in words {
      longer = Text("{typed} {word}".trim())
      expect without_last(longer) == typed
      typed = longer
    }
  }
}
