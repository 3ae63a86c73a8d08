// Reads the lines such as "T: The Kesh" and "K: Gmaj" that come with a tune that's pasted as ABC.
import ../../../share/keys { Key }
import ../../../share/tune_details { Rhythm }

pub data Pasted { titles: List<Text>, rhythm: Rhythm?, key: Key, notes: Text }

// Returns none unless the text states just one key that's known here, since the wrong key would
// silently change the notes. So would a second voice, which would be spliced into the first.
pub fn split(text: Str) -> Pasted? {
  lines = text.lines().map(line => Text(line.cut('%').0.trim()))
  [key_name] = values_of("K:", lines) else return none
  first_notes = lines.find_where(is_notes) else lines.size
  if not values_of("V:", lines[first_notes..]).is_empty() { return none }
  rhythm_names = values_of("R:", lines).map(name => name.lower_ascii())
  Pasted {
    titles: values_of("T:", lines),
    rhythm: Rhythm.all.first_where(it => rhythm_names.has(it.label.lower_ascii())),
    key: try key_named(key_name),
    notes: part_leaps(lines.filter(is_notes).join("\n")),
  }
}

// In ABC "Bb" is two notes, which need a space here so as not to be read as B flat. Between quotes
// it's a chord's name.
fn part_leaps(notes: Str) -> Text {
  var parted = "", is_quoted = false, previous = ' '
  for char in notes.chars {
    if char == '"' { is_quoted = not is_quoted }
    if char == 'b' and previous is 'A'..='G' and not is_quoted { parted.add(" ") }
    parted.push_char(char)
    previous = char
  }

  parted
}

fn is_notes(line: Str) -> Bool { not line.is_empty() and not is_header(line) }

// "A:|" is a note and a repeat sign.
fn is_header(line: Str) -> Bool {
  line.bytes is ['A'..='Z' | 'w', ':', ..] and line.bytes is not [_, _, '|' | ':', ..]
}

fn values_of(field: Str, lines: [Text]) -> List<Text> {
  lines.filter_map(line => Text((try line.strip_prefix(field)).trim()))
}

fn key_named(name: Str) -> Key? {
  wanted = name.lower_ascii().replace(" ", "")
  Key.all.first_where(key => key != :unstated and spellings(key).has(wanted))
}

// ABC allows "Eminor", "Emin" and "Em".
fn spellings(key: Key) -> List<Text> {
  label = key.label.lower_ascii().replace("♭", "b").replace("♯", "#")
  (tonic, some(mode)) = label.cut(' ') else return []
  var names: List<Text> = ["{tonic}{mode}", "{tonic}{mode.first_bytes(3)}"]
  if mode == "major" { names.push(tonic) }
  if mode == "minor" { names.push("{tonic}m") }
  names
}
