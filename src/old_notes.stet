// Keeps the notes that earlier releases saved readable. The server won't start on any that aren't.
import ../share/keys { Key }
import ../share/notation

// Those releases skipped all that was between a pair of marks, such as "!slow down!" or "{a | g}".
// If that's now refused, this puts "_" for its spaces and bar lines, so that it's still skipped.
pub fn made_readable(text: Str, key: Key) -> Text {
  if notation.can_be_read(text, key) { return text }
  var mended = "", closer: Char? = none
  for char in text.chars {
    is_in_the_way = closer is not none and notation.never_in_decoration.contains("{char}")
    mended.push_char(if is_in_the_way { '_' } else { char })
    if closer == char {
      closer = none
    } else if closer is none and char is '{' | '"' | '!' {
      closer = if char == '{' { '}' } else { char }
    }
  }

  mended
}
