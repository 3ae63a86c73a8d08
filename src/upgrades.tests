test "notes that can still be read are left as they were typed" {
  text = each("AB|! cd|! ef", `"A minor"ABcd`)
  expect made_readable(text, :unstated) == text
}

const pairs = [('{', '}'), ('"', '"'), ('!', '!')]
const insides: List<Text> = ["A", "x", " ", "\n", "|", ":", "[", "]", "!", "\"", "\{", "}"]

test "whatever an earlier release skipped, the notes can be read" (asides: List<(u8, [u8; 3])>) {
  var text = "DEFG"
  for (pair, picks) in asides {
    (opener, closer) = pairs[Int(pair) % pairs.size]
    inside = picks.map(it => insides[Int(it) % insides.size]).join("").replace("{closer}", "")
    text.add("{opener}{inside}{closer}AB|")
  }

  mended = made_readable(text, :unstated)
  expect notation.can_be_read(mended, :unstated) and mended.char_count() == text.char_count()
}
