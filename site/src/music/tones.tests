import ../../../share/notation

test "each note sounds at its pitch and for its length, and a tie isn't bowed again" {
  tones = tones_of(notation.parse("A2 z a-|a C", :unstated).bars)
  expect tones.map(tone => (tone.hertz else 0.0).to_fixed(0)) == ["440", "0", "880", "262"]
  expect tones.map(tone => tone.start.to_fixed(1)) == ["0.0", "0.4", "0.6", "1.0"]
  expect tones.map(tone => tone.end.to_fixed(1)) == ["0.4", "0.6", "1.0", "1.2"]
}
