import ../../../share/notation

// The notes that a tune has once the form has been filled in from its ABC.
fn letters_of(abc: Str) -> Text {
  pasted = split(abc) else never
  notation.parse(pasted.notes, pasted.key).bars.map(bar => bar.letters()).join(" | ")
}

test "the headers give the names, the rhythm and the key, and the rest is notes" {
  text = "X: 1\nT: The Butterfly\nT:Skin the Peeler\nR: slip jig\nK: Emin\nB2E G2E % slowly\nF:|\n"
  expect split(text) == Pasted {
    titles: ["The Butterfly", "Skin the Peeler"],
    rhythm: :slip_jig,
    key: :e_minor,
    notes: "B2E G2E\nF:|",
  }
}

test "a key can be spelled in any of ABC's ways" {
  expect key_named(each("Em", "E minor", "Emin")) == some(Key.e_minor)
  expect key_named("Emix") == some(Key.e_mixolydian) and key_named("Bb") == some(Key.b_flat_major)
}

test "a tune with no key, an unknown one or a change of key is left alone" {
  expect split(each("ABcd", "K: Ephr\nABcd", "K: D\nABcd\nK: G\nABcd")) is none
}

test "in ABC, b is always the high B, but a chord's name is left alone" {
  expect letters_of("K: Bdor\nBbba fecB") == "B b b a f♯ e c♯ B"
  expect split("K: F\n\"Bb\"Bdfb")?.notes == "\"Bb\"Bdfb"
}

test "any letters that are pasted as ABC are that many notes, however they run together" {
  scale = "CDEFGABcdefgab".bytes.map(letter => Text("{Char(letter)}"))
  for first in scale {
    for second in scale {
      run = [copy first, copy second, copy second, copy first]
      expect letters_of("K: C\n{run.join("")}") == run.join(" ")
    }
  }
}

test "a tune in two voices is left alone" { expect split("K: G\nV:1\nGABc|\nV:2\nDEFG|") is none }

test "however its voices are laid out, a tune never gets notes from two" (
  is_first_named: Bool,
  is_harmony: List<Bool>,
) {
  var text = if is_first_named { "V:1 name=Fiddle\nK: C\nA|" } else { "K: C\nA|" }
  for i, it in is_harmony {
    if it != (is_harmony.get(i - 1) else false) {
      text.add(if it { "\nV:2" } else { "\nV:1" })
    }

    text.add(if it { "\nF|" } else { "\nA|" })
  }

  expect (split(text) is none) == is_harmony.has(true)
}
