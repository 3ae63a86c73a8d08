fn symbols(text: Str, key: Key = :unstated) -> List<Symbol> {
  parse(text, key).bars.flat_map(bar => bar.symbols)
}

fn pitches(text: Str, key: Key = :unstated) -> List<score.Pitch> {
  symbols(text, key).filter_map(symbol => symbol.note?.pitch())
}

fn lengths(text: Str) -> List<Int> { symbols(text).map(symbol => symbol.length) }

test "capitals start at middle C, small letters are an octave up, and marks go further" {
  expect pitches("CDEFGAB c") == [0, 2, 4, 5, 7, 9, 11, 12]
  expect pitches("G, G G' g g' g’ G,,") == [-5, 7, 19, 19, 31, 31, -17]
}

test "a sharp or a flat can come before its letter or after it" {
  expect pitches(each("F#", "F♯", "^F", "Gb", "G♭", "_G", "E##", "f#,", "f,#")) == [6]
  expect pitches("B# Cb") == [12, -1]
}

test "b is a flat only straight after a capital" {
  expect pitches("Bb") == [10]
  expect pitches("B b") == [11, 23]
  expect pitches("gab") == [19, 21, 23]
}

test "a sign before a letter lasts for the bar, and one after it doesn't" {
  expect pitches("^F F f | F") == [6, 6, 17, 5]
  expect pitches("F# F") == [6, 5]
}

test "an ending that starts partway through a bar doesn't end that bar's signs" {
  expect pitches("=c [1 c :| [2 c", :d_major) == [12, 12, 13]
}

test "a tie carries a sign over a bar line, for the tied note alone" {
  expect pitches("=c2-|c-|c c", :d_major) == [12, 12, 12, 13]
  expect symbols("=c2-|c-|c c", :d_major).map(it => it.is_tied) == [false, true, true, false]
  expect pitches("^F F-|F") == [6, 6, 6]
  expect pitches(each("^F-|=F", "^F-|z F", "F#-|F♮")) == [6, 5]
  expect pitches(each("F#-|F F", "F#-F F")) == [6, 6, 5]
  expect pitches("^F-|f") == [6, 17]
}

test "a tie holds its note, however that got its sign, and the sign ends with the tie" {
  note = each("^B", "B#", "B♯", "_B", "Bb", "B♭", "=B", "B♮", "__B", "B##", "B")
  tie = each("-B", "-|B", "2 - | B", "-|B-|B")
  for key in Key.all {
    sounded = symbols("{note}{tie} | B", key).filter(it => not it.is_tied).map(it => it.note)
    expect sounded == symbols("{note} | B", key).map(it => it.note)
  }
}

test "hyphens are ties unless most gaps have one, and one of them joins different notes" {
  expect heard("D-E-F#-F") == "D E F♯ F"
  expect heard("A2-A B c-d") == "A B c d"
  expect heard("D2-D2|E2-E2|F2-F2|G2-G2") == "D E F G"
  expect heard("D-D-d") == "D D d"
  expect heard("D-D E-F G-") == "D E F G"
}

fn heard(text: Str) -> Text {
  symbols(text).filter(it => not it.is_tied).filter_map(it => it.note?.letter()).join(" ")
}

type Height = Int where 0 <= it <= 2
type Between = nothing | bar_line | chord | rest_before | rest_after

// A note, and the gap after it. Most gaps have a hyphen, so that many texts are near the half.
data Written { height: Height, is_sharp: Bool, hyphen: Height, between: Between }

fn Written.name(self) -> Text {
  Note { degree: [3, 4, 10][@height], alteration: if @is_sharp { 1 } else { 0 } }.letter()
}

fn Written.typed(self, hyphen: Str) -> Text {
  note: Text = if @is_sharp { @name() } else { "{@name()}♮" }
  mark = if @hyphen > 0 { hyphen } else { " " }
  match @between {
    :nothing => "{note}{mark}"
    :bar_line => "{note}2{mark}|"
    :chord => "{note}{mark}\"A-7\""
    :rest_before => "{note} z{mark}"
    :rest_after => "{note}{mark}z"
  }
}

test "a note only goes unheard if it's tied, however the hyphens are spaced" (
  notes: [Written; 7],
  is_one_shorter: Bool,
) {
  line = notes[..if is_one_shorter { 6 } else { 7 }]
  gaps = List.filled_by(line.size - 1, i => Int(i))
  hyphened = gaps.filter(i => line[i].hyphen > 0)
  are_ties =
    hyphened.size <= gaps.size / 2 or hyphened.all(i => line[i].height == line[i + 1].height)

  var meant = [line[0].name()].list()
  for i in gaps {
    is_held = are_ties and hyphened.has(i) and line[i].between is not (:rest_before | :rest_after)
    if not is_held or line[i].name() != line[i + 1].name() { meant.push(line[i + 1].name()) }
  }

  for hyphen in ["-", "- ", " -", "  -\n"] {
    expect heard(line.map(it => it.typed(hyphen)).join("")) == meant.join(" ")
  }
}

test "the key signature applies in every octave, unless a sign overrides it" {
  expect pitches("F f C c G", :d_major) == [6, 18, 1, 13, 7]
  expect pitches("B e A", :b_flat_major) == [10, 15, 9]
  expect pitches("F# =F F | F F♮", :d_major) == [6, 5, 5, 6, 5]
}

test "each key's signature gives the scale that it's named for" {
  for key in Key.all.filter(it => it != :unstated) {
    (tonic, mode) = key.label.cut(' ')
    start = symbols(tonic)[0].note else never
    scale = List.filled_by(7, step => {
      degree = start.degree + step
      Note { degree, alteration: key.alteration(degree) }.pitch() - start.pitch()
    })

    match mode else never {
      "major" => expect scale == [0, 2, 4, 5, 7, 9, 11]
      "mixolydian" => expect scale == [0, 2, 4, 5, 7, 9, 10]
      "dorian" => expect scale == [0, 2, 3, 5, 7, 9, 10]
      else => expect scale == [0, 2, 3, 5, 7, 8, 10]
    }
  }
}

test "lengths, dotted pairs and triplets" {
  expect lengths("A A2 A/ A/2 A// A3/2 z4") == [48, 96, 24, 24, 12, 72, 192]
  expect lengths("A>B c<d e") == [72, 24, 24, 72, 48]
  expect lengths("(3ABc d") == [32, 32, 32, 48]
}

test "ornaments, chords and slurs add no notes" {
  expect pitches(`"Am"~A3 {cd}(B.c) !fermata!Td`) == [9, 11, 12, 14]
  expect parse("A2-|A z B-c d", :unstated).written_note_count() == 4
  expect parse("A2-|A z B-c", :unstated).written_note_count() == 4
  expect parse("A |1 B-:|2 B", :unstated).written_note_count() == 3
}

test "ABC's line breaks lose no notes" {
  text = each("AB|!\ncd|!\nef", "AB!cd|!ef", "AB! cd! ef", "AB|!\n!trill!cd ef!")
  expect pitches(text) == pitches("AB cd ef")
}

test "a chord or a grace note that isn't closed in its bar is refused" {
  expect pitches(`{g AB|cd|{a}ef`) fails Mistake { bar: 1, problem: :unclosed('{') }
  expect pitches(`AB|"G cd|"D ef`) fails Mistake { bar: 2, problem: :unclosed('"') }
}

test "bar lines number the bars, and mark repeats and endings" {
  bars = parse("|: AB |\n| cd |1 ef :| [2 ga |]", :unstated).bars
  expect bars.map(bar => bar.number) == [1, 2, 3, 4]
  expect bars.map(bar => bar.opens_repeat) == [true, false, false, false]
  expect bars.map(bar => bar.ending else 0) == [0, 0, 1, 2]
  expect bars.map(bar => bar.closed_by) == [:single, :single, :repeat, :double]
}

test "a mistake says what's wrong, and in which bar" {
  expect pitches("AB | cH") fails Mistake { bar: 2, problem: :unknown('H') }
  expect pitches("K: D\nABc") fails Mistake { problem: :header, .. }
  expect pitches(each("A ^", "A #", "^|A")) fails Mistake { problem: :lone_sign, .. }
  expect pitches(each("^F#", "F###")) fails Mistake { problem: :too_many_signs, .. }
  expect pitches("c''''") fails Mistake { problem: :out_of_range, .. }
  expect pitches(`A "Em B`) fails Mistake { problem: :unclosed('"'), .. }
  expect pitches(each("A0", "A/0", "A17", "A99999999999999999999")) fails Mistake {
    problem: :odd_length,
    ..,
  }
}

const marks: List<Text> = [
  "A", "b", "z", "^", "#", "'", ",", "|", ":", "[", "]", "1", "2", "/", ">", "<", "(3", "-", " ",
  "♭",
]

test "any jumble of marks is refused, or gives bars of symbols that take time" (picks: List<u8>) {
  text = picks.map(pick => marks[Int(pick) % marks.size]).join("")
  expect Key.all.all(key => can_be_read(text, key) == can_be_read(text, :unstated))
  read_back = parse(text, :d_major) catch _ { return }
  for bar in read_back.bars {
    expect not bar.symbols.is_empty() and bar.symbols.all(symbol => symbol.length > 0)
  }
}

const clutter: List<Text> = ["A", " ", "\n", "|", "!", "\"", "\{", "}", "(", ")", "~"]

test "whatever is typed around a bar, it's read or the text is refused" (
  before: [u8; 4],
  after: [u8; 4],
) {
  around = [before, after].map(picks => picks.map(it => clutter[Int(it) % clutter.size]).join(""))
  read_back = parse(around.join("|GFE|"), :unstated) catch _ { return }
  expect read_back.bars.any(bar => bar.letters() == "G F E")
}

test "a note's letter reads back as that note" {
  note = Note { degree: each(-14..=21), alteration: each(-2..=2) }
  expect symbols(note.letter()).map(symbol => symbol.note) == [some(note)]
}
