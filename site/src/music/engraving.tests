import ../../../share/notation

fn engraved(text: Str, key: Key = :unstated) -> Piece {
  engrave(notation.parse(text, key).bars[0], key)[0]
}

test "the lines are E G B d f, with ledger lines beyond them" {
  expect engraved("EGBdf").heads.map(head => head.y) == [32.0, 24.0, 16.0, 8.0, 0.0]
  expect engraved("G, C D g a c'").heads.map(head => head.ledger_lines().size) == [2, 1, 0, 0, 1, 2]
  expect signature(:d_major) == [0.0, 12.0] and signature(:f_major) == [16.0]
}

test "a sign is printed only where a reader would otherwise play another note" {
  expect engraved("F =F F ^F G# G", :d_major).heads.map(head => head.sign else 9)
    == [9, 0, 9, 1, 1, 0]
}

test "a note's length gives its shape" {
  heads = engraved("A/ A A3/2 A2 A3 A4 (3A").heads
  expect heads.map(head => head.flags()) == [2, 1, 1, 0, 0, 0, 1]
  expect heads.filter(head => head.is_dotted()).map(head => head.id) == [2, 4]
  expect heads.filter(head => head.is_hollow()).map(head => head.id) == [5]
}

test "a triplet's notes have the shapes that they're typed with" {
  typed = each("A3B3c3", "A>Bc", "A3/2B/z", "A6B4c8")
  (plain, triplet) = (engraved(typed).heads, engraved("(3{typed}").heads)
  expect triplet.map(head => head.drawn_length()) == plain.map(head => head.drawn_length())
}

test "a space, a rest or a long note ends a beam, and high notes' stems point down" {
  groups = engraved("DEF gazfe2d A8").groups
  expect groups.map(group => group.stems.size) == [3, 2, 1, 1, 1]
  expect groups.map(group => group.point_up) == [true, false, false, false, false]
  expect groups.map(group => group.flags) == [0, 0, 1, 0, 1]
}

test "a long bar is cut into pieces, and a sign lasts through them" {
  pieces = engrave(notation.parse("^FGAB FGAB FGAB FG", :unstated).bars[0], :unstated)
  expect pieces.map(piece => piece.heads.size) == [4, 4, 4, 2]
  expect pieces.map(piece => piece.ends_bar) == [false, false, false, true]
  expect pieces.map(piece => piece.heads[0].sign else 9) == [1, 9, 9, 9]
}

test "a triplet shares no beam with its neighbors" {
  expect engraved("AB(3cdefg").groups.map(group => group.stems.size) == [2, 3, 2]
}

test "a long bar isn't cut inside a triplet" {
  pieces = engrave(notation.parse("ABc (3def gf(3e dcB AG", :unstated).bars[0], :unstated)
  expect pieces.map(piece => piece.heads.size) == [6, 5, 3]
}

test "a triplet's bracket goes on over a bar line, and ends where another triplet begins" {
  bars = notation.parse("A(3Bc|d (3e (3fga b", :unstated).bars
  (before, after) = (engrave(bars[0], :unstated)[0], engrave(bars[1], :unstated)[0])
  x = (before.heads + after.heads).map(head => some(head.x))
  expect (before.brackets + after.brackets).map(it => (it.from, it.to, it.three is not none))
    == [(x[1], none, true), (none, x[3], false), (x[4], x[4], true), (x[5], x[7], true)]
}

const shapes: List<Text> = ["A", "z", "G,2", "c'/", "f3", "z4", "D8"]
const gaps: List<Text> = ["", " ", "", "", " ", "", "", "|"]

type Figure = single((u8, u8)) | triplet([(u8, u8); 3])

fn typed_symbol(picks: (u8, u8)) -> Text {
  shapes[Int(picks.0) % shapes.size] + gaps[Int(picks.1) % gaps.size]
}

test "any triplet has one 3, in a bracket over just those of its notes that are in its first bar" (
  figures: [Figure; 12],
) {
  var notes = "", firsts = List<Int>()
  for i, figure in figures {
    match figure {
      :single(picks) => notes.add(typed_symbol(picks))
      :triplet(three) => {
        firsts.push(i + 2 * firsts.size)
        notes.add("(3{three.map(typed_symbol).join("")}")
      }
    }
  }

  var bracketed = List<List<Int>>(), due = List<List<Int>>()
  for bar in notation.parse(notes, :unstated).bars {
    ids = bar.symbols.map(symbol => symbol.id)
    for first in firsts.filter(id => ids.has(id)) {
      due.push(ids.filter(id => first <= id < first + 3))
    }

    for piece in engrave(bar, :unstated) {
      for bracket in piece.brackets {
        three = bracket.three else continue
        (from, to) = (bracket.from else 0.0, bracket.to else 100.0)
        expect from <= three <= to
        bracketed.push(piece.heads.filter(head => from <= head.x <= to).map(head => head.id))
      }
    }
  }

  expect bracketed == due
}
