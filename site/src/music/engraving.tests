import ../../../share/notation

fn engraved(text: Str, key: Key = :unstated) -> Piece {
  engrave(notation.parse(text, key).bars[0], key)[0]
}

test "the lines are E G B d f, with ledger lines beyond them" {
  expect engraved("EGBdf").heads.map(head => head.y) == [32.0, 24.0, 16.0, 8.0, 0.0]
  expect engraved("G, C D g a c'").heads.map(head => head.ledger_lines().size) == [2, 1, 0, 0, 1, 2]
  expect signature(:d_major) == [0.0, 12.0] and signature(:f_major) == [16.0]
}

test "a sign is printed only where a reader would otherwise play another note" {
  expect engraved("F =F F ^F G# G", :d_major).heads.map(head => head.sign else 9)
    == [9, 0, 9, 1, 1, 0]
}

test "a note's length gives its shape" {
  heads = engraved("A/ A A3/2 A2 A3 A4 (3A").heads
  expect heads.map(head => head.flags()) == [2, 1, 1, 0, 0, 0, 1]
  expect heads.filter(head => head.is_dotted()).map(head => head.id) == [2, 4]
  expect heads.filter(head => head.is_hollow()).map(head => head.id) == [5]
}

test "a triplet's notes have the shapes that they're typed with" {
  typed = each("A3B3c3", "A>Bc", "A3/2B/z", "A6B4c8")
  (plain, triplet) = (engraved(typed).heads, engraved("(3{typed}").heads)
  expect triplet.map(head => head.drawn_length()) == plain.map(head => head.drawn_length())
}

test "a space, a rest or a long note ends a beam, and high notes' stems point down" {
  groups = engraved("DEF gazfe2d A8").groups
  expect groups.map(group => group.stems.size) == [3, 2, 1, 1, 1]
  expect groups.map(group => group.point_up) == [true, false, false, false, false]
  expect groups.map(group => group.flags) == [0, 0, 1, 0, 1]
}

test "a long bar is cut into pieces, and a sign lasts through them" {
  pieces = engrave(notation.parse("^FGAB FGAB FGAB FG", :unstated).bars[0], :unstated)
  expect pieces.map(piece => piece.heads.size) == [4, 4, 4, 2]
  expect pieces.map(piece => piece.ends_bar) == [false, false, false, true]
  expect pieces.map(piece => piece.heads[0].sign else 9) == [1, 9, 9, 9]
}

test "a triplet shares no beam with its neighbors" {
  expect engraved("AB(3cdefg").groups.map(group => group.stems.size) == [2, 3, 2]
}

test "a long bar isn't cut inside a triplet" {
  pieces = engrave(notation.parse("ABc (3def gf(3e dcB AG", :unstated).bars[0], :unstated)
  expect pieces.map(piece => piece.heads.size) == [6, 5, 3]
}

test "a triplet's bracket goes on over a bar line, and ends where another triplet begins" {
  bars = notation.parse("A(3Bc|d (3e (3fga b", :unstated).bars
  (before, after) = (engrave(bars[0], :unstated)[0], engrave(bars[1], :unstated)[0])
  x = (before.heads + after.heads).map(head => some(head.x))
  expect (before.brackets + after.brackets).map(it => (it.from, it.to, it.three is not none))
    == [(x[1], none, true), (none, x[3], false), (x[4], x[4], true), (x[5], x[7], true)]
}
