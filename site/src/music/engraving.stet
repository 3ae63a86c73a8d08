// Works out where each mark goes on a treble staff. An x is a percentage of its bar's width, so
// that bars can stretch and wrap like words. A y is in pixels down from the top line.
import ../../../share/keys { Key }
import ../../../share/score { Bar, Symbol, eighth }

const top_line = 10  // the degree of the high F
const bottom_line = 2
const middle_y = 16.0
const stem_length = 25.0

pub fn y_of(degree: Int) -> F64 { F64((top_line - degree) * 4) }

pub data Head {
  key id: Int,
  symbol: Symbol,
  x: F64,
  y: F64,
  sign: Int?,  // The alteration to print before it, if the key and the bar don't already give it.
}

pub data Line { x1: F64, y1: F64, x2: F64, y2: F64 }

// The stems of notes that are beamed together, or of one that stands alone.
pub data Stems { point_up: Bool, stems: List<Line>, beams: List<Line>, flags: Int }

// The bracket over a triplet, from its first head to its last. If the triplet goes over a bar line,
// each bar has a bracket with one end left open, and only the first has the 3.
pub data Bracket { from: F64?, to: F64?, three: F64?, y: F64 }

// A stretch of staff that's never split between rows. It's usually a whole bar.
pub data Piece {
  bar: Bar,
  starts_bar: Bool,
  ends_bar: Bool,
  width: Int,
  heads: List<Head>,
  groups: List<Stems>,
  brackets: List<Bracket>,
}

// Many people type no bar lines, so a long bar is cut into pieces that can wrap, though never
// inside a triplet.
pub fn engrave(bar: Bar, key: Key) -> List<Piece> {
  count = bar.symbols.size
  piece_size = if count > 12 { 4 } else { 12 }
  var pieces = List<Piece>(), in_force = Map<Int, Int>(), from = 0
  while from < count {
    var to = min(from + piece_size, count)
    while to < count and continues_triplet(bar.symbols[to]) { to += 1 }
    part = Bar {
      ..bar,
      symbols: bar.symbols[from..to],
      opens_repeat: bar.opens_repeat and from == 0,
    }

    (heads, width) = place_heads(part, key, edit in_force)
    groups = beamed_together(heads).map(group => stems_for(group))
    brackets = brackets_over(heads, groups)
    pieces.push(Piece {
      bar: part,
      starts_bar: from == 0,
      ends_bar: to == count,
      width,
      heads,
      groups,
      brackets,
    })

    from = to
  }

  pieces
}

// Also returns the width in pixels that they'd like. `in_force` has the bar's signs so far.
fn place_heads(bar: Bar, key: Key, edit in_force: Map<Int, Int>) -> (List<Head>, Int) {
  var heads = List<Head>(), width = if bar.opens_repeat { 28 } else { 16 }
  for symbol in bar.symbols {
    var sign: Int? = none
    if symbol.note is some(note)
        and note.alteration != (in_force.get(note.degree) else key.alteration(note.degree)) {
      sign = note.alteration
      in_force[note.degree] = note.alteration
      width += 10 * max(1, note.alteration.abs())
    }

    y = symbol.note.map(it => y_of(it.degree)) else middle_y
    heads.push(Head { id: symbol.id, symbol, x: F64(width), y, sign })
    width += 15 + min(symbol.length, 4 * eighth) / 6
  }

  for edit head in heads { head.x = head.x * 100.0 / F64(width) }
  (heads, width)
}

// ## Shapes

// A triplet's notes are drawn half as long again as they sound.
pub fn Head.drawn_length(self) -> Int {
  if @symbol.in_triplet is none { @symbol.length } else { @symbol.length * 3 / 2 }
}

pub fn Head.is_hollow(self) -> Bool { @drawn_length() >= 4 * eighth }

// A plain length is three ticks times a power of two, and a dot brings in a second factor of three.
pub fn Head.is_dotted(self) -> Bool { @drawn_length() % 9 == 0 }

pub fn Head.flags(self) -> Int {
  if @drawn_length() < eighth { 2 } else if @drawn_length() < 2 * eighth { 1 } else { 0 }
}

// Returns each one's y.
pub fn Head.ledger_lines(self) -> List<F64> {
  note = @symbol.note else return []
  var lines = List<F64>()
  for degree in min(note.degree, bottom_line)..=max(note.degree, top_line) {
    if degree % 2 == 0 and not (bottom_line <= degree <= top_line) { lines.push(y_of(degree)) }
  }

  lines
}

// ## Stems and beams

// As in ABC, short notes are beamed together unless there's a space between them. A triplet shares
// no beam with its neighbors.
fn beamed_together(heads: [Head]) -> List<List<Head>> {
  var groups = List<List<Head>>(), is_open = false
  for head in heads {
    has_stem = head.symbol.note is not none and head.drawn_length() < 8 * eighth
    can_join = has_stem and head.flags() > 0
    if is_open
        and can_join
        and not head.symbol.follows_space
        and head.symbol.in_triplet is not some(:first) {
      groups[groups.size - 1].push(head)
    } else if has_stem {
      groups.push([head])
    }

    is_open = can_join and head.symbol.in_triplet is not some(:third)
  }

  groups
}

fn stems_for(group: [Head]) -> Stems {
  point_up = group.sum(head => head.y - middle_y) > 0.0
  (first, last) = (group[0], group[group.size - 1])
  slope = if group.size == 1 {
    0.0
  } else {
    ((last.y - first.y) / 2.0).clamp(-6.0, 6.0) / (last.x - first.x)
  }

  // The beam is a full stem's length from whichever head comes closest to it.
  levels = group.map(head => head.y - slope * head.x)
  level = if point_up {
    (levels.min() else never) - stem_length
  } else {
    (levels.max() else never) + stem_length
  }

  stems = group.map(head => Line { x1: head.x, y1: head.y, x2: head.x, y2: level + slope * head.x })
  beams = beams_for(group, stems, gap: if point_up { 6.0 } else { -6.0 })
  Stems { point_up, stems, beams, flags: if group.size == 1 { first.flags() } else { 0 } }
}

// A sixteenth note has a second beam, which reaches halfway to a neighbor.
fn beams_for(group: [Head], stems: [Line], gap: F64) -> List<Line> {
  if group.size == 1 { return [] }
  (first, last) = (stems[0], stems[stems.size - 1])
  var beams: List<Line> = [Line { x1: first.x2, y1: first.y2, x2: last.x2, y2: last.y2 }]
  for i, stem in stems {
    if group[i].flags() < 2 { continue }
    var neighbors = [i - 1, i + 1].filter(at => group.get(at)?.flags() == 2)
    if neighbors.is_empty() {
      neighbors.push(if i == 0 { 1 } else { i - 1 })
    }

    for at in neighbors {
      (x2, y2) = ((stem.x2 + stems[at].x2) / 2.0, (stem.y2 + stems[at].y2) / 2.0 + gap)
      beams.push(Line { x1: stem.x2, y1: stem.y2 + gap, x2, y2 })
    }
  }

  beams
}

// ## Triplets

fn continues_triplet(symbol: Symbol) -> Bool { symbol.in_triplet is some(:second | :third) }

fn brackets_over(heads: [Head], groups: [Stems]) -> List<Bracket> {
  var brackets = List<Bracket>()
  for start, first in heads {
    is_opening = first.symbol.in_triplet is some(:first)
    if not is_opening and not (start == 0 and continues_triplet(first.symbol)) { continue }
    var end = start + 1
    while end < heads.size and continues_triplet(heads[end].symbol) { end += 1 }
    last = heads[end - 1]

    // It clears the staff, the stems, and any sign or ring that a head may have.
    stems = groups.flat_map(group => group.stems.filter(stem => first.x <= stem.x2 <= last.x))
    tops = stems.map(stem => stem.y2) + heads[start..end].map(head => head.y - 10.0)
    brackets.push(Bracket {
      from: if is_opening { first.x } else { none },
      to: if last.symbol.in_triplet is some(:third) or end < heads.size { last.x } else { none },
      three: if is_opening { (first.x + last.x) / 2.0 } else { none },
      y: min(0.0, tops.min() else never) - 8.0,
    })
  }

  brackets
}

// ## The whole staff

// Returns the highest and the lowest y that anything reaches, so that every row can be as tall.
pub fn extent(pieces: [Piece]) -> (F64, F64) {
  var top = -6.0, bottom = y_of(bottom_line) + 6.0
  for piece in pieces {
    tips = piece.groups.flat_map(group => group.stems.map(stem => stem.y2))
    for y in tips + piece.heads.map(head => head.y) + piece.brackets.map(bracket => bracket.y) {
      top = min(top, y - 4.0)
      bottom = max(bottom, y + 7.0)
    }
  }

  (top.floor(), bottom.ceil())
}

const sharp_degrees = [10, 7, 11, 8, 5, 9, 6]
const flat_degrees = [6, 9, 5, 8, 4, 7, 3]

// Returns the y of each sharp or flat.
pub fn signature(key: Key) -> List<F64> {
  degrees = if key.sharps >= 0 { sharp_degrees } else { flat_degrees }
  degrees[..key.sharps.abs()].map(y_of)
}
