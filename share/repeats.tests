import ./notation

fn order(text: Str) -> List<Int> {
  unfold(notation.parse(text, :unstated)).map(bar => bar.number)
}

test "a repeat goes back to where its part began" {
  expect order("A|B|c") == [1, 2, 3]
  expect order("A|:B|c:|d") == [1, 2, 3, 2, 3, 4]
  expect order(each("A|B:|c|d:|", "A|B::c|d:|", "|:A|B:|\n|:c|d:|")) == [1, 2, 1, 2, 3, 4, 3, 4]
  expect order("A|B||c|d:|") == [1, 2, 3, 4, 3, 4]
  expect order("|:A||B:|") == [1, 2, 1, 2]
}

test "the first ending is skipped the second time through" {
  expect order("|:A|1B|c:|2d|e||") == [1, 2, 3, 1, 4, 5]
  expect order("A|1B:|2c||d|1e:|2f||") == [1, 2, 1, 3, 4, 5, 4, 6]
}

test "a second ending that isn't closed is as long as the first, and the next part follows it" {
  expect order("|:CEG|1 Bdf:|2 acA|DFB|gec:|") == [1, 2, 1, 3, 4, 5, 4, 5]
  expect order("A|1B|c:|2d|e|f:|") == [1, 2, 3, 1, 4, 5, 6, 6]
  expect order("A|1B:|2c|d|1e:|2f") == [1, 2, 1, 3, 4, 5, 4, 6]
}

test "a repeat sign that closes a second ending repeats the whole part" {
  expect order("|:A|1B:|2c:|") == [1, 2, 1, 3, 1, 2, 1, 3]
  expect order("|:A|1B:|2c::d:|") == [1, 2, 1, 3, 1, 2, 1, 3, 4, 4]
}

test "any double bar ends a part, but not one before a first ending or inside it" {
  expect order(each("A||B:|", "A|]B:|", "A[|B:|")) == [1, 2, 2]
  expect order(each("A||1B|c:|2d", "A|1B||c:|2d")) == [1, 2, 3, 1, 4]
}

test "an ending can start partway through a bar" {
  expect order("|:A|B[1c:|[2d|") == [1, 2, 3, 1, 2, 4]
}

test "stray signs lose no bars" {
  expect order(each("", ":|", "|::|")).is_empty()
  expect order(each(":|A|B", "|:A|B", "A|B|:", "A|1B", "A|2B", "|1A:|2B")) == [1, 2]
}

fn fragment_order(text: Str) -> List<Int> {
  unfold_fragment(notation.parse(text, :unstated)).map(bar => bar.number)
}

test "a fragment only goes back where that's the way from its first bar to its last" {
  expect fragment_order(each("A|B", "|:A|B:|", "A:|B", "A|:B:|", "A::B:|", "A|1B:|")) == [1, 2]
  expect fragment_order(each("A|:B:|c", "A:|B:|c:|")) == [1, 2, 2, 3]
  expect fragment_order(each("|:A|1B:|2c", "|:A|1B:|2c:|")) == [1, 2, 1, 3]
  expect fragment_order("").is_empty()
}

test "a fragment only leaves out a first ending that has a second, and no sign before it" {
  expect fragment_order(each("A|1B:|2c", "A|1B:|2c:|", "A[1B:|[2c", "A|1B::2c")) == [1, 3]
  expect fragment_order(each("A|1B||c:|2d", "A|1B|c:|2d")) == [1, 4]
  expect fragment_order("|1A:|2B|c") == [2, 3]
  expect fragment_order("A|1B:|2c:|d") == [1, 3, 4]
  expect fragment_order("A|1B:|2c|d|1e:|2f") == [1, 3, 4, 5, 4, 6]

  expect fragment_order(each("A|1B:|c", "A||1B:|2c")) == [1, 2, 1, 3]
  expect fragment_order(each("A||B|1c:|2d", "A|:B|1c:|2d", "A:|B|1c:|2d")) == [1, 2, 3, 2, 4]
  expect fragment_order(each("A|1B|2c", "A|:1B|2c")) == [1, 2, 3]
}

type BarCount = Int where 1 <= it <= 3
type Shape = once | twice | with_endings(first: BarCount, second: BarCount)

// If `is_terse`, the player leaves out each sign at the part's start that a reader could do
// without.
data PlannedPart { size: BarCount, shape: Shape, is_terse: Bool }

fn opening(part: PlannedPart, previous: Shape) -> Str {
  has_clear_start = match previous {
    :once => false
    :twice => true
    :with_endings(first, second) => first == second
  }

  if part.is_terse and has_clear_start { return " | " }
  if part.is_terse or part.shape is :once { " || " } else { " |: " }
}

type Sheet { text: Text = "", bar_count: Int = 0 }

// Returns the new bars' numbers.
fn Sheet.write(edit self, sign: Str, size: Int) -> List<Int> {
  numbers = List.filled_by(size, i => @bar_count + i + 1)
  @text.add(sign + numbers.map(_ => "AB").join("|"))
  @bar_count += size
  numbers
}

// Returns the parts' text, and the order that their player meant.
fn write_out(parts: [PlannedPart]) -> (Text, List<Int>) {
  var sheet = Sheet {}, meant = List<Int>(), previous = Shape.twice
  for part in parts {
    body = sheet.write(opening(part, previous), part.size)
    match part.shape {
      :once => meant += body
      :twice => meant += body + body + sheet.write(":|", 0)
      :with_endings(first, second) => {
        meant += body + sheet.write("|1", first)
        meant += body + sheet.write(":|2", second)
      }
    }

    previous = part.shape
  }

  (sheet.text, meant)
}

test "any series of parts is played as its player meant" (parts: List<PlannedPart>) {
  (text, meant) = write_out(parts)
  expect order(text) == meant
}

test "a scrap with both endings is played as its tune is, wherever in the part it starts" (
  size: BarCount,
  first: BarCount,
  second: BarCount,
  later_parts: List<PlannedPart>,
) {
  part = PlannedPart { size, shape: :with_endings(first, second), is_terse: false }
  (text, meant) = write_out([part].list() + later_parts)
  end = meant.find(meant.max() else never) else never
  for forgotten in 0..size {
    scrap = text.strip_prefix(" |: " + "AB|".repeat(forgotten)) else never
    for line in ["", "|", "| |"] {
      expect fragment_order("{line}{scrap}").map(number => number + forgotten)
        == meant[size + first + forgotten..=end]
    }

    // Each of these says that the part begins here, so it's played from the top.
    for line in ["|:", ":|", "::", "||", "|]", "[|", "|| |", "|:|"] {
      played = order("{line}{scrap}")
      expect fragment_order("{line}{scrap}")
        == played[..=played.find(played.max() else never) else never]
    }
  }
}
