import ./notation

fn order(text: Str) -> List<Int> {
  unfold(notation.parse(text, :unstated)).map(bar => bar.number)
}

test "a repeat goes back to where its part began" {
  expect order("A|B|c") == [1, 2, 3]
  expect order("A|:B|c:|d") == [1, 2, 3, 2, 3, 4]
  expect order(each("A|B:|c|d:|", "A|B::c|d:|", "|:A|B:|\n|:c|d:|")) == [1, 2, 1, 2, 3, 4, 3, 4]
  expect order("A|B||c|d:|") == [1, 2, 3, 4, 3, 4]
  expect order("|:A||B:|") == [1, 2, 1, 2]
}

test "the first ending is skipped the second time through" {
  expect order("|:A|1B|c:|2d|e||") == [1, 2, 3, 1, 4, 5]
  expect order("A|1B:|2c||d|1e:|2f||") == [1, 2, 1, 3, 4, 5, 4, 6]
}
