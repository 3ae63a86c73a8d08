// How triplets are drawn. Most of these run in Chromium, since they ask where things are.
import random
import test_tabs { BoundingBox, BrowserTab, css }
import server/scenarios
import ./account { joined }
import ./helpers/tabs { finder_with, look_for }
import ./main { play }

with scenarios, test_tabs

fn holds(outer: BoundingBox, inner: BoundingBox) -> Bool {
  outer.x <= inner.x
    and inner.x + inner.width <= outer.x + outer.width
    and outer.y <= inner.y
    and inner.y + inner.height <= outer.y + outer.height
}

fn middle(box: BoundingBox) -> F64 { box.x + box.width / 2.0 }

// `firsts` has the position of each triplet's first note or rest. Its 3 has to be in full view, and
// over its own notes in the bar where it starts.
fn expect_threes(tab: BrowserTab, staff: Str, firsts: [Int]) {
  expect tab.texts(css("{staff} .triplet")) == firsts.map(_ => Text("3"))
  if firsts.is_empty() { return }
  bars = tab.bounding_boxes(css("{staff} .bar"))
  heads = tab.bounding_boxes(css("{staff} .bar svg > g[transform^=translate]"))
  brackets = tab.bounding_boxes(css("{staff} .bracket:has(+ .triplet)"))
  for i, three in tab.bounding_boxes(css("{staff} .triplet")) {
    first = heads[firsts[i]]
    bar = bars.first_where(it => holds(it, first)) else panic("a note is in its bar")
    last =
      heads[firsts[i]..min(firsts[i] + 3, heads.size)].last_where(it => holds(bar, it)) else never
    expect holds(bar, three) and not heads.any(it => it.overlaps(three))
    expect first.x < middle(three) < last.x + last.width

    // Its bracket is over those notes, and no others.
    over = heads.filter(
      it => holds(bar, it) and brackets[i].x < middle(it) < brackets[i].x + brackets[i].width
    )
    expect over.first() == first and over.last() == last
  }
}

const examples: List<(Text, List<Int>)> = [
  ("(3ABc d2", [0]),
  ("(3A2B2c2 d4", [0]),
  ("(3A B c d2", [0]),
  ("(3AzB c2", [0]),
  ("(3zAB c2", [0]),
  ("ABc (3def gfe dcB AG", [3]),
  ("(3ABc (3def g2", [0, 3]),
  ("A2B2c2 d4", []),
]

test "each triplet has its 3, in the form, on the tune's page and on a match" {
  set_time_limit(4m)
  play(() => {
    tab = joined("ann").open_tab("/")
    tab.resize(each(1_280, 390), 800)
    for (notes, firsts) in examples {
      tab.visit("/tunes/new")
      tab.type("Name", "A tune")
      tab.type("Notes", notes)
      expect_threes(tab, ".preview", firsts)

      // Two of them need another note to be a tune.
      tab.type("Notes", "{notes}|e2")
      tab.click("Post this tune")
      expect_threes(tab, "main > .card", firsts)

      // The newest of the exact matches comes first.
      tab.visit("/find")
      look_for(tab, "{notes}|e2")
      expect_threes(tab, ".tally + .match", firsts)
    }
  })
}

test "a match that starts inside a triplet has the end of its bracket, and no 3" {
  play(() => {
    tab = finder_with("(3ABc DDDDD DDDDD DDDDD GFEd")
    look_for(tab, "GFEd")
    expect tab.texts(css(".match .letter")).join("") == "c{"D".repeat(15)}GFEd"
    expect tab.count(css(".match .bracket")) == 1 and tab.count(css(".match .triplet")) == 0
    tab.click("Show the whole tune")
    expect tab.count(css(".match .letter")) == 22 and tab.texts(css(".match .triplet")) == ["3"]
  })
}

const heights: List<Text> = ["A", "z", "G,", "c'", "f", "D"]
const lengths: List<Text> = ["", "2", "/", "3", "4", "8"]
const gaps: List<Text> = ["", " ", "", "", " ", "", "", "|"]

// Starting a browser is slow, so one draws many tunes. engraving.tests has generated ones.
test "whatever its lengths, spaces and rests, and wherever it is in its bar, a triplet has one 3" {
  set_time_limit(5m)
  width = each(1_280, 390)
  play(() => {
    var rng = random.new(u64(width))
    tab = joined("ann").open_tab("/tunes/new")
    tab.resize(width, 800)
    for _ in 0..40 {
      var notes = "", firsts = List<Int>()
      for figure in 0..12 {
        is_triplet = rng.below(2) == 0
        if is_triplet {
          firsts.push(figure + 2 * firsts.size)
          notes.add("(3")
        }

        for _ in 0..if is_triplet { 3 } else { 1 } {
          for choices in [heights, lengths, gaps] { notes.add(choices[rng.below(choices.size)]) }
        }
      }

      tab.type("Notes", notes)
      expect_threes(tab, ".preview", firsts)
    }
  })
}
