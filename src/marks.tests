// Which notes are marked and ringed, in a passage as it's played and in a tune as it's written.
import test_tabs { BrowserTab, css, open_tab }
import server/scenarios { wait }
import ./account { signed_in }
import ./helpers/tabs { bar_at, finder_with, look_for }
import ./main { play }
import ./standards

with scenarios, test_tabs

// Gives the bars of a staff, with "o" for a note that's ringed, "x" for another that's marked, and
// "." for the rest.
fn marks(tab: BrowserTab, staff: Str = ".match") -> Text {
  var bars = List<Text>()
  for i in 0..tab.count(css("{staff} .bar")) {
    heads: Text = "{staff} {bar_at(i)} > g > svg"
    var bar = ""
    for from_end in reverse 1..=tab.count(css("{heads} > g")) {
      head: Text = "{heads}:nth-last-of-type({from_end})"
      is_marked = tab.count(css("{head}.matched")) == 1
      bar.add(if tab.count(css("{head} .ring")) == 1 { "o" } else if is_marked { "x" } else { "." })
    }

    bars.push(bar)
  }

  bars.join("|")
}

test "a visitor's first screen marks the example's match, and not its fragment" {
  play(() => {
    tab = open_tab("/")
    expect marks(tab, ".example .playable:first-of-type") == "......|..."
    expect marks(tab, ".example .playable:last-of-type") == "xxxxxx|xox..."
    expect tab.texts(css(".odd .letter")) == ["B"]
    expect tab.texts(css(".marked .bar-number")) == ["1", "2"]
  })
}

test "a variation shows its first passage, and the whole tune rings the odd note of each" {
  play(() => {
    tab = finder_with("CEGc|AAAA|DF#Ae")
    look_for(tab, "C E G B")
    expect tab.is_visible("Variation")
      and tab.texts(css(".finding")) == [
        "In bar 1, at the same pitch. Note 4 differs: this tune has c, a semitone higher than remembered. Also in bar 3.",
      ]
    expect marks(tab) == "xxxo" and tab.texts(css(".odd .letter")) == ["c"]
    tab.click("Show the whole tune")
    expect marks(tab) == "xxxo|....|xxxo" and tab.texts(css(".odd .letter")) == ["c", "e"]
  })
}

test "an exact match that goes round a repeat marks only its own notes in the bar that's shown twice" {
  play(() => {
    curator = signed_in("admin")
    curator.send(Server.standards.post_all())
    tab = curator.open_tab("/find")
    tab.type("Key", "E dorian")
    look_for(tab, "dEBE|E2BE AFDF|E2BE dEBE|BABc dAFD|E2BE")
    expect tab.texts(css(".match h3")) == ["Drowsy Maggie"] and tab.is_visible("Exact")
    expect tab.texts(css(".match .bar-number")) == ["1", "2", "3", "4", "1"]
    expect marks(tab) == "...xxxx|xxxxxxx|xxxxxxx|xxxxxxxx|xxx...."
    tab.click("Show the whole tune")
    expect tab.texts(css(".marked .bar-number")) == ["1", "2", "3", "4"]
    expect tab.count(css(".matched")) == 29
  })
}

test "a variation rings its odd note only on the time through that it differs" {
  play(() => {
    tab = finder_with("|:CEG Bdf|ace gec:|")
    look_for(tab, "CEG Bdf ace gec CEG Baf")
    expect tab.is_visible("Variation") and tab.has_text(css(".finding"), "Note 17 differs")
    expect marks(tab) == "xxxxxx|xxxxxx|xxxxox"
    tab.click("Show the whole tune")
    expect marks(tab) == "xxxxox|xxxxxx"
  })
}

test "a loose match marks and rings each showing of a bar by itself" {
  play(() => {
    tab = finder_with("|:CEG Bdf|ace gec:|")
    look_for(tab, "Bdf ace gec CEG df")
    expect tab.is_visible("Loose match") and tab.has_text(css(".finding"), "an extra B in bar 1")
    expect marks(tab) == "...xxx|xxxxxx|xxxoxx"
    tab.click("Show the whole tune")
    expect marks(tab) == "xxxoxx|xxxxxx"
  })
}

test "a note that a tie holds over the repeat isn't marked that time through" {
  play(() => {
    tab = finder_with("|:CEG z Bd C-:|")
    look_for(tab, "CEG Bd C EG")
    expect marks(tab) == "xxx.xxx|.xx...."
  })
}

test "as a match is played, only one showing of a note lights up" {
  play(() => {
    tab = finder_with("|:CEG Bdf:|")
    look_for(tab, "CEG Bdf CEG Bdf")
    tab.click("Play A tune")
    wait(100ms)
    for showing in [0, 1] {
      expect tab.count(css(".match .glow")) == 1
      expect tab.count(css(".match {bar_at(showing)} .glow")) == 1
      wait(600ms)  // A bar takes 1.2 seconds.
      tab.click("Show the whole tune")
      expect tab.count(css(".match .glow")) == 1
      tab.click("Show just the match")
      wait(600ms)
    }
  })
}

// No two of these have the same steps. A letter never comes back within two notes as they're
// played, since leaving out the note between would then make a run.
const three_bars: List<Text> = ["CEGB", "dcfA", "eFad"]

// How those bars can be written, with the order that they're then played in.
const layouts: List<(Text, List<Int>)> = [
  ("|:CEGB|dcfA:|", [0, 1, 0, 1]),
  ("|:CEGB::dcfA:|", [0, 0, 1, 1]),
  ("eFad|:CEGB:|dcfA", [2, 0, 0, 1]),
  ("|:CEGB|1dcfA:|2eFad||", [0, 1, 0, 2]),
  ("|:CEGB|1dcfA:|2eFad:|", [0, 1, 0, 2, 0, 1, 0, 2]),
]

type Flaw = no_flaw | changed | left_out

test "whatever stretch of a tune is searched for, just that is marked, and just its flaw is ringed" (
  layout: u8,
  scraps: [(u8, u8, u8, Flaw); 4],
) {
  set_time_limit(2m)
  (notes, order) = layouts[Int(layout) % layouts.size]
  played = order.map(at => copy three_bars[at]).join("")
  play(() => {
    tab = finder_with(notes)
    for (length, from, place, flaw) in scraps {
      // That's long enough to be allowed a slip, and the flaw is too far in to be told another way.
      size = 9 + Int(length) % (min(played.size, 24) - 8)
      stretch = played[Int(from) % (played.size - size + 1)..][..size]
      at = 2 + Int(place) % (size - 4)
      in_its_place = match flaw {
        :no_flaw => stretch[at..=at]
        :changed => "F#,"
        :left_out => ""
      }

      look_for(tab, "{stretch[..at]}{in_its_place}{stretch[at + 1..]}")
      before = (played.bytes.find_bytes(stretch) else never) % 4
      after = (-before - size).floor_mod(4)
      ring = if flaw is :no_flaw { "x" } else { "o" }
      expect marks(tab).replace("|", "")
        == "{".".repeat(before)}{"x".repeat(at)}{ring}{"x".repeat(size - at - 1)}{".".repeat(after)}"
    }
  })
}
