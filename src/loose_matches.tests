// What a seeker sees of the tunes that match a scrap only in outline.
import test_tabs { BrowserTab, css }
import server/scenarios { TestClient, wait }
import ../share/fragment { Fragment }
import ../share/search_details { SearchDetails }
import ../share/tune_details { TuneDetails }
import ./account { joined, signed_in }
import ./main { play }
import ./searches
import ./tunes

with scenarios, test_tabs

const seven: List<(Text, Text)> = [
  ("One", "CEG Ace|dBG FDC"),
  ("Two", "CEG Ace|dAG FDC"),
  ("Three", "CEGG Ace|dBG FDC"),
  ("Four", "CEG ABce|dBG FDC"),
  ("Five", "CEG Ae|dBG FDC"),
  ("Six", "CDEG Ace|dBG FEDC"),
  ("Seven", "CDEG ABce|dBG FEDC"),
]

fn posting(book: [(Text, Text)]) -> TestClient {
  ann = joined("ann")
  for (title, notes) in book {
    _ = ann.send(Server.tunes.post(TuneDetails { title, notes }))
  }

  ann
}

fn finder_with(notes: Str) -> BrowserTab { posting([("A tune", notes)]).open_tab("/find") }

fn look_for(tab: BrowserTab, notes: Str) {
  tab.type("The notes you remember", notes)
  wait(1s)
}

fn titles(tab: BrowserTab) -> List<Text> { tab.texts(css(".match h3")) }
fn findings(tab: BrowserTab) -> List<Text> { tab.texts(css(".finding")) }
fn marked(tab: BrowserTab) -> Text { tab.texts(css(".matched .letter")).join("") }

test "loose matches come after the variations, with the fewest slips and then the newest first" {
  play(() => {
    tab = posting(seven).open_tab("/find")
    look_for(tab, "CEG Ace|dBG FDC")
    expect tab.texts(css(".tally")) == ["1 exact match, 1 variation and 4 loose matches"]
    expect titles(tab) == ["One", "Two", "Three", "Five", "Four", "Six"]
    expect tab.texts(css(".match .badge"))
      == ["Exact", "Variation", "Loose match", "Loose match", "Loose match", "Loose match"]
    expect tab.texts(css(".odd .letter")) == ["A", "B", "D", "E"]

    tab.type("Key", "D major")
    look_for(tab, "DFA Bdf|ecA GED")
    expect titles(tab) == ["One", "Two", "Three", "Five", "Four", "Six"]
    expect findings(tab).all(it => it.starts_with("In bars 1–2, a tone lower."))
  })
}

test "a scrap with no octaves finds its tunes, and a saved search and its card count them too" {
  play(() => {
    ann = posting(seven)
    scrap = Fragment { notes: "CEG ACE|DBG FDC" }
    _ = ann.send(Server.searches.post(SearchDetails { headline: "No octaves", scrap }))
    tab = ann.open_tab("/")
    expect tab.texts(css(".pinned .badge")) == ["6 loose matches"]
    tab.click("No octaves")
    expect tab.texts(css(".tally")) == ["6 loose matches"]
    expect titles(tab) == ["Three", "One", "Five", "Four", "Two", "Six"]
    expect findings(tab).all(it => it.starts_with("In bars 1–2, in the same key."))
  })
}

test "loose matches share the pages of ten with the other kinds" {
  play(() => {
    fives = List.filled_by(9, n => (Text("No. {n}"), copy seven[4].1))
    tab = posting(seven[..3] + fives).open_tab("/find")
    look_for(tab, "CEG Ace|dBG FDC")
    expect titles(tab).size == 10 and titles(tab)[..4] == ["One", "Two", "Three", "No. 8"]
    tab.click(css("nav button", text: "2"))
    expect titles(tab) == ["No. 1", "No. 0"]
  })
}

test "every note of a passage's runs is marked, and every note of an odd run is picked out" {
  play(() => {
    (notes, due, odd) = each(
      ("CEGG Ace|dBG FDC", "CEGGAcedBGFDC", ""),
      ("CEG ABce|dBG FDC", "CEGABcedBGFDC", "B"),
      ("Bc|CEG AB bBce|dBG FDC|c z CD", "cCEGABbBcedBGFDCcC", "BbB"),
      ("CEG Ace|daAG FDC", "CEGAcedaAGFDC", "aA"),
    )
    tab = finder_with(notes)
    look_for(tab, "CEG Ace|dBG FDC")
    expect marked(tab) == due and tab.texts(css(".odd .letter")).join("") == odd
  })
}

test "of passages that are as near, only the first is marked, even in the whole tune" {
  play(() => {
    tab = finder_with("CEG AB|cedB|FFF|CEG Ace|dBG|FFF|CEG Ace|dBG")
    look_for(tab, "CEG ACE|DBG")
    expect tab.texts(css(".match .bar-number")) == ["4", "5"]
    tab.click("Show the whole tune")
    expect tab.texts(css(".marked .bar-number")) == ["4", "5"] and marked(tab) == "CEGAcedBG"
  })
}

test "a change of key is given by the shorter way, and upward for a tritone" {
  play(() => {
    tab = finder_with("CEG Ace")
    for (notes, change) in [
      ("C,, C, E G A c e", "in the same key"),
      ("G, G B d e g b", "a fourth higher"),
      ("F F A c d f a", "a fourth lower"),
      ("F# F# A# c# d# f# a#", "a tritone higher"),
      ("F#, F#, A#, C# D# F# A#", "a tritone higher"),
    ] {
      look_for(tab, notes)
      expect findings(tab).size == 1 and findings(tab)[0].starts_with("In bar 1, {change}.")
    }
  })
}
