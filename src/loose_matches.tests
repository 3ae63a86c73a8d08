// What a seeker sees of the tunes that match a scrap only in outline.
import test_tabs { BrowserTab, css }
import server/scenarios { TestClient }
import ../share/fragment { Fragment }
import ../share/keys { Key }
import ../share/search_details { SearchDetails }
import ./account { joined, signed_in }
import ./helpers/members { post_tune }
import ./helpers/samples { doolin_jig }
import ./helpers/tabs { finder_with, look_for, remarks }
import ./main { play }
import ./searches
import ./standards

with scenarios, test_tabs

const seven: List<(Text, Text)> = [
  ("One", "CEG Ace|dBG FDC"),
  ("Two", "CEG Ace|dAG FDC"),
  ("Three", "CEGG Ace|dBG FDC"),
  ("Four", "CEG ABce|dBG FDC"),
  ("Five", "CEG Ae|dBG FDC"),
  ("Six", "CDEG Ace|dBG FEDC"),
  ("Seven", "CDEG ABce|dBG FEDC"),
]

fn member_with(book: [(Text, Text)]) -> TestClient {
  ann = joined("ann")
  for (title, notes) in book { _ = post_tune(ann, notes, title: title) }
  ann
}

fn titles(tab: BrowserTab) -> List<Text> { tab.texts(css(".match h3")) }
fn findings(tab: BrowserTab) -> List<Text> { tab.texts(css(".finding")) }

fn slip_counts(tab: BrowserTab) -> List<Text> {
  findings(tab)
    .filter(it => it.contains("slip"))
    .map(it => Text(it.cut('.').1?.cut(':').0.trim() else never))
}

fn marked(tab: BrowserTab) -> Text { tab.texts(css(".matched .letter")).join("") }

test "loose matches come after the variations, with the fewest slips and then the newest first" {
  play(() => {
    tab = member_with(seven).open_tab("/find")
    look_for(tab, "CEG Ace|dBG FDC")
    expect tab.texts(css(".tally")) == ["1 exact match, 1 variation and 4 loose matches"]
    expect titles(tab) == ["One", "Two", "Three", "Five", "Four", "Six"]
    expect tab.texts(css(".match .badge"))
      == ["Exact", "Variation", "Loose match", "Loose match", "Loose match", "Loose match"]
    expect tab.texts(css(".odd .letter")) == ["A", "B", "D", "E"]
    expect findings(tab)[2..] == [
      "In bars 1–2, in the same key. No slips: the outline is the same.",
      "In bars 1–2, in the same key. 1 slip: this tune lacks the c (your note 5).",
      "In bars 1–2, in the same key. 1 slip: this tune has an extra B in bar 1.",
      "In bars 1–2, in the same key. 2 slips: this tune has an extra D in bar 1 and has an extra E in bar 2.",
    ]

    tab.type("Key", "D major")
    look_for(tab, "DFA Bdf|ecA GED")
    expect titles(tab) == ["One", "Two", "Three", "Five", "Four", "Six"]
    expect findings(tab).all(it => it.starts_with("In bars 1–2, a tone lower."))
    expect slip_counts(tab) == ["No slips", "1 slip", "1 slip", "2 slips"]
    expect findings(tab)[3].ends_with("lacks the d (your note 5).")
  })
}

test "a scrap with no octaves finds its tunes, and a saved search and its card count them too" {
  play(() => {
    ann = member_with(seven)
    scrap = Fragment { notes: "CEG ACE|DBG FDC" }
    _ = ann.send(Server.searches.post(SearchDetails { headline: "No octaves", scrap }))
    tab = ann.open_tab("/")
    expect tab.texts(css(".pinned .badge")) == ["6 loose matches"]
    tab.click("No octaves")
    expect tab.texts(css(".tally")) == ["6 loose matches"]
    expect titles(tab) == ["Three", "One", "Five", "Four", "Two", "Six"]
    expect findings(tab).all(it => it.starts_with("In bars 1–2, in the same key."))
    expect slip_counts(tab) == ["No slips", "No slips", "1 slip", "1 slip", "1 slip", "2 slips"]
    expect findings(tab)[4]
      .ends_with("has another note (A in bar 2) in place of the B (your note 8).")
  })
}

test "loose matches share the pages of ten with the other kinds" {
  play(() => {
    fives = List.filled_by(9, n => (Text("No. {n}"), copy seven[4].1))
    tab = member_with(seven[..3] + fives).open_tab("/find")
    look_for(tab, "CEG Ace|dBG FDC")
    expect titles(tab).size == 10 and titles(tab)[..4] == ["One", "Two", "Three", "No. 8"]
    tab.click(css("nav button", text: "2"))
    expect titles(tab) == ["No. 1", "No. 0"]
  })
}

test "every note of a passage's runs is marked, and every note of an odd run is picked out" {
  play(() => {
    (notes, due, odd) = each(
      ("CEGG Ace|dBG FDC", "CEGGAcedBGFDC", ""),
      ("CEG ABce|dBG FDC", "CEGABcedBGFDC", "B"),
      ("Bc|CEG AB bBce|dBG FDC|c z CD", "cCEGABbBcedBGFDCcC", "BbB"),
      ("CEG Ace|daAG FDC", "CEGAcedaAGFDC", "aA"),
    )
    tab = finder_with(notes)
    look_for(tab, "CEG Ace|dBG FDC")
    expect marked(tab) == due and tab.texts(css(".odd .letter")).join("") == odd
  })
}

test "a passage with a very long run stops after 256 notes, and the whole tune has the rest" {
  play(() => {
    tab = finder_with("C".repeat(300) + "|EG ABce|dBG FDC")
    look_for(tab, "CEG Ace|dBG FDC")
    expect marked(tab) == "C".repeat(256)
    expect findings(tab)
      == ["In bars 1–3, in the same key. 1 slip: this tune has an extra B in bar 2."]
    tab.click("Show the whole tune")
    expect marked(tab).size == 312 and tab.texts(css(".odd .letter")) == ["B"]
  })
}

test "of passages that are as near, only the first is marked, even in the whole tune" {
  play(() => {
    tab = finder_with("CEG AB|cedB|FFF|CEG Ace|dBG|FFF|CEG Ace|dBG")
    look_for(tab, "CEG ACE|DBG")
    expect tab.texts(css(".match .bar-number")) == ["4", "5"]
    tab.click("Show the whole tune")
    expect tab.texts(css(".marked .bar-number")) == ["4", "5"] and marked(tab) == "CEGAcedBG"
  })
}

test "a change of key is given by the shorter way, and upward for a tritone" {
  play(() => {
    tab = finder_with("CEG Ace")
    for (notes, change) in [
      ("C,, C, E G A c e", "in the same key"),
      ("G, G B d e g b", "a fourth higher"),
      ("F F A c d f a", "a fourth lower"),
      ("F# F# A# c# d# f# a#", "a tritone higher"),
      ("F#, F#, A#, C# D# F# A#", "a tritone higher"),
    ] {
      look_for(tab, notes)
      expect findings(tab) == ["In bar 1, {change}. No slips: the outline is the same."]
    }
  })
}

test "a slip names a run by its first note, and counts the fragment's notes as they're played" {
  play(() => {
    tab = finder_with("CEG ^Ff#|AdB|GFD")
    look_for(tab, "C z |:C:| E2-E G F# A dB cC GFD")
    expect findings(tab)
      == ["In bars 1–3, in the same key. 1 slip: this tune lacks the c (your note 10)."]
    look_for(tab, "C z |:C:| E2-E G A dB GFD")
    expect findings(tab)
      == ["In bars 1–3, in the same key. 1 slip: this tune has an extra F♯ in bar 1."]
  })
}

test "a longer outline is allowed more slips" {
  play(() => {
    tab = finder_with("CEG Ace|dBG FDC")
    for notes in ["C C E G A c", "C E A c e d B", "C E A c e d B F D C"] {
      look_for(tab, notes)
      expect tab.texts(css(".tally")) == ["No matches yet"]
    }

    look_for(tab, "C C E G A c e")
    expect findings(tab) == ["In bar 1, in the same key. No slips: the outline is the same."]
    look_for(tab, "C E A c e d B G")
    expect slip_counts(tab) == ["1 slip"]
    look_for(tab, "C E A c e d c B G F D C")
    expect slip_counts(tab) == ["2 slips"]
  })
}

test "only the first 24 notes of an outline are compared, and 16 are allowed three slips" {
  play(() => {
    tab = finder_with("CEG Ace|dBG FDE|GAB ced|cAF DEC|DEF GAB")
    look_for(tab, "CEG Ace|dBG FDE|GAB ced|cAF DEC|gec afd")
    expect findings(tab) == ["In bars 1–4, in the same key. No slips: the outline is the same."]
    look_for(tab, "CEA ced|BFD EGB|ced c")
    expect findings(tab) == [
      "In bars 1–4, in the same key. 3 slips: this tune has an extra G in bar 1, has an extra G in bar 2 and has an extra A in bar 3.",
    ]
    look_for(tab, "CEA ced|BFD EGB|ced")
    expect tab.texts(css(".tally")) == ["No matches yet"]
  })
}

test "a loose match follows the tune as it's played, into its second ending" {
  play(() => {
    tab = finder_with("|:GAB dBG|1 EFE DB,D:|2 ceg afd||")
    look_for(tab, "G A B B d B G c e g a f d")
    expect findings(tab) == ["In bars 1, 3, in the same key. No slips: the outline is the same."]
    expect marked(tab) == "GABdBGcegafd"
  })
}

test "a standard is found with no octaves, or with a note or two astray" {
  play(() => {
    (key, notes, title, slips) = each(
      (Key.e_dorian, "E B B A B E B A B D B A G", "Cooley's", "No slips"),
      (Key.d_major, "FA A2 BAFA|dfed BcdA", "The Silver Spear", "1 slip"),
    )
    curator = signed_in("admin")
    curator.send(Server.standards.post_all())
    tab = curator.open_tab("/find")
    tab.type("Key", key.label)
    look_for(tab, notes)
    expect titles(tab) == [title]
    expect findings(tab)[0].starts_with("In bars 1–2, in the same key. {slips}:")
  })
}

fn too_short(size: Int) -> Text {
  "That's too short for loose matches. They need 6 notes, and this has {size} once repeated notes and octaves are set aside."
}

const only_the_opening = "Only the opening is used for loose matches: the first 24 notes, once repeated notes and octaves are set aside."

test "either form says when an outline is too short, or when only its opening is used" {
  play(() => {
    ann = joined("ann")
    id = ann.send(Server.searches.post(doolin_jig))
    tab = ann.open_tab(if each(true, false) { "/find" } else { "/searches/{id}/edit" })
    cases: List<(Text, List<Text>)> = [
      ("C C E G A c", [too_short(5)]),
      ("C c C, z C", [too_short(1)]),
      ("C C E G A c e", []),
      ("CCEG Ace|dBG FDE|GAB ced|cAF DEC c", []),
      ("CEG Ace|dBG FDE|GAB ced|cAF DEC|g", [only_the_opening]),
      ("CEG Ace|dBG FDE|GAB ced|cAF DEC|gec afd", [only_the_opening]),
      ("C |:DE:| F", ["As it's played, with its repeats, that's 6 notes."]),

      // These find no matches of any kind, and the page says why.
      ("", []),
      ("CEG", []),
      ("CE".repeat(65), []),
    ]
    for (notes, due) in cases {
      tab.type("The notes you remember", notes)
      expect remarks(tab) == due
    }
  })
}

test "the finder tells a newcomer what's forgiven" {
  play(() => {
    tab = joined("ann").open_tab("/find")
    for words in ["octaves", "how often a note is struck", "missing or extra", "three such slips"] {
      expect tab.has_text(css("hgroup"), words)
    }
  })
}
