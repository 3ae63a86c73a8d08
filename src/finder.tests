import test_tabs { css }
import server/scenarios { anonymous, becomes_true, wait }
import ../share/search_details { SearchDetails }
import ../share/tune_details { TuneDetails }
import ./account { joined }
import ./helpers/members { post_tune, rewrite }
import ./helpers/samples { cooleys, kesh, kesh_in_d, near_kesh }
import ./helpers/tabs { finder_with, look_for }
import ./main { play }
import ./tunes

with scenarios

test "a fragment in another key finds its tunes, exact ones first, with the bars marked"
    with test_tabs {
  play(() => {
    ann = joined("ann")
    for tune in [kesh, cooleys, near_kesh] { _ = ann.send(Server.tunes.post(tune)) }
    tab = joined("bo").open_tab("/find")
    look_for(tab, kesh_in_d.notes)
    expect tab.texts(css(".tally")) == ["1 exact match and 1 variation"]
    expect tab.texts(css(".match h3")) == ["The Kesh", "Nearly the Kesh"]
    expect tab.texts(css(".match .badge")) == ["Exact", "Variation"]
    expect tab.texts(css(".finding")) == [
      "In bars 1–2, a fourth higher.",
      "In bars 2–3, a fourth higher. Note 8 differs: this tune has c, a semitone higher than remembered.",
    ]
    expect tab.texts(css(".matched .letter")).join("") == "GAGGABABA" + "GAGGABAcA"
    expect tab.texts(css(".odd .letter")) == ["c"]
  })
}

test "the whole tune has every passage marked, and follows its poster's edits" with test_tabs {
  play(() => {
    ann = joined("ann")
    id = ann.send(Server.tunes.post(TuneDetails { ..kesh, notes: "GAGGABABA | c6 | dedd | efefe" }))
    tab = joined("bo").open_tab("/find")
    look_for(tab, kesh_in_d.notes)
    expect tab.texts(css(".finding")) == ["In bar 1, a fourth higher. Also in bars 3–4."]
    expect tab.texts(css(".match .bar-number")) == ["1"]
    tab.click("Show the whole tune")
    expect tab.texts(css(".match .bar-number")) == ["1", "2", "3", "4"]
    expect tab.texts(css(".marked .bar-number")) == ["1", "3", "4"]

    rewrite(ann, id, "CCCC")
    expect becomes_true(2s, () => tab.is_visible("No matches yet"))
  })
}

test "a fragment with two endings is counted and matched as it's played" with test_tabs {
  play(() => {
    ann = joined("ann")
    _ = ann.send(Server.tunes.post(TuneDetails { ..kesh, notes: "GAB ABd GAB edd" }))
    tab = ann.open_tab("/find")
    look_for(tab, "|: GAB |1 ABd :|2 edd")
    expect tab.is_visible("As it's played, with its repeats, that's 12 notes.")
    expect tab.texts(css(".tally")) == ["1 exact match"]
  })
}

test "a match shows each note that was found, even where a repeat breaks a tie" with test_tabs {
  play(() => {
    tab = finder_with("C-|: C D E | F G A :|")
    look_for(tab, "G A C D")
    expect tab.texts(css(".matched .letter")) == ["G", "A", "C", "D"]
  })
}

test "a match in a tune with no bar lines shows just the notes around it" with test_tabs {
  play(() => {
    notes = "D".repeat(200) + "GABc" + "E".repeat(200)
    tab = finder_with(notes)
    look_for(tab, "GABc")
    expect tab.count(css(".match .letter")) == 16 + 4 + 16
    expect tab.texts(css(".matched .letter")) == ["G", "A", "B", "c"]
  })
}

test "however its notes are padded, a card draws no more than 256 of them" with test_tabs {
  play(() => {
    ann = joined("ann")
    notes: Text = "GAB{each("z", "z|", "-B").repeat(300)}c"
    _ = post_tune(ann, notes, title: "Padded")
    _ = ann.send(Server.searches.post(SearchDetails {
      headline: "Padded",
      scrap: Fragment { notes },
    }))

    tab = ann.open_tab("/")
    expect tab.count(css(".pinned .bar svg > g[transform^=translate]")) == 256
    tab.visit("/find")
    look_for(tab, "GABc")
    expect tab.count(css(".match .bar svg > g[transform^=translate]")) == 256
  })
}

const joins: List<Text> = ["|", "-|", "|:", "-|:", ":|", "-:|", "|1", "-|1", ":|2", "| z |"]

test "whatever its signs, a match's excerpt is the melody that was asked for" (picks: [u8; 4])
    with test_tabs {
  var notes = "CD"
  for i, bar in ["DE", "EC", "CF", "FG"] { notes.add(joins[Int(picks[i]) % joins.size] + bar) }
  tune = TuneDetails { title: "A tune", notes }
  melody = tune.pitches().map(pitch => Text("{Char("C.D.EF.G"[pitch])}"))
  play(() => {
    tab = finder_with(notes)
    look_for(tab, melody.join(""))
    expect tab.texts(css(".match .letter")) == melody
    expect tab.texts(css(".matched .letter")) == melody
  })
}

test "every match is on some page, and an old exact match is above newer variations"
    with test_tabs {
  play(() => {
    ann = joined("ann")
    _ = ann.send(Server.tunes.post(kesh))
    for n in 1..=11 {
      _ = ann.send(Server.tunes.post(TuneDetails { ..near_kesh, title: "No. {n}" }))
    }

    tab = ann.open_tab("/find")
    look_for(tab, kesh_in_d.notes)
    first_page = tab.texts(css(".match h3"))
    expect first_page.size == 10 and first_page[..2] == ["The Kesh", "No. 11"]
    tab.click(css("nav button", text: "2"))
    expect tab.texts(css(".match h3")) == ["No. 2", "No. 1"]

    expect ann.send(Server.finder.matches(kesh_in_d, Int.max_value())).page == 2
    expect ann.send(Server.finder.matches(kesh_in_d, -1)).page == 1
    expect anonymous().send(Server.finder.matches(kesh_in_d)) fails e and e.kind is :signed_out
  })
}

test "a fragment can be tapped out on the fingerboard" with test_tabs {
  play(() => {
    ann = joined("ann")
    _ = ann.send(Server.tunes.post(cooleys))
    tab = ann.open_tab("/find")
    tab.click("Tap it out on the fingerboard")
    for place in ["A on the A", "e on the A", "e on the e", "g on the e"] {
      tab.click("{place} string")
    }

    for button in ["Take back", "d on the A string", "Bar line"] { tab.click(button) }
    wait(1s)
    expect tab.value("The notes you remember") == "A e e d |" and tab.is_visible("1 exact match")
  })
}

test "a tapped note is the one that sounded, even after a sign earlier in its bar" with test_tabs {
  play(() => {
    tab = joined("ann").open_tab("/find")
    tab.type("The notes you remember", "^F G")
    tab.click("Tap it out on the fingerboard")
    tab.click("F on the D string")
    expect tab.texts(css(".preview .letter")) == ["F♯", "G", "F"]
  })
}
