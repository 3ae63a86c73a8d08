// How a lead shows the tune that it names.
import calls { Edit }
import test_tabs { BrowserTab, css }
import server/scenarios { becomes_true, wait }
import ../share/tune_details { TuneDetails }
import ./account { joined }
import ./answers { Hunt, start_hunt }
import ./leads
import ./main { play }
import ./tunes { seen_tune }

with scenarios, test_tabs

const anns_gan_ainm = TuneDetails { title: "Gan Ainm", notes: "DEF GAB|dBG AFD|DEF GAB" }
const cys_gan_ainm = TuneDetails { title: "Gan Ainm", notes: "GAB dBG|EFE DB,D" }

fn bars_in_leads(tab: BrowserTab) -> Text {
  count = tab.count(css(".leads .bar"))
  List
    .filled_by(count, i => tab.texts(css(".leads .bar:nth-of-type({i + 2}) .letter")).join(""))
    .join("|")
}

fn says_tune_has_left(tab: BrowserTab) -> Bool {
  tab.texts(css(".named-tune")) == ["This lead's tune has left the tunebook."]
    and tab.count(css(".leads a, .leads .staff, .named-tune button")) == 0
}

test "a lead follows its own tune's edits, and never shows a namesake once that's deleted" {
  play(() => {
    Hunt { ann, bo, search_id, .. } = start_hunt()
    cy = joined("cy")
    id = ann.send(Server.tunes.post(anns_gan_ainm))
    _ = cy.send(Server.tunes.post(cys_gan_ainm))
    cy.send(Server.leads.post(search_id, "Could be this", id))
    tab = bo.open_tab("/searches/{search_id}")
    expect tab.texts(css(".leads a")) == ["Gan Ainm"] and bars_in_leads(tab) == "DEFGAB|dBGAFD"

    doolin = TuneDetails { title: "The Doolin", notes: "DFA dAF|dBG AFD|DEF GAB" }
    _ = ann.send(Server.tunes.update(id, Edit.of(anns_gan_ainm, doolin)))
    expect becomes_true(2s, () => tab.texts(css(".leads a")) == ["The Doolin"])
    expect bars_in_leads(tab) == "DFAdAF|dBGAFD"
    expect tab.attribute(css(".leads a"), "href") == "/tunes/{id}"

    ann.send(Server.tunes.delete(seen_tune(ann, id)))
    expect becomes_true(2s, () => says_tune_has_left(tab))
    for details in [doolin, anns_gan_ainm] { _ = ann.send(Server.tunes.post(details)) }
    tab.reload()
    expect says_tune_has_left(tab) and tab.texts(css(".leads .story")) == ["Could be this"]
  })
}

test "a lead's two bars are played once, and then stop" {
  play(() => {
    Hunt { ann, bo, search_id, .. } = start_hunt()
    id = ann.send(Server.tunes.post(TuneDetails { title: "Twice", notes: "|:DEF GAB|dBG AFD:|G6" }))
    ann.send(Server.leads.post(search_id, "Could be this", id))
    tab = bo.open_tab("/searches/{search_id}")
    tab.click("Play Twice")
    wait(2s)  // Twelve eighths take 2.4 seconds.
    expect tab.is_visible("Stop Twice") and tab.count(css(".leads .glow")) == 1
    wait(1s)
    expect tab.is_visible("Play Twice")
  })
}

test "a pickup is one of a lead's two bars, and a tune with no bar lines is cut short" {
  play(() => {
    Hunt { ann, bo, search_id, .. } = start_hunt()
    is_one_bar = each(false, true)
    notes: Text = if is_one_bar { "DEFG".repeat(1_000) } else { "D|GAG GAB|ABA ABd" }
    id = ann.send(Server.tunes.post(TuneDetails { title: "Odd", notes }))
    ann.send(Server.leads.post(search_id, "Could be this", id))
    letters = bo.open_tab("/searches/{search_id}").texts(css(".leads .letter")).join("")
    expect letters == if is_one_bar { "DEFG".repeat(64) } else { "DGAGGAB" }
  })
}
