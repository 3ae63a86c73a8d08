// Picking a tune for a lead, how the lead shows it, and accepting it from there.
import calls { Edit }
import test_tabs { BrowserTab, css }
import server/scenarios { becomes_true, wait }
import ../share/tune_details { TuneDetails }
import ../share/fragment { Fragment }
import ../share/search_details { SearchDetails }
import ./account { joined, signed_in }
import ./helpers/members { Hunt, post_tune, rewrite, seen_tune, solve, start_hunt }
import ./helpers/samples { cooleys, kesh }
import ./helpers/tabs { bar_at, leave_lead, pick, picker }
import ./leads
import ./main { play }
import ./searches
import ./standards
import ./tunes

with scenarios, test_tabs

const anns_gan_ainm = TuneDetails { title: "Gan Ainm", notes: "DEF GAB|dBG AFD|DEF GAB" }
const cys_gan_ainm = TuneDetails { title: "Gan Ainm", notes: "GAB dBG|EFE DB,D" }

// Returns the titles that are offered.
fn look_up(tab: BrowserTab, name: Str) -> List<Text> {
  tab.type(picker, name)
  tab.texts(css("[role=option] strong"))
}

fn search_for(notes: Str) -> SearchDetails {
  SearchDetails { headline: "Heard in Doolin", scrap: Fragment { notes } }
}

fn bars_in_leads(tab: BrowserTab) -> Text {
  count = tab.count(css(".leads .bar"))
  List.filled_by(count, i => tab.texts(css(".leads {bar_at(i)} .letter")).join("")).join("|")
}

fn says_tune_has_left(tab: BrowserTab) -> Bool {
  tab.texts(css(".named-tune")) == ["This lead's tune has left the tunebook."]
    and tab.count(css(".leads a, .leads .staff, .named-tune button")) == 0
}

test "a lead names a tune that's picked by another of its names, even one that doesn't match" {
  play(() => {
    signed_in("admin").send(Server.standards.post_all())
    bo = joined("bo")
    path: Text = "/searches/{bo.send(Server.searches.post(search_for("G B G A c A B d")))}"
    (seeker, tab) = (bo.open_tab(path), joined("ann").open_tab(path))
    expect look_up(tab, "kincora") == ["The Kesh"]
    expect tab.has_text(css("[role=option]"), "Jig · G major · Posted by Admin")
    tab.click(css("[role=option]"))
    tab.set_network(each(:ok, :lost_reply(1)))
    leave_lead(tab, "Could be this")
    wait(45s)
    expect seeker.texts(css(".leads .story")) == ["Could be this"]
    expect seeker.texts(css(".leads a")) == ["The Kesh"]
    expect seeker.has_text(css(".named-tune"), "Jig · G major")
    expect bars_in_leads(seeker) == "GAGGAB|ABAABd" and seeker.is_visible("No matches yet")
    expect tab.value("Your lead") == "" and tab.count(css(".picked")) == 0

    expect look_up(tab, "ryan") == ["Egan's", "John Ryan's"]
    pick(tab, "ryan", showing: "Egan's")
    tab.click("Drop Egan's")
    expect tab.is_focused(picker)
    leave_lead(tab, "Try a polka")
    expect tab.texts(css(".leads .story")) == ["Could be this", "Try a polka"]
    expect tab.count(css(".named-tune")) == 1

    pick(tab, "egan")
    leave_lead(tab, "")
    expect tab.is_visible("Enter a lead of up to 1,000 characters.")
    expect tab.count(css(".leads li")) == 2
  })
}

test "a lead isn't sent with a name that's only typed, and Enter picks without sending" {
  play(() => {
    Hunt { ann, search_id, .. } = start_hunt()
    tab = ann.open_tab("/searches/{search_id}")
    expect look_up(tab, "doolin").is_empty() and tab.is_visible("No tune goes by that name here.")
    tab.type(picker, "The Kesh")
    leave_lead(tab, "Could be this")
    expect tab.is_visible("Pick one of the tunes, or clear this.")
    tab.press_in(picker, "enter")
    expect tab.texts(css(".picked strong")) == ["The Kesh"] and tab.count(css(".leads li")) == 0
    expect not tab.is_visible("Pick one of the tunes, or clear this.")
    tab.click("Leave a lead")
    expect tab.texts(css(".leads a")) == ["The Kesh"]
  })
}

test "the oldest of many namesakes can be picked, and is still the pick after a reload" {
  play(() => {
    Hunt { ann, bo, search_id, .. } = start_hunt()
    ids = List.filled_by(52, _ => ann.send(Server.tunes.post(anns_gan_ainm)))
    tab = bo.open_tab("/searches/{search_id}")
    tab.type("Your lead", "Could be this")
    expect look_up(tab, "gan").size == 50
    tab.click("Show more (2 left)")
    expect tab.count(css("[role=option]")) == 52 and not tab.has_text(css("form"), "Show more")
    tab.click(css("[role=option]:last-child"))
    tab.reload()
    tab.click("Leave a lead")
    expect tab.texts(css(".leads .story")) == ["Could be this"]
    expect tab.attribute(css(".leads a"), "href") == "/tunes/{ids[0]}"
  })
}

test "the tunes in a list that scrolls don't run into each other" {
  play(() => {
    Hunt { bo, search_id, .. } = start_hunt()
    signed_in("admin").send(Server.standards.post_all())
    tab = bo.open_tab("/searches/{search_id}")
    expect look_up(tab, "e").size == 10
    boxes = tab.bounding_boxes(css(".tune-choice"))
    for i in 1..boxes.size { expect not boxes[i].overlaps(boxes[i - 1]) }
  })
}

test "a lead whose tune has just been deleted is refused, and its words stay in the form" {
  play(() => {
    Hunt { bo, search_id, .. } = start_hunt()
    cy = joined("cy")
    id = cy.send(Server.tunes.post(cys_gan_ainm))
    tab = bo.open_tab("/searches/{search_id}")
    pick(tab, "gan")
    tab.type("Your lead", "Or this")
    cy.send(Server.tunes.delete(seen_tune(cy, id)))
    if each(false, true) { _ = cy.send(Server.tunes.post(cys_gan_ainm)) }
    wait(2s)
    tab.click("Leave a lead")
    expect tab.has_text(css("form"), "That tune has left the tunebook, so your lead wasn't saved.")
    expect tab.value("Your lead") == "Or this" and bo.send(Server.leads.list(search_id)).is_empty()

    tab.click("Drop Gan Ainm")
    tab.click("Leave a lead")
    expect tab.texts(css(".leads .story")) == ["Or this"] and tab.count(css(".named-tune")) == 0
  })
}

test "a lead follows its own tune's edits, and never shows a namesake once that's deleted" {
  play(() => {
    Hunt { ann, bo, search_id, .. } = start_hunt()
    cy = joined("cy")
    id = ann.send(Server.tunes.post(anns_gan_ainm))
    _ = cy.send(Server.tunes.post(cys_gan_ainm))
    tab = bo.open_tab("/searches/{search_id}")
    expect look_up(tab, "gan") == ["Gan Ainm", "Gan Ainm"]
    expect tab.texts(css("[role=option] small"))
      == ["Reel · No key signature · Posted by cy", "Reel · No key signature · Posted by ann"]
    for poster in ["cy", "ann"] { pick(tab, "gan", showing: "Posted by {poster}") }
    leave_lead(tab, "Could be this")
    expect tab.texts(css(".leads a")) == ["Gan Ainm"] and bars_in_leads(tab) == "DEFGAB|dBGAFD"

    doolin = TuneDetails { title: "The Doolin", notes: "DFA dAF|dBG AFD|DEF GAB" }
    _ = ann.send(Server.tunes.update(id, Edit.of(anns_gan_ainm, doolin)))
    expect becomes_true(2s, () => tab.texts(css(".leads a")) == ["The Doolin"])
    expect bars_in_leads(tab) == "DFAdAF|dBGAFD"
    expect tab.attribute(css(".leads a"), "href") == "/tunes/{id}"

    ann.send(Server.tunes.delete(seen_tune(ann, id)))
    expect becomes_true(2s, () => says_tune_has_left(tab))
    for details in [doolin, anns_gan_ainm] { _ = ann.send(Server.tunes.post(details)) }
    tab.reload()
    expect says_tune_has_left(tab) and tab.texts(css(".leads .story")) == ["Could be this"]
  })
}

test "a lead's two bars are played once, and then stop" {
  play(() => {
    Hunt { ann, bo, search_id, .. } = start_hunt()
    id = post_tune(ann, "|:DEF GAB|dBG AFD:|G6", title: "Twice")
    ann.send(Server.leads.post(search_id, "Could be this", id))
    tab = bo.open_tab("/searches/{search_id}")
    tab.click("Play Twice")
    wait(2s)  // Twelve eighths take 2.4 seconds.
    expect tab.is_visible("Stop Twice") and tab.count(css(".leads .glow")) == 1
    wait(1s)
    expect tab.is_visible("Play Twice")
  })
}

test "a pickup is one of a lead's two bars, and a tune with no bar lines is cut short" {
  play(() => {
    Hunt { ann, bo, search_id, .. } = start_hunt()
    is_one_bar = each(false, true)
    notes: Text = if is_one_bar { "DEFG".repeat(1_000) } else { "D|GAG GAB|ABA ABd" }
    id = post_tune(ann, notes, title: "Odd")
    ann.send(Server.leads.post(search_id, "Could be this", id))
    letters = bo.open_tab("/searches/{search_id}").texts(css(".leads .letter")).join("")
    expect letters == if is_one_bar { "DEFG".repeat(64) } else { "DGAGGAB" }
  })
}

const accept_on_lead = css(".leads button", text: "That's the one")

test "only the seeker can accept a lead's tune, without turning to the page that it's on" {
  play(() => {
    (ann, bo, cy) = (joined("ann"), joined("bo"), joined("cy"))
    _ = post_tune(ann, "CEG ABce|dBG FDC", title: "Four")
    exact = TuneDetails { title: "Exact", notes: "CEG Ace|dBG FDC" }
    for _ in 0..10 { _ = ann.send(Server.tunes.post(exact)) }
    path: Text = "/searches/{bo.send(Server.searches.post(search_for(exact.notes)))}"
    others = [cy.open_tab(path), ann.open_tab(path), signed_in("admin").open_tab(path)]
    pick(others[0], "four")
    leave_lead(others[0], "Could be this")

    seeker = bo.open_tab(path)
    wait(2s)
    for tab in others {
      expect tab.texts(css(".leads a")) == ["Four"] and tab.count(accept_on_lead) == 0
    }

    expect seeker.texts(css(".match h3")) == List.filled(10, Text("Exact"))
    seeker.click(accept_on_lead)
    wait(2s)
    for tab in others[..] + [seeker] {
      expect tab.texts(css(".answer strong")) == ["Solved: it's Four"]
      expect tab.count(accept_on_lead) == 0
        and tab.texts(css(".leads .badge")) == ["Accepted by bo"]
    }
  })
}

test "a lead's tune can only be accepted while it matches, and only the seeker is told so" {
  play(() => {
    Hunt { ann, bo, search_id, .. } = start_hunt()
    id = ann.send(Server.tunes.post(cooleys))
    ann.send(Server.leads.post(search_id, "Could be this", id))
    (seeker, other) = (bo.open_tab("/searches/{search_id}"), ann.open_tab("/searches/{search_id}"))
    expect seeker.count(accept_on_lead) == 0 and seeker.has_text(css(".leads"), "Only a match")
    expect not other.has_text(css(".leads"), "Only a match")
    expect solve(bo, search_id, id) fails e
      and e.message == "That tune doesn't contain your fragment."

    if each(false, true) {
      rewrite(ann, id, kesh.notes)
    } else {
      seeker.click("Edit")
      seeker.type("The notes you remember", "EBBA B2EB")
      seeker.click("Save")
    }

    expect becomes_true(2s, () => seeker.count(accept_on_lead) == 1)
    expect not seeker.has_text(css(".leads"), "Only a match")
    seeker.click(accept_on_lead)
    expect seeker.texts(css(".answer strong")) == ["Solved: it's Cooley's"]
  })
}
