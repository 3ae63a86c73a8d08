import test_tabs { css }
import server/scenarios { anonymous, becomes_true, wait }
import ./account { joined, signed_in }
import ./board
import ./finder
import ./helpers/members { seen_search }
import ./helpers/samples { doolin_jig, kesh, kesh_in_d }
import ./helpers/tabs { look_for }
import ./main { play }
import ./tunes

with scenarios

test "only the seeker can edit a search, though a curator can take it down" {
  play(() => {
    (ann, bo, curator) = (joined("ann"), joined("bo"), signed_in("admin"))
    id = ann.send(Server.searches.post(doolin_jig))
    change = Edit.of(doolin_jig, SearchDetails { ..doolin_jig, headline: "A jig from Ennis" })
    for other in [copy bo, copy curator] {
      expect not other.send(Server.searches.one(id)).may_change
      expect other.send(Server.searches.update(id, change)) fails e and e.kind is :forbidden
    }

    out_of_date = seen_search(curator, id)
    _ = ann.send(Server.searches.update(id, change))
    expect anonymous().send(Server.searches.one(id)) fails e and e.kind is :signed_out
    expect bo.send(Server.searches.delete(seen_search(bo, id))) fails e and e.kind is :forbidden
    expect curator.send(Server.searches.delete(out_of_date)) fails e
      and e.code == "changed_elsewhere"
    curator.send(Server.searches.delete(seen_search(curator, id)))
    expect ann.send(Server.searches.one(id)) fails e and e.kind is :not_found
  })
}

test "a saved search picks up a tune that's posted later, and can be edited and taken down"
    with test_tabs {
  play(() => {
    tab = joined("bo").open_tab("/find")
    tab.type("The notes you remember", "D E D")
    tab.click("Save this search")
    tab.type("In a few words", "A jig from Doolin")
    tab.click("Pin it to the board")
    expect tab.is_visible("Enter from 4 to 128 notes that can be read.")
    tab.type("The notes you remember", kesh_in_d.notes)
    tab.click("Pin it to the board")
    expect tab.texts(css("h1")) == ["A jig from Doolin"] and tab.is_visible("No matches yet")

    _ = joined("ann").send(Server.tunes.post(kesh))
    expect becomes_true(2s, () => tab.is_visible("1 exact match"))
    wait(1s)
    tab.click("Edit")
    tab.type("The notes you remember", "D E D D E G | E F# E")
    tab.click("Save")
    expect tab.is_visible("1 variation")
    tab.click("Take down")
    tab.click("Take it down")
    expect tab.address() == "/"
  })
}

test "a fragment's notes are counted in its own key, whether it's posted, edited or only tried" {
  play(() => {
    ann = joined("ann")
    _ = ann.send(Server.tunes.post(kesh))
    id = ann.send(Server.searches.post(doolin_jig))
    refused: List<Text> = [
      "F#-F F#-F",
      "F-F# G A",
      "F-F♮".repeat(64) + "G",
      "A |: {"BA".repeat(32)} :| G",
      "",
      "z z z z",
      "DEFG H",
    ]
    for notes in refused {
      scrap = Fragment { key: :d_major, notes }
      details = SearchDetails { ..doolin_jig, scrap }
      expect ann.send(Server.searches.post(details)) fails e and e.kind is :invalid
      expect ann.send(Server.searches.update(id, Edit.of(doolin_jig, details))) fails e
        and e.kind is :invalid
      expect ann.send(Server.finder.matches(scrap)) fails e and e.kind is :invalid
    }

    accepted: List<Text> = ["F-F♮ F-F♮", "F#-F".repeat(128)]
    for notes in accepted {
      scrap = Fragment { key: :d_major, notes }
      saved = ann.send(Server.searches.post(SearchDetails { ..doolin_jig, scrap }))
      expect ann.send(Server.finder.matches_for_search(saved))
        == ann.send(Server.finder.matches(scrap))
    }

    expect ann.send(Server.board.list(:open)).cards.size == 3
  })
}

test "the finder waits for four notes in the chosen key, and says so at the field" with test_tabs {
  play(() => {
    tab = joined("bo").open_tab("/find")
    look_for(tab, "F-F# F-F#")
    expect tab.is_visible("No matches yet")
    tab.type("Key", "D major")
    expect tab.has_text(css(".results"), "once there are 4 to 128 notes")
    tab.click("Save this search")
    tab.type("In a few words", "Two long notes")
    tab.click("Pin it to the board")
    expect tab.has_text(css(".notes-fields .field-error"), "Enter from 4 to 128 notes")
  })
}
