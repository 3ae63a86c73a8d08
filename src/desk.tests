import test_tabs { css }
import server/scenarios { becomes_true, wait }
import ./account { joined, signed_in }
import ./curation
import ./helpers/members { Hunt, post_tune, rewrite, seen_tune, start_hunt }
import ./main { play }
import ./reports
import ./tunes

with scenarios

test "a report waits on the desk until it's dismissed, or its tune is removed" with test_tabs {
  play(() => {
    Hunt { ann, bo, tune_id, .. } = start_hunt()
    reporter = bo.open_tab("/tunes/{tune_id}")
    reporter.click("Report a fault")
    reporter.type("What's wrong with it?", "No B part.")
    reporter.click("Tell the curators")
    joined("cy").send(Server.reports.send(tune_id, "Overplayed."))

    curator = signed_in("admin")
    tab = curator.open_tab("/desk")
    expect tab.texts(css("nav .badge")) == ["2"]
    tab.click("Dismiss cy's report of The Kesh")
    expect tab.texts(css(".reports .story")) == ["No B part."]

    curator.send(Server.curation.remove(seen_tune(curator, tune_id), "Unfinished."))
    wait(2s)
    expect tab.texts(css(".story")) == ["Unfinished."] and tab.count(css(".badge")) == 0
    rewrite(ann, tune_id, "GAG GAB")
    expect becomes_true(2s, () => tab.texts(css(".badge")) == ["1", "Edited since"])
  })
}

test "removed tunes are listed as they were posted, apart from any that differ since"
    with test_tabs {
  play(() => {
    (ann, curator) = (joined("ann"), signed_in("admin"))
    ids = ["One", "Two", "Three"].map(title => post_tune(ann, "DEFG", title: title))
    for id in ids.reversed() {
      curator.send(Server.curation.remove(seen_tune(curator, id), "Garbled"))
    }

    tab = curator.open_tab("/desk")
    expect tab.texts(css(".removed a")) == ["One", "Two", "Three"] and tab.count(css(".badge")) == 0

    rewrite(ann, ids[2], "GABc")
    wait(2s)
    expect tab.texts(css(".removed a")) == ["Three", "One", "Two"]
    expect tab.texts(css(".badge")) == ["1", "Edited since"]
    expect tab.has_text(css(".removed li:first-child"), "Edited since")

    rewrite(ann, ids[2], "DEFG")
    wait(2s)
    expect tab.texts(css(".removed a")) == ["One", "Two", "Three"] and tab.count(css(".badge")) == 0
  })
}

test "a poster can't see or dismiss a report, and deleting their tune ends it" {
  play(() => {
    Hunt { ann, bo, tune_id, .. } = start_hunt()
    curator = signed_in("admin")
    bo.send(Server.reports.send(tune_id, "No B part."))
    dismissal = Server.desk.dismiss(Seen.of(curator.send(Server.desk.list()).reports[0].report))
    expect ann.send(Server.desk.list()) fails e and e.kind is :forbidden
    expect ann.send(dismissal) fails e and e.kind is :forbidden

    bo.send(Server.reports.send(tune_id, "And it's in the wrong key."))
    expect curator.send(dismissal) fails e and e.code == "changed_elsewhere"
    ann.send(Server.tunes.delete(seen_tune(ann, tune_id)))
    expect curator.send(Server.desk.list()).reports.is_empty()
  })
}
