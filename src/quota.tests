import calls { Edit }
import tasks
import test_tabs { css }
import server/scenarios { TestClient, kill, start }
import ../share/fragment { Fragment }
import ../share/search_details { SearchDetails }
import ../share/tune_details { TuneDetails }
import ./account { joined, signed_in }
import ./answers
import ./curation
import ./helpers/members { post_tune, rewrite, seen_search, seen_tune, solve }
import ./helpers/samples {
  doolin_jig, kesh, too_many_leads, too_many_notes, too_many_searches, too_many_tunes,
}
import ./helpers/tabs { leave_lead, pick }
import ./leads
import ./main { play }
import ./people { invited }
import ./roles { Role }
import ./searches
import ./tunes
import ./board

with scenarios

const short = TuneDetails { title: "Short", notes: "DEFG" }

// These don't count toward Ann's. With so many rows, Stet also stops rereading them all after each
// change, which would take minutes.
fn post_others_tunes() {
  bo = joined("bo")
  for _ in 0..1_001 { _ = post_tune(bo, "DEFG") }
}

fn rename(poster: TestClient, id: Str) {
  saved = seen_tune(poster, id).value.details
  _ = poster.send(Server.tunes.update(id, Edit.of(saved, TuneDetails { ..saved, title: "New" })))
  expect seen_tune(poster, id).value.details.title == "New"
}

test "a member's tunes can have a million notes, and removed ones count" with test_tabs {
  set_time_limit(5m)
  play(() => {
    (ann, curator) = (joined("ann"), signed_in("admin"))
    post_others_tunes()
    ids = List.filled_by(250, _ => post_tune(ann, "A".repeat(4_000)))
    tab = ann.open_tab("/tunes/new")
    tab.type("Name", "Short")
    tab.type("Notes", "DEFG")
    tab.click("Post this tune")
    expect tab.has_text(css("form"), too_many_notes)
    expect tab.value("Name") == "Short" and tab.value("Notes") == "DEFG"

    expect rewrite(ann, ids[0], "A".repeat(3_998) + ":|") fails e and e.message == too_many_notes
    rename(ann, ids[0])
    rewrite(ann, ids[0], "B".repeat(4_000))
    curator.send(Server.curation.remove(seen_tune(curator, ids[1]), "A drone"))
    expect ann.send(Server.tunes.post(short)) fails e and e.message == too_many_notes

    ann.send(Server.tunes.delete(seen_tune(ann, ids[1])))
    tab.click("Post this tune")
    expect tab.texts(css("h1")) == ["Short"]
  })
}

test "a member can have 3,000 tunes, even from two devices, and a curator can have more" {
  set_time_limit(5m)
  play(() => {
    ((ann, ann_id), admin) = (invited("ann"), signed_in("admin"))
    ids = List.filled_by(2_999, _ => post_tune(ann, "DEFG"))
    devices = [copy ann, signed_in("ann")]
    replies = tasks.map_index(2, i => devices[i].post_call(Server.tunes.post(short)))
    expect replies.count(it => it.status() == 200) == 1
    expect replies.count(it => it.contains(too_many_tunes)) == 1

    admin.send(Server.people.set_role(ann_id, :curator))
    _ = ann.send(Server.tunes.post(short))
    admin.send(Server.people.set_role(ann_id, :member))
    kill()
    start([])
    expect ann.send(Server.tunes.list()).size == 3_001
    rename(ann, ids[0])
    expect ann.send(Server.tunes.post(short)) fails e and e.message == too_many_tunes
    expect rewrite(ann, ids[0], "DEFGA") fails e and e.message == too_many_tunes
    ann.send(Server.tunes.delete(seen_tune(ann, ids[0])))
    _ = joined("bo").send(Server.tunes.post(short))
  })
}

test "a tune that's over both limits is refused for the one on tunes" {
  set_time_limit(5m)
  play(() => {
    bo = joined("bo")
    ids = List.filled_by(2_753, _ => post_tune(bo, "DEFG"))
    for _ in 0..247 { _ = post_tune(bo, "A".repeat(4_000)) }  // That makes 999,012 notes.
    expect post_tune(bo, "A".repeat(4_000)) fails e and e.message == too_many_tunes

    bo.send(Server.tunes.delete(seen_tune(bo, ids[0])))
    expect post_tune(bo, "A".repeat(993)) fails e and e.message == too_many_notes
    _ = post_tune(bo, "A".repeat(992))
  })
}

test "of a post and an edit that would each just fit, only one is taken if they come at once" {
  set_time_limit(5m)
  play(() => {
    devices = [joined("ann"), signed_in("ann")]
    post_others_tunes()
    for _ in 0..248 { _ = post_tune(devices[0], "A".repeat(4_000)) }
    for _ in 0..2 { _ = post_tune(devices[0], "A".repeat(3_996)) }
    id = devices[0].send(Server.tunes.post(short))
    longer = Edit.of(short, TuneDetails { ..short, notes: "DEFG:|" })
    simulate(only: [], () => {
      replies = tasks.map_index(2, i => if i == 0 {
        devices[i].post_call(Server.tunes.post(short))
      } else {
        devices[i].post_call(Server.tunes.update(id, longer))
      })

      expect replies.count(it => it.status() == 200) == 1
      expect replies.count(it => it.contains(too_many_notes)) == 1
    })
  })
}

// ## Searches

const longest_search = SearchDetails {
  headline: "🎻".repeat(100),
  scrap: Fragment { notes: "ABcd\"{"🎻".repeat(994)}\"" },
  story: "🎻".repeat(1_000),
}

test "a member can have 500 searches, even from two devices, and a curator can have more"
    with test_tabs {
  set_time_limit(5m)
  play(() => {
    ((ann, ann_id), bo, admin) = (invited("ann"), joined("bo"), signed_in("admin"))
    ids = List.filled_by(499, _ => ann.send(Server.searches.post(longest_search)))
    devices = [copy ann, signed_in("ann")]
    posting = Server.searches.post(longest_search)
    replies = tasks.map_index(2, i => devices[i].post_call(posting))
    expect replies.count(it => it.status() == 200) == 1
    expect replies.count(it => it.contains(too_many_searches)) == 1
    expect bo.open_tab("/").count(css(".pinned")) == 10
    _ = bo.send(posting)

    tab = ann.open_tab("/find")
    tab.type("The notes you remember", "DEFG")
    tab.click("Save this search")
    tab.type("In a few words", "One more")
    tab.click("Pin it to the board")
    expect tab.has_text(css("form"), too_many_searches)
    expect tab.value("The notes you remember") == "DEFG"
      and tab.value("In a few words") == "One more"

    _ = ann.send(Server.searches.update(ids[0], Edit.of(longest_search, doolin_jig)))
    solve(ann, ids[0], bo.send(Server.tunes.post(kesh)))
    expect ann.send(posting) fails e and e.message == too_many_searches
    ann.send(Server.answers.reopen(seen_search(ann, ids[0])))

    admin.send(Server.searches.delete(seen_search(admin, ids[1])))
    tab.click("Pin it to the board")
    expect tab.texts(css("h1")) == ["One more"]
    expect ann.send(posting) fails e and e.message == too_many_searches

    admin.send(Server.people.set_role(ann_id, :curator))
    _ = ann.send(posting)
    expect ann.send(Server.board.list(:mine)).counts.mine == 501
  })
}

// ## Leads

test "a member can have 20 leads under a search, even from two devices" with test_tabs {
  set_time_limit(5m)
  play(() => {
    (ann, bo) = (joined("ann"), joined("bo"))
    _ = ann.send(Server.tunes.post(kesh))

    // A scene overcharges for the time that loose matching takes, so test/floods.py tries that.
    search_id = bo.send(Server.searches.post(SearchDetails {
      ..doolin_jig,
      scrap: Fragment { notes: "DEFG" },
    }))

    long = post_tune(ann, "DEFG".repeat(1_000), title: "Long")
    posting = Server.leads.post(search_id, "🎻".repeat(1_000), long)
    for _ in 0..19 { ann.send(posting) }
    devices = [copy ann, signed_in("ann")]
    replies = tasks.map_index(2, i => devices[i].post_call(posting))
    expect replies.count(it => it.status() == 200) == 1
    expect replies.count(it => it.contains(too_many_leads)) == 1

    tab = ann.open_tab("/searches/{search_id}")
    pick(tab, "kesh")
    leave_lead(tab, "Could be this")
    expect tab.has_text(css("form"), too_many_leads)
    expect tab.value("Your lead") == "Could be this"
      and tab.texts(css(".picked strong")) == ["The Kesh"]
    expect bo.open_tab("/searches/{search_id}").count(css(".leads .staff")) == 20

    joined("cy").send(posting)
    ann.send(Server.leads.post(bo.send(Server.searches.post(doolin_jig)), "Elsewhere"))
    signed_in("admin")
      .send(Server.leads.delete(search_id, bo.send(Server.leads.list(search_id))[0].id))
    tab.click("Leave a lead")
    expect tab.texts(css(".leads a")) == List.filled(20, Text("Long")) + ["The Kesh"]
    expect ann.send(posting) fails e and e.message == too_many_leads
  })
}

test "the limit on leads holds under a member's own search, and a curator has none" {
  play(() => {
    role: Role = each(:member, :curator)
    (ann, _) = invited("ann", role)
    search_id = ann.send(Server.searches.post(doolin_jig))
    posting = Server.leads.post(search_id, "Ask Mary.")
    for _ in 0..18 { ann.send(posting) }
    devices = [copy ann, signed_in("ann"), signed_in("ann")]
    simulate(only: [], () => {
      replies = tasks.map_index(3, i => devices[i].post_call(posting))
      refused = if role is :member { 1 } else { 0 }
      expect replies.count(it => it.contains(too_many_leads)) == refused
      expect ann.send(Server.leads.list(search_id)).size == 21 - refused
    })
  })
}
