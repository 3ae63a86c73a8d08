import calls { Edit }
import tasks
import test_tabs { css }
import server/scenarios { becomes_true, kill, start, wait }
import ./account { signed_in }
import ./curation
import ./desk
import ./helpers/members { Hunt, accepting, rewrite, seen_search, seen_tune, solve, start_hunt }
import ./helpers/samples { cooleys, doolin_jig, near_kesh }
import ./main { play }
import ./reports
import ./searches
import ./tunes

with scenarios

test "the seeker accepts a match, even if the reply is lost, and can reopen the search"
    with test_tabs {
  play(() => {
    Hunt { ann, bo, search_id, .. } = start_hunt()
    (seeker, poster) = (bo.open_tab("/searches/{search_id}"), ann.open_tab("/searches/{search_id}"))
    expect not poster.is_visible("That's the one: The Kesh")
    seeker.set_network(each(:ok, :lost_reply(1)))
    seeker.click("That's the one: The Kesh")
    wait(45s)
    expect poster.texts(css(".answer strong")) == ["Solved: it's The Kesh"]
    expect poster.is_visible("Accepted by bo") and poster.has_text(css("hgroup"), "Asked by bo")
    expect seeker.has_text(css(".match"), "Jig · G major · Posted by ann")
    expect not poster.is_visible("Reopen") and not seeker.is_visible("Edit")

    seeker.click("Reopen")
    expect seeker.count(css(".answer")) == 0 and seeker.is_visible("That's the one: The Kesh")
  })
}

test "nobody else can solve or reopen a search, not the tune's poster and not a curator" {
  play(() => {
    Hunt { ann, bo, search_id, tune_id } = start_hunt()
    other = if each(true, false) { ann } else { signed_in("admin") }
    expect solve(other, search_id, tune_id) fails e and e.kind is :forbidden
    solve(bo, search_id, tune_id)
    kill()
    start([])
    expect other.send(Server.answers.reopen(seen_search(other, search_id))) fails e
      and e.kind is :forbidden
    expect other.send(Server.searches.one(search_id)).answer?.title == "The Kesh"
  })
}

test "an answer has to match, and its fragment can't then be changed" {
  play(() => {
    Hunt { ann, bo, search_id, tune_id } = start_hunt()
    expect solve(bo, search_id, ann.send(Server.tunes.post(cooleys))) fails e
      and e.message == "That tune doesn't contain your fragment."
    solve(bo, search_id, tune_id)
    expect bo.send(Server.searches.update(search_id, Edit.of(doolin_jig, doolin_jig))) fails e
      and e.message == "This search is already solved. Reopen it first."
  })
}

test "a tune isn't accepted if its poster's edit gets there first" with test_tabs {
  play(() => {
    Hunt { ann, bo, search_id, tune_id } = start_hunt()
    tab = bo.open_tab("/searches/{search_id}")
    tab.set_network(:late_request(2s))
    tab.click("That's the one: The Kesh")
    rewrite(ann, tune_id, near_kesh.notes)
    expect becomes_true(10s, () => tab.has_text(css("body"), "changed since"))
    expect bo.send(Server.searches.one(search_id)).answer is none
  })
}

test "of two tunes that are accepted at once, one wins and the other is refused" {
  play(() => {
    Hunt { ann, bo, search_id, tune_id } = start_hunt()
    ids = [tune_id, ann.send(Server.tunes.post(near_kesh))]
    accepts = ids.map(id => accepting(bo, search_id, id))
    simulate(only: [], () => {
      worked = tasks.map_index(2, i => bo.post_call(accepts[i]).status() == 200)
      expect worked[0] != worked[1]
      expect bo.send(Server.searches.one(search_id)).answer?.tune_id
        == ids[if worked[0] { 0 } else { 1 }]
    })
  })
}

test "a tune that's accepted, reported and removed at once ends up removed, with no report open" {
  play(() => {
    Hunt { bo, search_id, tune_id, .. } = start_hunt()
    curator = signed_in("admin")
    senders = [copy bo, copy bo, copy curator]
    requests = [
      accepting(bo, search_id, tune_id),
      Server.reports.send(tune_id, "Garbled"),
      Server.curation.remove(seen_tune(curator, tune_id), "Garbled"),
    ]
    simulate(only: [], () => {
      statuses = tasks.map_index(3, i => senders[i].post_call(requests[i]).status())
      expect statuses[0] is 200 | 404 and statuses[1] is 200 | 404 and statuses[2] == 200
      answer = bo.send(Server.searches.one(search_id)).answer
      expect if statuses[0] == 200 { answer?.standing is some(:gone) } else { answer is none }
      expect curator.send(Server.desk.list()).reports.is_empty()
    })
  })
}

test "a search stays solved when its tune changes or goes, and says what happened" with test_tabs {
  play(() => {
    Hunt { ann, bo, search_id, tune_id } = start_hunt()
    solve(bo, search_id, tune_id)
    tab = bo.open_tab("/searches/{search_id}")
    rewrite(ann, tune_id, "CCCC")
    expect becomes_true(2s, () => tab.has_text(css(".answer"), "no longer has this fragment"))
    ann.send(Server.tunes.delete(seen_tune(ann, tune_id)))
    expect becomes_true(2s, () => tab.has_text(css(".answer"), "has since left the tunebook"))
    expect tab.texts(css(".answer strong")) == ["Solved: it's The Kesh"]
  })
}
