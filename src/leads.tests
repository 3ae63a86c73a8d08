import tasks
import test_tabs { css }
import server/scenarios { wait }
import ./account { signed_in }
import ./curation
import ./helpers/members { Hunt, seen_search, seen_tune, start_hunt }
import ./helpers/samples { doolin_jig, kesh }
import ./main { play }
import ./searches
import ./tunes

with scenarios

test "leads show under their own search in order, and are counted on the board" with test_tabs {
  play(() => {
    Hunt { ann, bo, search_id, .. } = start_hunt()
    ann.send(Server.leads.post(ann.send(Server.searches.post(doolin_jig)), "Elsewhere."))
    tab = ann.open_tab("/searches/{search_id}")
    tab.type("Your lead", "Ask Mary.")
    tab.click("Leave a lead")
    bo.send(Server.leads.post(search_id, "I will."))
    wait(2s)
    expect tab.texts(css(".leads .story")) == ["Ask Mary.", "I will."]
    expect bo.open_tab("/").texts(css(".lead-count")) == ["1 lead", "2 leads"]

    expect not tab.is_visible("Delete bo's lead")
    tab.click("Delete ann's lead")
    tab.click("Delete it")
    expect tab.texts(css(".leads .story")) == ["I will."]
  })
}

test "a curator can delete anyone's lead, but the seeker only by taking down the search" {
  play(() => {
    Hunt { ann, bo, search_id, .. } = start_hunt()
    for text in ["Buy my album.", "Ask Mary."] { ann.send(Server.leads.post(search_id, text)) }
    deletion = Server.leads.delete(search_id, bo.send(Server.leads.list(search_id))[0].id)
    expect bo.send(deletion) fails e and e.kind is :forbidden
    signed_in("admin").send(deletion)
    expect bo.send(Server.leads.list(search_id)).size == 1

    bo.send(Server.searches.delete(seen_search(bo, search_id)))
    expect ann.send(Server.leads.post(search_id, "Too late.")) fails e and e.kind is :not_found
  })
}

test "a removed tune is gone from its lead for everyone, and can't be named, until it's put back" {
  play(() => {
    Hunt { ann, bo, search_id, tune_id } = start_hunt()
    curator = signed_in("admin")
    naming = Server.leads.post(search_id, "Could be this", tune_id)
    bo.send(naming)
    curator.send(Server.curation.remove(seen_tune(curator, tune_id), "Garbled"))
    for member in [copy ann, copy bo, copy curator] {
      expect member.send(naming) fails e and e.message.contains("has left the tunebook")
      expect member.send(Server.leads.list(search_id)).map(lead => lead.tune) == [some(:gone)]
    }

    curator.send(Server.curation.restore(seen_tune(curator, tune_id)))
    expect bo.send(Server.leads.list(search_id))[0].tune is some(:listed(tune, true))
      and tune == ShownTune { id: tune_id, details: kesh }
  })
}

test "a lead that's sent as its tune is deleted is either refused, or saved with its tune gone" {
  play(() => {
    Hunt { ann, bo, search_id, tune_id } = start_hunt()
    senders = [copy bo, copy ann]
    requests = [
      Server.leads.post(search_id, "Could be this", tune_id),
      Server.tunes.delete(seen_tune(ann, tune_id)),
    ]
    simulate(only: [], () => {
      statuses = tasks.map_index(2, i => senders[i].post_call(requests[i]).status())
      expect statuses[0] is 200 | 400 and statuses[1] == 200
      named = bo.send(Server.leads.list(search_id)).map(lead => lead.tune)
      expect if statuses[0] == 200 { named == [some(:gone)] } else { named.is_empty() }
    })
  })
}
