import calls { Edit }
import test_tabs { css }
import server/scenarios { wait }
import ./account { signed_in }
import ./helpers/members { Hunt, rewrite, seen_tune, solve, start_hunt }
import ./helpers/samples { cooleys, doolin_jig, kesh }
import ./main { play }
import ./people { invited }
import ./searches
import ./tunes
import ./finder
import ./board

with scenarios

test "a removed tune matches nothing and is hidden from other members, until it's put back" {
  play(() => {
    Hunt { ann, bo, search_id, tune_id } = start_hunt()
    (curator, _) = invited("cy", :curator)
    curator.send(Server.curation.remove(seen_tune(curator, tune_id), "Bar 4 is short."))
    expect bo.send(Server.tunes.one(tune_id)) fails e and e.kind is :not_found
    expect bo.send(Server.tunes.update(tune_id, Edit.of(kesh, cooleys))) fails e
      and e.kind is :not_found
    for member in [copy ann, copy bo, copy curator] {
      expect member.send(Server.tunes.list()).is_empty()
      expect member.send(Server.finder.matches_for_search(search_id)).matches.is_empty()
      expect member.send(Server.board.list(:open)).cards[0].tally.exact == 0
    }

    expect ann.send(Server.tunes.one(tune_id)).removal?.reason == "Bar 4 is short."
    expect solve(ann, ann.send(Server.searches.post(doolin_jig)), tune_id) fails e
      and e.message == "A curator has removed that tune."

    curator.send(Server.curation.restore(seen_tune(curator, tune_id)))
    expect bo.send(Server.finder.matches_for_search(search_id)).tally.exact == 1
  })
}

test "a member can't remove a tune or put one back, even their own" {
  play(() => {
    Hunt { ann, bo, tune_id, .. } = start_hunt()
    seen = seen_tune(ann, tune_id)
    for member in [copy ann, bo] {
      expect not member.send(Server.tunes.one(tune_id)).may_remove
      expect member.send(Server.curation.remove(seen, "Wrong")) fails e and e.kind is :forbidden
    }

    signed_in("admin").send(Server.curation.remove(seen, "Wrong"))
    expect not ann.send(Server.tunes.one(tune_id)).may_restore
    expect ann.send(Server.curation.restore(seen)) fails e and e.kind is :forbidden
  })
}

test "a curator doesn't remove a tune that has been mended since they looked" {
  play(() => {
    Hunt { ann, tune_id, .. } = start_hunt()
    curator = signed_in("admin")
    out_of_date = seen_tune(curator, tune_id)
    rewrite(ann, tune_id, "GAG GAB")
    expect curator.send(Server.curation.remove(out_of_date, "Wrong")) fails e
      and e.code == "changed_elsewhere"
  })
}

test "a curator removes a tune, its poster corrects it, and the curator puts it back"
    with test_tabs {
  play(() => {
    Hunt { ann, bo, search_id, tune_id } = start_hunt()
    solve(bo, search_id, tune_id)
    curator = signed_in("admin").open_tab("/tunes/{tune_id}")
    expect not curator.is_visible("Edit")
    curator.click("Remove")
    curator.type("What's wrong with it?", "The B part is missing.")
    curator.click("Remove it")
    expect not curator.is_visible("Remove") and not curator.is_visible("Report a fault")

    expect not bo.open_tab("/").is_visible("See why")
    (seeker, poster) = (bo.open_tab("/searches/{search_id}"), ann.open_tab("/"))
    expect seeker.has_text(css(".answer"), "has since left the tunebook")
    poster.click("See why")
    expect poster.is_visible("“The B part is missing.”") and not poster.is_visible("Put it back")
    expect not curator.has_text(css(".removal"), "edited since")
    rewrite(ann, tune_id, "{kesh.notes} BAB dBd")
    wait(2s)
    expect curator.has_text(css(".removal"), "edited since")
    expect seeker.is_visible("No matches yet")

    curator.reload()
    curator.click("Put it back")
    wait(2s)
    expect seeker.is_visible("1 exact match") and seeker.is_visible("Go to the tune")
  })
}

test "a poster can delete their removed tune, which ends the notice" {
  play(() => {
    Hunt { ann, tune_id, .. } = start_hunt()
    signed_in("admin").send(Server.curation.remove(seen_tune(ann, tune_id), "Wrong"))
    ann.send(Server.tunes.delete(seen_tune(ann, tune_id)))
    expect ann.send(Server.tunes.my_removed()).is_empty()
  })
}
