import test_tabs { css }
import server/scenarios
import ../share/fragment { Fragment }
import ./account { joined }
import ./helpers/members { Hunt, solve, start_hunt }
import ./helpers/samples { doolin_jig, near_kesh }
import ./main { play }
import ./searches
import ./tunes

with scenarios

test "the board sorts searches onto its shelves, and counts each one's matches" with test_tabs {
  play(() => {
    Hunt { ann, bo, tune_id, .. } = start_hunt()
    for _ in 0..2 { _ = ann.send(Server.tunes.post(near_kesh)) }
    leaps = SearchDetails { headline: "Leaps", scrap: Fragment { key: :d_major, notes: "CcCc" } }
    _ = ann.send(Server.searches.post(leaps))
    from_radio = SearchDetails { ..doolin_jig, headline: "From the radio" }
    solve(bo, bo.send(Server.searches.post(from_radio)), tune_id)

    tab = ann.open_tab("/")
    expect tab.texts(css(".pinned h2")) == ["Leaps", "A jig from Doolin"]
    expect tab.texts(css(".pinned .badge")) == ["No matches yet", "1 exact match and 2 variations"]
    expect tab.texts(css(".letter")).join("") == "C♯c♯C♯c♯" + "DEDDEF♯EF♯E"
    tab.click("Solved (1)")
    expect tab.texts(css(".pinned h2")) == ["From the radio"] and tab.is_visible("It's The Kesh")
    expect tab.has_text(css(".pinned small"), "bo · ")
    tab.click("Mine (1)")
    expect tab.texts(css(".pinned h2")) == ["Leaps"] and tab.is_visible("Still hunting (2)")
  })
}

test "the board starts empty, and older searches go on to a second page" with test_tabs {
  play(() => {
    bo = joined("bo")
    expect bo.open_tab("/").has_text(css(".empty"), "Nobody is hunting")
    for n in 1..=11 {
      _ = bo.send(Server.searches.post(SearchDetails { ..doolin_jig, headline: "No. {n}" }))
    }

    tab = bo.open_tab("/")
    expect tab.count(css(".pinned")) == 10
    tab.click(css("nav button", text: "2"))
    expect tab.texts(css(".pinned h2")) == ["No. 1"]
  })
}
