// What has to be true of the way that every screen looks.
import test_tabs { css }
import server/scenarios
import ../share/fragment { Fragment }
import ../share/search_details { SearchDetails }
import ../share/tune_details { TuneDetails }
import ./account { signed_in }
import ./helpers/members { Hunt, solve, start_hunt }
import ./helpers/tabs { pick, picker }
import ./leads
import ./main { play }
import ./searches
import ./tunes

with scenarios, test_tabs

test "no screen is wider than a phone, even with long names and no bar lines" {
  play(() => {
    (curator, name, notes) = (signed_in("admin"), "Long".repeat(25), "DEFGABcd".repeat(8))
    tune = curator.send(Server.tunes.post(TuneDetails { title: name, other_names: [name], notes }))
    search = curator.send(Server.searches.post(SearchDetails {
      headline: name,
      scrap: Fragment { notes },
    }))

    curator.send(Server.leads.post(search, name, tune))
    solve(curator, search, tune)
    tab = curator.open_tab("/")
    tab.resize(390, 800)
    paths: List<Text> = [
      "/?shelf=solved",
      "/find",
      "/searches/{search}",
      "/tunes",
      "/tunes/{tune}",
      "/tunes/{tune}/edit",
    ]
    for path in paths {
      tab.visit(path)
      expect not tab.overflows_horizontally(css("html"))
    }

    tab.visit("/searches/{search}")
    expect not tab.overflows_horizontally(css(".named-tune"))
    pick(tab, "long")
    tab.type(picker, "long")
    expect tab.count(css(".tune-choice")) == 2 and not tab.overflows_horizontally(css("html"))
    expect not tab.overflows_horizontally(css("[role=listbox]"))
  })
}

// A ghost button is just its words, so it only reads as a button beside a solid one.
test "whoever is looking, no bare button stands alone on a tune or a search" {
  play(() => {
    Hunt { ann, bo, search_id, tune_id } = start_hunt()
    if each(false, true) { solve(bo, search_id, tune_id) }
    for viewer in [ann, bo, signed_in("admin")] {
      tab = viewer.open_tab("/tunes/{tune_id}")
      for path in ["/tunes/{tune_id}", "/searches/{search_id}"] {
        tab.visit(path)
        expect tab.texts(css("main button.ghost")) == tab.texts(css("main .button + button.ghost"))
      }
    }
  })
}
