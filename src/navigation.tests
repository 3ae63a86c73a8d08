// Getting from one screen to another.
import test_tabs { BrowserTab, css, open_tab }
import server/scenarios
import ../share/tune_details { TuneDetails }
import ./account { signed_in }
import ./curation
import ./helpers/members { Hunt, seen_tune, solve, start_hunt }
import ./helpers/samples { cooleys, doolin_jig }
import ./leads
import ./main { play }
import ./reports
import ./searches
import ./tunes

with scenarios, test_tabs

fn press_in_bar(tab: BrowserTab, label: Str) { tab.click(css("header nav a", text: label)) }

fn is_on(tab: BrowserTab, label: Str, heading: Str) -> Bool {
  tab.texts(css("h1")) == [Text(heading)]
    and tab.texts(css("header nav [aria-current=page]")) == [Text(label)]
}

test "Board opens the board from any screen, on a desktop or a phone" {
  play(() => {
    Hunt { bo, tune_id, search_id, .. } = start_hunt()
    (member, curator) = (bo.open_tab("/"), signed_in("admin").open_tab("/"))
    starts: List<(BrowserTab, Text)> = [
      (member, "/tunes"),
      (member, "/find"),
      (member, "/tunes/{tune_id}"),
      (member, "/searches/{search_id}"),
      (member, "/account"),
      (curator, "/desk"),
      (curator, "/people"),
    ]
    width = each(1_280, 390)
    for (tab, path) in starts {
      tab.resize(width, 800)
      tab.visit(path)
      press_in_bar(tab, "Board")
      expect tab.address() == "/" and is_on(tab, "Board", "Has anyone heard this tune?")
    }
  })
}

const bar: List<(Text, Text)> = [
  ("Board", "Has anyone heard this tune?"),
  ("Find", "How does it go?"),
  ("Tunebook", "Tunebook"),
  ("Desk", "Curator's desk"),
  ("People", "People"),
]

test "from each screen in the bar, each link there opens its own screen" {
  play(() => {
    tab = signed_in("admin").open_tab("/")
    tab.resize(each(1_280, 390), 800)
    expect tab.texts(css("header nav a")) == bar.map(((label, _)) => copy label)
    for (start, _) in bar {
      for (label, heading) in bar {
        press_in_bar(tab, start)
        press_in_bar(tab, label)
        expect is_on(tab, label, heading)
      }
    }
  })
}

// Presses every link on the screen at `start`, and on every screen that those lead to. Returns the
// addresses that it came to.
fn follow_every_link(tab: BrowserTab, start: Str) -> List<Text> {
  var reached: List<Text> = [start], done = 0
  while done < reached.size {
    path = copy reached[done]
    tab.visit(path)
    for label in tab.texts(css("a")) {
      if tab.address() != path { tab.back() }
      tab.click(css("a", text: label))
      expect not tab.is_visible("Go to the board")  // Only the screen for errors has that.
      if not reached.has(tab.address()) { reached.push(tab.address()) }
    }

    done += 1
  }

  reached
}

test "every link leads to a screen, and between them they reach every screen" {
  set_time_limit(5m)
  play(() => {
    (Hunt { ann, bo, tune_id, search_id }, curator) = (start_hunt(), signed_in("admin"))
    own_search = curator.send(Server.searches.post(doolin_jig))
    solve(bo, search_id, tune_id)
    named = curator.send(Server.tunes.post(cooleys))
    removed = curator.send(Server.tunes.post(TuneDetails { ..cooleys, title: "Faulty" }))
    ann.send(Server.leads.post(own_search, "Could be this", named))
    ann.send(Server.reports.send(named, "Garbled"))
    curator.send(Server.curation.remove(seen_tune(curator, removed), "A copy"))

    due: List<Text> = [
      "/",
      "/account",
      "/desk",
      "/find",
      "/people",
      "/searches/{search_id}",
      "/searches/{own_search}",
      "/searches/{own_search}/edit",
      "/tunes",
      "/tunes/new",
      "/tunes/{tune_id}",
      "/tunes/{named}",
      "/tunes/{named}/edit",
      "/tunes/{removed}",
      "/tunes/{removed}/edit",
    ]
    expect follow_every_link(curator.open_tab("/"), "/searches/{search_id}").sorted()
      == due.sorted()
    expect follow_every_link(open_tab("/"), "/") == ["/", "/forgot-password"]
  })
}
