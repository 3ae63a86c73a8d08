// How the screens say when something happened.
import test_tabs { css }
import server/scenarios { wait }
import ./account { signed_in }
import ./curation
import ./helpers/members { Hunt, seen_tune, start_hunt }
import ./helpers/samples { cooleys }
import ./leads
import ./main { play }
import ./reports
import ./tunes

with scenarios, test_tabs

test "a new search was asked just now, and its match was posted just now" {
  play(() => {
    Hunt { bo, search_id, .. } = start_hunt()
    tab = bo.open_tab("/searches/{search_id}")
    expect tab.texts(css("main > header p")) == ["Asked by bo just now"]
    expect tab.has_text(css(".match"), "Posted by ann just now")
    wait(5m + 30s)
    expect tab.texts(css("main > header p")) == ["Asked by bo 5 minutes ago"]
  })
}

test "every time on every screen is just now, until a minute has gone by" {
  play(() => {
    Hunt { ann, bo, tune_id, search_id } = start_hunt()
    curator = signed_in("admin")
    removed_id = ann.send(Server.tunes.post(cooleys))
    curator.send(Server.curation.remove(seen_tune(curator, removed_id), "Garbled"))
    bo.send(Server.reports.send(tune_id, "Too short"))
    ann.send(Server.leads.post(search_id, "Ask Mary"))

    // Each screen, and how many times it has.
    screens: List<(Text, Int)> = [
      ("/", 1),
      ("/searches/{search_id}", 3),
      ("/tunes/{removed_id}", 2),
      ("/desk", 2),
    ]
    (path, count) = each(screens)
    tab = curator.open_tab(path)
    for (pause, words) in [(0s, "just now"), (50s, "just now"), (11s, "1 minute ago")] {
      wait(pause)
      expect tab.texts(css("time")) == List.filled(count, Text(words))
    }
  })
}
