// How the screens say when something happened.
import test_tabs { css }
import server/scenarios { wait }
import ./answers { Hunt, start_hunt }
import ./main { play }

with scenarios, test_tabs

test "a new search was asked just now, and its match was posted just now" {
  play(() => {
    Hunt { bo, search_id, .. } = start_hunt()
    tab = bo.open_tab("/searches/{search_id}")
    expect tab.texts(css("main > header p")) == ["Asked by bo just now"]
    expect tab.has_text(css(".match"), "Posted by ann just now")
    wait(5m + 30s)
    expect tab.texts(css("main > header p")) == ["Asked by bo 5 minutes ago"]
  })
}
