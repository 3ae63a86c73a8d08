import test_tabs { css, open_tab }
import server/scenarios { anonymous }
import ./account { join_by_form }
import ./main { play }

test "the tunebook starts empty, and only members can open it" with scenarios, test_tabs {
  play(() => {
    expect anonymous().send(Server.tunes.list()) fails e and e.kind is :signed_out
    tab = open_tab("/tunes")
    join_by_form(tab, "ann")
    expect tab.has_text(css("main"), "Nobody has posted a tune yet.")
    tab.click("Sign out")
    expect tab.is_visible("Sign in")
  })
}
