// What someone has typed or tapped out has to outlast a reload, as when a phone discards its tab.
import test_tabs { BrowserTab, css }
import server/scenarios { wait }
import ./account { joined }
import ./main { play }

with scenarios, test_tabs

test "a tune that was filled in from ABC is still there after a reload" {
  play(() => {
    tab = joined("ann").open_tab("/tunes/new")
    tab.type("Notes", "T: The Kesh\nT: The Castle\nK: G\nGAG GAF")
    tab.click("Fill in the form from them")
    wait(2s)
    tab.reload()
    wait(2s)
    expect tab.value("Name") == "The Kesh" and tab.is_visible("Remove: The Castle")
    expect tab.texts(css(".preview .letter")).join("") == "GAGGAF♯"
  })
}
