// Getting from one screen to another.
import test_tabs { BrowserTab, css }
import server/scenarios
import ./account { signed_in }
import ./answers { Hunt, start_hunt }
import ./main { play }

with scenarios, test_tabs

fn press_in_bar(tab: BrowserTab, label: Str) { tab.click(css("header nav a", text: label)) }

fn is_on(tab: BrowserTab, label: Str, heading: Str) -> Bool {
  tab.texts(css("h1")) == [Text(heading)]
    and tab.texts(css("header nav [aria-current=page]")) == [Text(label)]
}

test "Board opens the board from any screen, on a desktop or a phone" {
  play(() => {
    Hunt { bo, tune_id, search_id, .. } = start_hunt()
    (member, curator) = (bo.open_tab("/"), signed_in("admin").open_tab("/"))
    starts: List<(BrowserTab, Text)> = [
      (member, "/tunes"),
      (member, "/find"),
      (member, "/tunes/{tune_id}"),
      (member, "/searches/{search_id}"),
      (member, "/account"),
      (curator, "/desk"),
      (curator, "/people"),
    ]
    width = each(1_280, 390)
    for (tab, path) in starts {
      tab.resize(width, 800)
      tab.visit(path)
      press_in_bar(tab, "Board")
      expect tab.address() == "/" and is_on(tab, "Board", "Has anyone heard this tune?")
    }
  })
}
