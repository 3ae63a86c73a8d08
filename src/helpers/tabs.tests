// What someone does in a scene on the page, and how to read what it shows.
import test_tabs { BrowserTab, css }
import server/scenarios { wait }
import ../account { joined }
import ./members { post_tune }

// ## Finding a tune

// Opens Find for Ann, once she has posted a tune with these notes.
pub fn finder_with(notes: Str) -> BrowserTab {
  ann = joined("ann")
  _ = post_tune(ann, notes)
  ann.open_tab("/find")
}

// The finder waits for a pause in the typing before it asks the server.
pub fn look_for(tab: BrowserTab, notes: Str) {
  tab.type("The notes you remember", notes)
  wait(1s)
}

// All that a form says about how it has taken the notes.
pub fn remarks(tab: BrowserTab) -> List<Text> { tab.texts(css("form small[role=status]")) }

// Selects a staff's bar by its position from 0. CSS counts from 1, and each bar is an svg that
// comes after the one for the clefs.
pub fn bar_at(position: Int) -> Text { ".bar:nth-of-type({position + 2})" }

// ## Leaving a lead

pub const picker = "Name a tune (optional)"

pub fn pick(tab: BrowserTab, name: Str, showing: Str = "") {
  tab.type(picker, name)
  tab.click(css("[role=option]", showing: showing))
}

pub fn leave_lead(tab: BrowserTab, words: Str) {
  tab.type("Your lead", words)
  tab.click("Leave a lead")
}
