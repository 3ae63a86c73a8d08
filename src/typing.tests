// What someone has typed or tapped out has to outlast a reload, as when a phone discards its tab.
import test_tabs { css }
import server/scenarios { TestClient, wait }
import ./account { joined }
import ./helpers/members { Hunt, start_hunt }
import ./main { play }

with scenarios, test_tabs

test "a tune that was filled in from ABC is still there after a reload" {
  play(() => {
    tab = joined("ann").open_tab("/tunes/new")
    tab.type("Notes", "T: The Kesh\nT: The Castle\nK: G\nGAG GAF")
    tab.click("Fill in the form from them")
    wait(2s)
    tab.reload()
    wait(2s)
    expect tab.value("Name") == "The Kesh" and tab.is_visible("Remove: The Castle")
    expect tab.texts(css(".preview .letter")).join("") == "GAGGAF♯"
  })
}

type NotesForm = new_tune | old_tune | new_search | old_search

test "every form for notes keeps them through a reload or a link, until they're saved" {
  play(() => {
    Hunt { ann, bo, tune_id, search_id } = start_hunt()
    form = each(NotesForm.all)
    (member, path, save): (TestClient, Text, Text) = match form {
      :new_tune => (ann, "/tunes/new", "Post this tune")
      :old_tune => (ann, "/tunes/{tune_id}/edit", "Save")
      :new_search => (bo, "/find", "Pin it to the board")
      :old_search => (bo, "/searches/{search_id}/edit", "Save")
    }

    (name, notes) = match form {
      :new_tune | :old_tune => ("Name", "Notes")
      :new_search | :old_search => ("In a few words", "The notes you remember")
    }

    tab = member.open_tab(path)
    tab.type(notes, "DEFG")
    tab.type("Key", "D major")
    if form is :new_search { tab.click("Save this search") }
    tab.type(name, "From Doolin")
    tab.click("Tap it out on the fingerboard")
    tab.click("Bar line")
    wait(2s)
    if each(true, false) {
      tab.reload()
    } else {
      tab.click("Tunebook")
      tab.back()
    }

    wait(2s)
    expect tab.value(notes) == "DEFG |"
    if form is :new_search { tab.click("Save this search") }
    tab.click(save)
    expect tab.texts(css("h1")) == ["From Doolin"]
    expect tab.texts(css(".letter"))[..4] == ["D", "E", "F♯", "G"]
    if form is :new_tune | :new_search {
      tab.visit(path)
      wait(2s)
      expect tab.value(notes) == ""
    }
  })
}

test "an edit that was canceled doesn't come back" {
  play(() => {
    Hunt { ann, bo, tune_id, search_id } = start_hunt()
    tab = if each(true, false) {
      ann.open_tab("/tunes/{tune_id}")
    } else {
      bo.open_tab("/searches/{search_id}")
    }

    tab.click("Edit")
    saved = tab.value(css("form .typed-notes"))
    tab.type(css("form .typed-notes"), "DEFG")
    wait(2s)
    tab.click("Cancel")
    tab.click("Edit")
    wait(2s)
    expect tab.value(css("form .typed-notes")) == saved
  })
}
