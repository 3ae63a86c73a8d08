import test_tabs { css, open_tab }
import server/scenarios { TestClient, anonymous, kill, start, wait }
import ./account { join_by_form, joined, signed_in }
import ./curation
import ./helpers/members { rewrite, seen_tune }
import ./helpers/samples { cooleys, kesh }
import ./main { play }

test "the tunebook starts empty, and only members can open it" with scenarios, test_tabs {
  play(() => {
    expect anonymous().send(Server.tunes.list()) fails e and e.kind is :signed_out
    tab = open_tab("/tunes")
    join_by_form(tab, "ann")
    expect tab.has_text(css("main"), "Nobody has posted a tune yet.")
    tab.click("Sign out")
    expect tab.is_visible("Sign in")
  })
}

fn titles_going_by(member: TestClient, typed: Str) -> List<Text> {
  member.send(Server.tunes.by_name(typed, 50)).tunes.map(tune => tune.title)
}

test "a tune is found by part of any one of its names, however that's typed" with scenarios {
  play(() => {
    ann = joined("ann")
    for tune in [
      kesh,
      cooleys,
      TuneDetails { ..cooleys, title: "an Buachaill Dreoite, or Seán’s" },
    ] {
      _ = ann.send(Server.tunes.post(tune))
    }

    for typed in ["KESH", "e kin", " castle "] {
      expect titles_going_by(ann, typed) == ["The Kesh"]
    }

    expect titles_going_by(ann, "cooley’s") == ["Cooley's"]
    expect titles_going_by(ann, "sean's") == ["an Buachaill Dreoite, or Seán’s"]
    expect titles_going_by(ann, "s") == ["an Buachaill Dreoite, or Seán’s", "Cooley's", "The Kesh"]
    for typed in ["castle, the", "", " "] { expect titles_going_by(ann, typed).is_empty() }
  })
}

test "namesakes are found newest first, as many as are asked for, and never a removed one"
    with scenarios {
  play(() => {
    (ann, curator) = (joined("ann"), signed_in("admin"))
    ids = List.filled_by(4, _ => ann.send(Server.tunes.post(kesh)))
    curator.send(Server.curation.remove(seen_tune(curator, ids[2]), "A copy"))
    for member in [copy ann, copy curator] {
      offered = member.send(Server.tunes.by_name("kesh", 2))
      expect offered.tunes.map(tune => tune.id) == [ids[3], ids[1]] and offered.more_count == 1
      expect member.send(Server.tunes.by_name("kesh", 3)).more_count == 0
    }
  })
}

test "a tune is posted once, even if it's sent again after a restart" with scenarios {
  play(() => {
    ann = joined("ann")
    same_call = ann.with_header("idempotency-key", "first-tune")
    id = same_call.send(Server.tunes.post(kesh))
    kill()
    start([])
    expect same_call.send(Server.tunes.post(kesh)) == id
    expect ann.send(Server.tunes.list()).size == 1
  })
}

test "only its poster is offered a change to a tune, or allowed one" with scenarios {
  play(() => {
    ann = joined("ann")
    id = ann.send(Server.tunes.post(kesh))
    for other in [joined("bo"), signed_in("admin")] {
      expect not other.send(Server.tunes.one(id)).may_change
      expect other.send(Server.tunes.update(id, Edit.of(kesh, cooleys))) fails e
        and e.message == "Only the person who posted a tune can change it."
      expect other.send(Server.tunes.delete(seen_tune(other, id))) fails e and e.kind is :forbidden
    }

    expect ann.send(Server.tunes.one(id)).may_change
    out_of_date = seen_tune(ann, id)
    rewrite(ann, id, "GAG GAB")
    expect ann.send(Server.tunes.delete(out_of_date)) fails e and e.code == "changed_elsewhere"
    ann.send(Server.tunes.delete(seen_tune(ann, id)))
    expect ann.send(Server.tunes.one(id)) fails e and e.kind is :not_found
  })
}

test "the server refuses notes that it can't read, whatever sends them" with scenarios {
  play(() => {
    ann = joined("ann")
    expect ann.send(Server.tunes.post(TuneDetails { ..kesh, notes: "DEF" })) fails e
      and e.message == "Enter at least 4 notes."
    id = ann.send(Server.tunes.post(TuneDetails { ..kesh, notes: "DEFG" }))
    expect rewrite(ann, id, "DEFG H") fails e and e.message.starts_with("“H” in bar 1")
  })
}

test "the tunebook lists tunes by name, and finds one by another of its names"
    with scenarios, test_tabs {
  play(() => {
    ann = joined("ann")
    _ = ann.send(Server.tunes.post(kesh))
    _ = joined("bo").send(Server.tunes.post(cooleys))
    tab = ann.open_tab("/tunes")
    expect tab.texts(css(".tune-name")) == ["Cooley's", "The Kesh"]
    expect tab.is_visible("2 tunes to check each fragment against")
    tab.type(css("input[type=search]"), "kincora")
    wait(1s)
    expect tab.texts(css(".tune-name")) == ["The Kesh"]
    expect tab.texts(css("td"))[1..] == ["Jig", "G major", "ann"]
  })
}

test "a tune's page draws each note, with the key signature applied" with scenarios, test_tabs {
  play(() => {
    ann = joined("ann")
    _ = ann.send(Server.tunes.post(cooleys))
    tab = joined("bo").open_tab("/tunes")
    tab.click("Cooley's")
    expect tab.has_text(css("main"), "Posted by ann") and not tab.is_visible("Edit")
    expect tab.texts(css(".bar-number")) == ["1", "2", "3", "4"]
    expect tab.texts(css(".letter"))[14..22].join(" ") == "F♯ D A D B D A D"
  })
}

test "a player posts a tune, is told of a typing mistake, edits it and deletes it"
    with scenarios, test_tabs {
  play(() => {
    tab = joined("ann").open_tab("/tunes")
    tab.click("Post a tune")
    tab.type("Name", "The Kesh")
    tab.type("Other names", "The Castle, The Kincora,")
    tab.type("Notes", "GAG GAF | ABH")
    expect tab.is_visible("“H” in bar 2 isn't a note. Use the letters A to G.")
    tab.click("Post this tune")
    expect tab.has_text(css(".notes-fields .field-error"), "“H” in bar 2")
    expect tab.address() == "/tunes/new" and tab.value("Name") == "The Kesh"

    tab.type("Notes", "GAG GAF | ABA")
    tab.type("Key", "G major")
    expect tab.is_visible("9 notes")
    tab.click("Post this tune")
    expect tab.is_visible("Also known as The Castle · The Kincora")
    expect tab.texts(css(".letter")).join("") == "GAGGAF♯ABA"

    tab.click("Edit")
    tab.type("Notes", "GAG GAB")
    tab.click("Save")
    expect tab.is_visible("Edit") and tab.texts(css(".letter")).join("") == "GAGGAB"
    tab.click("Delete")
    tab.click("Delete it")
    expect tab.has_text(css("main"), "Nobody has posted a tune yet.")
  })
}

test "an edit doesn't silently undo one from another device" with scenarios, test_tabs {
  play(() => {
    ann = joined("ann")
    id = ann.send(Server.tunes.post(kesh))
    tab = ann.open_tab("/tunes/{id}/edit")
    tab.type("Notes", "DEFG")
    rewrite(ann, id, "GABc")
    tab.click("Save")
    expect tab.has_text(css("main"), "while you were editing")
    expect seen_tune(ann, id).value.details.notes == "GABc"
  })
}

test "a tune plays through its repeat, and stops when it's told to or left"
    with scenarios, test_tabs {
  play(() => {
    ann = joined("ann")
    tab = ann.open_tab("/tunes/{ann.send(Server.tunes.post(kesh))}")
    tab.click("Play The Kesh")
    wait(9s)  // Eight bars of six eighths take 9.6 seconds.
    expect tab.is_visible("Stop The Kesh") and tab.count(css(".glow")) == 1
    wait(1s)
    tab.click("Play The Kesh")
    tab.click("Stop The Kesh")
    expect tab.count(css(".glow")) == 0
    tab.click("Play The Kesh")
    tab.click("Tunebook")
    tab.click("The Kesh")
    expect tab.is_visible("Play The Kesh")
  })
}

test "a tune that's pasted as ABC fills in the form" with scenarios, test_tabs {
  play(() => {
    ann = joined("ann")
    tab = ann.open_tab("/tunes/new")
    tab.type(
      "Notes",
      "X: 1\nT: The Kesh\nT: The Castle\nT: The Kincora\nR: jig\nK: G\n{kesh.notes}",
    )
    tab.click("Fill in the form from them")
    tab.click("Post this tune")
    expect seen_tune(ann, ann.send(Server.tunes.list())[0].id).value.details == kesh
  })
}

test "a note's head is drawn on its own line of the staff" with scenarios, test_tabs {
  play(() => {
    tab = joined("ann").open_tab("/tunes/new")
    for line, note in ["f", "d", "B", "G", "E"] {
      tab.type("Notes", note)
      y = tab.attribute(css(".bar .rule:nth-child({line + 1})"), "y1") else never
      expect tab.attribute(css(".bar g:has(> ellipse)"), "transform") == "translate(0 {y})"
    }
  })
}

test "on a phone, Report a fault is a solid button below the tune" with scenarios, test_tabs {
  play(() => {
    id = joined("ann").send(Server.tunes.post(kesh))
    tab = joined("bo").open_tab("/tunes/{id}")
    tab.resize(390, 800)
    (tune, button) = (tab.bounding_box(css("main > .card")), tab.bounding_box("Report a fault"))
    expect button.y > tune.y + tune.height and button.x == tune.x
    expect tab.count(css(".ghost", text: "Report a fault")) == 0
  })
}
