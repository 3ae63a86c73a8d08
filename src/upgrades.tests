// Opens a store that each earlier release saved. The stores are in test/old_stores.
import calls { Edit, Seen }
import test_tabs { css }
import server/scenarios { TestClient, anonymous, becomes_true, checkpoint, kill, start }
import ../share/fragment { Fragment }
import ./account { mailed_code, signed_in }
import ./answers
import ./board
import ./curation
import ./finder
import ./helpers/members { rewrite, seen_search, seen_tune, solve }
import ./helpers/samples { doolin_jig, kesh, too_many_leads, too_many_searches }
import ./helpers/tabs { leave_lead, pick }
import ./leads
import ./main { play_on }
import ./reset
import ./searches
import ./tunes

// A scene can't check a real password's hash, so they set theirs again.
fn member_of_old_store(name: Str) -> TestClient {
  since = checkpoint()
  anonymous().send(Server.reset.send_link("{name}@example.com"))
  anonymous().send(Server.reset.set_password(mailed_code(name, since), "a-password"))
  signed_in(name)
}

fn admin_of_old_store() -> TestClient { member_of_old_store("admin") }

fn exact_match(member: TestClient, notes: Str) -> Text {
  found = member.send(Server.finder.matches(Fragment { notes }))
  expect found.tally.exact == 1
  copy found.matches[0].tune.details.title
}

// The first release saved this store. It has these tunes and searches:
//   Tied         D major  A B =c2-|c B A G
//   Repeated              |:CEG|1 Bdf:|2 acA|DFB|gec:|
//   Short        D major  A B =c-|c
//   Two notes    D major  F#-F F#-F
//   Up and down           A B c B A G
const first_release = embed "../test/old_stores/release_1/"

test "what the first release misread is read afresh, and none of it is lost"
    with scenarios, test_tabs {
  play_on(first_release, () => {
    admin = admin_of_old_store()
    expect admin.send(Server.tunes.list()).map(tune => tune.title) == ["Short", "Repeated", "Tied"]

    over_the_repeat = admin.send(Server.finder.matches(Fragment { notes: "gec DFB" }))
    expect over_the_repeat.matches.map(found => found.tune.details.title) == ["Repeated"]

    tab = admin.open_tab("/")
    expect tab.texts(css(".pinned h2")) == ["Up and down", "Two notes"]
    expect tab.texts(css(".pinned .badge")) == ["1 exact match", "No matches yet"]
    tab.click("Two notes")
    expect tab.has_text(css(".fragment"), "This needs from 4 to 128 notes")
    tab.click("Edit")
    tab.type("The notes you remember", "=c B A G")
    tab.click("Save")
    expect tab.is_visible("1 exact match") and not tab.has_text(css(".fragment"), "This needs")
  })
}

// The second release saved this store. It has these tunes, and one search:
//   Short ending  D major  |: A B =c [1 c B A :| [2 d e f
//   Line breaks   G major  GAG GAB|! ABA ABd|! edd gdd|
//   Remark                 DEFG !slow down! ABcd
//   Unclosed               DEFG {a | {g}ABcd
const second_release = embed "../test/old_stores/release_2/"

test "what the second release misread is read afresh, and none of it is lost" with scenarios {
  play_on(second_release, () => {
    admin = admin_of_old_store()
    expect admin.send(Server.tunes.list()).size == 3
    expect exact_match(admin, "A B c c B A") == "Short ending"
    expect exact_match(admin, "ABA ABd") == "Line breaks"
    expect exact_match(admin, "DEFG ABcd") == "Remark"
    expect admin.send(Server.board.list(:open)).cards.map(card => card.tally.exact) == [1]
  })
}

// The third release saved this store. It has these tunes and searches:
//   Hyphens                D-E-E-F-G-A
//   Tied sharp             c A F#-|F D B, G,
//   Short                  F#-F c C
//   Endings       G major  |:GFG BAB|gfg dBG|1 ABA AGF:|2 AGF G3||
//   Leaps                  C c D d E e
//   Solved                 C-c-c-c-D-d-E, which was solved by Leaps
//   Too few                Cg|1 cd:|2 D
//   Too many               D-D-E-, 50 times
//   Both endings  G major  gfg dBG|1 ABA AGF:|2 AGF G3||
const third_release = embed "../test/old_stores/release_3/"

test "the third release's tunes are read afresh, and none is lost" with scenarios {
  play_on(third_release, () => {
    admin = admin_of_old_store()
    expect admin.send(Server.tunes.list()).size == 5
    expect exact_match(admin, "D E E F G A") == "Hyphens"
    expect exact_match(admin, "c A F# D B, G,") == "Tied sharp"
  })
}

test "the third release's searches are read afresh, and none is lost or reopened"
    with scenarios, test_tabs {
  play_on(third_release, () => {
    tab = admin_of_old_store().open_tab("/")
    expect tab.texts(css(".pinned h2")) == ["Both endings", "Too many", "Too few"]
    expect tab.texts(css(".pinned .badge"))[..2] == ["1 exact match", "No matches yet"]
    for headline in ["Too many", "Too few"] {
      tab.click(headline)
      expect tab.has_text(css(".fragment"), "This needs from 4 to 128 notes")
      tab.back()
    }

    tab.visit("/?shelf=solved")
    tab.click("Solved")
    expect tab.texts(css(".answer strong")) == ["Solved: it's Leaps"]
    expect tab.texts(css(".answer p")) == [
      "That tune no longer has this fragment. It has been edited, or the notes are now read differently.",
    ]
  })
}

// The fourth release saved this store, in which the search had no matches:
//   Four, a tune of ann's          CEG ABce|dBG FDC
//   Up and down, a search of bo's  CEG Ace|dBG FDC
const fourth_release = embed "../test/old_stores/release_4/"

test "the fourth release's search gets a loose match, which only its seeker can accept"
    with scenarios, test_tabs {
  play_on(fourth_release, () => {
    (ann, bo, curator) =
      (member_of_old_store("ann"), member_of_old_store("bo"), admin_of_old_store())
    tune_id = copy bo.send(Server.tunes.list())[0].id
    search_id = copy bo.send(Server.board.list(:open)).cards[0].id
    tab = bo.open_tab("/")
    expect tab.texts(css(".pinned .badge")) == ["1 loose match"]

    accepting = Server.answers.accept(
      seen_search(bo, search_id),
      tune_id,
      Seen.of(seen_tune(bo, tune_id).value.details),
    )
    curator.send(Server.curation.remove(seen_tune(curator, tune_id), "Faulty"))
    expect becomes_true(2s, () => tab.texts(css(".pinned .badge")) == ["No matches yet"])
    expect bo.send(accepting) fails e and e.kind is :not_found

    curator.send(Server.curation.restore(seen_tune(curator, tune_id)))
    for other in [copy ann, copy curator] {
      expect solve(other, search_id, tune_id) fails e and e.kind is :forbidden
    }

    tab.click("Up and down")
    tab.click("That's the one: Four")
    expect tab.texts(css(".answer p")) == ["Go to the tune"]
    rewrite(ann, tune_id, "DEFG")
    expect becomes_true(2s, () => tab.has_text(css(".answer"), "no longer has this fragment"))
    expect tab.texts(css(".answer strong")) == ["Solved: it's Four"]
  })
}

// The fifth release saved this store. It has the ten standards, and a search of bo's, "A jig from
// Doolin", with the lead "Ask in Doolin" from ann.
const fifth_release = embed "../test/old_stores/release_5/"

test "the fifth release's lead stays as it was, beside a new one that names a tune"
    with scenarios, test_tabs {
  play_on(fifth_release, () => {
    bo = member_of_old_store("bo")
    search_id = copy bo.send(Server.board.list(:open)).cards[0].id
    tab = bo.open_tab("/searches/{search_id}")
    pick(tab, "kesh")
    leave_lead(tab, "Could be this")
    listed = bo.send(Server.leads.list(search_id))
    expect listed[0].author == "ann" and "{listed[0].posted_at}" == "2027-01-08T15:25:41.789Z"
    expect listed[0].tune is none

    kill()
    start([])
    expect bo.send(Server.leads.list(search_id)) == listed
    tab.reload()
    expect tab.texts(css(".leads .story")) == ["Ask in Doolin", "Could be this"]
    expect tab.texts(css(".leads a")) == ["The Kesh"]
  })
}

// The sixth release saved this store. It has 501 searches of ann's, and then one of bo's, under
// which she left 21 leads, from "No. 1" up.
const sixth_release = embed "../test/old_stores/release_6/"

test "a member keeps the sixth release's 501 searches and can change them, but can't post another"
    with scenarios {
  set_time_limit(2m)
  play_on(sixth_release, () => {
    ann = member_of_old_store("ann")
    own = ann.send(Server.board.list(:mine))
    expect own.counts.mine == 501 and own.counts.open == 502

    id = copy own.cards[0].id
    _ = ann.send(Server.searches.update(id, Edit.of(own.cards[0].details, doolin_jig)))
    solve(ann, id, ann.send(Server.tunes.post(kesh)))
    ann.send(Server.answers.reopen(seen_search(ann, id)))
    for card in own.cards[..2] {
      expect ann.send(Server.searches.post(doolin_jig)) fails e and e.message == too_many_searches
      ann.send(Server.searches.delete(seen_search(ann, card.id)))
    }

    _ = ann.send(Server.searches.post(doolin_jig))
  })
}

test "a member keeps the sixth release's 21 leads, and has to delete two to leave another"
    with scenarios {
  set_time_limit(2m)
  play_on(sixth_release, () => {
    ann = member_of_old_store("ann")
    search_id = copy ann.send(Server.board.list(:open)).cards[0].id
    listed = ann.send(Server.leads.list(search_id))
    expect listed.map(lead => copy lead.text) == List.filled_by(21, i => Text("No. {i + 1}"))

    posting = Server.leads.post(search_id, "Ask Mary.")
    for lead in listed[..2] {
      expect ann.send(posting) fails e and e.message == too_many_leads
      ann.send(Server.leads.delete(search_id, lead.id))
    }

    ann.send(posting)
    expect ann.send(Server.leads.list(search_id)).size == 20
  })
}

// ## Notes that are now refused

test "notes that can still be read are left as they were typed" {
  text = each("AB|! cd|! ef", `"A minor"ABcd`)
  expect made_readable(text, :unstated) == text
}

const pairs = [('{', '}'), ('"', '"'), ('!', '!')]
const insides: List<Text> = ["A", "x", " ", "\n", "|", ":", "[", "]", "!", "\"", "\{", "}"]

test "whatever an earlier release skipped, the notes can be read" (asides: List<(u8, [u8; 3])>) {
  var text = "DEFG"
  for (pair, picks) in asides {
    (opener, closer) = pairs[Int(pair) % pairs.size]
    inside = picks.map(it => insides[Int(it) % insides.size]).join("").replace("{closer}", "")
    text.add("{opener}{inside}{closer}AB|")
  }

  mended = made_readable(text, :unstated)
  expect notation.can_be_read(mended, :unstated) and mended.char_count() == text.char_count()
}
