import calls { Edit, Seen }
import server/access_test { Customer }
import server/scenarios { TestClient, anonymous }
import server/two_worlds
import ./account { joined, signed_in }
import ./helpers/members { Hunt, seen_search, seen_tune, solve, start_hunt }
import ./helpers/samples { cooleys, doolin_jig, kesh }
import ./main { play }
import ./people { invited }
import ./answers
import ./board
import ./finder
import ./leads
import ./searches
import ./tunes
import ./curation
import ./desk
import ./reports
import ../share/tune_details { TuneDetails }
import ./standards

// This fails if a user can see or change what's another's, or use what's only for curators. It
// finds each export by itself, and lets off those that are listed as shared.
test "each route keeps users apart" with scenarios {
  set_time_limit(5m)
  access_test.run(play, set_up_users, [
    :shared("/_calls/account/join"),
    :shared("/_calls/reset/*"),
    :shared("/_calls/tunes/list"),
    :shared("/_calls/tunes/by_name"),
    :shared("/_calls/tunes/one"),
    :shared("/_calls/board/list"),
    :shared("/_calls/leads/list"),
    :shared("/_calls/desk/waiting_count"),                    // It's 0 for every member.
    :shared_input("POST /_calls/answers/accept", "tune_id"),  // Anyone's tune can be the answer.
    :shared("/_calls/searches/one"),
    :shared("/_calls/finder/*"),
    :shared_input("POST /_calls/reports/send", "tune_id"),
    :shared_input("POST /_calls/leads/post", "search_id"),
    :shared_input("POST /_calls/leads/post", "tune_id"),  // A lead can name anyone's tune.
  ])
}

// The test above doesn't keep visitors out of the routes that all members share.
test "a visitor can't read or add to what members share" with scenarios {
  play(() => {
    Hunt { tune_id, search_id, .. } = start_hunt()
    visitor = anonymous()
    replies = [
      visitor.post_call(Server.tunes.post(kesh)),
      visitor.post_call(Server.searches.post(doolin_jig)),
      visitor.post_call(Server.leads.post(search_id, "Ask Mary.")),
      visitor.post_call(Server.reports.send(tune_id, "Garbled")),
      visitor.post_call(Server.tunes.list()),
      visitor.post_call(Server.tunes.by_name("kesh", 50)),
      visitor.post_call(Server.tunes.one(tune_id)),
      visitor.post_call(Server.board.list(:open)),
      visitor.post_call(Server.searches.one(search_id)),
      visitor.post_call(Server.leads.list(search_id)),
      visitor.post_call(Server.finder.matches(doolin_jig.scrap)),
      visitor.post_call(Server.finder.matches_for_search(search_id)),
      visitor.post_call(Server.desk.waiting_count()),
    ]
    for reply in replies { expect reply.status() == 401 }
  })
}

// The first test lets a `:shared` route send anything. This one plays a scene twice, changing only
// a secret, and fails if any route then sends an outsider something different.
test "only curators can tell what a member's email address is" with scenarios {
  set_time_limit(5m)
  two_worlds.run(play, worlds => {
    (admin, (bo, _)) = (signed_in("admin"), invited("bo"))
    use_the_board(bo)
    _ = worlds.secretly_either(
      owner: admin,
      outsiders: [bo, anonymous()],
      () => admin.post_call(Server.people.invite("Ann", "ann@example.com", :member)),
      () => admin.post_call(Server.people.invite("Ann", "amy@example.com", :member)),
    )
  })
}

test "only its poster and the curators can tell why a tune was removed" with scenarios {
  set_time_limit(5m)
  two_worlds.run(play, worlds => {
    (admin, ann, (bo, _)) = (signed_in("admin"), joined("ann"), invited("bo"))
    use_the_board(bo)
    seen = seen_tune(admin, ann.send(Server.tunes.post(kesh)))
    _ = worlds.secretly_either(
      owner: admin,
      outsiders: [bo, anonymous()],
      () => admin.post_call(Server.curation.remove(seen, "garbled")),
      () => admin.post_call(Server.curation.remove(seen, "stolen")),
    )
  })
}

test "only its poster and the curators can tell what's in a removed tune" with scenarios {
  set_time_limit(5m)
  two_worlds.run(play, worlds => {
    (admin, ann, (bo, _)) = (signed_in("admin"), joined("ann"), invited("bo"))
    use_the_board(bo)
    id = ann.send(Server.tunes.post(kesh))
    search_id = bo.send(Server.searches.post(doolin_jig))
    solve(bo, search_id, id)
    bo.send(Server.leads.post(search_id, "Could be this", id))
    admin.send(Server.curation.remove(seen_tune(admin, id), "garbled"))
    _ = worlds.secretly(
      owner: ann,
      outsiders: [bo, anonymous()],
      () => ann.post_call(Server.tunes.update(id, Edit.of(kesh, cooleys))),
    )
  })
}

test "a poster can't tell that their tune has been reported" with scenarios {
  set_time_limit(5m)
  two_worlds.run(play, worlds => {
    (admin, (ann, _), bo) = (signed_in("admin"), invited("ann"), joined("bo"))
    use_the_board(ann)
    report = Server.reports.send(ann.send(Server.tunes.post(kesh)), "garbled")
    _ = worlds.secretly(owner: admin, outsiders: [ann, anonymous()], () => bo.post_call(report))
  })
}

// List what a lower role may use after `except`, so that a route that's added later is refused too.
const only_for_admins = """
  /_calls/people/* except /_calls/people/list /_calls/people/invite /_calls/people/withdraw
  /_calls/people/set_disabled
  """

// This is called for each of two users, on one server. If the test can't make an export work, it
// prints a line to add here, and a release waits for that.
fn set_up_users(name: Str) -> Customer {
  (user, signed_out, admin) = (joined(name), joined("old-{name}"), signed_in("admin"))
  expect signed_out.post("/_calls/sign_out", "").status() == 204
  ((clerk, _), (leaver, leaver_id)) =
    (invited("clerk-{name}", :curator), invited("left-{name}", :curator))
  admin.send(Server.standards.post_all())
  use_the_board(user)
  use_the_desk(user, admin, title: name)
  Customer {
    people: [user],
    staff: [copy admin, copy clerk],  // They may see every user's data.
    staff_only: [
      "/_calls/people/*", "/_calls/curation/*", "/_calls/standards/*", "/_calls/desk/list",
      "/_calls/desk/dismiss",
    ],
    refused: [(signed_out, "/_calls/account/my_name"), (clerk, only_for_admins)],
    leavers: [(leaver, admin.new_call(Server.people.set_disabled(leaver_id, true)))],
  }
}

// These calls only work if their arguments agree with each other, which the test can't arrange.
fn use_the_board(user: TestClient) {
  tune_id = user.send(Server.tunes.post(kesh))
  search_id = user.send(Server.searches.post(doolin_jig))
  solve(user, search_id, tune_id)
  user.send(Server.answers.reopen(seen_search(user, search_id)))
}

fn use_the_desk(user: TestClient, admin: TestClient, title: Str) {
  faulty = seen_tune(user, user.send(Server.tunes.post(TuneDetails { ..kesh, title })))
  user.send(Server.reports.send(faulty.value.id, "Garbled"))
  admin.send(Server.desk.dismiss(Seen.of(admin.send(Server.desk.list()).reports[0].report)))
  admin.send(Server.curation.remove(faulty, "Garbled"))
  admin.send(Server.curation.restore(faulty))
  admin.send(Server.curation.remove(faulty, "Still garbled"))
}
