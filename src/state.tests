// These tests break each rule in `State.rules` on purpose. The mutations never do, so nothing else
// would notice if a rule were weakened or removed.
import ../share/fragment { Fragment }

const curator = Role.curator.rank()

fn tune_by(poster_id: Str) -> Tune {
  details = TuneDetails { title: "The Kesh", notes: "GAG GAB | ABA ABd" }
  Tune(poster_id, Moment.epoch(), details)
}

fn search_by(seeker_id: Str, notes: Str = "DED DEF#") -> Search {
  details = SearchDetails { headline: "A jig", scrap: Fragment { notes } }
  Search { seeker_id, posted_at: Moment.epoch(), details }
}

fn removal(owner: Str = "ann") -> Private<Removal> {
  as_it_was = tune_by("ann").details
  Private(owner, Removal {
    reason: "A copy",
    curator_id: "cy",
    removed_at: Moment.epoch(),
    as_it_was,
  })
}

fn report_by(reporter_id: Str) -> Private<Report> {
  Private(reporter_id, Report { reason: "Too short", sent_at: Moment.epoch() })
}

fn lead_by(author_id: Str) -> Lead {
  Lead { author_id, posted_at: Moment.epoch(), text: "Ask Mary" }
}

// Ann has posted a tune three times, a curator has removed one copy, and Bo is searching for it.
// "kesh" and "jig" have no reports or leads, so a change to them can't be refused because of those.
fn sample_state() -> State {
  var sample = State {}
  sample.tunes.insert("kesh", tune_by("ann"))
  sample.tunes.insert("faulty", tune_by("ann"))
  sample.removals.insert("faulty", removal())
  sample.tunes.insert("reported", tune_by("ann"))
  sample.reports.insert(("reported", "bo"), report_by("bo"))
  sample.searches.insert("jig", search_by("bo"))
  sample.searches.insert("discussed", search_by("bo"))
  sample.leads.insert(("discussed", "1"), lead_by("ann"))
  sample.searches.insert("solved", solved(search_by("bo"), "kesh"))
  sample
}

// Returns whether the rules let `user_id` make this edit to the sample.
fn is_allowed(user_id: Str, role: Int = 0, make_edit: fn(edit State)) -> Bool {
  is_allowed_on(sample_state(), user_id, role, make_edit)
}

fn is_allowed_on(before: State, user_id: Str, role: Int, make_edit: fn(edit State)) -> Bool {
  var after = copy before, tx = saved_state.fake_tx(user_id, Moment.epoch(), role)
  make_edit(edit after)
  saved_state.run_rules(before, after, edit tx)
  tx.broken_rule is none
}

test "only curators can set someone else's name" {
  expect is_allowed("ann", current => current.names.put("ann", "Ann"))
  expect not is_allowed("bo", current => current.names.put("ann", "Ann"))
  expect is_allowed("bo", curator, current => current.names.put("ann", "Ann"))
}

test "nobody posts a tune in someone else's name" {
  expect is_allowed("ann", db => db.tunes.put("new", tune_by("ann")))
  expect not is_allowed("bo", each(0, curator), db => db.tunes.put("new", tune_by("ann")))
  expect not is_allowed("ann", db => db.tunes.put("kesh", tune_by("bo")))
}

test "only its poster can edit or delete a tune" {
  var renamed = tune_by("ann")
  renamed.details.title = "The Castle"
  expect is_allowed("ann", db => db.tunes.put("kesh", renamed))
  expect is_allowed("ann", db => db.tunes.remove("kesh"))

  role = each(0, curator)
  expect not is_allowed("bo", role, db => db.tunes.put("kesh", renamed))
  expect not is_allowed("bo", role, db => db.tunes.put("kesh", tune_by("bo")))
  expect not is_allowed("bo", role, db => db.tunes.remove("kesh"))
}

fn drone(note_count: Int) -> Tune {
  Tune("cy", Moment.epoch(), TuneDetails { title: "A drone", notes: "A".repeat(note_count) })
}

// Cy's tunes have ids from "0" up.
fn with_drones(count: Int, note_count: Int) -> State {
  var sample = sample_state()
  tune = drone(note_count)
  for id in 0..count { sample.tunes.insert("{id}", tune) }
  sample
}

test "only a curator goes past 3,000 tunes, or further past" {
  (count, role) = (each(2_999, 3_000, 3_001), each(0, curator))
  before = with_drones(count, 4)
  expect is_allowed_on(before, "cy", role, db => db.tunes.put("new", drone(4)))
    == (count == 2_999 or role == curator)
  expect is_allowed_on(before, "cy", role, db => db.tunes.remove("0"))
}

test "only a curator goes past a million notes, or further past" {
  (count, role) = (each(499, 500, 501), each(0, curator))
  before = with_drones(count, 2_000)
  has_room = count == 499 or role == curator
  expect is_allowed_on(before, "cy", role, db => db.tunes.put("new", drone(2_000))) == has_room
  expect is_allowed_on(before, "cy", role, db => db.tunes.put("0", drone(2_001))) == has_room
  expect is_allowed_on(before, "cy", role, db => db.tunes.put("0", drone(1_999)))
}

test "only the seeker can post or edit a search, and only they or a curator can delete it" {
  expect is_allowed("bo", db => db.searches.put(each("jig", "new"), search_by("bo", "CDEF")))
  expect not is_allowed(
    "ann",
    each(0, curator),
    db => db.searches.put(each("jig", "new"), search_by("bo", "CDEF")),
  )
  expect not is_allowed(each("ann", "bo"), db => db.searches.put("jig", search_by("ann")))
  expect not is_allowed("ann", db => db.searches.remove("jig"))
  expect is_allowed("ann", curator, db => db.searches.remove("jig"))
}

test "only a curator goes past 500 searches, or further past, and solved ones count" {
  (count, role) = (each(499, 500, 501), each(0, curator))
  var before = sample_state()
  for id in 0..count {
    before.searches.insert("{id}", solved(search_by("cy"), "kesh"))
  }

  expect is_allowed_on(before, "cy", role, db => db.searches.put("new", search_by("cy")))
    == (count == 499 or role == curator)
  expect is_allowed_on(before, "cy", role, db => db.searches.put("0", search_by("cy")))
  expect is_allowed_on(before, "cy", role, db => db.searches.remove("0"))
  expect is_allowed_on(before, "bo", 0, db => db.searches.put("new", search_by("bo")))
}

fn solved(search: Search, tune_id: Str) -> Search {
  Search { ..search, answer: Answer { tune_id, title: "The Kesh", accepted_at: Moment.epoch() } }
}

test "only the seeker can solve a search, and only by a tune that matches it" {
  expect is_allowed("bo", db => db.searches.put("jig", solved(search_by("bo"), "kesh")))
  expect not is_allowed(
    "ann",
    curator,
    db => db.searches.put("jig", solved(search_by("bo"), "kesh")),
  )
  expect not is_allowed(
    "bo",
    db => db.searches.put("jig", solved(search_by("bo"), each("unknown", "faulty"))),
  )
  expect not is_allowed("bo", db => db.searches.put("jig", solved(search_by("bo", "CcCc"), "kesh")))
}

test "an answer has its tune's name" {
  answer = Answer { tune_id: "kesh", title: "Cooley's", accepted_at: Moment.epoch() }
  expect not is_allowed("bo", db => db.searches.put("jig", Search { ..search_by("bo"), answer }))
}

test "only a curator can remove a tune or put it back" {
  role = each(0, curator)
  expect is_allowed("bo", role, db => db.removals.put("kesh", removal())) == (role == curator)
  expect is_allowed("ann", role, db => db.removals.remove("faulty")) == (role == curator)
}

test "a report is its sender's, and only a curator dismisses it" {
  expect is_allowed("cy", db => db.reports.put(("reported", "cy"), report_by("cy")))
  expect not is_allowed("ann", db => db.reports.put(("reported", "bo"), report_by("ann")))
  expect not is_allowed("ann", db => db.reports.put(("reported", "cy"), report_by("cy")))
  role = each(0, curator)
  expect is_allowed("ann", role, db => db.reports.remove(("reported", "bo"))) == (role == curator)
}

test "a lead is its author's, and only they or a curator delete it" {
  expect is_allowed("bo", db => db.leads.put(("discussed", "2"), lead_by("bo")))
  expect not is_allowed("bo", db => db.leads.put(("discussed", "2"), lead_by("ann")))
  expect not is_allowed("bo", db => db.leads.put(("discussed", "1"), lead_by("bo")))
  role = each(0, curator)
  expect is_allowed("bo", role, db => db.leads.remove(("discussed", "1"))) == (role == curator)
}

test "only a curator goes past 20 leads under one search, or further past" {
  (count, role) = (each(19, 20, 21), each(0, curator))
  var before = sample_state()
  for id in 0..count { before.leads.insert(("jig", "{id}"), lead_by("cy")) }
  expect is_allowed_on(before, "cy", role, db => db.leads.put(("jig", "new"), lead_by("cy")))
    == (count == 19 or role == curator)
  expect is_allowed_on(before, "cy", role, db => db.leads.remove(("jig", "0")))
  expect is_allowed_on(before, "cy", role, db => db.leads.put(("discussed", "new"), lead_by("cy")))
  expect is_allowed_on(before, "bo", 0, db => db.leads.put(("jig", "new"), lead_by("bo")))
}

fn lead_naming(tune_id: Str) -> Lead { Lead { ..lead_by("ann"), tune_id: Text(tune_id) } }

test "a lead only names a tune that's in the tunebook, though that may go later" {
  id = each("kesh", "faulty", "unknown")
  expect is_allowed("ann", db => db.leads.put(("jig", "1"), lead_naming(id))) == (id == "kesh")

  var before = sample_state()
  before.leads.insert(("jig", "1"), lead_naming("kesh"))
  expect is_allowed_on(before, "ann", 0, db => db.tunes.remove("kesh"))
  expect is_allowed_on(before, "cy", curator, db => db.removals.put("kesh", removal()))
}

test "not even its author can change a lead's words or its tune" {
  var before = sample_state()
  before.leads.insert(("jig", "1"), lead_naming("kesh"))
  reworded = Lead { ..lead_naming("kesh"), text: "Ask Tom" }
  for changed in [reworded, lead_naming("reported"), lead_by("ann")] {
    expect not is_allowed_on(before, "ann", 0, db => db.leads.put(("jig", "1"), changed))
  }
}

test "a tune's notes can't change without its pitches" {
  var rewritten = tune_by("ann")
  rewritten.details.notes = "CDEF"
  expect not is_allowed("ann", db => db.tunes.put("kesh", rewritten))
}

test "a fragment isn't saved with too few notes or too many, or if it can't be read" {
  id = each("jig", "new")
  for size in [3, 4, 128, 129] {
    search = search_by("bo", "A".repeat(size))
    expect is_allowed("bo", db => db.searches.put(id, search)) == (size is 4 | 128)
  }

  expect not is_allowed("bo", db => db.searches.put(id, search_by("bo", "DEFG H")))
}

test "a tune isn't saved with fewer than four notes" {
  var short = tune_by("ann")
  (short.details.notes, short.pitches) = ("CDE", [0, 2, 4])
  expect not is_allowed("ann", db => db.tunes.put(each("kesh", "new"), short))
}

test "a solved search can be reopened, but not edited or given another answer" {
  var retitled = search_by("bo")
  retitled.details.headline = "A slide"
  expect is_allowed("bo", db => db.searches.put("solved", search_by("bo")))
  for changed in [solved(retitled, "kesh"), solved(search_by("bo"), "reported"), retitled] {
    expect not is_allowed("bo", db => db.searches.put("solved", changed))
  }
}

test "a removal belongs to its tune's poster, and goes with the tune" {
  expect not is_allowed("cy", curator, db => db.removals.put("kesh", removal(owner: "bo")))
  expect not is_allowed("cy", curator, db => db.removals.put("unknown", removal()))
  expect not is_allowed("ann", db => db.tunes.remove("faulty"))
  expect is_allowed("ann", db => {
    db.tunes.remove("faulty")
    db.removals.remove("faulty")
  })
}

test "a lead needs a search, and goes with it" {
  expect not is_allowed("bo", db => db.leads.put(("unknown", "1"), lead_by("bo")))
  expect not is_allowed("bo", db => db.searches.remove("discussed"))
  expect is_allowed("bo", db => {
    db.searches.remove("discussed")
    db.leads.remove(("discussed", "1"))
  })
}

test "a report needs a tune that's in the tunebook, and closes when that leaves" {
  expect not is_allowed(
    "bo",
    db => db.reports.put((each("unknown", "faulty"), "bo"), report_by("bo")),
  )
  closes = each(true, false)
  expect closes == is_allowed("ann", db => {
    db.tunes.remove("reported")
    if closes { db.close_reports("reported") }
  })

  expect closes == is_allowed("cy", curator, db => {
    db.removals.put("reported", removal())
    if closes { db.close_reports("reported") }
  })
}
