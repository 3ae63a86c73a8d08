// Who may see and do what. Queries and mutations get their rows from these functions, and don't
// test the user themselves.
import calls
import server/backend { User }
import server/private_rows { Private }
import ./quota { Quota }
import ./roles { Role }
import ./state { Lead, Search, State, Tune }

pub fn is_curator(user: User) -> Bool { user.role >= Role.curator.rank() }

pub fn check_curator(user: User) {
  if not is_curator(user) { fail calls.forbidden("That's only for curators.") }
}

// This is the only way into a private row. It returns none unless the user owns it or is a curator.
pub fn open_private<T>(user: User, stored: Private<T>) -> read T? {
  from stored

  claim (result is not none) == (stored.owner == user.id or user.role >= Role.curator.rank())

  stored.read(private_rows.read_as(if is_curator(user) { stored.owner } else { user.id }))
}

// ## Tunes

pub type TuneAction = read | change | accept | report | remove | restore

// Gives the reason for refusing, or none. The first row that matches wins.
table tune_rules(action: TuneAction, is_poster: Bool, is_curating: Bool, is_removed: Bool) -> Str? {
  :read                         | _     | _     | _     => none
  :change                       | false | _     | _     => "Only the person who posted a tune can change it."
  :change                       | true  | _     | _     => none
  :remove or :restore           | _     | false | _     => "Only a curator can remove a tune or put it back."
  :accept or :report or :remove | _     | _     | true  => "A curator has removed that tune."
  :accept or :report or :remove | _     | _     | false => none
  :restore                      | _     | true  | false => "That tune is already back in the tunebook."
  :restore                      | _     | true  | true  => none
}

fn tune_refusal(db: State, user: User, id: Str, saved: Tune, action: TuneAction) -> Str? {
  // SPEC.md's rule, in its own right: only the person who posted a tune can edit it.
  claim if action is :change { (result is none) == (saved.poster_id == user.id) }

  tune_rules(
    action,
    is_poster: saved.poster_id == user.id,
    is_curating: is_curator(user),
    is_removed: db.removals.has(id),
  )
}

// Queries ask this, so that the page offers only what the server would allow.
pub fn may_use_tune(db: State, user: User, id: Str, saved: Tune, action: TuneAction) -> Bool {
  tune_refusal(db, user, id, saved, action) is none
}

// NOTES.md's rules, stated apart from the table so that a slip in either shows.
spec fn is_allowed_on_tune(user: User, saved: Tune, is_removed: Bool, action: TuneAction) -> Bool {
  (is_poster, is_curating) = (saved.poster_id == user.id, user.role >= Role.curator.rank())
  match action {
    :read => not is_removed or is_poster or is_curating
    :change => is_poster
    :accept | :report => not is_removed
    :remove => is_curating and not is_removed
    :restore => is_curating and is_removed
  }
}

const tune_is_gone = "That tune isn't in the tunebook any more."

// To anyone but its poster and the curators, a removed tune looks like one that was deleted.
pub fn tune(db: State, user: User, id: Str, action: TuneAction) -> Tune {
  claim succeeds
    == (db.tunes.row(id) is some(row)
      and is_allowed_on_tune(user, row, db.removals.has(id), action))
  claim if succeeds and db.removals.has(id) { result.poster_id == user.id or is_curator(user) }

  saved = db.tunes.get(id) else fail calls.not_found(tune_is_gone)
  if db.removals.has(id) and saved.poster_id != user.id and not is_curator(user) {
    fail calls.not_found(tune_is_gone)
  }

  if tune_refusal(db, user, id, saved, action) is some(reason) { fail calls.forbidden(reason) }
  saved
}

// Every saved tune that hasn't been removed. Ids sort by age, so the newest is first.
pub spec fn unremoved_tunes(db: State) -> List<(Text, Tune)> {
  db.tunes.entries().reversed().filter(((id, _)) => db.removals.row(id) is none)
}

// The ids of the tunes that every member may see, newest first. Fetch those tunes one at a time, by
// `tune_in_book`, since together they can be more than a request's memory can hold.
pub fn tunebook(db: State) -> List<Text> {
  spec book = unremoved_tunes(db)
  claim result.size == book.size
  claim every i in 0..book.size {
    result[i] == book[i].0 and db.tunes.row(result[i]) == book[i].1
  }

  ids = db.tunes.all().keys().reversed()
  spec rows = db.tunes.entries().reversed()
  prove ids.size == rows.size
    and every i in 0..rows.size { ids[i] == rows[i].0 and db.tunes.row(ids[i]) == rows[i].1 }

  var listed = List<Text>()
  for at, id in ids {
    spec done = rows[..at].filter(((row_id, _)) => db.removals.row(row_id) is none)

    invariant listed.size == done.size and every i in 0..done.size {
      listed[i] == done[i].0 and db.tunes.row(listed[i]) == done[i].1
    }

    if not db.removals.has(id) { listed.push(id) }
  }

  listed
}

pub fn tune_in_book(db: State, id: Str) -> Tune {
  listed_tune(db, id) else panic("the id is from `tunebook`")
}

pub fn own_removed_ids(db: State, user: User) -> List<Text> {
  db.removals.all().keys().filter(id => db.removals.get(id)?.owner == user.id)
}

pub fn listed_tune(db: State, id: Str) -> Tune? {
  if db.removals.has(id) { none } else { db.tunes.get(id) }
}

// ## Searches

pub type SearchAction = read | change | solve | reopen | delete

table search_rules(
  action: SearchAction,
  is_seeker: Bool,
  is_curating: Bool,
  is_solved: Bool,
) -> Str? {
  :read             | _     | _     | _     => none
  :delete           | false | false | _     => "Only the seeker or a curator can take a search down."
  :delete           | _     | _     | _     => none
  :change           | false | _     | _     => "Only the seeker can edit their search."
  :solve or :reopen | false | _     | _     => "Only the seeker can say whether it's solved."
  :change or :solve | true  | _     | true  => "This search is already solved. Reopen it first."
  :change or :solve | true  | _     | false => none
  :reopen           | true  | _     | false => "This search is already open."
  :reopen           | true  | _     | true  => none
}

pub fn search_refusal(user: User, saved: Search, action: SearchAction) -> Str? {
  // SPEC.md's rule, in its own right: only the seeker can declare their search solved.
  claim if action is :solve {
    (result is none) == (saved.seeker_id == user.id and saved.answer is none)
  }

  search_rules(
    action,
    is_seeker: saved.seeker_id == user.id,
    is_curating: is_curator(user),
    is_solved: saved.answer is not none,
  )
}

spec fn is_allowed_on_search(user: User, saved: Search, action: SearchAction) -> Bool {
  is_seeker = saved.seeker_id == user.id
  match action {
    :read => true
    :change | :solve => is_seeker and saved.answer is none
    :reopen => is_seeker and saved.answer is not none
    :delete => is_seeker or user.role >= Role.curator.rank()
  }
}

pub fn search(db: State, user: User, id: Str, action: SearchAction) -> Search {
  claim succeeds == (db.searches.row(id) is some(row) and is_allowed_on_search(user, row, action))

  saved = db.searches.get(id) else fail calls.not_found("That search has been taken down.")
  if search_refusal(user, saved, action) is some(reason) { fail calls.forbidden(reason) }
  saved
}

// Every member may see every search. These come with their ids, newest first.
pub fn all_searches(db: State) -> List<(Text, Search)> {
  claim result == db.searches.entries().reversed()

  var listed = db.searches.all().to_list()
  listed.reverse()
  listed
}

// ## Leads

pub fn may_delete_lead(user: User, lead: Lead) -> Bool {
  lead.author_id == user.id or is_curator(user)
}

pub fn check_may_delete_lead(user: User, lead: Lead) {
  if not may_delete_lead(user, lead) {
    fail calls.forbidden("Only its author or a curator can delete a lead.")
  }
}

// ## Limits

// README.md's numbers, stated apart from those in quota.stet so that a slip in either shows.
spec fn is_within(db: State, user: User, used: Quota) -> Bool {
  match used {
    :tunes => quota.tune_count(db, user.id) <= 3_000 and quota.note_count(db, user.id) <= 1_000_000
    :searches => quota.search_count(db, user.id) <= 500
    :leads(search_id) => quota.lead_count(db, search_id, user.id) <= 20
  }
}

// The store's indexes do the counting, so a mutation writes its row first. If this then fails,
// nothing is saved. A mutation that called it too soon, or not at all, would fail the proof of
// `State.rules`.
pub fn check_quota_after_write(db: State, user: User, used: Quota) {
  claim succeeds == (user.role >= Role.curator.rank() or is_within(db, user, used))

  if not is_curator(user) { quota.check(db, user.id, used) }
}
