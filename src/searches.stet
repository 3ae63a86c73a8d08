// The fragments that seekers have saved.
import calls { Edit, Seen }
import server/backend { Tx, User }
import ../share/fragment { Fragment }
import ../share/search_details { SearchDetails }
import ./access
import ./account
import ./state { Search, State }
import ./matching

// What a decision about a search depends on.
pub data ShownSearch { key id: Text, details: SearchDetails, solved_at: Moment? }

pub fn shown(id: Str, saved: Search) -> ShownSearch {
  ShownSearch { id, details: saved.details, solved_at: saved.answer?.accepted_at }
}

// What has become of a tune since it was accepted. A release that reads notes in a new way can make
// it `rewritten` too.
pub type Standing = matches | rewritten | gone
pub data ShownAnswer { tune_id: Text, title: Text, standing: Standing }

pub fn shown_answer(db: State, saved: Search) -> ShownAnswer? {
  answer = try saved.answer
  standing: Standing = match access.listed_tune(db, answer.tune_id) {
    some(tune) if matching.is_match(tune.details.pitches(), saved.details.scrap.pitches()) =>
      :matches
    some(_) => :rewritten
    none => :gone
  }

  ShownAnswer { tune_id: answer.tune_id, title: answer.title, standing }
}

pub data SearchPage {
  search: ShownSearch,
  seeker: Text,
  posted_at: Moment,
  answer: ShownAnswer?,
  may_change: Bool,
  may_solve: Bool,
  may_reopen: Bool,
  may_delete: Bool,
}

export query one(user: User, db: State, id: Text) -> SearchPage {
  saved = access.search(db, user, id, :read)
  SearchPage {
    search: shown(id, saved),
    seeker: account.name_of(db, saved.seeker_id),
    posted_at: saved.posted_at,
    answer: shown_answer(db, saved),
    may_change: access.search_refusal(user, saved, :change) is none,
    may_solve: access.search_refusal(user, saved, :solve) is none,
    may_reopen: access.search_refusal(user, saved, :reopen) is none,
    may_delete: access.search_refusal(user, saved, :delete) is none,
  }
}

pub fn check_fragment(scrap: Fragment) {
  claim succeeds == scrap.is_acceptable()

  if not scrap.is_acceptable() {
    fail calls.invalid("Enter from 4 to 128 notes that can be read.", field: "scrap.notes")
  }
}

export mutation post(user: User, edit db: State, edit tx: Tx, details: SearchDetails) -> Text {
  check_fragment(details.scrap)
  id = tx.new_id()
  db.searches.insert(id, Search { seeker_id: user.id, posted_at: tx.now, details })
  access.check_quota_after_write(db, user, :searches)
  id
}

export mutation update(
  user: User,
  edit db: State,
  id: Text,
  change: Edit<SearchDetails>,
) -> SearchDetails {
  saved = access.search(db, user, id, :change)
  details = change.over(saved.details)
  check_fragment(details.scrap)
  db.searches.put(id, Search { ..saved, details })
  details
}

export mutation delete(user: User, edit db: State, seen: Seen<ShownSearch>) {
  id = seen.value.id
  seen.check_unchanged(shown(id, access.search(db, user, id, :delete)))
  db.searches.remove(id)
  _ = db.leads.remove_range(:under(id))
}
