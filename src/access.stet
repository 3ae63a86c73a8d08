// Who may see and do what. Queries and mutations get their rows from these functions, and don't
// test the user themselves.
import calls
import server/backend { User }
import ./roles { Role }
import ./state { Search, State, Tune }

pub fn is_curator(user: User) -> Bool { user.role >= Role.curator.rank() }

// ## Tunes

pub type TuneAction = read | change

// Gives the reason for refusing, or none. The first row that matches wins.
table tune_rules(action: TuneAction, is_poster: Bool) -> Str? {
  :read   | _     => none
  :change | true  => none
  :change | false => "Only the person who posted a tune can change it."
}

// Queries ask this too, so the page offers only what the server would allow.
pub fn tune_refusal(user: User, saved: Tune, action: TuneAction) -> Str? {
  claim if action is :change { (result is none) == (saved.poster_id == user.id) }

  tune_rules(action, is_poster: saved.poster_id == user.id)
}

pub fn tune(db: State, user: User, id: Str, action: TuneAction) -> Tune {
  saved = db.tunes.get(id) else fail calls.not_found("That tune isn't in the tunebook any more.")
  if tune_refusal(user, saved, action) is some(reason) { fail calls.forbidden(reason) }
  saved
}

// The tunes that every member may see, with their ids, newest first.
pub fn tunebook(db: State) -> List<(Text, Tune)> {
  db.tunes.all().reversed().map(row => (row.key(), row.value()))
}

pub fn listed_tune(db: State, id: Str) -> Tune? { db.tunes.get(id) }

// ## Searches

pub type SearchAction = read | change | solve | reopen | delete

table search_rules(
  action: SearchAction,
  is_seeker: Bool,
  is_curating: Bool,
  is_solved: Bool,
) -> Str? {
  :read             | _     | _     | _     => none
  :delete           | false | false | _     => "Only the seeker or a curator can take a search down."
  :delete           | _     | _     | _     => none
  :change           | false | _     | _     => "Only the seeker can edit their search."
  :solve or :reopen | false | _     | _     => "Only the seeker can say whether it's solved."
  :change or :solve | true  | _     | true  => "This search is already solved. Reopen it first."
  :change or :solve | true  | _     | false => none
  :reopen           | true  | _     | false => "This search is already open."
  :reopen           | true  | _     | true  => none
}

pub fn search_refusal(user: User, saved: Search, action: SearchAction) -> Str? {
  claim if action is :solve {
    (result is none) == (saved.seeker_id == user.id and saved.answer is none)
  }

  search_rules(
    action,
    is_seeker: saved.seeker_id == user.id,
    is_curating: is_curator(user),
    is_solved: saved.answer is not none,
  )
}

pub fn search(db: State, user: User, id: Str, action: SearchAction) -> Search {
  saved = db.searches.get(id) else fail calls.not_found("That search has been taken down.")
  if search_refusal(user, saved, action) is some(reason) { fail calls.forbidden(reason) }
  saved
}

// Every member may see every search. These come with their ids, newest first.
pub fn all_searches(db: State) -> List<(Text, Search)> {
  db.searches.all().reversed().map(row => (row.key(), row.value()))
}
