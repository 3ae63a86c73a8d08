// Who may see and do what. Queries and mutations get their rows from these functions, and don't
// test the user themselves.
import calls
import server/backend { User }
import ./state { State, Tune }

// ## Tunes

pub type TuneAction = read | change

// Gives the reason for refusing, or none. The first row that matches wins.
table tune_rules(action: TuneAction, is_poster: Bool) -> Str? {
  :read   | _     => none
  :change | true  => none
  :change | false => "Only the person who posted a tune can change it."
}

// Queries ask this too, so the page offers only what the server would allow.
pub fn tune_refusal(user: User, saved: Tune, action: TuneAction) -> Str? {
  claim if action is :change { (result is none) == (saved.poster_id == user.id) }

  tune_rules(action, is_poster: saved.poster_id == user.id)
}

pub fn tune(db: State, user: User, id: Str, action: TuneAction) -> Tune {
  saved = db.tunes.get(id) else fail calls.not_found("That tune isn't in the tunebook any more.")
  if tune_refusal(user, saved, action) is some(reason) { fail calls.forbidden(reason) }
  saved
}

// The tunes that every member may see, with their ids, newest first.
pub fn tunebook(db: State) -> List<(Text, Tune)> {
  db.tunes.all().reversed().map(row => (row.key(), row.value()))
}
