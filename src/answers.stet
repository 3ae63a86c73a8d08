// Accepting a match as the answer to a search, and taking that back.
import calls { Seen }
import server/backend { Tx, User }
import ../share/tune_details { TuneDetails }
import ./access
import ./matching
import ./searches { ShownSearch }
import ./state { Answer, Search, State }

// The seeker accepts the notes that they saw, so this is refused if the poster has just edited
// them.
export mutation accept(
  user: User,
  edit db: State,
  edit tx: Tx,
  search: Seen<ShownSearch>,
  tune_id: Text,
  tune: Seen<TuneDetails>,
) {
  id = search.value.id
  saved = access.search(db, user, id, :solve)
  details = access.tune(db, user, tune_id, :accept).details
  search.check_unchanged(searches.shown(id, saved))
  tune.check_unchanged(details)
  if not matching.is_match(details.pitches(), saved.details.scrap.pitches()) {
    fail calls.invalid("That tune doesn't contain your fragment.")
  }

  answer = Answer { tune_id, title: details.title, accepted_at: tx.now }
  db.searches.put(id, Search { ..saved, answer })
}

export mutation reopen(user: User, edit db: State, search: Seen<ShownSearch>) {
  id = search.value.id
  saved = access.search(db, user, id, :reopen)
  search.check_unchanged(searches.shown(id, saved))
  db.searches.put(id, Search { ..saved, answer: none })
}
