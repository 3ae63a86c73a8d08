// The fragments that seekers have saved.
import calls { Edit, Seen }
import server/backend { Tx, User }
import ../share/search_details { SearchDetails }
import ./access
import ./account
import ./state { Search, State }

// What a decision about a search depends on.
pub data ShownSearch { key id: Text, details: SearchDetails }

pub fn shown(id: Str, saved: Search) -> ShownSearch { ShownSearch { id, details: saved.details } }

pub data SearchPage {
  search: ShownSearch,
  seeker: Text,
  posted_at: Moment,
  may_change: Bool,
  may_delete: Bool,
}

export query one(user: User, db: State, id: Text) -> SearchPage {
  saved = access.search(db, user, id, :read)
  SearchPage {
    search: shown(id, saved),
    seeker: account.name_of(db, saved.seeker_id),
    posted_at: saved.posted_at,
    may_change: access.search_refusal(user, saved, :change) is none,
    may_delete: access.search_refusal(user, saved, :delete) is none,
  }
}

export mutation post(user: User, edit db: State, edit tx: Tx, details: SearchDetails) -> Text {
  id = tx.new_id()
  db.searches.insert(id, Search { seeker_id: user.id, posted_at: tx.now, details })
  id
}

export mutation update(
  user: User,
  edit db: State,
  id: Text,
  change: Edit<SearchDetails>,
) -> SearchDetails {
  saved = access.search(db, user, id, :change)
  details = change.over(saved.details)
  db.searches.put(id, Search { ..saved, details })
  details
}

export mutation delete(user: User, edit db: State, seen: Seen<ShownSearch>) {
  id = seen.value.id
  seen.check_unchanged(shown(id, access.search(db, user, id, :delete)))
  db.searches.remove(id)
}
