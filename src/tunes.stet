// The tunebook, which every member reads and adds to.
import calls { Edit, Seen }
import fields
import text_search
import server/backend { Tx, User }
import ../share/tune_details { TuneDetails }
import ./access
import ./account
import ./state { State, Tune }

pub data ListedTune {
  key id: Text,
  title: Text,
  other_names: Text,
  rhythm: Text,
  key_name: Text,
  poster: Text,
}

pub ListedTune is fields.Fields

fn listed(db: State, id: Str, tune: Tune) -> ListedTune {
  ListedTune {
    id,
    title: tune.details.title,
    other_names: tune.details.other_names.join(", "),
    rhythm: tune.details.rhythm.label,
    key_name: tune.details.key.label,
    poster: account.name_of(db, tune.poster_id),
  }
}

export query list(_user: User, db: State) -> List<ListedTune> {
  access.tunebook(db).map(id => listed(db, id, access.tune_in_book(db, id)))
}

pub data Offered { tunes: List<ListedTune>, more_count: Int }

// The first `count` tunes, by title, that have `typed` in one of their names.
export query by_name(_user: User, db: State, typed: Text, count: Size) -> Offered {
  // Every search's page asks with nothing typed, which mustn't cost a walk through the tunebook.
  if typed.is_blank() { return Offered { tunes: [], more_count: 0 } }

  wanted = plain_spelling(typed.trim())
  var found = List<(Text, Text)>()
  for id in access.tunebook(db) {
    details = access.tune_in_book(db, id).details
    title = plain_spelling(details.title)
    if title.contains(wanted)
        or details.other_names.any(it => plain_spelling(it).contains(wanted)) {
      found.push((title, id))
    }
  }

  found.sort_by(((title, _)) => title[..])
  first = found[..min(count, found.size)]
  Offered {
    tunes: first.map(((_, id)) => listed(db, id, access.tune_in_book(db, id))),
    more_count: found.size - first.size,
  }
}

// A phone's keyboard curls the apostrophe in "Egan's".
fn plain_spelling(name: Str) -> Text { text_search.fold(name).replace("’", "'") }

// What a decision about a tune depends on. The page sends it back, and is refused if it has
// changed.
pub data ShownTune { key id: Text, details: TuneDetails }

pub data ShownRemoval { reason: Text, curator: Text, removed_at: Moment, is_edited_since: Bool }

// Returns none if the tune is in the tunebook.
pub fn shown_removal(db: State, user: User, id: Str, saved: Tune) -> ShownRemoval? {
  stored = try db.removals.get(id)
  removal = try access.open_private(user, stored)
  ShownRemoval {
    reason: removal.reason,
    curator: account.name_of(db, removal.curator_id),
    removed_at: removal.removed_at,
    is_edited_since: removal.as_it_was != saved.details,
  }
}

pub data TunePage {
  tune: ShownTune,
  poster: Text,
  posted_at: Moment,
  removal: ShownRemoval?,
  may_change: Bool,
  may_remove: Bool,
  may_restore: Bool,
}

export query one(user: User, db: State, id: Text) -> TunePage {
  saved = access.tune(db, user, id, :read)
  TunePage {
    tune: ShownTune { id, details: saved.details },
    poster: account.name_of(db, saved.poster_id),
    posted_at: saved.posted_at,
    removal: shown_removal(db, user, id, saved),
    may_change: access.may_use_tune(db, user, id, saved, :change),
    may_remove: access.may_use_tune(db, user, id, saved, :remove),
    may_restore: access.may_use_tune(db, user, id, saved, :restore),
  }
}

export query my_removed(user: User, db: State) -> List<ShownTune> {
  access.own_removed_ids(db, user)
    .map(id => ShownTune { id, details: access.tune(db, user, id, :read).details })
}

export mutation post(user: User, edit db: State, edit tx: Tx, details: TuneDetails) -> Text {
  id = tx.new_id()
  db.tunes.insert(id, Tune(user.id, tx.now, details))
  access.check_quota_after_write(db, user, :tunes)
  id
}

export mutation update(
  user: User,
  edit db: State,
  id: Text,
  change: Edit<TuneDetails>,
) -> TuneDetails {
  saved = access.tune(db, user, id, :change)
  details = change.over(saved.details)
  tune = Tune(saved.poster_id, saved.posted_at, details)
  db.tunes.put(id, tune)
  if tune.pitches.size > saved.pitches.size { access.check_quota_after_write(db, user, :tunes) }
  details
}

export mutation delete(user: User, edit db: State, seen: Seen<ShownTune>) {
  id = seen.value.id
  saved = access.tune(db, user, id, :change)
  seen.check_unchanged(ShownTune { id, details: saved.details })
  db.tunes.remove(id)
  db.removals.remove(id)
  db.close_reports(id)
}
