// Taking a faulty tune out of the tunebook. Its poster can still correct it, and a curator can then
// put it back.
import calls { Seen }
import server/backend { Tx, User }
import server/private_rows { Private }
import ./access
import ./state { Removal, State }
import ./tunes { ShownTune }

pub type Reason = state.Reason

// This is refused if the poster has just edited the tune, since that may have mended it.
export mutation remove(
  user: User,
  edit db: State,
  edit tx: Tx,
  seen: Seen<ShownTune>,
  reason: Reason,
) {
  id = seen.value.id
  saved = access.tune(db, user, id, :remove)
  seen.check_unchanged(ShownTune { id, details: saved.details })
  removal = Removal { reason, curator_id: user.id, removed_at: tx.now, as_it_was: saved.details }
  db.removals.put(id, Private(saved.poster_id, removal))
  db.close_reports(id)
}

export mutation restore(user: User, edit db: State, seen: Seen<ShownTune>) {
  id = seen.value.id
  seen.check_unchanged(ShownTune { id, details: access.tune(db, user, id, :restore).details })
  db.removals.remove(id)
}
