// A member tells the curators about a faulty tune. Nobody else sees that, not even its poster.
import server/backend { Tx, User }
import server/private_rows { Private }
import ./access
import ./curation { Reason }
import ./state { Report, State }

// A second report of the same tune replaces the member's first.
export mutation send(user: User, edit db: State, edit tx: Tx, tune_id: Text, reason: Reason) {
  _ = access.tune(db, user, tune_id, :report)
  db.reports.put((tune_id, user.id), Private(user.id, Report { reason, sent_at: tx.now }))
}
