// What's waiting for the curators: tunes that have been reported, and those that have been removed.
import calls { Seen }
import server/backend { User }
import ./access
import ./account
import ./state { State }
import ./tunes { ShownRemoval }

pub data ShownReport { tune_id: Text, reporter_id: Text, reason: Text, sent_at: Moment }
pub data ListedReport { report: ShownReport, title: Text, reporter: Text }
pub data RemovedTune { key id: Text, title: Text, removal: ShownRemoval }
pub data Desk { reports: List<ListedReport>, removed: List<RemovedTune> }

export query list(user: User, db: State) -> Desk {
  access.check_curator(user)
  reports = db.reports.all().keys().filter_map(((tune_id, reporter_id)) => ListedReport {
    report: try shown_report(db, user, tune_id, reporter_id),
    title: access.tune(db, user, tune_id, :read).details.title,
    reporter: account.name_of(db, reporter_id),
  })

  Desk {
    reports,
    removed: removed_tunes(db, user).sorted_by(tune => not tune.removal.is_edited_since),
  }
}

// Counts the reports, and the removed tunes that have been corrected. It's 0 for other members.
export query waiting_count(user: User, db: State) -> Int {
  if not access.is_curator(user) { return 0 }
  db.reports.size() + removed_tunes(db, user).count(tune => tune.removal.is_edited_since)
}

export mutation dismiss(user: User, edit db: State, seen: Seen<ShownReport>) {
  access.check_curator(user)
  ShownReport { tune_id, reporter_id, .. } = seen.value
  report = shown_report(db, user, tune_id, reporter_id) else return  // It's been dealt with.
  seen.check_unchanged(report)
  db.reports.remove((tune_id, reporter_id))
}

fn shown_report(db: State, user: User, tune_id: Str, reporter_id: Str) -> ShownReport? {
  stored = try db.reports.get((tune_id, reporter_id))
  report = try access.open_private(user, stored)
  ShownReport { tune_id, reporter_id, reason: report.reason, sent_at: report.sent_at }
}

fn removed_tunes(db: State, user: User) -> List<RemovedTune> {
  db.removals.all().keys().filter_map(id => {
    saved = access.tune(db, user, id, :read)
    RemovedTune {
      id,
      title: saved.details.title,
      removal: try tunes.shown_removal(db, user, id, saved),
    }
  })
}
