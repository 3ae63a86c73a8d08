// Who may see and do what. Queries and mutations get their rows from these functions, and don't
// test the user themselves.
import ./state { State, Tune }

// The tunes that every member may see, with their ids, oldest first.
pub fn tunebook(db: State) -> List<(Text, Tune)> {
  db.tunes.all().map(row => (row.key(), row.value()))
}
