// How much one account may have in the tunebook. Every search goes through every tune, so without a
// limit one member could slow the board for everyone.
import ./state { State }

// These count removed tunes too, and count notes as they're played.
pub fn tune_count(db: State, poster_id: Str) -> Int {
  db.tunes.count_by(it => it.poster, poster_id)
}

pub fn note_count(db: State, poster_id: Str) -> Int { db.tunes.sum_by(it => it.poster, poster_id) }
