// How much one account may post. A search goes through every tune, the board through every search,
// and a search's page shows every lead. So without limits one member could close them for everyone.
import calls
import ./state { State }

// `tunes` limits both the number of tunes and the notes among them.
pub type Quota = tunes | searches | leads(search_id: Str)

const most_tunes = 3_000
const most_notes = 1_000_000
const most_searches = 500
const most_leads = 20  // under one search

// These count removed tunes too, and count notes as they're played.
pub fn tune_count(db: State, poster_id: Str) -> Int {
  db.tunes.count_by(it => it.poster, poster_id)
}

pub fn note_count(db: State, poster_id: Str) -> Int { db.tunes.sum_by(it => it.poster, poster_id) }

// This counts solved searches too.
pub fn search_count(db: State, seeker_id: Str) -> Int {
  db.searches.count_by(it => it.seeker, seeker_id)
}

pub fn lead_count(db: State, search_id: Str, author_id: Str) -> Int {
  db.leads.count_by(it => it.author, (search_id, author_id))
}

pub fn check(db: State, user_id: Str, used: Quota) {
  match used {
    :tunes => check_tunes(db, user_id)
    :searches => check_searches(db, user_id)
    :leads(search_id) => check_leads(db, search_id, user_id)
  }
}

fn check_tunes(db: State, poster_id: Str) {
  what_counts = "Removed tunes count until they're deleted."
  if tune_count(db, poster_id) > most_tunes {
    fail refusal("One account can have up to {most_tunes.with_commas()} tunes", what_counts)
  }

  if note_count(db, poster_id) > most_notes {
    fail refusal(
      "One account's tunes can have up to {most_notes.with_commas()} notes among them as they're played",
      what_counts,
    )
  }
}

fn check_searches(db: State, seeker_id: Str) {
  if search_count(db, seeker_id) > most_searches {
    fail refusal(
      "One account can have up to {most_searches} searches",
      "Solved ones count until they're taken down.",
    )
  }
}

fn check_leads(db: State, search_id: Str, author_id: Str) {
  if lead_count(db, search_id, author_id) > most_leads {
    fail refusal(
      "One account can have up to {most_leads} leads under a search",
      "Deleted ones don't count.",
    )
  }
}

fn refusal(limit: Str, what_counts: Str) -> calls.CallError {
  calls.invalid("{limit}, and that would leave yours with more. {what_counts}")
}
