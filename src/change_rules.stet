// Each of these compares the saved data before a change with the data after it. `State.rules` says
// in words what each one stands for.
import ../share/notation
import ./matching
import ./quota
import ./state { State }

pub fn only_posters_change(before: State, after: State, user_id: Str) -> Bool {
  after.tunes.all_old_rows(before.tunes, tune => tune.poster_id == user_id)
    and after.tunes.all_new_values(before.tunes, tune => tune.poster_id, id => id == user_id)
}

// When a poster deletes their tune, its removal goes with it.
pub fn only_curators_remove(before: State, after: State, is_curator: Bool) -> Bool {
  after.removals.all_changes(before.removals, (id, _, _) => is_curator or not after.tunes.has(id))
}

pub fn only_seekers_change(before: State, after: State, user_id: Str, is_curator: Bool) -> Bool {
  after.searches.all_changes(before.searches, (_, old_search, new_search) => {
    was_theirs = old_search is none or old_search?.seeker_id == user_id
    search = new_search else return was_theirs or is_curator
    was_theirs and search.seeker_id == user_id
  })
}

pub fn solved_stay_as_they_are(before: State, after: State) -> Bool {
  after.searches.all_changes(before.searches, (_, old_search, new_search) => {
    (some(was), some(now)) = (old_search, new_search) else return true
    was.answer is none
      or (now.details == was.details and (now.answer is none or now.answer == was.answer))
  })
}

pub fn fragments_fit(before: State, after: State) -> Bool {
  after.searches.all_new_values(
    before.searches,
    search => search.details.scrap,
    scrap => notation.can_be_read(scrap.notes, scrap.key) and 4 <= scrap.pitches().size <= 128,
  )
}

// An answer is only tested when it or its fragment changes, since its tune may be edited later.
pub fn answers_match(before: State, after: State) -> Bool {
  after.searches.all_changes(before.searches, (_, old_search, new_search) => {
    search = new_search else return true
    answer = search.answer else return true
    scrap = search.details.scrap
    if old_search?.answer == answer and old_search?.details.scrap == scrap { return true }
    tune = after.tunes.get(answer.tune_id) else return false
    not after.removals.has(answer.tune_id)
      and answer.title == tune.details.title
      and matching.is_match(tune.details.pitches(), scrap.pitches())
  })
}

pub fn only_own_leads(before: State, after: State, user_id: Str, is_curator: Bool) -> Bool {
  after.leads.all_changes(before.leads, ((search_id, _), old_lead, new_lead) => {
    was_theirs = old_lead is none or old_lead?.author_id == user_id
    lead = new_lead else return was_theirs or is_curator or not after.searches.has(search_id)
    was_theirs and lead.author_id == user_id
  })
}

pub fn leads_stay_as_they_are(before: State, after: State) -> Bool {
  after.leads.all_changes(before.leads, (_, old_lead, new_lead) => {
    old_lead is none or new_lead is none or new_lead == old_lead
  })
}

pub fn new_leads_name_listed_tunes(before: State, after: State) -> Bool {
  after.leads.all_new_values(
    before.leads,
    lead => lead.tune_id,
    tune_id => {
      id = tune_id else return true
      after.tunes.has(id) and not after.removals.has(id)
    },
  )
}

pub fn only_own_reports(before: State, after: State, user_id: Str, is_curator: Bool) -> Bool {
  after.reports.all_changes(before.reports, ((tune_id, reporter_id), _, new_report) => {
    report = new_report else return is_curator or not after.tunes.has(tune_id)
    report.owner == user_id and reporter_id == user_id
  })
}

// ## Limits

// Someone who's over a limit keeps what they have, so a count may stay over it, but may not grow.
fn is_no_further_past(limit: Int, before: Int, after: Int) -> Bool { after <= max(limit, before) }

// `only_posters_change` sees that all the tunes that changed are this user's. The notes go by what
// the changed rows added, since the prover can't compare an index's sums across an edit or a
// delete.
pub fn keeps_tune_quota(before: State, after: State, user_id: Str) -> Bool {
  notes_added = after.tunes.total_change(before.tunes, tune => tune.pitches.size)
  is_no_further_past(3_000, quota.tune_count(before, user_id), quota.tune_count(after, user_id))
    and (quota.note_count(after, user_id) <= 1_000_000 or notes_added <= 0)
}

// `only_seekers_change` sees that any new search is this user's.
pub fn keeps_search_quota(before: State, after: State, user_id: Str) -> Bool {
  is_no_further_past(500, quota.search_count(before, user_id), quota.search_count(after, user_id))
}

// A member has a count under each search, so this goes by the leads that were saved. A lead is
// never edited, so each of those is new, and has to be within the limit.
pub fn keeps_lead_quota(before: State, after: State) -> Bool {
  after.leads.all_changes(before.leads, ((search_id, _), _, new_lead) => {
    lead = new_lead else return true
    quota.lead_count(after, search_id, lead.author_id) <= 20
  })
}

// ## Rows that belong to another row, for `State.invariants`

// Whoever owns a removal can read its reason.
pub fn removals_are_posters(before: State, after: State) -> Bool {
  after.removals.all_changes(before.removals, (id, _, _) => removal_is_posters(after, id))
    and after.tunes.all_changes(before.tunes, (id, old_tune, new_tune) => {
      old_tune is none
        or old_tune?.poster_id == new_tune?.poster_id
        or removal_is_posters(after, id)
    })
}

fn removal_is_posters(db: State, id: Str) -> Bool {
  removal = db.removals.get(id) else return true
  db.tunes.get(id)?.poster_id == removal.owner
}

pub fn leads_have_searches(before: State, after: State) -> Bool {
  after.leads.all_changes(
    before.leads,
    ((id, _), _, lead) => lead is none or after.searches.has(id),
  )
    and after.searches.all_changes(
      before.searches,
      (id, _, search) => search is not none or after.leads.count_under(id) == 0,
    )
}

pub fn reports_have_listed_tunes(before: State, after: State) -> Bool {
  after.reports.all_changes(before.reports, ((id, _), _, report) => {
    report is none or (after.tunes.has(id) and not after.removals.has(id))
  })
    and after.tunes.all_changes(
      before.tunes,
      (id, _, tune) => tune is not none or after.reports.count_under(id) == 0,
    )
    and after.removals.all_changes(
      before.removals,
      (id, _, removal) => removal is none or after.reports.count_under(id) == 0,
    )
}
