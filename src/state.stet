// What the server saves, and the rules that it follows. Rows are held in memory, and each change is
// synced to a log on disk before the reply is sent.
import calls
import server/members
import server/private_rows { Private }
import server/saved_state
import server/store
import ./roles { Role }
import ../share/notation
import ../share/score { Pitch }
import ../share/tune_details { TuneDetails }
import ../share/search_details { SearchDetails }
import ./change_rules
import ./upgrades

// A form shows the message that follows each `where`.
pub type UserName = Text
  where not it.is_blank() and it.char_count() <= 100, "Enter a name of up to 100 characters."

// `pitches` is kept so that a search doesn't have to read every tune's notes afresh.
pub data Tune { poster_id: Text, posted_at: Moment, details: TuneDetails, pitches: List<Pitch> }

// Give this a new version whenever the same text comes to be read as other pitches.
pub Tune is store.Row {
  version = 4
  fn upgrade(take old: upgrades.TuneV3) -> Tune { upgrades.tune_from(old) }
}

pub fn Tune.new(poster_id: Str, posted_at: Moment, details: TuneDetails) -> Tune {
  _ = notation.parse(details.notes, details.key) catch mistake {
    fail calls.invalid(mistake.message(), field: "notes")
  }

  pitches = details.pitches()
  if pitches.size < 4 {
    fail calls.invalid("Enter at least 4 notes.", field: "notes")
  }

  Tune { poster_id, posted_at, details, pitches }
}

pub data TuneIndexes { poster: store.Index<Text> }

pub TuneIndexes is store.Indexes<Text, Tune> {
  fn add_keys(edit self, _id: Text, tune: Tune) {
    @poster.add_amount(tune.poster_id, tune.pitches.size)
  }
}

pub type Reason = Text
  where not it.is_blank() and it.char_count() <= 500, "Say what's wrong, in up to 500 characters."

pub data Report { reason: Reason, sent_at: Moment }

// `as_it_was` lets curators tell when the poster has corrected the tune.
pub data Removal { reason: Reason, curator_id: Text, removed_at: Moment, as_it_was: TuneDetails }

// An answer keeps the tune's name, so that it still makes sense if the tune goes.
pub data Answer { tune_id: Text, title: Text, accepted_at: Moment }

pub data Search {
  seeker_id: Text,
  posted_at: Moment,
  details: SearchDetails,
  answer: Answer? = none,
}

pub Search is store.Row {
  version = 2
  fn upgrade(take old: upgrades.SearchV1) -> Search { upgrades.search_from(old) }
}

pub data SearchIndexes { seeker: store.Index<Text> }

pub SearchIndexes is store.Indexes<Text, Search> {
  fn add_keys(edit self, _id: Text, search: Search) { @seeker.add(search.seeker_id) }
}

pub type LeadText = Text
  where not it.is_blank() and it.char_count() <= 1_000, "Enter a lead of up to 1,000 characters."

// A lead keeps only its tune's id, which no other tune is ever given. The tune may since have gone.
pub data Lead { author_id: Text, posted_at: Moment, text: LeadText, tune_id: Text? = none }

// By the search's id and then the author's.
pub data LeadIndexes { author: store.Index<(Text, Text)> }

pub LeadIndexes is store.Indexes<(Text, Text), Lead> {
  fn add_keys(edit self, key: (Text, Text), lead: Lead) { @author.add((key.0, lead.author_id)) }
}

pub type State {
  // By user id. Show these to others, and not email addresses.
  pub names: store.Table<Text, UserName> = store.Table(),
  pub tunes: store.Table<Text, Tune, store.InMemory, TuneIndexes> = store.Table(),         // by id
  pub searches: store.Table<Text, Search, store.InMemory, SearchIndexes> = store.Table(),  // by id

  // By the search's id and then the lead's.
  pub leads: store.Table<(Text, Text), Lead, store.InMemory, LeadIndexes> = store.Table(),

  // By tune id. A tune is out of the tunebook while it has a row here, which belongs to its poster.
  pub removals: store.Table<Text, Private<Removal>> = store.Table(),

  // By the tune's id and then the reporter's, who owns the row.
  pub reports: store.Table<(Text, Text), Private<Report>> = store.Table(),
}

pub State is store.Tables

pub fn State.close_reports(edit self, tune_id: Str) { _ = @reports.remove_range(:under(tune_id)) }

pub const database = saved_state.Database<State>.new()

// Users sign in with an email address that they've shown is theirs. Their session is in a cookie.
pub const store_options: saved_state.Options = saved_state.Options {
  members: members.Options {
    token_transport: :cookie,
    names: :confirmed_emails,
    // So that an admin who leaves can be removed by another. Any admin can then demote or disable
    // the rest, so say that in your README.
    top_role: Role.admin.rank(),
  },
}

pub State is saved_state.Stored {
  keeps_members = true
  keeps_jobs = true
  staff_role = Role.curator.rank()  // The lowest rank for an export that takes `Staff`.

  // This runs after every change, whichever mutation, job or sign-up made it. If a rule is broken,
  // nothing is saved. Each `proved require` shows that no mutation can break its rule.
  fn rules(before: State, after: State, edit tx: saved_state.Tx) {
    // A new table won't compile until it's listed here, which is a reminder to give it a rule.
    State { names, tunes: _, searches: _, leads: _, removals: _, reports: _ } = after
    is_curator = tx.role >= Role.curator.rank()

    only_own_name = names.all_changes(before.names, (member_id, _, _) => member_id == tx.user_id)
    tx.guard_rule("only curators can set someone else's name", only_own_name or is_curator)

    kept_tunes = tx.keeps_rule(
      "a tune is its poster's, and only they edit or delete it",
      change_rules.only_posters_change(before, after, tx.user_id),
    )
    proved require kept_tunes

    // This and the rule about fragments aren't invariants, since the first release miscounted some
    // tied notes, and what it saved has to stay.
    kept_lengths = tx.keeps_rule(
      "a tune is only saved with at least 4 notes",
      after.tunes.all_new_values(before.tunes, tune => tune.pitches, pitches => pitches.size >= 4),
    )
    proved require kept_lengths

    kept_removals = tx.keeps_rule(
      "only a curator can remove a tune or put it back",
      change_rules.only_curators_remove(before, after, is_curator),
    )
    proved require kept_removals

    kept_searches = tx.keeps_rule(
      "only the seeker can post, edit, solve or reopen a search",
      change_rules.only_seekers_change(before, after, tx.user_id, is_curator),
    )
    proved require kept_searches

    kept_solved = tx.keeps_rule(
      "a solved search can't be changed until it's reopened",
      change_rules.solved_stay_as_they_are(before, after),
    )
    proved require kept_solved

    kept_fragments = tx.keeps_rule(
      "a fragment is only saved with 4 to 128 notes, counted in its own key",
      change_rules.fragments_fit(before, after),
    )
    proved require kept_fragments

    kept_answers = tx.keeps_rule(
      "a search is only solved by a tune that matches it, under that tune's name",
      change_rules.answers_match(before, after),
    )
    proved require kept_answers

    kept_leads = tx.keeps_rule(
      "a lead is its author's, and only they or a curator delete it",
      change_rules.only_own_leads(before, after, tx.user_id, is_curator),
    )
    proved require kept_leads

    kept_unedited =
      tx.keeps_rule("a lead is never edited", change_rules.leads_stay_as_they_are(before, after))
    proved require kept_unedited

    kept_named = tx.keeps_rule(
      "a lead only names a tune that's in the tunebook as it's sent",
      change_rules.new_leads_name_listed_tunes(before, after),
    )
    proved require kept_named

    kept_reports = tx.keeps_rule(
      "a report is its sender's, and only a curator dismisses it",
      change_rules.only_own_reports(before, after, tx.user_id, is_curator),
    )
    proved require kept_reports

    // The limits aren't invariants, since someone who's over one keeps what they have.
    kept_tune_quota = tx.keeps_rule(
      "nothing takes a member past 3,000 tunes or 1,000,000 notes, or further past",
      is_curator or change_rules.keeps_tune_quota(before, after, tx.user_id),
    )
    proved require kept_tune_quota

    kept_search_quota = tx.keeps_rule(
      "nothing takes a member past 500 searches, or further past",
      is_curator or change_rules.keeps_search_quota(before, after, tx.user_id),
    )
    proved require kept_search_quota

    kept_lead_quota = tx.keeps_rule(
      "nothing takes a member past 20 leads under a search, or further past",
      is_curator or change_rules.keeps_lead_quota(before, after),
    )
    proved require kept_lead_quota
  }

  // A release also tests this on the rows that it starts with. So if it reads notes differently, it
  // has to upgrade the saved pitches.
  fn invariants(before: State, after: State, edit checks: saved_state.Checks) {
    pitches_agree = after.tunes.all_changes(before.tunes, (_, _, new_tune) => {
      tune = new_tune else return true
      tune.pitches == tune.details.pitches()
    })

    kept_pitches =
      checks.keeps_rule("a tune is matched by the notes that it has now", pitches_agree)
    proved require kept_pitches

    are_readable = after.searches.all_new_values(
      before.searches,
      search => search.details.scrap,
      scrap => notation.can_be_read(scrap.notes, scrap.key),
    )
    kept_readable = checks.keeps_rule("a saved fragment can be read", are_readable)
    proved require kept_readable

    kept_owners = checks.keeps_rule(
      "a removal belongs to its tune's poster",
      change_rules.removals_are_posters(before, after),
    )
    proved require kept_owners

    kept_leads = checks.keeps_rule(
      "a lead goes with its search",
      change_rules.leads_have_searches(before, after),
    )
    proved require kept_leads

    kept_reports = checks.keeps_rule(
      "a tune's reports close when it's removed or deleted",
      change_rules.reports_have_listed_tunes(before, after),
    )
    proved require kept_reports
  }
}
