// What other players can tell a seeker, such as who plays the tune or which record it's on.
import calls
import server/backend { Tx, User }
import ../share/fragment { Fragment }
import ../share/score { Pitch }
import ./access
import ./account
import ./matching
import ./state { Lead, State }
import ./tunes { ShownTune }

pub type LeadText = state.LeadText

// A tune that a curator has removed is `gone` too, until it's put back.
pub type NamedTune = listed(tune: ShownTune, is_match: Bool) | gone

pub data ShownLead {
  key id: Text,
  text: Text,
  tune: NamedTune?,
  author: Text,
  posted_at: Moment,
  may_delete: Bool,
}

// A lead shows the tune that has its id, as that is now, for just as long as it's in the tunebook.
spec fn shows(shown: ShownLead, lead: Lead, db: State, scrap: Fragment) -> Bool {
  shown.text == lead.text and match (lead.tune_id, shown.tune) {
    (none, none) => true
    (some(id), some(:gone)) => db.tunes.row(id) is none or db.removals.row(id) is not none
    (some(id), some(:listed(tune, is_match))) => db.tunes.row(id) is some(saved)
      and db.removals.row(id) is none
      and tune.id == id
      and tune.details == saved.details
      and is_match == (matching.closeness(saved.pitches, scrap.pitches()) is not none)
    else => false
  }
}

spec fn may_be_named(db: State, tune_id: Text?) -> Bool {
  id = tune_id else return true
  db.tunes.row(id) is not none and db.removals.row(id) is none
}

spec fn has_room(db: State, user: User, search_id: Str) -> Bool {
  access.is_curator(user) or db.leads.rows_with(it => it.author, (search_id, user.id)).size() < 20
}

// The finder and the board work out every match, order and count from these tables.
spec fn has_same_matches(before: State, after: State) -> Bool {
  identical(after.tunes, before.tunes)
    and identical(after.removals, before.removals)
    and identical(after.searches, before.searches)
}

fn named_tune(db: State, id: Str, wanted: [Pitch]) -> NamedTune {
  tune = access.listed_tune(db, id) else return :gone
  :listed(ShownTune { id, details: tune.details }, matching.is_match(tune.pitches, wanted))
}

export query list(user: User, db: State, search_id: Text) -> List<ShownLead> {
  claim match db.searches.row(search_id) {
    some(search) => succeeds and every shown in result {
      db.leads.row((search_id, shown.id)) is some(lead)
        and shows(shown, lead, db, search.details.scrap)
    }
    none => fails
  }

  claim if succeeds { result.size == db.leads.count_in(:under(search_id)) }

  wanted = access.search(db, user, search_id, :read).details.scrap.pitches()
  db.leads.all().under(search_id).to_list().map((((_, id), lead)) => ShownLead {
    id,
    text: lead.text,
    tune: lead.tune_id.map(tune_id => named_tune(db, tune_id, wanted)),
    author: account.name_of(db, lead.author_id),
    posted_at: lead.posted_at,
    may_delete: access.may_delete_lead(user, lead),
  })
}

export mutation post(
  user: User,
  edit db: State,
  edit tx: Tx,
  search_id: Text,
  text: LeadText,
  tune_id: Text? = none,
) {
  claim has_same_matches(old db, db)
  claim succeeds
    == (db.searches.row(search_id) is not none
      and may_be_named(db, tune_id)
      and has_room(old db, user, search_id))
  claim if succeeds {
    any id: Text {
      (old db).leads.row((search_id, id)) is none
        and db.leads.row((search_id, id)) is some(saved)
        and saved.text == text
        and saved.tune_id == tune_id
    }
  }

  _ = access.search(db, user, search_id, :read)
  if tune_id is some(id) and access.listed_tune(db, id) is none {
    fail calls.invalid(
      "That tune has left the tunebook, so your lead wasn't saved. Drop the tune, and send it again."
    )
  }

  lead = Lead { author_id: user.id, posted_at: tx.now, text, tune_id }
  db.leads.insert((search_id, tx.new_id()), lead)
  access.check_quota_after_write(db, user, :leads(search_id))
}

// A lead is never edited, so its id is enough to say what the person saw.
export mutation delete(user: User, edit db: State, search_id: Text, id: Text) {
  claim has_same_matches(old db, db)

  lead = db.leads.get((search_id, id)) else return
  access.check_may_delete_lead(user, lead)
  db.leads.remove((search_id, id))
}
