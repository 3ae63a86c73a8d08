// What other players can tell a seeker, such as who plays the tune or which record it's on.
import calls
import server/backend { Tx, User }
import ../share/score { Pitch }
import ./access
import ./account
import ./findings
import ./matching
import ./state { Lead, State }
import ./tunes { ShownTune }

pub type LeadText = state.LeadText

// A tune that a curator has removed is `gone` too, until it's put back.
pub type NamedTune = listed(tune: ShownTune, is_match: Bool) | gone

pub data ShownLead {
  key id: Text,
  text: Text,
  tune: NamedTune?,
  author: Text,
  posted_at: Moment,
  may_delete: Bool,
}

fn named_tune(db: State, id: Str, wanted: [Pitch]) -> NamedTune {
  tune = access.listed_tune(db, id) else return :gone
  is_match = matching.closeness(tune.pitches, wanted) is not none
  :listed(ShownTune { id, details: tune.details }, is_match)
}

export query list(user: User, db: State, search_id: Text) -> List<ShownLead> {
  wanted = findings.fragment_pitches(access.search(db, user, search_id, :read).details.scrap)
  db.leads.all().under(search_id).map(row => {
    lead = row.value()
    ShownLead {
      id: row.key().1,
      text: lead.text,
      tune: lead.tune_id.map(id => named_tune(db, id, wanted)),
      author: account.name_of(db, lead.author_id),
      posted_at: lead.posted_at,
      may_delete: access.may_delete_lead(user, lead),
    }
  })
}

export mutation post(
  user: User,
  edit db: State,
  edit tx: Tx,
  search_id: Text,
  text: LeadText,
  tune_id: Text? = none,
) {
  _ = access.search(db, user, search_id, :read)
  if tune_id is some(id) and access.listed_tune(db, id) is none {
    fail calls.invalid(
      "That tune has left the tunebook, so your lead wasn't saved. Drop the tune, and send it again."
    )
  }

  lead = Lead { author_id: user.id, posted_at: tx.now, text, tune_id }
  db.leads.insert((search_id, tx.new_id()), lead)
}

// A lead is never edited, so its id is enough to say what the person saw.
export mutation delete(user: User, edit db: State, search_id: Text, id: Text) {
  lead = db.leads.get((search_id, id)) else return
  access.check_may_delete_lead(user, lead)
  db.leads.remove((search_id, id))
}
