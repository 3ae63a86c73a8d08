// What other players can tell a seeker, such as who plays the tune or which record it's on.
import server/backend { Tx, User }
import ./access
import ./account
import ./state { Lead, State }

pub type LeadText = state.LeadText

pub data ShownLead { key id: Text, text: Text, author: Text, posted_at: Moment, may_delete: Bool }

export query list(user: User, db: State, search_id: Text) -> List<ShownLead> {
  _ = access.search(db, user, search_id, :read)
  db.leads.all().under(search_id).map(row => {
    lead = row.value()
    ShownLead {
      id: row.key().1,
      text: lead.text,
      author: account.name_of(db, lead.author_id),
      posted_at: lead.posted_at,
      may_delete: access.may_delete_lead(user, lead),
    }
  })
}

export mutation post(user: User, edit db: State, edit tx: Tx, search_id: Text, text: LeadText) {
  _ = access.search(db, user, search_id, :read)
  db.leads.insert((search_id, tx.new_id()), Lead { author_id: user.id, posted_at: tx.now, text })
}

// A lead is never edited, so its id is enough to say what the person saw.
export mutation delete(user: User, edit db: State, search_id: Text, id: Text) {
  lead = db.leads.get((search_id, id)) else return
  access.check_may_delete_lead(user, lead)
  db.leads.remove((search_id, id))
}
