// Everyone's searches, each with a count of its matches.
import server/backend { User }
import ../share/search_details { SearchDetails }
import ./access
import ./account
import ./finder { Tally }
import ./findings
import ./paging
import ./searches { ShownAnswer }
import ./state { Search, State }

pub type Shelf = open | solved | mine

pub data Card {
  key id: Text,
  details: SearchDetails,
  seeker: Text,
  posted_at: Moment,
  tally: Tally,
  lead_count: Int,
  answer: ShownAnswer?,
}

pub data Counts { open: Int, solved: Int, mine: Int }
pub data Board { counts: Counts, cards: List<Card>, page: Size, page_count: Size }

export query list(user: User, db: State, shelf: Shelf, wanted_page: Int = 1) -> Board {
  all = access.all_searches(db)
  counts = Counts {
    open: all.count(((_, search)) => is_on(:open, search, user)),
    solved: all.count(((_, search)) => is_on(:solved, search, user)),
    mine: all.count(((_, search)) => is_on(:mine, search, user)),
  }

  page = paging.page_of(all.filter(((_, search)) => is_on(shelf, search, user)), wanted_page)
  melodies = access.tunebook(db).map(((_, tune)) => tune.pitches)
  cards = page.items.map(((id, search)) => Card {
    id,
    details: search.details,
    seeker: account.name_of(db, search.seeker_id),
    posted_at: search.posted_at,
    tally: finder.count_matches(melodies, findings.fragment_pitches(search.details.scrap)),
    lead_count: db.leads.count_under(id),
    answer: searches.shown_answer(db, search),
  })

  Board { counts, cards, page: page.number, page_count: page.count }
}

fn is_on(shelf: Shelf, search: Search, user: User) -> Bool {
  match shelf {
    :open => search.answer is none
    :solved => search.answer is not none
    :mine => search.seeker_id == user.id
  }
}
