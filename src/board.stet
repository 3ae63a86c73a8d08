// Everyone's searches, each with a count of its matches.
import server/backend { User }
import ../share/search_details { SearchDetails }
import ./access
import ./account
import ./finder { Tally }
import ./paging
import ./searches { ShownAnswer }
import ./state { Search, State }

pub type Shelf = open | solved | mine

pub data Card {
  key id: Text,
  details: SearchDetails,
  seeker: Text,
  posted_at: Moment,
  tally: Tally,
  lead_count: Int,
  answer: ShownAnswer?,
}

pub data Counts { open: Int, solved: Int, mine: Int }
pub data Board { counts: Counts, cards: List<Card>, page: Size, page_count: Size }

// The searches on a shelf, with their ids, newest first.
spec fn shelved(db: State, shelf: Shelf, user: User) -> List<(Text, Search)> {
  db.searches.entries().reversed().filter(((_, search)) => is_on(shelf, search, user))
}

spec fn shows(cards: [Card], due: [(Text, Search)], db: State) -> Bool {
  cards.size == due.size and every i in 0..due.size {
    cards[i].id == due[i].0
      and cards[i].details == due[i].1.details
      and finder.is_tally_of(cards[i].tally, db, due[i].1.details.scrap)
  }
}

export query list(user: User, db: State, shelf: Shelf, wanted_page: Int = 1) -> Board {
  claim succeeds
    and paging.is_numbered(
      result.page,
      result.page_count,
      shelved(db, shelf, user).size,
      wanted_page,
    )
  claim succeeds and shows(result.cards, paging.items_on(shelved(db, shelf, user), result.page), db)
  claim succeeds
    and result.counts.open == shelved(db, :open, user).size
    and result.counts.solved == shelved(db, :solved, user).size
    and result.counts.mine == shelved(db, :mine, user).size

  all = access.all_searches(db)
  counts = Counts {
    open: all.count(((_, search)) => is_on(:open, search, user)),
    solved: all.count(((_, search)) => is_on(:solved, search, user)),
    mine: all.count(((_, search)) => is_on(:mine, search, user)),
  }

  page = paging.page_of(all.filter(((_, search)) => is_on(shelf, search, user)), wanted_page)
  tallies = finder.count_matches(db, page.items.map(((_, search)) => search.details.scrap))
  cards = List.filled_by(page.items.size, i => {
    (id, search) = page.items[i]
    Card {
      id,
      details: search.details,
      seeker: account.name_of(db, search.seeker_id),
      posted_at: search.posted_at,
      tally: tallies[i],
      lead_count: db.leads.count_under(id),
      answer: searches.shown_answer(db, search),
    }
  })

  Board { counts, cards, page: page.number, page_count: page.count }
}

fn is_on(shelf: Shelf, search: Search, user: User) -> Bool {
  match shelf {
    :open => search.answer is none
    :solved => search.answer is not none
    :mine => search.seeker_id == user.id
  }
}
