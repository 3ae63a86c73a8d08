// Looks for a fragment in the whole tunebook. Matches are never saved, so none can be out of date.
import server/backend { User }
import ../share/fragment { Fragment }
import ../share/score { Pitch }
import ./access
import ./account
import ./findings { Finding }
import ./matching
import ./paging
import ./searches
import ./state { State }
import ./tunes { ShownTune }

pub data Match { tune: ShownTune, poster: Text, posted_at: Moment, finding: Finding }
pub data Tally { exact: Int = 0, variations: Int = 0 }
pub data Results { tally: Tally, page: Size, page_count: Size, matches: List<Match> }

export query matches(_user: User, db: State, scrap: Fragment, wanted_page: Int = 1) -> Results {
  searches.check_fragment(scrap)
  results_for(db, scrap, wanted_page)
}

export query matches_for_search(user: User, db: State, id: Text, wanted_page: Int = 1) -> Results {
  results_for(db, access.search(db, user, id, :read).details.scrap, wanted_page)
}

fn results_for(db: State, scrap: Fragment, wanted_page: Int) -> Results {
  book = access.tunebook(db)
  melodies = book.map(((_, tune)) => tune.pitches)
  wanted = findings.fragment_pitches(scrap)
  ranked = matching.rank(melodies, wanted)

  page = paging.page_of(ranked, wanted_page)
  shown = page.items.map(position => {
    (id, tune) = book[position]
    Match {
      tune: ShownTune { id, details: tune.details },
      poster: account.name_of(db, tune.poster_id),
      posted_at: tune.posted_at,
      finding: findings.find(tune.details, scrap) else panic("only matching tunes are ranked"),
    }
  })

  Results {
    tally: count_matches(melodies, wanted),
    page: page.number,
    page_count: page.count,
    matches: shown,
  }
}

pub fn count_matches(melodies: [List<Pitch>], wanted: [Pitch]) -> Tally {
  found = melodies.filter_map(melody => matching.closeness(melody, wanted))
  Tally { exact: found.count(it => it is :exact), variations: found.count(it => it is :variation) }
}
