// Looks for a fragment in the whole tunebook. Matches are never saved, so none can be out of date.
import server/backend { User }
import ../share/fragment { Fragment }
import ../share/score { Pitch }
import ./access
import ./account
import ./findings { Finding }
import ./matching { Closeness }
import ./paging
import ./searches
import ./state { State, Tune }
import ./tunes { ShownTune }

part proofs/finder

pub data Match { tune: ShownTune, poster: Text, posted_at: Moment, finding: Finding }
pub data Tally { exact: Int = 0, variations: Int = 0, loose: Int = 0 }
pub data Results { tally: Tally, page: Size, page_count: Size, matches: List<Match> }

// ## What the seeker should get

spec fn tunes_with(
  book: [(Text, Tune)],
  wanted: [Pitch],
  closeness: Closeness,
) -> List<(Text, Tune)> {
  book.filter(((_, tune)) => matching.closeness(tune.pitches, wanted) == closeness)
}

// Those with the fewest slips come first.
spec fn loose_matches(book: [(Text, Tune)], wanted: [Pitch]) -> List<(Text, Tune)> {
  tunes_with(book, wanted, :loose(0))
    + tunes_with(book, wanted, :loose(1))
    + tunes_with(book, wanted, :loose(2))
    + tunes_with(book, wanted, :loose(3))
}

// The exact matches, the variations and then the loose matches. Among equals, the newest is first.
spec fn all_matches(db: State, wanted: [Pitch]) -> List<(Text, Tune)> {
  book = access.unremoved_tunes(db)
  tunes_with(book, wanted, :exact)
    + tunes_with(book, wanted, :variation)
    + loose_matches(book, wanted)
}

pub spec fn is_tally_of(tally: Tally, db: State, scrap: Fragment) -> Bool {
  (book, wanted) = (access.unremoved_tunes(db), scrap.pitches())
  tally.exact == tunes_with(book, wanted, :exact).size
    and tally.variations == tunes_with(book, wanted, :variation).size
    and tally.loose == loose_matches(book, wanted).size
}

spec fn shows(found: Match, id: Str, tune: Tune, scrap: Fragment) -> Bool {
  found.tune.id == id
    and found.tune.details == tune.details
    and findings.find(tune.details, scrap) == found.finding
}

spec fn is_page_of_matches(results: Results, db: State, scrap: Fragment, wanted_page: Int) -> Bool {
  all = all_matches(db, scrap.pitches())
  due = paging.items_on(all, results.page)
  is_tally_of(results.tally, db, scrap)
    and paging.is_numbered(results.page, results.page_count, all.size, wanted_page)
    and results.matches.size == due.size
    and every i in 0..due.size { shows(results.matches[i], due[i].0, due[i].1, scrap) }
}

// A seeker never misses a tune that matches, meets a removed one, or meets one twice.
pub proof fn each_match_comes_once(db: State, wanted: [Pitch], id: Text) {
  spec is_due = db.tunes.row(id) is some(tune)
    and db.removals.row(id) is none
    and matching.closeness(tune.pitches, wanted) is not none
  claim all_matches(db, wanted).count(row => row.0 == id) == if is_due { 1 } else { 0 }

  spec rows = db.tunes.entries()
  spec book = access.unremoved_tunes(db)

  proof comes_at_most_once(rows, id)
  prove rows.reversed().count(row => row.0 == id) <= 1
  prove book.count(row => row.0 == id) <= 1
  proof is_in_one_group_at_most(book, wanted, id)
  if db.tunes.row(id) is some(saved) and is_due {
    prove all_matches(db, wanted).has((id, saved))
  } else {
    prove every row in book {
      db.tunes.row(row.0) == row.1 and db.removals.row(row.0) is none
    }

    prove every row in all_matches(db, wanted) { row.0 != id }
  }
}

// ## Finding it

export query matches(_user: User, db: State, scrap: Fragment, wanted_page: Int = 1) -> Results {
  claim succeeds == scrap.is_acceptable()
  claim if succeeds { is_page_of_matches(result, db, scrap, wanted_page) }

  searches.check_fragment(scrap)
  results_for(db, scrap, wanted_page)
}

export query matches_for_search(user: User, db: State, id: Text, wanted_page: Int = 1) -> Results {
  claim match db.searches.row(id) {
    some(saved) => succeeds and is_page_of_matches(result, db, saved.details.scrap, wanted_page)
    none => fails
  }

  results_for(db, access.search(db, user, id, :read).details.scrap, wanted_page)
}

fn results_for(db: State, scrap: Fragment, wanted_page: Int) -> Results {
  claim is_page_of_matches(result, db, scrap, wanted_page)

  ids = access.tunebook(db)
  wanted = scrap.pitches()
  found = ids.map(id => matching.closeness(access.tune_in_book(db, id).pitches, wanted))
  tally = tally_of(found)
  spec book = access.unremoved_tunes(db)
  prove found == book.map(((_, tune)) => matching.closeness(tune.pitches, wanted))
  prove tally.exact == tunes_with(book, wanted, :exact).size
  prove tally.variations == tunes_with(book, wanted, :variation).size
  proof loose_matches_add_up(book, found, wanted)
  prove is_tally_of(tally, db, scrap)

  ranked = matching.rank(found)
  proof positions_pick_out_tunes(book, found, wanted, :exact, book.size)
  proof positions_pick_out_tunes(book, found, wanted, :variation, book.size)
  proof positions_pick_out_tunes(book, found, wanted, :loose(0), book.size)
  proof positions_pick_out_tunes(book, found, wanted, :loose(1), book.size)
  proof positions_pick_out_tunes(book, found, wanted, :loose(2), book.size)
  proof positions_pick_out_tunes(book, found, wanted, :loose(3), book.size)
  spec all = all_matches(db, wanted)
  prove every i in 0..ranked.size { book[ranked[i]] == all[i] }

  page = paging.page_of(ranked, wanted_page)
  spec due = paging.items_on(all, page.number)
  prove ranked.size == all.size
  prove page.items.size == due.size and every i in 0..due.size { book[page.items[i]] == due[i] }

  shown = page.items.map(position => {
    id = ids[position]
    tune = access.tune_in_book(db, id)
    Match {
      tune: ShownTune { id, details: tune.details },
      poster: account.name_of(db, tune.poster_id),
      posted_at: tune.posted_at,
      finding: findings.find(tune.details, scrap) else panic("only matching tunes are ranked"),
    }
  })

  prove every i in 0..due.size { shows(shown[i], due[i].0, due[i].1, scrap) }

  Results { tally, page: page.number, page_count: page.count, matches: shown }
}

// Fetches each tune only once, however many fragments there are.
pub fn count_matches(db: State, scraps: [Fragment]) -> List<Tally> {
  claim result.size == scraps.size
  claim every i in 0..scraps.size { is_tally_of(result[i], db, scraps[i]) }

  wanted = scraps.map(scrap => scrap.pitches())
  by_tune = access.tunebook(db).map(id => {
    tune = access.tune_in_book(db, id)
    wanted.map(it => matching.closeness(tune.pitches, it))
  })

  spec book = access.unremoved_tunes(db)
  var tallies = List<Tally>()
  for i in 0..scraps.size {
    invariant tallies.size == i and every k in 0..i { is_tally_of(tallies[k], db, scraps[k]) }

    found = by_tune.map(row => row[i])
    prove found == book.map(((_, tune)) => matching.closeness(tune.pitches, wanted[i]))
    tally = tally_of(found)
    prove tally.exact == tunes_with(book, wanted[i], :exact).size
    prove tally.variations == tunes_with(book, wanted[i], :variation).size
    proof loose_matches_add_up(book, found, wanted[i])
    prove is_tally_of(tally, db, scraps[i])
    tallies.push(tally)
  }

  tallies
}

fn tally_of(found: [Closeness?]) -> Tally {
  Tally {
    exact: found.count(it => it is some(:exact)),
    variations: found.count(it => it is some(:variation)),
    loose: found.count(it => it is some(:loose(_))),
  }
}
