// Compares the running server with a plain model of the tunebook, which shares none of its code.
import server/scenarios { TestClient, kill, start }
import ../share/fragment { Fragment }
import ../share/search_details { SearchDetails }
import ../share/tune_details { TuneDetails }
import ./account { joined, signed_in }
import ./board
import ./curation
import ./finder { Tally }
import ./main { play }
import ./searches
import ./tunes { rewrite, seen_tune }

// Whole tones above C. With only three, most melodies match a short fragment somewhere.
type Tone = Int where 0 <= it <= 2
type Melody = [Tone; 8]

// Two notes make a bar.
fn typed(melody: [Tone]) -> Text {
  var text = ""
  for i, tone in melody {
    text.add("{Char("CDE"[tone])}{if i % 2 == 1 { "|" } else { " " }}")
  }

  text
}

data PlainTune { id: Text, melody: Melody, is_removed: Bool = false }
data Listing { id: Text, is_exact: Bool, bars: List<Int>, notes: List<Int>, odd_notes: List<Int> }

// Tries the fragment at every place and in every key.
fn listing(tune: PlainTune, scrap: [Tone], slips: Int) -> Listing? {
  var notes = List<Int>(), odd_notes = List<Int>()
  for first in 0..=tune.melody.size - scrap.size {
    passage = List.filled_by(scrap.size, i => first + i)
    for up in -2..=2 {
      wrong = passage.filter(at => tune.melody[at] != scrap[at - first] + up)
      if wrong.size == slips {
        notes += passage
        odd_notes += wrong
      }
    }
  }

  if notes.is_empty() { return none }
  places = List.filled_by(tune.melody.size, i => Int(i))
  Listing {
    id: tune.id,
    is_exact: slips == 0,
    bars: places.filter(bar => notes.any(at => at / 2 + 1 == bar)),
    notes: places.filter(at => notes.has(at)),
    odd_notes: places.filter(at => odd_notes.has(at)),
  }
}

fn expect_same_matches(seeker: TestClient, search_id: Str, book: [PlainTune], scrap: [Tone]) {
  listed = book.reversed().filter(tune => not tune.is_removed)
  exact = listed.filter_map(tune => listing(tune, scrap, slips: 0))
  variations = listed
    .filter(tune => listing(tune, scrap, slips: 0) is none)
    .filter_map(tune => listing(tune, scrap, slips: 1))
  tally = Tally { exact: exact.size, variations: variations.size }
  expect seeker.send(Server.board.list(:open)).cards[0].tally == tally

  var shown = List<Listing>()
  for page in 1..=seeker.send(Server.finder.matches_for_search(search_id)).page_count {
    results = seeker.send(Server.finder.matches_for_search(search_id, page))
    expect results.tally == tally and results.page == page
    shown += results.matches.map(found => Listing {
      id: found.tune.id,
      is_exact: found.finding.closeness is :exact,
      bars: found.finding.bars,
      notes: found.finding.marks.matched.sorted(),
      odd_notes: found.finding.marks.odd.sorted(),
    })
  }

  expect shown == exact + variations
}

type Change = post(Melody) | rewrite(Melody) | delete | remove_or_restore | restart

test "every page of a search agrees with a plain tunebook, as its tunes come and go" (
  scrap: [Tone; 4],
  melodies: [Melody; 14],
  changes: [(Change, u8); 8],
) with scenarios {
  set_time_limit(2m)
  play(() => {
    (ann, bo, curator) = (joined("ann"), joined("bo"), signed_in("admin"))
    search_id = bo.send(Server.searches.post(SearchDetails {
      headline: "A scrap",
      scrap: Fragment { notes: typed(scrap) },
    }))

    var book: List<PlainTune> = melodies.map(melody => posted(ann, melody))
    for (change, pick) in changes {
      at = Int(pick % 3)  // So that changes often meet on one tune.
      id = copy book[at].id
      match change {
        :post(melody) => book.push(posted(ann, melody))
        :rewrite(melody) => {
          rewrite(ann, id, typed(melody))
          book[at].melody = melody
        }
        :delete => {
          ann.send(Server.tunes.delete(seen_tune(ann, id)))
          book.remove(at)
        }
        :remove_or_restore => {
          seen = seen_tune(curator, id)
          curator.send(
            if book[at].is_removed {
              Server.curation.restore(seen)
            } else {
              Server.curation.remove(seen, "Faulty")
            }
          )
          book[at].is_removed = not book[at].is_removed
        }
        :restart => {
          kill()
          start([])
        }
      }

      expect_same_matches(bo, search_id, book, scrap)
    }
  })
}

fn posted(poster: TestClient, melody: Melody) -> PlainTune {
  id = poster.send(Server.tunes.post(TuneDetails { title: "A tune", notes: typed(melody) }))
  PlainTune { id, melody }
}
