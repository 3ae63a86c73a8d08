// Compares the running server with a plain model of the tunebook, which shares none of its code.
import server/scenarios { TestClient, kill, start }
import ../share/fragment { Fragment }
import ../share/score { Pitch }
import ../share/search_details { SearchDetails }
import ./account { joined, signed_in }
import ./board
import ./curation
import ./finder { Tally }
import ./helpers/members { post_tune, rewrite, seen_tune }
import ./main { play }
import ./matching { Closeness }
import ./plain_slips
import ./searches
import ./tunes

// Whole tones above C. With only three, most melodies match a short fragment somewhere.
type Tone = Int where 0 <= it <= 2
type Melody = [Tone; 8]

// Two notes make a bar.
fn typed(melody: [Tone]) -> Text {
  var text = ""
  for i, tone in melody {
    text.add("{Char("CDE"[tone])}{if i % 2 == 1 { "|" } else { " " }}")
  }

  text
}

data PlainTune { id: Text, melody: List<Tone>, is_removed: Bool = false }

data Listing {
  id: Text,
  closeness: Closeness,
  bars: List<Int>,
  notes: List<Int>,
  odd_notes: List<Int>,
}

// Tries the fragment at every place and in every key.
fn listing(tune: PlainTune, scrap: [Tone], odd_count: Int) -> Listing? {
  var notes = List<Int>(), odd_notes = List<Int>()
  for first in 0..=tune.melody.size - scrap.size {
    passage = List.filled_by(scrap.size, i => first + i)
    for up in -2..=2 {
      wrong = passage.filter(at => tune.melody[at] != scrap[at - first] + up)
      if wrong.size == odd_count {
        notes += passage
        odd_notes += wrong
      }
    }
  }

  if notes.is_empty() { return none }
  places = List.filled_by(tune.melody.size, i => Int(i))
  Listing {
    id: tune.id,
    closeness: if odd_count == 0 { :exact } else { :variation },
    bars: places.filter(bar => notes.any(at => at / 2 + 1 == bar)),
    notes: places.filter(at => notes.has(at)),
    odd_notes: places.filter(at => odd_notes.has(at)),
  }
}

fn pitches(melody: [Tone]) -> List<Pitch> { melody.map(tone => Pitch(2 * tone)) }

// Its slips may be told in several ways, so findings.tests checks its odd notes.
fn loose_listing(tune: PlainTune, scrap: [Tone]) -> (Int, Listing)? {
  best = try plain_slips.loose_stretch(pitches(tune.melody), pitches(scrap))
  notes = plain_slips.runs_of(pitches(tune.melody))[best.start..best.end].flat_map(run => run.notes)
  bars = Set.of(notes.map(at => at / 2 + 1)).keys()
  (best.slips, Listing { id: tune.id, closeness: :loose(best.slips), bars, notes, odd_notes: [] })
}

fn expect_same_matches(seeker: TestClient, search_id: Str, book: [PlainTune], scrap: [Tone]) {
  listed = book.reversed().filter(tune => not tune.is_removed)
  exact = listed.filter_map(tune => listing(tune, scrap, odd_count: 0))
  variations = listed
    .filter(tune => listing(tune, scrap, odd_count: 0) is none)
    .filter_map(tune => listing(tune, scrap, odd_count: 1))
  loose = listed
    .filter(
      tune => listing(tune, scrap, odd_count: 0) is none
        and listing(tune, scrap, odd_count: 1) is none
    )
    .filter_map(tune => loose_listing(tune, scrap))
    .sorted_by(((slips, _)) => slips)
    .map(((_, it)) => it)
  tally = Tally { exact: exact.size, variations: variations.size, loose: loose.size }
  expect seeker.send(Server.board.list(:open)).cards[0].tally == tally

  var shown = List<Listing>()
  for page in 1..=seeker.send(Server.finder.matches_for_search(search_id)).page_count {
    results = seeker.send(Server.finder.matches_for_search(search_id, page))
    expect results.tally == tally and results.page == page
    shown += results.matches.map(found => Listing {
      id: found.tune.id,
      closeness: found.finding.closeness,
      bars: found.finding.bars,
      notes: found.finding.marks.matched.map(it => it.id).sorted(),
      odd_notes: if found.finding.closeness is :loose(_) {
        []
      } else {
        found.finding.marks.odd.map(it => it.id).sorted()
      },
    })
  }

  expect shown == exact + variations + loose
}

type Change = post(Melody) | rewrite(Melody) | delete | remove_or_restore | restart

test "every page of a search agrees with a plain tunebook, as its tunes come and go" (
  scrap: [Tone; 4],
  melodies: [Melody; 14],
  changes: [(Change, u8); 8],
) with scenarios {
  set_time_limit(2m)
  play(() => {
    (ann, bo, curator) = (joined("ann"), joined("bo"), signed_in("admin"))
    search_id = bo.send(Server.searches.post(SearchDetails {
      headline: "A scrap",
      scrap: Fragment { notes: typed(scrap) },
    }))

    var book: List<PlainTune> = melodies.map(melody => posted(ann, melody))
    for (change, pick) in changes {
      at = Int(pick % 3)  // So that changes often meet on one tune.
      id = copy book[at].id
      match change {
        :post(melody) => book.push(posted(ann, melody))
        :rewrite(melody) => {
          rewrite(ann, id, typed(melody))
          book[at].melody = melody
        }
        :delete => {
          ann.send(Server.tunes.delete(seen_tune(ann, id)))
          book.remove(at)
        }
        :remove_or_restore => {
          seen = seen_tune(curator, id)
          curator.send(
            if book[at].is_removed {
              Server.curation.restore(seen)
            } else {
              Server.curation.remove(seen, "Faulty")
            }
          )
          book[at].is_removed = not book[at].is_removed
        }
        :restart => {
          kill()
          start([])
        }
      }

      expect_same_matches(bo, search_id, book, scrap)
    }
  })
}

// These steps seldom stay on a note, so that outlines are long.
fn wandering(steps: [u8]) -> List<Tone> {
  var tone = 0, melody = List<Tone>()
  for step in steps {
    tone = (tone + [1, 2, 1, 2, 0][Int(step) % 5]) % 3
    melody.push(tone)
  }

  melody
}

test "so does every page of a longer scrap, in a tunebook of settings that stray from it" (
  steps: [u8; 24],
  size: u8,
  settings: [[u8; 4]; 14],
) with scenarios {
  set_time_limit(2m)
  scrap = wandering(steps[..8 + Int(size) % 17])
  play(() => {
    ann = joined("ann")
    search_id = ann.send(Server.searches.post(SearchDetails {
      headline: "A scrap",
      scrap: Fragment { notes: typed(scrap) },
    }))

    var book = List<PlainTune>()
    for number, places in settings {
      var melody = wandering(steps)
      for place in places[..number % 5] {
        at = (Int(place) + number) % melody.size
        match place % 3 {
          0 => melody[at] = (melody[at] + 1) % 3
          1 => melody.insert(at, (melody[at] + 1) % 3)
          else => _ = melody.remove(at)
        }
      }

      book.push(posted(ann, melody))
    }

    expect_same_matches(ann, search_id, book, scrap)
  })
}

fn posted(poster: TestClient, melody: [Tone]) -> PlainTune {
  PlainTune { id: post_tune(poster, typed(melody)), melody }
}
