// What a match shows of a tune: its first passage as it's played, and every passage on the tune as
// it's written.
import ../share/fragment { Fragment }
import ../share/melodies
import ../share/places { Marks, PlayedPlace, WrittenPlace }
import ../share/tune_details { TuneDetails }
import ./matching { Closeness }
import ./passages { Passage, covers_runs, distinct, loose_passage, passages_in }

// `bars` and `marks` cover every passage that's as close as the first. A loose match has only one.
pub data Finding {
  closeness: Closeness,
  first: Passage,
  bars: List<Int>,
  marks: Marks<WrittenPlace>,
}

spec fn gathers(found: Finding, passages: [Passage]) -> Bool {
  passages.first() == found.first
    and (every number: Int {
      found.bars.has(number) == passages.any(it => it.bars.has(number))
    })
    and every place: WrittenPlace {
      found.marks.matched.has(place) == passages.any(it => is_written_at(it.marks.matched, place))
        and found.marks.odd.has(place) == passages.any(it => is_written_at(it.marks.odd, place))
    }
}

spec fn is_written_at(played: [PlayedPlace], written: WrittenPlace) -> Bool {
  played.any(it => it.id == written.id)
}

pub fn find(tune: TuneDetails, scrap: Fragment) -> Finding? {
  // Those need notes that can be read.
  claim never panics except [TuneDetails.score, Fragment.score]
  claim result?.closeness == matching.closeness(tune.pitches(), scrap.pitches())
  claim if result is some(found) and found.closeness is not :loose(_) {
    gathers(found, passages_in(tune.played(), scrap.pitches(), found.closeness))
  }

  claim if result is some(found) and found.closeness is :loose(_) {
    gathers(found, [found.first]) and covers_runs(found.first, tune.played(), scrap.pitches())
  }

  (played, wanted) = (tune.played(), scrap.pitches())
  closeness = try matching.closeness(melodies.pitches_of(played), wanted)
  if closeness is :loose(_) {
    return gather(closeness, [loose_passage(played, scrap.played())])
  }

  gather(closeness, passages_in(played, wanted, closeness))
}

// The whole tune is shown with each bar once, so it marks a note if any time through does.
fn gather(closeness: Closeness, passages: [Passage]) -> Finding {
  claim result.closeness == closeness and gathers(result, passages)

  Finding {
    closeness,
    first: passages[0],
    bars: distinct(passages.flat_map(passage => passage.bars)).sorted(),
    marks: Marks {
      matched: distinct(passages.flat_map(passage => as_written(passage.marks.matched))),
      odd: distinct(passages.flat_map(passage => as_written(passage.marks.odd))),
    },
  }
}

fn as_written(played: [PlayedPlace]) -> List<WrittenPlace> {
  claim every place: WrittenPlace { result.has(place) == is_written_at(played, place) }

  played.map(it => WrittenPlace { id: it.id })
}
