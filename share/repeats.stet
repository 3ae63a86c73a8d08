// The order in which a score's bars are played. A remembered scrap can run from the end of a part
// back into its start, or into a second ending, and those bars aren't neighbors on paper.
import ./score { Bar, Score }

pub fn unfold(written: Score) -> List<Bar> {
  var played = List<Bar>(), part = List<Bar>()
  for bar in written.bars {
    if bar.opens_repeat { part.clear() }
    played.push(bar)
    part.push(bar)
    if bar.closed_by is :repeat {
      first_ending = part.find_where(it => it.ending is not none) else part.size
      played.extend(part[..first_ending])
      part.clear()
    } else if bar.closed_by is :double and not part[0].opens_repeat {
      part.clear()
    }
  }

  played
}
