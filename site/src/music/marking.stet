// Which notes a staff marks, and which it rings.
import ../../../share/places { Marks, PlayedPlace, WrittenPlace }
import ../../../share/score { Bar }

// Played marks are for bars as they're played, so a bar that's shown twice can differ each time.
pub type Marking = unmarked | written(Marks<WrittenPlace>) | played(Marks<PlayedPlace>)

pub fn Marking.is_matched(self, bar: Bar, id: Int) -> Bool {
  match self {
    :unmarked => false
    :written(marks) => marks.matched.has(WrittenPlace { id })
    :played(marks) => bar.turn is some(turn) and marks.matched.has(PlayedPlace { id, turn })
  }
}

pub fn Marking.is_odd(self, bar: Bar, id: Int) -> Bool {
  match self {
    :unmarked => false
    :written(marks) => marks.odd.has(WrittenPlace { id })
    :played(marks) => bar.turn is some(turn) and marks.odd.has(PlayedPlace { id, turn })
  }
}
