// The two ways to point at a note, which differ because a repeated bar is written only once.

// A symbol as it's written, which stands for every time through its bar.
pub data WrittenPlace { id: Int }

// A symbol on just one time through its bar. `turn` is that bar's position as it's played.
pub data PlayedPlace { id: Int, turn: Size }

// The notes that match a fragment, and those among them that differ from it.
pub data Marks<Place> { matched: List<Place> = [], odd: List<Place> = [] }
