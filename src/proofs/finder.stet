// Lemmas for the claims in finder.stet.
part of finder

proof fn positions_pick_out_tunes(
  book: [(Text, Tune)],
  found: [Closeness?],
  wanted: [Pitch],
  closeness: Closeness,
  end: Int,
) {
  require found == book.map(((_, tune)) => matching.closeness(tune.pitches, wanted))
  require 0 <= end <= book.size

  spec positions = matching.positions_of(found, closeness, end)
  spec picked = tunes_with(book[..end], wanted, closeness)
  claim positions.size == picked.size
  claim every i in 0..picked.size { book.get(positions[i]) == picked[i] }

  if end > 0 {
    positions_pick_out_tunes(book, found, wanted, closeness, end - 1)
  }
}

proof fn loose_matches_add_up(book: [(Text, Tune)], found: [Closeness?], wanted: [Pitch]) {
  require found == book.map(((_, tune)) => matching.closeness(tune.pitches, wanted))
  claim found.count(it => it is some(:loose(_))) == loose_matches(book, wanted).size

  if book.size > 0 {
    loose_matches_add_up(book[..book.size - 1], found[..book.size - 1], wanted)
  }
}

proof fn comes_at_most_once(rows: [(Text, Tune)], id: Text) {
  require every later in 0..rows.size {
    every earlier in 0..later { rows[earlier].0 != rows[later].0 }
  }

  claim rows.count(row => row.0 == id) <= 1

  if rows.size > 0 { comes_at_most_once(rows[..rows.size - 1], id) }
}

proof fn is_in_one_group_at_most(book: [(Text, Tune)], wanted: [Pitch], id: Text) {
  claim tunes_with(book, wanted, :exact).count(row => row.0 == id)
      + tunes_with(book, wanted, :variation).count(row => row.0 == id)
      + loose_matches(book, wanted).count(row => row.0 == id)
    <= book.count(row => row.0 == id)

  if book.size > 0 { is_in_one_group_at_most(book[..book.size - 1], wanted, id) }
}
