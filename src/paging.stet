pub data Page<T> { items: List<T>, number: Size, count: Size }

const page_size = 10

// There are just enough pages for `total` items, or one if there are none.
pub spec fn is_numbered(number: Int, count: Int, total: Int, wanted: Int) -> Bool {
  (count - 1) * 10 < max(total, 1) <= count * 10 and number == max(1, min(wanted, count))
}

pub spec fn items_on<T: Exact>(all: [T], number: Int) -> [T] {
  start = min(max(number - 1, 0) * 10, all.size)
  all[start..min(start + 10, all.size)]
}

pub proof fn every_item_is_on_a_page(all: [Int], at: Size, number: Size, count: Size) {
  require at < all.size and is_numbered(number, count, all.size, wanted: at / 10 + 1)
  claim items_on(all, number).get(at % 10) == all[at]
}

// A number that's past the end gives the last page, since rows may have gone since it was chosen.
pub fn page_of<T: Copy + Owned>(all: [T], wanted: Int) -> Page<T> {
  claim is_numbered(result.number, result.count, all.size, wanted)
  claim result.items == items_on(all, result.number)

  count = max(1, all.size.ceil_div(page_size))
  number = wanted.clamp(1, count)
  Page { items: all[(number - 1) * page_size..min(number * page_size, all.size)], number, count }
}
