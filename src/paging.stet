pub data Page<T> { items: List<T>, number: Size, count: Size }

const page_size = 10

// A number that's past the end gives the last page, since rows may have gone since it was chosen.
pub fn page_of<T: Copy + Owned>(all: [T], wanted: Int) -> Page<T> {
  count = max(1, all.size.ceil_div(page_size))
  number = wanted.clamp(1, count)
  Page { items: all[(number - 1) * page_size..min(number * page_size, all.size)], number, count }
}
