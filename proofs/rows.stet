// Why the counting sort in Rows.new puts each item in its row.

part of rows

spec fn count_in(pairs: [(Size, Size)], row: Int) -> Int { pairs.count(pair => pair.0 == row) }
spec fn start_of(pairs: [(Size, Size)], row: Int) -> Int { pairs.count(pair => pair.0 < row) }

// The pairs from `left` on are in place, at the ends of their rows.
spec fn is_filled_from(pairs: [(Size, Size)], left: Int, starts: [Int], items: [Int]) -> Bool {
  0 <= left <= pairs.size
    and every row in 0..starts.size { is_row_filled(pairs, left, row, starts[row], items) }
}

spec fn is_row_filled(
  pairs: [(Size, Size)],
  left: Int,
  row: Int,
  start: Int,
  items: [Int],
) -> Bool {
  end = start_of(pairs, row + 1)
  0 <= left <= pairs.size
    and start == start_of(pairs, row) + count_in(pairs[..left], row)
    and 0 <= start <= end <= items.size
    and items[start..end] == items_for(pairs[left..], row)
}

proof fn fills_one_more(pairs: [(Size, Size)], at: Int, starts: [Int], items: [Int]) {
  require 0 <= at < pairs.size and pairs[at].0 < starts.size
  require is_filled_from(pairs, at + 1, starts, items)

  (row, item) = (pairs[at].0, pairs[at].1)
  slot = starts[row] - 1
  claim 0 <= slot < items.size
  claim is_filled_from(pairs, at, starts.with_item_at(row, slot), items.with_item_at(slot, item))

  prove start_of(pairs, row) <= slot < start_of(pairs, row + 1)
  prove every each in 0..starts.size {
    is_row_filled(
      pairs,
      at,
      each,
      if each == row { slot } else { starts[each] },
      items.with_item_at(slot, item),
    )
  }
}
