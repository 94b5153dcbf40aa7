// Many short lists of numbers, kept side by side in one block of memory.

part proofs/rows

pub type Rows { starts: List<Size>, items: List<Size> }

// Builds the rows from (row, item) pairs. Each row keeps its items in the order given.
pub fn Rows.new(row_count: Size, pairs: [(Size, Size)]) -> Rows {
  claim every row in 0..row_count { result.at(row) == items_for(pairs, row) }
  claim every row: Size {
    every item: Size {
      result.at(row).has(item) == (row < row_count and pairs.has((row, item)))
    }
  }

  var starts = List<Size>.filled(row_count + 1, 0)
  for (row, _) in pairs { starts[row] += 1 }

  for row in 0..row_count {
    invariant starts.size == row_count + 1
    invariant every each in 0..starts.size {
      starts[each] == if each <= row { start_of(pairs, each + 1) } else { count_in(pairs, each) }
    }

    starts[row + 1] += starts[row]
  }

  // Each entry is now its row's end, and moves back to the start as the row is filled.
  var items = List<Size>.filled(pairs.size, 0)
  for left, (row, item) in reverse pairs {
    invariant starts.size == row_count + 1 and items.size == pairs.size
    invariant is_filled_from(pairs, left, starts, items)

    proof if row <= row_count { fills_one_more(pairs, left, starts, items) }
    starts[row] -= 1
    items[starts[row]] = item
  }

  Rows { starts, items }
}

pub fn Rows.row(self, row: Size) -> [Size] {
  claim result == @at(row)

  @items[@starts[row]..@starts[row + 1]]
}

// The same row, for claims. One that isn't there is empty.
pub spec fn Rows.at(self, row: Int) -> [Int] {
  opaque

  claim every item in result { 0 <= item <= Size.largest() }

  is_there = 0 <= row < @starts.size - 1 and @starts[row] <= @starts[row + 1] <= @items.size
  if is_there { @items[@starts[row]..@starts[row + 1]] } else { [] }
}

pub spec fn items_for(pairs: [(Size, Size)], row: Int) -> [Size] {
  pairs.filter(pair => pair.0 == row).map(pair => pair.1)
}

test "each item goes in its row, in order" {
  rows = Rows(4, [(2, 7), (0, 5), (2, 6)])
  expect rows.row(0) == [5] and rows.row(2) == [7, 6]
  expect rows.row(1).is_empty() and rows.row(3).is_empty()
}
