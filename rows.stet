// Many short lists of numbers, kept side by side in one block of memory.

pub type Rows { starts: List<Size>, items: List<Size> }

// Builds the rows from (row, item) pairs. Each row keeps its items in the order given.
pub fn Rows.new(row_count: Size, pairs: [(Size, Size)]) -> Rows {
  var starts = List<Size>.filled(row_count + 1, 0)
  for (row, _) in pairs { starts[row] += 1 }
  for row in 0..row_count { starts[row + 1] += starts[row] }

  // Each entry is now its row's end, and moves back to the start as the row is filled.
  var items = List<Size>.filled(pairs.size, 0)
  for (row, item) in reverse pairs {
    starts[row] -= 1
    items[starts[row]] = item
  }

  Rows { starts, items }
}

pub fn Rows.row(self, row: Size) -> [Size] { @items[@starts[row]..@starts[row + 1]] }

test "each item goes in its row, in order" {
  rows = Rows(4, [(2, 7), (0, 5), (2, 6)])
  expect rows.row(0) == [5] and rows.row(2) == [7, 6]
  expect rows.row(1).is_empty() and rows.row(3).is_empty()
}
