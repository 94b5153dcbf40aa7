// Why the search passes over no better pair.

part of pair_search

spec fn price_of(layout: Layout, cause: Int) -> Int {
  opaque

  claim result >= 0

  if 0 <= cause < layout.weights.size {
    layout.weights[cause] * (layout.weights.size + 1) + 1
  } else {
    0
  }
}

// What two walks cost as a pair.
spec fn overlap(layout: Layout, one: [Int], other: [Int]) -> Int {
  opaque
  range_list(0, layout.weights.size).sum(cause => if walks.both_meet(layout, one, other, cause) {
    price_of(layout, cause)
  } else {
    0
  })
}

spec fn are_walks(layout: Layout, paths: Paths) -> Bool {
  is_walk(layout, paths[0], []) and is_walk(layout, paths[1], [])
}

spec fn Search.is_sound(self, layout: Layout) -> Bool {
  are_walks(layout, @best) and @best_cost == overlap(layout, @best[0], @best[1])
}

spec fn shares_only(layout: Layout, one: [Int], other: [Int], shared: BitSet) -> Bool {
  every cause in 0..layout.weights.size {
    if walks.both_meet(layout, one, other, cause) { shared.has(cause) }
  }
}

proof fn sums_shared(layout: Layout, one: [Int], other: [Int], shared: [Size]) {
  require is_walk(layout, one, []) and shared.all_distinct(cause => cause)
  require every cause: Size {
    shared.has(cause) == walks.both_meet(layout, one, other, cause)
  }

  claim shared.sum(cause => price_of(layout, cause)) == overlap(layout, one, other)

  prices = range_list(0, layout.weights.size).map(cause => price_of(layout, cause))
  walks.sums_members(shared, prices)
  prove shared.sum(cause => price_of(layout, cause))
    == shared.sum(cause => prices.get(cause) else 0)
}

proof fn shares_no_more(layout: Layout, one: [Int], other: [Int], first: [Int], second: [Int]) {
  require every cause in 0..layout.weights.size {
    if walks.both_meet(layout, one, other, cause) { walks.both_meet(layout, first, second, cause) }
  }

  claim overlap(layout, one, other) <= overlap(layout, first, second)
}
