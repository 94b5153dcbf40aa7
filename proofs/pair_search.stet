// Why the search passes over no better pair.

part of pair_search

spec fn price_of(layout: Layout, cause: Int) -> Int {
  opaque

  claim result >= 0

  if 0 <= cause < layout.weights.size {
    layout.weights[cause] * (layout.weights.size + 1) + 1
  } else {
    0
  }
}

// What two walks cost as a pair.
spec fn overlap(layout: Layout, one: [Int], other: [Int]) -> Int {
  opaque
  range_list(0, layout.weights.size).sum(cause => if walks.both_meet(layout, one, other, cause) {
    price_of(layout, cause)
  } else {
    0
  })
}

spec fn are_walks(layout: Layout, paths: Paths) -> Bool {
  is_walk(layout, paths[0], []) and is_walk(layout, paths[1], [])
}

spec fn Search.is_sound(self, layout: Layout) -> Bool {
  are_walks(layout, @best) and @best_cost == overlap(layout, @best[0], @best[1])
}

spec fn shares_only(layout: Layout, one: [Int], other: [Int], shared: BitSet) -> Bool {
  every cause in 0..layout.weights.size {
    if walks.both_meet(layout, one, other, cause) { shared.has(cause) }
  }
}

proof fn sums_shared(layout: Layout, one: [Int], other: [Int], shared: [Size]) {
  require is_walk(layout, one, []) and shared.all_distinct(cause => cause)
  require every cause: Size {
    shared.has(cause) == walks.both_meet(layout, one, other, cause)
  }

  claim shared.sum(cause => price_of(layout, cause)) == overlap(layout, one, other)

  prices = range_list(0, layout.weights.size).map(cause => price_of(layout, cause))
  walks.sums_members(shared, prices)
  prove shared.sum(cause => price_of(layout, cause))
    == shared.sum(cause => prices.get(cause) else 0)
}

proof fn shares_no_more(layout: Layout, one: [Int], other: [Int], first: [Int], second: [Int]) {
  require every cause in 0..layout.weights.size {
    if walks.both_meet(layout, one, other, cause) { walks.both_meet(layout, first, second, cause) }
  }

  claim overlap(layout, one, other) <= overlap(layout, first, second)
}

proof fn overlaps_are_fair(layout: Layout) {
  claim every one: Walk {
    every other: Walk {
      0 <= overlap(layout, one.arcs, other.arcs) <= overlap(layout, other.arcs, one.arcs)
    }
  }
}

// A unit of weight costs more than all the causes put together, so the price orders pairs by
// weight.

proof fn splits_overlap(layout: Layout, one: [Int], other: [Int]) {
  (weight, count) =
    (walks.shared_weight(layout, one, other), walks.shared_count(layout, one, other))
  claim overlap(layout, one, other) == (layout.weights.size + 1) * weight + count
  claim 0 <= count <= layout.weights.size

  scale = layout.weights.size + 1
  causes = range_list(0, layout.weights.size)
  prove every n in 0..causes.size + 1 {
    causes[..n].sum(cause => if walks.both_meet(layout, one, other, cause) {
      price_of(layout, cause)
    } else {
      0
    })
      == scale * causes[..n].sum(cause => if walks.both_meet(layout, one, other, cause) {
        Int(layout.weights[cause])
      } else {
        0
      }) + causes[..n].count(cause => walks.both_meet(layout, one, other, cause))
  }
}

proof fn cheapest_shares_least(layout: Layout, main: [Int], backup: [Int]) {
  require every one: Walk {
    every other: Walk {
      if is_walk(layout, one.arcs, []) and is_walk(layout, other.arcs, []) {
        overlap(layout, main, backup) <= overlap(layout, one.arcs, other.arcs)
      }
    }
  }

  claim walks.shares_least(layout, main, backup)

  splits_overlap(layout, main, backup)
  best = walks.rank_of(layout, main, backup)
  prove every one: Walk {
    every other: Walk {
      if is_walk(layout, one.arcs, []) and is_walk(layout, other.arcs, []) {
        best <= walks.rank_of(layout, one.arcs, other.arcs)
      }
    }
  } by {
    splits_overlap(layout, one.arcs, other.arcs)
  }
}

// Each pair of walks that beats the best so far is under some branch that's waiting, one way round
// or the other.

spec fn obeys(layout: Layout, decision: Decision, one: Walk, other: Walk) -> Bool {
  match decision {
    :pay(cause) => walks.both_meet(layout, one.arcs, other.arcs, cause)
    :avoid(side, cause) => if side == 0 {
      not meets(layout, one.arcs, cause)
    } else {
      not meets(layout, other.arcs, cause)
    }
  }
}

spec fn fits(layout: Layout, decisions: [Decision], one: Walk, other: Walk) -> Bool {
  is_walk(layout, one.arcs, [])
    and is_walk(layout, other.arcs, [])
    and every decision in decisions { obeys(layout, decision, one, other) }
}

spec fn is_under(
  layout: Layout,
  tree: Branches<Decision>,
  branch: Branch,
  one: Walk,
  other: Walk,
) -> Bool {
  fits(layout, tree.trail(branch), one, other)
    and branch.bound <= overlap(layout, one.arcs, other.arcs)
}

spec fn is_waiting(layout: Layout, tree: Branches<Decision>, one: Walk, other: Walk) -> Bool {
  any branch in tree.waiting() {
    is_under(layout, tree, branch, one, other) or is_under(layout, tree, branch, other, one)
  }
}

spec fn Search.covers(self, layout: Layout, one: Walk, other: Walk) -> Bool {
  overlap(layout, one.arcs, other.arcs) >= @best_cost or is_waiting(layout, @branches, one, other)
}

spec fn Search.covers_all(self, layout: Layout) -> Bool {
  every one: Walk {
    every other: Walk {
      if is_walk(layout, one.arcs, []) and is_walk(layout, other.arcs, []) {
        @covers(layout, one, other)
      }
    }
  }
}

proof fn still_waits(layout: Layout, before: Branches<Decision>, after: Branches<Decision>) {
  require after.extends(before)
  claim every one: Walk {
    every other: Walk {
      if is_waiting(layout, before, one, other) { is_waiting(layout, after, one, other) }
    }
  }
}

// One branch has been taken out and explored.
proof fn stays_covered(
  layout: Layout,
  before: Search,
  rest: Branches<Decision>,
  branch: Branch,
  after: Search,
) {
  require before.covers_all(layout) and rest.keeps_trails(before.branches)
  require every each in before.branches.waiting() { each == branch or rest.waiting().has(each) }
  require after.best_cost <= before.best_cost and after.branches.extends(rest)
  require every one: Walk {
    every other: Walk {
      if is_under(layout, rest, branch, one, other) { after.covers(layout, one, other) }
    }
  }

  claim after.covers_all(layout)

  still_waits(layout, rest, after.branches)
  prove every each in before.branches.waiting() { rest.trail(each) == before.branches.trail(each) }
  prove every one: Walk {
    every other: Walk {
      if is_waiting(layout, before.branches, one, other) { after.covers(layout, one, other) }
    }
  } by {
    shares_no_more(layout, other.arcs, one.arcs, one.arcs, other.arcs)
    prove is_waiting(layout, rest, one, other)
      or is_under(layout, rest, branch, one, other)
      or is_under(layout, rest, branch, other, one)
  }
}

// A branch's terms say the same as its decisions.

spec fn Terms.has(self, decision: Decision) -> Bool {
  match decision {
    :pay(cause) => @paid.has(cause)
    :avoid(side, cause) => @avoided[side].has(cause)
  }
}

spec fn cost_of_paid(layout: Layout, paid: BitSet) -> Int {
  opaque
  range_list(0, layout.weights.size)
    .sum(cause => if paid.has(cause) { price_of(layout, cause) } else { 0 })
}

spec fn Terms.sums_up(self, layout: Layout, decisions: [Decision]) -> Bool {
  @cost == cost_of_paid(layout, @paid)
    and every decision: Decision { @has(decision) == decisions.has(decision) }
}

spec fn Terms.is_of(self, layout: Layout, tree: Branches<Decision>) -> Bool {
  tree.has(@branch) and @sums_up(layout, tree.trail(@branch))
}

spec fn Terms.fits(self, layout: Layout, one: Walk, other: Walk) -> Bool {
  is_walk(layout, one.arcs, @avoided[0])
    and is_walk(layout, other.arcs, @avoided[1])
    and every cause: Size {
      if @paid.has(cause) { walks.both_meet(layout, one.arcs, other.arcs, cause) }
    }
}

spec fn Terms.holds(self, layout: Layout, one: Walk, other: Walk) -> Bool {
  @fits(layout, one, other) and @branch.bound <= overlap(layout, one.arcs, other.arcs)
}

// No more is paid for, and it still holds each pair that costs less than the limit.
spec fn Terms.keeps_better(self, earlier: Terms, layout: Layout, limit: Int) -> Bool {
  (every cause: Size { @paid.has(cause) == earlier.paid.has(cause) }) and every one: Walk {
    every other: Walk {
      if earlier.holds(layout, one, other) and overlap(layout, one.arcs, other.arcs) < limit {
        @holds(layout, one, other)
      }
    }
  }
}

spec fn Terms.needs(self, layout: Layout, side: Side, causes: BitSet) -> Bool {
  every cause: Size {
    every walk: Walk {
      if causes.has(cause) and is_walk(layout, walk.arcs, @avoided[side]) {
        meets(layout, walk.arcs, cause)
      }
    }
  }
}

spec fn Terms.needs_all(self, layout: Layout, needed: [BitSet; 2]) -> Bool {
  @needs(layout, 0, needed[0]) and @needs(layout, 1, needed[1])
}

proof fn fits_its_trail(terms: Terms, layout: Layout, tree: Branches<Decision>) {
  require terms.is_of(layout, tree)

  decisions = tree.trail(terms.branch)
  claim every one: Walk {
    every other: Walk {
      terms.fits(layout, one, other) == fits(layout, decisions, one, other)
    }
  }

  prove every cause in terms.avoided[0] { decisions.has(:avoid(0, cause)) }
  prove every cause in terms.avoided[1] { decisions.has(:avoid(1, cause)) }
  prove every cause: Size {
    if terms.paid.has(cause) { decisions.has(:pay(cause)) }
  }

  prove every decision in decisions { terms.has(decision) }
}

proof fn pays_for(layout: Layout, before: BitSet, after: BitSet, cause: Size) {
  require every each: Size { after.has(each) == (each == cause or before.has(each)) }
  claim cost_of_paid(layout, after)
    == cost_of_paid(layout, before) + if before.has(cause) { 0 } else { price_of(layout, cause) }

  if cause < layout.weights.size {
    sum_differs_at(
      range_list(0, layout.weights.size),
      cause,
      each => if before.has(each) { price_of(layout, each) } else { 0 },
      each => if after.has(each) { price_of(layout, each) } else { 0 },
    )
  }
}

proof fn costs_what_is_paid(terms: Terms, layout: Layout) {
  require terms.cost == cost_of_paid(layout, terms.paid)
  claim every one: Walk {
    every other: Walk {
      if terms.fits(layout, one, other) { terms.cost <= overlap(layout, one.arcs, other.arcs) }
    }
  }
}

proof fn costs_one_more(terms: Terms, layout: Layout, cause: Size) {
  require terms.cost == cost_of_paid(layout, terms.paid)
    and cause < layout.weights.size
    and not terms.paid.has(cause)
  claim every one: Walk {
    every other: Walk {
      if terms.fits(layout, one, other) and walks.both_meet(layout, one.arcs, other.arcs, cause) {
        terms.cost + price_of(layout, cause) <= overlap(layout, one.arcs, other.arcs)
      }
    }
  } by {
    causes = range_list(0, layout.weights.size)
    sum_differs_at(
      causes,
      cause,
      each => if terms.paid.has(each) { price_of(layout, each) } else { 0 },
      each => if terms.paid.has(each) or each == cause { price_of(layout, each) } else { 0 },
    )
  }
}
