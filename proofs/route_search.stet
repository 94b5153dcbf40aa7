// Why the search passes over no better route. Each walk that beats the best so far is under some
// branch that's waiting.

part of route_search

spec fn Search.is_sound(self, layout: Layout) -> Bool {
  is_walk(layout, @best, []) and @best_cost == cost_of(layout, layout.weights, @best)
}

spec fn fits(layout: Layout, decisions: [Decision], arcs: [Int]) -> Bool {
  every decision in decisions {
    match decision {
      :pay(group) => walks.meets(layout, arcs, group)
      :avoid(group) => not walks.meets(layout, arcs, group)
    }
  }
}

spec fn is_under(layout: Layout, tree: Branches<Decision>, branch: Branch, arcs: [Int]) -> Bool {
  fits(layout, tree.trail(branch), arcs) and branch.bound <= cost_of(layout, layout.weights, arcs)
}

spec fn Search.covers(self, layout: Layout, arcs: [Int]) -> Bool {
  cost_of(layout, layout.weights, arcs) >= @best_cost
    or any branch in @branches.waiting() { is_under(layout, @branches, branch, arcs) }
}

spec fn Search.covers_all(self, layout: Layout) -> Bool {
  every walk: Walk {
    if is_walk(layout, walk.arcs, []) { @covers(layout, walk.arcs) }
  }
}

spec fn keeps_to(layout: Layout, costs: [Int], avoided: [Int], paid: Int, arcs: [Int]) -> Bool {
  walks.avoids(layout, arcs, avoided)
    and paid + cost_of(layout, costs, arcs) == cost_of(layout, layout.weights, arcs)
}

proof fn pays_for(layout: Layout, costs: [Int], group: Int) {
  require 0 <= group < costs.size
  claim every walk: Walk {
    if walks.meets(layout, walk.arcs, group) {
      cost_of(layout, costs.with_item_at(group, 0), walk.arcs) + costs[group]
        == cost_of(layout, costs, walk.arcs)
    }
  } by {
    walks.changes_one_cost(layout, costs, walk.arcs, group, 0)
  }
}
