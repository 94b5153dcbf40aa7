// The facts about walks that the searches' proofs use.

part of walks

pub proof fn can_follow(layout: Layout, arcs: [Int], from: Int, to: Int, failed: [Int]) {
  require leads(layout, arcs, from, to) and avoids(layout, arcs, failed)
  claim can_go(layout, from, to, failed)
}

pub proof fn shows_a_way(layout: Layout, failed: [Int]) {
  claim every walk: Walk {
    if is_walk(layout, walk.arcs, failed) { is_joined(layout, failed) }
  }
}

pub proof fn can_go_on(layout: Layout, from: Int, middle: Int, to: Int, failed: [Int]) {
  require can_go(layout, from, middle, failed) and can_go(layout, middle, to, failed)
  claim can_go(layout, from, to, failed)

  prove every first: Walk {
    every second: Walk {
      if leads(layout, first.arcs, from, middle)
          and avoids(layout, first.arcs, failed)
          and leads(layout, second.arcs, middle, to)
          and avoids(layout, second.arcs, failed) {
        can_go(layout, from, to, failed)
      }
    }
  } by {
    can_follow(layout, first.arcs + second.arcs, from, to, failed)
  }
}

pub proof fn can_still_go(layout: Layout, from: Int, to: Int, failed: [Int], fewer: [Int]) {
  require can_go(layout, from, to, failed) and every cause in fewer { failed.has(cause) }
  claim can_go(layout, from, to, fewer)
}

pub proof fn meets_cut(layout: Layout, arcs: [Int], failed: [Int], cause: Int) {
  require is_walk(layout, arcs, failed) and is_cut(layout, failed, cause)
  claim meets(layout, arcs, cause)
}

pub proof fn meets_every_cut(layout: Layout, failed: [Int]) {
  claim every cause: Size {
    every walk: Walk {
      if is_cut(layout, failed, cause) and is_walk(layout, walk.arcs, failed) {
        meets(layout, walk.arcs, cause)
      }
    }
  }
}

pub proof fn takes_an_exit(layout: Layout, region: [Bool], arcs: [Int]) {
  require leads(layout, arcs, layout.start, layout.goal)
  require is_in(region, layout.start) and not is_in(region, layout.goal)
  claim any arc in arcs { is_exit(layout, region, arc) }

  if every arc in arcs { not is_exit(layout, region, arc) } {
    prove every i in 0..arcs.size + 1 { is_in(region, node_after(layout, arcs, layout.start, i)) }
  }
}

pub proof fn has_no_way_out(layout: Layout, region: [Bool], failed: [Int]) {
  require is_in(region, layout.start) and not is_in(region, layout.goal)
  require every arc: Size {
    not (is_exit(layout, region, arc) and is_open(layout, arc, failed))
  }

  claim not is_joined(layout, failed)

  prove every walk: Walk { not is_walk(layout, walk.arcs, failed) } by {
    takes_an_exit(layout, region, walk.arcs)
  }
}

pub proof fn traces_a_path(
  layout: Layout,
  arcs: [Int],
  region: [Bool],
  reached_by: [Int],
  failed: [Int],
) {
  require is_traced(layout, arcs, reached_by)
  require is_grown(layout, region, reached_by, failed) and is_in(region, layout.goal)
  claim is_walk(layout, arcs, failed) and is_simple(layout, arcs)

  prove every back in 0..arcs.size + 1 {
    is_in(region, node_before(layout, arcs, arcs.size - back))
  }

  prove every j in 0..arcs.size + 1 {
    every i in 0..j { node_before(layout, arcs, i) != node_before(layout, arcs, j) }
  }
}

pub proof fn costs_something(layout: Layout, costs: [Int], arcs: [Int]) {
  require are_costs(layout, costs)
  claim cost_of(layout, costs, arcs) >= 0
}

// If no cost goes up, a walk saves at least what's taken off one of its causes.
pub proof fn saves(layout: Layout, before: [Int], after: [Int], arcs: [Int], cause: Int) {
  require after.size == before.size and every i, cost in after { cost <= before[i] }
  require 0 <= cause < before.size and meets(layout, arcs, cause)
  claim cost_of(layout, after, arcs) + before[cause] - after[cause] <= cost_of(layout, before, arcs)

  changes_one_cost(layout, before, arcs, cause, after[cause])
}

pub proof fn changes_one_cost(layout: Layout, costs: [Int], arcs: [Int], cause: Int, cost: Int) {
  require 0 <= cause < costs.size
  claim cost_of(layout, costs.with_item_at(cause, cost), arcs)
    == cost_of(layout, costs, arcs)
      + if meets(layout, arcs, cause) { cost - costs[cause] } else { 0 }
}

// A sum over some causes is a sum over all of them, with 0 for the others.
pub proof fn sums_members(causes: [Int], costs: [Int]) {
  require causes.all_distinct(cause => cause) and every cause in causes { 0 <= cause < costs.size }
  decreases causes.size
  claim causes.sum(cause => costs.get(cause) else 0)
    == range_list(0, costs.size).sum(cause => if causes.has(cause) { costs[cause] } else { 0 })

  if causes.last() is some(last) {
    rest = causes[..causes.size - 1]
    sums_members(rest, costs)
    sum_differs_at(
      range_list(0, costs.size),
      last,
      cause => if causes.has(cause) { costs.get(cause) else 0 } else { 0 },
      cause => if rest.has(cause) { costs.get(cause) else 0 } else { 0 },
    )
  }
}

pub proof fn ranks_either_way(layout: Layout, one: [Int], other: [Int]) {
  claim rank_of(layout, one, other) == rank_of(layout, other, one)
}
