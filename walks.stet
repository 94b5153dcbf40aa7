// What the searches' claims are about: the ways through a layout. Nothing here is built.
//
// A walk is like a path, but it may come back to a node. So what's true of every walk is true of
// every path.

import ./layouts { Layout }

pub spec data Walk { arcs: List<Int> }

// Where a walk is after this many of its arcs.
pub spec fn node_after(layout: Layout, arcs: [Int], from: Int, count: Int) -> Int {
  if 0 < count <= arcs.size { layout.head_of(arcs[count - 1]) } else { from }
}

pub spec fn leads(layout: Layout, arcs: [Int], from: Int, to: Int) -> Bool {
  node_after(layout, arcs, from, arcs.size) == to and every i, arc in arcs {
    layout.is_arc(arc) and layout.tail_of(arc) == node_after(layout, arcs, from, i)
  }
}

pub spec fn meets(layout: Layout, arcs: [Int], cause: Int) -> Bool {
  any arc in arcs { layout.fails_with(arc, cause) }
}

pub spec fn both_meet(layout: Layout, one: [Int], other: [Int], cause: Int) -> Bool {
  meets(layout, one, cause) and meets(layout, other, cause)
}

pub spec fn is_open(layout: Layout, arc: Int, failed: [Int]) -> Bool {
  every cause in failed { not layout.fails_with(arc, cause) }
}

pub spec fn avoids(layout: Layout, arcs: [Int], failed: [Int]) -> Bool {
  every arc in arcs { is_open(layout, arc, failed) }
}

// It leads from the start to the goal, and meets none of the failed causes.
pub spec fn is_walk(layout: Layout, arcs: [Int], failed: [Int]) -> Bool {
  leads(layout, arcs, layout.start, layout.goal) and avoids(layout, arcs, failed)
}

pub spec fn can_go(layout: Layout, from: Int, to: Int, failed: [Int]) -> Bool {
  opaque
  any walk: Walk {
    leads(layout, walk.arcs, from, to) and avoids(layout, walk.arcs, failed)
  }
}

pub spec fn is_joined(layout: Layout, failed: [Int]) -> Bool {
  can_go(layout, layout.start, layout.goal, failed)
}

// With this cause failed too, the goal can't be reached.
pub spec fn is_cut(layout: Layout, failed: [Int], cause: Int) -> Bool {
  not is_joined(layout, failed + [cause])
}

pub proof fn can_follow(layout: Layout, arcs: [Int], from: Int, to: Int, failed: [Int]) {
  require leads(layout, arcs, from, to) and avoids(layout, arcs, failed)
  claim can_go(layout, from, to, failed)
}

pub proof fn shows_a_way(layout: Layout, failed: [Int]) {
  claim every walk: Walk {
    if is_walk(layout, walk.arcs, failed) { is_joined(layout, failed) }
  }
}

pub proof fn can_go_on(layout: Layout, from: Int, middle: Int, to: Int, failed: [Int]) {
  require can_go(layout, from, middle, failed) and can_go(layout, middle, to, failed)
  claim can_go(layout, from, to, failed)

  prove every first: Walk {
    every second: Walk {
      if leads(layout, first.arcs, from, middle)
          and avoids(layout, first.arcs, failed)
          and leads(layout, second.arcs, middle, to)
          and avoids(layout, second.arcs, failed) {
        can_go(layout, from, to, failed)
      }
    }
  } by {
    can_follow(layout, first.arcs + second.arcs, from, to, failed)
  }
}

pub proof fn meets_cut(layout: Layout, arcs: [Int], failed: [Int], cause: Int) {
  require is_walk(layout, arcs, failed) and is_cut(layout, failed, cause)
  claim meets(layout, arcs, cause)
}

pub proof fn meets_every_cut(layout: Layout, failed: [Int]) {
  claim every cause: Size {
    every walk: Walk {
      if is_cut(layout, failed, cause) and is_walk(layout, walk.arcs, failed) {
        meets(layout, walk.arcs, cause)
      }
    }
  }
}

// A region is a set of nodes, with a Bool for each.
pub spec fn is_in(region: [Bool], node: Int) -> Bool { 0 <= node < region.size and region[node] }

pub spec fn is_exit(layout: Layout, region: [Bool], arc: Int) -> Bool {
  layout.is_arc(arc)
    and is_in(region, layout.tail_of(arc))
    and not is_in(region, layout.head_of(arc))
}

pub proof fn takes_an_exit(layout: Layout, region: [Bool], arcs: [Int]) {
  require leads(layout, arcs, layout.start, layout.goal)
  require is_in(region, layout.start) and not is_in(region, layout.goal)
  claim any arc in arcs { is_exit(layout, region, arc) }

  if every arc in arcs { not is_exit(layout, region, arc) } {
    prove every i in 0..arcs.size + 1 { is_in(region, node_after(layout, arcs, layout.start, i)) }
  }
}

pub proof fn is_shut_in(layout: Layout, region: [Bool], failed: [Int]) {
  require is_in(region, layout.start) and not is_in(region, layout.goal)
  require every arc: Size {
    not (is_exit(layout, region, arc) and is_open(layout, arc, failed))
  }

  claim not is_joined(layout, failed)

  prove every walk: Walk { not is_walk(layout, walk.arcs, failed) } by {
    takes_an_exit(layout, region, walk.arcs)
  }
}

// Each node of the region but the start was reached by an open arc from another.
pub spec fn is_grown(layout: Layout, region: [Bool], reached_by: [Int], failed: [Int]) -> Bool {
  region.size == reached_by.size and every node, arc in reached_by {
    if region[node] and node != layout.start {
      layout.is_arc(arc)
        and is_open(layout, arc, failed)
        and layout.head_of(arc) == node
        and is_in(region, layout.tail_of(arc))
    }
  }
}

// Where a path is before its arc number i, going by its arcs' tails.
pub spec fn node_before(layout: Layout, arcs: [Int], i: Int) -> Int {
  if 0 <= i < arcs.size { layout.tail_of(arcs[i]) } else { layout.goal }
}

// It's what you get by following reached_by back from the goal, as far as the start.
pub spec fn is_traced(layout: Layout, arcs: [Int], reached_by: [Int]) -> Bool {
  node_before(layout, arcs, 0) == layout.start and every i, arc in arcs {
    node = node_before(layout, arcs, i + 1)
    node != layout.start and node < reached_by.size and reached_by[node] == arc
  }
}

// It never comes back to a node.
pub spec fn is_simple(layout: Layout, arcs: [Int]) -> Bool {
  every j in 0..arcs.size + 1 {
    every i in 0..j {
      node_after(layout, arcs, layout.start, i) != node_after(layout, arcs, layout.start, j)
    }
  }
}

pub spec fn has_one_path_at_most(layout: Layout) -> Bool {
  every one: Walk {
    every other: Walk {
      if is_path(layout, one.arcs) and is_path(layout, other.arcs) { one.arcs == other.arcs }
    }
  }
}

pub spec fn is_path(layout: Layout, arcs: [Int]) -> Bool {
  is_walk(layout, arcs, []) and is_simple(layout, arcs)
}

pub proof fn traces_a_path(
  layout: Layout,
  arcs: [Int],
  region: [Bool],
  reached_by: [Int],
  failed: [Int],
) {
  require is_traced(layout, arcs, reached_by)
  require is_grown(layout, region, reached_by, failed) and is_in(region, layout.goal)
  claim is_walk(layout, arcs, failed) and is_simple(layout, arcs)

  prove every back in 0..arcs.size + 1 {
    is_in(region, node_before(layout, arcs, arcs.size - back))
  }

  prove every i, arc in arcs {
    layout.is_arc(arc)
      and is_open(layout, arc, failed)
      and layout.head_of(arc) == node_before(layout, arcs, i + 1)
  }

  prove every j in 0..arcs.size + 1 {
    every i in 0..j { node_before(layout, arcs, i) != node_before(layout, arcs, j) }
  }
}

// What a walk costs if each cause that it meets is paid for once.
pub spec fn cost_of(layout: Layout, costs: [Int], arcs: [Int]) -> Int {
  opaque
  range_list(0, costs.size).sum(cause => if meets(layout, arcs, cause) { costs[cause] } else { 0 })
}

pub spec fn are_costs(layout: Layout, costs: [Int]) -> Bool {
  costs.size == layout.weights.size and every cost in costs { cost >= 0 }
}

pub proof fn costs_something(layout: Layout, costs: [Int], arcs: [Int]) {
  require are_costs(layout, costs)
  claim cost_of(layout, costs, arcs) >= 0
}

// If no cost goes up, a walk saves at least what's taken off one of its causes.
pub proof fn saves(layout: Layout, before: [Int], after: [Int], arcs: [Int], cause: Int) {
  require after.size == before.size and every i, cost in after { cost <= before[i] }
  require 0 <= cause < before.size and meets(layout, arcs, cause)
  claim cost_of(layout, after, arcs) + before[cause] - after[cause] <= cost_of(layout, before, arcs)

  changes_one_cost(layout, before, arcs, cause, after[cause])
}

pub proof fn changes_one_cost(layout: Layout, costs: [Int], arcs: [Int], cause: Int, cost: Int) {
  require 0 <= cause < costs.size
  claim cost_of(layout, costs.with_item_at(cause, cost), arcs)
    == cost_of(layout, costs, arcs)
      + if meets(layout, arcs, cause) { cost - costs[cause] } else { 0 }
}

// A sum over some causes is a sum over all of them, with 0 for the others.
pub proof fn sums_members(causes: [Int], costs: [Int]) {
  require causes.all_distinct(cause => cause) and every cause in causes { 0 <= cause < costs.size }
  decreases causes.size
  claim causes.sum(cause => costs.get(cause) else 0)
    == range_list(0, costs.size).sum(cause => if causes.has(cause) { costs[cause] } else { 0 })

  if causes.last() is some(last) {
    rest = causes[..causes.size - 1]
    sums_members(rest, costs)
    sum_differs_at(
      range_list(0, costs.size),
      last,
      cause => if causes.has(cause) { costs.get(cause) else 0 } else { 0 },
      cause => if rest.has(cause) { costs.get(cause) else 0 } else { 0 },
    )
  }
}

pub spec fn shared_weight(layout: Layout, one: [Int], other: [Int]) -> Int {
  opaque
  range_list(0, layout.weights.size)
    .sum(cause => if both_meet(layout, one, other, cause) { Int(layout.weights[cause]) } else { 0 })
}

pub spec fn shared_count(layout: Layout, one: [Int], other: [Int]) -> Int {
  opaque
  range_list(0, layout.weights.size).count(cause => both_meet(layout, one, other, cause))
}

pub spec fn rank_of(layout: Layout, one: [Int], other: [Int]) -> (Int, Int) {
  (shared_weight(layout, one, other), shared_count(layout, one, other))
}

// No two walks share less weight, or as much weight in fewer causes.
pub spec fn shares_least(layout: Layout, main: [Int], backup: [Int]) -> Bool {
  every one: Walk {
    every other: Walk {
      if is_walk(layout, one.arcs, []) and is_walk(layout, other.arcs, []) {
        rank_of(layout, main, backup) <= rank_of(layout, one.arcs, other.arcs)
      }
    }
  }
}

pub proof fn ranks_either_way(layout: Layout, one: [Int], other: [Int]) {
  claim rank_of(layout, one, other) == rank_of(layout, other, one)
}
