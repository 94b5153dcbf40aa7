// What the searches' claims are about: the ways through a layout. Nothing here is built.
//
// A walk is like a path, but it may come back to a node. So what's true of every walk is true of
// every path.

part proofs/walks

import ./layouts { Layout }

pub spec data Walk { arcs: List<Int> }

// Where a walk is after this many of its arcs.
pub spec fn node_after(layout: Layout, arcs: [Int], from: Int, count: Int) -> Int {
  if 0 < count <= arcs.size { layout.head_of(arcs[count - 1]) } else { from }
}

pub spec fn leads(layout: Layout, arcs: [Int], from: Int, to: Int) -> Bool {
  node_after(layout, arcs, from, arcs.size) == to and every i, arc in arcs {
    layout.is_arc(arc) and layout.tail_of(arc) == node_after(layout, arcs, from, i)
  }
}

pub spec fn meets(layout: Layout, arcs: [Int], cause: Int) -> Bool {
  any arc in arcs { layout.fails_with(arc, cause) }
}

pub spec fn takes(arcs: [Int], link: Int) -> Bool {
  any arc in arcs { arc / 2 == link }
}

pub spec fn both_meet(layout: Layout, one: [Int], other: [Int], cause: Int) -> Bool {
  meets(layout, one, cause) and meets(layout, other, cause)
}

pub spec fn is_open(layout: Layout, arc: Int, failed: [Int]) -> Bool {
  every cause in failed { not layout.fails_with(arc, cause) }
}

pub spec fn avoids(layout: Layout, arcs: [Int], failed: [Int]) -> Bool {
  every arc in arcs { is_open(layout, arc, failed) }
}

// It leads from the start to the goal, and meets none of the failed causes.
pub spec fn is_walk(layout: Layout, arcs: [Int], failed: [Int]) -> Bool {
  leads(layout, arcs, layout.start, layout.goal) and avoids(layout, arcs, failed)
}

pub spec fn can_go(layout: Layout, from: Int, to: Int, failed: [Int]) -> Bool {
  opaque
  any walk: Walk {
    leads(layout, walk.arcs, from, to) and avoids(layout, walk.arcs, failed)
  }
}

pub spec fn is_joined(layout: Layout, failed: [Int]) -> Bool {
  can_go(layout, layout.start, layout.goal, failed)
}

// With this cause failed too, the goal can't be reached.
pub spec fn is_cut(layout: Layout, failed: [Int], cause: Int) -> Bool {
  not is_joined(layout, failed + [cause])
}

// A region is a set of nodes, with a Bool for each.
pub spec fn is_in(region: [Bool], node: Int) -> Bool { 0 <= node < region.size and region[node] }

pub spec fn is_exit(layout: Layout, region: [Bool], arc: Int) -> Bool {
  layout.is_arc(arc)
    and is_in(region, layout.tail_of(arc))
    and not is_in(region, layout.head_of(arc))
}

// Each node of the region but the start was reached by an open arc from another.
pub spec fn is_grown(layout: Layout, region: [Bool], reached_by: [Int], failed: [Int]) -> Bool {
  region.size == reached_by.size and every node, arc in reached_by {
    if region[node] and node != layout.start {
      layout.is_arc(arc)
        and is_open(layout, arc, failed)
        and layout.head_of(arc) == node
        and is_in(region, layout.tail_of(arc))
    }
  }
}

// Where a path is before its arc number i, going by its arcs' tails.
pub spec fn node_before(layout: Layout, arcs: [Int], i: Int) -> Int {
  if 0 <= i < arcs.size { layout.tail_of(arcs[i]) } else { layout.goal }
}

// It's what you get by following reached_by back from the goal, as far as the start.
pub spec fn is_traced(layout: Layout, arcs: [Int], reached_by: [Int]) -> Bool {
  node_before(layout, arcs, 0) == layout.start and every i, arc in arcs {
    node = node_before(layout, arcs, i + 1)
    node != layout.start and node < reached_by.size and reached_by[node] == arc
  }
}

// It never comes back to a node.
pub spec fn is_simple(layout: Layout, arcs: [Int]) -> Bool {
  every j in 0..arcs.size + 1 {
    every i in 0..j {
      node_after(layout, arcs, layout.start, i) != node_after(layout, arcs, layout.start, j)
    }
  }
}

// There's no walk, or there's one whose edges are all on every other. Either way there aren't two
// routes.
pub spec fn leaves_no_choice(layout: Layout) -> Bool {
  not is_joined(layout, []) or any walk: Walk { is_forced(layout, walk.arcs) }
}

pub spec fn is_forced(layout: Layout, arcs: [Int]) -> Bool {
  is_walk(layout, arcs, []) and every edge in 0..layout.edge_count {
    if takes(arcs, edge) { is_cut(layout, [], layout.group_count + edge) }
  }
}

// What a walk costs if each cause that it meets is paid for once.
pub spec fn cost_of(layout: Layout, costs: [Int], arcs: [Int]) -> Int {
  opaque
  range_list(0, costs.size).sum(cause => if meets(layout, arcs, cause) { costs[cause] } else { 0 })
}

pub spec fn are_costs(layout: Layout, costs: [Int]) -> Bool {
  costs.size == layout.weights.size and every cost in costs { cost >= 0 }
}

pub spec fn shared_weight(layout: Layout, one: [Int], other: [Int]) -> Int {
  opaque
  range_list(0, layout.weights.size)
    .sum(cause => if both_meet(layout, one, other, cause) { Int(layout.weights[cause]) } else { 0 })
}

pub spec fn shared_count(layout: Layout, one: [Int], other: [Int]) -> Int {
  opaque
  range_list(0, layout.weights.size).count(cause => both_meet(layout, one, other, cause))
}

pub spec fn rank_of(layout: Layout, one: [Int], other: [Int]) -> (Int, Int) {
  (shared_weight(layout, one, other), shared_count(layout, one, other))
}

// No two walks share less weight, or as much weight in fewer causes.
pub spec fn shares_least(layout: Layout, main: [Int], backup: [Int]) -> Bool {
  every one: Walk {
    every other: Walk {
      if is_walk(layout, one.arcs, []) and is_walk(layout, other.arcs, []) {
        rank_of(layout, main, backup) <= rank_of(layout, one.arcs, other.arcs)
      }
    }
  }
}
