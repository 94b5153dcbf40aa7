// A quick guess at the least exposed path. It's usually much closer than a sweep's path, but it
// gives no bound.

import ./layouts { Cost, Layout }
import ./walks

// How many edges back a path remembers which causes it has paid for. Remembering them all would
// take quadratic time on a long route. Forgetting one can only make the guess worse.
const memory = 32

// About how many causes can be marked in the time that it takes to look one up.
const marks_per_lookup = 8

type Visit { cost: Cost, node: Size }

// Dijkstra's algorithm, in which an arc is only charged for the causes that the way to it hasn't
// met. Returns none if no path avoids those causes.
pub fn guess_path(layout: Layout, costs: [Cost], avoided: [Size]) -> List<Size>? {
  claim if result is some(path) { walks.is_walk(layout, path, avoided) }

  is_closed = layout.closed_arcs(avoided)
  var cheapest = List<Cost?>.filled(layout.node_count, none)
  var reached_by = List<Size>.filled(layout.node_count, 0)

  // For each cause, the last node that was visited with it already paid for.
  var paid_at = List.filled(layout.cause_count(), -1)

  // A step costs 1 and a weight costs more than all steps, so that a free detour isn't taken.
  scale = Cost(layout.node_count)
  var visits = Heap<Visit>()
  cheapest[layout.start] = 0
  visits.push(Visit { cost: 0, node: layout.start }, is_cheaper)
  loop {
    invariant every visit in visits.items() { is_known(cheapest, visit.node) }

    Visit { cost, node } = try visits.pop(is_cheaper)
    if node == layout.goal {
      path = layout.path_by(reached_by)
      proof walks.traces_a_path(
        layout,
        path,
        cheapest.map(each => each is not none),
        reached_by,
        avoided,
      )
      return path
    }

    if cheapest[node] != cost { continue }

    mark_paid(layout, edit paid_at, reached_by, node)
    for arc in layout.arcs_from.row(node) {
      invariant has_ways_in(layout, cheapest, reached_by, avoided) and is_known(cheapest, node)

      if is_closed[arc] { continue }
      var total = cost + 1
      for cause in layout.causes_of_arc(arc) {
        if paid_at[cause] != node { total += costs[cause] * scale }
      }

      next = layout.heads[arc]
      if cheapest[next] is some(known) and known <= total { continue }
      cheapest[next] = total
      reached_by[next] = arc
      visits.push(Visit { cost: total, node: next }, is_cheaper)
    }
  }
}

// Marks the causes just ahead of a node that the last arcs on the way to it have paid for.
fn mark_paid(layout: Layout, edit paid_at: [Int], reached_by: [Size], node: Size) {
  arcs_ahead = layout.arcs_from.row(node)
  causes_ahead = arcs_ahead.sum(arc => layout.causes_of_arc(arc).size)
  var earlier = node, edges_back = 0
  while earlier != layout.start and edges_back < memory {
    paid = layout.causes_of_arc(reached_by[earlier])

    // Going through a long list again for each node behind its edge would take quadratic time.
    if paid.size <= causes_ahead * marks_per_lookup {
      for cause in paid { paid_at[cause] = node }
    } else {
      for arc in arcs_ahead {
        for cause in layout.causes_of_arc(arc) {
          if paid.get(paid.partition_point(each => each < cause)) == cause { paid_at[cause] = node }
        }
      }
    }

    if layout.is_on_edge(reached_by[earlier]) { edges_back += 1 }
    earlier = layout.tail(reached_by[earlier])
  }
}

fn is_cheaper(a: Visit, b: Visit) -> Bool { a.cost < b.cost }

spec fn is_known(cheapest: [Cost?], node: Int) -> Bool {
  0 <= node < cheapest.size and cheapest[node] is not none
}

// Each node that has a cost, apart from the start, has an open arc to it from another.
spec fn has_ways_in(
  layout: Layout,
  cheapest: [Cost?],
  reached_by: [Size],
  avoided: [Size],
) -> Bool {
  cheapest.size == reached_by.size and every node, arc in reached_by {
    if is_known(cheapest, node) and node != layout.start {
      layout.is_arc(arc)
        and walks.is_open(layout, arc, avoided)
        and layout.head_of(arc) == node
        and is_known(cheapest, layout.tail_of(arc))
    }
  }
}
