// Two paths that share as few edges and marked nodes as possible, whatever their groups. Choosing
// one path and then the other can miss them, since the first may cut off every second one.

part proofs/disjoint

import graph
import ./cuts
import ./layouts { Layout }
import ./reach
import ./walks { Walk, is_walk }

// Returns none if there are fewer than two different paths.
pub fn paths(layout: Layout) -> (List<Size>, List<Size>)? {
  claim if result is some((one, other)) { is_walk(layout, one, []) and is_walk(layout, other, []) }
  claim if result is none { walks.leaves_no_choice(layout) }

  any_path = try reach.shortest_path(layout, [])

  // A bridge is an edge or a marked node that's on every path.
  bridges = cuts.unavoidable(layout, [], any_path, cause => layout.kind_of(cause) is not :group(_))
  lone_edges = bridges.filter(cause => layout.kind_of(cause) is :edge(_))
  edges = layout.edges_on(any_path)
  if lone_edges.size == edges.size {
    proof has_no_other_path(layout, any_path, edges, lone_edges)
    return none
  }

  // By Menger's theorem, two units can flow if both only go through the bridges, and the sites that
  // can't fail alone.
  var room = List.filled(layout.heads.size, u32(0))
  for node in 0..layout.node_count {
    for arc in layout.arcs_from.row(node) {
      room[arc] = if layout.can_fail_alone(arc) { 1 } else { 2 }
    }
  }

  for bridge in bridges {
    for arc in layout.arcs_of_cause.row(bridge) { room[arc] = 2 }
  }

  // Every arc costs something, so the cheapest flow has no cycle, and never uses an edge both ways.
  ends = List<(Int, Int)>.filled_by(room.size, arc => (layout.tail(arc), layout.heads[arc]))
  arcs = graph.Network.from_edges(layout.node_count, ends) else panic("under 2^29 edges")
  costs = List.filled(room.size, u32(1))
  var flows = arcs.min_cost_flow(layout.start, layout.goal, room, costs, 2).edge_flows
  one = take_path(layout, edit flows)
  (one, take_path(layout, edit flows))
}

fn take_path(layout: Layout, edit flows: [u32]) -> List<Size> {
  claim is_walk(layout, result, [])

  var path = List<Size>(), node = layout.start
  while node != layout.goal {
    invariant walks.leads(layout, path, layout.start, node)

    arc: Size = layout.arcs_from.row(node).first_where(out => flows[out] > 0)
      else panic("what flows into a node flows out")

    flows[arc] -= 1
    path.push(arc)
    node = layout.heads[arc]
  }

  path
}
