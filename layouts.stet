// A network and two endpoints, with numbers in place of names, for the searches to work on.
//
// A cause is anything that can fail. The groups are causes 0 to group_count - 1, and each edge is a
// cause after those. An arc is an edge in one direction: edge e is arc 2e forward and 2e + 1 back.
// A path is a list of arcs from the start to the goal.

import ./networks { Network, Problem }
import ./rows { Rows }

// This is wider than a weight, so that a search can put a tie-breaker below one.
pub type Cost = i128

pub data Layout {
  start: Size,
  goal: Size,
  node_count: Size,
  edge_count: Size,
  group_count: Size,
  // For each cause. An edge weighs nothing.
  weights: List<Cost>,
  // The node that each arc leads to.
  heads: List<Size>,
  // For each node. The back arc of a one-way edge is in no row.
  arcs_from: Rows,
  arcs_into: Rows,
  // For each edge, its groups and then itself. None is listed twice.
  causes_of_edge: Rows,
  // For each cause, the arcs that fail with it.
  arcs_of_cause: Rows,
}

pub fn Layout.new(network: Network, from: Str, to: Str) -> Layout fails Problem {
  claim succeeds == (network.nodes.has(from) and network.nodes.has(to))

  start = network.nodes.position(from) else fail :unknown_node(from)
  goal = network.nodes.position(to) else fail :unknown_node(to)
  group_count = network.weights.size
  var heads = List<Size>(), node_arcs = List<(Size, Size)>(), causes = List<Size>()
  var edge_causes = List<(Size, Size)>(), cause_arcs = List<(Size, Size)>()
  for number, edge in network.edges {
    for node in [edge.to[..], edge.from[..]] {
      heads.push(network.nodes.position(node) else panic("an edge brings its nodes with it"))
    }

    causes.clear()
    for group in edge.groups {
      causes.push(network.weights.position(group) else panic("an edge's groups are declared"))
    }

    causes.sort()
    causes.dedup()
    causes.push(group_count + number)
    for cause in causes { edge_causes.push((number, cause)) }
    for arc in 2 * number..2 * number + if edge.is_one_way { 1 } else { 2 } {
      node_arcs.push((heads[opposite(arc)], arc))
      for cause in causes { cause_arcs.push((cause, arc)) }
    }
  }

  Layout {
    start,
    goal,
    node_count: network.nodes.size,
    edge_count: network.edges.size,
    group_count,
    weights: network.weights.map((_, weight) => Cost(weight))
      + List.filled(network.edges.size, Cost(0)),
    arcs_from: Rows(network.nodes.size, node_arcs),
    arcs_into: Rows(network.nodes.size, node_arcs.map(((_, arc)) => (heads[arc], arc))),
    heads,
    causes_of_edge: Rows(network.edges.size, edge_causes),
    arcs_of_cause: Rows(group_count + network.edges.size, cause_arcs),
  }
}

pub fn edge_of(arc: Size) -> Size { arc / 2 }
pub fn opposite(arc: Size) -> Size { arc ^ 1 }

pub fn Layout.tail(self, arc: Size) -> Size { @heads[opposite(arc)] }
pub fn Layout.cause_count(self) -> Size { @group_count + @edge_count }
pub fn Layout.causes_of_arc(self, arc: Size) -> [Size] { @causes_of_edge.row(edge_of(arc)) }

// Says for each arc whether it fails with any of these causes.
pub fn Layout.closed_arcs(self, causes: [Size]) -> List<Bool> {
  var is_closed = List.filled(@heads.size, false)
  for cause in causes {
    for arc in @arcs_of_cause.row(cause) { is_closed[arc] = true }
  }

  is_closed
}

// Returns each cause on a path once, in the order that the path meets them.
pub fn Layout.causes_on(self, path: [Size]) -> List<Size> {
  var causes = Set<Size>()
  for arc in path { causes.extend(@causes_of_arc(arc)) }
  causes.into_list()
}

pub fn Layout.exposure(self, path: [Size]) -> Cost {
  @causes_on(path).sum(cause => @weights[cause])
}

// Returns the path to the goal, given the arc that each node on it was reached by.
pub fn Layout.path_by(self, reached_by: [Size]) -> List<Size> {
  var path = List<Size>(), node = @goal
  while node != @start {
    path.push(reached_by[node])
    node = @tail(reached_by[node])
  }

  path.reverse()
  path
}
