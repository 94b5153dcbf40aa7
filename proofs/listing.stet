// Why a list of edges stands for only one route, whichever end it's from. Nothing here is built.

import ../networks { Network }
import ../routes { Pair, Route, is_true_pair_in_any_order, is_true_route }

proof fn visits_the_same(network: Network, one: Route, other: Route, from: Str, to: Str, i: Int) {
  require is_true_route(network, one, from, to) and is_true_route(network, other, from, to)
  require one.edges == other.edges and 0 <= i < one.nodes.size
  decreases i
  claim one.nodes[i] == other.nodes[i]

  if i > 0 { visits_the_same(network, one, other, from, to, i - 1) }
}

// Only a route's first edge is at its start. So if its edges turned round are a route too, it has
// one edge at most.
proof fn reads_one_way(network: Network, one: Route, other: Route, from: Str, to: Str) {
  require is_true_route(network, one, from, to) and is_true_route(network, other, from, to)
  require one.edges == other.edges.reversed()
  claim one.edges == other.edges

  last = other.edges.size - 1
  if last > 0 {
    prove one.edges[0] == other.edges[last]
    prove other.nodes[last] == from or other.nodes[last + 1] == from
  }
}

pub proof fn is_the_same_route(network: Network, one: Route, other: Route, from: Str, to: Str) {
  require is_true_route(network, one, from, to) and is_true_route(network, other, from, to)
  require one.edges == other.edges or one.edges == other.edges.reversed()
  claim one == other

  if one.edges != other.edges { reads_one_way(network, one, other, from, to) }
  prove every i in 0..one.nodes.size { one.nodes[i] == other.nodes[i] } by {
    visits_the_same(network, one, other, from, to, i)
  }

  prove one.nodes == other.nodes
}

pub proof fn is_the_same_pair(network: Network, one: Pair, other: Pair, from: Str, to: Str) {
  require is_true_pair_in_any_order(network, one, from, to)
    and is_true_pair_in_any_order(network, other, from, to)
  require one.main.edges == other.main.edges or one.main.edges == other.main.edges.reversed()
  require one.backup.edges == other.backup.edges
    or one.backup.edges == other.backup.edges.reversed()
  claim one == other

  is_the_same_route(network, one.main, other.main, from, to)
  is_the_same_route(network, one.backup, other.backup, from, to)
}
