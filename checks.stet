// Reads a list of edges that the user gives, from either end. It's measured if it's a route, and
// otherwise gets a reason.

import ./measures { follow, has_a_repeat, measure_route }
import ./networks { Network, Problem }
import ./routes { Flaw, Route }
import ./rules

// Measures the route that has these edges, in order from either end. Returns none if there isn't
// one.
pub fn measure_listed(network: Network, from: Str, to: Str, listed: [Int]) -> Route? fails Problem {
  claim succeeds
    == (network.nodes.has(from)
      and network.nodes.has(to)
      and every number in listed { 0 <= number < network.edges.size })
  claim if succeeds {
    (result is not none) == rules.lists_a_route(network, listed, from, to)
  }

  claim if succeeds and result is some(route) {
    rules.is_true_route(network, route, from, to) and rules.is_listed(route.edges, listed)
  }

  for node in [from, to] {
    if not network.nodes.has(node) { fail :unknown_node(node) }
  }

  var edges = List<Size>()
  for number in listed {
    if not 0 <= number < network.edges.size { fail :unknown_edge(number) }
    edges.push(number)
  }

  measure_route(network, from, to, edges) else measure_route(network, from, to, edges.reversed())
}

// Says why a list of the network's edges isn't a route, given that it isn't.
pub fn flaw_in(network: Network, from: Str, to: Str, listed: [Int]) -> Flaw {
  claim result == rules.flaw_of(network, listed, from, to)

  forward = follow(network, from, to, listed)
  backward = follow(network, from, to, listed.reversed())
  if forward is none and backward is none { return :does_not_join_up }
  if has_a_repeat(forward else []) or has_a_repeat(backward else []) { return :comes_back }
  :goes_wrong_way
}
