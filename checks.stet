// Reads a list of edges that the user gives, from either end. It's measured if it's a route, and
// otherwise gets a reason.

import ./measures { measure_route }
import ./networks { Network, Problem }
import ./proofs/listing
import ./routes { Flaw, Route }
import ./rules

// Measures the route that has these edges, in order from either end.
pub fn measure_listed(network: Network, from: Str, to: Str, listed: [Int]) -> Route
    fails Problem | Flaw {
  claim (fails Problem) == not rules.is_known(network, listed, from, to)
  claim succeeds
    == (rules.is_known(network, listed, from, to)
      and rules.lists_a_route(network, listed, from, to))
  claim if succeeds {
    rules.is_true_route(network, result, from, to) and rules.is_listed(result.edges, listed)
  }

  claim if fails Flaw(flaw) { flaw == rules.flaw_of(network, listed, from, to) }

  for node in [from, to] {
    if not network.nodes.has(node) { fail :unknown_node(node) }
  }

  var edges = List<Size>()
  for number in listed {
    if not 0 <= number < network.edges.size { fail :unknown_edge(number) }
    edges.push(number)
  }

  // A list that joins up from both ends has the same flaw from both, so the first reading decides.
  proof listing.reads_alike_from_both_ends(network, from, to)
  measure_route(network, from, to, edges) catch :does_not_join_up {
    measure_route(network, from, to, edges.reversed())
  }
}
