// A function that takes a closure is only proved for the closures that the package gives it. These
// calls give each `_until` search one that could answer anything at each branch, so that its claims
// hold for a deadline, or any other rule of the caller's.

import ./riskpaths { Answer, Network, Pair, Problem, Route }
import ./routes
import ./rules

pub port Caller {
  should_stop() -> Bool
}

pub fn route_for_any_caller(network: Network, from: Str, to: Str) -> Answer<Route> fails Problem {
  claim succeeds == (network.nodes.has(from) and network.nodes.has(to))
  claim if succeeds and result is :proven(route) | :unproven(route) {
    routes.is_true_route(network, route, from, to)
  }

  claim if succeeds {
    (result is :impossible) == not rules.is_connected(network, from, to)
  }

  claim if succeeds and result is :proven(route) {
    rules.is_least_exposed(network, route, from, to)
  }

  claim if succeeds {
    (result is :unproven(_)) == (Caller.should_stop returned true)
  }

  claim before Caller.should_stop { not Caller.should_stop returned true }

  riskpaths.least_exposed_route_until(network, from, to, () => Caller.should_stop())
}

pub fn pair_for_any_caller(network: Network, from: Str, to: Str) -> Answer<Pair> fails Problem {
  claim succeeds == (network.nodes.has(from) and network.nodes.has(to))
  claim if succeeds and result is :proven(pair) | :unproven(pair) {
    routes.is_true_pair(network, pair, from, to)
      and rules.is_true_about_ends(network, pair, from, to)
  }

  claim if succeeds {
    (result is :impossible) == not rules.has_two_routes(network, from, to)
  }

  claim if succeeds and result is :proven(pair) { rules.is_least_shared(network, pair, from, to) }
  claim if succeeds and result is :proven(pair) and rules.has_safe_pair(network, from, to) {
    pair.is_independent()
  }

  claim if succeeds
      and result is :proven(pair)
      and rules.has_safe_pair_but_for_ends(network, from, to) {
    pair.is_independent_but_for_ends()
  }

  claim if succeeds {
    (result is :unproven(_)) == (Caller.should_stop returned true)
  }

  claim before Caller.should_stop { not Caller.should_stop returned true }

  riskpaths.least_shared_pair_until(network, from, to, () => Caller.should_stop())
}
