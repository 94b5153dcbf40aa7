// A function that takes a closure is only proved for the closures that the package gives it. The
// first two calls give each `_until` search one that could answer anything at each branch, so that
// its claims hold for a deadline, or any other rule of the caller's. The rest compare two calls.

import ./promises
import ./proofs/listing
import ./riskpaths { Answer, Network, Pair, Problem, Route, RouteProblem, check_pair, check_route }
import ./rules

pub port Caller {
  should_stop() -> Bool
}

pub fn route_for_any_caller(network: Network, from: Str, to: Str) -> Answer<Route> fails Problem {
  claim succeeds == (network.nodes.has(from) and network.nodes.has(to))
  claim if succeeds { promises.holds_for_route(network, result, from, to) }

  claim if succeeds {
    (result is :unproven(_)) == (Caller.should_stop returned true)
  }

  claim before Caller.should_stop { not Caller.should_stop returned true }

  riskpaths.least_exposed_route_until(network, from, to, () => Caller.should_stop())
}

pub fn pair_for_any_caller(network: Network, from: Str, to: Str) -> Answer<Pair> fails Problem {
  claim succeeds == (network.nodes.has(from) and network.nodes.has(to))
  claim if succeeds { promises.holds_for_pair(network, result, from, to) }

  claim if succeeds {
    (result is :unproven(_)) == (Caller.should_stop returned true)
  }

  claim before Caller.should_stop { not Caller.should_stop returned true }

  riskpaths.least_shared_pair_until(network, from, to, () => Caller.should_stop())
}

// A budget is one of the rules that a caller could have, so this covers every search.
pub fn route_comes_back(network: Network, from: Str, to: Str) -> Bool {
  claim if network.nodes.has(from) and network.nodes.has(to) { succeeds and result }

  :proven(route) | :unproven(route) = route_for_any_caller(network, from, to) else return true
  prove rules.is_route(network, rules.way_of(route), from, to)
  checked = check_route(network, from, to, route.edges)
  checked == route
}

pub fn pair_comes_back(network: Network, from: Str, to: Str) -> Bool {
  claim if network.nodes.has(from) and network.nodes.has(to) { succeeds and result }

  :proven(pair) | :unproven(pair) = pair_for_any_caller(network, from, to) else return true
  prove rules.is_route(network, rules.way_of(pair.main), from, to)
  prove rules.is_route(network, rules.way_of(pair.backup), from, to)

  // The backup isn't the main route turned round, which a check would refuse.
  proof if pair.main.edges == pair.backup.edges.reversed() {
    listing.is_the_same_route(network, pair.main, pair.backup, from, to)
  }

  checked = check_pair(network, from, to, pair.main.edges, pair.backup.edges)
  proof listing.is_the_same_pair(network, checked, pair, from, to)
  checked == pair
}

// Both lists are refused, or both give the same route.
pub fn route_is_alike_from_either_end(network: Network, from: Str, to: Str, edges: [Int]) -> Bool {
  claim result

  one: Route? = check_route(network, from, to, edges) catch _ { none }
  other: Route? = check_route(network, from, to, edges.reversed()) catch _ { none }
  proof if one is some(a) and other is some(b) {
    listing.is_the_same_route(network, a, b, from, to)
  }

  one == other
}

// Both lists get the same RouteProblem, or neither gets one.
pub fn reason_is_alike_from_either_end(network: Network, from: Str, to: Str, edges: [Int]) -> Bool {
  claim result

  route_problem(network, from, to, edges) == route_problem(network, from, to, edges.reversed())
}

fn route_problem(network: Network, from: Str, to: Str, edges: [Int]) -> RouteProblem? {
  _ = check_route(network, from, to, edges) catch reason {
    match reason {
      RouteProblem(problem) => return problem
      Problem(_) => return none
    }
  }

  none
}

pub fn pair_is_alike_from_either_end(
  network: Network,
  from: Str,
  to: Str,
  main: [Int],
  backup: [Int],
  is_main_turned: Bool,
  is_backup_turned: Bool,
) -> Bool {
  claim result

  other_main = if is_main_turned { main.reversed() } else { copy main }
  other_backup = if is_backup_turned { backup.reversed() } else { copy backup }
  one: Pair? = check_pair(network, from, to, main, backup) catch _ { none }
  other: Pair? = check_pair(network, from, to, other_main, other_backup) catch _ { none }
  proof if one is some(a) and other is some(b) { listing.is_the_same_pair(network, a, b, from, to) }
  one == other
}
