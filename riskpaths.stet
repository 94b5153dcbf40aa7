// Finds routes that touch the least total risk when many edges and nodes can fail from one
// cause, and pairs of routes with no cause in common.

pub module

import ./checks
import ./cuts
import ./layouts { Layout }
import ./measures
import ./networks
import ./pair_search
import ./promises
import ./proofs/cause_numbers
import ./proofs/ends
import ./proofs/numbering
import ./proofs/ranks
import ./proofs/route_edges
import ./proofs/searches
import ./reach
import ./route_search
import ./routes
import ./rules

pub type Network = networks.Network
pub type Edge = networks.Edge
pub type Problem = networks.Problem
pub type Route = routes.Route
pub type Pair = routes.Pair
pub type RouteProblem = routes.RouteProblem
pub type Flaw = routes.Flaw

// This and Answer are declared here and not aliased, so that a program can give them its own
// traits.
pub type Cause = group(Text) | edge(Size) | node(Text)

// A search's answer is proven if there's no better one. It's unproven if the budget ended first,
// and is then the best that was found. `impossible` is certain, whatever the budget.
pub type Answer<T: Owned> = proven(T) | unproven(T) | impossible

// Finds the route whose groups have the least total weight. After a first answer, the search
// explores at most `budget` branches, each of which takes a few passes over the network.
pub fn least_exposed_route(network: Network, from: Str, to: Str, budget: Size) -> Answer<Route>
    fails Problem uses nothing {
  claim succeeds == (network.nodes.has(from) and network.nodes.has(to))
  claim if succeeds { promises.holds_for_route(network, result, from, to) }

  var explored = 0
  least_exposed_route_until(network, from, to, () => {
    explored += 1
    explored > budget
  })
}

// The same, with a budget of your own, such as a deadline. should_stop is asked before each branch.
pub fn least_exposed_route_until(
  network: Network,
  from: Str,
  to: Str,
  should_stop: fn() -> Bool,
) -> Answer<Route> fails Problem {
  claim succeeds == (network.nodes.has(from) and network.nodes.has(to))
  claim if succeeds { promises.holds_for_route(network, result, from, to) }

  layout = Layout(network, from, to)
  proof numbering.is_connected_alike(layout, network, from, to)
  found = route_search.search(layout, should_stop) else return :impossible
  route = route_along(network, from, to, layout.edges_on(found.path))
  proof if found.is_proven {
    searches.is_least_exposed_alike(layout, network, from, to, found.path, route)
  }

  if found.is_proven { :proven(route) } else { :unproven(route) }
}

// Finds two different routes whose shared groups have the least total weight. Among those, it finds
// the pair that shares the fewest groups, edges and nodes, so a proven pair is independent, or
// independent but for its ends, if any pair is. It's impossible if there are fewer than two routes.
pub fn least_shared_pair(network: Network, from: Str, to: Str, budget: Size) -> Answer<Pair>
    fails Problem uses nothing {
  claim succeeds == (network.nodes.has(from) and network.nodes.has(to))
  claim if succeeds { promises.holds_for_pair(network, result, from, to) }

  var explored = 0
  least_shared_pair_until(network, from, to, () => {
    explored += 1
    explored > budget
  })
}

// The same, with a budget of your own, such as a deadline. should_stop is asked before each branch.
pub fn least_shared_pair_until(
  network: Network,
  from: Str,
  to: Str,
  should_stop: fn() -> Bool,
) -> Answer<Pair> fails Problem {
  claim succeeds == (network.nodes.has(from) and network.nodes.has(to))
  claim if succeeds { promises.holds_for_pair(network, result, from, to) }

  layout = Layout(network, from, to)
  proof searches.has_no_two_routes(layout, network, from, to)
  found = pair_search.search(layout, should_stop) else return :impossible
  one = route_along(network, from, to, layout.edges_on(found.paths[0]))
  other = route_along(network, from, to, layout.edges_on(found.paths[1]))
  if one.edges == other.edges { panic("a route isn't its own backup") }

  // So `impossible` would have been the wrong answer.
  proof route_edges.shows_two_routes(network, from, to, one, other)
  (main, backup) = if other.exposure < one.exposure { (other, one) } else { (one, other) }
  pair = measures.measure_pair(network, from, to, main, backup)
  proof ends.tells_the_truth(network, pair, from, to)
  proof if found.is_proven {
    searches.is_least_shared_alike(layout, network, from, to, found.paths[0], found.paths[1], pair)
    ranks.is_independent_if_any_is(network, pair, from, to)
    ends.is_independent_but_for_ends_if_any_is(network, pair, from, to)
  }

  if found.is_proven { :proven(pair) } else { :unproven(pair) }
}

fn route_along(network: Network, from: Str, to: Str, edges: [Size]) -> Route {
  claim rules.is_true_route(network, result, from, to)
  claim result.edges == edges

  measures.measure_route(network, from, to, edges) catch _ { panic("a search returns routes") }
}

// Measures a route that you already have. Its edges are listed in order from either end, and the
// answer reads from `from` to `to`.
pub fn check_route(network: Network, from: Str, to: Str, edges: [Int]) -> Route
    fails Problem | RouteProblem uses nothing {
  claim succeeds
    == (network.nodes.has(from)
      and network.nodes.has(to)
      and rules.lists_a_route(network, edges, from, to))
  claim if succeeds {
    rules.is_true_route(network, result, from, to) and rules.is_listed(result.edges, edges)
  }

  claim if rules.is_flawed(network, edges, from, to) {
    fails :broken_route(flaw) and flaw == rules.flaw_of(network, edges, from, to)
  }

  checks.measure_listed(network, from, to, edges) catch Flaw(flaw) {
    fail RouteProblem.broken_route(flaw)
  }
}

// Measures a main route and a backup that you already have, each listed as for check_route. The
// main route stays the main one, even if it's the more exposed.
pub fn check_pair(network: Network, from: Str, to: Str, main: [Int], backup: [Int]) -> Pair
    fails Problem | RouteProblem uses nothing {
  claim succeeds
    == (network.nodes.has(from)
      and network.nodes.has(to)
      and rules.lists_a_route(network, main, from, to)
      and rules.lists_a_route(network, backup, from, to)
      and main != backup
      and main != backup.reversed())
  claim if succeeds {
    rules.is_listed(result.main.edges, main) and rules.is_listed(result.backup.edges, backup)
  }

  claim if succeeds {
    rules.is_true_pair_in_any_order(network, result, from, to)
      and rules.is_true_about_ends(network, result, from, to)
  }

  claim if rules.is_flawed(network, main, from, to) {
    fails :broken_main(flaw) and flaw == rules.flaw_of(network, main, from, to)
  }

  claim if rules.lists_a_route(network, main, from, to)
      and rules.is_flawed(network, backup, from, to) {
    fails :broken_backup(flaw) and flaw == rules.flaw_of(network, backup, from, to)
  }

  main_route = checks.measure_listed(network, from, to, main) catch Flaw(flaw) {
    fail RouteProblem.broken_main(flaw)
  }

  backup_route = checks.measure_listed(network, from, to, backup) catch Flaw(flaw) {
    fail RouteProblem.broken_backup(flaw)
  }

  // Otherwise two empty lists could be called independent, with only one route between them.
  if main_route.edges == backup_route.edges { fail RouteProblem.backup_is_main }
  pair = measures.measure_pair(network, from, to, main_route, backup_route)
  proof ends.tells_the_truth(network, pair, from, to)
  pair
}

// Lists each group, edge and marked node whose failure alone would leave no route, other than the
// two ends themselves. It has groups, then edges, then nodes, each in the order that they were
// added. Returns none if there's no route to begin with.
pub fn single_causes(network: Network, from: Str, to: Str) -> List<Cause>? fails Problem
    uses nothing {
  claim succeeds == (network.nodes.has(from) and network.nodes.has(to))
  claim if succeeds {
    (result is not none) == rules.is_connected(network, from, to)
  }

  claim if succeeds and result is some(causes) {
    every cause: Cause {
      causes.has(cause) == rules.is_single_cause(network, cause, from, to)
    }
  }

  claim if succeeds and result is some(causes) { causes.all_distinct(cause => cause) }

  layout = Layout(network, from, to)
  proof numbering.is_connected_alike(layout, network, from, to)

  // Such a cause is on every route, so any one route has them all.
  path = try reach.shortest_path(layout, [])
  numbers = cuts.unavoidable(layout, [], path, _ => true)
  proof cause_numbers.only_causes_cut(layout, path)
  causes = causes_numbered(network, layout, numbers)
  prove every cause: Cause {
    causes.has(cause) == rules.is_single_cause(network, cause, from, to)
  } by {
    cause_numbers.disconnects_alike(layout, network, from, to, cause)
  }

  causes
}

fn causes_numbered(network: Network, layout: Layout, numbers: [Size]) -> List<Cause> {
  proved require cause_numbers.has_its_sizes(layout, network)
  proved require every number in numbers { number < layout.weights.size }
  proved require numbers.all_distinct(number => number)
  claim every cause: Cause {
    result.has(cause)
      == any number in numbers { number == cause_numbers.number_of(network, layout, cause) }
  }

  claim result.all_distinct(cause => cause)

  numbers.sorted().map(number => cause_numbered(network, layout, number))
}

fn cause_numbered(network: Network, layout: Layout, number: Size) -> Cause {
  claim if cause_numbers.has_its_sizes(layout, network) and number < layout.weights.size {
    every cause: Cause {
      (cause == result) == (cause_numbers.number_of(network, layout, cause) == number)
    }
  }

  match layout.kind_of(number) {
    :group(group) => :group(network.weights.key_at(group))
    :edge(edge) => :edge(edge)
    :site(site) => :node(layout.sites.key_at(site))
  }
}
