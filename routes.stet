// Turns the edges that a search proposes, or that the user lists, into the route that the user
// sees. Everything here is worked out from the user's own network, so a slip in a search can't
// misstate a route's risks.

import ./networks { Edge, Network, Problem }
import ./rules

pub data Route {
  // From the start to the destination. Edge i joins node i to node i + 1.
  nodes: List<Text>,
  edges: List<Size>,
  // Each group of its edges and nodes, once, in the order that the groups were declared.
  groups: List<Text>,
  // The total weight of those groups.
  exposure: Int,
}

pub data Pair {
  // A search makes the less exposed of the two its main route.
  main: Route,
  backup: Route,
  // In the order that the main route takes them.
  shared_edges: List<Size>,
  // The marked nodes that both pass through, other than the two ends, in the main route's order.
  shared_nodes: List<Text>,
  // In the order that they were declared.
  shared_groups: List<Text>,
  // The total weight of the shared groups. It can be 0 for a pair that isn't independent.
  shared_risk: Int,
  // The shared groups that the start or the destination is in, which no route can avoid.
  end_groups: List<Text>,
}

pub fn Pair.is_independent(self) -> Bool {
  @shared_edges.is_empty() and @shared_nodes.is_empty() and @shared_groups.is_empty()
}

// It shares nothing but the groups of its two ends. That's so of every independent pair too.
pub fn Pair.is_independent_but_for_ends(self) -> Bool {
  @shared_edges.is_empty() and @shared_nodes.is_empty() and @shared_groups == @end_groups
}

// Why the edges that the user listed are refused, though the network has them all. These aren't
// cases of Problem, since a new case would break each program that matches on every Problem.
pub type RouteProblem =
  | broken_route(Flaw)
  | broken_main(Flaw)
  | broken_backup(Flaw)
  | backup_is_main

// Why a list isn't a route. If several of these apply, it's the first.
pub type Flaw = does_not_join_up | comes_back | goes_wrong_way

RouteProblem is Shown {
  fn text(self) -> Text {
    match self {
      :broken_route(flaw) => "the route's edges {flaw}"
      :broken_main(flaw) => "the main route's edges {flaw}"
      :broken_backup(flaw) => "the backup's edges {flaw}"
      :backup_is_main => "the backup is the same as the main route"
    }
  }
}

// It follows the words "the edges".
Flaw is Shown {
  fn text(self) -> Text {
    match self {
      :does_not_join_up => "don't join up from one end to the other"
      :comes_back => "come back to a node"
      :goes_wrong_way => "go against a one-way edge"
    }
  }
}

// Measures the route that has these edges, in order from either end. Returns none if there isn't
// one.
pub fn measure_listed(network: Network, from: Str, to: Str, listed: [Int]) -> Route? fails Problem {
  claim succeeds
    == (network.nodes.has(from)
      and network.nodes.has(to)
      and every number in listed { 0 <= number < network.edges.size })
  claim if succeeds {
    (result is not none) == rules.lists_a_route(network, listed, from, to)
  }

  claim if succeeds and result is some(route) {
    is_true_route(network, route, from, to) and rules.is_listed(route.edges, listed)
  }

  for node in [from, to] {
    if not network.nodes.has(node) { fail :unknown_node(node) }
  }

  var edges = List<Size>()
  for at, number in listed {
    invariant edges == listed[..at]

    if not 0 <= number < network.edges.size { fail :unknown_edge(number) }
    edges.push(number)
  }

  measure_route(network, from, to, edges) else measure_route(network, from, to, edges.reversed())
}

// Says why a list of the network's edges isn't a route, given that it isn't.
pub fn flaw_in(network: Network, from: Str, to: Str, listed: [Int]) -> Flaw {
  claim result == rules.flaw_of(network, listed, from, to)

  forward = follow(network, from, to, listed)
  backward = follow(network, from, to, listed.reversed())
  if forward is none and backward is none { return :does_not_join_up }
  if has_a_repeat(forward else []) or has_a_repeat(backward else []) { return :comes_back }
  :goes_wrong_way
}

// Returns the nodes along the edges, taking one-way edges both ways, if they join up from the start
// to the destination.
fn follow(network: Network, from: Str, to: Str, listed: [Int]) -> List<Text>? {
  claim if result is some(nodes) {
    any way: Way {
      way.nodes == nodes and way.edges == listed and rules.joins_up(network, way, from, to)
    }
  }

  claim every way: Way {
    if way.edges == listed and rules.joins_up(network, way, from, to) {
      result is some(nodes) and nodes == way.nodes
    }
  }

  var nodes: List<Text> = [from]
  spec var edges: [Size] = []
  for at, number in listed {
    invariant rules.joins_up(network, Way { nodes, edges }, from, nodes[at])
    invariant every way: Way {
      if way.edges == listed and rules.joins_up(network, way, from, to) {
        nodes == way.nodes[..at + 1]
      }
    }

    edge = try network.edges.get(number)
    if edge.from != nodes[at] and edge.to != nodes[at] { return none }
    nodes.push(if edge.from == nodes[at] { edge.to } else { edge.from })
    spec edges = edges + [Size(number)]
  }

  if nodes[listed.size] == to { nodes } else { none }
}

fn has_a_repeat(nodes: [Text]) -> Bool {
  claim result == not nodes.all_distinct(node => node)

  var seen = Set<Text>()
  for at, node in nodes {
    invariant every each: Text { seen.has(each) == nodes[..at].has(each) }

    if not seen.add(node) { return true }
  }

  false
}

// Returns none unless the edges lead from one node to the other without coming back to a node.
pub fn measure_route(network: Network, from: Str, to: Str, edges: [Size]) -> Route? {
  claim if result is some(route) { route.edges == edges and is_real(network, route, from, to) }
  claim if result is some(route) { has_true_exposure(network, route) }
  claim every way: Way {
    if way.edges == edges and rules.is_route(network, way, from, to) { result is not none }
  }

  nodes = try nodes_along(network, from, edges)
  if nodes[edges.size] != to { return none }
  (groups, exposure) = weigh(network, groups_touched(network, nodes, edges))
  Route { nodes, edges: copy edges, groups, exposure }
}

pub fn measure_pair(
  network: Network,
  from: Str,
  to: Str,
  take main: Route,
  take backup: Route,
) -> Pair {
  require every number in main.edges { number < network.edges.size }
  require every number in backup.edges { number < network.edges.size }
  claim (result.main, result.backup) == (old main, old backup)
  claim has_true_overlap(network, result, from, to)
  claim result.is_independent()
    == not can_fail_together(network, way_of(result.main), way_of(result.backup), from, to)

  backup_edges = Set.of(backup.edges)
  shared_edges = main.edges.filter(number => backup_edges.has(number))
  shared_nodes = nodes_in_both(network, from, to, main, backup)
  (shared_groups, shared_risk) = groups_in_both(network, main, backup)
  prove every group: Text {
    if touches(network, way_of(main), group) and touches(network, way_of(backup), group) {
      shared_groups.size > 0
    }
  } by {
    prove network.weights.has(group)
  }

  end_groups = list_end_groups(network, from, to)
  Pair { main, backup, shared_edges, shared_nodes, shared_groups, shared_risk, end_groups }
}

fn nodes_in_both(network: Network, from: Str, to: Str, main: Route, backup: Route) -> List<Text> {
  claim result == main.nodes.filter(
    node => can_fail_between(network, node, from, to) and backup.nodes.has(node)
  )

  on_backup = Set.of(backup.nodes.filter(node => network.is_node_cause(node, from, to)))
  prove every node: Text {
    on_backup.has(node) == (can_fail_between(network, node, from, to) and backup.nodes.has(node))
  }

  main.nodes.filter(node => on_backup.has(node))
}

fn groups_in_both(network: Network, main: Route, backup: Route) -> (List<Text>, Int) {
  require every number in main.edges { number < network.edges.size }
  require every number in backup.edges { number < network.edges.size }
  spec shared = network.weights.entry_list().filter(
    group => touches(network, way_of(main), group.key)
      and touches(network, way_of(backup), group.key)
  )
  claim result.0 == shared.map(group => group.key) and result.1 == shared.sum(group => group.value)

  on_main = groups_touched(network, main.nodes, main.edges)
  in_both = on_main.intersection(groups_touched(network, backup.nodes, backup.edges))
  prove every group: Text {
    in_both.has(group)
      == (touches(network, way_of(main), group) and touches(network, way_of(backup), group))
  }

  weigh(network, in_both)
}

fn list_end_groups(network: Network, from: Str, to: Str) -> List<Text> {
  claim result == groups_at_ends(network, from, to)

  network.weights.entry_list()
    .filter(group => network.is_end_group(group.key, from, to))
    .map(group => group.key)
}

fn nodes_along(network: Network, from: Str, edges: [Size]) -> List<Text>? {
  claim if result is some(nodes) { is_path(network, nodes, edges) and nodes[0] == from }
  claim every way: Way {
    if is_path(network, way.nodes, edges) and way.nodes[0] == from {
      result is some(nodes) and nodes == way.nodes
    }
  }

  var nodes: List<Text> = [from], seen = Set<Text>()
  seen.add(from)
  for at, number in edges {
    invariant every node: Text { seen.has(node) == nodes.has(node) }
    invariant every way: Way {
      if is_path(network, way.nodes, edges) and way.nodes[0] == from {
        nodes == way.nodes[..at + 1]
      }
    }

    next: Text = try far_end(try network.edges.get(number), nodes[at])
    if not seen.add(next) { return none }
    nodes.push(next)
  }

  nodes
}

fn far_end(edge: Edge, from: Str) -> Text? {
  if edge.from == from { return edge.to }
  if edge.to == from and not edge.is_one_way { edge.from } else { none }
}

fn groups_touched(network: Network, nodes: [Text], edges: [Size]) -> Set<Text> {
  require every number in edges { number < network.edges.size }
  claim every group: Text {
    result.has(group) == touches(network, Way { nodes, edges }, group)
  }

  var touched = Set<Text>()
  for number in edges { touched.extend(network.edges[number].groups) }
  for node in nodes {
    if network.node_groups.get(node) is some(groups) { touched.add_all(groups) }
  }

  touched
}

// Returns the chosen groups in the order that they were declared, and their total weight.
fn weigh(network: Network, chosen: Set<Text>) -> (List<Text>, Int) {
  groups = network.weights.entry_list().filter(group => chosen.has(group.key))
  (groups.map(group => group.key), groups.sum(group => group.value))
}

// The claims are written in terms of these definitions.

// Any way through a network, even one that comes back to a node. Every route is one.
pub spec data Way { nodes: List<Text>, edges: List<Size> }

pub spec fn way_of(route: Route) -> Way { Way { nodes: route.nodes, edges: route.edges } }

pub spec fn is_true_route(network: Network, route: Route, from: Str, to: Str) -> Bool {
  is_real(network, route, from, to) and has_true_exposure(network, route)
}

// A search's pair, whose main route is the less exposed.
pub spec fn is_true_pair(network: Network, pair: Pair, from: Str, to: Str) -> Bool {
  is_true_pair_in_any_order(network, pair, from, to) and pair.main.exposure <= pair.backup.exposure
}

pub spec fn is_true_pair_in_any_order(network: Network, pair: Pair, from: Str, to: Str) -> Bool {
  is_true_route(network, pair.main, from, to)
    and is_true_route(network, pair.backup, from, to)
    and pair.main.edges != pair.backup.edges
    and has_true_overlap(network, pair, from, to)
    and pair.is_independent()
      == not can_fail_together(network, way_of(pair.main), way_of(pair.backup), from, to)
}

spec fn is_real(network: Network, route: Route, from: Str, to: Str) -> Bool {
  is_path(network, route.nodes, route.edges)
    and route.nodes[0] == from
    and route.nodes[route.edges.size] == to
}

spec fn is_path(network: Network, nodes: [Text], edges: [Size]) -> Bool {
  nodes.size == edges.size + 1
    and (every i, number in edges {
      number < network.edges.size and leads(network.edges[number], nodes[i], nodes[i + 1])
    })
    and every i in 0..nodes.size {
      every j in 0..i { nodes[i] != nodes[j] }
    }
}

pub spec fn leads(edge: Edge, from: Text, to: Text) -> Bool {
  (edge.from == from and edge.to == to)
    or (not edge.is_one_way and edge.from == to and edge.to == from)
}

pub spec fn is_in(network: Network, node: Str, group: Str) -> Bool {
  network.node_groups.get(node) is some(groups) and groups.has(group)
}

pub spec fn is_at_an_end(network: Network, group: Str, from: Str, to: Str) -> Bool {
  is_in(network, from, group) or is_in(network, to, group)
}

// It's marked, and isn't one of the two ends.
pub spec fn can_fail_between(network: Network, node: Str, from: Str, to: Str) -> Bool {
  network.marked_nodes.has(node) and node != from and node != to
}

pub spec fn touches(network: Network, way: Way, group: Text) -> Bool {
  (any number in way.edges {
    number < network.edges.size and network.edges[number].groups.has(group)
  }) or any node in way.nodes { is_in(network, node, group) }
}

// This goes through the network's groups and not along the route, so none can count twice.
spec fn has_true_exposure(network: Network, route: Route) -> Bool {
  touched = network.weights.entry_list().filter(group => touches(network, way_of(route), group.key))
  route.groups == touched.map(group => group.key)
    and route.exposure == touched.sum(group => group.value)
}

spec fn has_true_overlap(network: Network, pair: Pair, from: Str, to: Str) -> Bool {
  shared = network.weights.entry_list().filter(group => {
    touches(network, way_of(pair.main), group.key)
      and touches(network, way_of(pair.backup), group.key)
  })

  pair.shared_edges == pair.main.edges.filter(number => pair.backup.edges.has(number))
    and pair.shared_nodes == pair.main.nodes.filter(
      node => can_fail_between(network, node, from, to) and pair.backup.nodes.has(node)
    )
    and pair.shared_groups == shared.map(group => group.key)
    and pair.shared_risk == shared.sum(group => group.value)
    and pair.end_groups == groups_at_ends(network, from, to)
}

spec fn groups_at_ends(network: Network, from: Str, to: Str) -> [Text] {
  network.weights.entry_list()
    .filter(group => is_at_an_end(network, group.key, from, to))
    .map(group => group.key)
}

// The harm that a backup is for: one failure, other than of an end by itself, takes down both ways.
// This doesn't look at any weight, or at what a Route says about its groups.
pub spec fn can_fail_together(network: Network, one: Way, other: Way, from: Str, to: Str) -> Bool {
  (any number in one.edges { other.edges.has(number) })
    or (any node in one.nodes {
      can_fail_between(network, node, from, to) and other.nodes.has(node)
    })
    or any group: Text {
      touches(network, one, group) and touches(network, other, group)
    }
}
