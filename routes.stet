// Turns the edges that a search proposes, or that the user lists, into the route that the user
// sees. Everything here is worked out from the user's own network, so a slip in a search can't
// misstate a route's risks.

import ./networks { Network, Problem }
import ./rules { Way, can_fail_between, touches, way_of }

pub data Route {
  // From the start to the destination. Edge i joins node i to node i + 1.
  nodes: List<Text>,
  edges: List<Size>,
  // Each group of its edges and nodes, once, in the order that the groups were declared.
  groups: List<Text>,
  // The total weight of those groups.
  exposure: Int,
}

pub data Pair {
  // A search makes the less exposed of the two its main route.
  main: Route,
  backup: Route,
  // In the order that the main route takes them.
  shared_edges: List<Size>,
  // The marked nodes that both pass through, other than the two ends, in the main route's order.
  shared_nodes: List<Text>,
  // In the order that they were declared.
  shared_groups: List<Text>,
  // The total weight of the shared groups. It can be 0 for a pair that isn't independent.
  shared_risk: Int,
  // The shared groups that the start or the destination is in, which no route can avoid.
  end_groups: List<Text>,
}

pub fn Pair.is_independent(self) -> Bool {
  @shared_edges.is_empty() and @shared_nodes.is_empty() and @shared_groups.is_empty()
}

// It shares nothing but the groups of its two ends. That's so of every independent pair too.
pub fn Pair.is_independent_but_for_ends(self) -> Bool {
  @shared_edges.is_empty() and @shared_nodes.is_empty() and @shared_groups == @end_groups
}

// Why the edges that the user listed are refused, though the network has them all. These aren't
// cases of Problem, since a new case would break each program that matches on every Problem.
pub type RouteProblem =
  | broken_route(Flaw)
  | broken_main(Flaw)
  | broken_backup(Flaw)
  | backup_is_main

// Why a list isn't a route. If several of these apply, it's the first.
pub type Flaw = does_not_join_up | comes_back | goes_wrong_way

RouteProblem is Shown {
  fn text(self) -> Text {
    match self {
      :broken_route(flaw) => "the route's edges {flaw}"
      :broken_main(flaw) => "the main route's edges {flaw}"
      :broken_backup(flaw) => "the backup's edges {flaw}"
      :backup_is_main => "the backup is the same as the main route"
    }
  }
}

// It follows the words "the edges".
Flaw is Shown {
  fn text(self) -> Text {
    match self {
      :does_not_join_up => "don't join up from one end to the other"
      :comes_back => "come back to a node"
      :goes_wrong_way => "go against a one-way edge"
    }
  }
}

// Measures the route that has these edges, in order from either end. Returns none if there isn't
// one.
pub fn measure_listed(network: Network, from: Str, to: Str, listed: [Int]) -> Route? fails Problem {
  claim succeeds
    == (network.nodes.has(from)
      and network.nodes.has(to)
      and every number in listed { 0 <= number < network.edges.size })
  claim if succeeds {
    (result is not none) == rules.lists_a_route(network, listed, from, to)
  }

  claim if succeeds and result is some(route) {
    rules.is_true_route(network, route, from, to) and rules.is_listed(route.edges, listed)
  }

  for node in [from, to] {
    if not network.nodes.has(node) { fail :unknown_node(node) }
  }

  var edges = List<Size>()
  for at, number in listed {
    invariant edges == listed[..at]

    if not 0 <= number < network.edges.size { fail :unknown_edge(number) }
    edges.push(number)
  }

  measure_route(network, from, to, edges) else measure_route(network, from, to, edges.reversed())
}

// Says why a list of the network's edges isn't a route, given that it isn't.
pub fn flaw_in(network: Network, from: Str, to: Str, listed: [Int]) -> Flaw {
  claim result == rules.flaw_of(network, listed, from, to)

  forward = follow(network, from, to, listed)
  backward = follow(network, from, to, listed.reversed())
  if forward is none and backward is none { return :does_not_join_up }
  if has_a_repeat(forward else []) or has_a_repeat(backward else []) { return :comes_back }
  :goes_wrong_way
}

// Returns none unless the edges lead from one node to the other without coming back to a node.
pub fn measure_route(network: Network, from: Str, to: Str, edges: [Size]) -> Route? {
  claim if result is some(route) {
    route.edges == edges and rules.is_route(network, way_of(route), from, to)
  }

  claim if result is some(route) { rules.has_true_exposure(network, route) }
  claim every way: Way {
    if way.edges == edges and rules.is_route(network, way, from, to) { result is not none }
  }

  nodes = try follow(network, from, to, edges)
  if goes_wrong_way(network, nodes, edges) or has_a_repeat(nodes) { return none }
  (groups, exposure) = weigh(network, groups_touched(network, nodes, edges))
  Route { nodes, edges: copy edges, groups, exposure }
}

// Returns the nodes along the edges, taking one-way edges both ways, if they join up from the start
// to the destination.
fn follow(network: Network, from: Str, to: Str, listed: [Int]) -> List<Text>? {
  claim if result is some(nodes) {
    any way: Way {
      way.nodes == nodes and way.edges == listed and rules.joins_up(network, way, from, to)
    }
  }

  claim every way: Way {
    if way.edges == listed and rules.joins_up(network, way, from, to) {
      result is some(nodes) and nodes == way.nodes
    }
  }

  var nodes: List<Text> = [from]
  spec var edges: [Size] = []
  for at, number in listed {
    invariant rules.joins_up(network, Way { nodes, edges }, from, nodes[at])
    invariant every way: Way {
      if way.edges == listed and rules.joins_up(network, way, from, to) {
        nodes == way.nodes[..at + 1]
      }
    }

    edge = try network.edges.get(number)
    if edge.from != nodes[at] and edge.to != nodes[at] { return none }
    nodes.push(if edge.from == nodes[at] { edge.to } else { edge.from })
    spec edges = edges + [Size(number)]
  }

  if nodes[listed.size] == to { nodes } else { none }
}

fn has_a_repeat(nodes: [Text]) -> Bool {
  claim result == not nodes.all_distinct(node => node)

  var seen = Set<Str>()
  for at, node in nodes {
    invariant every each: Text { seen.has(each) == nodes[..at].has(each) }

    if not seen.add(node) { return true }
  }

  false
}

// The nodes are those along the edges.
fn goes_wrong_way(network: Network, nodes: [Text], edges: [Size]) -> Bool {
  for at, number in edges {
    edge = network.edges[number]
    if edge.is_one_way and edge.from != nodes[at] { return true }
  }

  false
}

pub fn measure_pair(
  network: Network,
  from: Str,
  to: Str,
  take main: Route,
  take backup: Route,
) -> Pair {
  require every number in main.edges { number < network.edges.size }
  require every number in backup.edges { number < network.edges.size }
  claim (result.main, result.backup) == (old main, old backup)
  claim rules.has_true_overlap(network, result, from, to)
  claim result.is_independent()
    == not rules.can_fail_together(network, way_of(result.main), way_of(result.backup), from, to)

  backup_edges = Set.of(backup.edges)
  shared_edges = main.edges.filter(number => backup_edges.has(number))
  shared_nodes = nodes_in_both(network, from, to, main, backup)
  (shared_groups, shared_risk) = groups_in_both(network, main, backup)
  prove every group: Text {
    if touches(network, way_of(main), group) and touches(network, way_of(backup), group) {
      shared_groups.size > 0
    }
  } by {
    prove network.weights.has(group)
  }

  end_groups = list_end_groups(network, from, to)
  Pair { main, backup, shared_edges, shared_nodes, shared_groups, shared_risk, end_groups }
}

fn nodes_in_both(network: Network, from: Str, to: Str, main: Route, backup: Route) -> List<Text> {
  claim result == main.nodes.filter(
    node => can_fail_between(network, node, from, to) and backup.nodes.has(node)
  )

  on_backup = Set.of(backup.nodes.filter(node => network.is_node_cause(node, from, to)))
  prove every node: Text {
    on_backup.has(node) == (can_fail_between(network, node, from, to) and backup.nodes.has(node))
  }

  main.nodes.filter(node => on_backup.has(node))
}

fn groups_in_both(network: Network, main: Route, backup: Route) -> (List<Text>, Int) {
  require every number in main.edges { number < network.edges.size }
  require every number in backup.edges { number < network.edges.size }
  spec shared = network.weights.entry_list().filter(
    group => touches(network, way_of(main), group.key)
      and touches(network, way_of(backup), group.key)
  )
  claim result.0 == shared.map(group => group.key) and result.1 == shared.sum(group => group.value)

  on_main = groups_touched(network, main.nodes, main.edges)
  in_both = on_main.intersection(groups_touched(network, backup.nodes, backup.edges))
  prove every group: Text {
    in_both.has(group)
      == (touches(network, way_of(main), group) and touches(network, way_of(backup), group))
  }

  weigh(network, in_both)
}

fn list_end_groups(network: Network, from: Str, to: Str) -> List<Text> {
  claim result == rules.groups_at_ends(network, from, to)

  network.weights.entry_list()
    .filter(group => network.is_end_group(group.key, from, to))
    .map(group => group.key)
}

fn groups_touched(network: Network, nodes: [Text], edges: [Size]) -> Set<Text> {
  require every number in edges { number < network.edges.size }
  claim every group: Text {
    result.has(group) == touches(network, Way { nodes, edges }, group)
  }

  var touched = Set<Text>()
  for number in edges { touched.extend(network.edges[number].groups) }
  for node in nodes {
    if network.node_groups.get(node) is some(groups) { touched.add_all(groups) }
  }

  touched
}

// Returns the chosen groups in the order that they were declared, and their total weight.
fn weigh(network: Network, chosen: Set<Text>) -> (List<Text>, Int) {
  groups = network.weights.entry_list().filter(group => chosen.has(group.key))
  (groups.map(group => group.key), groups.sum(group => group.value))
}
