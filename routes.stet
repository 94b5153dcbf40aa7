// Turns the edges that a search proposes into the route that the user sees. Everything here is
// worked out from the user's own network, so a slip in a search can't misstate a route's risks.

import ./networks { Edge, Network }

pub data Route {
  // From the start to the destination. Edge i joins node i to node i + 1.
  nodes: List<Text>,
  edges: List<Size>,
  // Each group of its edges and nodes, once, in the order that the groups were declared.
  groups: List<Text>,
  // The total weight of those groups.
  exposure: Int,
}

pub data Pair {
  // The main route is the less exposed of the two.
  main: Route,
  backup: Route,
  // In the order that the main route takes them.
  shared_edges: List<Size>,
  // The marked nodes that both pass through, other than the two ends, in the main route's order.
  shared_nodes: List<Text>,
  // In the order that they were declared.
  shared_groups: List<Text>,
  // The total weight of the shared groups. It can be 0 for a pair that isn't independent.
  shared_risk: Int,
  // The shared groups that the start or the destination is in, which no route can avoid.
  end_groups: List<Text>,
}

pub fn Pair.is_independent(self) -> Bool {
  @shared_edges.is_empty() and @shared_nodes.is_empty() and @shared_groups.is_empty()
}

// It shares nothing but the groups of its two ends. That's so of every independent pair too.
pub fn Pair.is_independent_but_for_ends(self) -> Bool {
  @shared_edges.is_empty() and @shared_nodes.is_empty() and @shared_groups == @end_groups
}

// Returns none unless the edges lead from one node to the other without coming back to a node.
pub fn measure_route(network: Network, from: Str, to: Str, edges: [Size]) -> Route? {
  claim if result is some(route) { route.edges == edges and is_real(network, route, from, to) }
  claim if result is some(route) { has_true_exposure(network, route) }

  nodes = try nodes_along(network, from, edges)
  if nodes[edges.size] != to { return none }
  (groups, exposure) = weigh(network, groups_touched(network, nodes, edges))
  Route { nodes, edges: copy edges, groups, exposure }
}

pub fn measure_pair(
  network: Network,
  from: Str,
  to: Str,
  take one: Route,
  take other: Route,
) -> Pair {
  require every number in one.edges { number < network.edges.size }
  require every number in other.edges { number < network.edges.size }
  claim (result.main, result.backup) == (old one, old other)
    or (result.main, result.backup) == (old other, old one)
  claim result.main.exposure <= result.backup.exposure
  claim has_true_overlap(network, result)
  claim result.is_independent()
    == not can_fail_together(network, result.main.edges, result.backup.edges)

  (main, backup) = if other.exposure < one.exposure { (other, one) } else { (one, other) }
  backup_edges = Set.of(backup.edges)
  shared_edges = main.edges.filter(number => backup_edges.has(number))
  backup_nodes = Set.of(backup.nodes.filter(node => network.is_node_cause(node, from, to)))
  shared_nodes = main.nodes.filter(node => backup_nodes.has(node))
  in_both = groups_touched(network, main.nodes, main.edges)
    .intersection(groups_touched(network, backup.nodes, backup.edges))
  (shared_groups, shared_risk) = weigh(network, in_both)
  (end_groups, _) = weigh(network, groups_touched(network, [from, to], []))
  Pair { main, backup, shared_edges, shared_nodes, shared_groups, shared_risk, end_groups }
}

fn nodes_along(network: Network, from: Str, edges: [Size]) -> List<Text>? {
  claim if result is some(nodes) { is_path(network, nodes, edges) and nodes[0] == from }

  var nodes: List<Text> = [from], seen = Set<Text>()
  seen.add(from)
  for at, number in edges {
    invariant is_path(network, nodes, edges[..at]) and nodes[0] == from
    invariant every node in nodes { seen.has(node) }

    next: Text = try far_end(try network.edges.get(number), nodes[at])
    if not seen.add(next) { return none }
    nodes.push(next)
  }

  nodes
}

fn far_end(edge: Edge, from: Str) -> Text? {
  if edge.from == from { return edge.to }
  if edge.to == from and not edge.is_one_way { edge.from } else { none }
}

fn groups_touched(network: Network, nodes: [Text], edges: [Size]) -> Set<Text> {
  require every number in edges { number < network.edges.size }
  claim every group: Text { result.has(group) == touches(network, edges, group) }

  var touched = Set<Text>()
  for number in edges { touched.extend(network.edges[number].groups) }
  for node in nodes {
    if network.node_groups.get(node) is some(groups) { touched.add_all(groups) }
  }

  touched
}

// Returns the chosen groups in the order that they were declared, and their total weight.
fn weigh(network: Network, chosen: Set<Text>) -> (List<Text>, Int) {
  groups = network.weights.entry_list().filter(group => chosen.has(group.key))
  (groups.map(group => group.key), groups.sum(group => group.value))
}

// The claims are written in terms of these definitions.

pub spec fn is_true_route(network: Network, route: Route, from: Str, to: Str) -> Bool {
  is_real(network, route, from, to) and has_true_exposure(network, route)
}

pub spec fn is_true_pair(network: Network, pair: Pair, from: Str, to: Str) -> Bool {
  is_true_route(network, pair.main, from, to)
    and is_true_route(network, pair.backup, from, to)
    and pair.main.edges != pair.backup.edges
    and pair.main.exposure <= pair.backup.exposure
    and has_true_overlap(network, pair)
    and pair.is_independent() == not can_fail_together(network, pair.main.edges, pair.backup.edges)
}

spec fn is_real(network: Network, route: Route, from: Str, to: Str) -> Bool {
  is_path(network, route.nodes, route.edges)
    and route.nodes[0] == from
    and route.nodes[route.edges.size] == to
}

spec fn is_path(network: Network, nodes: [Text], edges: [Size]) -> Bool {
  nodes.size == edges.size + 1
    and (every i, number in edges {
      number < network.edges.size and leads(network.edges[number], nodes[i], nodes[i + 1])
    })
    and every i in 0..nodes.size {
      every j in 0..i { nodes[i] != nodes[j] }
    }
}

pub spec fn leads(edge: Edge, from: Text, to: Text) -> Bool {
  (edge.from == from and edge.to == to)
    or (not edge.is_one_way and edge.from == to and edge.to == from)
}

pub spec fn touches(network: Network, edges: [Size], group: Text) -> Bool {
  any number in edges {
    number < network.edges.size and network.edges[number].groups.has(group)
  }
}

// This goes through the network's groups and not the route's edges, so none can count twice.
spec fn has_true_exposure(network: Network, route: Route) -> Bool {
  touched = network.weights.entry_list().filter(group => touches(network, route.edges, group.key))
  route.groups == touched.map(group => group.key)
    and route.exposure == touched.sum(group => group.value)
}

spec fn has_true_overlap(network: Network, pair: Pair) -> Bool {
  shared = network.weights.entry_list().filter(group => {
    touches(network, pair.main.edges, group.key) and touches(network, pair.backup.edges, group.key)
  })

  pair.shared_edges == pair.main.edges.filter(number => pair.backup.edges.has(number))
    and pair.shared_groups == shared.map(group => group.key)
    and pair.shared_risk == shared.sum(group => group.value)
}

// The harm that a backup is for: one failure takes down an edge of each route. This looks only at
// the edges, and not at any weight or at what a Route says about its groups.
pub spec fn can_fail_together(network: Network, one: [Size], other: [Size]) -> Bool {
  any number in one {
    other.has(number)
      or (number < network.edges.size
        and any group in network.edges[number].groups { touches(network, other, group) })
  }
}
