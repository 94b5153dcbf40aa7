// Turns the edges that a search proposes, or that the user lists, into the route that the user
// sees. Everything here is worked out from the user's own network, so a slip in a search can't
// misstate a route's risks.

import ./networks { Network }
import ./routes { Flaw, Pair, Route }
import ./rules { Way, can_fail_between, touches, way_of }

// Fails unless the edges are a route, in order from the start to the destination.
pub fn measure_route(network: Network, from: Str, to: Str, edges: [Size]) -> Route fails Flaw {
  claim if succeeds {
    result.edges == edges and rules.is_true_route(network, result, from, to)
  }

  claim (fails :does_not_join_up) == not any way: Way {
    way.edges == edges and rules.joins_up(network, way, from, to)
  }

  claim every way: Way {
    if way.edges == edges and rules.joins_up(network, way, from, to) {
      succeeds == rules.is_route(network, way, from, to)
        and (fails :comes_back) == not way.nodes.all_distinct(node => node)
    }
  }

  nodes = follow(network, from, to, edges) else fail :does_not_join_up
  if has_a_repeat(nodes) { fail :comes_back }
  if goes_wrong_way(network, nodes, edges) { fail :goes_wrong_way }
  (groups, exposure) = weigh(network, groups_touched(network, nodes, edges))
  Route { nodes, edges: copy edges, groups, exposure }
}

// Returns the nodes along the edges, taking one-way edges both ways, if they join up from the start
// to the destination.
fn follow(network: Network, from: Str, to: Str, edges: [Size]) -> List<Text>? {
  claim if result is some(nodes) { rules.joins_up(network, Way { nodes, edges }, from, to) }
  claim every way: Way {
    if way.edges == edges and rules.joins_up(network, way, from, to) {
      result is some(nodes) and nodes == way.nodes
    }
  }

  var nodes: List<Text> = [from]
  for at, number in edges {
    invariant rules.joins_up(network, Way { nodes, edges: edges[..at] }, from, nodes[at])
    invariant every way: Way {
      if way.edges == edges and rules.joins_up(network, way, from, to) {
        nodes == way.nodes[..at + 1]
      }
    }

    edge = try network.edges.get(number)
    if edge.from != nodes[at] and edge.to != nodes[at] { return none }
    nodes.push(if edge.from == nodes[at] { edge.to } else { edge.from })
  }

  if nodes[edges.size] == to { nodes } else { none }
}

fn has_a_repeat(nodes: [Text]) -> Bool {
  claim result == not nodes.all_distinct(node => node)

  var seen = Set<Str>()
  for at, node in nodes {
    invariant every each: Text { seen.has(each) == nodes[..at].has(each) }

    if not seen.add(node) { return true }
  }

  false
}

// The nodes are those along the edges.
fn goes_wrong_way(network: Network, nodes: [Text], edges: [Size]) -> Bool {
  for at, number in edges {
    edge = network.edges[number]
    if edge.is_one_way and edge.from != nodes[at] { return true }
  }

  false
}

pub fn measure_pair(
  network: Network,
  from: Str,
  to: Str,
  take main: Route,
  take backup: Route,
) -> Pair {
  require every number in main.edges { number < network.edges.size }
  require every number in backup.edges { number < network.edges.size }
  claim (result.main, result.backup) == (old main, old backup)
  claim rules.has_true_overlap(network, result, from, to)
  claim result.is_independent()
    == not rules.can_fail_together(network, way_of(result.main), way_of(result.backup), from, to)

  backup_edges = Set.of(backup.edges)
  shared_edges = main.edges.filter(number => backup_edges.has(number))
  shared_nodes = nodes_in_both(network, from, to, main, backup)
  (shared_groups, shared_risk) = groups_in_both(network, main, backup)
  prove every group: Text {
    if touches(network, way_of(main), group) and touches(network, way_of(backup), group) {
      shared_groups.size > 0
    }
  } by {
    prove network.weights.has(group)
  }

  end_groups = list_end_groups(network, from, to)
  Pair { main, backup, shared_edges, shared_nodes, shared_groups, shared_risk, end_groups }
}

fn nodes_in_both(network: Network, from: Str, to: Str, main: Route, backup: Route) -> List<Text> {
  claim result == main.nodes.filter(
    node => can_fail_between(network, node, from, to) and backup.nodes.has(node)
  )

  on_backup = Set.of(backup.nodes.filter(node => network.is_node_cause(node, from, to)))
  prove every node: Text {
    on_backup.has(node) == (can_fail_between(network, node, from, to) and backup.nodes.has(node))
  }

  main.nodes.filter(node => on_backup.has(node))
}

fn groups_in_both(network: Network, main: Route, backup: Route) -> (List<Text>, Int) {
  require every number in main.edges { number < network.edges.size }
  require every number in backup.edges { number < network.edges.size }
  spec shared = network.weights.entry_list().filter(
    group => touches(network, way_of(main), group.key)
      and touches(network, way_of(backup), group.key)
  )
  claim result.0 == shared.map(group => group.key) and result.1 == shared.sum(group => group.value)

  on_main = groups_touched(network, main.nodes, main.edges)
  in_both = on_main.intersection(groups_touched(network, backup.nodes, backup.edges))
  prove every group: Text {
    in_both.has(group)
      == (touches(network, way_of(main), group) and touches(network, way_of(backup), group))
  }

  weigh(network, in_both)
}

fn list_end_groups(network: Network, from: Str, to: Str) -> List<Text> {
  claim result == rules.groups_at_ends(network, from, to)

  network.weights.entry_list()
    .filter(group => network.is_end_group(group.key, from, to))
    .map(group => group.key)
}

fn groups_touched(network: Network, nodes: [Text], edges: [Size]) -> Set<Text> {
  require every number in edges { number < network.edges.size }
  claim every group: Text {
    result.has(group) == touches(network, Way { nodes, edges }, group)
  }

  var touched = Set<Text>()
  for number in edges { touched.extend(network.edges[number].groups) }
  for node in nodes {
    if network.node_groups.get(node) is some(groups) { touched.add_all(groups) }
  }

  touched
}

// Returns the chosen groups in the order that they were declared, and their total weight.
fn weigh(network: Network, chosen: Set<Text>) -> (List<Text>, Int) {
  groups = network.weights.entry_list().filter(group => chosen.has(group.key))
  (groups.map(group => group.key), groups.sum(group => group.value))
}
