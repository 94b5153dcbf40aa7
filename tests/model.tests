// A slow, plain reading of the spec, and small networks to compare it with the package on. It tries
// every route, and shares no code with the searches.

import random
import riskpaths { Cause, Flaw, Network }

// Returns the edges of every route that doesn't come back to a node.
pub fn all_routes(network: Network, from: Str, to: Str) -> List<List<Size>> {
  routes_avoiding(network, from, to, [from])
}

fn routes_avoiding(network: Network, from: Str, to: Str, visited: List<Text>) -> List<List<Size>> {
  if from == to { return [[]] }
  var found = List<List<Size>>()
  for number, edge in network.edges {
    can_go_back = edge.to == from and not edge.is_one_way
    next = if edge.from == from { edge.to } else if can_go_back { edge.from } else { continue }
    if visited.has(next) { continue }
    for rest in routes_avoiding(network, next, to, visited + [next]) { found.push([number] + rest) }
  }

  found
}

// Why a list that isn't a route is refused. It walks the list from each of the two ends.
pub fn flaw(network: Network, from: Str, to: Str, edges: [Size]) -> Flaw {
  for (first, last) in [(from, to), (to, from)] {
    var nodes: List<Text> = [first]
    for number in edges {
      (edge, here) = (network.edges[number], nodes[nodes.size - 1])
      nodes.push(
        if edge.from == here { edge.to } else if edge.to == here { edge.from } else { break }
      )
    }

    if nodes.size <= edges.size or nodes[edges.size] != last { continue }
    has_a_repeat = nodes.any(node => nodes.count(other => other == node) > 1)
    return if has_a_repeat { :comes_back } else { :goes_wrong_way }
  }

  :does_not_join_up
}

// Each node of a route that has edges is at an end of one of them.
fn edges_at(network: Network, route: [Size], node: Str) -> Int {
  route.count(edge => network.edges[edge].from == node or network.edges[edge].to == node)
}

pub fn is_in_group(network: Network, node: Str, group: Str) -> Bool {
  network.node_groups.get(node) is some(groups) and groups.has(group)
}

pub fn touches(network: Network, route: [Size], group: Str) -> Bool {
  route.any(edge => network.edges[edge].groups.has(group))
    or network.node_groups.any(
      (node, groups) => groups.has(group) and edges_at(network, route, node) > 0
    )
}

pub fn exposure(network: Network, route: [Size]) -> Int {
  var total = 0
  for group, weight in network.weights {
    if touches(network, route, group) { total += weight }
  }

  total
}

// The marked nodes that are on every one of these routes, other than their ends. A route has two
// edges at each node that it passes through, and only one at an end.
pub fn shared_nodes(network: Network, routes: [[Size]]) -> List<Text> {
  network.nodes.keys().filter(node => {
    network.marked_nodes.has(node) and routes.all(route => edges_at(network, route, node) == 2)
  })
}

// The weight of the groups that both routes touch, and how many groups, edges and nodes they share.
pub fn overlap(network: Network, one: [Size], other: [Size]) -> (Int, Int) {
  var risk = 0
  var count = one.count(edge => other.has(edge)) + shared_nodes(network, [one, other]).size
  for group, weight in network.weights {
    if touches(network, one, group) and touches(network, other, group) {
      risk += weight
      count += 1
    }
  }

  (risk, count)
}

pub fn least_overlap(network: Network, routes: [List<Size>]) -> (Int, Int)? {
  var overlaps = List<(Int, Int)>()
  for i, one in routes {
    for other in routes[..i] { overlaps.push(overlap(network, one, other)) }
  }

  overlaps.min()
}

pub fn single_causes(network: Network, from: Str, to: Str) -> List<Cause>? {
  routes = all_routes(network, from, to)
  if routes.is_empty() { return none }
  var causes = List<Cause>()
  for group, _ in network.weights {
    if routes.all(route => touches(network, route, group)) { causes.push(:group(group)) }
  }

  for edge in 0..network.edges.size {
    if routes.all(route => route.has(edge)) { causes.push(:edge(edge)) }
  }

  for node in shared_nodes(network, routes.map(route => route[..])) { causes.push(:node(node)) }
  causes
}

// The same list for a network with too many routes. It fails each cause in turn, and looks for a
// way.
pub fn causes_by_failing(network: Network, from: Str, to: Str) -> List<Cause>? {
  if not is_joined(network, from, to, _ => true) { return none }
  var causes = List<Cause>()
  for group, _ in network.weights {
    survives = is_joined(network, from, to, edge => not touches(network, [edge], group))
    if not survives { causes.push(:group(group)) }
  }

  for failed in 0..network.edges.size {
    if not is_joined(network, from, to, edge => edge != failed) { causes.push(:edge(failed)) }
  }

  for node in network.nodes {
    if not network.marked_nodes.has(node) or node == from or node == to { continue }
    survives = is_joined(network, from, to, edge => edges_at(network, [edge], node) == 0)
    if not survives { causes.push(:node(node)) }
  }

  causes
}

fn is_joined(network: Network, from: Str, to: Str, works: fn(Size) -> Bool) -> Bool {
  var reached = Set<Text>(), before = 0
  reached.add(from)
  while reached.size != before {
    before = reached.size
    for number, edge in network.edges {
      if not works(number) { continue }
      if reached.has(edge.from) { reached.add(edge.to) }
      if reached.has(edge.to) and not edge.is_one_way { reached.add(edge.from) }
    }
  }

  reached.has(to)
}

// A strip of nodes named by number, with two edges for each. It narrows here and there, so some
// edges have to be shared. Many groups weigh the same or nothing, so a pair's count often decides.
pub fn strip(seed: Int, node_count: Size, group_count: Size) -> Network {
  var rng = random.new(seed), network = Network()
  weight_limit = [1, 2, 3, 50][rng.below(4)]
  for group in 0..group_count { network.add_group("{group}", rng.below(weight_limit)) }
  tag_limit = 3 + rng.below(2)
  for near in 0..node_count - 1 {
    for span in [1 + rng.below(2), 1 + rng.below(5)] {
      far = min(near + span, node_count - 1)
      (from, to) = if rng.chance(0.1) { (far, near) } else { (near, far) }
      edge = network.add_edge("{from}", "{to}", is_one_way: rng.chance(0.5))
      for _ in 0..rng.below(tag_limit) { network.tag_edge(edge, "{rng.below(group_count)}") }
    }
  }

  network
}

// A network with the nodes "0" and "end". It may have loops, parallel edges, one-way edges,
// repeated tags, ties and weights of 0. Edges mostly join near neighbors, so that routes have some
// length.
pub fn small_network(seed: Int) -> Network {
  var rng = random.new(seed), network = Network()
  node_count = 2 + rng.below(7)
  names = List.filled_by(node_count, i => if i == node_count - 1 { "end" } else { "{i}" })
  for name in names { network.add_node(name) }
  groups = List.filled_by(1 + rng.below(10), i => "g{i}")
  weight_limit = [2, 4, 30, Int.max_value() / groups.size][rng.below(4)]
  for group in groups { network.add_group(group, rng.below(weight_limit)) }
  (tag_limit, span) = (1 + rng.below(5), 1 + rng.below(3))
  for i in 0..node_count + rng.below(node_count + 4) {
    near = i % node_count
    far = min(near + 1 + rng.below(span), node_count - 1)
    (from, to) = if rng.chance(0.3) { (far, near) } else { (near, far) }
    edge = network.add_edge(names[from], names[to], is_one_way: rng.chance(0.2))
    for _ in 0..rng.below(tag_limit) { network.tag_edge(edge, groups[rng.below(groups.size)]) }
  }

  network
}

// The same network, with a few, some or most of its nodes in its groups, and some or all marked.
// The marks come in a different order from the nodes.
pub fn with_failing_nodes(take network: Network, seed: Int) -> Network {
  var rng = random.stream(seed, 3)
  (groups, in_group) = (network.weights.keys(), [0.1, 0.3, 0.6][rng.below(3)])
  for node in network.nodes.keys() {
    while rng.chance(in_group) { network.tag_node(node, groups[rng.below(groups.size)]) }
  }

  is_marked = [0.3, 0.7, 1.0][rng.below(3)]
  for node in network.nodes.keys().reversed() {
    if rng.chance(is_marked) { network.mark_node(node) }
  }

  network
}

// This is for a test that runs both with and without nodes that fail.
pub fn small_network_with(do_nodes_fail: Bool, seed: Int) -> Network {
  if do_nodes_fail { with_failing_nodes(small_network(seed), seed) } else { small_network(seed) }
}
