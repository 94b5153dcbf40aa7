// The words that the public claims are written in. They only look at the user's own network.
// Nothing here is built.

import ./networks { Edge, Network }
import ./riskpaths { Cause }
import ./routes { Flaw, Pair, Route }

// Ways and

// Any way through a network, even one that comes back to a node. Every route is one.
pub spec data Way { nodes: List<Text>, edges: List<Size> }

pub spec fn way_of(route: Route) -> Way { Way { nodes: route.nodes, edges: route.edges } }

pub spec fn leads(edge: Edge, from: Text, to: Text) -> Bool {
  (edge.from == from and edge.to == to)
    or (not edge.is_one_way and edge.from == to and edge.to == from)
}

pub spec fn is_way(network: Network, way: Way, from: Str, to: Str) -> Bool {
  way.nodes.size == way.edges.size + 1
    and way.nodes[0] == from
    and way.nodes[way.edges.size] == to
    and every i, number in way.edges {
      number < network.edges.size and leads(network.edges[number], way.nodes[i], way.nodes[i + 1])
    }
}

pub spec fn is_connected(network: Network, from: Str, to: Str) -> Bool {
  any way: Way { is_way(network, way, from, to) }
}

// A route is a way that never comes back to a node.
pub spec fn is_route(network: Network, way: Way, from: Str, to: Str) -> Bool {
  is_way(network, way, from, to) and way.nodes.all_distinct(node => node)
}

pub spec fn has_two_routes(network: Network, from: Str, to: Str) -> Bool {
  any one: Way {
    any other: Way {
      is_route(network, one, from, to)
        and is_route(network, other, from, to)
        and one.edges != other.edges
    }
  }
}

// The lists that the user gives.

// The list has those edges in order, from either end.
pub spec fn is_listed(edges: [Size], listed: [Int]) -> Bool {
  listed == edges or listed == edges.reversed()
}

pub spec fn lists_a_route(network: Network, listed: [Int], from: Str, to: Str) -> Bool {
  any way: Way {
    is_route(network, way, from, to) and is_listed(way.edges, listed)
  }
}

// It would be a way if every edge went both ways.
pub spec fn joins_up(network: Network, way: Way, from: Str, to: Str) -> Bool {
  way.nodes.size == way.edges.size + 1
    and way.nodes[0] == from
    and way.nodes[way.edges.size] == to
    and every i, number in way.edges {
      number < network.edges.size
        and (leads(network.edges[number], way.nodes[i], way.nodes[i + 1])
          or leads(network.edges[number], way.nodes[i + 1], way.nodes[i]))
    }
}

// The reason to refuse a list that isn't a route.
pub spec fn flaw_of(network: Network, listed: [Int], from: Str, to: Str) -> Flaw {
  is_joined_up = any way: Way {
    is_listed(way.edges, listed) and joins_up(network, way, from, to)
  }

  comes_back = any way: Way {
    is_listed(way.edges, listed)
      and joins_up(network, way, from, to)
      and not way.nodes.all_distinct(node => node)
  }

  if not is_joined_up {
    :does_not_join_up
  } else if comes_back {
    :comes_back
  } else {
    :goes_wrong_way
  }
}

// The network has both nodes, and every edge in the list.
pub spec fn is_known(network: Network, listed: [Int], from: Str, to: Str) -> Bool {
  network.nodes.has(from)
    and network.nodes.has(to)
    and every number in listed { 0 <= number < network.edges.size }
}

pub spec fn is_flawed(network: Network, listed: [Int], from: Str, to: Str) -> Bool {
  is_known(network, listed, from, to) and not lists_a_route(network, listed, from, to)
}

// What a way risks, and what a Route or a Pair has to say about it.

pub spec fn is_in(network: Network, node: Str, group: Str) -> Bool {
  network.node_groups.get(node) is some(groups) and groups.has(group)
}

pub spec fn is_at_an_end(network: Network, group: Str, from: Str, to: Str) -> Bool {
  is_in(network, from, group) or is_in(network, to, group)
}

// It's marked, and isn't one of the two ends.
pub spec fn can_fail_between(network: Network, node: Str, from: Str, to: Str) -> Bool {
  network.marked_nodes.has(node) and node != from and node != to
}

pub spec fn touches(network: Network, way: Way, group: Text) -> Bool {
  (any number in way.edges {
    number < network.edges.size and network.edges[number].groups.has(group)
  }) or any node in way.nodes { is_in(network, node, group) }
}

pub spec fn is_true_route(network: Network, route: Route, from: Str, to: Str) -> Bool {
  is_route(network, way_of(route), from, to) and has_true_exposure(network, route)
}

// A search's pair, whose main route is the less exposed.
pub spec fn is_true_pair(network: Network, pair: Pair, from: Str, to: Str) -> Bool {
  is_true_pair_in_any_order(network, pair, from, to) and pair.main.exposure <= pair.backup.exposure
}

pub spec fn is_true_pair_in_any_order(network: Network, pair: Pair, from: Str, to: Str) -> Bool {
  is_true_route(network, pair.main, from, to)
    and is_true_route(network, pair.backup, from, to)
    and pair.main.edges != pair.backup.edges
    and has_true_overlap(network, pair, from, to)
    and pair.is_independent()
      == not can_fail_together(network, way_of(pair.main), way_of(pair.backup), from, to)
}

// This goes through the network's groups and not along the route, so none can count twice.
pub spec fn has_true_exposure(network: Network, route: Route) -> Bool {
  touched = network.weights.entry_list().filter(group => touches(network, way_of(route), group.key))
  route.groups == touched.map(group => group.key)
    and route.exposure == touched.sum(group => group.value)
}

pub spec fn has_true_overlap(network: Network, pair: Pair, from: Str, to: Str) -> Bool {
  shared = network.weights.entry_list().filter(group => {
    touches(network, way_of(pair.main), group.key)
      and touches(network, way_of(pair.backup), group.key)
  })

  pair.shared_edges == pair.main.edges.filter(number => pair.backup.edges.has(number))
    and pair.shared_nodes == pair.main.nodes.filter(
      node => can_fail_between(network, node, from, to) and pair.backup.nodes.has(node)
    )
    and pair.shared_groups == shared.map(group => group.key)
    and pair.shared_risk == shared.sum(group => group.value)
    and pair.end_groups == groups_at_ends(network, from, to)
}

pub spec fn groups_at_ends(network: Network, from: Str, to: Str) -> [Text] {
  network.weights.entry_list()
    .filter(group => is_at_an_end(network, group.key, from, to))
    .map(group => group.key)
}

// The harm that a backup is for: one failure, other than of an end by itself, takes down both ways.
// This doesn't look at any weight, or at what a Route says about its groups.
pub spec fn can_fail_together(network: Network, one: Way, other: Way, from: Str, to: Str) -> Bool {
  (any number in one.edges { other.edges.has(number) })
    or (any node in one.nodes {
      can_fail_between(network, node, from, to) and other.nodes.has(node)
    })
    or any group: Text {
      touches(network, one, group) and touches(network, other, group)
    }
}

// The best route, and the best pair.

pub spec fn exposure_of(network: Network, way: Way) -> Int {
  network.weights.entry_list()
    .filter(group => touches(network, way, group.key))
    .sum(group => group.value)
}

pub spec fn is_least_exposed(network: Network, route: Route, from: Str, to: Str) -> Bool {
  every way: Way {
    if is_way(network, way, from, to) { route.exposure <= exposure_of(network, way) }
  }
}

// The weight of the groups that both touch, and then how many groups, edges and nodes they share.
pub spec fn rank_of(network: Network, one: Way, other: Way, from: Str, to: Str) -> (Int, Int) {
  groups = network.weights.entry_list()
    .filter(group => touches(network, one, group.key) and touches(network, other, group.key))
  edge_count = range_list(0, network.edges.size)
    .count(number => one.edges.has(number) and other.edges.has(number))
  nodes = network.marked_nodes.keys()
    .filter(node => node != from and node != to and one.nodes.has(node) and other.nodes.has(node))
  (groups.sum(group => group.value), groups.size + edge_count + nodes.size)
}

pub spec fn is_least_shared(network: Network, pair: Pair, from: Str, to: Str) -> Bool {
  rank =
    (pair.shared_risk, pair.shared_groups.size + pair.shared_edges.size + pair.shared_nodes.size)
  every one: Way {
    every other: Way {
      if is_way(network, one, from, to) and is_way(network, other, from, to) {
        rank <= rank_of(network, one, other, from, to)
      }
    }
  }
}

// There are two ways that no one failure can take down. This doesn't look at any weight.
pub spec fn has_safe_pair(network: Network, from: Str, to: Str) -> Bool {
  any one: Way {
    any other: Way {
      is_way(network, one, from, to)
        and is_way(network, other, from, to)
        and not can_fail_together(network, one, other, from, to)
    }
  }
}

// What one failure can do.

pub spec fn is_broken_by(network: Network, way: Way, cause: Cause) -> Bool {
  match cause {
    :group(name) => touches(network, way, name)
    :edge(number) => way.edges.has(number)
    :node(name) => network.marked_nodes.has(name) and way.nodes.has(name)
  }
}

pub spec fn disconnects(network: Network, cause: Cause, from: Str, to: Str) -> Bool {
  every way: Way {
    if is_way(network, way, from, to) { is_broken_by(network, way, cause) }
  }
}

pub spec fn is_an_end(cause: Cause, from: Str, to: Str) -> Bool {
  cause is :node(name) and (name == from or name == to)
}

pub spec fn is_single_cause(network: Network, cause: Cause, from: Str, to: Str) -> Bool {
  disconnects(network, cause, from, to) and not is_an_end(cause, from, to)
}

// It's the failure of an end itself, or of a group that an end is in.
spec fn is_from_an_end(network: Network, cause: Cause, from: Str, to: Str) -> Bool {
  is_an_end(cause, from, to) or (cause is :group(name) and is_at_an_end(network, name, from, to))
}

// Any one failure that takes down both ways comes from an end. This doesn't look at any weight.
pub spec fn is_safe_but_for_ends(
  network: Network,
  one: Way,
  other: Way,
  from: Str,
  to: Str,
) -> Bool {
  every cause: Cause {
    if is_broken_by(network, one, cause) and is_broken_by(network, other, cause) {
      is_from_an_end(network, cause, from, to)
    }
  }
}

pub spec fn has_safe_pair_but_for_ends(network: Network, from: Str, to: Str) -> Bool {
  any one: Way {
    any other: Way {
      is_way(network, one, from, to)
        and is_way(network, other, from, to)
        and is_safe_but_for_ends(network, one, other, from, to)
    }
  }
}

pub spec fn is_true_about_ends(network: Network, pair: Pair, from: Str, to: Str) -> Bool {
  pair.is_independent_but_for_ends()
      == is_safe_but_for_ends(network, way_of(pair.main), way_of(pair.backup), from, to)
    and (pair.is_independent_but_for_ends() or not pair.is_independent())
}
