// The words that the public claims use for "the best", "impossible" and "disconnects". They only
// look at the user's own network. Nothing here is built.

import ./networks { Network }
import ./riskpaths { Cause }
import ./routes { Flaw, Pair, Route, Way, leads, touches }

pub spec fn is_way(network: Network, way: Way, from: Str, to: Str) -> Bool {
  way.nodes.size == way.edges.size + 1
    and way.nodes[0] == from
    and way.nodes[way.edges.size] == to
    and every i, number in way.edges {
      number < network.edges.size and leads(network.edges[number], way.nodes[i], way.nodes[i + 1])
    }
}

pub spec fn is_connected(network: Network, from: Str, to: Str) -> Bool {
  any way: Way { is_way(network, way, from, to) }
}

// A route is a way that never comes back to a node.
pub spec fn is_route(network: Network, way: Way, from: Str, to: Str) -> Bool {
  is_way(network, way, from, to) and way.nodes.all_distinct(node => node)
}

pub spec fn has_two_routes(network: Network, from: Str, to: Str) -> Bool {
  any one: Way {
    any other: Way {
      is_route(network, one, from, to)
        and is_route(network, other, from, to)
        and one.edges != other.edges
    }
  }
}

// The list has those edges in order, from either end.
pub spec fn is_listed(edges: [Size], listed: [Int]) -> Bool {
  listed == edges or listed == edges.reversed()
}

pub spec fn lists_a_route(network: Network, listed: [Int], from: Str, to: Str) -> Bool {
  any way: Way {
    is_route(network, way, from, to) and is_listed(way.edges, listed)
  }
}

// It would be a way if every edge went both ways.
pub spec fn joins_up(network: Network, way: Way, from: Str, to: Str) -> Bool {
  way.nodes.size == way.edges.size + 1
    and way.nodes[0] == from
    and way.nodes[way.edges.size] == to
    and every i, number in way.edges {
      number < network.edges.size
        and (leads(network.edges[number], way.nodes[i], way.nodes[i + 1])
          or leads(network.edges[number], way.nodes[i + 1], way.nodes[i]))
    }
}

// The reason to refuse a list that isn't a route.
pub spec fn flaw_of(network: Network, listed: [Int], from: Str, to: Str) -> Flaw {
  is_joined_up = any way: Way {
    is_listed(way.edges, listed) and joins_up(network, way, from, to)
  }

  comes_back = any way: Way {
    is_listed(way.edges, listed)
      and joins_up(network, way, from, to)
      and not way.nodes.all_distinct(node => node)
  }

  if not is_joined_up {
    :does_not_join_up
  } else if comes_back {
    :comes_back
  } else {
    :goes_wrong_way
  }
}

// The network has both nodes, and every edge in the list.
pub spec fn is_known(network: Network, listed: [Int], from: Str, to: Str) -> Bool {
  network.nodes.has(from)
    and network.nodes.has(to)
    and every number in listed { 0 <= number < network.edges.size }
}

pub spec fn is_flawed(network: Network, listed: [Int], from: Str, to: Str) -> Bool {
  is_known(network, listed, from, to) and not lists_a_route(network, listed, from, to)
}

pub spec fn exposure_of(network: Network, way: Way) -> Int {
  network.weights.entry_list()
    .filter(group => touches(network, way, group.key))
    .sum(group => group.value)
}

pub spec fn is_least_exposed(network: Network, route: Route, from: Str, to: Str) -> Bool {
  every way: Way {
    if is_way(network, way, from, to) { route.exposure <= exposure_of(network, way) }
  }
}

// The weight of the groups that both touch, and then how many groups, edges and nodes they share.
pub spec fn rank_of(network: Network, one: Way, other: Way, from: Str, to: Str) -> (Int, Int) {
  groups = network.weights.entry_list()
    .filter(group => touches(network, one, group.key) and touches(network, other, group.key))
  edge_count = range_list(0, network.edges.size)
    .count(number => one.edges.has(number) and other.edges.has(number))
  nodes = network.marked_nodes.keys()
    .filter(node => node != from and node != to and one.nodes.has(node) and other.nodes.has(node))
  (groups.sum(group => group.value), groups.size + edge_count + nodes.size)
}

pub spec fn is_least_shared(network: Network, pair: Pair, from: Str, to: Str) -> Bool {
  rank =
    (pair.shared_risk, pair.shared_groups.size + pair.shared_edges.size + pair.shared_nodes.size)
  every one: Way {
    every other: Way {
      if is_way(network, one, from, to) and is_way(network, other, from, to) {
        rank <= rank_of(network, one, other, from, to)
      }
    }
  }
}

// There are two ways that no one failure can take down. This doesn't look at any weight.
pub spec fn has_safe_pair(network: Network, from: Str, to: Str) -> Bool {
  any one: Way {
    any other: Way {
      is_way(network, one, from, to)
        and is_way(network, other, from, to)
        and not routes.can_fail_together(network, one, other, from, to)
    }
  }
}

pub spec fn is_broken_by(network: Network, way: Way, cause: Cause) -> Bool {
  match cause {
    :group(name) => touches(network, way, name)
    :edge(number) => way.edges.has(number)
    :node(name) => network.marked_nodes.has(name) and way.nodes.has(name)
  }
}

pub spec fn disconnects(network: Network, cause: Cause, from: Str, to: Str) -> Bool {
  every way: Way {
    if is_way(network, way, from, to) { is_broken_by(network, way, cause) }
  }
}

pub spec fn is_an_end(cause: Cause, from: Str, to: Str) -> Bool {
  cause is :node(name) and (name == from or name == to)
}

pub spec fn is_single_cause(network: Network, cause: Cause, from: Str, to: Str) -> Bool {
  disconnects(network, cause, from, to) and not is_an_end(cause, from, to)
}

// It's the failure of an end itself, or of a group that an end is in.
spec fn is_from_an_end(network: Network, cause: Cause, from: Str, to: Str) -> Bool {
  is_an_end(cause, from, to)
    or (cause is :group(name) and routes.is_at_an_end(network, name, from, to))
}

// Any one failure that takes down both ways comes from an end. This doesn't look at any weight.
pub spec fn is_safe_but_for_ends(
  network: Network,
  one: Way,
  other: Way,
  from: Str,
  to: Str,
) -> Bool {
  every cause: Cause {
    if is_broken_by(network, one, cause) and is_broken_by(network, other, cause) {
      is_from_an_end(network, cause, from, to)
    }
  }
}

pub spec fn has_safe_pair_but_for_ends(network: Network, from: Str, to: Str) -> Bool {
  any one: Way {
    any other: Way {
      is_way(network, one, from, to)
        and is_way(network, other, from, to)
        and is_safe_but_for_ends(network, one, other, from, to)
    }
  }
}

pub spec fn is_true_about_ends(network: Network, pair: Pair, from: Str, to: Str) -> Bool {
  pair.is_independent_but_for_ends() == is_safe_but_for_ends(
    network,
    routes.way_of(pair.main),
    routes.way_of(pair.backup),
    from,
    to,
  ) and (pair.is_independent_but_for_ends() or not pair.is_independent())
}
