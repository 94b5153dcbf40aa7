// The words that the public claims use for "the best", "impossible" and "disconnects". They only
// look at the user's own network. Nothing here is built.

import ./networks { Network }
import ./riskpaths { Cause }
import ./routes { Pair, Route, leads, touches }

// Any way through a network, even one that comes back to a node. Every route is one.
pub spec data Way { nodes: List<Text>, edges: List<Size> }

pub spec fn is_way(network: Network, way: Way, from: Str, to: Str) -> Bool {
  way.nodes.size == way.edges.size + 1
    and way.nodes[0] == from
    and way.nodes[way.edges.size] == to
    and every i, number in way.edges {
      number < network.edges.size and leads(network.edges[number], way.nodes[i], way.nodes[i + 1])
    }
}

pub spec fn is_connected(network: Network, from: Str, to: Str) -> Bool {
  any way: Way { is_way(network, way, from, to) }
}

// A route is a way that never comes back to a node.
pub spec fn is_route(network: Network, way: Way, from: Str, to: Str) -> Bool {
  is_way(network, way, from, to) and way.nodes.all_distinct(node => node)
}

pub spec fn has_two_routes(network: Network, from: Str, to: Str) -> Bool {
  any one: Way {
    any other: Way {
      is_route(network, one, from, to)
        and is_route(network, other, from, to)
        and one.edges != other.edges
    }
  }
}

pub spec fn exposure_of(network: Network, edges: [Size]) -> Int {
  network.weights.entry_list()
    .filter(group => touches(network, edges, group.key))
    .sum(group => group.value)
}

pub spec fn is_least_exposed(network: Network, route: Route, from: Str, to: Str) -> Bool {
  every way: Way {
    if is_way(network, way, from, to) { route.exposure <= exposure_of(network, way.edges) }
  }
}

// The weight of the groups that both touch, and then how many groups and edges they share.
pub spec fn rank_of(network: Network, one: [Size], other: [Size]) -> (Int, Int) {
  groups = network.weights.entry_list()
    .filter(group => touches(network, one, group.key) and touches(network, other, group.key))
  edge_count =
    range_list(0, network.edges.size).count(number => one.has(number) and other.has(number))
  (groups.sum(group => group.value), groups.size + edge_count)
}

pub spec fn is_least_shared(network: Network, pair: Pair, from: Str, to: Str) -> Bool {
  rank = (pair.shared_risk, pair.shared_groups.size + pair.shared_edges.size)
  every one: Way {
    every other: Way {
      if is_way(network, one, from, to) and is_way(network, other, from, to) {
        rank <= rank_of(network, one.edges, other.edges)
      }
    }
  }
}

// There are two ways that no one failure can take down. This doesn't look at any weight.
pub spec fn has_safe_pair(network: Network, from: Str, to: Str) -> Bool {
  any one: Way {
    any other: Way {
      is_way(network, one, from, to)
        and is_way(network, other, from, to)
        and not routes.can_fail_together(network, one.edges, other.edges)
    }
  }
}

pub spec fn is_broken_by(network: Network, way: Way, cause: Cause) -> Bool {
  match cause {
    :group(name) => touches(network, way.edges, name)
    :edge(number) => way.edges.has(number)
    :node(name) => network.marked_nodes.has(name) and way.nodes.has(name)
  }
}

pub spec fn disconnects(network: Network, cause: Cause, from: Str, to: Str) -> Bool {
  every way: Way {
    if is_way(network, way, from, to) { is_broken_by(network, way, cause) }
  }
}
