// Why what's proved of a layout's walks is true of the ways through the user's network. Nothing
// here is built.

import ../layouts { Layout }
import ../networks { Network }
import ../riskpaths { Cause }
import ../route_search
import ../routes { Pair, Route, touches }
import ../rules { Way, is_way }
import ../walks { Walk, is_walk, meets, node_after }

// The arcs are those edges, each in some direction.
pub spec fn runs_along(layout: Layout, arcs: [Int], edges: [Size]) -> Bool {
  arcs.size == edges.size and every i, arc in arcs { layout.is_arc(arc) and arc / 2 == edges[i] }
}

// The walk and the way are the same, node for node and edge for edge.
pub spec fn are_alike(layout: Layout, network: Network, arcs: [Int], way: Way) -> Bool {
  runs_along(layout, arcs, way.edges)
    and way.nodes.size == arcs.size + 1
    and every i, node in way.nodes {
      (network.nodes.position(node) else -1) == node_after(layout, arcs, layout.start, i)
    }
}

pub spec fn walk_for(network: Network, way: Way) -> Walk {
  opaque

  claim result.arcs.size == way.edges.size
  claim every i, arc in result.arcs { arc == arc_for(network, way, i) }

  Walk { arcs: range_list(0, way.edges.size).map(i => arc_for(network, way, i)) }
}

spec fn arc_for(network: Network, way: Way, i: Int) -> Int {
  number = way.edges.get(i) else return 0
  is_forward = network.edges.get(number) is some(edge)
    and way.nodes.get(i) == edge.from
    and way.nodes.get(i + 1) == edge.to
  2 * Int(number) + if is_forward { 0 } else { 1 }
}

pub proof fn way_is_a_walk(layout: Layout, network: Network, from: Str, to: Str, way: Way) {
  require layout.stands_for(network, from, to) and is_way(network, way, from, to)

  arcs = walk_for(network, way).arcs
  claim is_walk(layout, arcs, []) and are_alike(layout, network, arcs, way)

  prove every i, arc in arcs {
    layout.is_arc(arc)
      and arc / 2 == way.edges[i]
      and (network.nodes.position(way.nodes[i]) else -1) == layout.tail_of(arc)
      and (network.nodes.position(way.nodes[i + 1]) else -1) == layout.head_of(arc)
  }
}

spec fn name_of(network: Network, node: Int) -> Text {
  if 0 <= node < network.nodes.size { network.nodes.key_at(node) } else { "" }
}

pub spec fn way_for(layout: Layout, network: Network, arcs: [Int]) -> Way {
  opaque

  claim result.edges.size == arcs.size and result.nodes.size == arcs.size + 1
  claim every i, arc in arcs {
    if layout.is_arc(arc) { result.edges[i] == arc / 2 }
  }

  claim every i, node in result.nodes {
    node == name_of(network, node_after(layout, arcs, layout.start, i))
  }

  Way {
    nodes: range_list(0, arcs.size + 1)
      .map(i => name_of(network, node_after(layout, arcs, layout.start, i))),
    edges: arcs.map(arc => Size.of(if layout.is_arc(arc) { arc / 2 } else { 0 }) else 0),
  }
}

pub proof fn walk_is_a_way(layout: Layout, network: Network, from: Str, to: Str, arcs: [Int]) {
  require layout.stands_for(network, from, to) and is_walk(layout, arcs, [])

  way = way_for(layout, network, arcs)
  claim is_way(network, way, from, to) and runs_along(layout, arcs, way.edges)

  prove every i, number in way.edges {
    number < network.edges.size
      and routes.leads(network.edges[number], way.nodes[i], way.nodes[i + 1])
  } by {
    prove layout.is_arc(arcs[i])
      and way.nodes[i] == name_of(network, layout.tail_of(arcs[i]))
      and way.nodes[i + 1] == name_of(network, layout.head_of(arcs[i]))
  }
}

pub proof fn meets_the_same(
  layout: Layout,
  network: Network,
  from: Str,
  to: Str,
  arcs: [Int],
  edges: [Size],
) {
  require layout.stands_for(network, from, to) and runs_along(layout, arcs, edges)
  claim every group, entry in network.weights.entry_list() {
    meets(layout, arcs, group) == touches(network, edges, entry.key)
  }

  claim every edge in 0..network.edges.size {
    meets(layout, arcs, layout.group_count + edge) == edges.has(edge)
  }

  prove every group, entry in network.weights.entry_list() {
    every i, arc in arcs {
      layout.fails_with(arc, group) == network.edges[edges[i]].groups.has(entry.key)
    }
  }
}

pub proof fn is_connected_alike(layout: Layout, network: Network, from: Str, to: Str) {
  require layout.stands_for(network, from, to)
  claim walks.is_joined(layout, []) == rules.is_connected(network, from, to)

  prove every way: Way {
    if is_way(network, way, from, to) { walks.is_joined(layout, []) }
  } by {
    way_is_a_walk(layout, network, from, to, way)
  }

  prove every walk: Walk {
    if is_walk(layout, walk.arcs, []) { rules.is_connected(network, from, to) }
  } by {
    walk_is_a_way(layout, network, from, to, walk.arcs)
  }
}

proof fn route_is_a_path(layout: Layout, network: Network, from: Str, to: Str, way: Way) {
  require layout.stands_for(network, from, to) and rules.is_route(network, way, from, to)

  arcs = walk_for(network, way).arcs
  claim walks.is_path(layout, arcs) and runs_along(layout, arcs, way.edges)

  way_is_a_walk(layout, network, from, to, way)
}

pub proof fn has_no_two_routes(layout: Layout, network: Network, from: Str, to: Str) {
  require layout.stands_for(network, from, to)
  claim if walks.has_one_path_at_most(layout) { not rules.has_two_routes(network, from, to) }

  prove every one: Way {
    every other: Way {
      if walks.has_one_path_at_most(layout)
          and rules.is_route(network, one, from, to)
          and rules.is_route(network, other, from, to) {
        one.edges == other.edges
      }
    }
  } by {
    // Both routes are paths, so they're the same one.
    route_is_a_path(layout, network, from, to, one)
    route_is_a_path(layout, network, from, to, other)
  }
}

pub proof fn shows_two_routes(network: Network, from: Str, to: Str, one: Route, other: Route) {
  require routes.is_true_route(network, one, from, to)
    and routes.is_true_route(network, other, from, to)
  require one.edges != other.edges
  claim rules.has_two_routes(network, from, to)

  prove rules.is_route(network, Way { nodes: one.nodes, edges: one.edges }, from, to)
  prove rules.is_route(network, Way { nodes: other.nodes, edges: other.edges }, from, to)
}

proof fn is_exposed_alike(
  layout: Layout,
  network: Network,
  from: Str,
  to: Str,
  arcs: [Int],
  edges: [Size],
) {
  require layout.stands_for(network, from, to) and runs_along(layout, arcs, edges)
  claim walks.cost_of(layout, layout.weights, arcs) == rules.exposure_of(network, edges)

  meets_the_same(layout, network, from, to, arcs, edges)
  entries = network.weights.entry_list()
  terms = range_list(0, layout.weights.size)
    .map(cause => if meets(layout, arcs, cause) { Int(layout.weights[cause]) } else { 0 })
  prove terms.sum() == terms[..entries.size].sum()
}

pub proof fn is_least_exposed_alike(
  layout: Layout,
  network: Network,
  from: Str,
  to: Str,
  path: [Int],
  route: Route,
) {
  require layout.stands_for(network, from, to) and runs_along(layout, path, route.edges)
  require routes.is_true_route(network, route, from, to)
    and route_search.is_least_exposed(layout, path)
  claim rules.is_least_exposed(network, route, from, to)

  is_exposed_alike(layout, network, from, to, path, route.edges)
  prove every way: Way {
    if is_way(network, way, from, to) { route.exposure <= rules.exposure_of(network, way.edges) }
  } by {
    way_is_a_walk(layout, network, from, to, way)
    is_exposed_alike(layout, network, from, to, walk_for(network, way).arcs, way.edges)
  }
}

proof fn ranks_alike(
  layout: Layout,
  network: Network,
  from: Str,
  to: Str,
  one: [Int],
  other: [Int],
  one_edges: [Size],
  other_edges: [Size],
) {
  require layout.stands_for(network, from, to)
  require runs_along(layout, one, one_edges) and runs_along(layout, other, other_edges)
  claim walks.rank_of(layout, one, other) == rules.rank_of(network, one_edges, other_edges)

  meets_the_same(layout, network, from, to, one, one_edges)
  meets_the_same(layout, network, from, to, other, other_edges)
  entries = network.weights.entry_list()
  causes = range_list(0, layout.weights.size)
  terms = causes.map(cause => if walks.both_meet(layout, one, other, cause) {
    Int(layout.weights[cause])
  } else {
    0
  })

  prove terms[..entries.size]
    == entries.map(
      group => if touches(network, one_edges, group.key)
          and touches(network, other_edges, group.key) {
        group.value
      } else {
        0
      }
    )
  prove terms[entries.size..].sum() == 0
  prove walks.shared_weight(layout, one, other) == terms.sum()
  prove walks.shared_weight(layout, one, other) == rules.rank_of(network, one_edges, other_edges).0

  flags = causes.map(cause => walks.both_meet(layout, one, other, cause))
  prove flags[..entries.size] == entries.map(
    group => touches(network, one_edges, group.key) and touches(network, other_edges, group.key)
  )
  prove flags[entries.size..] == range_list(0, network.edges.size)
    .map(number => one_edges.has(number) and other_edges.has(number))
  prove walks.shared_count(layout, one, other) == flags.count(flag => flag)
  prove flags.count(flag => flag)
    == flags[..entries.size].count(flag => flag) + flags[entries.size..].count(flag => flag)
}

// A route takes no edge twice, so a pair's own figures are its rank.
proof fn has_its_rank(network: Network, pair: Pair, from: Str, to: Str) {
  require routes.is_true_pair(network, pair, from, to)
  claim (pair.shared_risk, pair.shared_groups.size + pair.shared_edges.size)
    == rules.rank_of(network, pair.main.edges, pair.backup.edges)

  prove pair.main.edges.all_distinct(number => number)
  prove pair.shared_edges.all_distinct(number => number)

  numbers = range_list(0, network.edges.size)
  ones = numbers.map(_ => 1)
  walks.sums_members(pair.shared_edges, ones)
  prove pair.shared_edges.sum(number => ones.get(number) else 0) == pair.shared_edges.size
  prove pair.shared_edges.size
    == numbers.count(number => pair.main.edges.has(number) and pair.backup.edges.has(number))
}

pub spec fn runs_along_both(layout: Layout, main: [Int], backup: [Int], pair: Pair) -> Bool {
  runs_along(layout, main, pair.main.edges) and runs_along(layout, backup, pair.backup.edges)
}

pub proof fn is_least_shared_alike(
  layout: Layout,
  network: Network,
  from: Str,
  to: Str,
  first: [Int],
  second: [Int],
  pair: Pair,
) {
  require layout.stands_for(network, from, to) and routes.is_true_pair(network, pair, from, to)
  require runs_along_both(layout, first, second, pair)
    or runs_along_both(layout, second, first, pair)
  require walks.shares_least(layout, first, second)
  claim rules.is_least_shared(network, pair, from, to)

  (main, backup) = if runs_along_both(layout, first, second, pair) {
    (first, second)
  } else {
    (second, first)
  }

  walks.ranks_either_way(layout, first, second)
  has_its_rank(network, pair, from, to)
  ranks_alike(layout, network, from, to, main, backup, pair.main.edges, pair.backup.edges)
  prove every one: Way {
    every other: Way {
      if is_way(network, one, from, to) and is_way(network, other, from, to) {
        walks.rank_of(layout, main, backup) <= rules.rank_of(network, one.edges, other.edges)
      }
    }
  } by {
    // Both ways are walks, so the search has allowed for them.
    way_is_a_walk(layout, network, from, to, one)
    way_is_a_walk(layout, network, from, to, other)
    ranks_alike(
      layout,
      network,
      from,
      to,
      walk_for(network, one).arcs,
      walk_for(network, other).arcs,
      one.edges,
      other.edges,
    )
  }
}

pub proof fn is_safe_if_any_is(network: Network, pair: Pair, from: Str, to: Str) {
  require rules.is_least_shared(network, pair, from, to)
    and routes.is_true_pair(network, pair, from, to)
  claim if rules.has_safe_pair(network, from, to) { pair.is_independent() }

  prove pair.shared_risk >= 0
  prove every one: Way {
    every other: Way {
      if is_way(network, one, from, to)
          and is_way(network, other, from, to)
          and not routes.can_fail_together(network, one.edges, other.edges) {
        pair.is_independent()
      }
    }
  } by {
    prove every group in network.weights.entry_list() {
      not (touches(network, one.edges, group.key) and touches(network, other.edges, group.key))
    }

    prove rules.rank_of(network, one.edges, other.edges) == (0, 0)
  }
}

// A cause's number in the layout, or -1 if the network has no such group or edge.
pub spec fn number_of(network: Network, cause: Cause) -> Int {
  match cause {
    :group(name) => network.weights.position(name) else -1
    :edge(number) => if number < network.edges.size { network.weights.size + number } else { -1 }
    :node(_) => -1
  }
}

proof fn is_broken_alike(
  layout: Layout,
  network: Network,
  from: Str,
  to: Str,
  arcs: [Int],
  way: Way,
  cause: Cause,
) {
  require layout.stands_for(network, from, to) and runs_along(layout, arcs, way.edges)
  claim rules.is_broken_by(network, way, cause) == meets(layout, arcs, number_of(network, cause))
}

pub proof fn disconnects_alike(layout: Layout, network: Network, from: Str, to: Str, cause: Cause) {
  require layout.stands_for(network, from, to)

  number = number_of(network, cause)
  claim walks.is_cut(layout, [], number) == rules.disconnects(network, cause, from, to)

  prove every way: Way {
    if is_way(network, way, from, to) and walks.is_cut(layout, [], number) {
      rules.is_broken_by(network, way, cause)
    }
  } by {
    way_is_a_walk(layout, network, from, to, way)
    walks.meets_cut(layout, walk_for(network, way).arcs, [], number)
    is_broken_alike(layout, network, from, to, walk_for(network, way).arcs, way, cause)
  }

  prove every walk: Walk {
    if is_walk(layout, walk.arcs, [number]) { not rules.disconnects(network, cause, from, to) }
  } by {
    walk_is_a_way(layout, network, from, to, walk.arcs)
    is_broken_alike(
      layout,
      network,
      from,
      to,
      walk.arcs,
      way_for(layout, network, walk.arcs),
      cause,
    )
  }
}

pub proof fn only_causes_cut(layout: Layout, path: [Int]) {
  require is_walk(layout, path, [])
  claim every cause: Int {
    if walks.is_cut(layout, [], cause) { 0 <= cause < layout.weights.size }
  }
}
