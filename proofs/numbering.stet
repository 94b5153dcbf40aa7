// Why what's proved of a layout's walks is true of the ways through the user's network. Nothing
// here is built.

import ../layouts { Layout, entry_in, exit_in }
import ../networks { Network }
import ../riskpaths { Cause }
import ../route_search
import ../routes { Pair, Route }
import ../rules { Way, is_way, touches, way_of }
import ../walks { Walk, is_walk, meets, node_after, takes }

// They take the same edges.
pub spec fn runs_along(layout: Layout, arcs: [Int], edges: [Size]) -> Bool {
  every edge: Size {
    edges.has(edge) == (edge < layout.edge_count and takes(arcs, edge))
  }
}

pub spec fn are_alike(
  layout: Layout,
  network: Network,
  from: Str,
  to: Str,
  arcs: [Int],
  way: Way,
) -> Bool {
  is_walk(layout, arcs, [])
    and is_way(network, way, from, to)
    and runs_along(layout, arcs, way.edges)
}

// The arcs from a node's entry to its exit.
spec fn through(layout: Layout, node: Str) -> [Int] {
  site = layout.sites.position(node) else return []
  [2 * (layout.edge_count + site)]
}

proof fn leads_through(layout: Layout, network: Network, from: Str, to: Str, node: Text) {
  require layout.stands_for(network, from, to) and network.nodes.has(node)
  claim walks.leads(
    layout,
    through(layout, node),
    entry_in(network, node),
    exit_in(network, layout.sites, node),
  )
  claim every arc in through(layout, node) { arc / 2 >= layout.edge_count }
}

spec fn arc_for(network: Network, way: Way, i: Int) -> Int {
  number = way.edges.get(i) else return 0
  is_forward = network.edges.get(number) is some(edge)
    and way.nodes.get(i) == edge.from
    and way.nodes.get(i + 1) == edge.to
  2 * Int(number) + if is_forward { 0 } else { 1 }
}

proof fn leads_along(layout: Layout, network: Network, from: Str, to: Str, way: Way, i: Int) {
  require layout.stands_for(network, from, to)
    and is_way(network, way, from, to)
    and 0 <= i < way.edges.size

  arc = arc_for(network, way, i)
  claim walks.leads(
    layout,
    [arc],
    exit_in(network, layout.sites, way.nodes[i]),
    entry_in(network, way.nodes[i + 1]),
  )
  claim arc / 2 == way.edges[i]
    and way.edges[i] < layout.edge_count
    and network.nodes.has(way.nodes[i + 1])

  prove layout.head_of(arc) == entry_in(network, way.nodes[i + 1])
}

// The arcs for a way's first edges, as far as the exit of the node after them.
spec fn arcs_for(layout: Layout, network: Network, way: Way, count: Int) -> [Int] {
  decreases count

  if not 0 <= count < way.nodes.size { return [] }
  if count == 0 { return through(layout, way.nodes[0]) }
  arcs_for(layout, network, way, count - 1)
    + [arc_for(network, way, count - 1)]
    + through(layout, way.nodes[count])
}

proof fn begins_a_walk(layout: Layout, network: Network, from: Str, to: Str, way: Way, count: Int) {
  require layout.stands_for(network, from, to)
    and is_way(network, way, from, to)
    and 0 <= count <= way.edges.size
  decreases count

  arcs = arcs_for(layout, network, way, count)
  claim walks.leads(layout, arcs, layout.start, exit_in(network, layout.sites, way.nodes[count]))
  claim runs_along(layout, arcs, way.edges[..count])

  node = way.nodes[count]
  if count == 0 {
    leads_through(layout, network, from, to, node)
  } else {
    begins_a_walk(layout, network, from, to, way, count - 1)
    leads_along(layout, network, from, to, way, count - 1)
    leads_through(layout, network, from, to, node)
  }
}

pub spec fn walk_for(layout: Layout, network: Network, way: Way) -> Walk {
  opaque
  Walk { arcs: arcs_for(layout, network, way, way.edges.size) }
}

pub proof fn way_is_a_walk(layout: Layout, network: Network, from: Str, to: Str, way: Way) {
  require layout.stands_for(network, from, to) and is_way(network, way, from, to)
  claim are_alike(layout, network, from, to, walk_for(layout, network, way).arcs, way)

  begins_a_walk(layout, network, from, to, way, way.edges.size)
}

// A site's entry and its exit have the same name.
spec fn name_of(layout: Layout, network: Network, node: Int) -> Text {
  site = node - network.nodes.size
  if 0 <= site < layout.sites.size { return layout.sites.key_at(site) }
  if 0 <= node < network.nodes.size { network.nodes.key_at(node) } else { "" }
}

proof fn names_its_ends(layout: Layout, network: Network, from: Str, to: Str, arc: Int) {
  require layout.stands_for(network, from, to) and layout.is_arc(arc)

  (tail, head) =
    (name_of(layout, network, layout.tail_of(arc)), name_of(layout, network, layout.head_of(arc)))
  claim if arc / 2 < layout.edge_count {
    rules.leads(network.edges[arc / 2], tail, head)
      and layout.tail_of(arc) == exit_in(network, layout.sites, tail)
      and layout.head_of(arc) == entry_in(network, head)
  } else {
    tail == head
      and head == layout.sites.key_at(arc / 2 - layout.edge_count)
      and layout.tail_of(arc) == entry_in(network, tail)
      and layout.head_of(arc) == exit_in(network, layout.sites, head)
  }
}

// The way that a walk's first arcs take.
pub spec fn way_for(layout: Layout, network: Network, arcs: [Int], count: Int) -> Way {
  decreases count

  if not 0 < count <= arcs.size {
    return Way { nodes: [name_of(layout, network, layout.start)], edges: [] }
  }

  (before, arc) = (way_for(layout, network, arcs, count - 1), arcs[count - 1])
  if not 0 <= arc < 2 * layout.edge_count { return before }
  Way {
    nodes: before.nodes + [name_of(layout, network, layout.head_of(arc))],
    edges: before.edges + [Size.of(arc / 2) else 0],
  }
}

proof fn begins_a_way(
  layout: Layout,
  network: Network,
  from: Str,
  to: Str,
  arcs: [Int],
  count: Int,
) {
  require layout.stands_for(network, from, to)
    and is_walk(layout, arcs, [])
    and 0 <= count <= arcs.size
  decreases count

  way = way_for(layout, network, arcs, count)
  claim is_way(
    network,
    way,
    from,
    name_of(layout, network, node_after(layout, arcs, layout.start, count)),
  )
  claim runs_along(layout, arcs[..count], way.edges)

  if count > 0 {
    begins_a_way(layout, network, from, to, arcs, count - 1)
    names_its_ends(layout, network, from, to, arcs[count - 1])
  }
}

pub proof fn walk_is_a_way(layout: Layout, network: Network, from: Str, to: Str, arcs: [Int]) {
  require layout.stands_for(network, from, to) and is_walk(layout, arcs, [])
  claim are_alike(layout, network, from, to, arcs, way_for(layout, network, arcs, arcs.size))

  begins_a_way(layout, network, from, to, arcs, arcs.size)
}

// A walk that comes to a site goes through its link, which is the only way out of its entry and the
// only way in to its exit.
proof fn takes_its_link(
  layout: Layout,
  network: Network,
  from: Str,
  to: Str,
  arcs: [Int],
  site: Int,
  i: Int,
) {
  require layout.stands_for(network, from, to) and is_walk(layout, arcs, [])
  require 0 <= site < layout.sites.size and 0 <= i <= arcs.size
  require name_of(layout, network, node_after(layout, arcs, layout.start, i))
    == layout.sites.key_at(site)
  claim takes(arcs, layout.edge_count + site)

  if node_after(layout, arcs, layout.start, i) < network.nodes.size {
    names_its_ends(layout, network, from, to, arcs[i])
  } else {
    // It's at the exit, so it has just come through.
    names_its_ends(layout, network, from, to, arcs[i - 1])
  }
}

// Each node of either is the start, or is at an end of one of their edges.
proof fn visits_the_same(
  layout: Layout,
  network: Network,
  from: Str,
  to: Str,
  arcs: [Int],
  way: Way,
  site: Int,
) {
  require layout.stands_for(network, from, to) and are_alike(layout, network, from, to, arcs, way)
  require 0 <= site < layout.sites.size

  node = layout.sites.key_at(site)
  claim takes(arcs, layout.edge_count + site) == way.nodes.has(node)

  if node == from {
    takes_its_link(layout, network, from, to, arcs, site, 0)
  } else {
    prove every i, arc in arcs {
      if arc / 2 == layout.edge_count + site { way.nodes.has(node) }
    } by {
      names_its_ends(layout, network, from, to, arc)
      prove i > 0
      names_its_ends(layout, network, from, to, arcs[i - 1])
      edge = arcs[i - 1] / 2
      prove edge < layout.edge_count and way.edges.has(edge)
      prove network.edges[edge].from == node or network.edges[edge].to == node
    }

    prove every j, edge in way.edges {
      if way.nodes[j + 1] == node { takes(arcs, layout.edge_count + site) }
    } by {
      prove takes(arcs, edge)
      if arcs.find_where(arc => arc / 2 == edge) is some(i) {
        names_its_ends(layout, network, from, to, arcs[i])
        is_head = name_of(layout, network, layout.head_of(arcs[i])) == node
        takes_its_link(layout, network, from, to, arcs, site, if is_head { i + 1 } else { i })
      }
    }

    if way.nodes.find(node) is some(j) {
      prove j > 0 and way.nodes[(j - 1) + 1] == node and way.edges.has(way.edges[j - 1])
    }
  }
}

proof fn touches_the_same(
  layout: Layout,
  network: Network,
  from: Str,
  to: Str,
  arcs: [Int],
  way: Way,
  group: Int,
) {
  require layout.stands_for(network, from, to) and are_alike(layout, network, from, to, arcs, way)
  require 0 <= group < network.weights.size

  name = network.weights.entry_list()[group].key
  claim meets(layout, arcs, group) == touches(network, way, name)

  prove every site in 0..layout.sites.size {
    takes(arcs, layout.edge_count + site) == way.nodes.has(layout.sites.key_at(site))
  } by {
    visits_the_same(layout, network, from, to, arcs, way, site)
  }

  // An end's group is only on that end's link, but every walk takes it.
  is_at_an_end = rules.is_at_an_end(network, name, from, to)
  prove every node in way.nodes {
    if rules.is_in(network, node, name) and (node == from or node == to or not is_at_an_end) {
      meets(layout, arcs, group)
    }
  } by {
    prove layout.sites.has(node)
    if layout.sites.position(node) is some(site) {
      prove takes(arcs, layout.edge_count + site)
      prove layout.causes_of_link.at(layout.edge_count + site).has(group)
    }
  }

  prove way.nodes.has(from) and way.nodes.has(to)
  prove every edge in way.edges {
    if network.edges[edge].groups.has(name) and not is_at_an_end { meets(layout, arcs, group) }
  } by {
    prove takes(arcs, edge) and layout.causes_of_link.at(edge).has(group)
  }

  prove every arc in arcs {
    if layout.fails_with(arc, group) { touches(network, way, name) }
  } by {
    prove takes(arcs, arc / 2)
    if arc / 2 < layout.edge_count {
      prove way.edges.has(arc / 2) and network.edges[arc / 2].groups.has(name)
    } else {
      node = layout.sites.key_at(arc / 2 - layout.edge_count)
      prove way.nodes.has(node) and rules.is_in(network, node, name)
    }
  }
}

pub proof fn meets_the_same(
  layout: Layout,
  network: Network,
  from: Str,
  to: Str,
  arcs: [Int],
  way: Way,
) {
  require layout.stands_for(network, from, to) and are_alike(layout, network, from, to, arcs, way)
  claim every group, entry in network.weights.entry_list() {
    meets(layout, arcs, group) == touches(network, way, entry.key)
  } by {
    touches_the_same(layout, network, from, to, arcs, way, group)
  }

  claim every edge in 0..network.edges.size {
    meets(layout, arcs, layout.group_count + edge) == way.edges.has(edge)
  } by {
    prove meets(layout, arcs, layout.group_count + edge) == takes(arcs, edge)
  }

  claim every site, node in layout.sites.keys() {
    meets(layout, arcs, layout.group_count + layout.edge_count + site)
      == (rules.can_fail_between(network, node, from, to) and way.nodes.has(node))
  } by {
    visits_the_same(layout, network, from, to, arcs, way, site)
    link = layout.edge_count + site
    prove layout.causes_of_link.at(link).has(layout.group_count + link)
      == rules.can_fail_between(network, node, from, to)
  }
}

pub proof fn is_connected_alike(layout: Layout, network: Network, from: Str, to: Str) {
  require layout.stands_for(network, from, to)
  claim walks.is_joined(layout, []) == rules.is_connected(network, from, to)

  prove every way: Way {
    if is_way(network, way, from, to) { walks.is_joined(layout, []) }
  } by {
    way_is_a_walk(layout, network, from, to, way)
  }

  prove every walk: Walk {
    if is_walk(layout, walk.arcs, []) { rules.is_connected(network, from, to) }
  } by {
    walk_is_a_way(layout, network, from, to, walk.arcs)
  }
}

// Without one of the route's edges, the way would never get past it.
proof fn takes_no_more(network: Network, from: Str, to: Str, route: Way, way: Way, at: Int) {
  require rules.is_route(network, route, from, to) and is_way(network, way, from, to)
  require (every edge in way.edges { route.edges.has(edge) }) and 0 <= at < route.edges.size
  claim way.edges.has(route.edges[at])

  if not way.edges.has(route.edges[at]) {
    stays_behind(network, from, to, route, way, at, way.edges.size)
  }
}

proof fn stays_behind(
  network: Network,
  from: Str,
  to: Str,
  route: Way,
  way: Way,
  at: Int,
  count: Int,
) {
  require rules.is_route(network, route, from, to) and is_way(network, way, from, to)
  require (every edge in way.edges { route.edges.has(edge) }) and 0 <= at < route.edges.size
  require not way.edges.has(route.edges[at]) and 0 <= count <= way.edges.size
  decreases count
  claim any i in 0..at + 1 { route.nodes[i] == way.nodes[count] }

  if count > 0 {
    stays_behind(network, from, to, route, way, at, count - 1)
    if route.edges.find(way.edges[count - 1]) is some(i) {
      prove (route.nodes[i] == way.nodes[count - 1] and route.nodes[i + 1] == way.nodes[count])
        or (route.nodes[i + 1] == way.nodes[count - 1] and route.nodes[i] == way.nodes[count])
      prove i < at
    }
  }
}

// A route that has all the edges of another takes them in the same order.
proof fn begins_alike(network: Network, from: Str, to: Str, one: Way, other: Way, count: Int) {
  require rules.is_route(network, one, from, to) and rules.is_route(network, other, from, to)
  require (every edge in one.edges { other.edges.has(edge) }) and 0 <= count <= one.edges.size
  decreases count
  claim count <= other.edges.size
  claim every i in 0..count { other.edges[i] == one.edges[i] }
  claim every i in 0..count + 1 { other.nodes[i] == one.nodes[i] }

  if count > 0 {
    at = count - 1
    begins_alike(network, from, to, one, other, at)
    if other.edges.find(one.edges[at]) is some(found) {
      prove (other.nodes[found] == one.nodes[at] and other.nodes[found + 1] == one.nodes[count])
        or (other.nodes[found + 1] == one.nodes[at] and other.nodes[found] == one.nodes[count])
    }
  }
}

proof fn has_the_forced_edges(
  layout: Layout,
  network: Network,
  from: Str,
  to: Str,
  arcs: [Int],
  route: Way,
) {
  require layout.stands_for(network, from, to) and walks.is_forced(layout, arcs)
  require rules.is_route(network, route, from, to)
  claim runs_along(layout, arcs, route.edges)

  way = way_for(layout, network, arcs, arcs.size)
  walk_is_a_way(layout, network, from, to, arcs)
  way_is_a_walk(layout, network, from, to, route)
  prove every edge in way.edges { route.edges.has(edge) } by {
    walks.meets_cut(layout, walk_for(layout, network, route).arcs, [], layout.group_count + edge)
  }

  prove every at, edge in route.edges { way.edges.has(edge) } by {
    takes_no_more(network, from, to, route, way, at)
  }
}

pub proof fn has_no_two_routes(layout: Layout, network: Network, from: Str, to: Str) {
  require layout.stands_for(network, from, to)
  claim if walks.leaves_no_choice(layout) { not rules.has_two_routes(network, from, to) }

  is_connected_alike(layout, network, from, to)
  prove every walk: Walk {
    every one: Way {
      every other: Way {
        if walks.is_forced(layout, walk.arcs)
            and rules.is_route(network, one, from, to)
            and rules.is_route(network, other, from, to) {
          one.edges == other.edges
        }
      }
    }
  } by {
    // Both routes have just the walk's edges, so they're the same one.
    has_the_forced_edges(layout, network, from, to, walk.arcs, one)
    has_the_forced_edges(layout, network, from, to, walk.arcs, other)
    begins_alike(network, from, to, one, other, one.edges.size)
  }
}

pub proof fn shows_two_routes(network: Network, from: Str, to: Str, one: Route, other: Route) {
  require rules.is_true_route(network, one, from, to)
    and rules.is_true_route(network, other, from, to)
  require one.edges != other.edges
  claim rules.has_two_routes(network, from, to)

  prove rules.is_route(network, way_of(one), from, to)
  prove rules.is_route(network, way_of(other), from, to)
}

proof fn is_exposed_alike(
  layout: Layout,
  network: Network,
  from: Str,
  to: Str,
  arcs: [Int],
  way: Way,
) {
  require layout.stands_for(network, from, to) and are_alike(layout, network, from, to, arcs, way)
  claim walks.cost_of(layout, layout.weights, arcs) == rules.exposure_of(network, way)

  meets_the_same(layout, network, from, to, arcs, way)
  entries = network.weights.entry_list()
  terms = range_list(0, layout.weights.size)
    .map(cause => if meets(layout, arcs, cause) { Int(layout.weights[cause]) } else { 0 })
  prove terms.sum() == terms[..entries.size].sum()
}

pub proof fn is_least_exposed_alike(
  layout: Layout,
  network: Network,
  from: Str,
  to: Str,
  path: [Int],
  route: Route,
) {
  require layout.stands_for(network, from, to)
    and is_walk(layout, path, [])
    and runs_along(layout, path, route.edges)
  require rules.is_true_route(network, route, from, to)
    and route_search.is_least_exposed(layout, path)
  claim rules.is_least_exposed(network, route, from, to)

  is_exposed_alike(layout, network, from, to, path, way_of(route))
  prove every way: Way {
    if is_way(network, way, from, to) { route.exposure <= rules.exposure_of(network, way) }
  } by {
    way_is_a_walk(layout, network, from, to, way)
    is_exposed_alike(layout, network, from, to, walk_for(layout, network, way).arcs, way)
  }
}

spec fn is_shared(network: Network, one: Way, other: Way, from: Str, to: Str, node: Text) -> Bool {
  rules.can_fail_between(network, node, from, to) and one.nodes.has(node) and other.nodes.has(node)
}

// However the shared nodes are listed, there are as many as a rank counts.
proof fn counts_shared_nodes(
  network: Network,
  one: Way,
  other: Way,
  from: Str,
  to: Str,
  shared: [Text],
) {
  require shared.all_distinct(node => node)
  require every node: Text {
    shared.has(node) == is_shared(network, one, other, from, to, node)
  }

  counted = network.marked_nodes.keys()
    .filter(node => node != from and node != to and one.nodes.has(node) and other.nodes.has(node))
  claim shared.size == counted.size

  pigeonhole(shared, node => node, counted)
  pigeonhole(counted, node => node, shared)
}

proof fn ranks_alike(
  layout: Layout,
  network: Network,
  from: Str,
  to: Str,
  one: [Int],
  other: [Int],
  one_way: Way,
  other_way: Way,
) {
  require layout.stands_for(network, from, to)
  require are_alike(layout, network, from, to, one, one_way)
    and are_alike(layout, network, from, to, other, other_way)
  claim walks.rank_of(layout, one, other) == rules.rank_of(network, one_way, other_way, from, to)

  meets_the_same(layout, network, from, to, one, one_way)
  meets_the_same(layout, network, from, to, other, other_way)
  entries = network.weights.entry_list()
  causes = range_list(0, layout.weights.size)
  terms = causes.map(cause => if walks.both_meet(layout, one, other, cause) {
    Int(layout.weights[cause])
  } else {
    0
  })

  prove terms[..entries.size]
    == entries.map(
      group => if touches(network, one_way, group.key) and touches(network, other_way, group.key) {
        group.value
      } else {
        0
      }
    )
  prove terms[entries.size..].sum() == 0
  prove walks.shared_weight(layout, one, other) == terms.sum()
  prove walks.shared_weight(layout, one, other)
    == rules.rank_of(network, one_way, other_way, from, to).0

  flags = causes.map(cause => walks.both_meet(layout, one, other, cause))
  prove flags[..entries.size] == entries.map(
    group => touches(network, one_way, group.key) and touches(network, other_way, group.key)
  )
  first_site = entries.size + network.edges.size
  prove flags[entries.size..first_site] == range_list(0, network.edges.size)
    .map(number => one_way.edges.has(number) and other_way.edges.has(number))
  sites = layout.sites.keys()
  prove flags[first_site..]
    == sites.map(node => is_shared(network, one_way, other_way, from, to, node))
  shared = sites.filter(node => is_shared(network, one_way, other_way, from, to, node))
  prove flags[first_site..].count(flag => flag) == shared.size
  counts_shared_nodes(network, one_way, other_way, from, to, shared)
  prove walks.shared_count(layout, one, other) == flags.count(flag => flag)
  prove flags.count(flag => flag)
    == flags[..entries.size].count(flag => flag)
      + flags[entries.size..first_site].count(flag => flag)
      + flags[first_site..].count(flag => flag)
}

// A route takes no edge or node twice, so a pair's own figures are its rank.
proof fn has_its_rank(network: Network, pair: Pair, from: Str, to: Str) {
  require rules.is_true_pair(network, pair, from, to)
  claim (
    pair.shared_risk,
    pair.shared_groups.size + pair.shared_edges.size + pair.shared_nodes.size,
  ) == rules.rank_of(network, way_of(pair.main), way_of(pair.backup), from, to)

  prove pair.main.edges.all_distinct(number => number)
  prove pair.shared_edges.all_distinct(number => number)

  prove pair.main.nodes.all_distinct(node => node)

  counts_shared_nodes(network, way_of(pair.main), way_of(pair.backup), from, to, pair.shared_nodes)

  numbers = range_list(0, network.edges.size)
  ones = numbers.map(_ => 1)
  walks.sums_members(pair.shared_edges, ones)
  prove pair.shared_edges.sum(number => ones.get(number) else 0) == pair.shared_edges.size
  prove pair.shared_edges.size
    == numbers.count(number => pair.main.edges.has(number) and pair.backup.edges.has(number))
}

pub spec fn runs_along_both(layout: Layout, main: [Int], backup: [Int], pair: Pair) -> Bool {
  runs_along(layout, main, pair.main.edges) and runs_along(layout, backup, pair.backup.edges)
}

pub proof fn is_least_shared_alike(
  layout: Layout,
  network: Network,
  from: Str,
  to: Str,
  first: [Int],
  second: [Int],
  pair: Pair,
) {
  require layout.stands_for(network, from, to) and rules.is_true_pair(network, pair, from, to)
  require runs_along_both(layout, first, second, pair)
    or runs_along_both(layout, second, first, pair)
  require is_walk(layout, first, []) and is_walk(layout, second, [])
  require walks.shares_least(layout, first, second)
  claim rules.is_least_shared(network, pair, from, to)

  (main, backup) = if runs_along_both(layout, first, second, pair) {
    (first, second)
  } else {
    (second, first)
  }

  walks.ranks_either_way(layout, first, second)
  has_its_rank(network, pair, from, to)
  ranks_alike(layout, network, from, to, main, backup, way_of(pair.main), way_of(pair.backup))
  prove every one: Way {
    every other: Way {
      if is_way(network, one, from, to) and is_way(network, other, from, to) {
        walks.rank_of(layout, main, backup) <= rules.rank_of(network, one, other, from, to)
      }
    }
  } by {
    // Both ways are walks, so the search has allowed for them.
    way_is_a_walk(layout, network, from, to, one)
    way_is_a_walk(layout, network, from, to, other)
    ranks_alike(
      layout,
      network,
      from,
      to,
      walk_for(layout, network, one).arcs,
      walk_for(layout, network, other).arcs,
      one,
      other,
    )
  }
}

proof fn shares_nothing(network: Network, one: Way, other: Way, from: Str, to: Str) {
  require not rules.can_fail_together(network, one, other, from, to)
  claim rules.rank_of(network, one, other, from, to) == (0, 0)

  filter_none(
    network.weights.entry_list(),
    group => touches(network, one, group.key) and touches(network, other, group.key),
  )
  filter_none(
    network.marked_nodes.keys(),
    node => node != from and node != to and one.nodes.has(node) and other.nodes.has(node),
  )
}

pub proof fn is_safe_if_any_is(network: Network, pair: Pair, from: Str, to: Str) {
  require rules.is_least_shared(network, pair, from, to)
    and rules.is_true_pair(network, pair, from, to)
  claim if rules.has_safe_pair(network, from, to) { pair.is_independent() }

  prove pair.shared_risk >= 0
  prove every one: Way {
    every other: Way {
      if is_way(network, one, from, to)
          and is_way(network, other, from, to)
          and not rules.can_fail_together(network, one, other, from, to) {
        pair.is_independent()
      }
    }
  } by {
    shares_nothing(network, one, other, from, to)
  }
}

pub spec fn has_its_sizes(layout: Layout, network: Network) -> Bool {
  layout.group_count == network.weights.size and layout.edge_count == network.edges.size
}

// A cause's number in the layout, or -1 if it has none.
pub spec fn number_of(network: Network, layout: Layout, cause: Cause) -> Int {
  match cause {
    :group(name) => network.weights.position(name) else -1
    :edge(number) => if number < network.edges.size { network.weights.size + number } else { -1 }
    :node(name) => if layout.sites.position(name) is some(site) {
      network.weights.size + network.edges.size + site
    } else {
      -1
    }
  }
}

proof fn is_broken_alike(
  layout: Layout,
  network: Network,
  from: Str,
  to: Str,
  arcs: [Int],
  way: Way,
  cause: Cause,
) {
  require layout.stands_for(network, from, to) and are_alike(layout, network, from, to, arcs, way)
  claim (rules.is_broken_by(network, way, cause) and not rules.is_an_end(cause, from, to))
    == meets(layout, arcs, number_of(network, layout, cause))

  meets_the_same(layout, network, from, to, arcs, way)
}

pub proof fn disconnects_alike(layout: Layout, network: Network, from: Str, to: Str, cause: Cause) {
  require layout.stands_for(network, from, to) and walks.is_joined(layout, [])

  number = number_of(network, layout, cause)
  claim walks.is_cut(layout, [], number) == rules.is_single_cause(network, cause, from, to)

  is_connected_alike(layout, network, from, to)
  prove every way: Way {
    if is_way(network, way, from, to) and walks.is_cut(layout, [], number) {
      rules.is_broken_by(network, way, cause) and not rules.is_an_end(cause, from, to)
    }
  } by {
    way_is_a_walk(layout, network, from, to, way)
    walks.meets_cut(layout, walk_for(layout, network, way).arcs, [], number)
    is_broken_alike(layout, network, from, to, walk_for(layout, network, way).arcs, way, cause)
  }

  prove every walk: Walk {
    if is_walk(layout, walk.arcs, [number]) { not rules.is_single_cause(network, cause, from, to) }
  } by {
    walk_is_a_way(layout, network, from, to, walk.arcs)
    is_broken_alike(
      layout,
      network,
      from,
      to,
      walk.arcs,
      way_for(layout, network, walk.arcs, walk.arcs.size),
      cause,
    )
  }
}

pub proof fn only_causes_cut(layout: Layout, path: [Int]) {
  require is_walk(layout, path, [])
  claim every cause: Int {
    if walks.is_cut(layout, [], cause) { 0 <= cause < layout.weights.size }
  }
}
