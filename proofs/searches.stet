// Why what the searches prove of a layout is true of the user's network: that there's no second
// route, no less exposed route, or no pair that shares less. Nothing here is built.

import ../layouts { Layout }
import ../networks { Network }
import ../route_search
import ../routes { Pair, Route }
import ../rules { Way, is_way, touches, way_of }
import ../walks { Walk, is_walk, meets }
import ./numbering { are_alike, meets_the_same, runs_along, walk_for, way_for, way_is_a_walk }
import ./ranks { is_shared }
import ./route_edges

proof fn has_the_forced_edges(
  layout: Layout,
  network: Network,
  from: Str,
  to: Str,
  arcs: [Int],
  route: Way,
) {
  require layout.stands_for(network, from, to) and walks.is_forced(layout, arcs)
  require rules.is_route(network, route, from, to)
  claim runs_along(layout, arcs, route.edges)

  way = way_for(layout, network, arcs, arcs.size)
  numbering.walk_is_a_way(layout, network, from, to, arcs)
  way_is_a_walk(layout, network, from, to, route)
  prove every edge in way.edges { route.edges.has(edge) } by {
    walks.meets_cut(layout, walk_for(layout, network, route).arcs, [], layout.group_count + edge)
  }

  prove every at, edge in route.edges { way.edges.has(edge) } by {
    route_edges.takes_no_more(network, from, to, route, way, at)
  }
}

pub proof fn has_no_two_routes(layout: Layout, network: Network, from: Str, to: Str) {
  require layout.stands_for(network, from, to)
  claim if walks.leaves_no_choice(layout) { not rules.has_two_routes(network, from, to) }

  numbering.is_connected_alike(layout, network, from, to)
  prove every walk: Walk {
    every one: Way {
      every other: Way {
        if walks.is_forced(layout, walk.arcs)
            and rules.is_route(network, one, from, to)
            and rules.is_route(network, other, from, to) {
          one.edges == other.edges
        }
      }
    }
  } by {
    // Both routes have just the walk's edges, so they're the same one.
    has_the_forced_edges(layout, network, from, to, walk.arcs, one)
    has_the_forced_edges(layout, network, from, to, walk.arcs, other)
    route_edges.begins_alike(network, from, to, one, other, one.edges.size)
  }
}

proof fn is_exposed_alike(
  layout: Layout,
  network: Network,
  from: Str,
  to: Str,
  arcs: [Int],
  way: Way,
) {
  require layout.stands_for(network, from, to) and are_alike(layout, network, from, to, arcs, way)
  claim walks.cost_of(layout, layout.weights, arcs) == rules.exposure_of(network, way)

  meets_the_same(layout, network, from, to, arcs, way)
  entries = network.weights.entry_list()
  terms = range_list(0, layout.weights.size)
    .map(cause => if meets(layout, arcs, cause) { Int(layout.weights[cause]) } else { 0 })
  prove terms.sum() == terms[..entries.size].sum()
}

pub proof fn is_least_exposed_alike(
  layout: Layout,
  network: Network,
  from: Str,
  to: Str,
  path: [Int],
  route: Route,
) {
  require layout.stands_for(network, from, to)
    and is_walk(layout, path, [])
    and runs_along(layout, path, route.edges)
  require rules.is_true_route(network, route, from, to)
    and route_search.is_least_exposed(layout, path)
  claim rules.is_least_exposed(network, route, from, to)

  is_exposed_alike(layout, network, from, to, path, way_of(route))
  prove every way: Way {
    if is_way(network, way, from, to) { route.exposure <= rules.exposure_of(network, way) }
  } by {
    way_is_a_walk(layout, network, from, to, way)
    is_exposed_alike(layout, network, from, to, walk_for(layout, network, way).arcs, way)
  }
}

proof fn ranks_alike(
  layout: Layout,
  network: Network,
  from: Str,
  to: Str,
  one: [Int],
  other: [Int],
  one_way: Way,
  other_way: Way,
) {
  require layout.stands_for(network, from, to)
  require are_alike(layout, network, from, to, one, one_way)
    and are_alike(layout, network, from, to, other, other_way)
  claim walks.rank_of(layout, one, other) == rules.rank_of(network, one_way, other_way, from, to)

  meets_the_same(layout, network, from, to, one, one_way)
  meets_the_same(layout, network, from, to, other, other_way)
  entries = network.weights.entry_list()
  causes = range_list(0, layout.weights.size)
  terms = causes.map(cause => if walks.both_meet(layout, one, other, cause) {
    Int(layout.weights[cause])
  } else {
    0
  })

  prove terms[..entries.size]
    == entries.map(
      group => if touches(network, one_way, group.key) and touches(network, other_way, group.key) {
        group.value
      } else {
        0
      }
    )
  prove terms[entries.size..].sum() == 0
  prove walks.shared_weight(layout, one, other) == terms.sum()
  prove walks.shared_weight(layout, one, other)
    == rules.rank_of(network, one_way, other_way, from, to).0

  flags = causes.map(cause => walks.both_meet(layout, one, other, cause))
  prove flags[..entries.size] == entries.map(
    group => touches(network, one_way, group.key) and touches(network, other_way, group.key)
  )
  first_site = entries.size + network.edges.size
  prove flags[entries.size..first_site] == range_list(0, network.edges.size)
    .map(number => one_way.edges.has(number) and other_way.edges.has(number))
  sites = layout.sites.keys()
  prove flags[first_site..]
    == sites.map(node => is_shared(network, one_way, other_way, from, to, node))
  shared = sites.filter(node => is_shared(network, one_way, other_way, from, to, node))
  prove flags[first_site..].count(flag => flag) == shared.size
  ranks.counts_shared_nodes(network, one_way, other_way, from, to, shared)
  prove walks.shared_count(layout, one, other) == flags.count(flag => flag)
  prove flags.count(flag => flag)
    == flags[..entries.size].count(flag => flag)
      + flags[entries.size..first_site].count(flag => flag)
      + flags[first_site..].count(flag => flag)
}

pub spec fn runs_along_both(layout: Layout, main: [Int], backup: [Int], pair: Pair) -> Bool {
  runs_along(layout, main, pair.main.edges) and runs_along(layout, backup, pair.backup.edges)
}

pub proof fn is_least_shared_alike(
  layout: Layout,
  network: Network,
  from: Str,
  to: Str,
  first: [Int],
  second: [Int],
  pair: Pair,
) {
  require layout.stands_for(network, from, to) and rules.is_true_pair(network, pair, from, to)
  require runs_along_both(layout, first, second, pair)
    or runs_along_both(layout, second, first, pair)
  require is_walk(layout, first, []) and is_walk(layout, second, [])
  require walks.shares_least(layout, first, second)
  claim rules.is_least_shared(network, pair, from, to)

  (main, backup) = if runs_along_both(layout, first, second, pair) {
    (first, second)
  } else {
    (second, first)
  }

  walks.ranks_either_way(layout, first, second)
  ranks.has_its_rank(network, pair, from, to)
  ranks_alike(layout, network, from, to, main, backup, way_of(pair.main), way_of(pair.backup))
  prove every one: Way {
    every other: Way {
      if is_way(network, one, from, to) and is_way(network, other, from, to) {
        walks.rank_of(layout, main, backup) <= rules.rank_of(network, one, other, from, to)
      }
    }
  } by {
    // Both ways are walks, so the search has allowed for them.
    way_is_a_walk(layout, network, from, to, one)
    way_is_a_walk(layout, network, from, to, other)
    ranks_alike(
      layout,
      network,
      from,
      to,
      walk_for(layout, network, one).arcs,
      walk_for(layout, network, other).arcs,
      one,
      other,
    )
  }
}
