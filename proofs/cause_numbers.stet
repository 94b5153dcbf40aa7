// Why a layout's cuts are the numbers of the network's single causes. Nothing here is built.

import ../layouts { Layout }
import ../networks { Network }
import ../riskpaths { Cause }
import ../rules { Way, is_way }
import ../walks { Walk, is_walk, meets }
import ./numbering { are_alike, meets_the_same, walk_for, walk_is_a_way, way_for, way_is_a_walk }

pub spec fn has_its_sizes(layout: Layout, network: Network) -> Bool {
  layout.group_count == network.weights.size and layout.edge_count == network.edges.size
}

// A cause's number in the layout, or -1 if it has none.
pub spec fn number_of(network: Network, layout: Layout, cause: Cause) -> Int {
  match cause {
    :group(name) => network.weights.position(name) else -1
    :edge(number) => if number < network.edges.size { network.weights.size + number } else { -1 }
    :node(name) => if layout.sites.position(name) is some(site) {
      network.weights.size + network.edges.size + site
    } else {
      -1
    }
  }
}

proof fn is_broken_alike(
  layout: Layout,
  network: Network,
  from: Str,
  to: Str,
  arcs: [Int],
  way: Way,
  cause: Cause,
) {
  require layout.stands_for(network, from, to) and are_alike(layout, network, from, to, arcs, way)
  claim (rules.is_broken_by(network, way, cause) and not rules.is_an_end(cause, from, to))
    == meets(layout, arcs, number_of(network, layout, cause))

  meets_the_same(layout, network, from, to, arcs, way)
}

pub proof fn disconnects_alike(layout: Layout, network: Network, from: Str, to: Str, cause: Cause) {
  require layout.stands_for(network, from, to) and walks.is_joined(layout, [])

  number = number_of(network, layout, cause)
  claim walks.is_cut(layout, [], number) == rules.is_single_cause(network, cause, from, to)

  numbering.is_connected_alike(layout, network, from, to)
  prove every way: Way {
    if is_way(network, way, from, to) and walks.is_cut(layout, [], number) {
      rules.is_broken_by(network, way, cause) and not rules.is_an_end(cause, from, to)
    }
  } by {
    way_is_a_walk(layout, network, from, to, way)
    walks.meets_cut(layout, walk_for(layout, network, way).arcs, [], number)
    is_broken_alike(layout, network, from, to, walk_for(layout, network, way).arcs, way, cause)
  }

  prove every walk: Walk {
    if is_walk(layout, walk.arcs, [number]) { not rules.is_single_cause(network, cause, from, to) }
  } by {
    walk_is_a_way(layout, network, from, to, walk.arcs)
    is_broken_alike(
      layout,
      network,
      from,
      to,
      walk.arcs,
      way_for(layout, network, walk.arcs, walk.arcs.size),
      cause,
    )
  }
}

pub proof fn only_causes_cut(layout: Layout, path: [Int]) {
  require is_walk(layout, path, [])
  claim every cause: Int {
    if walks.is_cut(layout, [], cause) { 0 <= cause < layout.weights.size }
  }
}
