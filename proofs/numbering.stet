// Why each walk through a layout is a way through the user's network that has the same risks, and
// each way is such a walk. Nothing here is built.

import ../layouts { Layout, entry_in, exit_in }
import ../networks { Network }
import ../rules { Way, is_way, touches }
import ../walks { Walk, is_walk, meets, node_after, takes }

// They take the same edges.
pub spec fn runs_along(layout: Layout, arcs: [Int], edges: [Size]) -> Bool {
  every edge: Size {
    edges.has(edge) == (edge < layout.edge_count and takes(arcs, edge))
  }
}

pub spec fn are_alike(
  layout: Layout,
  network: Network,
  from: Str,
  to: Str,
  arcs: [Int],
  way: Way,
) -> Bool {
  is_walk(layout, arcs, [])
    and is_way(network, way, from, to)
    and runs_along(layout, arcs, way.edges)
}

// The arcs from a node's entry to its exit.
spec fn through(layout: Layout, node: Str) -> [Int] {
  site = layout.sites.position(node) else return []
  [2 * (layout.edge_count + site)]
}

proof fn leads_through(layout: Layout, network: Network, from: Str, to: Str, node: Text) {
  require layout.stands_for(network, from, to) and network.nodes.has(node)
  claim walks.leads(
    layout,
    through(layout, node),
    entry_in(network, node),
    exit_in(network, layout.sites, node),
  )
  claim every arc in through(layout, node) { arc / 2 >= layout.edge_count }
}

spec fn arc_for(network: Network, way: Way, i: Int) -> Int {
  number = way.edges.get(i) else return 0
  is_forward = network.edges.get(number) is some(edge)
    and way.nodes.get(i) == edge.from
    and way.nodes.get(i + 1) == edge.to
  2 * Int(number) + if is_forward { 0 } else { 1 }
}

proof fn leads_along(layout: Layout, network: Network, from: Str, to: Str, way: Way, i: Int) {
  require layout.stands_for(network, from, to)
    and is_way(network, way, from, to)
    and 0 <= i < way.edges.size

  arc = arc_for(network, way, i)
  claim walks.leads(
    layout,
    [arc],
    exit_in(network, layout.sites, way.nodes[i]),
    entry_in(network, way.nodes[i + 1]),
  )
  claim arc / 2 == way.edges[i]
    and way.edges[i] < layout.edge_count
    and network.nodes.has(way.nodes[i + 1])

  prove layout.head_of(arc) == entry_in(network, way.nodes[i + 1])
}

// The arcs for a way's first edges, as far as the exit of the node after them.
spec fn arcs_for(layout: Layout, network: Network, way: Way, count: Int) -> [Int] {
  decreases count

  if not 0 <= count < way.nodes.size { return [] }
  if count == 0 { return through(layout, way.nodes[0]) }
  arcs_for(layout, network, way, count - 1)
    + [arc_for(network, way, count - 1)]
    + through(layout, way.nodes[count])
}

proof fn begins_a_walk(layout: Layout, network: Network, from: Str, to: Str, way: Way, count: Int) {
  require layout.stands_for(network, from, to)
    and is_way(network, way, from, to)
    and 0 <= count <= way.edges.size
  decreases count

  arcs = arcs_for(layout, network, way, count)
  claim walks.leads(layout, arcs, layout.start, exit_in(network, layout.sites, way.nodes[count]))
  claim runs_along(layout, arcs, way.edges[..count])

  node = way.nodes[count]
  if count == 0 {
    leads_through(layout, network, from, to, node)
  } else {
    begins_a_walk(layout, network, from, to, way, count - 1)
    leads_along(layout, network, from, to, way, count - 1)
    leads_through(layout, network, from, to, node)
  }
}

pub spec fn walk_for(layout: Layout, network: Network, way: Way) -> Walk {
  opaque
  Walk { arcs: arcs_for(layout, network, way, way.edges.size) }
}

pub proof fn way_is_a_walk(layout: Layout, network: Network, from: Str, to: Str, way: Way) {
  require layout.stands_for(network, from, to) and is_way(network, way, from, to)
  claim are_alike(layout, network, from, to, walk_for(layout, network, way).arcs, way)

  begins_a_walk(layout, network, from, to, way, way.edges.size)
}

// A site's entry and its exit have the same name.
spec fn name_of(layout: Layout, network: Network, node: Int) -> Text {
  site = node - network.nodes.size
  if 0 <= site < layout.sites.size { return layout.sites.key_at(site) }
  if 0 <= node < network.nodes.size { network.nodes.key_at(node) } else { "" }
}

proof fn names_its_ends(layout: Layout, network: Network, from: Str, to: Str, arc: Int) {
  require layout.stands_for(network, from, to) and layout.is_arc(arc)

  (tail, head) =
    (name_of(layout, network, layout.tail_of(arc)), name_of(layout, network, layout.head_of(arc)))
  claim if arc / 2 < layout.edge_count {
    rules.leads(network.edges[arc / 2], tail, head)
      and layout.tail_of(arc) == exit_in(network, layout.sites, tail)
      and layout.head_of(arc) == entry_in(network, head)
  } else {
    tail == head
      and head == layout.sites.key_at(arc / 2 - layout.edge_count)
      and layout.tail_of(arc) == entry_in(network, tail)
      and layout.head_of(arc) == exit_in(network, layout.sites, head)
  }
}

// The way that a walk's first arcs take.
pub spec fn way_for(layout: Layout, network: Network, arcs: [Int], count: Int) -> Way {
  decreases count

  if not 0 < count <= arcs.size {
    return Way { nodes: [name_of(layout, network, layout.start)], edges: [] }
  }

  (before, arc) = (way_for(layout, network, arcs, count - 1), arcs[count - 1])
  if not 0 <= arc < 2 * layout.edge_count { return before }
  Way {
    nodes: before.nodes + [name_of(layout, network, layout.head_of(arc))],
    edges: before.edges + [Size.of(arc / 2) else 0],
  }
}

proof fn begins_a_way(
  layout: Layout,
  network: Network,
  from: Str,
  to: Str,
  arcs: [Int],
  count: Int,
) {
  require layout.stands_for(network, from, to)
    and is_walk(layout, arcs, [])
    and 0 <= count <= arcs.size
  decreases count

  way = way_for(layout, network, arcs, count)
  claim is_way(
    network,
    way,
    from,
    name_of(layout, network, node_after(layout, arcs, layout.start, count)),
  )
  claim runs_along(layout, arcs[..count], way.edges)

  if count > 0 {
    begins_a_way(layout, network, from, to, arcs, count - 1)
    names_its_ends(layout, network, from, to, arcs[count - 1])
  }
}

pub proof fn walk_is_a_way(layout: Layout, network: Network, from: Str, to: Str, arcs: [Int]) {
  require layout.stands_for(network, from, to) and is_walk(layout, arcs, [])
  claim are_alike(layout, network, from, to, arcs, way_for(layout, network, arcs, arcs.size))

  begins_a_way(layout, network, from, to, arcs, arcs.size)
}

// A walk that comes to a site goes through its link, which is the only way out of its entry and the
// only way in to its exit.
proof fn takes_its_link(
  layout: Layout,
  network: Network,
  from: Str,
  to: Str,
  arcs: [Int],
  site: Int,
  i: Int,
) {
  require layout.stands_for(network, from, to) and is_walk(layout, arcs, [])
  require 0 <= site < layout.sites.size and 0 <= i <= arcs.size
  require name_of(layout, network, node_after(layout, arcs, layout.start, i))
    == layout.sites.key_at(site)
  claim takes(arcs, layout.edge_count + site)

  if node_after(layout, arcs, layout.start, i) < network.nodes.size {
    names_its_ends(layout, network, from, to, arcs[i])
  } else {
    // It's at the exit, so it has just come through.
    names_its_ends(layout, network, from, to, arcs[i - 1])
  }
}

// Each node of either is the start, or is at an end of one of their edges.
proof fn visits_the_same(
  layout: Layout,
  network: Network,
  from: Str,
  to: Str,
  arcs: [Int],
  way: Way,
  site: Int,
) {
  require layout.stands_for(network, from, to) and are_alike(layout, network, from, to, arcs, way)
  require 0 <= site < layout.sites.size

  node = layout.sites.key_at(site)
  claim takes(arcs, layout.edge_count + site) == way.nodes.has(node)

  if node == from {
    takes_its_link(layout, network, from, to, arcs, site, 0)
  } else {
    prove every i, arc in arcs {
      if arc / 2 == layout.edge_count + site { way.nodes.has(node) }
    } by {
      names_its_ends(layout, network, from, to, arc)
      prove i > 0
      names_its_ends(layout, network, from, to, arcs[i - 1])
      edge = arcs[i - 1] / 2
      prove edge < layout.edge_count and way.edges.has(edge)
      prove network.edges[edge].from == node or network.edges[edge].to == node
    }

    prove every j, edge in way.edges {
      if way.nodes[j + 1] == node { takes(arcs, layout.edge_count + site) }
    } by {
      prove takes(arcs, edge)
      if arcs.find_where(arc => arc / 2 == edge) is some(i) {
        names_its_ends(layout, network, from, to, arcs[i])
        is_head = name_of(layout, network, layout.head_of(arcs[i])) == node
        takes_its_link(layout, network, from, to, arcs, site, if is_head { i + 1 } else { i })
      }
    }

    if way.nodes.find(node) is some(j) {
      prove j > 0 and way.nodes[(j - 1) + 1] == node and way.edges.has(way.edges[j - 1])
    }
  }
}

proof fn touches_the_same(
  layout: Layout,
  network: Network,
  from: Str,
  to: Str,
  arcs: [Int],
  way: Way,
  group: Int,
) {
  require layout.stands_for(network, from, to) and are_alike(layout, network, from, to, arcs, way)
  require 0 <= group < network.weights.size

  name = network.weights.entry_list()[group].key
  claim meets(layout, arcs, group) == touches(network, way, name)

  prove every site in 0..layout.sites.size {
    takes(arcs, layout.edge_count + site) == way.nodes.has(layout.sites.key_at(site))
  } by {
    visits_the_same(layout, network, from, to, arcs, way, site)
  }

  // An end's group is only on that end's link, but every walk takes it.
  is_at_an_end = rules.is_at_an_end(network, name, from, to)
  prove every node in way.nodes {
    if rules.is_in(network, node, name) and (node == from or node == to or not is_at_an_end) {
      meets(layout, arcs, group)
    }
  } by {
    prove layout.sites.has(node)
    if layout.sites.position(node) is some(site) {
      prove takes(arcs, layout.edge_count + site)
      prove layout.causes_of_link.at(layout.edge_count + site).has(group)
    }
  }

  prove way.nodes.has(from) and way.nodes.has(to)
  prove every edge in way.edges {
    if network.edges[edge].groups.has(name) and not is_at_an_end { meets(layout, arcs, group) }
  } by {
    prove takes(arcs, edge) and layout.causes_of_link.at(edge).has(group)
  }

  prove every arc in arcs {
    if layout.fails_with(arc, group) { touches(network, way, name) }
  } by {
    prove takes(arcs, arc / 2)
    if arc / 2 < layout.edge_count {
      prove way.edges.has(arc / 2) and network.edges[arc / 2].groups.has(name)
    } else {
      node = layout.sites.key_at(arc / 2 - layout.edge_count)
      prove way.nodes.has(node) and rules.is_in(network, node, name)
    }
  }
}

pub proof fn meets_the_same(
  layout: Layout,
  network: Network,
  from: Str,
  to: Str,
  arcs: [Int],
  way: Way,
) {
  require layout.stands_for(network, from, to) and are_alike(layout, network, from, to, arcs, way)
  claim every group, entry in network.weights.entry_list() {
    meets(layout, arcs, group) == touches(network, way, entry.key)
  } by {
    touches_the_same(layout, network, from, to, arcs, way, group)
  }

  claim every edge in 0..network.edges.size {
    meets(layout, arcs, layout.group_count + edge) == way.edges.has(edge)
  } by {
    prove meets(layout, arcs, layout.group_count + edge) == takes(arcs, edge)
  }

  claim every site, node in layout.sites.keys() {
    meets(layout, arcs, layout.group_count + layout.edge_count + site)
      == (rules.can_fail_between(network, node, from, to) and way.nodes.has(node))
  } by {
    visits_the_same(layout, network, from, to, arcs, way, site)
    link = layout.edge_count + site
    prove layout.causes_of_link.at(link).has(layout.group_count + link)
      == rules.can_fail_between(network, node, from, to)
  }
}

pub proof fn is_connected_alike(layout: Layout, network: Network, from: Str, to: Str) {
  require layout.stands_for(network, from, to)
  claim walks.is_joined(layout, []) == rules.is_connected(network, from, to)

  prove every way: Way {
    if is_way(network, way, from, to) { walks.is_joined(layout, []) }
  } by {
    way_is_a_walk(layout, network, from, to, way)
  }

  prove every walk: Walk {
    if is_walk(layout, walk.arcs, []) { rules.is_connected(network, from, to) }
  } by {
    walk_is_a_way(layout, network, from, to, walk.arcs)
  }
}
