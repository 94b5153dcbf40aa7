// A network and two endpoints, with numbers in place of names, for the searches to work on.
//
// A site is a node that can fail. It's split in two: edges arrive at its own number, and leave from
// its exit, which is numbered after the network's nodes. A one-way link between the two has its
// causes. Copying them onto its edges instead would be quadratic for a hub in many groups.
//
// The links are the edges and then the sites. An arc is a link in one direction: link n is arc 2n
// forward and 2n + 1 back. A path is a list of arcs from the start to the goal, which is the
// destination's exit, so it goes through both ends' links.
//
// A cause is anything that can fail. The groups are causes 0 to group_count - 1, and each link has
// a number after those. An arc is closed if one of its causes has failed, and otherwise open.

part proofs/layouts

import ./networks { Network, Problem }
import ./rows { Rows }
import ./rules
import ./walks

// This is wider than a weight, so that a search can put a tie-breaker below one.
pub type Cost = i128

// What a cause's number stands for. Each kind has its own numbers, from 0.
pub type CauseKind = group(Size) | edge(Size) | site(Size)

pub type Layout {
  pub readonly start: Size,
  pub readonly goal: Size,
  pub readonly node_count: Size,
  pub readonly edge_count: Size,
  pub readonly group_count: Size,
  // In the order of the network's nodes.
  pub readonly sites: Set<Text>,
  // For each cause. A link weighs nothing.
  pub readonly weights: List<Cost>,
  // The node that each arc leads to, and the one that it leaves.
  pub readonly heads: List<Size>,
  pub readonly tails: List<Size>,
  // For each node. The back arc of a one-way link is in no row.
  pub readonly arcs_from: Rows,
  pub readonly arcs_into: Rows,
  // For each link, its groups and then itself if it can fail alone, in ascending order. None is
  // listed twice. An end's groups are only on the ends' links. Every path has those anyway, and a
  // search that saw the groups elsewhere would waste its budget on avoiding them.
  pub readonly causes_of_link: Rows,
  // For each cause, the arcs that fail with it.
  pub readonly arcs_of_cause: Rows,
}
  claim @heads.size == 2 * (@edge_count + @sites.size) and @tails.size == @heads.size
  claim @weights.size == @group_count + @edge_count + @sites.size
  claim @start < @node_count and @goal < @node_count and every node in @heads { node < @node_count }
  claim every node in @tails { node < @node_count }
  claim every cause, weight in @weights { weight >= 0 and (cause < @group_count or weight == 0) }
  claim @has_true_arcs() and @has_true_causes()
  claim every node in 0..@node_count { @arcs_from.at(node).all_distinct(arc => arc) }

pub fn Layout.new(network: Network, from: Str, to: Str) -> Layout fails Problem {
  claim succeeds == (network.nodes.has(from) and network.nodes.has(to))
  claim if succeeds { result.stands_for(network, from, to) }

  start = network.nodes.position(from) else fail :unknown_node(from)
  destination = network.nodes.position(to) else fail :unknown_node(to)
  sites = list_sites(network)
  (group_count, edge_count) = (network.weights.size, network.edges.size)
  (node_count, link_count) = (network.nodes.size + sites.size, edge_count + sites.size)
  heads = list_heads(network, sites)
  tails = list_tails(network, sites, heads)
  var node_arcs = List<(Size, Size)>(), causes = List<Size>()
  var link_causes = List<(Size, Size)>(), cause_arcs = List<(Size, Size)>()
  for link in 0..link_count {
    invariant lists_node_arcs(network, sites, node_arcs, 2 * link)

    list_causes(network, from, to, sites, link, edit causes)
    for at, cause in causes {
      invariant lists_link_causes(network, from, to, sites, link_causes, link, causes[..at])

      link_causes.push((link, cause))
    }

    is_one_way = link >= edge_count or network.edges[link].is_one_way
    for arc in 2 * link..2 * link + if is_one_way { 1 } else { 2 } {
      invariant lists_node_arcs(network, sites, node_arcs, arc)
        and lists_cause_arcs(network, from, to, sites, cause_arcs, arc, [])

      node_arcs.push((tails[arc], arc))
      for at, cause in causes {
        invariant lists_cause_arcs(network, from, to, sites, cause_arcs, arc, causes[..at])

        cause_arcs.push((cause, arc))
      }
    }
  }

  arcs_from = Rows(node_count, node_arcs)
  arcs_into = Rows(node_count, node_arcs.map(((_, arc)) => (heads[arc], arc)))
  causes_of_link = Rows(link_count, link_causes)
  arcs_of_cause = Rows(group_count + link_count, cause_arcs)
  prove every node in 0..node_count { arcs_from.at(node).all_distinct(arc => arc) }

  prove every (_, arc) in node_arcs { is_arc_in(network, sites, arc) }
  prove every arc: Size {
    if is_arc_in(network, sites, arc) { node_arcs.has((tails[arc], arc)) }
  }

  prove every node: Size {
    every arc: Size {
      arcs_into.at(node).has(arc) == (is_arc_in(network, sites, arc) and node == heads[arc])
    }
  }

  Layout {
    start,
    goal: exit_of(network, sites, destination),
    node_count,
    edge_count,
    group_count,
    sites,
    weights: network.weights.map((_, weight) => Cost(weight)) + List.filled(link_count, Cost(0)),
    heads,
    tails,
    arcs_from,
    arcs_into,
    causes_of_link,
    arcs_of_cause,
  }
}

fn list_sites(network: Network) -> Set<Text> {
  claim every node: Text {
    result.has(node) == (network.node_groups.has(node) or network.marked_nodes.has(node))
  }

  network.nodes.filter(node => network.node_groups.has(node) or network.marked_nodes.has(node))
}

// Where edges leave a node from.
fn exit_of(network: Network, sites: Set<Text>, node: Size) -> Size {
  claim node < network.nodes.size and result == exit_in(network, sites, network.nodes.key_at(node))

  site = sites.position(network.nodes.key_at(node)) else return node
  network.nodes.size + site
}

fn list_heads(network: Network, sites: Set<Text>) -> List<Size> {
  claim result.size == 2 * (network.edges.size + sites.size)
  claim every arc, node in result { node == head_in(network, sites, arc) }

  var heads = List<Size>()
  for number, edge in network.edges {
    invariant heads.size == 2 * number
      and every arc, node in heads { node == head_in(network, sites, arc) }

    heads.push(network.nodes.position(edge.to) else panic("an edge brings its nodes with it"))
    heads.push(network.nodes.position(edge.from) else panic("an edge brings its nodes with it"))
  }

  for site in 0..sites.size {
    heads.push(network.nodes.size + site)
    heads.push(network.nodes.position(sites.key_at(site)) else panic("a site is a node"))
  }

  heads
}

fn list_tails(network: Network, sites: Set<Text>, heads: [Size]) -> List<Size> {
  proved require heads.size == 2 * (network.edges.size + sites.size)
  proved require every arc, node in heads { node == head_in(network, sites, arc) }
  claim result.size == heads.size
  claim every arc, node in result { node == tail_in(network, sites, arc) }

  exits = List.filled_by(network.nodes.size, node => exit_of(network, sites, node))
  List.filled_by(heads.size, arc => {
    node = heads[opposite(arc)]
    if link_of(arc) < network.edges.size { exits[node] } else { node }
  })
}

// Replaces the list with a link's causes.
fn list_causes(
  network: Network,
  from: Str,
  to: Str,
  sites: Set<Text>,
  link: Size,
  edit causes: List<Size>,
) {
  claim every cause: Size {
    causes.has(cause) == is_cause_in(network, from, to, sites, link, cause)
  }

  causes.clear()
  if link < network.edges.size {
    for group in network.edges[link].groups {
      invariant every cause in causes { is_cause_in(network, from, to, sites, link, cause) }

      if not network.is_end_group(group, from, to) { causes.push(group_number(network, group)) }
    }

    prove every group in network.edges[link].groups {
      rules.is_at_an_end(network, group, from, to)
        or causes.has(network.weights.position(group) else 0)
    }

    causes.push(network.weights.size + link)
    prove every cause: Size {
      causes.has(cause) == is_cause_in(network, from, to, sites, link, cause)
    }
  } else {
    node = sites.key_at(link - network.edges.size)
    if network.node_groups.get(node) is some(groups) {
      for group in groups {
        invariant every cause in causes { is_cause_in(network, from, to, sites, link, cause) }
        invariant every cause in 0..network.weights.size {
          if is_cause_in(network, from, to, sites, link, cause) {
            causes.has(cause) or _rest.has(network.weights.entry_list()[cause].key)
          }
        }

        if node == from or node == to or not network.is_end_group(group, from, to) {
          causes.push(group_number(network, group))
        }
      }
    }

    if network.is_node_cause(node, from, to) { causes.push(network.weights.size + link) }
    prove every cause: Size {
      causes.has(cause) == is_cause_in(network, from, to, sites, link, cause)
    }
  }

  causes.sort()
  causes.dedup()
}

fn group_number(network: Network, group: Str) -> Size {
  claim result < network.weights.size and network.weights.entry_list()[result].key == group

  network.weights.position(group) else panic("a group is declared before it's used")
}

fn link_of(arc: Size) -> Size { arc / 2 }

// Otherwise it goes through a site.
pub fn Layout.is_on_edge(self, arc: Size) -> Bool { link_of(arc) < @edge_count }

pub fn Layout.is_through_an_end(self, arc: Size) -> Bool {
  not @is_on_edge(arc) and (@tails[arc] == @start or @heads[arc] == @goal)
}

// The network's edges that a path takes, in order.
pub fn Layout.edges_on(self, path: [Size]) -> List<Size> {
  claim every edge: Size {
    result.has(edge) == (edge < @edge_count and walks.takes(path, edge))
  }

  path.filter(arc => @is_on_edge(arc)).map(link_of)
}

fn opposite(arc: Size) -> Size {
  claim result == other_arc(arc)

  arc ^ 1
}

pub fn Layout.tail(self, arc: Size) -> Size {
  claim result == @tail_of(arc)

  @tails[arc]
}

pub fn Layout.cause_count(self) -> Size { @weights.size }
pub fn Layout.causes_of_arc(self, arc: Size) -> [Size] { @causes_of_link.row(link_of(arc)) }

pub fn Layout.kind_of(self, cause: Size) -> CauseKind {
  if cause < @group_count { return :group(cause) }
  link = cause - @group_count
  if link < @edge_count { :edge(link) } else { :site(link - @edge_count) }
}

pub fn Layout.can_fail_alone(self, arc: Size) -> Bool {
  @causes_of_arc(arc).last() == @group_count + link_of(arc)
}

// Says for each arc whether it can be taken. The back arc of a one-way link can't.
pub fn Layout.real_arcs(self) -> List<Bool> {
  claim result.size == @heads.size and every arc, is_real in result { is_real == @is_arc(arc) }

  var is_real = List.filled(@heads.size, false)
  for node in 0..@node_count {
    invariant every arc, is_set in is_real { is_set == (@is_arc(arc) and @tail_of(arc) < node) }

    spec before = is_real
    arcs = @arcs_from.row(node)
    for at, arc in arcs {
      invariant every each, is_set in is_real { is_set == (before[each] or arcs[..at].has(each)) }

      is_real[arc] = true
    }
  }

  is_real
}

// Says for each arc whether it fails with any of these causes.
pub fn Layout.closed_arcs(self, causes: [Size]) -> List<Bool> {
  claim result.size == @heads.size
  claim every arc, is_closed in result {
    if @is_arc(arc) { is_closed == not walks.is_open(self, arc, causes) }
  }

  var is_closed = List.filled(@heads.size, false)
  @mark_arcs(edit is_closed, causes, true)
  is_closed
}

// Sets the mark of each arc that fails with any of the causes.
pub fn Layout.mark_arcs(self, edit marks: List<Bool>, causes: [Size], value: Bool) {
  claim marks.size == old marks.size and every arc, mark in marks {
    mark == if @fails_with_any(arc, causes) { value } else { (old marks)[arc] }
  }

  for cause in causes {
    spec before = marks
    arcs = @arcs_of_cause.row(cause)
    for at, arc in arcs {
      invariant marks.size == before.size and every each, mark in marks {
        mark == if arcs[..at].has(each) { value } else { before[each] }
      }

      marks[arc] = value
    }
  }
}

// Returns each cause on a path once, in the order that the path meets them.
pub fn Layout.causes_on(self, path: [Size]) -> List<Size> {
  claim every cause: Size { result.has(cause) == walks.meets(self, path, cause) }
  claim result.all_distinct(cause => cause)

  var causes = Set<Size>()
  for done, arc in path {
    invariant every cause: Size { causes.has(cause) == walks.meets(self, path[..done], cause) }

    causes.extend(@causes_of_arc(arc))
  }

  causes.into_list()
}

pub fn Layout.exposure(self, path: [Size]) -> Cost {
  claim if walks.is_walk(self, path, []) { result == walks.cost_of(self, @weights, path) }

  causes = @causes_on(path)
  proof if walks.is_walk(self, path, []) { walks.sums_members(causes, @weights) }
  causes.sum(cause => @weights[cause])
}

// Returns the path to the goal, given the arc that each node on it was reached by.
pub fn Layout.path_by(self, reached_by: [Size]) -> List<Size> {
  claim walks.is_traced(self, result, reached_by)

  var path = List<Size>(), node = @goal
  while node != @start {
    invariant node == traced_to(self, path, path.size)
    invariant every i, arc in path {
      from = traced_to(self, path, i)
      from != @start and from < reached_by.size and reached_by[from] == arc
    }

    path.push(reached_by[node])
    node = @tail(reached_by[node])
  }

  path.reverse()
  path
}

// The claims are written in terms of these definitions.

spec fn other_arc(arc: Int) -> Int {
  if arc % 2 == 0 { arc + 1 } else { arc - 1 }
}

pub spec fn Layout.head_of(self, arc: Int) -> Int {
  if 0 <= arc < @heads.size { @heads[arc] } else { 0 }
}

pub spec fn Layout.tail_of(self, arc: Int) -> Int {
  if 0 <= arc < @tails.size { @tails[arc] } else { 0 }
}

// False for the back arc of a one-way link.
pub spec fn Layout.is_arc(self, arc: Int) -> Bool {
  0 <= arc < @heads.size and @arcs_from.at(@tail_of(arc)).has(arc)
}

pub spec fn Layout.fails_with(self, arc: Int, cause: Int) -> Bool {
  @causes_of_link.at(arc / 2).has(cause)
}

spec fn Layout.fails_with_any(self, arc: Int, causes: [Size]) -> Bool {
  any cause in causes { @arcs_of_cause.at(cause).has(arc) }
}

spec fn Layout.has_true_arcs(self) -> Bool {
  every node: Size {
    every arc: Size {
      @arcs_from.at(node).has(arc) == (@is_arc(arc) and @tail_of(arc) == node)
        and @arcs_into.at(node).has(arc) == (@is_arc(arc) and @head_of(arc) == node)
    }
  }
}

spec fn Layout.has_true_causes(self) -> Bool {
  every cause: Size {
    every arc: Size {
      @arcs_of_cause.at(cause).has(arc) == (@is_arc(arc) and @fails_with(arc, cause))
        and if arc < @heads.size and cause >= @group_count {
          is_its_own = cause == @group_count + arc / 2
          if arc / 2 < @edge_count {
            @fails_with(arc, cause) == is_its_own
          } else {
            is_its_own or not @fails_with(arc, cause)
          }
        }
    }
  }
}

// The layout is the user's network, with its nodes and groups numbered in order.
pub spec fn Layout.stands_for(self, network: Network, from: Str, to: Str) -> Bool {
  network.nodes.position(from) == @start
    and network.nodes.has(to)
    and exit_in(network, @sites, to) == @goal
    and (@node_count, @edge_count, @group_count)
      == (network.nodes.size + @sites.size, network.edges.size, network.weights.size)
    and (every node: Text {
      @sites.has(node) == (network.node_groups.has(node) or network.marked_nodes.has(node))
    })
    and (every group, entry in network.weights.entry_list() { @weights[group] == entry.value })
    and (every arc, node in @heads { node == head_in(network, @sites, arc) })
    and (every arc, node in @tails { node == tail_in(network, @sites, arc) })
    and (every arc in 0..@heads.size { @is_arc(arc) == is_arc_in(network, @sites, arc) })
    and every link in 0..@edge_count + @sites.size {
      every cause: Size {
        @causes_of_link.at(link).has(cause) == is_cause_in(network, from, to, @sites, link, cause)
      }
    }
}

// Where edges arrive at a node.
pub spec fn entry_in(network: Network, node: Str) -> Int { network.nodes.position(node) else -1 }

pub spec fn exit_in(network: Network, sites: Set<Text>, node: Str) -> Int {
  if sites.position(node) is some(site) {
    network.nodes.size + site
  } else {
    entry_in(network, node)
  }
}

spec fn is_arc_in(network: Network, sites: Set<Text>, arc: Int) -> Bool {
  0 <= arc < 2 * (network.edges.size + sites.size)
    and (arc % 2 == 0 or (arc / 2 < network.edges.size and not network.edges[arc / 2].is_one_way))
}

spec fn head_in(network: Network, sites: Set<Text>, arc: Int) -> Int {
  opaque

  claim result < network.nodes.size + sites.size
  claim if 0 <= arc < 2 * network.edges.size { 0 <= result < network.nodes.size }

  if not 0 <= arc < 2 * (network.edges.size + sites.size) { return -1 }
  if network.edges.get(arc / 2) is some(edge) {
    return entry_in(network, if arc % 2 == 0 { edge.to } else { edge.from })
  }

  site = arc / 2 - network.edges.size
  if arc % 2 == 0 { network.nodes.size + site } else { entry_in(network, sites.key_at(site)) }
}

spec fn tail_in(network: Network, sites: Set<Text>, arc: Int) -> Int {
  opaque

  claim result < network.nodes.size + sites.size

  if arc >= 0 and network.edges.get(arc / 2) is some(edge) {
    return exit_in(network, sites, if arc % 2 == 0 { edge.from } else { edge.to })
  }

  head_in(network, sites, other_arc(arc))
}

spec fn is_cause_in(
  network: Network,
  from: Str,
  to: Str,
  sites: Set<Text>,
  link: Int,
  cause: Int,
) -> Bool {
  opaque

  spec link_count = network.edges.size + sites.size
  claim if result {
    0 <= link < link_count and 0 <= cause < network.weights.size + link_count
  }

  claim if result and cause >= network.weights.size { cause == network.weights.size + link }
  claim if 0 <= link < network.edges.size and cause == network.weights.size + link { result }

  if not (0 <= link < network.edges.size + sites.size and 0 <= cause) { return false }
  site = link - network.edges.size
  if cause >= network.weights.size {
    return cause == network.weights.size + link
      and (site < 0 or rules.can_fail_between(network, sites.key_at(site), from, to))
  }

  group = network.weights.entry_list()[cause].key
  is_at_an_end = rules.is_at_an_end(network, group, from, to)
  if site < 0 {
    return network.edges[link].groups.has(group) and not is_at_an_end
  }

  node = sites.key_at(site)
  rules.is_in(network, node, group) and (node == from or node == to or not is_at_an_end)
}
