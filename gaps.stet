// What's left of a layout when all that matters is which of its closed arcs part the start from the
// goal. The other arcs stay open, so the nodes that they hold together can be merged. That usually
// leaves a gap about as small as its list of closed arcs.

part proofs/gaps

import graph { UnionFind }
import ./layouts { Layout }
import ./rows { Rows }
import ./walks { is_in }

// An arc of the layout, between two of the gap's own nodes.
data Hop { tail: Size, head: Size, arc: Size }

// The hops are in the order of their arcs, so those of an edge are side by side.
pub type Gap { node_count: Size, start: Size, goal: Size, hops: List<Hop> }
  claim @start < @node_count and @goal < @node_count
  claim every hop in @hops { hop.tail < @node_count and hop.head < @node_count }

// The whole layout, but for the arcs of the failed causes.
pub fn Gap.new(layout: Layout, failed: [Size]) -> Gap {
  claim every cause: Size {
    result.is_parted(arcs_closed_by(layout, cause)) == walks.is_cut(layout, failed, cause)
  }

  (is_arc, is_closed) = (layout.real_arcs(), layout.closed_arcs(failed))
  hops = List<Size>
    .filled_by(is_arc.size, arc => arc)
    .filter(arc => is_arc[arc] and not is_closed[arc])
    .map(arc => Hop { tail: layout.tails[arc], head: layout.heads[arc], arc })
  gap = Gap { node_count: layout.node_count, start: layout.start, goal: layout.goal, hops }
  prove every cause: Size {
    gap.is_parted(arcs_closed_by(layout, cause)) == walks.is_cut(layout, failed, cause)
  } by {
    is_parted_by_cuts(gap, layout, failed, cause)
  }

  gap
}

pub fn Gap.size(self) -> Int { @node_count + @hops.size }
pub fn Gap.closed_count(self, is_closed: [Bool]) -> Int { @hops.count(hop => is_closed[hop.arc]) }

// Once the start and the goal are one node, nothing can part them.
pub fn Gap.are_ends_merged(self) -> Bool {
  claim every closed: Marks { not (result and @is_parted(closed.marks)) }

  @start == @goal
}

// Says whether the goal can be reached without any closed arc.
pub fn Gap.can_be_crossed(self, is_closed: [Bool]) -> Bool {
  claim result == not @is_parted(is_closed)

  reached = @flood(@hops_from(), is_closed)
  reached.has_node[@goal]
}

// Merges the ends of each edge that's open both ways. That's all it takes where there are no sites
// or one-way edges.
pub fn Gap.merge_two_way(self, is_closed: [Bool]) -> Gap {
  claim result.parts_like(self, is_closed)

  @moved_to(@two_way_homes(is_closed))
}

// Merges along single arcs, from the start and then from the goal. It takes several times as long.
pub fn Gap.merge_one_way(self, is_closed: [Bool]) -> Gap {
  claim result.parts_like(self, is_closed)

  backward = @moved_to(@one_way_homes(is_closed)).turned()
  backward.moved_to(backward.one_way_homes(is_closed)).turned()
}

fn Gap.two_way_homes(self, is_closed: [Bool]) -> List<Size> {
  claim @are_homes(result, is_closed)

  var sets = UnionFind()
  for i, back in @hops {
    invariant every region: Marks {
      if @has_no_open_exit(region.marks, is_closed) {
        every node: Size {
          is_in(region.marks, sets.smallest_in_set(node)) == is_in(region.marks, node)
        }
      }
    }

    there = @hops.get(i - 1) else continue
    is_one_edge = there.tail == back.head and there.head == back.tail
    if is_one_edge and not is_closed[there.arc] and not is_closed[back.arc] {
      _ = sets.union(there.tail, there.head)
    }
  }

  spec joined = sets
  var homes = List<Size>()
  for node in 0..@node_count {
    invariant homes.size == node
      and every each, home in homes { home == joined.smallest_in_set(each) and home <= each }
    invariant every each: Size { sets.smallest_in_set(each) == joined.smallest_in_set(each) }

    homes.push(sets.find(node))
  }

  homes
}

// A node goes to the start if open hops lead to it from there, and to its feeder's home if it has
// one. If nothing leads to it, it goes to the goal, which drops its hops.
fn Gap.one_way_homes(self, is_closed: [Bool]) -> List<Size> {
  claim @are_homes(result, is_closed)

  hops_from = @hops_from()
  (sure, possible) = (@flood(hops_from, is_closed), @flood(hops_from, []))
  feeders = @feeders(is_closed)
  var homes = List.filled(@node_count, @goal)
  for done, node in possible.order {
    invariant every each, home in homes {
      if possible.order[..done].has(each) {
        @is_at_home(each, homes, sure.has_node, feeders)
      } else {
        home == @goal
      }
    }

    // If a fence has a node's home inside it, then it has the node too.
    invariant @lead_to_their_nodes(homes, is_closed)

    homes[node] = if sure.has_node[node] {
      @start
    } else if node != @goal and feeders[node] is some(feeder) and homes[feeder] != @goal {
      homes[feeder]
    } else {
      node
    }
  }

  proof are_homes_if_fed(self, homes, is_closed, sure.has_node, possible.has_node, feeders)
  homes
}

// A node has a feeder if all of its hops come from that one node, and one of them is open.
fn Gap.feeders(self, is_closed: [Bool]) -> List<Size?> {
  claim @are_feeders(result, is_closed)

  var feeders = List<Size?>.filled(@node_count, none)
  for hop in @hops {
    invariant @have_open_hops(feeders, is_closed)

    if not is_closed[hop.arc] { feeders[hop.head] = hop.tail }
  }

  for hop in @hops {
    if feeders[hop.head] != hop.tail { feeders[hop.head] = none }
  }

  feeders
}

// Moves each node to its home. No path needs a hop that then stays at a node, goes back to the
// start or leaves the goal.
fn Gap.moved_to(self, homes: [Size]) -> Gap {
  proved require homes.size == @node_count
  claim every closed: Marks {
    if @keeps_fences(homes, closed.marks) {
      result.is_parted(closed.marks) == @is_parted(closed.marks)
    }
  }

  (numbers, places) = number_homes(homes)
  (start, goal) = (numbers[@start], numbers[@goal])
  var hops =
    @hops.map(hop => Hop { tail: numbers[hop.tail], head: numbers[hop.head], arc: hop.arc })
  hops.retain(hop => hop.tail != hop.head and hop.head != start and hop.tail != goal)
  moved = Gap { node_count: places.size, start, goal, hops }
  prove every closed: Marks {
    if @keeps_fences(homes, closed.marks) {
      moved.is_parted(closed.marks) == @is_parted(closed.marks)
    }
  } by {
    pulls_fences_back(self, moved, numbers, closed.marks)
    carries_fences_over(self, moved, homes, numbers, places, closed.marks)
  }

  moved
}

// Returns a new number for each node, which is its home's, and the home that has each number.
fn number_homes(homes: [Size]) -> (List<Size>, List<Size>) {
  claim result.0.size == homes.size
  claim every node, number in result.0 {
    number < result.1.size and result.1[number] == homes[node]
  }

  var number_of = List<Size?>.filled(homes.size, none)
  var numbers = List<Size>()
  var places = List<Size>()
  for home in homes {
    invariant every each, known in number_of {
      if known is some(number) { number < places.size and places[number] == each }
    }

    if number_of[home] is some(number) {
      numbers.push(number)
    } else {
      number_of[home] = places.size
      numbers.push(places.size)
      places.push(home)
    }
  }

  (numbers, places)
}

// The same gap from the goal to the start, with every hop turned round.
fn Gap.turned(self) -> Gap {
  claim every closed: Marks { result.is_parted(closed.marks) == @is_parted(closed.marks) }

  hops = @hops.map(hop => Hop { tail: hop.head, head: hop.tail, arc: hop.arc })
  turned = Gap { node_count: @node_count, start: @goal, goal: @start, hops }
  prove every closed: Marks { turned.is_parted(closed.marks) == @is_parted(closed.marks) } by {
    // What's outside a fence of either gap is a fence of the other.
    turns_fences(self, turned, closed.marks)
    turns_fences(turned, self, closed.marks)
  }

  turned
}

// For each node, the positions of the hops that leave it.
fn Gap.hops_from(self) -> Rows {
  claim @lists_hops_from(result)

  pairs = List<(Size, Size)>.filled_by(@hops.size, at => (@hops[at].tail, at))
  Rows(@node_count, pairs)
}

// `order` has the nodes in the order that they were reached.
data Reached { has_node: List<Bool>, order: List<Size> }

// Follows the open hops from the start. An arc that's past the end of is_closed is open.
fn Gap.flood(self, hops_from: Rows, is_closed: [Bool]) -> Reached {
  proved require @lists_hops_from(hops_from)
  claim @has_reached_rightly(result.has_node, result.order, is_closed)
  claim @has_no_open_exit(result.has_node, is_closed)

  var has_node = List.filled(@node_count, false), order: List<Size> = [@start], next = 0
  has_node[@start] = true
  while next < order.size {
    invariant every hop in @hops {
      if order[..next].has(hop.tail) { is_in(is_closed, hop.arc) or has_node[hop.head] }
    }

    spec earlier = order
    spec had_node = has_node
    row = hops_from.row(order[next])
    for done, at in row {
      invariant @has_reached_rightly(has_node, order, is_closed) and earlier.is_prefix_of(order)
      invariant every node, had in had_node { has_node[node] or not had }
      invariant every each in row[..done] {
        is_in(is_closed, @hops[each].arc) or has_node[@hops[each].head]
      }

      hop = @hops[at]
      if has_node[hop.head] or is_closed.get(hop.arc) == true { continue }
      has_node[hop.head] = true
      order.push(hop.head)
    }

    next += 1
  }

  Reached { has_node, order }
}

// The claims are written in terms of these definitions.

// A set of nodes or of arcs, with a Bool for each.
pub spec data Marks { marks: List<Bool> }

pub spec fn arcs_closed_by(layout: Layout, cause: Int) -> [Bool] {
  opaque

  claim result.size == layout.heads.size
  claim every arc, is_closed in result { is_closed == layout.arcs_of_cause.at(cause).has(arc) }

  range_list(0, layout.heads.size).map(arc => layout.arcs_of_cause.at(cause).has(arc))
}

// Every hop that leaves the region is closed.
spec fn Gap.has_no_open_exit(self, region: [Bool], is_closed: [Bool]) -> Bool {
  every hop in @hops {
    if is_in(region, hop.tail) and not is_in(region, hop.head) { is_in(is_closed, hop.arc) }
  }
}

spec fn Gap.is_fence(self, region: [Bool], is_closed: [Bool]) -> Bool {
  is_in(region, @start) and not is_in(region, @goal) and @has_no_open_exit(region, is_closed)
}

// With these arcs closed, the goal can't be reached.
pub spec fn Gap.is_parted(self, is_closed: [Bool]) -> Bool {
  opaque
  any region: Marks { @is_fence(region.marks, is_closed) }
}

pub spec fn is_among(subset: [Bool], is_closed: [Bool]) -> Bool {
  every arc, is_member in subset { is_in(is_closed, arc) or not is_member }
}

// The same sets of closed arcs part both gaps.
pub spec fn Gap.parts_like(self, other: Gap, is_closed: [Bool]) -> Bool {
  every subset: Marks {
    if is_among(subset.marks, is_closed) {
      @is_parted(subset.marks) == other.is_parted(subset.marks)
    }
  }
}
