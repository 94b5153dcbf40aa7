// What's left of a layout when all that matters is which of some arcs, called shut, can part the
// start from the goal. The other arcs don't fail, so the nodes that they hold together can be
// merged. That usually leaves a gap about as small as its list of shut arcs.

part proofs/gaps

import graph { UnionFind }
import ./layouts { Layout }
import ./rows { Rows }
import ./walks { is_in }

// An arc of the layout, between two of the gap's own nodes.
data Hop { tail: Size, head: Size, arc: Size }

// The hops are in the order of their arcs, so those of an edge are side by side.
pub type Gap { node_count: Size, start: Size, goal: Size, hops: List<Hop> }
  claim @start < @node_count and @goal < @node_count
  claim every hop in @hops { hop.tail < @node_count and hop.head < @node_count }

// The whole layout, but for the arcs of the failed causes.
pub fn Gap.new(layout: Layout, failed: [Size]) -> Gap {
  claim every cause: Size {
    result.is_parted(arcs_down(layout, cause)) == walks.is_cut(layout, failed, cause)
  }

  (is_arc, is_closed) = (layout.real_arcs(), layout.closed_arcs(failed))
  hops = List<Size>
    .filled_by(is_arc.size, arc => arc)
    .filter(arc => is_arc[arc] and not is_closed[arc])
    .map(arc => Hop { tail: layout.tails[arc], head: layout.heads[arc], arc })
  gap = Gap { node_count: layout.node_count, start: layout.start, goal: layout.goal, hops }
  prove every cause: Size {
    gap.is_parted(arcs_down(layout, cause)) == walks.is_cut(layout, failed, cause)
  } by {
    is_parted_by_cuts(gap, layout, failed, cause)
  }

  gap
}

pub fn Gap.size(self) -> Int { @node_count + @hops.size }
pub fn Gap.shut_count(self, is_shut: [Bool]) -> Int { @hops.count(hop => is_shut[hop.arc]) }

// Once the start and the goal are one node, nothing can part them.
pub fn Gap.are_ends_merged(self) -> Bool {
  claim every down: Marks { not (result and @is_parted(down.marks)) }

  @start == @goal
}

// Says whether the goal can be reached without any shut arc.
pub fn Gap.can_be_crossed(self, is_shut: [Bool]) -> Bool {
  claim result == not @is_parted(is_shut)

  reached = @flood(@hops_from(), is_shut)
  reached.has_node[@goal]
}

// Merges the ends of each edge that's open both ways. That's all it takes where there are no sites
// or one-way edges.
pub fn Gap.merge_two_way(self, is_shut: [Bool]) -> Gap {
  claim result.parts_like(self, is_shut)

  @moved_to(@two_way_homes(is_shut))
}

// Merges along single arcs, from the start and then from the goal. It takes several times as long.
pub fn Gap.merge_one_way(self, is_shut: [Bool]) -> Gap {
  claim result.parts_like(self, is_shut)

  backward = @moved_to(@one_way_homes(is_shut)).turned()
  backward.moved_to(backward.one_way_homes(is_shut)).turned()
}

fn Gap.two_way_homes(self, is_shut: [Bool]) -> List<Size> {
  claim @are_homes(result, is_shut)

  var sets = UnionFind()
  for i, back in @hops {
    invariant every region: Marks {
      if @is_closed_around(region.marks, is_shut) {
        every node: Size {
          is_in(region.marks, sets.smallest_in_set(node)) == is_in(region.marks, node)
        }
      }
    }

    there = @hops.get(i - 1) else continue
    is_one_edge = there.tail == back.head and there.head == back.tail
    if is_one_edge and not is_shut[there.arc] and not is_shut[back.arc] {
      _ = sets.union(there.tail, there.head)
    }
  }

  spec joined = sets
  var homes = List<Size>()
  for node in 0..@node_count {
    invariant homes.size == node
      and every each, home in homes { home == joined.smallest_in_set(each) and home <= each }
    invariant every each: Size { sets.smallest_in_set(each) == joined.smallest_in_set(each) }

    homes.push(sets.find(node))
  }

  homes
}

// A node goes to the start if open hops lead to it from there, and to its feeder's home if it has
// one. If nothing leads to it, it goes to the goal, which drops its hops.
fn Gap.one_way_homes(self, is_shut: [Bool]) -> List<Size> {
  claim @are_homes(result, is_shut)

  hops_from = @hops_from()
  (sure, possible) = (@flood(hops_from, is_shut), @flood(hops_from, []))
  feeders = @feeders(is_shut)
  var homes = List.filled(@node_count, @goal)
  for done, node in possible.order {
    invariant every each, home in homes {
      if possible.order[..done].has(each) {
        @is_at_home(each, homes, sure.has_node, feeders)
      } else {
        home == @goal
      }
    }

    // If a fence has a node's home inside it, then it has the node too.
    invariant @lead_to_their_nodes(homes, is_shut)

    homes[node] = if sure.has_node[node] {
      @start
    } else if node != @goal and feeders[node] is some(feeder) and homes[feeder] != @goal {
      homes[feeder]
    } else {
      node
    }
  }

  proof are_homes_if_fed(self, homes, is_shut, sure.has_node, possible.has_node, feeders)
  homes
}

// A node has a feeder if all of its hops come from that one node, and one of them is open.
fn Gap.feeders(self, is_shut: [Bool]) -> List<Size?> {
  claim @are_feeders(result, is_shut)

  var feeders = List<Size?>.filled(@node_count, none)
  for hop in @hops {
    invariant @have_open_hops(feeders, is_shut)

    if not is_shut[hop.arc] { feeders[hop.head] = hop.tail }
  }

  for hop in @hops {
    if feeders[hop.head] != hop.tail { feeders[hop.head] = none }
  }

  feeders
}

// Moves each node to its home. No path needs a hop that then stays at a node, goes back to the
// start or leaves the goal.
fn Gap.moved_to(self, homes: [Size]) -> Gap {
  proved require homes.size == @node_count
  claim every down: Marks {
    if @keeps_fences(homes, down.marks) { result.is_parted(down.marks) == @is_parted(down.marks) }
  }

  (numbers, places) = number_homes(homes)
  (start, goal) = (numbers[@start], numbers[@goal])
  var hops =
    @hops.map(hop => Hop { tail: numbers[hop.tail], head: numbers[hop.head], arc: hop.arc })
  hops.retain(hop => hop.tail != hop.head and hop.head != start and hop.tail != goal)
  moved = Gap { node_count: places.size, start, goal, hops }
  prove every down: Marks {
    if @keeps_fences(homes, down.marks) { moved.is_parted(down.marks) == @is_parted(down.marks) }
  } by {
    pulls_fences_back(self, moved, numbers, down.marks)
    carries_fences_over(self, moved, homes, numbers, places, down.marks)
  }

  moved
}

// Returns a new number for each node, which is its home's, and the home that has each number.
fn number_homes(homes: [Size]) -> (List<Size>, List<Size>) {
  claim result.0.size == homes.size
  claim every node, number in result.0 {
    number < result.1.size and result.1[number] == homes[node]
  }

  var number_of = List<Size?>.filled(homes.size, none)
  var numbers = List<Size>()
  var places = List<Size>()
  for home in homes {
    invariant every each, known in number_of {
      if known is some(number) { number < places.size and places[number] == each }
    }

    if number_of[home] is some(number) {
      numbers.push(number)
    } else {
      number_of[home] = places.size
      numbers.push(places.size)
      places.push(home)
    }
  }

  (numbers, places)
}

// The same gap from the goal to the start, with every hop turned round.
fn Gap.turned(self) -> Gap {
  claim every down: Marks { result.is_parted(down.marks) == @is_parted(down.marks) }

  hops = @hops.map(hop => Hop { tail: hop.head, head: hop.tail, arc: hop.arc })
  turned = Gap { node_count: @node_count, start: @goal, goal: @start, hops }
  prove every down: Marks { turned.is_parted(down.marks) == @is_parted(down.marks) } by {
    // What's outside a fence of either gap is a fence of the other.
    turns_fences(self, turned, down.marks)
    turns_fences(turned, self, down.marks)
  }

  turned
}

// For each node, the positions of the hops that leave it.
fn Gap.hops_from(self) -> Rows {
  claim @lists_hops_from(result)

  pairs = List<(Size, Size)>.filled_by(@hops.size, at => (@hops[at].tail, at))
  Rows(@node_count, pairs)
}

// `order` has the nodes in the order that they were reached.
data Reached { has_node: List<Bool>, order: List<Size> }

// Follows the open hops from the start. An arc that's past the end of is_shut is open.
fn Gap.flood(self, hops_from: Rows, is_shut: [Bool]) -> Reached {
  proved require @lists_hops_from(hops_from)
  claim @has_reached_rightly(result.has_node, result.order, is_shut)
  claim @is_closed_around(result.has_node, is_shut)

  var has_node = List.filled(@node_count, false), order: List<Size> = [@start], next = 0
  has_node[@start] = true
  while next < order.size {
    invariant every hop in @hops {
      if order[..next].has(hop.tail) { is_in(is_shut, hop.arc) or has_node[hop.head] }
    }

    spec earlier = order
    spec had_node = has_node
    row = hops_from.row(order[next])
    for done, at in row {
      invariant @has_reached_rightly(has_node, order, is_shut) and earlier.is_prefix_of(order)
      invariant every node, had in had_node { has_node[node] or not had }
      invariant every each in row[..done] {
        is_in(is_shut, @hops[each].arc) or has_node[@hops[each].head]
      }

      hop = @hops[at]
      if has_node[hop.head] or is_shut.get(hop.arc) == true { continue }
      has_node[hop.head] = true
      order.push(hop.head)
    }

    next += 1
  }

  Reached { has_node, order }
}

// The claims are written in terms of these definitions.

// A set of nodes or of arcs, with a Bool for each.
pub spec data Marks { marks: List<Bool> }

pub spec fn arcs_down(layout: Layout, cause: Int) -> [Bool] {
  opaque

  claim result.size == layout.heads.size
  claim every arc, is_down in result { is_down == layout.arcs_of_cause.at(cause).has(arc) }

  range_list(0, layout.heads.size).map(arc => layout.arcs_of_cause.at(cause).has(arc))
}

// Every hop that leaves the region is down.
spec fn Gap.is_closed_around(self, region: [Bool], down: [Bool]) -> Bool {
  every hop in @hops {
    if is_in(region, hop.tail) and not is_in(region, hop.head) { is_in(down, hop.arc) }
  }
}

spec fn Gap.is_fence(self, region: [Bool], down: [Bool]) -> Bool {
  is_in(region, @start) and not is_in(region, @goal) and @is_closed_around(region, down)
}

// With these arcs down, the goal can't be reached.
pub spec fn Gap.is_parted(self, down: [Bool]) -> Bool {
  opaque
  any region: Marks { @is_fence(region.marks, down) }
}

pub spec fn is_among(down: [Bool], is_shut: [Bool]) -> Bool {
  every arc, is_down in down { is_in(is_shut, arc) or not is_down }
}

// The same sets of shut arcs part both gaps.
pub spec fn Gap.parts_like(self, other: Gap, is_shut: [Bool]) -> Bool {
  every down: Marks {
    if is_among(down.marks, is_shut) { @is_parted(down.marks) == other.is_parted(down.marks) }
  }
}
