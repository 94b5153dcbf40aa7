// Why a gap is parted by the same arcs after its nodes are merged. A fence of either gap gives one
// of the other.

part of gaps

proof fn shows_a_fence(gap: Gap, is_closed: [Bool], region: [Bool]) {
  require gap.is_fence(region, is_closed)
  claim gap.is_parted(is_closed)
}

spec fn Gap.is_all_of(self, layout: Layout, failed: [Int]) -> Bool {
  (@node_count, @start, @goal) == (layout.node_count, layout.start, layout.goal)
    and (every hop in @hops {
      layout.is_arc(hop.arc)
        and walks.is_open(layout, hop.arc, failed)
        and (hop.tail, hop.head) == (layout.tail_of(hop.arc), layout.head_of(hop.arc))
    })
    and every arc in 0..layout.heads.size {
      if layout.is_arc(arc) and walks.is_open(layout, arc, failed) {
        any hop in @hops { hop.arc == arc }
      }
    }
}

proof fn is_parted_by_cuts(gap: Gap, layout: Layout, failed: [Int], cause: Size) {
  require gap.is_all_of(layout, failed)

  (is_closed, broken) = (arcs_closed_by(layout, cause), failed + [cause])
  claim gap.is_parted(is_closed) == walks.is_cut(layout, failed, cause)

  prove every region: Marks {
    if gap.is_fence(region.marks, is_closed) { walks.is_cut(layout, failed, cause) }
  } by {
    walks.has_no_way_out(layout, region.marks, broken)
  }

  if walks.is_cut(layout, failed, cause) {
    region =
      range_list(0, layout.node_count).map(node => walks.can_go(layout, layout.start, node, broken))
    walks.can_follow(layout, [], layout.start, layout.start, broken)
    prove every hop in gap.hops {
      if is_in(region, hop.tail) and not is_in(is_closed, hop.arc) { is_in(region, hop.head) }
    } by {
      walks.can_follow(layout, [hop.arc], hop.tail, hop.head, broken)
      walks.can_go_on(layout, layout.start, hop.tail, hop.head, broken)
    }

    shows_a_fence(gap, is_closed, region)
  }
}

// The nodes that are taken to somewhere in the region.
spec fn taken_into(region: [Bool], places: [Int]) -> [Bool] {
  opaque

  claim result.size == places.size
  claim every node, is_taken in result { is_taken == is_in(region, places[node]) }

  places.map(place => is_in(region, place))
}

// A fence is still one if each node goes to the side that its home is on.
spec fn Gap.keeps_fences(self, homes: [Int], is_closed: [Bool]) -> Bool {
  every region: Marks {
    if @is_fence(region.marks, is_closed) { @is_fence(taken_into(region.marks, homes), is_closed) }
  }
}

spec fn Gap.are_homes(self, homes: [Int], is_closed: [Bool]) -> Bool {
  homes.size == @node_count and every subset: Marks {
    if is_among(subset.marks, is_closed) { @keeps_fences(homes, subset.marks) }
  }
}

spec fn Gap.is_image_of(self, other: Gap, numbers: [Int]) -> Bool {
  numbers.size == other.node_count
    and (@start, @goal) == (numbers[other.start], numbers[other.goal])
    and (every hop in @hops {
      any each in other.hops { is_moved(each, hop, numbers) }
    })
    and every each in other.hops {
      (tail, head) = (numbers[each.tail], numbers[each.head])
      tail == head
        or head == @start
        or tail == @goal
        or any hop in @hops { is_moved(each, hop, numbers) }
    }
}

spec fn is_moved(before: Hop, after: Hop, numbers: [Int]) -> Bool {
  after.arc == before.arc
    and numbers.get(before.tail) == after.tail
    and numbers.get(before.head) == after.head
}

proof fn pulls_fences_back(gap: Gap, moved: Gap, numbers: [Int], is_closed: [Bool]) {
  require moved.is_image_of(gap, numbers)
  claim gap.is_parted(is_closed) or not moved.is_parted(is_closed)

  prove every region: Marks {
    if moved.is_fence(region.marks, is_closed) { gap.is_parted(is_closed) }
  } by {
    shows_a_fence(gap, is_closed, taken_into(region.marks, numbers))
  }
}

proof fn carries_fences_over(
  gap: Gap,
  moved: Gap,
  homes: [Int],
  numbers: [Int],
  places: [Int],
  is_closed: [Bool],
) {
  require moved.is_image_of(gap, numbers)
    and gap.keeps_fences(homes, is_closed)
    and homes.size == numbers.size
  require every node, number in numbers {
    0 <= number < places.size and places[number] == homes[node]
  }

  claim moved.is_parted(is_closed) or not gap.is_parted(is_closed)

  prove every region: Marks {
    if gap.is_fence(region.marks, is_closed) { moved.is_parted(is_closed) }
  } by {
    shows_a_fence(moved, is_closed, taken_into(region.marks, places))
  }
}

proof fn turns_fences(gap: Gap, turned: Gap, is_closed: [Bool]) {
  require (turned.node_count, turned.start, turned.goal) == (gap.node_count, gap.goal, gap.start)
  require turned.hops.size == gap.hops.size and every at, hop in turned.hops {
    (hop.head, hop.tail, hop.arc) == (gap.hops[at].tail, gap.hops[at].head, gap.hops[at].arc)
  }

  claim turned.is_parted(is_closed) or not gap.is_parted(is_closed)

  prove every region: Marks {
    if gap.is_fence(region.marks, is_closed) { turned.is_parted(is_closed) }
  } by {
    shows_a_fence(
      turned,
      is_closed,
      range_list(0, gap.node_count).map(node => not is_in(region.marks, node)),
    )
  }
}

spec fn Gap.have_open_hops(self, feeders: [Size?], is_closed: [Bool]) -> Bool {
  feeders.size == @node_count and every node, feeder in feeders {
    if feeder is some(tail) {
      any hop in @hops {
        hop.tail == tail and hop.head == node and not is_in(is_closed, hop.arc)
      }
    }
  }
}

spec fn Gap.are_feeders(self, feeders: [Size?], is_closed: [Bool]) -> Bool {
  @have_open_hops(feeders, is_closed)
    and every hop in @hops { feeders[hop.head] is none or feeders[hop.head] == hop.tail }
}

spec fn Gap.is_at_home(self, node: Int, homes: [Int], is_sure: [Bool], feeders: [Size?]) -> Bool {
  if not (0 <= node < homes.size and node < feeders.size) { return false }
  home = homes[node]
  if is_in(is_sure, node) { return home == @start }
  home == node
    or (node != @goal
      and home != @goal
      and feeders[node] is some(feeder)
      and homes.get(feeder) == home)
}

// Open hops lead to each node from its home, unless that's the goal.
spec fn Gap.lead_to_their_nodes(self, homes: [Int], is_closed: [Bool]) -> Bool {
  every region: Marks {
    if @is_fence(region.marks, is_closed) {
      every node, home in homes { is_in(region.marks, node) or not is_in(region.marks, home) }
    }
  }
}

proof fn are_homes_if_fed(
  gap: Gap,
  homes: [Int],
  is_closed: [Bool],
  is_sure: [Bool],
  is_possible: [Bool],
  feeders: [Size?],
) {
  require homes.size == gap.node_count and gap.are_feeders(feeders, is_closed)
  require gap.lead_to_their_nodes(homes, is_closed)
    and gap.is_inside_every_fence(is_sure, is_closed)
  require is_in(is_sure, gap.start)
    and is_in(is_possible, gap.start)
    and gap.has_no_open_exit(is_possible, [])
  require every node, home in homes {
    if is_in(is_possible, node) {
      gap.is_at_home(node, homes, is_sure, feeders)
    } else {
      home == gap.goal
    }
  }

  claim gap.are_homes(homes, is_closed)
}

spec fn Gap.lists_hops_from(self, rows: Rows) -> Bool {
  (every at, hop in @hops { rows.at(hop.tail).has(at) }) and every node in 0..@node_count {
    every at in rows.at(node) { at < @hops.size and @hops[at].tail == node }
  }
}

spec fn Gap.is_inside_every_fence(self, nodes: [Bool], is_closed: [Bool]) -> Bool {
  every region: Marks {
    if @is_fence(region.marks, is_closed) {
      every node, is_marked in nodes { is_in(region.marks, node) or not is_marked }
    }
  }
}

spec fn Gap.has_reached_rightly(self, has_node: [Bool], order: [Int], is_closed: [Bool]) -> Bool {
  has_node.size == @node_count
    and has_node[@start]
    and (every node in order { is_in(has_node, node) })
    and (every node, is_reached in has_node { order.has(node) or not is_reached })
    and order.all_distinct(node => node)
    and @is_inside_every_fence(has_node, is_closed)
}
