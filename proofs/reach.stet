// Why a flood reaches exactly the nodes that can be reached.

part of reach

// What a cause adds to an arc's count when it fails.
spec fn hits(layout: Layout, cause: Int, arc: Int) -> Int {
  layout.arcs_of_cause.at(cause).count_of(arc)
}

spec fn all_hits(layout: Layout, failed: [Int], arc: Int) -> Int {
  failed.sum(cause => hits(layout, cause, arc))
}

spec fn Flood.has_failed(self, layout: Layout, failed: [Int]) -> Bool {
  @failures.size == layout.heads.size
    and every arc, count in @failures { count == all_hits(layout, failed, arc) }
}

spec fn Flood.is_sound(self, layout: Layout) -> Bool {
  @failures.size == layout.heads.size
    and @is_reached.size == layout.node_count
    and @reached_by.size == layout.node_count
    and @order.size > 0
    and @order[0] == layout.start
    and @lists_the_reached()
    and every i in 1..@order.size {
      arc = @reached_by[@order[i]]
      layout.is_arc(arc)
        and @failures[arc] == 0
        and layout.head_of(arc) == @order[i]
        and any j in 0..i { @order[j] == layout.tail_of(arc) }
    }
}

spec fn Flood.lists_the_reached(self) -> Bool {
  (every node in @order { node < @is_reached.size and @is_reached[node] })
    and (every node in 0..@is_reached.size { not @is_reached[node] or @order.has(node) })
    and @order.all_distinct(node => node)
}

spec fn Flood.is_tried(self, layout: Layout, arc: Int) -> Bool {
  0 <= arc < @failures.size
    and (@failures[arc] > 0 or walks.is_in(@is_reached, layout.head_of(arc)))
}

// Every arc from the first nodes in the order has been tried.
spec fn Flood.is_done_to(self, layout: Layout, count: Int) -> Bool {
  0 <= count <= @order.size and every i in 0..count {
    every arc in layout.arcs_from.at(@order[i]) { @is_tried(layout, arc) }
  }
}

// It has only reached more.
spec fn Flood.extends(self, earlier: Flood) -> Bool {
  earlier.order.size <= @order.size
    and (every i, node in earlier.order { @order[i] == node })
    and @reached_by.size == earlier.reached_by.size
    and @is_reached.size == earlier.is_reached.size
    and (every node in 0..@is_reached.size { @is_reached[node] or not earlier.is_reached[node] })
    and every node in earlier.order {
      node < @reached_by.size and @reached_by[node] == earlier.reached_by[node]
    }
}

// They differ only in their failures.
spec fn Flood.is_like(self, other: Flood) -> Bool {
  @order == other.order and @is_reached == other.is_reached and @reached_by == other.reached_by
}

proof fn has_no_hits(layout: Layout, failed: [Int], arc: Int) {
  require layout.is_arc(arc)
  claim (all_hits(layout, failed, arc) == 0) == walks.is_open(layout, arc, failed)
}

proof fn opens_what_has_not_failed(flood: Flood, layout: Layout, failed: [Int]) {
  require flood.has_failed(layout, failed)
  claim every arc, count in flood.failures {
    if layout.is_arc(arc) { (count == 0) == walks.is_open(layout, arc, failed) }
  } by {
    has_no_hits(layout, failed, arc)
  }
}

proof fn is_stopped(flood: Flood, layout: Layout, failed: [Int]) {
  require flood.is_sound(layout) and flood.has_failed(layout, failed)
  require flood.is_done_to(layout, flood.order.size) and not flood.order.has(layout.goal)
  claim not is_joined(layout, failed)

  opens_what_has_not_failed(flood, layout, failed)
  walks.has_no_way_out(layout, flood.is_reached, failed)
}

// A repair tries the arcs that it opens.
spec fn Flood.keeps_tried(self, layout: Layout, earlier: Flood) -> Bool {
  every arc in 0..layout.heads.size {
    if layout.is_arc(arc)
        and walks.is_in(earlier.is_reached, layout.tail_of(arc))
        and earlier.is_tried(layout, arc) {
      @is_tried(layout, arc)
    }
  }
}

spec fn Flood.is_back_at(self, earlier: Flood) -> Bool {
  @extends(earlier)
    and @order == earlier.order
    and @is_reached == earlier.is_reached
    and @failures == earlier.failures
}

spec fn cuts_among(layout: Layout, failed: [Int], suspects: [Int]) -> [Int] {
  suspects.filter(cause => is_cut(layout, failed, cause))
}

// The goal can be reached from each marked node, and is marked itself.
spec fn all_lead_to_goal(layout: Layout, marks: [Bool], failed: [Int]) -> Bool {
  marks.size == layout.node_count and marks[layout.goal] and every node, is_marked in marks {
    if is_marked { can_go(layout, node, layout.goal, failed) }
  }
}

// Just these nodes have gained a mark.
spec fn has_marked(before: [Bool], after: [Bool], nodes: [Int]) -> Bool {
  before.size == after.size and every node, is_marked in after {
    if nodes.has(node) { is_marked and not before[node] } else { is_marked == before[node] }
  }
}

proof fn steps_back(layout: Layout, arc: Int, failed: [Int]) {
  require layout.is_arc(arc) and walks.is_open(layout, arc, failed)
  require can_go(layout, layout.head_of(arc), layout.goal, failed)
  claim can_go(layout, layout.tail_of(arc), layout.goal, failed)

  walks.can_follow(layout, [arc], layout.tail_of(arc), layout.head_of(arc), failed)
  walks.can_go_on(layout, layout.tail_of(arc), layout.head_of(arc), layout.goal, failed)
}

proof fn still_lead_to_goal(layout: Layout, marks: [Bool], failed: [Int], fewer: [Int]) {
  require all_lead_to_goal(layout, marks, failed) and every cause in fewer { failed.has(cause) }
  claim all_lead_to_goal(layout, marks, fewer)

  prove every node, is_marked in marks {
    if is_marked { can_go(layout, node, layout.goal, fewer) }
  } by {
    walks.can_still_go(layout, node, layout.goal, failed, fewer)
  }
}

proof fn can_go_to_reached(flood: Flood, layout: Layout, failed: [Int], at: Int) {
  require flood.is_sound(layout) and flood.has_failed(layout, failed) and 0 <= at < flood.order.size
  decreases at
  claim can_go(layout, layout.start, flood.order[at], failed)

  if at > 0 {
    arc = flood.reached_by[flood.order[at]]
    has_no_hits(layout, failed, arc)
    prove every j in 0..at { can_go(layout, layout.start, flood.order[j], failed) } by {
      can_go_to_reached(flood, layout, failed, j)
    }

    walks.can_follow(layout, [arc], layout.tail_of(arc), flood.order[at], failed)
    walks.can_go_on(layout, layout.start, layout.tail_of(arc), flood.order[at], failed)
  }
}

proof fn clears_all(flood: Flood, layout: Layout, marks: [Bool], failed: [Int], suspects: [Int]) {
  broken = failed + suspects

  require flood.is_sound(layout) and flood.has_failed(layout, broken)
  require all_lead_to_goal(layout, marks, broken)
  require any node in flood.order { walks.is_in(marks, node) }

  claim cuts_among(layout, failed, suspects) == []

  if flood.order.find_where(node => walks.is_in(marks, node)) is some(at) {
    can_go_to_reached(flood, layout, broken, at)
    walks.can_go_on(layout, layout.start, flood.order[at], layout.goal, broken)
    prove every cause in suspects { not is_cut(layout, failed, cause) } by {
      walks.can_still_go(layout, layout.start, layout.goal, broken, failed + [cause])
    }
  }
}

proof fn halves_add_up(layout: Layout, failed: [Int], suspects: [Int], middle: Int) {
  require 0 <= middle <= suspects.size

  (early, late) = (suspects[..middle], suspects[middle..])
  claim cuts_among(layout, failed, suspects)
    == cuts_among(layout, failed, early) + cuts_among(layout, failed, late)
  claim every arc in 0..layout.heads.size {
    all = all_hits(layout, failed + suspects, arc)
    all == all_hits(layout, failed + early, arc) + all_hits(layout, late, arc)
      and all == all_hits(layout, failed + late, arc) + all_hits(layout, early, arc)
  }

  prove suspects == early + late
}

proof fn is_restored(flood: Flood, earlier: Flood, layout: Layout) {
  require earlier.is_sound(layout) and flood.lists_the_reached() and flood.order == earlier.order
  require flood.is_reached.size == earlier.is_reached.size
  claim flood.is_reached == earlier.is_reached
}
