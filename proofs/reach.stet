// Why a flood reaches exactly the nodes that can be reached.

part of reach

// What a cause adds to an arc's count when it fails.
spec fn hits(layout: Layout, cause: Int, arc: Int) -> Int {
  layout.arcs_of_cause.at(cause).count_of(arc)
}

pub spec fn all_hits(layout: Layout, failed: [Int], arc: Int) -> Int {
  failed.sum(cause => hits(layout, cause, arc))
}

pub spec fn Flood.has_failed(self, layout: Layout, failed: [Int]) -> Bool {
  @failures.size == layout.heads.size
    and every arc, count in @failures { count == all_hits(layout, failed, arc) }
}

pub spec fn Flood.is_sound(self, layout: Layout) -> Bool {
  @failures.size == layout.heads.size
    and @is_reached.size == layout.node_count
    and @reached_by.size == layout.node_count
    and @order.size > 0
    and @order[0] == layout.start
    and @lists_the_reached()
    and every i in 1..@order.size {
      arc = @reached_by[@order[i]]
      layout.is_arc(arc)
        and @failures[arc] == 0
        and layout.head_of(arc) == @order[i]
        and any j in 0..i { @order[j] == layout.tail_of(arc) }
    }
}

spec fn Flood.lists_the_reached(self) -> Bool {
  (every node in @order { node < @is_reached.size and @is_reached[node] })
    and (every node in 0..@is_reached.size { not @is_reached[node] or @order.has(node) })
    and @order.all_distinct(node => node)
}

spec fn Flood.is_tried(self, layout: Layout, arc: Int) -> Bool {
  0 <= arc < @failures.size
    and (@failures[arc] > 0 or walks.is_in(@is_reached, layout.head_of(arc)))
}

// Every arc from the first nodes in the order has been tried.
spec fn Flood.is_done_to(self, layout: Layout, count: Int) -> Bool {
  0 <= count <= @order.size and every i in 0..count {
    every arc in layout.arcs_from.at(@order[i]) { @is_tried(layout, arc) }
  }
}

// It has only reached more.
spec fn Flood.extends(self, earlier: Flood) -> Bool {
  earlier.order.size <= @order.size
    and (every i, node in earlier.order { @order[i] == node })
    and @reached_by.size == earlier.reached_by.size
    and @is_reached.size == earlier.is_reached.size
    and (every node in 0..@is_reached.size { @is_reached[node] or not earlier.is_reached[node] })
    and every node in earlier.order {
      node < @reached_by.size and @reached_by[node] == earlier.reached_by[node]
    }
}

// They differ only in their failures.
spec fn Flood.is_like(self, other: Flood) -> Bool {
  @order == other.order and @is_reached == other.is_reached and @reached_by == other.reached_by
}

proof fn has_no_hits(layout: Layout, failed: [Int], arc: Int) {
  require layout.is_arc(arc)
  claim (all_hits(layout, failed, arc) == 0) == walks.is_open(layout, arc, failed)
}

pub proof fn opens_what_has_not_failed(flood: Flood, layout: Layout, failed: [Int]) {
  require flood.has_failed(layout, failed)
  claim every arc, count in flood.failures {
    if layout.is_arc(arc) { (count == 0) == walks.is_open(layout, arc, failed) }
  } by {
    has_no_hits(layout, failed, arc)
  }
}

pub proof fn is_stopped(flood: Flood, layout: Layout, failed: [Int]) {
  require flood.is_sound(layout) and flood.has_failed(layout, failed)
  require flood.is_done_to(layout, flood.order.size) and not flood.order.has(layout.goal)
  claim not is_joined(layout, failed)

  opens_what_has_not_failed(flood, layout, failed)
  walks.has_no_way_out(layout, flood.is_reached, failed)
}

// A repair tries the arcs that it opens.
spec fn Flood.keeps_tried(self, layout: Layout, earlier: Flood) -> Bool {
  every arc in 0..layout.heads.size {
    if layout.is_arc(arc)
        and walks.is_in(earlier.is_reached, layout.tail_of(arc))
        and earlier.is_tried(layout, arc) {
      @is_tried(layout, arc)
    }
  }
}

pub proof fn can_go_to_reached(flood: Flood, layout: Layout, failed: [Int], at: Int) {
  require flood.is_sound(layout) and flood.has_failed(layout, failed) and 0 <= at < flood.order.size
  decreases at
  claim can_go(layout, layout.start, flood.order[at], failed)

  if at > 0 {
    arc = flood.reached_by[flood.order[at]]
    has_no_hits(layout, failed, arc)
    prove every j in 0..at { can_go(layout, layout.start, flood.order[j], failed) } by {
      can_go_to_reached(flood, layout, failed, j)
    }

    walks.can_follow(layout, [arc], layout.tail_of(arc), flood.order[at], failed)
    walks.can_go_on(layout, layout.start, layout.tail_of(arc), flood.order[at], failed)
  }
}

// It's done with its first nodes, and the goal isn't among them.
pub spec fn Flood.is_ready_at(self, layout: Layout, count: Int) -> Bool {
  @is_done_to(layout, count) and every i in 0..count { @order[i] != layout.goal }
}

// With these causes failed, it would reach just its first nodes, and the goal isn't among them.
pub spec fn Flood.stops_at(self, layout: Layout, count: Int, failed: [Int]) -> Bool {
  opaque

  claim if result { 0 < count <= @order.size }

  0 < count <= @order.size and every i in 0..count {
    node = @order[i]
    node != layout.goal
      and node < @reached_by.size
      and (i == 0 or walks.is_open(layout, @reached_by[node], failed))
      and every arc in layout.arcs_from.at(node) {
        if walks.is_open(layout, arc, failed) { @order[..count].has(layout.head_of(arc)) }
      }
  }
}

// They reached the same first nodes in the same way.
pub spec fn Flood.begins_like(self, other: Flood, count: Int) -> Bool {
  0 <= count <= @order.size
    and count <= other.order.size
    and @reached_by.size == other.reached_by.size
    and every i in 0..count {
      @order[i] == other.order[i] and @reached_by.get(@order[i]) == other.reached_by.get(@order[i])
    }
}

pub proof fn stops_here(flood: Flood, layout: Layout, failed: [Int]) {
  require flood.is_sound(layout) and flood.has_failed(layout, failed)
  require flood.is_ready_at(layout, flood.order.size)
  claim flood.stops_at(layout, flood.order.size, failed)

  opens_what_has_not_failed(flood, layout, failed)
}

// A flood that has gone back to where it once stopped, with the same causes failed, is as it was.
pub proof fn is_restored(flood: Flood, earlier: Flood, layout: Layout, count: Int, failed: [Int]) {
  require earlier.is_sound(layout) and earlier.stops_at(layout, count, failed)
  require flood.order == earlier.order[..count] and flood.reached_by == earlier.reached_by
  require flood.lists_the_reached() and flood.is_reached.size == earlier.is_reached.size
  require flood.has_failed(layout, failed)
  claim flood.is_sound(layout) and flood.is_ready_at(layout, count)

  opens_what_has_not_failed(flood, layout, failed)
}
