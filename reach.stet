// What can still be reached from the start when some causes have failed.

part proofs/reach

import ./layouts { Layout }
import ./walks { can_go, is_joined, is_walk }

// Returns a path with the fewest edges that avoids the failed causes, if there is one.
pub fn shortest_path(layout: Layout, failed: [Size]) -> List<Size>? {
  claim (result is not none) == is_joined(layout, failed)
  claim if result is some(path) {
    is_walk(layout, path, failed) and walks.is_simple(layout, path)
  }

  var flood = Flood(layout, failed)
  if not flood.spread(layout, 0, only_the_goal(layout)) {
    proof is_stopped(flood, layout, failed)
    return none
  }

  path = layout.path_by(flood.reached_by)
  proof {
    opens_what_has_not_failed(flood, layout, failed)
    walks.traces_a_path(layout, path, flood.is_reached, flood.reached_by, failed)
  }

  path
}

pub fn only_the_goal(layout: Layout) -> List<Bool> {
  claim result.size == layout.node_count
  claim every node, is_goal in result { is_goal == (node == layout.goal) }

  List.filled_by(layout.node_count, node => node == layout.goal)
}

// A breadth-first search that can go on when causes are repaired.
pub type Flood {
  // For each arc, how many of its causes have failed.
  pub readonly failures: List<Size>,
  is_reached: List<Bool>,
  reached_by: List<Size>,
  // The nodes in the order that they were reached.
  pub readonly order: List<Size>,
  // How many arcs it has looked at.
  pub readonly work: Int = 0,
}

pub fn Flood.new(layout: Layout, failed: [Size]) -> Flood {
  claim result.is_sound(layout) and result.has_failed(layout, failed)

  var flood = Flood {
    failures: List<Size>.filled(layout.heads.size, 0),
    is_reached: List.filled(layout.node_count, false),
    reached_by: List<Size>.filled(layout.node_count, 0),
    order: [layout.start],
  }

  flood.is_reached[layout.start] = true
  for cause in failed { flood.break_cause(layout, cause) }

  flood
}

fn Flood.break_cause(edit self, layout: Layout, cause: Size) {
  claim @is_like(old self) and @failures.size == old @failures.size
  claim every arc, count in @failures { count == (old @failures)[arc] + hits(layout, cause, arc) }

  for arc in layout.arcs_of_cause.row(cause) { @failures[arc] += 1 }
}

fn Flood.repair_cause(edit self, layout: Layout, cause: Size) {
  proved require @is_sound(layout)
  claim @is_sound(layout) and @extends(old self) and @keeps_tried(layout, old self)
  claim every arc, count in @failures { count == (old @failures)[arc] - hits(layout, cause, arc) }

  arcs = layout.arcs_of_cause.row(cause)
  for arc in arcs {
    invariant @is_sound(layout) and @extends(old self) and @keeps_tried(layout, old self)

    @failures[arc] -= 1
    if @is_reached[layout.tail(arc)] { @cross(layout, arc) }
  }
}

// Goes on from the nodes in order[first_new..], and says whether it came to a target. It stops
// there, and otherwise reaches all that it can.
internal fn Flood.spread(edit self, layout: Layout, first_new: Size, is_target: [Bool]) -> Bool {
  proved require @is_sound(layout) and @is_done_to(layout, first_new)
  claim @is_sound(layout) and @extends(old self) and @failures == old @failures
  claim result == any i in first_new..@order.size { walks.is_in(is_target, @order[i]) }
  claim result or @is_done_to(layout, @order.size)

  var next = first_new
  while next < @order.size {
    invariant @is_sound(layout) and @extends(old self) and @failures == old @failures

    // The nodes before `next` are done with.
    invariant @is_done_to(layout, next) and next >= first_new

    // None of the new ones is a target.
    invariant every i in first_new..next { not walks.is_in(is_target, @order[i]) }

    if is_target[@order[next]] { return true }
    arcs = layout.arcs_from.row(@order[next])
    @work += arcs.size
    spec before = self
    for done, arc in arcs {
      invariant @is_sound(layout) and @extends(before) and @failures == old @failures
      invariant every each in arcs[..done] { @is_tried(layout, each) }

      @cross(layout, arc)
    }

    next += 1
  }

  false
}

fn Flood.cross(edit self, layout: Layout, arc: Size) {
  proved require @is_sound(layout) and layout.is_arc(arc) and @is_reached[layout.tail_of(arc)]
  claim @is_sound(layout) and @extends(old self) and @failures == old @failures
  claim @is_tried(layout, arc)

  node = layout.heads[arc]
  if @failures[arc] > 0 or @is_reached[node] { return }
  @is_reached[node] = true
  @reached_by[node] = arc
  @order.push(node)
}

internal fn Flood.repair_all(edit self, layout: Layout, causes: [Size]) {
  proved require @is_sound(layout)
  claim @is_sound(layout) and @extends(old self) and @keeps_tried(layout, old self)
  claim every arc, count in @failures {
    count == (old @failures)[arc] - all_hits(layout, causes, arc)
  }

  for cause in causes { @repair_cause(layout, cause) }
}

pub fn Flood.break_all(edit self, layout: Layout, causes: [Size]) {
  claim @is_like(old self) and @failures.size == old @failures.size
  claim every arc, count in @failures {
    count == (old @failures)[arc] + all_hits(layout, causes, arc)
  }

  for cause in causes { @break_cause(layout, cause) }
}

// Forgets all but the first nodes that were reached.
internal fn Flood.go_back(edit self, reached_count: Size) {
  proved require @lists_the_reached()
  claim @lists_the_reached() and @is_reached.size == old @is_reached.size
  claim self == Flood { ..old self, is_reached: @is_reached, order: (old @order)[..reached_count] }

  for done, node in @order[reached_count..] {
    invariant every each in 0..@is_reached.size {
      @is_reached[each]
        == ((old @is_reached)[each]
          and not any i in reached_count..reached_count + done { @order[i] == each })
    }

    @is_reached[node] = false
  }

  @order.truncate(reached_count)
}
