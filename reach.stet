// What can still be reached from the start when some causes have failed.

import ./layouts { Layout }

// Returns a path with the fewest edges that avoids the failed causes, if there is one.
pub fn shortest_path(layout: Layout, failed: [Size]) -> List<Size>? {
  flood = Flood(layout, failed)
  if flood.is_reached[layout.goal] { layout.path_by(flood.reached_by) } else { none }
}

// Returns the suspects that no path can avoid, among the paths that avoid the failed causes. They
// stay in the order given.
pub fn unavoidable(layout: Layout, failed: [Size], suspects: [Size]) -> List<Size> {
  var cuts = List<Size>()
  if suspects.is_empty() { return cuts }
  var flood = Flood(layout, failed.list() + suspects.list())
  flood.sift(layout, suspects, edit cuts)
  cuts
}

// A breadth-first search that can go on when causes are repaired. It stops at the goal.
type Flood {
  // For each arc, how many of its causes have failed.
  failures: List<Size>,
  is_reached: List<Bool>,
  reached_by: List<Size>,
  // The nodes in the order that they were reached.
  order: List<Size>,
}

fn Flood.new(layout: Layout, failed: [Size]) -> Flood {
  var flood = Flood {
    failures: List<Size>.filled(layout.heads.size, 0),
    is_reached: List.filled(layout.node_count, false),
    reached_by: List<Size>.filled(layout.node_count, 0),
    order: [layout.start],
  }

  flood.is_reached[layout.start] = true
  flood.break_all(layout, failed)
  flood.spread(layout, 0)
  flood
}

fn Flood.break_all(edit self, layout: Layout, causes: [Size]) {
  for cause in causes {
    for arc in layout.arcs_of_cause.row(cause) { @failures[arc] += 1 }
  }
}

fn Flood.repair_all(edit self, layout: Layout, causes: [Size]) {
  first_new = @order.size
  for cause in causes {
    for arc in layout.arcs_of_cause.row(cause) {
      @failures[arc] -= 1
      if @is_reached[layout.tail(arc)] { @cross(layout, arc) }
    }
  }

  @spread(layout, first_new)
}

fn Flood.spread(edit self, layout: Layout, first_new: Size) {
  var next = first_new
  while next < @order.size and not @is_reached[layout.goal] {
    for arc in layout.arcs_from.row(@order[next]) { @cross(layout, arc) }
    next += 1
  }
}

fn Flood.cross(edit self, layout: Layout, arc: Size) {
  node = layout.heads[arc]
  if @failures[arc] > 0 or @is_reached[node] { return }
  @is_reached[node] = true
  @reached_by[node] = arc
  @order.push(node)
}

// All of the suspects have failed. If the goal is reached even so, that clears them all. Otherwise
// each half is tried with the other half repaired, starting from what's already reached. One search
// for each suspect would take quadratic time on a long route.
fn Flood.sift(edit self, layout: Layout, suspects: [Size], edit cuts: List<Size>) {
  decreases suspects.size

  if @is_reached[layout.goal] { return }
  if suspects.size <= 1 {
    cuts.extend(suspects)
    return
  }

  (early, late) = (suspects[..suspects.size / 2], suspects[suspects.size / 2..])
  reached_count = @order.size
  for (tried, repaired) in [(early, late), (late, early)] {
    @repair_all(layout, repaired)
    @sift(layout, tried, edit cuts)
    @break_all(layout, repaired)
    for node in @order[reached_count..] { @is_reached[node] = false }
    @order.truncate(reached_count)
  }
}
