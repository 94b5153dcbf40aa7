// What can still be reached from the start when some causes have failed.

import ./layouts { Layout }

// Returns a path with the fewest edges that avoids the failed causes, if there is one.
pub fn shortest_path(layout: Layout, failed: [Size]) -> List<Size>? {
  var milestones = List<Size>.filled(layout.node_count, 0)
  milestones[layout.goal] = 1
  var flood = Flood(layout, failed, milestones)
  if flood.spread(layout, 0, 1) { layout.path_by(flood.reached_by) } else { none }
}

// Given one path that avoids the failed causes, returns the causes that every such path has. It
// only looks at those that pass is_suspect, and returns them in the order that the path meets them.
pub fn unavoidable(
  layout: Layout,
  failed: [Size],
  path: [Size],
  is_suspect: fn(Size) -> Bool,
) -> List<Size> {
  var milestones = List<Size>.filled(layout.node_count, 0), last_met = Map<Size, Size>()
  for at, arc in path {
    milestones[layout.heads[arc]] = at + 1
    for cause in layout.causes_of_arc(arc) {
      if is_suspect(cause) { last_met[cause] = at + 1 }
    }
  }

  var cuts = List<Size>()
  var flood = Flood(layout, failed.list() + last_met.keys(), milestones)
  flood.sift(layout, 0, last_met.map((cause, past) => Suspect { cause, past }), edit cuts)
  cuts
}

// From the milestone `past`, the rest of the path is clear of this cause.
type Suspect { cause: Size, past: Size }

// A breadth-first search that can go on when causes are repaired.
type Flood {
  // For each arc, how many of its causes have failed.
  failures: List<Size>,
  is_reached: List<Bool>,
  reached_by: List<Size>,
  // The nodes in the order that they were reached.
  order: List<Size>,
  // For each node, how far it is along a known path, or 0 if it's off that path.
  milestones: List<Size>,
  farthest: Size,
}

fn Flood.new(layout: Layout, failed: [Size], take milestones: List<Size>) -> Flood {
  var flood = Flood {
    failures: List<Size>.filled(layout.heads.size, 0),
    is_reached: List.filled(layout.node_count, false),
    reached_by: List<Size>.filled(layout.node_count, 0),
    order: [layout.start],
    farthest: milestones[layout.start],
    milestones,
  }

  flood.is_reached[layout.start] = true
  for cause in failed { flood.break_cause(layout, cause) }
  flood
}

fn Flood.break_cause(edit self, layout: Layout, cause: Size) {
  for arc in layout.arcs_of_cause.row(cause) { @failures[arc] += 1 }
}

fn Flood.repair_cause(edit self, layout: Layout, cause: Size) {
  for arc in layout.arcs_of_cause.row(cause) {
    @failures[arc] -= 1
    if @is_reached[layout.tail(arc)] { @cross(layout, arc) }
  }
}

// Goes on from the nodes in order[first_new..], and says whether it got as far as the milestone. It
// stops there, and otherwise reaches all that it can.
fn Flood.spread(edit self, layout: Layout, first_new: Size, milestone: Size) -> Bool {
  var next = first_new
  while next < @order.size and @farthest < milestone {
    for arc in layout.arcs_from.row(@order[next]) { @cross(layout, arc) }
    next += 1
  }

  @farthest >= milestone
}

fn Flood.cross(edit self, layout: Layout, arc: Size) {
  node = layout.heads[arc]
  if @failures[arc] > 0 or @is_reached[node] { return }
  @is_reached[node] = true
  @reached_by[node] = arc
  @order.push(node)
  @farthest = max(@farthest, @milestones[node])
}

// All of the suspects have failed. If the flood gets past them even so, that clears them all.
// Otherwise each half is tried with the other half repaired, starting from what's already reached.
// A whole search for each suspect would take quadratic time on a long route.
fn Flood.sift(
  edit self,
  layout: Layout,
  first_new: Size,
  suspects: [Suspect],
  edit cuts: List<Size>,
) {
  decreases suspects.size

  past_all = suspects.max_by(suspect => suspect.past)?.past else return
  if @spread(layout, first_new, past_all) { return }
  if suspects is [only] {
    cuts.push(only.cause)
    return
  }

  (early, late) = (suspects[..suspects.size / 2], suspects[suspects.size / 2..])
  (reached_count, farthest) = (@order.size, @farthest)
  for (tried, repaired) in [(early, late), (late, early)] {
    for suspect in repaired { @repair_cause(layout, suspect.cause) }
    @sift(layout, reached_count, tried, edit cuts)

    for suspect in repaired { @break_cause(layout, suspect.cause) }
    for node in @order[reached_count..] { @is_reached[node] = false }
    @order.truncate(reached_count)
    @farthest = farthest
  }
}
