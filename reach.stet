// What can still be reached from the start when some causes have failed.

part proofs/reach

import ./layouts { Layout }
import ./walks { can_go, is_cut, is_joined, is_walk }

// Returns a path with the fewest edges that avoids the failed causes, if there is one.
pub fn shortest_path(layout: Layout, failed: [Size]) -> List<Size>? {
  claim (result is not none) == is_joined(layout, failed)
  claim if result is some(path) {
    is_walk(layout, path, failed) and walks.is_simple(layout, path)
  }

  var milestones = List<Size>.filled(layout.node_count, 0)
  milestones[layout.goal] = 1
  var flood = Flood(layout, failed, milestones)
  if not flood.spread(layout, 0, 1) {
    proof is_stopped(flood, layout, failed)
    return none
  }

  path = layout.path_by(flood.reached_by)
  proof {
    opens_what_has_not_failed(flood, layout, failed)
    walks.traces_a_path(layout, path, flood.is_reached, flood.reached_by, failed)
  }

  path
}

// Given one path that avoids the failed causes, returns the causes that every such path has. It
// only looks at those that pass is_suspect, and returns them in the order that the path meets them.
internal fn unavoidable(
  layout: Layout,
  failed: [Size],
  path: [Size],
  is_suspect: fn(Size) -> Bool,
) -> List<Size> {
  proved require is_walk(layout, path, failed)
  claim every cause: Size {
    result.has(cause) == (is_suspect(cause) and is_cut(layout, failed, cause))
  }

  claim result.all_distinct(cause => cause)

  var milestones = List<Size>.filled(layout.node_count, 0), last_met = Map<Size, Size>()
  for at, arc in path {
    invariant marks(layout, milestones, path, at)
    invariant every cause, past in last_met { is_suspect(cause) and 0 < past <= at }
    invariant every cause: Size {
      every i in 0..at {
        if is_suspect(cause) and layout.fails_with(path[i], cause) {
          i < (last_met.get(cause) else 0)
        }
      }
    }

    milestones[layout.heads[arc]] = at + 1
    spec before = last_met
    causes = layout.causes_of_arc(arc)
    for done, cause in causes {
      invariant every each: Size {
        last_met.get(each)
          == if is_suspect(each) and causes[..done].has(each) {
            some(at + 1)
          } else {
            before.get(each)
          }
      }

      if is_suspect(cause) { last_met[cause] = at + 1 }
    }
  }

  suspects = last_met.map((cause, past) => Suspect { cause, past })
  prove causes_of(suspects) == last_met.keys()
  prove every suspect in suspects { is_passed(layout, failed, milestones, suspect) } by {
    rest_is_clear(layout, failed, milestones, path, suspect)
  }

  var cuts = List<Size>()
  var flood = Flood(layout, failed.list() + last_met.keys(), milestones)
  flood.sift(layout, 0, suspects, edit cuts, proof_only(failed))
  proof cuts_are_distinct(layout, failed, suspects)
  prove every cause: Size {
    if is_cut(layout, failed, cause) { walks.meets(layout, path, cause) }
  } by {
    walks.meets_cut(layout, path, failed, cause)
  }

  cuts
}

// From the milestone `past`, the rest of the path is clear of this cause.
type Suspect { cause: Size, past: Size }

// A breadth-first search that can go on when causes are repaired.
type Flood {
  // For each arc, how many of its causes have failed.
  failures: List<Size>,
  is_reached: List<Bool>,
  reached_by: List<Size>,
  // The nodes in the order that they were reached.
  order: List<Size>,
  // For each node, how far it is along a known path, or 0 if it's off that path.
  milestones: List<Size>,
  farthest: Size,
}

fn Flood.new(layout: Layout, failed: [Size], take milestones: List<Size>) -> Flood {
  proved require milestones.size == layout.node_count
  claim result.is_sound(layout) and result.has_failed(layout, failed)
  claim result.milestones == old milestones

  var flood = Flood {
    failures: List<Size>.filled(layout.heads.size, 0),
    is_reached: List.filled(layout.node_count, false),
    reached_by: List<Size>.filled(layout.node_count, 0),
    order: [layout.start],
    farthest: milestones[layout.start],
    milestones,
  }

  flood.is_reached[layout.start] = true
  for cause in failed { flood.break_cause(layout, cause) }

  flood
}

fn Flood.break_cause(edit self, layout: Layout, cause: Size) {
  claim @is_like(old self) and @failures.size == old @failures.size
  claim every arc, count in @failures { count == (old @failures)[arc] + hits(layout, cause, arc) }

  for arc in layout.arcs_of_cause.row(cause) { @failures[arc] += 1 }
}

fn Flood.repair_cause(edit self, layout: Layout, cause: Size) {
  proved require @is_sound(layout)
  claim @is_sound(layout) and @extends(old self) and @keeps_tried(layout, old self)
  claim every arc, count in @failures { count == (old @failures)[arc] - hits(layout, cause, arc) }

  arcs = layout.arcs_of_cause.row(cause)
  for done, arc in arcs {
    invariant @is_sound(layout) and @extends(old self) and @keeps_tried(layout, old self)
    invariant every each, count in @failures {
      count == (old @failures)[each] - arcs[..done].count_of(each)
    }

    @failures[arc] -= 1
    if @is_reached[layout.tail(arc)] { @cross(layout, arc) }
  }
}

// Goes on from the nodes in order[first_new..], and says whether it got as far as the milestone. It
// stops there, and otherwise reaches all that it can.
fn Flood.spread(edit self, layout: Layout, first_new: Size, milestone: Size) -> Bool {
  proved require @is_sound(layout) and @is_done_to(layout, first_new)
  claim @is_sound(layout) and @extends(old self) and @failures == old @failures
  claim result == (@farthest >= milestone)
  claim result or @is_done_to(layout, @order.size)

  var next = first_new
  while next < @order.size and @farthest < milestone {
    invariant @is_sound(layout) and @extends(old self) and @failures == old @failures
    invariant @is_done_to(layout, next)

    spec before = self
    arcs = layout.arcs_from.row(@order[next])
    for done, arc in arcs {
      invariant @is_sound(layout) and @extends(before) and @failures == old @failures
      invariant every each in arcs[..done] { @is_tried(layout, each) }

      @cross(layout, arc)
    }

    next += 1
  }

  @farthest >= milestone
}

fn Flood.cross(edit self, layout: Layout, arc: Size) {
  proved require @is_sound(layout) and layout.is_arc(arc) and @is_reached[layout.tail_of(arc)]
  claim @is_sound(layout) and @extends(old self) and @failures == old @failures
  claim @is_tried(layout, arc)

  node = layout.heads[arc]
  if @failures[arc] > 0 or @is_reached[node] { return }
  @is_reached[node] = true
  @reached_by[node] = arc
  @order.push(node)
  @farthest = max(@farthest, @milestones[node])
}

// All of the suspects have failed. If the flood gets past them even so, that clears them all.
// Otherwise each half is tried with the other half repaired, starting from what's already reached.
// A whole search for each suspect would take quadratic time on a long route.
fn Flood.sift(
  edit self,
  layout: Layout,
  first_new: Size,
  suspects: [Suspect],
  edit cuts: List<Size>,
  failed: ProofOnly<List<Size>>,
) {
  proved require @is_sound(layout) and @is_done_to(layout, first_new)
  proved require @has_failed(layout, failed + causes_of(suspects))
  proved require every suspect in suspects { is_passed(layout, failed, @milestones, suspect) }
  decreases suspects.size
  claim @is_sound(layout) and @extends(old self) and @failures == old @failures
  claim cuts == old cuts + cuts_among(layout, failed, suspects)

  past_all = suspects.max_by(suspect => suspect.past)?.past else return
  if @spread(layout, first_new, past_all) {
    proof clears_all(self, layout, failed, suspects)
    return
  }

  if suspects is [only] {
    proof is_stopped(self, layout, failed + [only.cause])
    cuts.push(only.cause)
    return
  }

  (early, late) = (suspects[..suspects.size / 2], suspects[suspects.size / 2..])
  (reached_count, farthest) = (@order.size, @farthest)
  spec stopped = self
  proof halves_add_up(layout, failed, suspects, suspects.size / 2)
  for half, (tried, repaired) in [(early, late), (late, early)] {
    invariant @is_sound(layout) and @is_back_at(stopped)
    invariant cuts
      == old cuts + cuts_among(
        layout,
        failed,
        if half == 0 { [] } else if half == 1 { early } else { suspects },
      )

    @repair_all(layout, repaired)
    @sift(layout, reached_count, tried, edit cuts, failed)
    prove @extends(stopped)
    @break_all(layout, repaired)
    prove @extends(stopped) and @failures == stopped.failures
    @go_back(reached_count, farthest)
    proof is_restored(self, stopped, layout)
  }
}

fn Flood.repair_all(edit self, layout: Layout, suspects: [Suspect]) {
  proved require @is_sound(layout)
  claim @is_sound(layout) and @extends(old self) and @keeps_tried(layout, old self)
  claim every arc, count in @failures {
    count == (old @failures)[arc] - all_hits(layout, causes_of(suspects), arc)
  }

  for suspect in suspects {
    invariant @is_sound(layout) and @extends(old self) and @keeps_tried(layout, old self)

    @repair_cause(layout, suspect.cause)
  }
}

fn Flood.break_all(edit self, layout: Layout, suspects: [Suspect]) {
  claim @is_like(old self) and @failures.size == old @failures.size
  claim every arc, count in @failures {
    count == (old @failures)[arc] + all_hits(layout, causes_of(suspects), arc)
  }

  for suspect in suspects {
    invariant @is_like(old self) and @failures.size == old @failures.size

    @break_cause(layout, suspect.cause)
  }
}

// Forgets all but the first nodes that were reached.
fn Flood.go_back(edit self, reached_count: Size, farthest: Size) {
  proved require @lists_the_reached()
  claim @lists_the_reached() and @is_reached.size == old @is_reached.size
  claim self
    == Flood { ..old self, is_reached: @is_reached, order: (old @order)[..reached_count], farthest }

  for done, node in @order[reached_count..] {
    invariant every each in 0..@is_reached.size {
      @is_reached[each]
        == ((old @is_reached)[each]
          and not any i in reached_count..reached_count + done { @order[i] == each })
    }

    @is_reached[node] = false
  }

  @order.truncate(reached_count)
  @farthest = farthest
}
