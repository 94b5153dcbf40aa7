// What can still be reached from the start when some causes have failed.

part proofs/reach

import ./layouts { Layout }
import ./ordering { causes_in_order }
import ./sieves { Sieve }
import ./walks { can_go, is_cut, is_joined, is_walk }

// Returns a path with the fewest edges that avoids the failed causes, if there is one.
pub fn shortest_path(layout: Layout, failed: [Size]) -> List<Size>? {
  claim (result is not none) == is_joined(layout, failed)
  claim if result is some(path) {
    is_walk(layout, path, failed) and walks.is_simple(layout, path)
  }

  var flood = Flood(layout, failed)
  if not flood.spread(layout, 0, only_the_goal(layout)) {
    proof is_stopped(flood, layout, failed)
    return none
  }

  path = layout.path_by(flood.reached_by)
  proof {
    opens_what_has_not_failed(flood, layout, failed)
    walks.traces_a_path(layout, path, flood.is_reached, flood.reached_by, failed)
  }

  path
}

// Given one path that avoids the failed causes, returns the causes that every such path has. It
// only looks at those that pass is_suspect.
internal fn unavoidable(
  layout: Layout,
  failed: [Size],
  path: [Size],
  is_suspect: fn(Size) -> Bool,
) -> List<Size> {
  proved require is_walk(layout, path, failed)
  claim every cause: Size {
    result.has(cause) == (is_suspect(cause) and is_cut(layout, failed, cause))
  }

  claim result.all_distinct(cause => cause)

  suspects = causes_in_order(layout, path).filter(cause => is_suspect(cause))

  // A cut is on every path, so this one has them all.
  prove every cause: Size {
    if is_cut(layout, failed, cause) { walks.meets(layout, path, cause) }
  } by {
    walks.meets_cut(layout, path, failed, cause)
  }

  find_cuts(layout, failed, suspects)
}

// A flood is the quicker on most networks, but takes quadratic time where a large area opens up for
// many suspects, as a cable that shares their ducts does. A sieve is quick there, though it has
// slow networks of its own. So they take turns, and the first to finish gives the answer.
fn find_cuts(layout: Layout, failed: [Size], suspects: [Size]) -> List<Size> {
  proved require suspects.all_distinct(cause => cause)
  claim every cause: Size {
    result.has(cause) == (suspects.has(cause) and is_cut(layout, failed, cause))
  }

  claim result.all_distinct(cause => cause)

  var flood = Flood(layout, failed.list() + suspects), sieve = Sieve(failed, suspects)
  var leads_to_goal = only_the_goal(layout), cuts = List<Size>()
  last_arcs = layout.arcs_into.row(layout.goal)
  flood.sift(
    layout,
    0,
    edit leads_to_goal,
    last_arcs,
    suspects,
    edit cuts,
    edit sieve,
    proof_only(failed),
  )
  if sieve.is_done() { return sieve.cuts.keys() }
  cuts
}

// The work that a flood does before the sieve gets any. On most networks that's all it needs, which
// is a pass or so each time that the suspects are halved.
fn head_start(layout: Layout, suspect_count: Size) -> Int {
  2 * layout.heads.size * (64 - u64(suspect_count).leading_zeros())
}

fn only_the_goal(layout: Layout) -> List<Bool> {
  claim result.size == layout.node_count
  claim every node, is_goal in result { is_goal == (node == layout.goal) }

  List.filled_by(layout.node_count, node => node == layout.goal)
}

// A breadth-first search that can go on when causes are repaired.
type Flood {
  // For each arc, how many of its causes have failed.
  failures: List<Size>,
  is_reached: List<Bool>,
  reached_by: List<Size>,
  // The nodes in the order that they were reached.
  order: List<Size>,
  // How many arcs it has looked at.
  work: Int = 0,
}

fn Flood.new(layout: Layout, failed: [Size]) -> Flood {
  claim result.is_sound(layout) and result.has_failed(layout, failed)

  var flood = Flood {
    failures: List<Size>.filled(layout.heads.size, 0),
    is_reached: List.filled(layout.node_count, false),
    reached_by: List<Size>.filled(layout.node_count, 0),
    order: [layout.start],
  }

  flood.is_reached[layout.start] = true
  for cause in failed { flood.break_cause(layout, cause) }

  flood
}

fn Flood.break_cause(edit self, layout: Layout, cause: Size) {
  claim @is_like(old self) and @failures.size == old @failures.size
  claim every arc, count in @failures { count == (old @failures)[arc] + hits(layout, cause, arc) }

  for arc in layout.arcs_of_cause.row(cause) { @failures[arc] += 1 }
}

fn Flood.repair_cause(edit self, layout: Layout, cause: Size) {
  proved require @is_sound(layout)
  claim @is_sound(layout) and @extends(old self) and @keeps_tried(layout, old self)
  claim every arc, count in @failures { count == (old @failures)[arc] - hits(layout, cause, arc) }

  arcs = layout.arcs_of_cause.row(cause)
  for arc in arcs {
    invariant @is_sound(layout) and @extends(old self) and @keeps_tried(layout, old self)

    @failures[arc] -= 1
    if @is_reached[layout.tail(arc)] { @cross(layout, arc) }
  }
}

// Goes on from the nodes in order[first_new..], and says whether it came to a target. It stops
// there, and otherwise reaches all that it can.
fn Flood.spread(edit self, layout: Layout, first_new: Size, is_target: [Bool]) -> Bool {
  proved require @is_sound(layout) and @is_done_to(layout, first_new)
  claim @is_sound(layout) and @extends(old self) and @failures == old @failures
  claim result == any i in first_new..@order.size { walks.is_in(is_target, @order[i]) }
  claim result or @is_done_to(layout, @order.size)

  var next = first_new
  while next < @order.size {
    invariant @is_sound(layout) and @extends(old self) and @failures == old @failures

    // The nodes before `next` are done with, and none of the new ones is a target.
    invariant @is_done_to(layout, next) and next >= first_new
    invariant every i in first_new..next { not walks.is_in(is_target, @order[i]) }

    if is_target[@order[next]] { return true }
    arcs = layout.arcs_from.row(@order[next])
    @work += arcs.size
    spec before = self
    for done, arc in arcs {
      invariant @is_sound(layout) and @extends(before) and @failures == old @failures
      invariant every each in arcs[..done] { @is_tried(layout, each) }

      @cross(layout, arc)
    }

    next += 1
  }

  false
}

fn Flood.cross(edit self, layout: Layout, arc: Size) {
  proved require @is_sound(layout) and layout.is_arc(arc) and @is_reached[layout.tail_of(arc)]
  claim @is_sound(layout) and @extends(old self) and @failures == old @failures
  claim @is_tried(layout, arc)

  node = layout.heads[arc]
  if @failures[arc] > 0 or @is_reached[node] { return }
  @is_reached[node] = true
  @reached_by[node] = arc
  @order.push(node)
}

// All of the suspects have failed. If the flood comes to a node that leads to the goal even so,
// that clears them all. Otherwise each half is tried with the other half repaired.
//
// A whole search for each suspect would take quadratic time on a long route. So each half starts
// from what's already known at both ends, and only searches the gap between them. `untried` has the
// arcs that may add to leads_to_goal.
//
// It gives the sieve as much work as it does itself, and stops where it is if the sieve finishes.
fn Flood.sift(
  edit self,
  layout: Layout,
  first_new: Size,
  edit leads_to_goal: List<Bool>,
  untried: [Size],
  suspects: [Size],
  edit cuts: List<Size>,
  edit sieve: Sieve,
  failed: ProofOnly<List<Size>>,
) {
  proved require @is_sound(layout) and @is_done_to(layout, first_new)
  proved require every i in 0..first_new { @order[i] != layout.goal }
  proved require @has_failed(layout, failed + suspects)
  proved require all_lead_to_goal(layout, leads_to_goal, failed + suspects)
  proved require every arc in untried { layout.is_arc(arc) }
  proved require sieve.is_sound(layout)
  decreases suspects.size
  claim sieve.is_sound(layout) and sieve.is_asked_as(old sieve)
  claim if not sieve.is_done() {
    @is_sound(layout)
      and @extends(old self)
      and @failures == old @failures
      and leads_to_goal == old leads_to_goal
      and cuts == old cuts + cuts_among(layout, failed, suspects)
  }

  sieve.work_until(layout, @work - head_start(layout, sieve.suspects.size))
  if sieve.is_done() or suspects.is_empty() { return }
  if @spread(layout, first_new, leads_to_goal) {
    proof clears_all(self, layout, leads_to_goal, failed, suspects)
    return
  }

  if suspects is [only] {
    proof is_stopped(self, layout, failed + [only])
    cuts.push(only)
    return
  }

  proof opens_what_has_not_failed(self, layout, failed + suspects)
  marked =
    spread_back(layout, @failures, edit leads_to_goal, untried, proof_only(failed + suspects))
  @work += marked.sum(node => layout.arcs_into.row(node).size)
  (early, late) = (suspects[..suspects.size / 2], suspects[suspects.size / 2..])
  reached_count = @order.size
  spec stopped = self
  spec known = leads_to_goal
  proof halves_add_up(layout, failed, suspects, suspects.size / 2)
  for half, (tried, repaired) in [(early, late), (late, early)] {
    invariant @is_sound(layout) and @is_back_at(stopped) and leads_to_goal == known
    invariant sieve.is_sound(layout) and sieve.is_asked_as(old sieve)
    invariant cuts
      == old cuts + cuts_among(
        layout,
        failed,
        if half == 0 { [] } else if half == 1 { early } else { suspects },
      )

    @repair_all(layout, repaired)
    proof still_lead_to_goal(layout, known, failed + suspects, failed + tried)
    @sift(
      layout,
      reached_count,
      edit leads_to_goal,
      arcs_of(layout, repaired),
      tried,
      edit cuts,
      edit sieve,
      failed,
    )
    if sieve.is_done() { return }
    prove @extends(stopped)
    @break_all(layout, repaired)
    prove @extends(stopped) and @failures == stopped.failures
    @go_back(reached_count)
    proof is_restored(self, stopped, layout)
  }

  unmark(edit leads_to_goal, marked)
}

// Follows open arcs backward from the nodes that lead to the goal, beginning with the untried arcs.
// Marks each node that it finds, and returns them.
fn spread_back(
  layout: Layout,
  failures: [Size],
  edit leads_to_goal: List<Bool>,
  untried: [Size],
  failed: ProofOnly<List<Size>>,
) -> List<Size> {
  proved require all_lead_to_goal(layout, leads_to_goal, failed)
  proved require every arc in untried { layout.is_arc(arc) }
  proved require every arc, count in failures {
    if layout.is_arc(arc) and count == 0 { walks.is_open(layout, arc, failed) }
  }

  claim all_lead_to_goal(layout, leads_to_goal, failed)
  claim has_marked(old leads_to_goal, leads_to_goal, result)

  var arcs = untried.list(), marked = List<Size>()
  while arcs.pop() is some(arc) {
    invariant all_lead_to_goal(layout, leads_to_goal, failed)
    invariant has_marked(old leads_to_goal, leads_to_goal, marked)
    invariant every each in arcs { layout.is_arc(each) }

    node = layout.tail(arc)
    if failures[arc] > 0 or not leads_to_goal[layout.heads[arc]] or leads_to_goal[node] { continue }
    proof steps_back(layout, arc, failed)
    leads_to_goal[node] = true
    marked.push(node)
    arcs.extend(layout.arcs_into.row(node))
  }

  marked
}

fn unmark(edit marks: List<Bool>, nodes: [Size]) {
  claim marks.size == old marks.size
  claim every node, is_marked in marks { is_marked == ((old marks)[node] and not nodes.has(node)) }

  for node in nodes { marks[node] = false }
}

fn arcs_of(layout: Layout, causes: [Size]) -> List<Size> {
  claim every arc in result { layout.is_arc(arc) }

  var arcs = List<Size>()
  for cause in causes { arcs.extend(layout.arcs_of_cause.row(cause)) }
  arcs
}

fn Flood.repair_all(edit self, layout: Layout, causes: [Size]) {
  proved require @is_sound(layout)
  claim @is_sound(layout) and @extends(old self) and @keeps_tried(layout, old self)
  claim every arc, count in @failures {
    count == (old @failures)[arc] - all_hits(layout, causes, arc)
  }

  for cause in causes { @repair_cause(layout, cause) }
}

fn Flood.break_all(edit self, layout: Layout, causes: [Size]) {
  claim @is_like(old self) and @failures.size == old @failures.size
  claim every arc, count in @failures {
    count == (old @failures)[arc] + all_hits(layout, causes, arc)
  }

  for cause in causes { @break_cause(layout, cause) }
}

// Forgets all but the first nodes that were reached.
fn Flood.go_back(edit self, reached_count: Size) {
  proved require @lists_the_reached()
  claim @lists_the_reached() and @is_reached.size == old @is_reached.size
  claim self == Flood { ..old self, is_reached: @is_reached, order: (old @order)[..reached_count] }

  for done, node in @order[reached_count..] {
    invariant every each in 0..@is_reached.size {
      @is_reached[each]
        == ((old @is_reached)[each]
          and not any i in reached_count..reached_count + done { @order[i] == each })
    }

    @is_reached[node] = false
  }

  @order.truncate(reached_count)
}
