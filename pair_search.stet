// Branch and bound for the two paths that share the least.
//
// The two paths are sides 0 and 1. A branch has paid for some causes, which both sides may use, and
// has barred each side from some others. It proposes a pair. If they share a cause that isn't paid
// for, then in any pair one side avoids it, or the other does, or it's paid for. Those are the
// three new branches.

part proofs/pair_search

import bitset { BitSet }
import ./branches { Branch, Branches }
import ./cuts
import ./disjoint
import ./guesses
import ./layouts { Cost, Layout }
import ./reach
import ./sweeps
import ./walks { Walk, is_walk, meets }

pub type Paths = [List<Size>; 2]
pub data Found { paths: Paths, is_proven: Bool }

// Returns none if there are fewer than two different paths. should_stop is asked before each branch
// after the root.
pub fn search(layout: Layout, should_stop: fn() -> Bool) -> Found? {
  claim if result is none { walks.leaves_no_choice(layout) }
  claim if result is some(found) {
    is_walk(layout, found.paths[0], []) and is_walk(layout, found.paths[1], [])
  }

  claim if result is some(found) and found.is_proven {
    walks.shares_least(layout, found.paths[0], found.paths[1])
  }

  (one, other) = try disjoint.paths(layout)
  first = less_exposed(layout, [one, other])
  var state = Search { best_cost: shared_cost(layout, first), best: first }
  proof overlaps_are_fair(layout)
  state.explore(layout, branches.root())
  loop {
    invariant state.is_sound(layout) and state.covers_all(layout)

    spec before = state
    branch = state.branches.next(state.best_cost) else break
    spec rest = state.branches
    if should_stop() { return Found { paths: take state.best, is_proven: false } }
    state.explore(layout, branch)
    proof stays_covered(layout, before, rest, branch, state)
  }

  proof cheapest_shares_least(layout, state.best[0], state.best[1])
  Found { paths: take state.best, is_proven: true }
}

// What it costs to share a cause. Weight comes first, and the number of causes breaks a tie. So
// only an independent pair costs nothing, and a path paired with itself is never the best.
fn price(layout: Layout, cause: Size) -> Cost {
  claim cause < layout.weights.size and result == price_of(layout, cause)

  layout.weights[cause] * (layout.cause_count() + 1) + 1
}

fn shared_causes(layout: Layout, paths: Paths) -> List<Size> {
  claim every cause: Size {
    result.has(cause) == walks.both_meet(layout, paths[0], paths[1], cause)
  }

  claim result.all_distinct(cause => cause)

  on_other = BitSet.of(layout.causes_on(paths[1]))
  layout.causes_on(paths[0]).filter(cause => on_other.has(cause))
}

fn shared_cost(layout: Layout, paths: Paths) -> Cost {
  claim if are_walks(layout, paths) { result == overlap(layout, paths[0], paths[1]) }

  shared = shared_causes(layout, paths)
  proof if are_walks(layout, paths) { sums_shared(layout, paths[0], paths[1], shared) }
  shared.sum(cause => price(layout, cause))
}

type Side = Int where 0 <= it <= 1
type Decision = pay(Size) | avoid(Side, Size)

// A branch, and what its decisions add up to.
type Terms {
  branch: Branch,
  paid: BitSet = BitSet(),
  cost: Cost = 0,
  avoided: [List<Size>; 2] = [[], []],
}

fn Terms.of(layout: Layout, tree: Branches<Decision>, branch: Branch) -> Terms {
  proved require tree.has(branch)
  claim result.is_of(layout, tree) and result.branch == branch

  var terms = Terms { branch }
  decisions = tree.decisions(branch)
  for done, decision in decisions {
    invariant terms.sums_up(layout, decisions[..done]) and terms.branch == branch

    terms.apply(layout, decision)
  }

  terms
}

fn Terms.apply(edit self, layout: Layout, decision: Decision) {
  proved require @cost == cost_of_paid(layout, @paid)
  claim @cost == cost_of_paid(layout, @paid) and @branch == old @branch
  claim every each: Decision { @has(each) == (each == decision or (old self).has(each)) }

  match decision {
    :pay(cause) => if @paid.add(cause) { @cost += price(layout, cause) }
    :avoid(side, cause) => @avoided[side].push(cause)
  }

  proof if decision is :pay(cause) { pays_for(layout, old @paid, @paid, cause) }
}

fn Terms.decide(edit self, layout: Layout, edit tree: Branches<Decision>, decision: Decision) {
  proved require @is_of(layout, tree)
  claim @is_of(layout, tree) and tree.extends(old tree)
  claim every each: Decision { @has(each) == (each == decision or (old self).has(each)) }
  claim every one: Walk {
    every other: Walk {
      if (old self).fits(layout, one, other) and obeys(layout, decision, one, other) {
        @holds(layout, one, other)
      }
    }
  }

  @apply(layout, decision)
  @branch = tree.narrow(@branch, decision)
  @branch.bound = @cost
  proof costs_what_is_paid(self, layout)
}

// Sides that avoid the same causes need the same ones, as they do for a first answer.
fn Terms.needed_by_each(self, layout: Layout, paths: Paths) -> [BitSet; 2] {
  proved require is_walk(layout, paths[0], @avoided[0]) and is_walk(layout, paths[1], @avoided[1])
  claim @needs_all(layout, result)

  first = @needed_by(layout, 0, paths[0])
  [first, if @avoided[0] == @avoided[1] { first } else { @needed_by(layout, 1, paths[1]) }]
}

// Returns the causes that one side can't do without, apart from those that are settled already.
fn Terms.needed_by(self, layout: Layout, side: Side, path: [Size]) -> BitSet {
  proved require is_walk(layout, path, @avoided[side])
  claim @needs(layout, side, result)

  proof walks.meets_every_cut(layout, @avoided[side])
  barred = BitSet.of(@avoided[1 - side])
  BitSet.of(
    cuts.unavoidable(
      layout,
      @avoided[side],
      path,
      cause => not (@paid.has(cause) or barred.has(cause)),
    )
  )
}

// Returns a path for one side that shares little with the other side's path.
fn Terms.path_beside(self, layout: Layout, side: Side, other: [Size]) -> List<Size>? {
  claim (result is not none) == walks.is_joined(layout, @avoided[side])
  claim if result is some(path) { is_walk(layout, path, @avoided[side]) }

  var costs = List.filled(layout.cause_count(), Cost(0))
  for cause in layout.causes_on(other) {
    if not @paid.has(cause) { costs[cause] = price(layout, cause) }
  }

  estimate = try sweeps.sweep(layout, costs, @avoided[side])
  estimate.path
}

type Search { best: Paths, best_cost: Cost, branches: Branches<Decision> = Branches() }

fn Search.explore(edit self, layout: Layout, branch: Branch) {
  proved require @is_sound(layout) and @branches.has(branch)
  claim @is_sound(layout) and @best_cost <= old @best_cost and @branches.extends(old @branches)
  claim every one: Walk {
    every other: Walk {
      if is_under(layout, old @branches, branch, one, other) { @covers(layout, one, other) }
    }
  }

  var terms = Terms.of(layout, @branches, branch)
  proof {
    // If either side has no way through, the branch holds no pair.
    fits_its_trail(terms, layout, @branches)
    walks.shows_a_way(layout, terms.avoided[0])
    walks.shows_a_way(layout, terms.avoided[1])
  }

  draft = reach.shortest_path(layout, terms.avoided[0]) else return
  other = terms.path_beside(layout, 1, draft) else return
  one = terms.path_beside(layout, 0, other) else panic("the draft is such a path")
  paths: Paths = [one, other]
  @offer(layout, paths)

  needed = terms.needed_by_each(layout, paths)
  terms.pay_for_needs(layout, edit @branches, needed)
  proof costs_what_is_paid(terms, layout)
  if terms.cost >= @best_cost { return }

  conflicts = BitSet.of(shared_causes(layout, paths).filter(cause => not terms.paid.has(cause)))
  is_pair_ruled_out = terms.bar_from_needs(layout, edit @branches, needed, conflicts, @best_cost)
  if is_pair_ruled_out {
    @branches.add(terms.branch)
    proof fits_its_trail(terms, layout, @branches)
  } else {
    @split(layout, terms, conflicts.list(), needed)
  }
}

// A cause that both sides need has to be paid for.
fn Terms.pay_for_needs(
  edit self,
  layout: Layout,
  edit tree: Branches<Decision>,
  needed: [BitSet; 2],
) {
  proved require @is_of(layout, tree) and @needs_all(layout, needed)
  claim @is_of(layout, tree) and tree.extends(old tree) and @needs_all(layout, needed)
  claim every one: Walk {
    every other: Walk {
      if (old self).holds(layout, one, other) { @holds(layout, one, other) }
    }
  }

  for cause in needed[0].iter() {
    if needed[1].has(cause) { @decide(layout, edit tree, :pay(cause)) }
  }
}

// If one side needs a cause that costs too much to share, then the other side has to avoid it.
// Returns true if that's one of the conflicts.
fn Terms.bar_from_needs(
  edit self,
  layout: Layout,
  edit tree: Branches<Decision>,
  needed: [BitSet; 2],
  conflicts: BitSet,
  best_cost: Cost,
) -> Bool {
  proved require @is_of(layout, tree) and @needs_all(layout, needed)
  claim @is_of(layout, tree) and tree.extends(old tree) and @needs_all(layout, needed)
  claim @keeps_better(old self, layout, best_cost)

  var is_pair_ruled_out = false
  for side in 0..2 {
    for cause in needed[side].iter() {
      invariant @is_of(layout, tree) and tree.extends(old tree) and @needs_all(layout, needed)
      invariant @keeps_better(old self, layout, best_cost)

      if @paid.has(cause) or @cost + price(layout, cause) < best_cost { continue }
      spec before = self
      proof costs_one_more(self, layout, cause)
      @decide(layout, edit tree, :avoid(1 - side, cause))
      prove every each: Size { @has(:pay(each)) == before.has(:pay(each)) }
      if conflicts.has(cause) { is_pair_ruled_out = true }
    }
  }

  is_pair_ruled_out
}

fn Search.split(edit self, layout: Layout, terms: Terms, conflicts: [Size], needed: [BitSet; 2]) {
  proved require terms.is_of(layout, @branches) and terms.needs_all(layout, needed)
  proved require every cause in conflicts { not terms.paid.has(cause) }
  claim @branches.extends(old @branches)
  claim every one: Walk {
    every other: Walk {
      if terms.holds(layout, one, other) { is_waiting(layout, @branches, one, other) }
    }
  }

  // A cause that one side needs makes only two branches. After that, a costly one settles the most.
  cause: Size = conflicts.max_by(
    each => (
      needed[0].has(each) or needed[1].has(each),
      price(layout, each) * layout.arcs_of_cause.row(each).size,
    )
  ) else panic("a pair that costs more than what's paid has a conflict")

  proof {
    fits_its_trail(terms, layout, @branches)
    overlaps_are_fair(layout)
  }

  for side in 0..2 {
    invariant @branches.extends(old @branches)
    invariant every one: Walk {
      every other: Walk {
        is_done = (side > 0 and not meets(layout, one.arcs, cause))
          or (side > 1 and not meets(layout, other.arcs, cause))
        if is_done and terms.holds(layout, one, other) { is_waiting(layout, @branches, one, other) }
      }
    }

    is_mirror_image = side == 1 and terms.avoided[0] == terms.avoided[1]
    if is_mirror_image or needed[side].has(cause) { continue }
    @branches.add(@branches.narrow(terms.branch, :avoid(side, cause)))
  }

  spec avoiding = @branches
  var paying = @branches.narrow(terms.branch, :pay(cause))
  paying.bound = terms.cost + price(layout, cause)
  @branches.add(paying)
  proof {
    still_waits(layout, avoiding, @branches)
    costs_one_more(terms, layout, cause)
  }
}

fn Search.offer(edit self, layout: Layout, take paths: Paths) {
  proved require @is_sound(layout) and are_walks(layout, paths)
  claim @is_sound(layout) and @best_cost <= old @best_cost

  // A path isn't its own backup, and it shares less with any other path than with itself.
  if paths[0] == paths[1] {
    paths[1] = if @best[0] == paths[0] { @best[1] } else { @best[0] }
  }

  if shared_cost(layout, paths) >= @best_cost { return }
  @best = less_exposed(layout, paths)
  @best_cost = shared_cost(layout, @best)
}

// The search only looks at what's shared, so its paths wander through any risk that the other one
// misses. This tries for a less exposed pair that shares nothing new, and promises no more than
// that.
fn less_exposed(layout: Layout, paths: Paths) -> Paths {
  proved require are_walks(layout, paths)
  claim are_walks(layout, result)
  claim overlap(layout, result[0], result[1]) <= overlap(layout, paths[0], paths[1])

  shared = BitSet.of(shared_causes(layout, paths))
  var best = copy paths
  safest = guesses.guess_path(layout, layout.weights, []) else panic("there's a pair of paths")
  for kept in [safest, paths[0], paths[1]] {
    invariant are_walks(layout, best) and shares_only(layout, best[0], best[1], shared)

    backup = reroute(layout, kept, shared) else continue
    main = reroute(layout, backup, shared) else panic("the kept path is such a path")
    for candidate in [[kept, backup], [main, backup]] {
      if exposures(layout, candidate) < exposures(layout, best) { best = candidate }
    }
  }

  proof shares_no_more(layout, best[0], best[1], paths[0], paths[1])
  best
}

// Guesses the least exposed path that has only the shared causes in common with the other. It's a
// different path, since the edges that two different paths share don't make a whole one.
fn reroute(layout: Layout, other: [Size], shared: BitSet) -> List<Size>? {
  claim if result is some(path) {
    is_walk(layout, path, []) and shares_only(layout, path, other, shared)
  }

  avoided = layout.causes_on(other).filter(cause => not shared.has(cause))
  guesses.guess_path(layout, layout.weights, avoided)
}

// The main route's exposure, and then the backup's.
fn exposures(layout: Layout, paths: Paths) -> (Cost, Cost) {
  (one, other) = (layout.exposure(paths[0]), layout.exposure(paths[1]))
  (min(one, other), max(one, other))
}
