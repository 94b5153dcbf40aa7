// Branch and bound for the least exposed route.
//
// A branch has paid for some groups, which are then free, and avoids some others. A sweep gives it
// a bound and a path. If the path costs more than the bound, the branch is split on one of its
// groups.
//
// A sweep may count only a part of a group that's on several edges, so thousands of groups that no
// path can avoid would each need a split. Every branch pays for those that a lookout has found. It
// takes a turn before each branch, so that it can't hold up a first answer or a deadline.

part proofs/route_search

import ./branches { Branch, Branches }
import ./cuts { Lookout }
import ./guesses
import ./layouts { Cost, Layout }
import ./reach
import ./sweeps
import ./walks { Walk, cost_of, is_walk }

pub data Found { path: List<Size>, is_proven: Bool }

pub spec fn is_least_exposed(layout: Layout, path: [Int]) -> Bool {
  every walk: Walk {
    if is_walk(layout, walk.arcs, []) {
      cost_of(layout, layout.weights, path) <= cost_of(layout, layout.weights, walk.arcs)
    }
  }
}

// Returns none if there's no path. should_stop is asked before each branch after the root.
pub fn search(layout: Layout, should_stop: fn() -> Bool) -> Found? {
  claim (result is not none) == walks.is_joined(layout, [])
  claim if result is some(found) { is_walk(layout, found.path, []) }
  claim if result is some(found) and found.is_proven { is_least_exposed(layout, found.path) }

  first = try reach.shortest_path(layout, [])
  var state = Search { best_cost: layout.exposure(first), best: first }
  state.explore(layout, branches.root(), [])
  var lookout = Lookout()
  while state.branches.next(state.best_cost) is some(branch) {
    invariant state.is_sound(layout) and state.covers_all(layout)
    invariant lookout.is_sound(layout)

    if should_stop() { return Found { path: take state.best, is_proven: false } }
    unavoidable = lookout.take_turn(layout, state.best)
    state.explore(layout, branch, unavoidable)
  }

  Found { path: take state.best, is_proven: true }
}

type Decision = pay(Size) | avoid(Size)

type Search {
  best: List<Size>,
  best_cost: Cost,
  branches: Branches<Decision> = Branches(),
  split_count: Size = 0,
}

// A guess takes longer than a sweep, and neighboring branches tend to get the same one.
const splits_per_guess = 8

fn Search.explore(edit self, layout: Layout, branch: Branch, unavoidable: [Size]) {
  proved require @is_sound(layout) and @branches.has(branch)
  proved require every group in unavoidable { walks.is_cut(layout, [], group) }
  claim @is_sound(layout) and @best_cost <= old @best_cost and @branches.extends(old @branches)
  claim every walk: Walk {
    if is_walk(layout, walk.arcs, []) and is_under(layout, old @branches, branch, walk.arcs) {
      @covers(layout, walk.arcs)
    }
  }

  var costs = copy layout.weights, avoided = List<Size>(), paid: Cost = 0
  decisions = @branches.decisions(branch) + unavoidable.map(group => Decision.pay(group))

  // Every walk meets the unavoidable groups, so paying for them leaves none out of the branch.
  proof walks.meets_every_cut(layout, [])
  prove every walk: Walk {
    if is_walk(layout, walk.arcs, []) and is_under(layout, @branches, branch, walk.arcs) {
      fits(layout, decisions, walk.arcs)
    }
  }

  for done, decision in decisions {
    invariant every walk: Walk {
      if fits(layout, decisions[..done], walk.arcs) {
        keeps_to(layout, costs, avoided, paid, walk.arcs)
      }
    }

    proof if decision is :pay(group) and group < costs.size { pays_for(layout, costs, group) }
    match decision {
      :pay(group) => paid += replace(edit costs[group], 0)
      :avoid(group) => avoided.push(group)
    }
  }

  estimate = sweeps.sweep(layout, costs, avoided) else return
  @offer(layout, estimate.path)
  var parent = branch
  parent.bound = max(branch.bound, paid + estimate.bound)
  if parent.bound >= @best_cost { return }

  if @split_count % splits_per_guess == 0 {
    @offer(layout, guesses.guess_path(layout, costs, avoided) else panic("the sweep found a path"))
  }

  // Settling a heavy group that's on many edges does the most for the bound. The bound has all of
  // an end's groups already.
  group = layout.causes_on(estimate.path.filter(arc => not layout.is_through_an_end(arc)))
      .max_by(cause => costs[cause] * layout.arcs_of_cause.row(cause).size)
    else panic("a path that costs more than its bound has a cause")

  @split_count += 1
  @branches.add(@branches.narrow(parent, :avoid(group)))
  @branches.add(@branches.narrow(parent, :pay(group)))
}

fn Search.offer(edit self, layout: Layout, path: [Size]) {
  proved require @is_sound(layout) and is_walk(layout, path, [])
  claim @is_sound(layout) and @best_cost <= old @best_cost

  cost = layout.exposure(path)
  if cost < @best_cost { (@best, @best_cost) = (copy path, cost) }
}
