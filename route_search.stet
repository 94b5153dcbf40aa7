// Branch and bound for the least exposed route.
//
// A branch has paid for some groups, which are then free, and avoids some others. A sweep gives it
// a bound and a path. If the path costs more than the bound, the branch is split on one of its
// groups.

import ./branches { Branch, Branches }
import ./guesses
import ./layouts { Cost, Layout }
import ./reach
import ./sweeps

pub data Found { path: List<Size>, is_proven: Bool }

// Returns none if there's no path. should_stop is asked before each branch after the root.
pub fn search(layout: Layout, should_stop: fn() -> Bool) -> Found? {
  first = try reach.shortest_path(layout, [])
  var state = Search { best_cost: layout.exposure(first), best: first }
  state.explore(layout, branches.root())
  while state.branches.next(state.best_cost) is some(branch) {
    if should_stop() { return Found { path: take state.best, is_proven: false } }
    state.explore(layout, branch)
  }

  Found { path: take state.best, is_proven: true }
}

type Decision = pay(Size) | avoid(Size)

type Search {
  best: List<Size>,
  best_cost: Cost,
  branches: Branches<Decision> = Branches(),
  split_count: Size = 0,
}

// A guess takes longer than a sweep, and neighboring branches tend to get the same one.
const splits_per_guess = 8

fn Search.explore(edit self, layout: Layout, branch: Branch) {
  var costs = copy layout.weights, avoided = List<Size>(), paid: Cost = 0
  for decision in @branches.decisions(branch) {
    match decision {
      :pay(group) => paid += replace(edit costs[group], 0)
      :avoid(group) => avoided.push(group)
    }
  }

  estimate = sweeps.sweep(layout, costs, avoided) else return
  @offer(layout, estimate.path)
  var parent = branch
  parent.bound = max(branch.bound, paid + estimate.bound)
  if parent.bound >= @best_cost { return }

  if @split_count % splits_per_guess == 0 {
    @offer(layout, guesses.guess_path(layout, costs, avoided) else panic("the sweep found a path"))
  }

  // Settling a heavy group that's on many edges does the most for the bound.
  group = layout.causes_on(estimate.path)
      .max_by(cause => costs[cause] * layout.arcs_of_cause.row(cause).size)
    else panic("a path that costs more than its bound has a cause")

  @split_count += 1
  @branches.add(@branches.narrow(parent, :avoid(group)))
  @branches.add(@branches.narrow(parent, :pay(group)))
}

fn Search.offer(edit self, layout: Layout, path: [Size]) {
  cost = layout.exposure(path)
  if cost < @best_cost { (@best, @best_cost) = (copy path, cost) }
}
