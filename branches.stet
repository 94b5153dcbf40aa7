// The unexplored part of a branch-and-bound search. A branch is a list of decisions about causes.

import ./layouts { Cost }

// Branches share the decisions that they have in common, so each takes constant space.
pub type Branches<Decision: Plain> { steps: List<Step<Decision>> = [], open: Heap<Branch> = Heap() }

type Step<Decision: Plain> { decision: Decision, previous: Size? }

// No answer in a branch costs less than its bound. The root has no last step.
pub type Branch { pub bound: Cost = 0, last_step: Size? = none }

pub fn root() -> Branch { Branch {} }

pub fn Branches.new() -> Branches<Decision> { Branches {} }

// Returns the branch that has one more decision. It's only explored if it's passed to `add`.
pub fn Branches.narrow(edit self, branch: Branch, decision: Decision) -> Branch {
  @steps.push(Step { decision, previous: branch.last_step })
  Branch { ..branch, last_step: @steps.size - 1 }
}

pub fn Branches.add(edit self, branch: Branch) { @open.push(branch, is_more_promising) }

// Removes the most promising branch. Returns none if no branch could cost less than the best
// answer.
pub fn Branches.next(edit self, best_cost: Cost) -> Branch? {
  branch = try @open.pop(is_more_promising)
  if branch.bound < best_cost { branch } else { none }
}

pub fn Branches.decisions(self, branch: Branch) -> List<Decision> {
  var decisions = List<Decision>(), step = branch.last_step
  while step is some(at) {
    decisions.push(@steps[at].decision)
    step = @steps[at].previous
  }

  decisions
}

// In a tie the newer branch goes first, so that the search dives toward an answer.
fn is_more_promising(a: Branch, b: Branch) -> Bool {
  a.bound < b.bound or (a.bound == b.bound and (a.last_step else -1) > (b.last_step else -1))
}
