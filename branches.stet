// The unexplored part of a branch-and-bound search. A branch is a list of decisions about causes.

import ./layouts { Cost }

// Branches share the decisions that they have in common, so each decision is stored only once.
pub type Branches<Decision: Plain> { steps: List<Step<Decision>> = [], open: Heap<Branch> = Heap() }
  claim every at, step in @steps { (step.previous else -1) < at }
  claim is_heap(@open.items(), is_more_promising)
  claim every branch in @open.items() { @has(branch) }

type Step<Decision: Plain> { decision: Decision, previous: Size? }

// No answer in a branch costs less than its bound. The root has no last step.
pub type Branch { pub bound: Cost = 0, last_step: Size? = none }

pub fn root() -> Branch { Branch {} }

pub fn Branches.new() -> Branches<Decision> {
  claim result.waiting().is_empty()

  Branches {}
}

// Returns the branch that has one more decision. It's only explored if it's passed to `add`.
internal fn Branches.narrow(edit self, branch: Branch, decision: Decision) -> Branch {
  proved require @has(branch)
  claim @extends(old self) and @has(result) and result.bound == branch.bound
  claim identical(@trail(result), [decision] + (old self).trail(branch))

  @steps.push(Step { decision, previous: branch.last_step })
  Branch { ..branch, last_step: @steps.size - 1 }
}

internal fn Branches.add(edit self, branch: Branch) {
  proved require @has(branch)
  claim @extends(old self) and @waiting().has(branch)

  @open.push(branch, is_more_promising)
}

// Removes the most promising branch. Returns none if no branch could cost less than the best
// answer.
pub fn Branches.next(edit self, best_cost: Cost) -> Branch? {
  claim @keeps_trails(old self)
  claim match result {
    some(branch) => @has(branch)
      and every each in (old self).waiting() { each == branch or @waiting().has(each) }
    none => every each in (old self).waiting() { each.bound >= best_cost }
  }

  branch = try @open.pop(is_more_promising)
  if branch.bound < best_cost { branch } else { none }
}

internal fn Branches.decisions(self, branch: Branch) -> List<Decision> {
  proved require @has(branch)
  claim identical(result, @trail(branch))

  var decisions = List<Decision>(), step = branch.last_step
  while step is some(at) {
    // What's listed and what's left make up the whole trail.
    invariant identical(decisions + trail_from(@steps, step), @trail(branch))

    decisions.push(@steps[at].decision)
    step = @steps[at].previous
  }

  decisions
}

// In a tie the newer branch goes first, so that the search dives toward an answer.
fn is_more_promising(a: Branch, b: Branch) -> Bool {
  a.bound < b.bound or (a.bound == b.bound and (a.last_step else -1) > (b.last_step else -1))
}

// The claims are written in terms of these definitions.

// The branches that are yet to be explored.
pub spec fn Branches.waiting(self) -> [Branch] { @open.items() }

// The branch came from this search.
pub spec fn Branches.has(self, branch: Branch) -> Bool { (branch.last_step else -1) < @steps.size }

// A branch's decisions, newest first.
pub spec fn Branches.trail(self, branch: Branch) -> [Decision] {
  trail_from(@steps, branch.last_step)
}

spec fn trail_from<Decision: Plain>(steps: [Step<Decision>], step: Size?) -> [Decision] {
  decreases (step else -1) + 1

  at = step else return []
  if at >= steps.size or (steps[at].previous else -1) >= at { return [] }
  [steps[at].decision] + trail_from(steps, steps[at].previous)
}

pub spec fn Branches.keeps_trails(self, earlier: Branches<Decision>) -> Bool {
  earlier.steps.size <= @steps.size and every step: Size? {
    if (step else -1) < earlier.steps.size {
      identical(trail_from(@steps, step), trail_from(earlier.steps, step))
    }
  }
}

// No branch has changed, or been lost.
pub spec fn Branches.extends(self, earlier: Branches<Decision>) -> Bool {
  @keeps_trails(earlier) and every branch in earlier.waiting() { @waiting().has(branch) }
}
