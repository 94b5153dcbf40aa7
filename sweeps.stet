// Finds a cheap path, and a cost that no path can go below, when each cause is paid for only once.
//
// It's a dual ascent. The reached region grows from the start as time passes. Each arc that leads
// out of it waits on one of its unpaid causes, and a cause is paid off at a rate of 1 while any arc
// waits on it. An arc is crossed when all of its causes are paid off. Every path leaves the region
// somewhere, so at each moment one of its causes is being paid for. No path can therefore cost less
// than the time that it takes to reach the goal. If no two edges share a cause, this is Dijkstra's
// algorithm, and the bound is exact.

import ./layouts { Cost, Layout }

pub data Estimate {
  path: List<Size>,
  bound: Cost,
  // For each cause, what was left to pay. A path costs at least the bound plus this for its causes.
  unpaid: List<Cost>,
}

// Returns none if no path avoids those causes. There's a cost for each cause, and none is negative.
pub fn sweep(layout: Layout, take costs: List<Cost>, avoided: [Size]) -> Estimate? {
  var state = Sweep {
    unpaid: costs,
    accounts: List.filled(layout.cause_count(), Account {}),
    waits: List.filled(layout.heads.size, Wait {}),
    paid_counts: List<Size>.filled(layout.heads.size, 0),
    is_closed: layout.closed_arcs(avoided),
    is_reached: List.filled(layout.node_count, false),
    reached_by: List<Size>.filled(layout.node_count, 0),
  }

  state.reach(layout, layout.start)
  while not state.is_reached[layout.goal] {
    if state.ready.pop_front() is some(arc) {
      state.try_arc(layout, arc)
    } else {
      state.pay_off(try state.payoffs.pop(is_sooner))
    }
  }

  for payoff in state.payoffs.unordered() {
    if state.is_current(payoff) { state.unpaid[payoff.cause] = payoff.time - state.now }
  }

  Estimate { path: layout.path_by(state.reached_by), bound: state.now, unpaid: take state.unpaid }
}

// While any arc waits on a cause, `due` says when it will be paid off, and its `unpaid` is stale.
// `last_waiter` begins a linked list of the arcs that have waited on it.
type Account { waiter_count: Size = 0, due: Cost = 0, last_waiter: Size? = none }
type Wait { cause: Size? = none, earlier_waiter: Size? = none }
type Payoff { time: Cost, cause: Size }

fn is_sooner(a: Payoff, b: Payoff) -> Bool { a.time < b.time }

type Sweep {
  now: Cost = 0,
  unpaid: List<Cost>,
  accounts: List<Account>,
  waits: List<Wait>,
  // For each arc, how many of its first causes are known to be paid off.
  paid_counts: List<Size>,
  is_closed: List<Bool>,
  is_reached: List<Bool>,
  reached_by: List<Size>,
  // The arcs that leave a reached node, and aren't waiting.
  ready: Deque<Size> = Deque(),
  // An entry is left behind when its cause is paused.
  payoffs: Heap<Payoff> = Heap(),
}

fn Sweep.reach(edit self, layout: Layout, node: Size) {
  @is_reached[node] = true
  for arc in layout.arcs_into.row(node) {
    cause = @waits[arc].cause else continue
    @waits[arc].cause = none
    edit account = @accounts[cause]
    account.waiter_count -= 1
    if account.waiter_count == 0 { @unpaid[cause] = account.due - @now }
  }

  for arc in layout.arcs_from.row(node) {
    if not @is_closed[arc] and not @is_reached[layout.heads[arc]] { @ready.push_back(arc) }
  }
}

fn Sweep.try_arc(edit self, layout: Layout, arc: Size) {
  node = layout.heads[arc]
  if @is_reached[node] { return }
  if @cause_to_wait_on(layout, arc) is some(cause) {
    @wait(arc, cause)
  } else {
    @reached_by[node] = arc
    @reach(layout, node)
  }
}

// Comparing all of an arc's causes each time would be quadratic for an edge in very many groups.
const causes_compared = 16

// Any unpaid cause would do. One that's being paid for already uses up no other cause's cost, which
// leaves more for the bound.
fn Sweep.cause_to_wait_on(edit self, layout: Layout, arc: Size) -> Size? {
  causes = layout.causes_of_arc(arc)
  edit paid_count = @paid_counts[arc]
  while paid_count < causes.size and @unpaid[causes[paid_count]] == 0 { paid_count += 1 }

  var dearest: Size? = none, dearest_cost: Cost = 0
  for cause in causes[paid_count..].first_items(causes_compared) {
    if @unpaid[cause] == 0 { continue }
    if @accounts[cause].waiter_count > 0 { return cause }
    if @unpaid[cause] > dearest_cost { (dearest, dearest_cost) = (cause, @unpaid[cause]) }
  }

  dearest
}

fn Sweep.wait(edit self, arc: Size, cause: Size) {
  edit account = @accounts[cause]
  if account.waiter_count == 0 {
    // Some cause has been paid for at every moment, so this is at most the total of the costs.
    account = Account { due: @now + @unpaid[cause] }
    @payoffs.push(Payoff { time: account.due, cause }, is_sooner)
  }

  @waits[arc] = Wait { cause, earlier_waiter: account.last_waiter }
  account.waiter_count += 1
  account.last_waiter = arc
}

fn Sweep.is_current(self, payoff: Payoff) -> Bool {
  @accounts[payoff.cause].waiter_count > 0 and @accounts[payoff.cause].due == payoff.time
}

fn Sweep.pay_off(edit self, payoff: Payoff) {
  if not @is_current(payoff) { return }
  @now = payoff.time
  @unpaid[payoff.cause] = 0
  var waiter = replace(edit @accounts[payoff.cause], Account {}).last_waiter
  while waiter is some(arc) {
    waiter = replace(edit @waits[arc], Wait {}).earlier_waiter
    @ready.push_back(arc)
  }
}
