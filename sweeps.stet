// Finds a cheap path, and a cost that no path can go below, when each cause is paid for only once.
//
// It's a dual ascent. The reached region grows from the start as time passes. Each arc that leads
// out of it waits on one of its unpaid causes, and a cause is paid off at a rate of 1 while any arc
// waits on it. An arc is crossed when all of its causes are paid off. Every path leaves the region
// somewhere, so at each moment one of its causes is being paid for. No path can therefore cost less
// than the time that it takes to reach the goal. If no two edges share a cause, this is Dijkstra's
// algorithm, and the bound is exact.

part proofs/sweeps

import ./layouts { Cost, Layout }
import ./walks { Walk, cost_of, is_walk }

pub data Estimate { path: List<Size>, bound: Cost }

// Returns none if no path avoids those causes. There's a cost for each cause, and none is negative.
internal fn sweep(layout: Layout, take costs: List<Cost>, avoided: [Size]) -> Estimate? {
  proved require walks.are_costs(layout, costs)
  claim (result is not none) == walks.is_joined(layout, avoided)
  claim if result is some(estimate) { is_walk(layout, estimate.path, avoided) }
  claim if result is some(estimate) {
    every walk: Walk {
      if is_walk(layout, walk.arcs, avoided) {
        estimate.bound <= cost_of(layout, old costs, walk.arcs)
      }
    }
  }

  var state = Sweep {
    unpaid: costs,
    accounts: List.filled(layout.cause_count(), Account {}),
    waits: List.filled(layout.heads.size, Wait {}),
    paid_counts: List<Size>.filled(layout.heads.size, 0),
    is_closed: layout.closed_arcs(avoided),
    is_reached: List.filled(layout.node_count, false),
    reached_by: List<Size>.filled(layout.node_count, 0),
  }

  state.reach(layout, layout.start)
  while not state.is_reached[layout.goal] {
    invariant state.is_sound(layout) and state.is_on_time(state.payoffs.items())
    invariant state.is_reached[layout.start] and state.covers_exits(layout, none)
    invariant is_paid_toward(layout, old costs, avoided, state.balances(), state.now)

    spec before = state
    if state.ready.pop_front() is some(arc) {
      state.try_arc(layout, arc)
    } else {
      proof if state.payoffs.is_empty() { is_stuck(before, layout, avoided) }
      state.pay_off(layout, try state.payoffs.pop(is_sooner))
      proof time_passes(before, state, layout, old costs, avoided)
    }
  }

  path = layout.path_by(state.reached_by)
  proof {
    walks.traces_a_path(layout, path, state.is_reached, state.reached_by, avoided)
    prove every walk: Walk { cost_of(layout, state.balances(), walk.arcs) >= 0 } by {
      walks.costs_something(layout, state.balances(), walk.arcs)
    }
  }

  Estimate { path, bound: state.now }
}

// While any arc waits on a cause, `due` says when it will be paid off, and its `unpaid` is stale.
// `last_waiter` begins a linked list of the arcs that have waited on it, which are `waiters`.
type Account {
  waiter_count: Size = 0,
  due: Cost = 0,
  last_waiter: Size? = none,
  waiters: ProofOnly<List<Size>> = proof_only([]),
}

type Wait { cause: Size? = none, earlier_waiter: Size? = none }
type Payoff { time: Cost, cause: Size }

fn is_sooner(a: Payoff, b: Payoff) -> Bool { a.time < b.time }

type Sweep {
  now: Cost = 0,
  unpaid: List<Cost>,
  accounts: List<Account>,
  waits: List<Wait>,
  // For each arc, how many of its first causes are known to be paid off.
  paid_counts: List<Size>,
  is_closed: List<Bool>,
  is_reached: List<Bool>,
  reached_by: List<Size>,
  // The arcs that leave a reached node, and aren't waiting.
  ready: Deque<Size> = Deque(),
  // An entry is left behind when its cause is paused.
  payoffs: Heap<Payoff> = Heap(),
}

fn Sweep.reach(edit self, layout: Layout, node: Size) {
  proved require @is_sound(layout) and @is_on_time(@payoffs.items())
  proved require node < layout.node_count and not @is_reached[node]
  proved require node == layout.start or @is_way_in(layout, node)
  proved require every arc in 0..layout.heads.size {
    layout.head_of(arc) == node or @is_covered(layout, arc)
  }

  claim @is_sound(layout) and @is_on_time(@payoffs.items()) and @owes_as_much_as(old self)
  claim @is_reached == (old @is_reached).with_item_at(node, true) and @covers_exits(layout, none)

  @is_reached[node] = true
  for arc in layout.arcs_into.row(node) {
    invariant @is_sound(layout) and @is_on_time(@payoffs.items()) and @owes_as_much_as(old self)
    invariant every each, wait in @waits {
      layout.head_of(each) == node or wait == (old @waits)[each]
    }

    @stop_waiting(layout, arc)
  }

  spec queued = @ready.items()
  arcs = layout.arcs_from.row(node)
  prove every arc in arcs { not queued.has(arc) and @is_unlisted(arc) }
  for done, arc in arcs {
    invariant @ready.items().all_distinct(each => each)
    invariant every each in @ready.items() {
      queued.has(each) or (arcs[..done].has(each) and not @is_closed[each])
    }

    invariant every each in queued { @ready.items().has(each) }
    invariant every each in arcs[..done] { @is_covered(layout, each) }

    if not @is_closed[arc] and not @is_reached[layout.heads[arc]] { @ready.push_back(arc) }
  }
}

fn Sweep.stop_waiting(edit self, layout: Layout, arc: Size) {
  proved require @is_sound(layout) and @is_on_time(@payoffs.items())
  claim @is_sound(layout) and @is_on_time(@payoffs.items()) and @owes_as_much_as(old self)
  claim @has_lists_of(old self)
  claim every each, wait in @waits { each == arc or wait == (old @waits)[each] }

  cause = @waits[arc].cause else return
  @waits[arc].cause = none
  edit account = @accounts[cause]
  account.waiter_count -= 1
  if account.waiter_count == 0 { @unpaid[cause] = account.due - @now }
}

fn Sweep.try_arc(edit self, layout: Layout, arc: Size) {
  proved require @is_sound(layout) and @is_on_time(@payoffs.items())
  proved require @is_in_hand(layout, arc)
    and @covers_exits(layout, arc)
    and @is_reached[layout.start]
  claim @is_sound(layout) and @is_on_time(@payoffs.items()) and @owes_as_much_as(old self)
  claim @is_reached[layout.start] and @covers_exits(layout, none)

  node = layout.heads[arc]
  if @is_reached[node] { return }
  if @cause_to_wait_on(layout, arc) is some(cause) {
    @wait(layout, arc, cause)
  } else {
    @reached_by[node] = arc
    @reach(layout, node)
  }
}

// Comparing all of an arc's causes each time would be quadratic for an edge in very many groups.
const causes_compared = 16

// Any unpaid cause would do. One that's being paid for already uses up no other cause's cost, which
// leaves more for the bound.
fn Sweep.cause_to_wait_on(edit self, layout: Layout, arc: Size) -> Size? {
  claim if result is some(cause) { layout.fails_with(arc, cause) }

  causes = layout.causes_of_arc(arc)
  edit paid_count = @paid_counts[arc]
  while paid_count < causes.size and @unpaid[causes[paid_count]] == 0 { paid_count += 1 }

  var dearest: Size? = none, dearest_cost: Cost = 0
  for cause in causes[paid_count..].first_items(causes_compared) {
    if @unpaid[cause] == 0 { continue }
    if @accounts[cause].waiter_count > 0 { return cause }
    if @unpaid[cause] > dearest_cost { (dearest, dearest_cost) = (cause, @unpaid[cause]) }
  }

  dearest
}

fn Sweep.wait(edit self, layout: Layout, arc: Size, cause: Size) {
  proved require @is_sound(layout) and @is_on_time(@payoffs.items())
  proved require @is_in_hand(layout, arc) and layout.fails_with(arc, cause)
  claim @is_sound(layout) and @is_on_time(@payoffs.items()) and @owes_as_much_as(old self)
  claim every each, wait in @waits {
    wait.cause == if each == arc { some(cause) } else { (old @waits)[each].cause }
  }

  edit account = @accounts[cause]
  if account.waiter_count == 0 {
    // Some cause has been paid for at every moment, so this is at most the total of the costs.
    account = Account { due: @now + @unpaid[cause] }
    @payoffs.push(Payoff { time: account.due, cause }, is_sooner)
  }

  @waits[arc] = Wait { cause, earlier_waiter: account.last_waiter }
  account.waiter_count += 1
  account.last_waiter = arc
  account.waiters = proof_only([arc] + account.waiters)
}

fn Sweep.is_current(self, payoff: Payoff) -> Bool {
  @accounts[payoff.cause].waiter_count > 0 and @accounts[payoff.cause].due == payoff.time
}

fn Sweep.pay_off(edit self, layout: Layout, payoff: Payoff) {
  proved require @is_sound(layout)
    and @covers_exits(layout, none)
    and @is_on_time(@payoffs.items() + [payoff])
  proved require every later in @payoffs.items() { payoff.time <= later.time }
  claim @is_sound(layout) and @covers_exits(layout, none) and @is_on_time(@payoffs.items())
  claim @has_paid_since(old self)

  if not @is_current(payoff) { return }
  @now = payoff.time
  @unpaid[payoff.cause] = 0
  spec waiters = @accounts[payoff.cause].waiters
  spec var done = 0
  var waiter = replace(edit @accounts[payoff.cause], Account {}).last_waiter
  while waiter is some(arc) {
    invariant 0 <= done <= waiters.size and waiter == waiters.get(done)
    invariant is_cleared(old @waits, @waits, waiters[..done])

    waiter = replace(edit @waits[arc], Wait {}).earlier_waiter
    @ready.push_back(arc)
    spec done += 1
  }

  proof is_released(old self, self, layout, payoff.cause)
}
