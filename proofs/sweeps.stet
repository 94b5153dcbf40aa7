// Why no walk costs less than a sweep's bound.

part of sweeps

// The bookkeeping. Each arc is in at most one place: the ready queue, or one cause's list.

spec fn Sweep.is_sound(self, layout: Layout) -> Bool {
  @has_sizes(layout)
    and (every node in 0..layout.node_count {
      not @is_reached[node] or node == layout.start or @is_way_in(layout, node)
    })
    and are_linked(@accounts, @waits)
    and are_apart(@accounts)
    and are_counted(@accounts, @waits)
    and (every account in @accounts {
      every arc in account.waiters { @is_live(layout, arc) }
    })
    and (every arc, wait in @waits {
      if wait.cause is some(cause) {
        cause < @accounts.size
          and layout.fails_with(arc, cause)
          and @accounts[cause].waiters.has(arc)
      }
    })
    and @ready.items().all_distinct(arc => arc)
    and every arc in @ready.items() { @is_live(layout, arc) and @is_unlisted(arc) }
}

spec fn Sweep.has_sizes(self, layout: Layout) -> Bool {
  @unpaid.size == layout.weights.size
    and @accounts.size == layout.weights.size
    and @waits.size == layout.heads.size
    and @is_closed.size == layout.heads.size
    and @is_reached.size == layout.node_count
    and @reached_by.size == layout.node_count
}

// It's open, and leaves a node that has been reached.
spec fn Sweep.is_live(self, layout: Layout, arc: Int) -> Bool {
  layout.is_arc(arc)
    and not walks.is_in(@is_closed, arc)
    and walks.is_in(@is_reached, layout.tail_of(arc))
}

spec fn Sweep.is_way_in(self, layout: Layout, node: Int) -> Bool {
  0 <= node < @reached_by.size
    and @is_live(layout, @reached_by[node])
    and layout.head_of(@reached_by[node]) == node
}

spec fn are_linked(accounts: [Account], waits: [Wait]) -> Bool {
  every account in accounts {
    account.last_waiter == account.waiters.get(0) and every i, arc in account.waiters {
      arc < waits.size and waits[arc].earlier_waiter == account.waiters.get(i + 1)
    }
  }
}

spec fn are_apart(accounts: [Account]) -> Bool {
  every cause, account in accounts {
    every other_cause, other in accounts {
      every i, arc in account.waiters {
        every j, other_arc in other.waiters {
          arc != other_arc or (cause == other_cause and i == j)
        }
      }
    }
  }
}

spec fn are_counted(accounts: [Account], waits: [Wait]) -> Bool {
  every cause, account in accounts { account.waiter_count == waiting_on(waits, cause) }
}

spec fn waiting_on(waits: [Wait], cause: Int) -> Int {
  waits.count(wait => wait.cause is some(each) and each == cause)
}

spec fn Sweep.is_unlisted(self, arc: Size) -> Bool {
  every account in @accounts { not account.waiters.has(arc) }
}

spec fn Sweep.is_in_hand(self, layout: Layout, arc: Size) -> Bool {
  @is_live(layout, arc) and @is_unlisted(arc) and not @ready.items().has(arc)
}

spec fn Sweep.has_lists_of(self, earlier: Sweep) -> Bool {
  @accounts.size == earlier.accounts.size
    and every cause, account in @accounts { account.waiters == earlier.accounts[cause].waiters }
}

spec fn Sweep.is_closed_by(self, layout: Layout, avoided: [Int]) -> Bool {
  every arc, is_closed in @is_closed {
    if layout.is_arc(arc) { is_closed == not walks.is_open(layout, arc, avoided) }
  }
}

// An open arc that leads out of the region is ready or waiting.
spec fn Sweep.is_covered(self, layout: Layout, arc: Size) -> Bool {
  if @is_live(layout, arc) and not walks.is_in(@is_reached, layout.head_of(arc)) {
    @ready.items().has(arc) or (arc < @waits.size and @waits[arc].cause is not none)
  }
}

spec fn Sweep.covers_exits(self, layout: Layout, in_hand: Size?) -> Bool {
  every arc in 0..layout.heads.size { in_hand == arc or @is_covered(layout, arc) }
}

spec fn is_cleared(before: [Wait], after: [Wait], arcs: [Size]) -> Bool {
  after.size == before.size and every arc, wait in after {
    wait == if arcs.has(arc) { Wait {} } else { before[arc] }
  }
}

proof fn is_released(before: Sweep, after: Sweep, layout: Layout, cause: Size) {
  require before.is_sound(layout)
    and before.covers_exits(layout, none)
    and cause < before.accounts.size

  waiters = before.accounts[cause].waiters

  require after.accounts == before.accounts.with_item_at(cause, Account {})
  require is_cleared(before.waits, after.waits, waiters)
  require after.ready.items() == before.ready.items() + waiters
  require after.is_closed == before.is_closed and after.is_reached == before.is_reached
  require after.reached_by == before.reached_by and after.unpaid.size == before.unpaid.size

  claim after.is_sound(layout) and after.covers_exits(layout, none)

  prove every arc, wait in before.waits {
    after.waits[arc].cause == if wait.cause == cause { none } else { wait.cause }
  }

  prove are_counted(after.accounts, after.waits)
  prove are_apart(after.accounts)
  prove are_linked(after.accounts, after.waits)
}

// The money. What's left to pay for a cause is its balance.

spec fn Sweep.balance(self, cause: Int) -> Int {
  if not (0 <= cause < @accounts.size and cause < @unpaid.size) { return 0 }
  if @accounts[cause].waiter_count > 0 { @accounts[cause].due - @now } else { @unpaid[cause] }
}

spec fn Sweep.balances(self) -> [Int] {
  opaque

  claim result.size == @accounts.size and every cause, left in result { left == @balance(cause) }

  range_list(0, @accounts.size).map(cause => @balance(cause))
}

// No cause is overpaid, and each one that's being paid for will come up in its turn.
spec fn Sweep.is_on_time(self, payoffs: [Payoff]) -> Bool {
  is_heap(@payoffs.items(), is_sooner) and every cause, account in @accounts {
    @balance(cause) >= 0
      and if account.waiter_count > 0 {
        any payoff in payoffs { payoff.cause == cause and payoff.time == account.due }
      }
  }
}

spec fn Sweep.owes_as_much_as(self, earlier: Sweep) -> Bool {
  @now == earlier.now and @balances() == earlier.balances()
}

spec fn Sweep.has_paid_since(self, earlier: Sweep) -> Bool {
  @now >= earlier.now and every cause, account in earlier.accounts {
    @balance(cause)
      == earlier.balance(cause) - if account.waiter_count > 0 { @now - earlier.now } else { 0 }
  }
}

// All the time so far has gone toward the causes of each walk.
spec fn is_paid_toward(
  layout: Layout,
  costs: [Int],
  avoided: [Int],
  balances: [Int],
  now: Int,
) -> Bool {
  every walk: Walk {
    if is_walk(layout, walk.arcs, avoided) {
      cost_of(layout, balances, walk.arcs) + now <= cost_of(layout, costs, walk.arcs)
    }
  }
}

// The goal isn't reached, and only time can help.
spec fn Sweep.is_waiting(self, layout: Layout, avoided: [Int]) -> Bool {
  @is_sound(layout)
    and @is_closed_by(layout, avoided)
    and @covers_exits(layout, none)
    and @ready.items().is_empty()
    and @is_reached[layout.start]
    and not @is_reached[layout.goal]
}

proof fn waits_on_each_walk(state: Sweep, layout: Layout, avoided: [Int], arcs: [Int]) {
  require state.is_waiting(layout, avoided) and is_walk(layout, arcs, avoided)
  claim any cause, account in state.accounts {
    account.waiter_count > 0 and walks.meets(layout, arcs, cause)
  }

  walks.takes_an_exit(layout, state.is_reached, arcs)
  if arcs.first_where(arc => walks.is_exit(layout, state.is_reached, arc)) is some(arc) {
    prove state.is_covered(layout, arc)
  }
}

proof fn is_stuck(state: Sweep, layout: Layout, avoided: [Int]) {
  require state.is_waiting(layout, avoided) and state.is_on_time([])
  claim not walks.is_joined(layout, avoided)

  prove every walk: Walk { not is_walk(layout, walk.arcs, avoided) } by {
    waits_on_each_walk(state, layout, avoided, walk.arcs)
  }
}

proof fn time_passes(before: Sweep, after: Sweep, layout: Layout, costs: [Int], avoided: [Int]) {
  require before.is_waiting(layout, avoided)
    and after.has_sizes(layout)
    and after.has_paid_since(before)
  require is_paid_toward(layout, costs, avoided, before.balances(), before.now)
  claim is_paid_toward(layout, costs, avoided, after.balances(), after.now)

  prove every walk: Walk {
    if is_walk(layout, walk.arcs, avoided) {
      cost_of(layout, after.balances(), walk.arcs) + after.now
        <= cost_of(layout, before.balances(), walk.arcs) + before.now
    }
  } by {
    waits_on_each_walk(before, layout, avoided, walk.arcs)
    if range_list(0, before.accounts.size).first_where(
      each => before.accounts[each].waiter_count > 0 and walks.meets(layout, walk.arcs, each)
    ) is some(cause) {
      walks.saves(layout, before.balances(), after.balances(), walk.arcs, cause)
    }
  }
}
