// Why a probe settles each suspect rightly. What both floods had found at a fork is still true when
// the probe goes back to it, since they only add to it until then.

part of probes

spec fn Probe.has_cuts_to(self, layout: Layout, count: Int) -> Bool {
  0 <= count <= @suspects.size
    and @cuts == @suspects[..count].filter(cause => is_cut(layout, @failed, cause))
}

// The causes that have failed while these suspects are in hand.
spec fn Probe.failing(self, first: Int, end: Int) -> [Int] {
  if 0 <= first <= end <= @suspects.size { @failed + @suspects[first..end] } else { @failed }
}

spec fn Probe.has_sound_floods(self, layout: Layout) -> Bool {
  @first < @end <= @suspects.size
    and @flood.is_sound(layout)
    and @flood.has_failed(layout, @failing(@first, @end))
    and @backflood.is_sound(layout)
    and @backflood.is_right_to(layout, @backflood.order.size, @failing(@first, @end))
}

spec fn Probe.has_sound_forks(self, layout: Layout) -> Bool {
  @has_forks_around(layout, @first, @end)
}

// Each fork is within the one before it, and these suspects are within them all.
spec fn Probe.has_forks_around(self, layout: Layout, first: Int, end: Int) -> Bool {
  (if @forks.is_empty() { end } else { @forks[0].end }) == @suspects.size
    and (every fork in @forks {
      fork.first <= first and end < fork.end <= @suspects.size and @can_go_back_to(layout, fork)
    })
    and every j, inner in @forks {
      every i in 0..j { is_within(inner, @forks[i]) }
    }
}

spec fn is_within(inner: Fork, outer: Fork) -> Bool {
  outer.first <= inner.first
    and inner.end < outer.end
    and outer.flood_size <= inner.flood_size
    and outer.backflood_size <= inner.backflood_size
}

spec fn Probe.can_go_back_to(self, layout: Layout, fork: Fork) -> Bool {
  @flood.stops_at(layout, fork.flood_size, @failing(fork.first, fork.end))
    and @backflood.is_right_to(layout, fork.backflood_size, @failing(fork.first, fork.end))
}

proof fn keeps_forks(probe: Probe, earlier: Probe, layout: Layout) {
  require probe.is_asked_as(earlier)
  require every fork in probe.forks {
    earlier.can_go_back_to(layout, fork)
      and probe.flood.begins_like(earlier.flood, fork.flood_size)
      and fork.backflood_size <= probe.backflood.order.size
      and every i in 0..fork.backflood_size {
        probe.backflood.order[i] == earlier.backflood.order[i]
      }
  }

  claim every fork in probe.forks { probe.can_go_back_to(layout, fork) }
}

proof fn still_leads_to_goal(backflood: Backflood, layout: Layout, failed: [Int], fewer: [Int]) {
  require backflood.is_right_to(layout, backflood.order.size, failed)
  require every cause in fewer { failed.has(cause) }
  claim every node in backflood.order { walks.can_go(layout, node, layout.goal, fewer) }
}

// The two floods have met, so there's a way through with all of the suspects in hand failed.
proof fn clears_all(probe: Probe, layout: Layout) {
  require probe.has_sound_floods(layout) and probe.has_cuts_to(layout, probe.first)
  require any node in probe.flood.order { walks.is_in(probe.backflood.leads_to_goal, node) }
  claim probe.has_cuts_to(layout, probe.end)

  (failing, in_hand) =
    (probe.failing(probe.first, probe.end), probe.suspects[probe.first..probe.end])
  if probe.flood.order.find_where(node => walks.is_in(probe.backflood.leads_to_goal, node))
      is some(at) {
    reach.can_go_to_reached(probe.flood, layout, failing, at)
    walks.can_follow(layout, [], layout.goal, layout.goal, failing)
    walks.can_go_on(layout, layout.start, probe.flood.order[at], layout.goal, failing)
    prove every cause in in_hand { not is_cut(layout, probe.failed, cause) } by {
      walks.can_still_go(layout, layout.start, layout.goal, failing, probe.failed + [cause])
    }

    prove probe.suspects[..probe.end] == probe.suspects[..probe.first] + in_hand
  }
}

proof fn hits_add_up(
  layout: Layout,
  failed: [Int],
  suspects: [Int],
  first: Int,
  middle: Int,
  end: Int,
) {
  require 0 <= first <= middle <= end <= suspects.size

  (early, late) = (suspects[first..middle], suspects[middle..end])
  claim every arc in 0..layout.heads.size {
    all = reach.all_hits(layout, failed + suspects[first..end], arc)
    all == reach.all_hits(layout, failed + early, arc) + reach.all_hits(layout, late, arc)
      and all == reach.all_hits(layout, failed + late, arc) + reach.all_hits(layout, early, arc)
  }
}
