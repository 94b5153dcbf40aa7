// Finds which of some suspects are cuts, a step at a time, by failing them in the layout itself.
//
// It begins with all of them failed. If the goal can be reached even so, that clears them all.
// Otherwise each half is tried with the other half repaired. A whole search for each suspect would
// take quadratic time on a long route. So each half starts from what's already been flooded from
// both ends, and only searches what lies between them.

part proofs/probes

import ./backfloods { Backflood }
import ./layouts { Layout }
import ./reach { Flood }
import ./walks { is_cut }

pub type Probe {
  pub readonly failed: List<Size>,
  pub readonly suspects: List<Size>,
  // Those that have been found so far, in the suspects' order.
  pub readonly cuts: List<Size> = [],
  // suspects[first..end] are in hand, and are the only ones that have failed. Those before them
  // are settled.
  first: Size = 0,
  end: Size,
  // The halvings that led to them whose second halves are still to be tried, outermost first.
  forks: List<Fork> = [],
  flood: Flood,
  // The flood has yet to go on from the nodes in its order[first_new..].
  first_new: Size = 0,
  backflood: Backflood,
}

// How many nodes each flood had when suspects[first..end] were halved.
type Fork { first: Size, end: Size, flood_size: Size, backflood_size: Size }

pub fn Probe.new(layout: Layout, failed: [Size], suspects: [Size]) -> Probe {
  claim result.is_sound(layout) and result.failed == failed and result.suspects == suspects

  Probe {
    failed: copy failed,
    suspects: copy suspects,
    end: suspects.size,
    flood: Flood(layout, failed.list() + suspects),
    backflood: Backflood(layout),
  }
}

pub fn Probe.is_done(self) -> Bool { @first == @suspects.size }

// How many arcs it has looked at.
pub fn Probe.work(self) -> Int { @flood.work + @backflood.work }

// Settles the suspects in hand, or else halves them. It takes a few passes at most.
internal fn Probe.step(edit self, layout: Layout) {
  proved require @is_sound(layout) and not @is_done()
  claim @is_sound(layout) and @is_asked_as(old self)

  is_joined = @flood.spread(layout, @first_new, @backflood.leads_to_goal)
  proof keeps_forks(self, old self, layout)
  if is_joined {
    proof clears_all(self, layout)
    @move_on(layout)
  } else if @suspects[@first..@end] is [only] {
    proof reach.is_stopped(@flood, layout, @failed + [only])
    @cuts.push(only)
    @move_on(layout)
  } else {
    @halve(layout)
  }
}

// Goes on to the first half of the suspects in hand.
fn Probe.halve(edit self, layout: Layout) {
  proved require @has_sound_floods(layout) and @has_sound_forks(layout)
  proved require @has_cuts_to(layout, @first) and @end - @first > 1
  proved require @flood.is_ready_at(layout, @flood.order.size)
  claim @is_sound(layout) and @is_asked_as(old self)

  proof reach.opens_what_has_not_failed(@flood, layout, @failing(@first, @end))
  @backflood.spread(layout, @flood.failures, proof_only(@failed + @suspects[@first..@end]))
  proof reach.stops_here(@flood, layout, @failing(@first, @end))
  @forks.push(Fork {
    first: @first,
    end: @end,
    flood_size: @flood.order.size,
    backflood_size: @backflood.order.size,
  })

  middle = @first + (@end - @first) / 2
  @narrow_to(layout, @first, middle)
}

// Goes back to the last fork, and on to its second half. With no fork left, it's done.
fn Probe.move_on(edit self, layout: Layout) {
  proved require @has_sound_floods(layout) and @has_sound_forks(layout)
  proved require @has_cuts_to(layout, @end)
  claim @is_sound(layout) and @is_asked_as(old self)

  middle = @end
  fork = @forks.pop() else {
    @first = @end
    return
  }

  @flood.break_all(layout, @suspects[fork.first..@first])
  @flood.break_all(layout, @suspects[middle..fork.end])
  @flood.go_back(fork.flood_size)
  @backflood.go_back(fork.backflood_size, proof_only(layout))
  proof {
    // All of the fork's suspects have failed again, so the flood is as it was there.
    reach.is_restored(@flood, old @flood, layout, fork.flood_size, @failing(fork.first, fork.end))
    keeps_forks(self, old self, layout)
  }

  (@first, @end) = (fork.first, fork.end)
  @narrow_to(layout, middle, fork.end)
}

// Keeps just one half of the suspects in hand, and repairs the other.
fn Probe.narrow_to(edit self, layout: Layout, first: Size, end: Size) {
  proved require @has_sound_floods(layout) and @flood.is_ready_at(layout, @flood.order.size)
  proved require @first <= first < end <= @end and (first == @first or end == @end)
  proved require @has_forks_around(layout, first, end) and @has_cuts_to(layout, first)
  claim @is_sound(layout) and @is_asked_as(old self)

  repaired = if first == @first { @suspects[end..@end] } else { @suspects[@first..first] }
  @first_new = @flood.order.size
  @flood.repair_all(layout, repaired)
  @backflood.begin_with(layout, repaired)
  proof {
    hits_add_up(layout, @failed, @suspects, @first, if first == @first { end } else { first }, @end)
    still_leads_to_goal(@backflood, layout, @failing(@first, @end), @failing(first, end))
    keeps_forks(self, old self, layout)
  }

  (@first, @end) = (first, end)
}

// The claims are written in terms of these definitions.

// It has found just the cuts among the settled suspects, and is ready to go on with the others.
pub spec fn Probe.is_sound(self, layout: Layout) -> Bool {
  @has_cuts_to(layout, @first)
    and if @first < @suspects.size {
      @has_sound_floods(layout)
        and @has_sound_forks(layout)
        and @flood.is_ready_at(layout, @first_new)
    }
}

pub spec fn Probe.is_asked_as(self, other: Probe) -> Bool {
  @failed == other.failed and @suspects == other.suspects
}
