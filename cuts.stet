// A cut is a cause whose failure leaves no path. There are two ways to test which of some suspects
// are cuts, in probes.stet and sieves.stet, and each can be stopped and resumed. This module
// chooses the suspects, and says how much work each way gets, and when.

import ./layouts { Layout }
import ./ordering { causes_in_order }
import ./probes { Probe }
import ./sieves { Sieve }
import ./walks { is_cut, is_walk }

// A probe's head start, in passes over the arcs for each time that the suspects can be halved. On
// most networks that's all it needs, so the sieve never starts.
const passes_per_halving = 2

// A lookout's turn, in passes over the arcs and causes. That takes less time than a sweep, and a
// few dozen turns are usually enough.
const passes_per_turn = 4

// Given one path that avoids the failed causes, returns the causes that every such path has. It
// only looks at those that pass is_suspect.
internal fn unavoidable(
  layout: Layout,
  failed: [Size],
  path: [Size],
  is_suspect: fn(Size) -> Bool,
) -> List<Size> {
  proved require is_walk(layout, path, failed)
  claim every cause: Size {
    result.has(cause) == (is_suspect(cause) and is_cut(layout, failed, cause))
  }

  claim result.all_distinct(cause => cause)

  suspects = causes_in_order(layout, path).filter(cause => is_suspect(cause))

  // A cut is on every path, so this one has them all.
  prove every cause: Size {
    if is_cut(layout, failed, cause) { walks.meets(layout, path, cause) }
  } by {
    walks.meets_cut(layout, path, failed, cause)
  }

  find_cuts(layout, failed, suspects)
}

// A probe is the quicker on most networks, but takes quadratic time where a large area opens up for
// many suspects, as a cable that shares their ducts does. A sieve is quick there, though it has
// slow networks of its own. So they take turns, and the first to finish gives the answer. After the
// probe's head start, the sieve gets as much work as the probe does.
fn find_cuts(layout: Layout, failed: [Size], suspects: [Size]) -> List<Size> {
  proved require suspects.all_distinct(cause => cause)
  claim every cause: Size {
    result.has(cause) == (suspects.has(cause) and is_cut(layout, failed, cause))
  }

  claim result.all_distinct(cause => cause)

  var probe = Probe(layout, failed, suspects), sieve = Sieve(failed, suspects)
  halving_count = suspects.size.bit_width()
  head_start = passes_per_halving * halving_count * layout.heads.size
  while not probe.is_done() {
    invariant probe.is_sound(layout) and probe.failed == failed and probe.suspects == suspects
    invariant sieve.is_sound(layout) and sieve.failed == failed and sieve.suspects == suspects

    sieve.work_until(layout, probe.work() - head_start)
    if sieve.is_done() { return sieve.cuts.keys() }
    probe.step(layout)
  }

  copy probe.cuts
}

// Finds the groups that no path can avoid a turn at a time, for a search that has other things to
// do. It only looks for those that have weight.
pub type Lookout { sieve: Sieve? = none, allowed_work: Int = 0 }

pub fn Lookout.new() -> Lookout {
  claim every layout: Layout { result.is_sound(layout) }

  Lookout {}
}

// Looks a little further, and returns all that it has found. The suspects are the groups on the
// path that it's given first. Listing them can take a few passes, so that waits for a turn too.
internal fn Lookout.take_turn(edit self, layout: Layout, path: [Size]) -> List<Size> {
  proved require @is_sound(layout)
  claim @is_sound(layout)
  claim every group in result { is_cut(layout, [], group) }

  var sieve = @sieve.take()
    else Sieve([], causes_in_order(layout, path).filter(cause => layout.weights[cause] > 0))
  @allowed_work += passes_per_turn * (layout.heads.size + layout.cause_count())
  sieve.work_until(layout, @allowed_work)
  found = sieve.cuts.keys()
  @sieve = sieve
  found
}

pub spec fn Lookout.is_sound(self, layout: Layout) -> Bool {
  opaque
  if @sieve is some(sieve) { sieve.is_sound(layout) and sieve.failed.is_empty() }
}
