// A cut is a cause whose failure leaves no path. This module chooses the suspects, and says how
// much work each way of testing them gets, and when.

import ./layouts { Layout }
import ./ordering { causes_in_order }
import ./sieves { Sieve }
import ./walks { is_cut }

// Finds the groups that no path can avoid a turn at a time, for a search that has other things to
// do. It only looks for those that have weight.
pub type Lookout { sieve: Sieve? = none, allowed_work: Int = 0 }

// That takes less time than a sweep, and a few dozen turns are usually enough.
const passes_per_turn = 4

pub fn Lookout.new() -> Lookout {
  claim every layout: Layout { result.is_sound(layout) }

  Lookout {}
}

// Looks a little further, and returns all that it has found. The suspects are the groups on the
// path that it's given first. Listing them can take a few passes, so that waits for a turn too.
internal fn Lookout.take_turn(edit self, layout: Layout, path: [Size]) -> List<Size> {
  proved require @is_sound(layout)
  claim @is_sound(layout)
  claim every group in result { is_cut(layout, [], group) }

  var sieve = @sieve.take()
    else Sieve([], causes_in_order(layout, path).filter(cause => layout.weights[cause] > 0))
  @allowed_work += passes_per_turn * (layout.heads.size + layout.cause_count())
  sieve.work_until(layout, @allowed_work)
  found = sieve.cuts.keys()
  @sieve = sieve
  found
}

pub spec fn Lookout.is_sound(self, layout: Layout) -> Bool {
  opaque
  if @sieve is some(sieve) { sieve.is_sound(layout) and sieve.failed.is_empty() }
}
