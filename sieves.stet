// Finds which of some suspects are cuts, a little at a time. It halves the suspects as a probe
// does, but shrinks the network to a gap for each half. That's slower on most networks, but a large
// area is dealt with once, where a probe may go through it again for each suspect.

import ./gaps { Gap, arcs_closed_by }
import ./layouts { Layout }
import ./walks { is_cut }

// A task's suspects part its gap exactly when they're cuts.
type Task { gap: Frozen<Gap>, suspects: List<Size> }

pub type Sieve {
  pub readonly failed: List<Size>,
  pub readonly suspects: List<Size>,
  // Those that have been found so far.
  pub readonly cuts: Set<Size> = Set(),
  // Many sieves are never needed, so the first gap isn't made until there's work to do.
  is_started: Bool = false,
  tasks: List<Task> = [],
  // For each arc, whether it fails with a suspect of the task in hand.
  is_closed: List<Bool> = [],
  // So far, in about the time that a probe takes for an arc.
  work: Int = 0,
}

// A gap that's at most this many times as large as its closed arcs isn't worth shrinking further.
const slack = 3

// The work for each node and hop of a gap, and for a task however small its gap.
const two_way_work = 1
const one_way_work = 4
const task_work = 20

pub fn Sieve.new(failed: [Size], suspects: [Size]) -> Sieve {
  Sieve { failed: copy failed, suspects: copy suspects }
}

pub fn Sieve.is_done(self) -> Bool { @is_started and @tasks.is_empty() }

// Goes on until it's done, or has done this much work in all. It may go over by a few passes.
internal fn Sieve.work_until(edit self, layout: Layout, total: Int) {
  proved require @is_sound(layout)
  claim @is_sound(layout) and @is_asked_as(old self)

  while @work < total and not @is_done() {
    if @is_started { @do_task(layout) } else { @start(layout) }
  }
}

fn Sieve.start(edit self, layout: Layout) {
  proved require @is_sound(layout) and not @is_started
  claim @is_sound(layout) and @is_asked_as(old self)

  @is_started = true
  @is_closed = List.filled(layout.heads.size, false)
  @tasks = [Task { gap: Frozen.of(Gap(layout, @failed)), suspects: @suspects }]
  @work += layout.heads.size
}

fn Sieve.do_task(edit self, layout: Layout) {
  proved require @is_sound(layout) and @is_started
  claim @is_sound(layout) and @is_asked_as(old self)

  Task { gap, suspects } = @tasks.pop() else return
  @work += task_work + two_way_work * gap.size()
  layout.mark_arcs(edit @is_closed, suspects, true)
  if suspects is [only] {
    prove @is_closed == arcs_closed_by(layout, only)
    if not gap.can_be_crossed(@is_closed) { @cuts.add(only) }
  } else if suspects.size > 1 {
    var smaller = gap.merge_two_way(@is_closed)
    if smaller.size() > slack * smaller.closed_count(@is_closed) {
      @work += one_way_work * smaller.size()
      smaller = smaller.merge_one_way(@is_closed)
    }

    prove every cause in suspects { gaps.is_among(arcs_closed_by(layout, cause), @is_closed) }
    if not smaller.are_ends_merged() {
      (shared, middle) = (Frozen.of(smaller), suspects.size / 2)
      @tasks.push(Task { gap: shared, suspects: copy suspects[middle..] })
      @tasks.push(Task { gap: shared, suspects: copy suspects[..middle] })
    }
  }

  layout.mark_arcs(edit @is_closed, suspects, false)
}

// The claims are written in terms of these definitions.

// It has found only cuts, and each cut that it hasn't found is still to be tested.
pub spec fn Sieve.is_sound(self, layout: Layout) -> Bool {
  (every cause in @cuts.keys() { @suspects.has(cause) and is_cut(layout, @failed, cause) })
    and if @is_started {
      @is_closed.size == layout.heads.size
        and (every is_set in @is_closed { not is_set })
        and (every task in @tasks {
          finds_cuts(layout, @failed, task.gap.value, task.suspects)
            and every cause in task.suspects { @suspects.has(cause) }
        })
        and every cause in @suspects {
          if is_cut(layout, @failed, cause) {
            @cuts.has(cause) or any task in @tasks { task.suspects.has(cause) }
          }
        }
    }
}

pub spec fn Sieve.is_asked_as(self, other: Sieve) -> Bool {
  @failed == other.failed and @suspects == other.suspects
}

spec fn finds_cuts(layout: Layout, failed: [Int], gap: Gap, suspects: [Size]) -> Bool {
  every cause in suspects {
    gap.is_parted(arcs_closed_by(layout, cause)) == is_cut(layout, failed, cause)
  }
}
