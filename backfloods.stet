// Some of the nodes from which the goal can still be reached. A backflood finds them by following
// open arcs backward from the goal, and can go on when causes are repaired.

import ./layouts { Layout }
import ./reach
import ./walks { can_go }

pub type Backflood {
  pub readonly leads_to_goal: List<Bool>,
  // Those nodes in the order that they were found, other than the goal itself.
  pub readonly order: List<Size> = [],
  // The arcs that may add to them.
  untried: List<Size>,
  // How many arcs it has looked at.
  pub readonly work: Int = 0,
}

pub fn Backflood.new(layout: Layout) -> Backflood {
  claim result.is_sound(layout) and result.order.is_empty()

  Backflood {
    leads_to_goal: reach.only_the_goal(layout),
    untried: copy layout.arcs_into.row(layout.goal),
  }
}

// Finds all that it can from the untried arcs. An arc is open if it has no failures.
internal fn Backflood.spread(
  edit self,
  layout: Layout,
  failures: [Size],
  failed: ProofOnly<List<Size>>,
) {
  proved require @is_sound(layout) and @is_right_to(layout, @order.size, failed)
  proved require every arc, count in failures {
    if layout.is_arc(arc) and count == 0 { walks.is_open(layout, arc, failed) }
  }

  claim @is_sound(layout) and @is_right_to(layout, @order.size, failed)
  claim (old @order).is_prefix_of(@order)

  while @untried.pop() is some(arc) {
    invariant @is_sound(layout) and @is_right_to(layout, @order.size, failed)

    node = layout.tail(arc)
    if failures[arc] > 0 or not @leads_to_goal[layout.heads[arc]] or @leads_to_goal[node] {
      continue
    }

    proof {
      walks.can_follow(layout, [], layout.goal, layout.goal, failed)
      walks.can_follow(layout, [arc], node, layout.head_of(arc), failed)
      walks.can_go_on(layout, node, layout.head_of(arc), layout.goal, failed)
    }

    @leads_to_goal[node] = true
    @order.push(node)
    arcs = layout.arcs_into.row(node)
    @untried.extend(arcs)
    @work += arcs.size
  }
}

// The next spread will begin with the arcs of these causes, which have just been repaired.
internal fn Backflood.begin_with(edit self, layout: Layout, repaired: [Size]) {
  proved require @is_sound(layout)
  claim @is_sound(layout) and @order == old @order

  @untried.clear()
  for cause in repaired { @untried.extend(layout.arcs_of_cause.row(cause)) }
}

// Forgets all but the first nodes that were found.
internal fn Backflood.go_back(edit self, count: Size, layout: ProofOnly<Layout>) {
  proved require @is_sound(layout)
  claim @is_sound(layout) and @order == (old @order)[..count]

  for node in @order[count..] { @leads_to_goal[node] = false }
  @order.truncate(count)
}

// The claims are written in terms of these definitions.

pub spec fn Backflood.is_sound(self, layout: Layout) -> Bool {
  @leads_to_goal.size == layout.node_count
    and @leads_to_goal[layout.goal]
    and not @order.has(layout.goal)
    and (every node, leads in @leads_to_goal {
      if leads { node == layout.goal or @order.has(node) }
    })
    and every arc in @untried { layout.is_arc(arc) }
}

// With these causes failed, the goal can be reached from each of the first nodes that were found.
pub spec fn Backflood.is_right_to(self, layout: Layout, count: Int, failed: [Int]) -> Bool {
  0 <= count <= @order.size
    and every i in 0..count { can_go(layout, @order[i], layout.goal, failed) }
}
