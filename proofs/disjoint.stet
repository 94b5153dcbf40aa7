// Why a path that's all bridges is the only one.

part of disjoint

proof fn has_no_other_path(layout: Layout, path: [Int], bridges: [Int]) {
  require walks.is_path(layout, path)
    and bridges.size == path.size
    and bridges.all_distinct(cause => cause)
  require every cause in bridges {
    cause >= layout.group_count and walks.is_cut(layout, [], cause)
  }

  claim walks.has_one_path_at_most(layout)

  edges = path.map(arc => layout.group_count + arc / 2)
  prove every cause in bridges { edges.has(cause) } by { walks.meets_cut(layout, path, [], cause) }
  pigeonhole(bridges, cause => cause, edges)
  prove every walk: Walk {
    if walks.is_path(layout, walk.arcs) { walk.arcs == path }
  } by {
    prove every i, arc in path {
      any each in walk.arcs { each / 2 == arc / 2 }
    } by {
      walks.meets_cut(layout, walk.arcs, [], edges[i])
    }

    begins_alike(layout, path, walk.arcs, path.size)
    prove node_after(layout, walk.arcs, layout.start, path.size) == layout.goal
  }
}

// A path that has all the edges of another takes them in the same order.
proof fn begins_alike(layout: Layout, path: [Int], other: [Int], count: Int) {
  require walks.is_path(layout, path) and walks.is_path(layout, other) and 0 <= count <= path.size
  require every arc in path {
    any each in other { each / 2 == arc / 2 }
  }

  decreases count
  claim count <= other.size and every i in 0..count { other[i] == path[i] }

  if count > 0 {
    at = count - 1
    begins_alike(layout, path, other, at)
    if other.find_where(each => each / 2 == path[at] / 2) is some(found) {
      here = node_after(layout, path, layout.start, at)
      prove node_after(layout, other, layout.start, at) == here
      if other[found] == path[at] {
        prove node_after(layout, other, layout.start, found) == here
        prove found == at
      } else {
        prove node_after(layout, other, layout.start, found + 1) == here
        prove found + 1 == at
        prove node_after(layout, path, layout.start, found)
          == node_after(layout, path, layout.start, count)
      }
    }
  }
}
