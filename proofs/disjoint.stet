// Why a path that has as many bridges as edges leaves no choice.

part of disjoint

proof fn has_no_other_path(layout: Layout, path: [Int], edges: [Size], bridges: [Int]) {
  require is_walk(layout, path, [])
    and bridges.size == edges.size
    and bridges.all_distinct(cause => cause)
  require every edge: Size {
    edges.has(edge) == (edge < layout.edge_count and walks.takes(path, edge))
  }

  require every cause in bridges {
    0 <= cause - layout.group_count < layout.edge_count and walks.is_cut(layout, [], cause)
  }

  claim walks.leaves_no_choice(layout)

  causes = edges.map(edge => layout.group_count + edge)
  prove every cause in bridges { causes.has(cause) } by {
    walks.meets_cut(layout, path, [], cause)
    prove walks.takes(path, cause - layout.group_count)
  }

  pigeonhole(bridges, cause => cause, causes)
}
