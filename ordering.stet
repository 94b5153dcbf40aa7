// Lists the causes on a path in an order that makes them quick to test in halves. That's one in
// which causes that are close in the list are also close in the network.

import graph { Graph }
import ./layouts { Layout }
import ./walks

// The order among this few causes of one arc makes little difference.
const few_causes = 16

// Returns each cause once, in the order that the path meets them. One arc's causes come in the
// order that the rest of the network has them in, since the order of their numbers could be any.
pub fn causes_in_order(layout: Layout, path: [Size]) -> List<Size> {
  claim every cause: Size { result.has(cause) == walks.meets(layout, path, cause) }
  claim result.all_distinct(cause => cause)

  if path.all(arc => layout.causes_of_arc(arc).size <= few_causes) { return layout.causes_on(path) }
  places = place_causes(layout)
  var causes = Set<Size>()
  for done, arc in path {
    invariant every cause: Size {
      causes.has(cause) == walks.meets(layout, path[..done], cause)
    }

    causes.extend(layout.causes_of_arc(arc).sorted_by(cause => places[cause]))
  }

  causes.into_list()
}

// For each cause, how far along the network it is. The arc with the fewest other causes says that
// best, since one with many could be a whole cable.
fn place_causes(layout: Layout) -> List<Int> {
  node_places = place_nodes(layout)
  List.filled_by(layout.cause_count(), cause => {
    arc = layout.arcs_of_cause.row(cause)
      .min_by(each => (layout.causes_of_arc(each).size, node_places[layout.tail(each)]))
    if arc is some(best) { node_places[layout.tail(best)] } else { layout.node_count }
  })
}

// Numbers the nodes depth first, which follows one cable at a time. Breadth first would come at a
// cable from both of its ends, and mix its two halves.
fn place_nodes(layout: Layout) -> List<Int> {
  successors = Graph.filled_by(layout.node_count, (edit edges, node) => {
    for arc in layout.arcs_from.row(node) { edges.add(layout.heads[arc]) }
  })

  // allow(slow-guard): it checks a list of one node.
  finished = successors.postorder([layout.start])
  var places = List.filled(layout.node_count, layout.node_count)
  for place, node in finished.reversed() { places[node] = place }
  places
}
