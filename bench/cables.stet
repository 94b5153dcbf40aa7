// Large networks of cables that share ducts. Each has the nodes "from" and "to".

import riskpaths { Network }

// A network with no edges yet. Its ducts weigh 1, and are declared in the order given.
pub fn with_ducts(ducts: [Int]) -> Network {
  var network = Network()
  for duct in ducts { network.add_group("duct {duct}", 1) }
  network
}

pub fn in_order(count: Size) -> List<Int> { List.filled_by(count, duct => duct) }

// Lays a cable with an edge in each of these ducts, and returns its edges. Its node after i of them
// is called "{name} {i}", unless that's one of its ends.
pub fn lay(
  edit network: Network,
  name: Str,
  from: Str,
  to: Str,
  ducts: [Int],
  is_one_way: Bool = false,
) -> List<Size> {
  List.filled_by(ducts.size, i => {
    near: Text = if i == 0 { from } else { "{name} {i}" }
    far: Text = if i == ducts.size - 1 { to } else { "{name} {i + 1}" }
    network.add_edge(near, far, ["duct {ducts[i]}"], is_one_way)
  })
}

// Adds a square grid with no groups, one of whose corners is the node "town 0".
pub fn add_town(edit network: Network, side: Size) {
  for node in 0..side * side {
    if node % side + 1 < side { network.add_edge("town {node}", "town {node + 1}") }
    if node + side < side * side { network.add_edge("town {node}", "town {node + side}") }
  }
}
