// Checks very long routes that are listed from their destination. Each has to come within two
// seconds, and the slower takes about a tenth of that.

import riskpaths { Network }
import ./timing { confirm_within }

const length = 200_000

fn main() {
  var network = Network()
  network.add_group("duct", 3)
  chain = List.filled_by(length, i => network.add_edge("{i}", "{i + 1}", ["duct"]))
  confirm_within(2s, "the chain", () => {
    route = riskpaths.check_route(network, "0", "{length}", chain.reversed())
    route.edges == chain and route.nodes.size == length + 1 and route.exposure == 3
  })

  // The backup has an edge of its own for every other span, and every node can fail.
  backup = chain.map(i => if i % 2 == 0 { i } else { network.add_edge("{i}", "{i + 1}") })
  for i in 0..=length { network.mark_node("{i}") }
  confirm_within(2s, "the pair", () => {
    pair = riskpaths.check_pair(network, "0", "{length}", chain.reversed(), backup.reversed())
    (pair.shared_edges.size, pair.shared_nodes.size, pair.shared_risk)
      == (length / 2, length - 1, 3)
  })
}
