// The order in which groups are declared mustn't make the single causes or a pair's first answer
// slow, where one edge is in very many of them.

import riskpaths { Cause, Network }
import ../bench/cables
import ../bench/samples
import ./timing { confirm_within, pair_limit, query_limit }

fn main() {
  along_the_cable = cables.in_order(150_000)
  check_trunk("in order", along_the_cable)
  check_trunk("sorted as text", along_the_cable.sorted_by(duct => "{duct}"))
  check_trunk("shuffled", cables.shuffled(along_the_cable.size, 0))
  for seed in 0..12 { check_drawn(40_000, seed) }
}

// One cable has an edge for each duct, and the other is one edge that's in them all.
fn check_trunk(what: Str, declared: [Int]) {
  var network = cables.with_ducts(declared)
  ducts = cables.in_order(declared.size)
  _ = cables.lay(edit network, "a", "from", "to", ducts)
  trunk = network.add_edge("from", "to")
  for duct in ducts { network.tag_edge(trunk, "duct {duct}") }
  confirm_all_are_shared(what, network, declared)
}

fn check_drawn(duct_count: Size, seed: Int) {
  declared = cables.shuffled(duct_count, seed)
  var network = cables.trunk_beside_cables(declared, seed)
  if seed % 4 == 3 { network = samples.with_every_node_marked(network) }
  confirm_all_are_shared("in network {seed}", network, declared)
}

fn confirm_all_are_shared(what: Str, network: Network, declared: [Int]) {
  expected = declared.map(duct => Cause.group("duct {duct}"))
  confirm_within(query_limit, "the causes, {what}", () => {
    riskpaths.single_causes(network, "from", "to") == expected
  })

  confirm_within(pair_limit, "the pair, {what}", () => {
    riskpaths.least_shared_pair(network, "from", "to", 0) is :proven(pair)
      and pair.shared_risk == declared.size
  })
}
