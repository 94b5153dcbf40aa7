// A cable that shares a route's ducts, and then goes somewhere else, mustn't make the single causes
// or a pair's first answer slow. Each query would go far over the limit if its time grew with the
// square of the size.

import riskpaths { Cause, Network }
import ../bench/cables
import ../bench/samples
import ./timing { confirm_within, pair_limit, query_limit }

fn main() {
  check_dead_ends(100_000)
  check_pair_beside_a_dead_end(100_000)
  check_cable_to_a_town(20_000, 400)
  check_far_apart_ducts(60_000)
  for seed in 0..20 { check_drawn(25_000, seed) }
}

fn confirm_causes_are_cable_a(what: Str, network: Network, duct_count: Size) {
  expected = List.filled_by(duct_count, duct => Cause.group("duct {duct}"))
    + List.filled_by(duct_count, edge => Cause.edge(edge))
  for (from, to) in [("from", "to"), ("to", "from")] {
    confirm_within(query_limit, "the causes with {what}, starting at '{from}'", () => {
      riskpaths.single_causes(network, from, to) == expected
    })
  }
}

fn check_dead_ends(duct_count: Size) {
  var network = cables.with_a_dead_end(duct_count)
  confirm_causes_are_cable_a("a dead end", network, duct_count)
  _ = cables.lay(edit network, "c", "end of c", "to", cables.in_order(duct_count))
  confirm_causes_are_cable_a("a dead end at each end", network, duct_count)
}

fn check_pair_beside_a_dead_end(duct_count: Size) {
  var network = cables.with_a_dead_end(duct_count)
  for _ in 0..2 { network.add_edge("to", "z") }
  confirm_within(pair_limit, "the pair beside a dead end", () => {
    riskpaths.least_shared_pair(network, "from", "z", 0) is :proven(pair)
      and pair.shared_risk == duct_count
      and pair.shared_edges == cables.in_order(duct_count)
  })
}

fn check_cable_to_a_town(duct_count: Size, side: Size) {
  var network = cables.with_a_dead_end(duct_count)
  cables.add_town(edit network, side)
  network.add_edge("end of b", "town 0")
  confirm_causes_are_cable_a("a cable to a town", network, duct_count)
}

// The README calls these quick, where their edges go both ways.
fn check_far_apart_ducts(duct_count: Size) {
  ducts = cables.in_order(duct_count)
  folded = ducts + ducts.reversed()
  for (what, one, other) in [
    ("unrelated orders", ducts, cables.shuffled(duct_count, 0)),
    ("a folded ring", folded, folded),
  ] {
    network = cables.side_by_side(duct_count, one, other)
    confirm_within(query_limit, "the causes of {what}", () => {
      riskpaths.single_causes(network, "from", "to")?.size == duct_count
    })
  }
}

fn check_drawn(duct_count: Size, seed: Int) {
  var network = cables.side_cables(duct_count, seed)
  if seed % 4 == 3 { network = samples.with_every_node_marked(network) }
  ducts = List.filled_by(duct_count, duct => Cause.group("duct {duct}"))
  confirm_within(query_limit, "the causes of network {seed}", () => {
    riskpaths.single_causes(network, "from", "to")?.first_items(duct_count) == ducts
  })

  confirm_within(pair_limit, "the pair of network {seed}", () => {
    answer = riskpaths.least_shared_pair(network, "from", "to", 0)
    answer is :proven(pair) | :unproven(pair) and pair.shared_risk >= duct_count
  })
}
