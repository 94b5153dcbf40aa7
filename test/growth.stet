// Holds the queries to a time that's in proportion to the network. The slowest takes about a tenth
// of the limit, and each would go over it if its time grew with the square of the size.

import riskpaths { Network }
import ../bench/cables
import ../bench/samples
import ./timing { confirm_within }

const cpu_limit = 20s

fn main() {
  for seed in 0..8 {
    check_queries("corridor {seed}", samples.corridor(40_000, seed))
  }

  for seed in 0..4 { check_queries("hubs {seed}", samples.hubs(150_000, seed)) }
  check_two_cables(100_000)
  check_hub(150_000)
  for seed in 0..4 {
    check_queries(
      "corridor {seed} with sites",
      samples.with_sites(samples.corridor(40_000, seed), seed),
    )
  }

  check_queries("hubs with sites", samples.with_sites(samples.hubs(150_000, 0), 0))
  for hub in ["from", "hub", "to"] { check_failing_hub(hub, 100_000) }
}

// The network has at least two routes.
fn check_queries(name: Str, network: Network) {
  confirm_within(cpu_limit, "{name}'s causes", () => {
    riskpaths.single_causes(network, "from", "to") is not none
  })

  confirm_within(cpu_limit, "{name}'s route", () => {
    riskpaths.least_exposed_route(network, "from", "to", 0) is not :impossible
  })

  confirm_within(cpu_limit, "{name}'s pair", () => {
    riskpaths.least_shared_pair(network, "from", "to", 0) is not :impossible
  })
}

// The cables go through the same ducts all the way, and only meet at their ends.
fn check_two_cables(duct_count: Size) {
  ducts = cables.in_order(duct_count)
  network = cables.side_by_side(duct_count, ducts, ducts)
  confirm_within(cpu_limit, "the two cables' causes", () => {
    riskpaths.single_causes(network, "from", "to")?.size == duct_count
  })

  confirm_within(cpu_limit, "the two cables' pair", () => {
    answer = riskpaths.least_shared_pair(network, "from", "to", 0)
    answer is :proven(pair) and pair.shared_risk == duct_count and pair.shared_edges.is_empty()
  })
}

// A trunk in very many groups leads to a hub with as many customers. The goal is the dearest.
fn check_hub(count: Size) {
  var network = Network()
  trunk = network.add_edge("from", "hub")
  for i in 0..count {
    network.add_group("{i}", 1)
    network.tag_edge(trunk, "{i}")
    network.add_edge("hub", "customer {i}")
  }

  network.add_group("last mile", 5)
  for _ in 0..2 { network.add_edge("hub", "to", ["last mile"]) }
  confirm_within(cpu_limit, "the hub's pair", () => {
    answer = riskpaths.least_shared_pair(network, "from", "to", 0)
    answer is :proven(pair) and pair.shared_risk == count + 5 and pair.shared_edges == [trunk]
  })
}

// Very many ways lead to a hub and on from it. It, or an end, is marked and in as many groups.
fn check_failing_hub(node: Str, count: Size) {
  var network = Network()
  for i in 0..count {
    for (from, to) in [("from", "west {i}"), ("west {i}", "hub"), ("hub", "to")] {
      network.add_edge(from, to)
    }

    network.add_group("{i}", 1)
    network.tag_node(node, "{i}")
  }

  network.mark_node(node)
  confirm_within(cpu_limit, "the route when {node} fails", () => {
    riskpaths.least_exposed_route(network, "from", "to", 0) is :proven(route)
      and route.exposure == count
  })

  confirm_within(cpu_limit, "the pair when {node} fails", () => {
    riskpaths.least_shared_pair(network, "from", "to", 0) is :proven(pair)
      and pair.shared_risk == count
      and pair.is_independent_but_for_ends() == (node != "hub")
  })

  confirm_within(cpu_limit, "the causes when {node} fails", () => {
    riskpaths.single_causes(network, "from", "to")?.size == count + Int(node == "hub")
  })
}
