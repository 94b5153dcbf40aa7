// Groups that no route can avoid mustn't keep a route from being proven on an ordinary budget, and
// finding them mustn't hold up a first answer or a deadline.

import riskpaths { Network }
import ../bench/cables
import ./timing { confirm_within, query_limit }

fn main() {
  check_drops(5000)
  check_twin_spans()
  check_opposite_orders(10_000)
  check_unrelated_orders(60_000)
  check_one_way_pairs(40_000)
}

fn confirm_proven(what: Str, network: Network, from: Str, to: Str, exposure: Int) {
  confirm_within(query_limit, "the route {what}", () => {
    riskpaths.least_exposed_route(network, from, to, 1000) is :proven(route)
      and route.exposure == exposure
  })
}

// There's only one route. Each span has a pole, and a customer's drop that's in its duct.
fn check_drops(span_count: Size) {
  var network = Network()
  for i in 0..span_count {
    network.add_group("duct {i}", 1)
    network.add_group("pole {i}", 2)
    network.add_edge("{i}", "{i + 1}", ["duct {i}", "pole {i}"])
    network.add_edge("{i}", "drop {i}", ["duct {i}"])
  }

  confirm_proven("with drops", network, "0", "{span_count}", 3 * span_count)
}

// Each span has two edges in one duct, and each of those has a group of its own.
fn check_twin_spans() {
  var network = Network()
  for i in 0..300 {
    network.add_group("duct {i}", 1 + i % 5)
    for (own, weight) in [("first {i}", 1 + i % 7), ("second {i}", 1 + i % 9)] {
      network.add_group(own, weight)
      network.add_edge("{i}", "{i + 1}", ["duct {i}", own])
    }
  }

  confirm_proven("over twin spans", network, "0", "300", 1830)
}

fn check_opposite_orders(duct_count: Size) {
  ducts = cables.in_order(duct_count)
  network = cables.side_by_side(duct_count, ducts, ducts.reversed())
  confirm_proven("in opposite orders", network, "from", "to", duct_count)
}

fn check_unrelated_orders(duct_count: Size) {
  (ducts, unrelated) = (cables.in_order(duct_count), cables.shuffled(duct_count, 0))
  network = cables.side_by_side(duct_count, ducts, unrelated)
  confirm_prompt("in unrelated orders", network, duct_count)
  confirm_proven("in unrelated orders", network, "from", "to", duct_count)
}

// Each cable is a one-way edge in each direction. This is one of the README's slow networks, where
// finding all of the unavoidable groups would take a minute.
fn check_one_way_pairs(duct_count: Size) {
  var network = cables.with_ducts(cables.in_order(duct_count))
  for (name, ducts) in [("a", cables.in_order(duct_count)), ("b", cables.shuffled(duct_count, 0))] {
    for i, number in cables.lay(edit network, name, "from", "to", ducts, is_one_way: true) {
      edge = network.edges[number]
      network.add_edge(edge.to, edge.from, ["duct {ducts[i]}"], is_one_way: true)
    }
  }

  confirm_prompt("over one-way pairs", network, duct_count)
}

fn confirm_prompt(what: Str, network: Network, exposure: Int) {
  confirm_within(1s, "the first route {what}", () => {
    answer = riskpaths.least_exposed_route(network, "from", "to", 0)
    answer is :proven(route) | :unproven(route) and route.exposure == exposure
  })

  confirm_within(1s, "the route {what}, with a deadline", () => {
    deadline = Clock.monotonic() + 100ms
    answer = riskpaths.least_exposed_route_until(
      network,
      "from",
      "to",
      () => Clock.monotonic() >= deadline,
    )
    answer is :proven(route) | :unproven(route) and route.exposure == exposure
  })
}
