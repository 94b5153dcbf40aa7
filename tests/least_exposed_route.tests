import riskpaths { Network, least_exposed_route }
import ./model

test "a long route through one group beats a short one through two" {
  var network = Network()
  for (group, weight) in [("trench", 5), ("bridge", 3), ("tunnel", 3)] {
    network.add_group(group, weight)
  }

  network.add_edge("a", "d", ["bridge", "tunnel"])
  for (from, to) in [("a", "b"), ("b", "c"), ("c", "d")] { network.add_edge(from, to, ["trench"]) }
  :proven(route) = least_exposed_route(network, "a", "d", 100) else panic("it's a small network")
  expect route.nodes == ["a", "b", "c", "d"] and route.groups == ["trench"] and route.exposure == 5
}

test "the cheapest way to the middle needn't start the cheapest route" {
  var network = Network()
  network.add_group("cheap", 1)
  network.add_group("dear", 2)
  network.add_edge("a", "b", ["cheap"])
  network.add_edge("a", "b", ["dear"])
  network.add_edge("b", "c", ["dear"])
  :proven(route) = least_exposed_route(network, "a", "c", 100) else panic("it's a small network")
  expect route.edges == [1, 2] and route.exposure == 2
}

test "endpoints that are apart, the same or unknown" {
  var network = Network()
  network.add_edge("a", "b", is_one_way: true)
  expect least_exposed_route(network, "b", "a", 0) is :impossible
  expect least_exposed_route(network, "a", "a", 0) is :proven(route) and route.nodes == ["a"]
  expect least_exposed_route(network, "a", "x", 0) fails :unknown_node("x")
}

test "more budget never gives a worse route, and a proven one is the best of all" {
  do_nodes_fail = each(false, true)
  var unproven_count = 0, improved_count = 0
  for seed in 0..3000 {
    network = model.small_network_with(do_nodes_fail, seed)
    routes = model.all_routes(network, "0", "end")
    least = routes.map(route => model.exposure(network, route)).min()
    var previous: Int? = none
    for budget in [0, 1, 2, 5, 10_000] {
      answer = least_exposed_route(network, "0", "end", budget)
      expect (answer is :impossible) == routes.is_empty()
      :proven(route) | :unproven(route) = answer else continue
      expect routes.has(route.edges) and route.exposure == model.exposure(network, route.edges)
      if answer is :proven(_) {
        expect (seed, route.exposure) == (seed, least else -1)
      } else {
        expect budget < 10_000
        unproven_count += 1
      }

      if previous is some(exposure) {
        expect route.exposure <= exposure
        if route.exposure < exposure { improved_count += 1 }
      }

      previous = route.exposure
    }
  }

  // The networks have to be hard enough to need the branching.
  expect unproven_count >= 300 and improved_count >= 30
}
