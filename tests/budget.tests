import riskpaths
import ./model

test "a budget of n allows n branches, and the search never goes on after it's told to stop" {
  do_nodes_fail = each(false, true)
  for seed in 0..300 {
    network = model.small_network_with(do_nodes_fail, seed)
    for budget in 0..4 {
      var asked = 0
      route = riskpaths.least_exposed_route_until(network, "0", "end", () => {
        asked += 1
        asked > budget
      })

      expect route == riskpaths.least_exposed_route(network, "0", "end", budget)
      expect asked <= budget + 1 and (route is :unproven(_)) == (asked > budget)

      asked = 0
      pair = riskpaths.least_shared_pair_until(network, "0", "end", () => {
        asked += 1
        asked > budget
      })

      expect pair == riskpaths.least_shared_pair(network, "0", "end", budget)
      expect asked <= budget + 1 and (pair is :unproven(_)) == (asked > budget)
    }
  }
}

test "a deadline that has passed still gives an answer" {
  var network = riskpaths.Network()
  for group in ["p", "q", "r"] { network.add_group(group, 1) }
  for groups in [["p", "q"], ["q", "r"], ["r", "p"]] { network.add_edge("a", "b", groups) }
  deadline = Clock.monotonic()
  late = riskpaths.least_shared_pair_until(network, "a", "b", () => Clock.monotonic() >= deadline)
  expect late is :unproven(pair) and pair.shared_risk == 1
}

test "a question gets the same answer every time, though many answers tie" {
  for seed in 0..100 {
    (network, rebuilt) = (model.strip(seed, 20, 6), model.strip(seed, 20, 6))
    for budget in [0, 3, 1000] {
      route = riskpaths.least_exposed_route(network, "0", "19", budget)
      pair = riskpaths.least_shared_pair(network, "0", "19", budget)
      for again in [network, rebuilt] {
        expect riskpaths.least_shared_pair(again, "0", "19", budget) == pair
        expect riskpaths.least_exposed_route(again, "0", "19", budget) == route
      }
    }
  }
}

// The README names this kind of network as slow to prove.
test "a row of small choices gets its best pair with no budget, though not a proof" {
  var network = riskpaths.Network()
  for span in 0..10 {
    for group in ["a", "b", "c"] { network.add_group("{group}{span}", 1) }
    for (one, other) in [("a", "b"), ("b", "c"), ("a", "c")] {
      network.add_edge("{span}", "{span + 1}", ["{one}{span}", "{other}{span}"])
    }
  }

  answer = riskpaths.least_shared_pair(network, "0", "10", 0)
  expect answer is :unproven(pair) and pair.shared_risk == 10
}
