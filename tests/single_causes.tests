import riskpaths { Network, single_causes }
import ./helpers { network_of, proven_route }
import ./model

test "two cables in one trench have a single cause, and so does a lone cable" {
  var network = Network()
  network.add_group("flood", 9)
  network.add_group("trench", 0)
  network.add_edge("a", "b", ["trench", "flood"])
  network.add_edge("a", "b", ["trench"])
  lone = network.add_edge("b", "c")
  expect single_causes(network, "a", "c") == [:group("trench"), :edge(lone)]
}

test "a group can cut each route in a different place" {
  var network = Network()
  network.add_group("storm", 1)
  network.add_edge("a", "north", ["storm"])
  network.add_edge("north", "b")
  network.add_edge("a", "south")
  network.add_edge("south", "b", ["storm"])
  expect single_causes(network, "a", "b") == [:group("storm")]

  network.add_edge("north", "south")
  expect single_causes(network, "a", "b") == []
}

test "a cable that's a one-way edge each way has different causes from each end" {
  network = network_of(
    [("west", 1), ("east", 2)],
    ["AB east", "BA east", "BZ west", "ZB west", "AC east", "CA east", "CD west", "DC west"],
    is_one_way: true,
  )
  expect single_causes(network, "A", "Z") == [:group("west"), :group("east"), :edge(0), :edge(2)]
  expect single_causes(network, "Z", "A") == [:group("west"), :group("east"), :edge(1), :edge(3)]
  expect proven_route(network).exposure == 3
  expect riskpaths.least_shared_pair(network, "A", "Z", 1000) is :impossible
}

test "endpoints that are already apart aren't reported as safe" {
  var network = Network()
  network.add_edge("a", "b", is_one_way: true)
  expect single_causes(network, "b", "a") is none
  expect single_causes(network, "a", "a") == []
  expect single_causes(network, "a", "x") fails :unknown_node("x")
  expect single_causes(network, "x", "a") fails :unknown_node("x")
}

test "the single causes are those that every route touches" {
  do_nodes_fail = each(false, true)
  for seed in 0..2000 {
    network = model.small_network_with(do_nodes_fail, seed)
    expect (seed, single_causes(network, "0", "end"))
      == (seed, model.single_causes(network, "0", "end"))
  }
}

test "on long networks, the single causes are those whose failure leaves no way through" {
  set_time_limit(120s)
  do_nodes_fail = each(false, true)
  var group_cuts = 0, edge_cuts = 0, node_cuts = 0, apart = 0
  for seed in 0..300 {
    goal = 20 + seed % 60
    var network = model.strip(seed, goal + 1, 3 + seed % 23)
    if do_nodes_fail { network = model.with_failing_nodes(network, seed) }
    causes = single_causes(network, "0", "{goal}")
    expect (seed, causes) == (seed, model.causes_by_failing(network, "0", "{goal}"))
    apart += Int(causes is none)
    for cause in causes else [] {
      match cause {
        :group(_) => group_cuts += 1
        :edge(_) => edge_cuts += 1
        :node(_) => node_cuts += 1
      }
    }
  }

  expect group_cuts >= 200 and edge_cuts >= 50 and apart >= 1
  expect node_cuts >= 200 or not do_nodes_fail
}
