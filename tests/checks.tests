// The figures that a check gives for a route or a pair. refusals.tests has the lists that it
// refuses.

import riskpaths { Route, check_pair, check_route }
import ./helpers { circuits, from_either_end }
import ./model

test "a route reads from the start, whichever end it's listed from" {
  edges = from_either_end([0, 1])
  expect check_route(circuits(), "A", "Z", edges)
    == Route { nodes: ["A", "B", "Z"], edges: [0, 1], groups: ["trench"], exposure: 5 }
  expect check_route(circuits(), "Z", "A", edges)
    == Route { nodes: ["Z", "B", "A"], edges: [1, 0], groups: ["trench"], exposure: 5 }
}

test "the empty list is the route from a node to itself" {
  var network = circuits()
  network.tag_node("A", "flood")
  expect check_route(network, "A", "A", [])
    == Route { nodes: ["A"], edges: [], groups: ["flood"], exposure: 2 }
}

test "a search's route comes back the same" {
  do_nodes_fail = each(false, true)
  for seed in 0..500 {
    network = model.small_network_with(do_nodes_fail, seed)
    for to in network.nodes {
      answer = riskpaths.least_exposed_route(network, "0", to, seed % 3)
      :proven(route) | :unproven(route) = answer else continue
      expect check_route(network, "0", to, route.edges) == route
      expect check_route(network, "0", to, route.edges.reversed()) == route
    }
  }
}

test "the first list is the main route, even if it's the more exposed" {
  pair = check_pair(circuits(), "A", "Z", [2], from_either_end([0, 1]))
  expect pair.is_independent() and pair.is_independent_but_for_ends()
  expect (pair.main.edges, pair.main.exposure) == ([2], 7)
  expect (pair.backup.edges, pair.backup.exposure) == ([0, 1], 5)
}

test "a pair that only shares a marked node isn't independent" {
  pair = check_pair(circuits(), "A", "Z", from_either_end([0, 1]), from_either_end([5, 4, 3]))
  expect pair.backup
    == Route { nodes: ["A", "C", "B", "Z"], edges: [3, 4, 5], groups: ["flood"], exposure: 2 }
  expect pair.shared_nodes == ["B"] and pair.shared_edges.is_empty()
  expect pair.shared_groups.is_empty() and pair.shared_risk == 0
  expect not pair.is_independent() and not pair.is_independent_but_for_ends()
}

test "a pair lists each group, edge and node that it shares" {
  pair = check_pair(circuits(), "A", "Z", from_either_end([1, 4, 3]), from_either_end([0, 1]))
  expect pair.main.edges == [3, 4, 1] and pair.main.groups == ["trench", "flood"]
  expect pair.main.exposure == 7
  expect pair.shared_groups == ["trench"]
    and pair.shared_edges == [1]
    and pair.shared_nodes == ["B"]
  expect pair.shared_risk == 5
}

test "a pair that only shares its start's group is independent but for its ends" {
  var network = circuits()
  network.tag_node("A", "flood")
  pair = check_pair(network, "A", "Z", [2], from_either_end([0, 5]))
  expect (pair.main.exposure, pair.backup.exposure) == (9, 7)
  expect pair.shared_groups == ["flood"] and pair.end_groups == ["flood"] and pair.shared_risk == 2
  expect pair.is_independent_but_for_ends() and not pair.is_independent()
}

test "a search's pair comes back the same" {
  do_nodes_fail = each(false, true)
  for seed in 0..500 {
    network = model.small_network_with(do_nodes_fail, seed)
    answer = riskpaths.least_shared_pair(network, "0", "end", seed % 3)
    :proven(pair) | :unproven(pair) = answer else continue
    for main in [pair.main.edges, pair.main.edges.reversed()] {
      for backup in [pair.backup.edges, pair.backup.edges.reversed()] {
        expect check_pair(network, "0", "end", main, backup) == pair
      }
    }
  }
}

test "any two routes share what the model says they do" {
  do_nodes_fail = each(false, true)
  for seed in 0..200 {
    network = model.small_network_with(do_nodes_fail, seed)
    routes = model.all_routes(network, "0", "end")
    for main in routes.first_items(4) {
      for backup in routes.last_items(4) {
        if main == backup { continue }
        pair = check_pair(network, "0", "end", main.reversed(), backup)
        expect (pair.main.edges, pair.backup.edges) == (main, backup)
        count = pair.shared_groups.size + pair.shared_edges.size + pair.shared_nodes.size
        expect (pair.shared_risk, count) == model.overlap(network, main, backup)
        expect pair.is_independent() == (count == 0)
      }
    }
  }
}
