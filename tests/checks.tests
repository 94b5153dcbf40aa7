import random
import riskpaths { Network, Route, RouteProblem, check_pair, check_route }
import ./helpers { from_either_end }
import ./model

fn circuits() -> Network {
  var network = Network()
  for (group, weight) in [("trench", 5), ("bridge", 7), ("flood", 2)] {
    network.add_group(group, weight)
  }

  network.add_edge("A", "B", ["trench"])
  network.add_edge("B", "Z", ["trench"])
  network.add_edge("A", "Z", ["bridge"])
  network.add_edge("A", "C", ["flood"])
  network.add_edge("C", "B")
  network.add_edge("B", "Z")
  network.mark_node("B")
  network
}

test "a route reads from the start, whichever end it's listed from" {
  edges = from_either_end([0, 1])
  expect check_route(circuits(), "A", "Z", edges)
    == Route { nodes: ["A", "B", "Z"], edges: [0, 1], groups: ["trench"], exposure: 5 }
  expect check_route(circuits(), "Z", "A", edges)
    == Route { nodes: ["Z", "B", "A"], edges: [1, 0], groups: ["trench"], exposure: 5 }
}

test "the empty list is the route from a node to itself" {
  var network = circuits()
  network.tag_node("A", "flood")
  expect check_route(network, "A", "A", [])
    == Route { nodes: ["A"], edges: [], groups: ["flood"], exposure: 2 }
}

test "a list that doesn't join up is refused" {
  lists: List<List<Int>> = [[0], [3, 1], [4, 3, 1], []]
  edges = from_either_end(lists[each(0..lists.size)])
  expect check_route(circuits(), "A", "Z", edges) fails :broken_route(:does_not_join_up)
}

test "a list that joins up but comes back to a node is refused" {
  var network = circuits()
  loop_at_b = network.add_edge("B", "B")
  expect check_route(network, "A", "Z", from_either_end([3, 4, 0, 2])) fails :broken_route(
    :comes_back
  )
  expect check_route(network, "A", "Z", [0, loop_at_b, 1]) fails :broken_route(:comes_back)
  expect check_route(network, "A", "Z", [2, 2, 2]) fails :broken_route(:comes_back)
  expect check_route(network, "A", "A", [0, 1, 2]) fails :broken_route(:comes_back)
  expect check_route(network, "B", "B", [loop_at_b]) fails :broken_route(:comes_back)
}

test "one-way edges have to point to the destination, whichever end they're listed from" {
  var network = Network()
  network.add_edge("A", "B", is_one_way: true)
  network.add_edge("B", "Z")
  edges = from_either_end([0, 1])
  expect check_route(network, "A", "Z", edges).edges == [0, 1]
  expect check_route(network, "Z", "A", edges) fails :broken_route(:goes_wrong_way)
  expect check_route(network, "B", "A", [0]) fails :broken_route(:goes_wrong_way)
}

test "an unknown node or edge is refused as that, even in a list that doesn't join up" {
  network = circuits()
  number = each(9, 6, -1, Int.min_value(), Int.max_value())
  expect check_route(network, "A", "Z", from_either_end([0, number])) fails :unknown_edge(number)
  expect check_route(network, "A", "Z", [3, 1, number, 7]) fails :unknown_edge(number)
  expect check_route(network, "X", each("Z", "X", "Y"), []) fails :unknown_node("X")
  expect check_route(network, "A", "X", [number]) fails :unknown_node("X")
}

expect "{RouteProblem.broken_route(:does_not_join_up)}"
  == "the route's edges don't join up from one end to the other"

test "a search's route comes back the same" {
  do_nodes_fail = each(false, true)
  for seed in 0..500 {
    network = model.small_network_with(do_nodes_fail, seed)
    for to in network.nodes {
      answer = riskpaths.least_exposed_route(network, "0", to, seed % 3)
      :proven(route) | :unproven(route) = answer else continue
      expect check_route(network, "0", to, route.edges) == route
      expect check_route(network, "0", to, route.edges.reversed()) == route
    }
  }
}

// Adds, drops, replaces or moves one edge, as a slip in the records might.
fn with_a_slip(network: Network, route: [Size], edit rng: random.Rng) -> List<Size> {
  var edges = copy route
  var added: Size = rng.below(network.edges.size)
  if not edges.is_empty() and rng.chance(0.75) {
    dropped = edges.remove(rng.below(edges.size))
    if rng.chance(0.3) { return edges }
    if rng.chance(0.5) { added = dropped }
  }

  edges.insert(rng.below(edges.size + 1), added)
  edges
}

test "a list is accepted exactly when the model has its route, and has the model's exposure" {
  do_nodes_fail = each(false, true)
  var accepted_count = 0, refused_count = 0
  for seed in 0..300 {
    network = model.small_network_with(do_nodes_fail, seed)
    routes = model.all_routes(network, "0", "end")
    var rng = random.new(seed)

    // A route the other way may go against a one-way edge.
    for known in routes + model.all_routes(network, "end", "0") {
      for edges in [known, with_a_slip(network, known, edit rng)] {
        if routes.first_where(route => route == edges or route == edges.reversed()) is some(route) {
          checked = check_route(network, "0", "end", edges)
          expect checked.edges == route and checked.exposure == model.exposure(network, route)
          accepted_count += 1
        } else {
          flaw = model.flaw(network, "0", "end", edges)
          expect check_route(network, "0", "end", edges) fails :broken_route(flaw)
          refused_count += 1
        }
      }
    }
  }

  expect accepted_count >= 1000 and refused_count >= 1000
}

test "the first list is the main route, even if it's the more exposed" {
  pair = check_pair(circuits(), "A", "Z", [2], from_either_end([0, 1]))
  expect pair.is_independent() and pair.is_independent_but_for_ends()
  expect (pair.main.edges, pair.main.exposure) == ([2], 7)
  expect (pair.backup.edges, pair.backup.exposure) == ([0, 1], 5)
}

test "a pair that only shares a marked node isn't independent" {
  pair = check_pair(circuits(), "A", "Z", from_either_end([0, 1]), from_either_end([5, 4, 3]))
  expect pair.backup
    == Route { nodes: ["A", "C", "B", "Z"], edges: [3, 4, 5], groups: ["flood"], exposure: 2 }
  expect pair.shared_nodes == ["B"] and pair.shared_edges.is_empty()
  expect pair.shared_groups.is_empty() and pair.shared_risk == 0
  expect not pair.is_independent() and not pair.is_independent_but_for_ends()
}

test "a pair lists each group, edge and node that it shares" {
  pair = check_pair(circuits(), "A", "Z", from_either_end([1, 4, 3]), from_either_end([0, 1]))
  expect pair.main.edges == [3, 4, 1] and pair.main.groups == ["trench", "flood"]
  expect pair.main.exposure == 7
  expect pair.shared_groups == ["trench"]
    and pair.shared_edges == [1]
    and pair.shared_nodes == ["B"]
  expect pair.shared_risk == 5
}

test "a pair that only shares its start's group is independent but for its ends" {
  var network = circuits()
  network.tag_node("A", "flood")
  pair = check_pair(network, "A", "Z", [2], from_either_end([0, 5]))
  expect (pair.main.exposure, pair.backup.exposure) == (9, 7)
  expect pair.shared_groups == ["flood"] and pair.end_groups == ["flood"] and pair.shared_risk == 2
  expect pair.is_independent_but_for_ends() and not pair.is_independent()
}

test "a pair's refusal says which list doesn't join up, and names the main route if it's both" {
  network = circuits()
  expect check_pair(network, "A", "Z", [2], [3, 1]) fails :broken_backup(:does_not_join_up)
  expect check_pair(network, "A", "Z", [3, 1], [2]) fails :broken_main(:does_not_join_up)
  expect check_pair(network, "A", "Z", [3, 1], [0]) fails :broken_main(:does_not_join_up)
  expect check_pair(network, "A", "Z", [3, 1], [3, 1]) fails :broken_main(:does_not_join_up)
}

expect "{RouteProblem.broken_main(:does_not_join_up)}".starts_with(
  "the main route's edges don't join up"
)

expect "{RouteProblem.broken_backup(:does_not_join_up)}".starts_with(
  "the backup's edges don't join up"
)

test "a pair is refused for an unknown node, and then for its main list before its backup" {
  network = circuits()
  expect check_pair(network, "X", "Z", [9], [2]) fails :unknown_node("X")
  expect check_pair(network, "A", "X", [2], [0, 1]) fails :unknown_node("X")
  expect check_pair(network, "A", "Z", [2], [0, -1]) fails :unknown_edge(-1)
  expect check_pair(network, "A", "Z", [0, 9], [8]) fails :unknown_edge(9)
  expect check_pair(network, "A", "Z", [0, 9], [3, 1]) fails :unknown_edge(9)
  expect check_pair(network, "A", "Z", [3, 1], [0, 9]) fails :broken_main(:does_not_join_up)
}

test "a route isn't its own backup, whichever end it's listed from" {
  network = circuits()
  expect check_pair(network, "A", "Z", [0, 1], from_either_end([0, 1])) fails :backup_is_main
  expect check_pair(network, "A", "A", [], []) fails :backup_is_main
}

expect "{RouteProblem.backup_is_main}" == "the backup is the same as the main route"

test "a search's pair comes back the same" {
  do_nodes_fail = each(false, true)
  for seed in 0..500 {
    network = model.small_network_with(do_nodes_fail, seed)
    answer = riskpaths.least_shared_pair(network, "0", "end", seed % 3)
    :proven(pair) | :unproven(pair) = answer else continue
    for main in [pair.main.edges, pair.main.edges.reversed()] {
      for backup in [pair.backup.edges, pair.backup.edges.reversed()] {
        expect check_pair(network, "0", "end", main, backup) == pair
      }
    }
  }
}

test "any two routes share what the model says they do" {
  do_nodes_fail = each(false, true)
  for seed in 0..200 {
    network = model.small_network_with(do_nodes_fail, seed)
    routes = model.all_routes(network, "0", "end")
    for main in routes.first_items(4) {
      for backup in routes.last_items(4) {
        if main == backup { continue }
        pair = check_pair(network, "0", "end", main.reversed(), backup)
        expect (pair.main.edges, pair.backup.edges) == (main, backup)
        count = pair.shared_groups.size + pair.shared_edges.size + pair.shared_nodes.size
        expect (pair.shared_risk, count) == model.overlap(network, main, backup)
        expect pair.is_independent() == (count == 0)
      }
    }
  }
}
