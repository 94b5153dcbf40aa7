import riskpaths { Network, Route, least_shared_pair, single_causes }
import ./helpers { network_of, proven_pair, proven_route }
import ./model

test "a route pays for its nodes' groups, and only once for one that's on an edge too" {
  var network =
    network_of([("flood", 5), ("bridge", 7), ("power", 3)], ["AB flood", "BZ", "AZ bridge"])
  for _ in 0..2 { network.tag_node("B", "flood") }
  expect proven_route(network)
    == Route { nodes: ["A", "B", "Z"], edges: [0, 1], groups: ["flood"], exposure: 5 }

  network.tag_node("B", "power")
  expect proven_route(network)
    == Route { nodes: ["A", "Z"], edges: [2], groups: ["bridge"], exposure: 7 }
}

fn flooded_start() -> Network {
  var network = network_of([("flood", 5), ("duct", 2)], ["AZ flood", "AZ flood", "AZ duct"])
  network.tag_node("A", "flood")
  network
}

test "no route avoids a group that an end is in" {
  network = flooded_start()
  route = proven_route(network)
  expect route.edges is [0] | [1] and route.exposure == 5
  pair = proven_pair(network)
  expect pair.shared_groups == ["flood"] and pair.shared_edges.is_empty() and pair.shared_risk == 5
  expect pair.shared_nodes.is_empty() and not pair.is_independent()
  expect pair.is_independent_but_for_ends() and pair.end_groups == ["flood"]
  expect single_causes(network, "A", "Z") == [:group("flood")]
}

test "the ends' groups come in the order that they were declared, from either end" {
  var network = network_of([("quake", 0), ("duct", 4), ("flood", 3)], ["AZ duct", "AZ"])
  network.tag_node("A", "flood")
  network.tag_node("Z", "quake")
  (from, to) = each(("A", "Z"), ("Z", "A"))
  pair = proven_pair(network, from, to)
  expect (pair.main.edges, pair.main.exposure) == ([1], 3)
  expect (pair.backup.edges, pair.backup.exposure) == ([0], 7)
  expect pair.shared_groups == ["quake", "flood"] and pair.end_groups == ["quake", "flood"]
  expect pair.is_independent_but_for_ends() and not pair.is_independent()
  expect single_causes(network, from, to) == [:group("quake"), :group("flood")]
}

test "the route from a node to itself has that node's groups" {
  network = flooded_start()
  expect proven_route(network, "A", "A")
    == Route { nodes: ["A"], edges: [], groups: ["flood"], exposure: 5 }
  expect least_shared_pair(network, "A", "A", 1000) is :impossible
  expect single_causes(network, "A", "A") == [:group("flood")]
}

test "routes through different nodes share a group that both nodes are in" {
  var network = network_of([("grid", 4)], ["AP", "PZ", "AQ", "QZ"])
  for node in ["P", "Q"] { network.tag_node(node, "grid") }
  pair = proven_pair(network)
  expect pair.shared_groups == ["grid"] and pair.shared_nodes.is_empty() and pair.shared_risk == 4
  expect not pair.is_independent_but_for_ends()
  expect single_causes(network, "A", "Z") == [:group("grid")]

  network.tag_node("Z", "grid")
  expect proven_pair(network).shared_risk == 4
    and proven_pair(network).is_independent_but_for_ends()
}

test "an end's groups aren't single causes if there's no route" {
  var network = flooded_start()
  network.add_node("island")
  expect single_causes(network, "A", "island") is none
}

fn marked_hub() -> Network {
  var network = network_of([], ["AH", "AH", "HZ", "HZ"])
  for node in ["A", "H", "Z"] { network.mark_node(node) }
  network
}

test "a node that both routes pass through only counts once it's marked" {
  unmarked = network_of([], ["AH", "AH", "HZ", "HZ"])
  expect proven_pair(unmarked).is_independent() and single_causes(unmarked, "A", "Z") == []

  pair = proven_pair(marked_hub())
  expect pair.shared_nodes == ["H"]
    and pair.shared_edges.is_empty()
    and pair.shared_groups.is_empty()
  expect pair.shared_risk == 0 and not pair.is_independent()
  expect not pair.is_independent_but_for_ends()
  expect single_causes(marked_hub(), "A", "Z") == [:node("H")]
}

test "the marks on a question's own ends don't count" {
  network = marked_hub()
  expect proven_pair(network, "A", "H").is_independent()
  expect single_causes(network, "A", each("A", "H")) == []
}

test "a backup takes a risk of its own to get round a marked node" {
  var network = marked_hub()
  network.add_group("ridge", 9)
  network.add_edge("A", "Z", ["ridge"])
  pair = proven_pair(network)
  expect pair.is_independent() and pair.main.nodes == ["A", "H", "Z"] and pair.main.exposure == 0
  expect pair.backup.edges == [4] and pair.backup.exposure == 9
  expect single_causes(network, "A", "Z") == []
}

test "a marked node is shared before a group that has weight, unless it's in a heavier one" {
  var network = network_of(
    [("east", 1), ("west", 1), ("hall", 3)],
    ["AH east", "AH west", "HZ", "HZ", "AZ east west"],
  )
  network.mark_node("H")
  by_hub = proven_pair(network)
  expect by_hub.shared_nodes == ["H"] and by_hub.shared_risk == 0
  expect by_hub.shared_edges.is_empty() and by_hub.shared_groups.is_empty()

  network.tag_node("H", "hall")
  apart = proven_pair(network)
  expect apart.main.edges == [4] and apart.main.exposure == 2
  expect apart.backup.nodes == ["A", "H", "Z"] and apart.backup.exposure == 4
  expect apart.shared_groups is ["east"] | ["west"] and apart.shared_nodes.is_empty()
  expect apart.shared_risk == 1
}

test "single causes are in the network's order, and shared nodes in the main route's" {
  var network = network_of([("trench", 2)], ["MZ", "MZ"])
  network.add_edge("A", "K", is_one_way: true)
  for _ in 0..2 { network.add_edge("K", "M", ["trench"]) }
  for node in ["K", "M"] { network.mark_node(node) }
  expect single_causes(network, "A", "Z") == [:group("trench"), :edge(2), :node("M"), :node("K")]
  pair = proven_pair(network)
  expect pair.shared_groups == ["trench"] and pair.shared_edges == [2]
  expect pair.shared_nodes == ["K", "M"]
  expect riskpaths.least_exposed_route(network, "Z", "A", 1000) is :impossible
  expect single_causes(network, "Z", "A") is none
}

test "a lone route has no backup, whichever of its nodes can fail" {
  var network = network_of([("flood", 1)], ["AB", "BZ", "BB"])
  network.mark_node(each("A", "B", "Z"))
  network.tag_node(each("A", "B", "Z"), "flood")
  expect least_shared_pair(network, "A", "Z", 0) is :impossible
}

test "marks never change the least exposure" {
  for seed in 0..500 {
    var network = model.small_network(seed)
    :proven(before) = riskpaths.least_exposed_route(network, "0", "end", 1000) else continue
    for node in network.nodes.keys() { network.mark_node(node) }
    expect (seed, proven_route(network, "0", "end").exposure) == (seed, before.exposure)
  }
}

// Going by each failure in turn, only an end or one of its groups can take down both routes.
fn is_safe_but_for_ends(network: Network, one: [Size], other: [Size]) -> Bool {
  not one.any(edge => other.has(edge))
    and model.shared_nodes(network, [one, other]).is_empty()
    and network.weights.all((group, _) => {
      model.is_in_group(network, "0", group)
        or model.is_in_group(network, "end", group)
        or not (model.touches(network, one, group) and model.touches(network, other, group))
    })
}

test "a pair is independent but for its ends if nothing else can fail both, and a proven one if any is" {
  var only_ends = 0, missed_at_first = 0
  for seed in 0..3000 {
    network = model.small_network_with(true, seed)
    routes = model.all_routes(network, "0", "end")
    is_possible = routes.any(one => routes.any(other => is_safe_but_for_ends(network, one, other)))
    for budget in [0, 10_000] {
      answer = least_shared_pair(network, "0", "end", budget)
      :proven(pair) | :unproven(pair) = answer else continue
      is_safe = is_safe_but_for_ends(network, pair.main.edges, pair.backup.edges)
      expect (seed, pair.is_independent_but_for_ends()) == (seed, is_safe)
      expect is_safe or not pair.is_independent()
      if answer is :proven(_) { expect (seed, is_safe) == (seed, is_possible) }
      only_ends += Int(is_safe and not pair.is_independent())
      missed_at_first += Int(is_possible and not is_safe)
    }
  }

  expect only_ends >= 300 and missed_at_first >= 1
}

test "no budget is spent on an end's groups, however many and heavy they are" {
  var network = network_of(
    [("cheap", 1), ("dear", 2), ("far", 2)],
    ["AB cheap far", "AB dear", "BZ dear far", "BZ cheap"],
  )
  expect riskpaths.least_exposed_route(network, "A", "Z", 0) is :unproven(_)
  end = each("A", "Z")
  for group in 0..100 {
    network.add_group("{group}", 10)
    network.tag_node(end, "{group}")
  }

  expect riskpaths.least_exposed_route(network, "A", "Z", 10) is :proven(route)
    and route.exposure == 1003
}
