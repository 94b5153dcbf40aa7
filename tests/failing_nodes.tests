import riskpaths { Network, Pair, Route, least_shared_pair, single_causes }

// Each edge is its two nodes' letters, and then its groups, as in "AB flood".
fn network_of(groups: [(Str, Int)], edges: [Str]) -> Network {
  var network = Network()
  for (group, weight) in groups { network.add_group(group, weight) }
  for edge in edges {
    network.add_edge(edge[..1], edge[1..2], edge[2..].words().list())
  }

  network
}

fn proven_route(network: Network, from: Str = "A", to: Str = "Z") -> Route {
  answer = riskpaths.least_exposed_route(network, from, to, 1000)
  :proven(route) = answer else panic("it's a small network")
  route
}

fn proven_pair(network: Network, from: Str = "A", to: Str = "Z") -> Pair {
  :proven(pair) = least_shared_pair(network, from, to, 1000) else panic("it's a small network")
  pair
}

test "a route pays for its nodes' groups, and only once for one that's on an edge too" {
  var network =
    network_of([("flood", 5), ("bridge", 7), ("power", 3)], ["AB flood", "BZ", "AZ bridge"])
  for _ in 0..2 { network.tag_node("B", "flood") }
  expect proven_route(network)
    == Route { nodes: ["A", "B", "Z"], edges: [0, 1], groups: ["flood"], exposure: 5 }

  network.tag_node("B", "power")
  expect proven_route(network)
    == Route { nodes: ["A", "Z"], edges: [2], groups: ["bridge"], exposure: 7 }
}

fn flooded_start() -> Network {
  var network = network_of([("flood", 5), ("duct", 2)], ["AZ flood", "AZ flood", "AZ duct"])
  network.tag_node("A", "flood")
  network
}

test "no route avoids a group that an end is in" {
  network = flooded_start()
  route = proven_route(network)
  expect route.edges is [0] | [1] and route.exposure == 5
  pair = proven_pair(network)
  expect pair.shared_groups == ["flood"] and pair.shared_edges.is_empty() and pair.shared_risk == 5
  expect not pair.is_independent()
  expect single_causes(network, "A", "Z") == [:group("flood")]
}

test "the route from a node to itself has that node's groups" {
  network = flooded_start()
  expect proven_route(network, "A", "A")
    == Route { nodes: ["A"], edges: [], groups: ["flood"], exposure: 5 }
  expect least_shared_pair(network, "A", "A", 1000) is :impossible
  expect single_causes(network, "A", "A") == [:group("flood")]
}

test "routes through different nodes share a group that both nodes are in" {
  var network = network_of([("grid", 4)], ["AP", "PZ", "AQ", "QZ"])
  for node in ["P", "Q"] { network.tag_node(node, "grid") }
  pair = proven_pair(network)
  expect pair.shared_groups == ["grid"] and pair.shared_risk == 4
  expect single_causes(network, "A", "Z") == [:group("grid")]

  network.tag_node("Z", "grid")
  expect proven_pair(network).shared_risk == 4
}

test "an end's groups aren't single causes if there's no route" {
  var network = flooded_start()
  network.add_node("island")
  expect single_causes(network, "A", "island") is none
}
