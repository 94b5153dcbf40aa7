// Edges 0 to 2 make a triangle, and edge 3 leads out of it one way.
fn triangle() -> Network {
  var network = Network()
  network.add_group("trench", 5)
  network.add_group("bridge", 3)
  network.add_group("rumor", 0)
  network.add_edge("a", "b", ["bridge", "trench", "trench"])
  network.add_edge("c", "b", ["trench"])
  network.add_edge("c", "a")
  network.add_edge("c", "d", ["rumor", "bridge"], is_one_way: true)
  network
}

test "a group counts once, however often a route touches it" {
  expect measure_route(triangle(), "a", "d", [0, 1, 3]) == Route {
    nodes: ["a", "b", "c", "d"],
    edges: [0, 1, 3],
    groups: ["trench", "bridge", "rumor"],
    exposure: 8,
  }
}

test "a route that touches no group has no exposure" {
  expect measure_route(triangle(), "a", "c", [2]).exposure == 0
  expect measure_route(triangle(), "a", "a", []).exposure == 0
}

test "edges that aren't a route are refused" {
  network = triangle()
  expect measure_route(network, "a", "d", [0, 3]) fails :does_not_join_up  // There's a gap.
  expect measure_route(network, "a", "d", [0, 1]) fails :does_not_join_up  // It stops short.
  expect measure_route(network, "d", "c", [3]) fails :goes_wrong_way
  expect measure_route(network, "a", "b", [0, 1, 2, 0]) fails :comes_back
  expect measure_route(network, "a", "b", [4]) fails :does_not_join_up
}

fn pair_of(network: Network, to: Str, main: [Size], backup: [Size]) -> Pair {
  measure_pair(
    network,
    "a",
    to,
    measure_route(network, "a", to, main),
    measure_route(network, "a", to, backup),
  )
}

test "a pair lists what it shares, and keeps its main route even if that's the more exposed" {
  pair = pair_of(triangle(), "d", [0, 1, 3], [2, 3])
  expect pair.main.edges == [0, 1, 3] and pair.backup.edges == [2, 3]
  expect pair.shared_edges == [3] and pair.shared_groups == ["bridge", "rumor"]
  expect pair.shared_risk == 3 and not pair.is_independent()
}

test "an untagged edge or a weightless group is enough to spoil independence" {
  var network = triangle()
  expect pair_of(network, "c", [0, 1], [2]).is_independent()

  spur = network.add_edge("c", "e")
  by_spur = pair_of(network, "e", [0, 1, spur], [2, spur])
  expect by_spur.shared_risk == 0 and not by_spur.is_independent()

  network.tag_edge(0, "rumor")
  network.tag_edge(2, "rumor")
  by_rumor = pair_of(network, "c", [0, 1], [2])
  expect by_rumor.shared_risk == 0 and not by_rumor.is_independent()
}
