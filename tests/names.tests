import riskpaths { Network }

// The last two are both "é", with one character and with two.
const lookalikes: List<Text> = ["Paris", "paris", " Paris", "Paris ", "", " ", "\u{e9}", "e\u{301}"]

test "nodes whose names only look alike are different" {
  var network = Network()
  for name in lookalikes { network.add_node(name) }
  expect network.nodes.keys() == lookalikes
  (from, to) = (lookalikes[each(0..lookalikes.size)], lookalikes[each(0..lookalikes.size)])
  network.add_edge(from, "hub")
  expect (riskpaths.least_exposed_route(network, "hub", to, 0) is :impossible) == (from != to)
  expect (riskpaths.single_causes(network, to, "hub") is none) == (from != to)
}

test "a name that only looks like a node's is unknown" {
  var network = Network()
  network.add_edge("Paris", "Lyon")
  name = lookalikes[each(1..lookalikes.size)]
  expect riskpaths.least_exposed_route(network, name, "Lyon", 0) fails :unknown_node(name)
  expect riskpaths.least_shared_pair(network, "Lyon", name, 0) fails :unknown_node(name)
  expect riskpaths.single_causes(network, name, "Lyon") fails :unknown_node(name)
}

test "groups whose names only look alike aren't shared" {
  var network = Network()
  for name in lookalikes { network.add_group(name, 1) }
  (one, other) = (lookalikes[each(0..lookalikes.size)], lookalikes[each(0..lookalikes.size)])
  network.add_edge("a", "b", [one])
  network.tag_edge(network.add_edge("a", "b"), other)
  expect riskpaths.least_shared_pair(network, "a", "b", 9) is :proven(pair)
    and pair.is_independent() == (one != other)
}
