// Short ways to build a small network and to ask about it.

import riskpaths { Network, Pair, Route }

// Each edge is its two nodes' letters, and then its groups, as in "AB flood".
pub fn network_of(groups: [(Str, Int)], edges: [Str], is_one_way: Bool = false) -> Network {
  var network = Network()
  for (group, weight) in groups { network.add_group(group, weight) }
  for edge in edges {
    network.add_edge(edge[..1], edge[1..2], edge[2..].words().list(), is_one_way)
  }

  network
}

// There are several routes from A to Z, and all but edge 2 go through the marked node B.
pub fn circuits() -> Network {
  var network = Network()
  for (group, weight) in [("trench", 5), ("bridge", 7), ("flood", 2)] {
    network.add_group(group, weight)
  }

  network.add_edge("A", "B", ["trench"])
  network.add_edge("B", "Z", ["trench"])
  network.add_edge("A", "Z", ["bridge"])
  network.add_edge("A", "C", ["flood"])
  network.add_edge("C", "B")
  network.add_edge("B", "Z")
  network.mark_node("B")
  network
}

pub fn proven_route(network: Network, from: Str = "A", to: Str = "Z") -> Route {
  answer = riskpaths.least_exposed_route(network, from, to, 1000)
  :proven(route) = answer else panic("it's a small network")
  route
}

pub fn proven_pair(network: Network, from: Str = "A", to: Str = "Z") -> Pair {
  answer = riskpaths.least_shared_pair(network, from, to, 100)
  :proven(pair) = answer else panic("it's a small network")
  pair
}

// The test that calls this runs once with each order.
pub fn from_either_end(edges: [Int]) -> List<Int> {
  if each(false, true) { edges.reversed() } else { copy edges }
}

// The words that a call is refused in.
pub fn refusal<T, E: Shown>(call: fn() -> T fails E) -> Text {
  _ = call() catch reason { return "{reason}" }
  panic("it should be refused")
}
