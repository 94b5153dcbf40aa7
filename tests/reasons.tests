import riskpaths { Network, check_route }

// Edges 1 and 2 are a spur from B, and edge 4 only goes from Z to B.
fn spur() -> Network {
  var network = Network()
  for (from, to) in [("A", "B"), ("B", "S"), ("B", "S"), ("B", "Z")] { network.add_edge(from, to) }
  network.add_edge("Z", "B", is_one_way: true)
  network
}

fn shown_reason(edges: [Int]) -> Text {
  _ = check_route(spur(), "A", "Z", edges) catch reason { return "{reason}" }
  panic("it isn't a route")
}

test "a gap, a loop and a wrong way are each shown with a reason of their own" {
  expect shown_reason([0, 1, 3]) == "the route's edges don't join up from one end to the other"
  expect shown_reason([0, 1, 2, 3]) == "the route's edges come back to a node"
  expect shown_reason([0, 4]) == "the route's edges go against a one-way edge"
}
