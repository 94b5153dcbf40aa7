import ./networks { Network }

test "a path that's proposed for both sides gets a different backup" {
  var network = Network()
  network.add_group("trench", 9)
  network.add_edge("a", "b")
  for _ in 0..2 { network.add_edge("a", "b", ["trench"]) }
  layout = Layout(network, "a", "b")
  in_trench: Paths = [[2], [4]]
  var state = Search { best_cost: shared_cost(layout, in_trench), best: in_trench }
  state.offer(layout, [[0], [0]])
  expect state.best == [[0], [2]] and state.best_cost == 0
}
