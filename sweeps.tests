import ./networks { Network }
import ./tests/model

test "the bound is exact when no group is on two edges" {
  var network = Network()
  for (group, weight) in [("p", 2), ("q", 3), ("r", 4), ("s", 10)] {
    network.add_group(group, weight)
  }

  network.add_edge("a", "b", ["p", "q"])
  network.add_edge("b", "c", ["r"])
  network.add_edge("a", "c", ["s"])
  layout = Layout(network, "a", "c")
  estimate = sweep(layout, layout.weights, []) else panic("there's a path")
  expect estimate.path == [0, 2] and estimate.bound == 9
  expect sweep(layout, layout.weights, [0])?.bound == 10
  expect sweep(layout, layout.weights, [0, 3]) is none
}

test "no route costs less than the bound" {
  for seed in 0..2000 {
    network = model.small_network(seed)
    layout = Layout(network, "0", "end")
    routes = model.all_routes(network, "0", "end")
    found = sweep(layout, layout.weights, [])
    expect (found is none) == routes.is_empty()
    estimate = found else continue
    for route in routes { expect model.exposure(network, route) >= estimate.bound }
  }
}
