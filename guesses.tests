import ./networks { Network }

test "a guess pays once for a trench that it stays in, and takes no free detour" {
  var network = Network()
  network.add_group("trench", 5)
  network.add_group("bridge", 6)
  network.add_edge("a", "d", ["bridge"])
  for link in ["ab", "bx", "xy", "yc", "bc", "cd"] {
    network.add_edge(link[..1], link[1..], ["trench"])
  }

  layout = Layout(network, "a", "d")
  expect guess_path(layout, layout.weights, []) == [2, 10, 12]
  expect guess_path(layout, layout.weights, [0]) == [0]
  expect guess_path(layout, layout.weights, [0, 1]) is none
}

test "a group that's forgotten and charged again can't overflow the cost" {
  var network = Network()
  network.add_group("doom", Int.max_value())
  for node in 0..200 {
    edge = network.add_edge("{node}", "{node + 1}")
    if node % (memory + 2) == 0 { network.tag_edge(edge, "doom") }
  }

  layout = Layout(network, "0", "200")
  expect guess_path(layout, layout.weights, [])?.size == 200
}
