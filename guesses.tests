import ./networks { Network }

test "a guess pays once for a trench that it stays in, and takes no free detour" {
  var network = Network()
  network.add_group("trench", 5)
  network.add_group("bridge", 6)
  network.add_edge("a", "d", ["bridge"])
  for link in ["ab", "bx", "xy", "yc", "bc", "cd"] {
    network.add_edge(link[..1], link[1..], ["trench"])
  }

  layout = Layout(network, "a", "d")
  expect guess_path(layout, layout.weights, []) == [2, 10, 12]
  expect guess_path(layout, layout.weights, [0]) == [0]
  expect guess_path(layout, layout.weights, [0, 1]) is none
}

test "a group that's forgotten and charged again can't overflow the cost" {
  var network = Network()
  network.add_group("doom", Int.max_value())
  for node in 0..200 {
    edge = network.add_edge("{node}", "{node + 1}")
    if node % (memory + 2) == 0 { network.tag_edge(edge, "doom") }
  }

  layout = Layout(network, "0", "200")
  expect guess_path(layout, layout.weights, [])?.size == 200
}

test "a guess pays once for a group that's on an earlier edge, however many groups that's in" {
  group_count = each(3, 500)
  shared = each(0, group_count / 2, group_count - 1)
  var network = Network()
  network.add_group("bridge", 1)
  for group in 0..group_count { network.add_group("{group}", 2) }
  network.add_group("tunnel", 0)
  trunk = network.add_edge("a", "b")
  for group in reverse 0..group_count { network.tag_edge(trunk, "{group}") }
  network.add_edge("b", "c", ["tunnel"])
  network.add_edge("c", "d", ["bridge"])
  network.add_edge("c", "d", ["{shared}"])
  layout = Layout(network, "a", "d")
  expect guess_path(layout, layout.weights, []) == [0, 2, 6]
}

test "a guess remembers as many edges back when the nodes between them are marked" {
  var network = Network()
  network.add_group("trench", 5)
  network.add_group("bridge", 1)
  for node in 0..memory { network.add_edge("{node}", "{node + 1}") }
  network.tag_edge(0, "trench")
  network.add_edge("{memory}", "end", ["bridge"])
  in_trench = network.add_edge("{memory}", "end", ["trench"])
  for node in network.nodes.keys() { network.mark_node(node) }
  layout = Layout(network, "0", "end")
  expect guess_path(layout, layout.weights, []) is some(path)
    and layout.edges_on(path).last() == in_trench
}
