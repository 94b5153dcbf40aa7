test "edges are numbered in order, and bring their nodes with them" {
  var network = Network()
  network.add_group("trench", 5)
  expect network.add_edge("a", "b", ["trench"]) == 0
  expect network.add_edge("b", "c", is_one_way: true) == 1
  network.add_node("island")
  network.add_node("a")
  network.tag_edge(1, "trench")
  expect network.nodes.keys() == ["a", "b", "c", "island"]
  expect network.edges == [
    Edge { from: "a", to: "b", groups: ["trench"], is_one_way: false },
    Edge { from: "b", to: "c", groups: ["trench"], is_one_way: true },
  ]
}

test "a misspelled group or a wrong edge number is refused, and changes nothing" {
  var network = Network()
  network.add_group("trench", 5)
  network.add_edge("a", "b")
  before = copy network
  expect network.add_edge("b", "c", ["trench", "trnech"]) fails :unknown_group("trnech")
  expect network.tag_edge(0, "trnech") fails :unknown_group("trnech")
  expect network.tag_edge(each(-1, 1), "trench") fails :unknown_edge(_)
  expect network == before
}

test "a group is declared once, with a weight that can be added to the others" {
  var network = Network()
  network.add_group("flood", Int.max_value())
  network.add_group("rumor", 0)
  expect network.add_group("flood", 0) fails :duplicate_group("flood")
  expect network.add_group("luck", -1) fails :negative_weight("luck")
  expect network.add_group("fire", 1) fails :total_weight_overflows("fire")
  expect network.weights.keys() == ["flood", "rumor"]
}

test "a node starts unmarked and in no group, and gains each separately and once" {
  var network = Network()
  for group in ["flood", "power"] { network.add_group(group, 1) }
  network.add_edge("a", "b")
  expect network.node_groups.is_empty() and network.marked_nodes.is_empty()

  for group in ["power", "flood", "power"] { network.tag_node("a", group) }
  for _ in 0..2 { network.mark_node("b") }
  network.add_node("a")
  network.add_edge("b", "a")
  expect network.node_groups.keys() == ["a"] and network.marked_nodes.keys() == ["b"]
  expect network.node_groups["a"].keys() == ["power", "flood"]
  expect network.is_in_group("a", "flood") and not network.is_in_group("b", "flood")
}

test "an unknown node can't be marked or tagged, nor a node put in an unknown group" {
  var network = Network()
  network.add_group("trench", 2)
  network.add_node("K")
  before = copy network
  expect network.mark_node("X") fails :unknown_node("X")
  expect network.tag_node("X", each("trench", "fire")) fails :unknown_node("X")
  expect network.tag_node("K", "fire") fails :unknown_group("fire")
  expect network == before
}

expect "{Problem.unknown_group("trnech")}" == "there's no risk group called \"trnech\""
