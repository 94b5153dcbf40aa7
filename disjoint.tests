import ./networks { Network }
import ./tests/model

test "the shortest path is given up if it blocks every other" {
  var network = Network()
  for link in ["sa", "ab", "bt", "sc", "cd", "db", "ae", "ef", "ft"] {
    network.add_edge(link[..1], link[1..])
  }

  layout = Layout(network, "s", "t")
  (one, other) = paths(layout) else panic("there are several paths")
  expect [layout.edges_on(one), layout.edges_on(other)].sorted() == [[0, 6, 7, 8], [3, 4, 5, 2]]
}

test "two routes share only the edges and marked nodes that all routes do" {
  do_nodes_fail = each(false, true)
  for seed in 0..2000 {
    network = model.small_network_with(do_nodes_fail, seed)
    routes = model.all_routes(network, "0", "end")
    layout = Layout(network, "0", "end")
    found = paths(layout)
    expect (found is none) == (routes.size < 2)
    (one_path, other_path) = found else continue
    (one, other) = (layout.edges_on(one_path), layout.edges_on(other_path))
    expect routes.has(one) and routes.has(other)
    expect one.all(edge => other.has(edge) == routes.all(route => route.has(edge)))
    expect model.shared_nodes(network, [one, other])
      == model.shared_nodes(network, routes.map(route => route[..]))
  }
}
