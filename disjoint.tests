import ./layouts { edge_of }
import ./networks { Network }
import ./tests/model

test "the shortest path is given up if it blocks every other" {
  var network = Network()
  for link in ["sa", "ab", "bt", "sc", "cd", "db", "ae", "ef", "ft"] {
    network.add_edge(link[..1], link[1..])
  }

  (one, other) = paths(Layout(network, "s", "t")) else panic("there are several paths")
  expect [one.map(edge_of), other.map(edge_of)].sorted() == [[0, 6, 7, 8], [3, 4, 5, 2]]
}

test "two routes share only the edges that all routes do" {
  for seed in 0..2000 {
    network = model.small_network(seed)
    routes = model.all_routes(network, "0", "end")
    found = paths(Layout(network, "0", "end"))
    expect (found is none) == (routes.size < 2)
    (one_path, other_path) = found else continue
    (one, other) = (one_path.map(edge_of), other_path.map(edge_of))
    expect routes.has(one) and routes.has(other)
    expect one.all(edge => other.has(edge) == routes.all(route => route.has(edge)))
  }
}
