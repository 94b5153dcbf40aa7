import riskpaths { Network, least_shared_pair }
import ./helpers { network_of, proven_pair }
import ./model

test "the least exposed route is passed over if it has no independent backup" {
  var network = Network()
  for (group, weight) in [("east", 1), ("west", 1), ("hill", 7), ("sea", 9)] {
    network.add_group(group, weight)
  }

  network.add_edge("a", "b", ["east", "west"])
  network.add_edge("a", "b", ["sea", "west"])
  network.add_edge("a", "b", ["hill", "east"])
  pair = proven_pair(network, "a", "b")
  expect pair.main.edges == [2] and pair.backup.edges == [1] and pair.is_independent()
}

test "where every pair shares something, it's the lightest thing" {
  var network = Network()
  for (group, weight) in [("p", 5), ("q", 2), ("r", 3)] { network.add_group(group, weight) }
  for groups in [["p", "q"], ["q", "r"], ["r", "p"]] { network.add_edge("a", "b", groups) }
  pair = proven_pair(network, "a", "b")
  expect pair.shared_groups == ["q"] and pair.shared_risk == 2 and not pair.is_independent()
}

test "a weightless group isn't shared if it needn't be" {
  var network = Network()
  network.add_group("rumor", 0)
  network.add_group("sea", 100)
  for group in ["rumor", "rumor", "sea"] { network.add_edge("a", "b", [group]) }
  expect proven_pair(network, "a", "b").is_independent()
}

test "a weightless group still counts beside the largest weight" {
  network = network_of(
    [("doom", Int.max_value()), ("rumor", 0)],
    ["AZ doom rumor", "AZ doom rumor", "AZ doom"],
  )
  :proven(pair) = least_shared_pair(network, "A", "Z", 1000) else panic("it's a small network")
  expect pair.main.edges == [2] or pair.backup.edges == [2]
  expect pair.shared_groups == ["doom"] and pair.shared_edges.is_empty()
  expect pair.shared_risk == Int.max_value()
  expect riskpaths.single_causes(network, "A", "Z") == [:group("doom")]
}

test "an untagged edge is shared before a group that has weight" {
  var network = Network()
  network.add_group("trench", 1)
  for link in ["sa", "ab", "bt"] { network.add_edge(link[..1], link[1..]) }
  for link in ["sb", "at"] { network.add_edge(link[..1], link[1..], ["trench"]) }

  // The only routes with no edge in common are s-a-t and s-b-t, and both use the trench.
  pair = proven_pair(network, "s", "t")
  expect pair.shared_risk == 0 and pair.shared_edges.size == 1 and not pair.is_independent()
}

// Three untagged chains in a row, with two shortcuts in one trench. Only one route can use the
// trench for nothing, so the best pair shares a whole chain.
fn chains(length: Size) -> Network {
  var network = Network()
  network.add_group("trench", 1)
  for link in ["sa", "ab", "bt"] {
    stops: List<Text> = [link[..1]] + List.filled_by(length - 1, i => "{link} {i}") + [link[1..]]
    for i in 0..length { network.add_edge(stops[i], stops[i + 1]) }
  }

  for link in ["sb", "at"] { network.add_edge(link[..1], link[1..], ["trench"]) }
  network
}

test "the least weight outranks any number of shared edges" {
  expect least_shared_pair(chains(20), "s", "t", 10_000) is :proven(pair)
    and (pair.shared_risk, pair.shared_edges.size) == (0, 20)

  // The proof takes a branch for each two edges of the chain, but the answer comes at once.
  expect least_shared_pair(chains(1000), "s", "t", 10) is :unproven(pair)
    and (pair.shared_risk, pair.shared_edges.size) == (0, 1000)
}

test "the least weight outranks any number of weightless groups" {
  rumor_count = each(20, 200)
  var network = Network()
  for (group, weight) in [("light", 1), ("heavy", 9)] { network.add_group(group, weight) }
  for groups in [["heavy"], ["light"], ["heavy"]] { network.add_edge("a", "b", groups) }
  network.tag_edge(2, "light")
  for rumor in 0..rumor_count {
    network.add_group("{rumor}", 0)
    for edge in 0..2 { network.tag_edge(edge, "{rumor}") }
  }

  expect least_shared_pair(network, "a", "b", 10_000) is :proven(pair)
    and (pair.shared_risk, pair.shared_groups.size) == (0, rumor_count)
}

test "a pair doesn't run needless risks just because they aren't shared" {
  var network = Network()
  for (group, weight) in [("volcano", 90), ("war", 80), ("rain", 2), ("wind", 1)] {
    network.add_group(group, weight)
    network.add_edge("a", "b", [group])
  }

  pair = proven_pair(network, "a", "b")
  expect pair.main.groups == ["wind"] and pair.backup.groups == ["rain"]
}

test "a route isn't its own backup" {
  var network = Network()
  network.add_edge("a", "b")
  network.add_edge("b", "b")
  network.add_node("island")
  expect least_shared_pair(network, "a", each("a", "b", "island"), 0) is :impossible
  expect least_shared_pair(network, "a", "x", 0) fails :unknown_node("x")
}

test "more budget never gives a worse pair, and a proven one is the best of all" {
  set_time_limit(120s)
  do_nodes_fail = each(false, true)
  var unproven_count = 0, improved_count = 0

  // More is unavoidable where nodes fail, so it takes more networks to find as many hard ones.
  for seed in 0..if do_nodes_fail { 5000 } else { 3000 } {
    network = model.small_network_with(do_nodes_fail, seed)
    routes = model.all_routes(network, "0", "end")
    least = model.least_overlap(network, routes)
    var previous: (Int, Int)? = none
    for budget in [0, 1, 2, 5, 10_000] {
      answer = least_shared_pair(network, "0", "end", budget)
      expect (answer is :impossible) == (routes.size < 2)
      :proven(pair) | :unproven(pair) = answer else continue
      expect routes.has(pair.main.edges) and routes.has(pair.backup.edges)
      expect pair.main.edges != pair.backup.edges and pair.main.exposure <= pair.backup.exposure
      overlap = model.overlap(network, pair.main.edges, pair.backup.edges)
      expect pair.shared_risk == overlap.0 and pair.is_independent() == (overlap.1 == 0)
      nodes = model.shared_nodes(network, [pair.main.edges, pair.backup.edges])
      expect pair.shared_nodes == pair.main.nodes.filter(node => nodes.has(node))
      if answer is :proven(_) {
        expect (seed, some(overlap)) == (seed, least)
      } else {
        expect budget < 10_000
        unproven_count += 1
      }

      if previous is some(before) {
        expect overlap <= before
        if overlap < before { improved_count += 1 }
      }

      previous = overlap
    }
  }

  // The networks have to be hard enough to need the branching.
  expect unproven_count >= 300 and improved_count >= 30
}
