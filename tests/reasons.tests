import random
import riskpaths { Flaw, Network, check_pair, check_route }
import ./helpers { from_either_end }
import ./model

// Edges 1 and 2 are a spur from B, and edge 4 only goes from Z to B.
fn spur() -> Network {
  var network = Network()
  for (from, to) in [("A", "B"), ("B", "S"), ("B", "S"), ("B", "Z")] { network.add_edge(from, to) }
  network.add_edge("Z", "B", is_one_way: true)
  network
}

fn shown_reason(edges: [Int]) -> Text {
  _ = check_route(spur(), "A", "Z", edges) catch reason { return "{reason}" }
  panic("it isn't a route")
}

test "a gap, a loop and a wrong way are each shown with a reason of their own" {
  expect shown_reason([0, 1, 3]) == "the route's edges don't join up from one end to the other"
  expect shown_reason([0, 1, 2, 3]) == "the route's edges come back to a node"
  expect shown_reason([0, 4]) == "the route's edges go against a one-way edge"
}

fn expect_flaw(edges: [Int], flaw: Flaw) {
  expect check_route(spur(), "A", "Z", edges) fails :broken_route(flaw)
  expect check_route(spur(), "A", "Z", edges.reversed()) fails :broken_route(flaw)
}

test "a list gets the first reason that applies, whichever end it's from" {
  expect_flaw([0, 1, 3], :does_not_join_up)
  expect_flaw([0, 1, 2], :does_not_join_up)
  expect_flaw([0, 1, 2, 3], :comes_back)
  expect_flaw([0, 1, 2, 4], :comes_back)
  expect_flaw([0, 4], :goes_wrong_way)
  expect check_route(spur(), "Z", "A", from_either_end([0, 4])).edges == [4, 0]
}

test "a pair's reason says which list it's about" {
  (route, doubled_back) = (from_either_end([0, 3]), from_either_end([0, 1, 2, 3]))
  (wrong_way, broken) = (from_either_end([0, 4]), from_either_end([0, 1, 3]))
  expect check_pair(spur(), "A", "Z", route, doubled_back) fails :broken_backup(:comes_back)
  expect check_pair(spur(), "A", "Z", wrong_way, broken) fails :broken_main(:goes_wrong_way)
  expect check_pair(spur(), "A", "Z", route, [3, 0]) fails :backup_is_main
}

test "a wandering list is refused for the model's reason, from either end" {
  var flaws = List<Flaw>()
  for seed in 0..2000 {
    network = model.small_network(seed)
    var rng = random.new(seed), edges = List<Size>(), to: Text = "0"
    for _ in 0..rng.below(6) {
      nearby = List<Size>
        .filled_by(network.edges.size, number => number)
        .filter(number => network.edges[number].from == to or network.edges[number].to == to)
      number = rng.choice(nearby) else break
      edges.push(number)
      edge = network.edges[number]
      to = if edge.from == to { edge.to } else { edge.from }
    }

    if rng.chance(0.2) { rng.shuffle(edit edges) }
    routes = model.all_routes(network, "0", to)
    if routes.has(edges) or routes.has(edges.reversed()) { continue }
    flaw = model.flaw(network, "0", to, edges)
    flaws.push(flaw)
    for listed in [edges, edges.reversed()] {
      expect check_route(network, "0", to, listed) fails :broken_route(flaw)
    }
  }

  expect Flaw.all.all(flaw => flaws.count(other => other == flaw) >= 50)
}
