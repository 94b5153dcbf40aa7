// Which lists a check refuses, for which reason, and in what words.

import random
import riskpaths { Flaw, Network, RouteProblem, check_pair, check_route }
import ./helpers { circuits, from_either_end, network_of, refusal }
import ./model

// Edges 1 and 2 are a spur from B, and edge 4 only goes from Z to B.
fn spur() -> Network {
  var network = Network()
  for (from, to) in [("A", "B"), ("B", "S"), ("B", "S"), ("B", "Z")] { network.add_edge(from, to) }
  network.add_edge("Z", "B", is_one_way: true)
  network
}

test "a list that doesn't join up is refused" {
  lists: List<List<Int>> = [[0], [3, 1], [4, 3, 1], []]
  edges = from_either_end(lists[each(0..lists.size)])
  expect check_route(circuits(), "A", "Z", edges) fails :broken_route(:does_not_join_up)
}

test "a list that joins up but comes back to a node is refused" {
  var network = circuits()
  loop_at_b = network.add_edge("B", "B")
  expect check_route(network, "A", "Z", from_either_end([3, 4, 0, 2])) fails :broken_route(
    :comes_back
  )
  expect check_route(network, "A", "Z", [0, loop_at_b, 1]) fails :broken_route(:comes_back)
  expect check_route(network, "A", "Z", [2, 2, 2]) fails :broken_route(:comes_back)
  expect check_route(network, "A", "A", [0, 1, 2]) fails :broken_route(:comes_back)
  expect check_route(network, "B", "B", [loop_at_b]) fails :broken_route(:comes_back)
}

test "one-way edges have to point to the destination, whichever end they're listed from" {
  var network = Network()
  network.add_edge("A", "B", is_one_way: true)
  network.add_edge("B", "Z")
  edges = from_either_end([0, 1])
  expect check_route(network, "A", "Z", edges).edges == [0, 1]
  expect check_route(network, "Z", "A", edges) fails :broken_route(:goes_wrong_way)
  expect check_route(network, "B", "A", [0]) fails :broken_route(:goes_wrong_way)
}

fn expect_flaw(edges: [Int], flaw: Flaw) {
  expect check_route(spur(), "A", "Z", edges) fails :broken_route(flaw)
  expect check_route(spur(), "A", "Z", edges.reversed()) fails :broken_route(flaw)
}

test "a list gets the first reason that applies, whichever end it's from" {
  expect_flaw([0, 1, 3], :does_not_join_up)
  expect_flaw([0, 1, 2], :does_not_join_up)
  expect_flaw([0, 1, 2, 3], :comes_back)
  expect_flaw([0, 1, 2, 4], :comes_back)
  expect_flaw([0, 4], :goes_wrong_way)
  expect check_route(spur(), "Z", "A", from_either_end([0, 4])).edges == [4, 0]
}

test "an unknown node or edge is refused as that, even in a list that doesn't join up" {
  network = circuits()
  number = each(9, 6, -1, Int.min_value(), Int.max_value())
  expect check_route(network, "A", "Z", from_either_end([0, number])) fails :unknown_edge(number)
  expect check_route(network, "A", "Z", [3, 1, number, 7]) fails :unknown_edge(number)
  expect check_route(network, "X", each("Z", "X", "Y"), []) fails :unknown_node("X")
  expect check_route(network, "A", "X", [number]) fails :unknown_node("X")
}

test "a list with several unknown edges is refused for the first one listed" {
  network = network_of([], ["AZ"])
  expect check_route(network, "A", "Z", [9, 0, 7]) fails :unknown_edge(9)
  expect check_route(network, "A", "Z", [7, 0, 9]) fails :unknown_edge(7)
}

test "a pair's refusal says which list doesn't join up, and names the main route if it's both" {
  network = circuits()
  expect check_pair(network, "A", "Z", [2], [3, 1]) fails :broken_backup(:does_not_join_up)
  expect check_pair(network, "A", "Z", [3, 1], [2]) fails :broken_main(:does_not_join_up)
  expect check_pair(network, "A", "Z", [3, 1], [0]) fails :broken_main(:does_not_join_up)
  expect check_pair(network, "A", "Z", [3, 1], [3, 1]) fails :broken_main(:does_not_join_up)
}

test "a pair's reason says which list it's about" {
  (route, doubled_back) = (from_either_end([0, 3]), from_either_end([0, 1, 2, 3]))
  (wrong_way, broken) = (from_either_end([0, 4]), from_either_end([0, 1, 3]))
  expect check_pair(spur(), "A", "Z", route, doubled_back) fails :broken_backup(:comes_back)
  expect check_pair(spur(), "A", "Z", wrong_way, broken) fails :broken_main(:goes_wrong_way)
  expect check_pair(spur(), "A", "Z", route, [3, 0]) fails :backup_is_main
}

test "a pair is refused for an unknown node, and then for its main list before its backup" {
  network = circuits()
  expect check_pair(network, "X", "Z", [9], [2]) fails :unknown_node("X")
  expect check_pair(network, "A", "X", [2], [0, 1]) fails :unknown_node("X")
  expect check_pair(network, "A", "Z", [2], [0, -1]) fails :unknown_edge(-1)
  expect check_pair(network, "A", "Z", [0, 9], [8]) fails :unknown_edge(9)
  expect check_pair(network, "A", "Z", [0, 9], [3, 1]) fails :unknown_edge(9)
  expect check_pair(network, "A", "Z", [3, 1], [0, 9]) fails :broken_main(:does_not_join_up)
}

test "a route isn't its own backup, whichever end it's listed from" {
  network = circuits()
  expect check_pair(network, "A", "Z", [0, 1], from_either_end([0, 1])) fails :backup_is_main
  expect check_pair(network, "A", "A", [], []) fails :backup_is_main
}

fn shown_reason(edges: [Int]) -> Text { refusal(() => check_route(spur(), "A", "Z", edges)) }

test "a gap, a loop and a wrong way are each shown with a reason of their own" {
  expect shown_reason([0, 1, 3]) == "the route's edges don't join up from one end to the other"
  expect shown_reason([0, 1, 2, 3]) == "the route's edges come back to a node"
  expect shown_reason([0, 4]) == "the route's edges go against a one-way edge"
}

test "a pair's refusal is shown with its list and its flaw" {
  var network = network_of([], ["AB", "BZ"])
  network.add_edge("Z", "A", is_one_way: true)
  network.add_edge("B", "B")
  expect refusal(() => check_pair(network, "A", "Z", [0, 1], [2]))
    == "the backup's edges go against a one-way edge"
  expect refusal(() => check_pair(network, "A", "Z", [0, 3, 1], [2]))
    == "the main route's edges come back to a node"

  pair = check_pair(network, "Z", "A", [0, 1], [2])
  expect pair.is_independent() and pair.main.edges == [1, 0]
}

expect "{RouteProblem.broken_route(:does_not_join_up)}"
  == "the route's edges don't join up from one end to the other"

expect "{RouteProblem.broken_main(:does_not_join_up)}".starts_with(
  "the main route's edges don't join up"
)

expect "{RouteProblem.broken_backup(:does_not_join_up)}".starts_with(
  "the backup's edges don't join up"
)

expect "{RouteProblem.backup_is_main}" == "the backup is the same as the main route"

// Adds, drops, replaces or moves one edge, as a slip in the records might.
fn with_a_slip(network: Network, route: [Size], edit rng: random.Rng) -> List<Size> {
  var edges = copy route
  var added: Size = rng.below(network.edges.size)
  if not edges.is_empty() and rng.chance(0.75) {
    dropped = edges.remove(rng.below(edges.size))
    if rng.chance(0.3) { return edges }
    if rng.chance(0.5) { added = dropped }
  }

  edges.insert(rng.below(edges.size + 1), added)
  edges
}

test "a list is accepted exactly when the model has its route, and has the model's exposure" {
  do_nodes_fail = each(false, true)
  var accepted_count = 0, refused_count = 0
  for seed in 0..300 {
    network = model.small_network_with(do_nodes_fail, seed)
    routes = model.all_routes(network, "0", "end")
    var rng = random.new(seed)

    // A route the other way may go against a one-way edge.
    for known in routes + model.all_routes(network, "end", "0") {
      for edges in [known, with_a_slip(network, known, edit rng)] {
        if routes.first_where(route => route == edges or route == edges.reversed()) is some(route) {
          checked = check_route(network, "0", "end", edges)
          expect checked.edges == route and checked.exposure == model.exposure(network, route)
          accepted_count += 1
        } else {
          flaw = model.flaw(network, "0", "end", edges)
          expect check_route(network, "0", "end", edges) fails :broken_route(flaw)
          refused_count += 1
        }
      }
    }
  }

  expect accepted_count >= 1000 and refused_count >= 1000
}

test "a wandering list is refused for the model's reason, from either end" {
  var flaws = List<Flaw>()
  for seed in 0..2000 {
    network = model.small_network(seed)
    var rng = random.new(seed), edges = List<Size>(), to: Text = "0"
    for _ in 0..rng.below(6) {
      nearby = List<Size>
        .filled_by(network.edges.size, number => number)
        .filter(number => network.edges[number].from == to or network.edges[number].to == to)
      number = rng.choice(nearby) else break
      edges.push(number)
      edge = network.edges[number]
      to = if edge.from == to { edge.to } else { edge.from }
    }

    if rng.chance(0.2) { rng.shuffle(edit edges) }
    routes = model.all_routes(network, "0", to)
    if routes.has(edges) or routes.has(edges.reversed()) { continue }
    flaw = model.flaw(network, "0", to, edges)
    flaws.push(flaw)
    for listed in [edges, edges.reversed()] {
      expect check_route(network, "0", to, listed) fails :broken_route(flaw)
    }
  }

  expect Flaw.all.all(flaw => flaws.count(other => other == flaw) >= 50)
}
