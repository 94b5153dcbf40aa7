// These networks have too many routes to list, and need deep searches. They have few groups, so the
// model can try every set of groups instead.

import random
import riskpaths { Network }
import ../bench/samples

const group_count = 11

fn network_for(seed: Int) -> Network {
  if seed % 4 == 0 {
    samples.scattered_grid(7, group_count, seed)
  } else {
    samples.mesh(30, 8, group_count, seed)
  }
}

// The same network with light weights, so that many pairs tie, and with some edges one-way. Each
// edge has a twin, so the best pair shares no edge, and the sets of groups decide all of its rank.
fn with_twins(plain: Network, seed: Int) -> Network {
  var rng = random.stream(seed, 2), network = Network()
  weight_limit = 1 + rng.below(3)
  for group, _ in plain.weights { network.add_group(group, rng.below(weight_limit)) }
  for edge in plain.edges {
    (from, to) = if rng.chance(0.3) { (edge.to, edge.from) } else { (edge.from, edge.to) }
    is_one_way = rng.chance(0.25)
    for _ in 0..2 {
      twin = network.add_edge(from, to, is_one_way: is_one_way)
      for group in edge.groups { network.tag_edge(twin, group) }
    }
  }

  network
}

// A set of groups is a mask, with a bit for each. The samples name their groups by number.
fn weight_of(network: Network, groups: Int) -> Int {
  var total = 0
  for bit in 0..group_count {
    if ((groups >> bit) & 1) == 1 { total += network.weights["{bit}"] }
  }

  total
}

// Returns each set of groups whose edges alone join the endpoints.
fn sufficient_sets(network: Network) -> List<Int> {
  links = network.edges.map(edge => {
    var mask = 0
    for group in edge.groups { mask |= 1 << (group.to_int() else panic("it's a number")) }
    (node_number(network, edge.from), node_number(network, edge.to), mask, edge.is_one_way)
  })

  List.filled_by(1 << group_count, groups => groups).filter(groups => {
    var reached = 1 << node_number(network, "from"), before = 0
    while reached != before {
      before = reached
      for (a, b, mask, is_one_way) in links {
        ends = (1 << a) | (1 << b)
        entrances = if is_one_way { 1 << a } else { ends }
        if (mask & groups) == mask and (reached & entrances) != 0 { reached |= ends }
      }
    }

    ((reached >> node_number(network, "to")) & 1) == 1
  })
}

fn node_number(network: Network, name: Str) -> Int {
  network.nodes.position(name) else panic("it's a node")
}

test "a proven route or pair is as good as the best sets of groups allow" {
  set_time_limit(120s)
  var hard_routes = 0, hard_pairs = 0
  for seed in 0..300 {
    network = network_for(seed)
    sets = sufficient_sets(network)
    weights = List.filled_by(1 << group_count, groups => weight_of(network, groups))
    least_exposure = sets.map(groups => weights[groups]).min()
    least_shared = sets.flat_map(one => sets.map(other => weights[one & other])).min()

    route_answer = riskpaths.least_exposed_route(network, "from", "to", 100_000)
    expect route_answer is :proven(route) and (seed, some(route.exposure)) == (seed, least_exposure)
    pair_answer = riskpaths.least_shared_pair(network, "from", "to", 100_000)
    expect pair_answer is :proven(pair) and (seed, some(pair.shared_risk)) == (seed, least_shared)

    hard_routes += Int(riskpaths.least_exposed_route(network, "from", "to", 10) is :unproven(_))
    hard_pairs += Int(riskpaths.least_shared_pair(network, "from", "to", 10) is :unproven(_))
  }

  expect hard_routes >= 50 and hard_pairs >= 50
}

test "with one-way edges and tied weights, a proven pair shares the fewest groups too" {
  set_time_limit(120s)
  var hard_pairs = 0, independent = 0, decided_by_count = 0
  for seed in 0..150 {
    network = with_twins(network_for(seed), seed)
    sets = sufficient_sets(network)
    ranks = List.filled_by(1 << group_count, groups => {
      (weight_of(network, groups), Int(u64(groups).count_ones()))
    })

    route_answer = riskpaths.least_exposed_route(network, "from", "to", 100_000)
    pair_answer = riskpaths.least_shared_pair(network, "from", "to", 100_000)
    if sets.is_empty() {
      expect route_answer is :impossible and pair_answer is :impossible
      continue
    }

    least_exposure = sets.map(groups => ranks[groups].0).min()
    expect route_answer is :proven(route) and (seed, some(route.exposure)) == (seed, least_exposure)
    :proven(pair) = pair_answer else panic("the budget is ample")
    least = sets.flat_map(one => sets.map(other => ranks[one & other])).min()
    rank = (pair.shared_risk, pair.shared_groups.size + pair.shared_edges.size)
    expect (seed, some(rank)) == (seed, least)

    independent += Int(pair.is_independent())
    if riskpaths.least_shared_pair(network, "from", "to", 10) is :unproven(early) {
      hard_pairs += 1
      decided_by_count += Int(early.shared_risk == rank.0 and early.shared_groups.size > rank.1)
    }
  }

  expect hard_pairs >= 20 and independent >= 20 and decided_by_count >= 5
}
