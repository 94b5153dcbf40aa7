// Nothing is promised about an unproven answer, or about a pair's own exposures, but users act on
// them. These tests keep them from getting worse unnoticed. The limits are a little above today's.

import riskpaths { Network, Pair }
import ../bench/samples

fn networks() -> List<Network> {
  List.filled_by(90, seed => match seed % 3 {
    0 => samples.scattered_grid(9, 20, seed)
    1 => samples.mesh(40, 8, 20, seed)
    else => samples.hazard_map(12, 30, 4, seed)
  })
}

fn exposure_after(network: Network, budget: Size) -> Int {
  answer = riskpaths.least_exposed_route(network, "from", "to", budget)
  :proven(route) | :unproven(route) = answer else panic("it's connected")
  expect budget < 100_000 or answer is :proven(_)
  route.exposure
}

fn pair_after(network: Network, budget: Size) -> Pair {
  answer = riskpaths.least_shared_pair(network, "from", "to", budget)
  :proven(pair) | :unproven(pair) = answer else panic("it has several routes")
  expect budget < 100_000 or answer is :proven(_)
  pair
}

test "a route that's found on a small budget is close to the best" {
  set_time_limit(120s)
  least = networks().sum(network => exposure_after(network, 100_000))
  expect networks().sum(network => exposure_after(network, 0)) <= least * 1060 / 1000
  expect networks().sum(network => exposure_after(network, 20)) <= least * 1015 / 1000
}

test "a pair's routes are close to the least exposed one" {
  set_time_limit(120s)
  least = networks().sum(network => exposure_after(network, 100_000))
  pairs = networks().map(network => pair_after(network, 100_000))
  expect pairs.sum(pair => pair.main.exposure) <= least * 118 / 100
  expect pairs.sum(pair => pair.backup.exposure) <= least * 158 / 100
}

test "a pair that's found with no budget is close to the best" {
  set_time_limit(120s)
  least = networks().sum(network => pair_after(network, 100_000).shared_risk)
  expect networks().sum(network => pair_after(network, 0).shared_risk) <= least * 117 / 100
}

test "an end's groups take no more budget for being on edges too" {
  end = each("from", "to")
  for plain in networks()[..30] {
    end_groups = plain.weights.keys()[..5].list()
    var everywhere = copy plain, only_at_end = Network()
    for group, weight in plain.weights { only_at_end.add_group(group, weight) }
    for edge in plain.edges {
      number = only_at_end.add_edge(edge.from, edge.to)
      for group in edge.groups {
        if not end_groups.has(group) { only_at_end.tag_edge(number, group) }
      }
    }

    for group in end_groups {
      everywhere.tag_node(end, group)
      only_at_end.tag_node(end, group)
    }

    expect exposure_after(everywhere, 0) == exposure_after(only_at_end, 0)
    expect pair_after(everywhere, 0).shared_risk == pair_after(only_at_end, 0).shared_risk
  }
}
