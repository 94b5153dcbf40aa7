// These networks have one-way edges, and long routes that often have to share an edge. Their routes
// can still be listed as masks, so the model checks all of a pair's rank.

import riskpaths { Network }
import ./model

const group_count = 12

fn number(name: Str) -> Int { name.to_int() else panic("it's a number") }

// A route's edges and groups, with a bit for each.
data Masks { edges: Int, groups: Int }
data Link { from: Int, to: Int, masks: Masks }

fn links_of(network: Network) -> List<Link> {
  var links = List<Link>()
  for at, edge in network.edges {
    var masks = Masks { edges: 1 << at, groups: 0 }
    for group in edge.groups { masks.groups |= 1 << number(group) }
    links.push(Link { from: number(edge.from), to: number(edge.to), masks })
    if not edge.is_one_way {
      links.push(Link { from: number(edge.to), to: number(edge.from), masks })
    }
  }

  links
}

fn add_routes(
  edit routes: List<Masks>,
  links: [Link],
  node: Int,
  goal: Int,
  seen: Int,
  so_far: Masks,
) {
  if node == goal {
    routes.push(so_far)
    return
  }

  for link in links {
    if link.from != node or ((seen >> link.to) & 1) == 1 { continue }
    longer = Masks {
      edges: so_far.edges | link.masks.edges,
      groups: so_far.groups | link.masks.groups,
    }

    add_routes(edit routes, links, link.to, goal, seen | (1 << link.to), longer)
  }
}

fn bit_count(mask: Int) -> Int { u64(mask).count_ones() }

test "a proven pair has the least shared weight, and then the fewest shared edges and groups" {
  set_time_limit(120s)
  var independent = 0, sharing_edges = 0, decided_by_count = 0
  for seed in 0..300 {
    goal = 11 + seed % 6
    network = model.strip(seed, goal + 1, group_count)
    var routes = List<Masks>()
    add_routes(edit routes, links_of(network), 0, goal, 1, Masks { edges: 0, groups: 0 })
    weights = List.filled_by(1 << group_count, groups => {
      network.weights.map((name, weight) => weight * ((groups >> number(name)) & 1)).sum()
    })

    var least: (Int, Int)? = none
    for i, one in routes {
      for other in routes[..i] {
        groups = one.groups & other.groups
        if least is some((weight, _)) and weight < weights[groups] { continue }
        rank = (weights[groups], bit_count(groups) + bit_count(one.edges & other.edges))
        least = min(least else rank, rank)
      }
    }

    route_answer = riskpaths.least_exposed_route(network, "0", "{goal}", 100_000)
    exposure = if route_answer is :proven(route) { some(route.exposure) } else { none }
    expect (seed, exposure) == (seed, routes.map(each => weights[each.groups]).min())

    answer = riskpaths.least_shared_pair(network, "0", "{goal}", 100_000)
    expect (seed, answer is :impossible) == (seed, routes.size < 2)
    if answer is :impossible { continue }
    :proven(pair) = answer else panic("the budget is ample")
    rank = (pair.shared_risk, pair.shared_groups.size + pair.shared_edges.size)
    expect (seed, some(rank)) == (seed, least)
    expect pair.main.edges != pair.backup.edges

    independent += Int(pair.is_independent())
    sharing_edges += Int(not pair.shared_edges.is_empty())
    if riskpaths.least_shared_pair(network, "0", "{goal}", 0) is :unproven(first) {
      first_count = first.shared_groups.size + first.shared_edges.size
      decided_by_count += Int(first.shared_risk == rank.0 and first_count > rank.1)
    }
  }

  // The networks have to be varied enough to try each part of the rank.
  expect independent >= 100 and sharing_edges >= 50 and decided_by_count >= 40
}
