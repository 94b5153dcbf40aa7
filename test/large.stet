// Runs each query on large networks whose answers are known. Anything that's quadratic in the
// length of a route would take far too long here.

import riskpaths
import ../bench/samples
import ./timing { confirm }

fn main() {
  check_necklace(50_000)
  check_ladder(50_000)
  check_marked_necklace(50_000)
  check_marked_grid(100)
  check_hazard_map(200)
  check_many_tags(300_000)
}

fn check_necklace(bead_count: Size) {
  network = samples.necklace(bead_count)
  route_answer = riskpaths.least_exposed_route(network, "from", "to", 0)
  confirm(route_answer is :proven(route) and route.exposure == bead_count, "the necklace's route")
  pair_answer = riskpaths.least_shared_pair(network, "from", "to", 0)
  :proven(pair) = pair_answer else panic("the necklace's pair isn't proven")
  confirm(pair.shared_risk == bead_count, "the necklace's shared risk")
  confirm(pair.shared_edges.size == bead_count, "the necklace's shared edges")
  causes = riskpaths.single_causes(network, "from", "to")
  confirm(causes?.size == 2 * bead_count, "the necklace's causes")
}

fn check_ladder(length: Size) {
  network = samples.ladder(length)
  answer = riskpaths.least_shared_pair(network, "from", "to", 0)
  confirm(answer is :proven(pair) and pair.is_independent(), "the ladder's pair")
  confirm(riskpaths.single_causes(network, "from", "to")?.size == 0, "the ladder's causes")
}

// Every route goes through two of each triangle's nodes, and the first of those is the start.
fn check_marked_necklace(bead_count: Size) {
  network = samples.with_every_node_marked(samples.necklace(bead_count))
  answer = riskpaths.least_shared_pair(network, "from", "to", 0)
  confirm(
    answer is :proven(pair) and pair.shared_nodes.size == 2 * bead_count - 1,
    "the marked necklace's pair",
  )
  causes = riskpaths.single_causes(network, "from", "to")
  confirm(causes?.size == 4 * bead_count - 1, "the marked necklace's causes")
}

fn check_marked_grid(side: Size) {
  network = samples.with_every_node_marked(samples.plain_grid(side))
  answer = riskpaths.least_shared_pair(network, "from", "to", 1000)
  :proven(pair) = answer else panic("the marked grid's pair isn't proven")
  confirm(pair.is_independent(), "the marked grid's independence")
  meetings = pair.main.nodes.filter(node => pair.backup.nodes.has(node))
  confirm(meetings == ["from", "to"], "where the marked grid's routes meet")
  confirm(riskpaths.single_causes(network, "from", "to") == [], "the marked grid's causes")
}

// This one is too hard to prove in a few branches.
fn check_hazard_map(side: Size) {
  network = samples.hazard_map(side, 4000, 6, 1)
  :unproven(first) = riskpaths.least_exposed_route(network, "from", "to", 0) else panic("no budget")
  later = riskpaths.least_exposed_route(network, "from", "to", 50)
  confirm(later is :unproven(route) and route.exposure <= first.exposure, "the map's route")
}

fn check_many_tags(group_count: Size) {
  var network = riskpaths.Network()
  edge = network.add_edge("from", "to")
  for group in 0..group_count {
    network.add_group("{group}", 2)
    network.tag_edge(edge, "{group}")
  }

  answer = riskpaths.least_exposed_route(network, "from", "to", 0)
  confirm(answer is :proven(route) and route.exposure == 2 * group_count, "one edge's many tags")
}
