// Large networks of several kinds. Each has the nodes "from" and "to".

import random
import riskpaths { Network }

// A square grid with its endpoints near opposite corners. Each edge has a light group of its own.
// Each hazard is a disc, and is a group of the edges that begin inside it.
pub fn hazard_map(side: Size, hazard_count: Size, radius: Size, seed: Int) -> Network {
  var rng = random.new(seed), network = Network()
  var hazards_at = List.filled(side * side, List<Text>())
  for hazard in 0..hazard_count {
    network.add_group("hazard {hazard}", 10 + rng.below(90))
    (x0, y0, reach) = (rng.below(side), rng.below(side), 1 + rng.below(radius))
    for y in max(y0 - reach, 0)..min(y0 + reach + 1, side) {
      for x in max(x0 - reach, 0)..min(x0 + reach + 1, side) {
        is_inside = (x - x0).pow(2) + (y - y0).pow(2) <= reach.pow(2)
        if is_inside { hazards_at[y * side + x].push("hazard {hazard}") }
      }
    }
  }

  names = node_names(side * side, (side / 10) * (side + 1), (side - 1 - side / 10) * (side + 1))
  for (node, next) in grid_links(side) {
    own = "wear {node}-{next}"
    network.add_group(own, 1 + rng.below(3))
    edge = network.add_edge(names[node], names[next], [own])
    for hazard in hazards_at[node] { network.tag_edge(edge, hazard) }
  }

  network
}

// A square grid whose groups pay no heed to where an edge is.
pub fn scattered_grid(side: Size, group_count: Size, seed: Int) -> Network {
  names = node_names(side * side, side + 1, (side - 2) * (side + 1))
  tagged_at_random(names, grid_links(side), group_count, 1, seed)
}

// A ring with as many chords again, which is like a carrier's network with its ducts.
pub fn mesh(node_count: Size, span: Size, group_count: Size, seed: Int) -> Network {
  var rng = random.new(seed), links = List<(Int, Int)>()
  for node in 0..node_count {
    links.push((node, (node + 1) % node_count))
    links.push((node, (node + 2 + rng.below(span)) % node_count))
  }

  tagged_at_random(node_names(node_count, 0, node_count / 2), links, group_count, 2, seed)
}

// Two rails joined by rungs, with no groups. Most routes across it block every backup.
pub fn ladder(length: Size) -> Network {
  var network = Network()
  names = node_names(2 * length, 0, 2 * length - 1)
  for node in 0..2 * length {
    if node % 2 == 0 { network.add_edge(names[node], names[node + 1]) }
    if node + 2 < names.size { network.add_edge(names[node], names[node + 2]) }
  }

  network
}

// Triangles joined by lone edges. Each triangle is in a duct of its own. The ducts and the lone
// edges are single causes, and the triangles' edges aren't.
pub fn necklace(bead_count: Size) -> Network {
  var network = Network()
  names = node_names(3 * bead_count + 1, 0, 3 * bead_count)
  for bead in 0..bead_count {
    duct = "duct {bead}"
    network.add_group(duct, 1)
    for (from, to) in [(0, 1), (1, 2), (0, 2)] {
      network.add_edge(names[3 * bead + from], names[3 * bead + to], [duct])
    }

    network.add_edge(names[3 * bead + 2], names[3 * bead + 3])
  }

  network
}

// Cables that run side by side and seldom meet, so the way round an edge is long. At each span,
// some or all of them are in one duct. A few edges anywhere are in groups such as a vendor's.
pub fn corridor(span_count: Size, seed: Int) -> Network {
  var rng = random.new(seed), network = Network()
  (cable_count, is_one_way) = (2 + rng.below(3), rng.chance(0.5))
  (in_duct, has_wear) = ([0.5, 0.9, 1.0][rng.below(3)], rng.chance(0.5))
  for span in 0..span_count {
    network.add_group("duct {span}", 1 + rng.below(9))
    for cable in 0..cable_count {
      (from, to) = (stop_name(cable, span, span_count), stop_name(cable, span + 1, span_count))
      edge = network.add_edge(from, to, is_one_way: is_one_way)
      if rng.chance(in_duct) { network.tag_edge(edge, "duct {span}") }
      if has_wear {
        network.add_group("wear {edge}", 1)
        network.tag_edge(edge, "wear {edge}")
      }
    }
  }

  for vendor in 0..rng.below(4) {
    network.add_group("vendor {vendor}", 50)
    for _ in 0..5 {
      network.tag_edge(rng.below(network.edges.size), "vendor {vendor}")
    }
  }

  for _ in 0..rng.below(3) {
    span = rng.below(span_count)
    network.add_edge(stop_name(0, span, span_count), stop_name(1, span, span_count))
  }

  network
}

// A few hubs in a row, with two trunks between each and the next. It's lopsided: a hub has very
// many customers, and a trunk may be in very many groups.
pub fn hubs(size: Size, seed: Int) -> Network {
  var rng = random.new(seed), network = Network()
  span_count = 2 + rng.below(3)
  names = node_names(span_count + 1, 0, span_count)
  for span in 0..span_count {
    trunks = List.filled_by(2, _ => network.add_edge(names[span], names[span + 1]))
    for i in 0..size / span_count {
      group = "hazard {i} of {span}"
      network.add_group(group, 1 + rng.below(9))
      for trunk in trunks {
        if rng.chance(0.7) { network.tag_edge(trunk, group) }
      }
    }
  }

  // A customer hangs from a hub, or from another customer.
  var sites = copy names
  for customer in 0..size {
    uplink = sites[rng.below(if rng.chance(0.5) { names.size } else { sites.size })]
    network.add_edge(uplink, "customer {customer}", is_one_way: rng.chance(0.5))
    sites.push("customer {customer}")
  }

  network
}

// A square grid with no groups, whose endpoints are opposite corners.
pub fn plain_grid(side: Size) -> Network {
  tagged_at_random(node_names(side * side, 0, side * side - 1), grid_links(side), 0, 0, 0)
}

pub fn with_every_node_marked(take network: Network) -> Network {
  for node in network.nodes.keys() { network.mark_node(node) }
  network
}

// About half of the nodes are marked. A third are in a building of their own, and the endpoints and
// a few others are on one power grid.
pub fn with_sites(take network: Network, seed: Int) -> Network {
  var rng = random.stream(seed, 4)
  network.add_group("power", 20)
  for node in network.nodes.keys() {
    if rng.chance(0.5) { network.mark_node(node) }
    if node is "from" | "to" or rng.below(network.nodes.size) < 5 {
      network.tag_node(node, "power")
    }

    if rng.below(3) == 0 {
      network.add_group("building {node}", 1 + rng.below(9))
      network.tag_node(node, "building {node}")
    }
  }

  network
}

fn stop_name(cable: Int, span: Int, span_count: Size) -> Text {
  if span == 0 { "from" } else if span == span_count { "to" } else { "{cable} at {span}" }
}

fn node_names(count: Size, from: Int, to: Int) -> List<Text> {
  List.filled_by(count, node => if node == from {
    "from"
  } else if node == to {
    "to"
  } else {
    "{node}"
  })
}

// The neighbors in a square grid, whose nodes are numbered row by row.
pub fn grid_links(side: Size) -> List<(Int, Int)> {
  var links = List<(Int, Int)>()
  for node in 0..side * side {
    if node % side + 1 < side { links.push((node, node + 1)) }
    if node + side < side * side { links.push((node, node + side)) }
  }

  links
}

fn tagged_at_random(
  names: [Text],
  links: [(Int, Int)],
  group_count: Size,
  tags: Size,
  seed: Int,
) -> Network {
  var rng = random.stream(seed, 1), network = Network()
  for group in 0..group_count { network.add_group("{group}", 1 + rng.below(100)) }
  for (from, to) in links {
    edge = network.add_edge(names[from], names[to])
    for _ in 0..tags { network.tag_edge(edge, "{rng.below(group_count)}") }
  }

  network
}
