// Large networks of cables that share ducts. Each has the nodes "from" and "to".

import random
import riskpaths { Network }
import ./samples

// A network with no edges yet. Its ducts weigh 1, and are declared in the order given.
pub fn with_ducts(ducts: [Int]) -> Network {
  var network = Network()
  for duct in ducts { network.add_group("duct {duct}", 1) }
  network
}

pub fn in_order(count: Size) -> List<Int> { List.filled_by(count, duct => duct) }

pub fn shuffled(count: Size, seed: Int) -> List<Int> {
  var ducts = in_order(count), rng = random.new(seed)
  rng.shuffle(edit ducts)
  ducts
}

// Lays a cable with an edge in each of these ducts, and returns its edges. Its node after i of them
// is called "{name} {i}", unless that's one of its ends.
pub fn lay(
  edit network: Network,
  name: Str,
  from: Str,
  to: Str,
  ducts: [Int],
  is_one_way: Bool = false,
) -> List<Size> {
  List.filled_by(ducts.size, i => {
    near: Text = if i == 0 { from } else { "{name} {i}" }
    far: Text = if i == ducts.size - 1 { to } else { "{name} {i + 1}" }
    network.add_edge(near, far, ["duct {ducts[i]}"], is_one_way)
  })
}

// Two cables that only meet at their ends. Each goes through the ducts in the order given.
pub fn side_by_side(duct_count: Size, one: [Int], other: [Int]) -> Network {
  var network = with_ducts(in_order(duct_count))
  _ = lay(edit network, "a", "from", "to", one)
  _ = lay(edit network, "b", "from", "to", other)
  network
}

// Cable a is the only route. Cable b leaves the start through the same ducts, and stops at the node
// "end of b".
pub fn with_a_dead_end(duct_count: Size) -> Network {
  ducts = in_order(duct_count)
  var network = with_ducts(ducts)
  _ = lay(edit network, "a", "from", "to", ducts)
  _ = lay(edit network, "b", "from", "end of b", ducts)
  network
}

// Adds a square grid with no groups, one of whose corners is the node "town 0".
pub fn add_town(edit network: Network, side: Size) {
  for (node, next) in samples.grid_links(side) { network.add_edge("town {node}", "town {next}") }
}

// A main cable, and up to three others that share all of its ducts, so every route touches them
// all. Each other cable joins it at one end, and from its far end may lead anywhere. There are at
// least two routes.
pub fn side_cables(duct_count: Size, seed: Int) -> Network {
  var rng = random.stream(seed, 5)
  ducts = in_order(duct_count)
  var network = with_ducts(ducts)
  (is_one_way, has_poles, is_doubled) = (rng.chance(0.3), rng.chance(0.5), rng.chance(0.3))
  for strand in 0..if is_doubled { 2 } else { 1 } {
    for span, edge in lay(edit network, "main", "from", "last", ducts, is_one_way) {
      if not has_poles { continue }
      if strand == 0 { network.add_group("pole {span}", 1) }
      network.tag_edge(edge, "pole {span}")
    }
  }

  for _ in 0..2 { network.add_edge("last", "to") }
  add_town(edit network, duct_count.isqrt())
  places = ["nowhere", "town 0", "town 1", "from", "main {duct_count / 2}", "last"]
  first_place = rng.below(places.size)
  for side in 0..1 + rng.below(3) {
    (name, far_end) = ("side {side}", "end of side {side}")
    place = places[if rng.chance(0.5) { first_place } else { rng.below(places.size) }]
    if side % 2 == 0 {
      _ = lay(edit network, name, "from", far_end, ducts, is_one_way)
      network.add_edge(far_end, place, is_one_way: rng.chance(0.3))
    } else {
      _ = lay(edit network, name, far_end, "last", ducts, is_one_way)
      network.add_edge(place, far_end, is_one_way: rng.chance(0.3))
    }
  }

  network
}

// A trunk of a few edges that are each in very many ducts, beside one or two cables that have an
// edge in each duct. The seed chooses the shape, and `declared` only orders the groups.
pub fn trunk_beside_cables(declared: [Int], seed: Int) -> Network {
  var rng = random.stream(seed, 6), network = with_ducts(declared)
  ducts = in_order(declared.size)
  (is_one_way, has_crossings, has_drops) = (rng.chance(0.5), rng.chance(0.6), rng.chance(0.3))
  trunk_length = 1 + rng.below(3)
  stops: List<Text> = ["from"] + List.filled_by(trunk_length - 1, i => "trunk {i}") + ["to"]
  for _ in 0..1 + rng.below(2) {
    for span in 0..trunk_length {
      edge = network.add_edge(stops[span], stops[span + 1])
      for duct in ducts[ducts.size * span / trunk_length..ducts.size * (span + 1) / trunk_length] {
        network.tag_edge(edge, "duct {duct}")
      }
    }
  }

  _ = lay(edit network, "a", "from", "to", ducts, is_one_way)
  if has_crossings { _ = lay(edit network, "b", "from", "to", ducts, is_one_way) }
  for i in 1..ducts.size {
    if has_drops { network.add_edge("a {i}", "drop {i}", ["duct {i}"]) }
    if has_crossings {
      (near, far) = if rng.chance(0.5) { ("a", "b") } else { ("b", "a") }
      network.add_edge("{near} {i}", "{far} {i}", is_one_way: is_one_way)
    }
  }

  network
}
