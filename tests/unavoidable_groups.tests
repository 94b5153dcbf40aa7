// In these networks each group is either on one edge alone, or can't be avoided. So the least
// exposure is the weight of the unavoidable groups, and that of a plain shortest path.

import random
import riskpaths { Network }

const last_node = 150

// `own_weight` is that of its own group. It may be one-way, and then leads from near to far.
data Span { near: Size, far: Size, is_one_way: Bool, own_weight: Int }

fn draw_spans(edit rng: random.Rng) -> List<Span> {
  (one_way_chance, longest) = ([0.0, 0.3, 1.0][rng.below(3)], 1 + rng.below(4))
  var spans = List<Span>()
  for near in 0..last_node {
    for twin in 0..1 + rng.below(3) {
      far = min(near + 1 + if twin == 0 { 0 } else { rng.below(longest) }, last_node)
      spans.push(Span {
        near,
        far,
        is_one_way: rng.chance(one_way_chance),
        own_weight: rng.below(9),
      })
    }
  }

  spans
}

fn shortest_length(spans: [Span]) -> Int? {
  var lengths = List<Int?>.filled(last_node + 1, none), before = List<Int?>()
  lengths[0] = 0
  while lengths != before {
    before = lengths
    for span in spans {
      for (from, to) in [(span.near, span.far), (span.far, span.near)] {
        length = lengths[from] else continue
        if span.is_one_way and from == span.far { continue }
        if lengths[to] is some(known) and known <= length + span.own_weight { continue }
        lengths[to] = length + span.own_weight
      }
    }
  }

  lengths[last_node]
}

// Every route gets past each node, by an edge that's in its duct or through the node itself. The
// duct may be on a drop, and on an edge anywhere else, too.
fn add_duct(edit network: Network, spans: [Span], node: Size, weight: Int, edit rng: random.Rng) {
  duct = "duct {node}"
  network.add_group(duct, weight)
  is_at_the_node = rng.chance(0.2)
  if is_at_the_node { network.tag_node("{node}", duct) }
  for edge, span in spans {
    if span.near + Int(is_at_the_node) <= node < span.far { network.tag_edge(edge, duct) }
  }

  if rng.chance(0.5) { network.add_edge("{node}", "drop {node}", [duct]) }
  if rng.chance(0.3) { network.tag_edge(rng.below(spans.size), duct) }
}

test "an ordinary budget proves a route, if unavoidable groups are all that makes it hard" {
  set_time_limit(120s)
  for seed in 0..30 {
    var rng = random.new(seed), network = Network()
    spans = draw_spans(edit rng)
    for edge, span in spans {
      network.add_group("own {edge}", span.own_weight)
      network.add_edge("{span.near}", "{span.far}", ["own {edge}"], span.is_one_way)
    }

    weights = List.filled_by(last_node, _ => rng.below(9))
    for node, weight in weights { add_duct(edit network, spans, node, weight, edit rng) }
    least = weights.sum() + (shortest_length(spans) else panic("each node leads to the next"))
    answer = riskpaths.least_exposed_route(network, "0", "{last_node}", 1000)
    proven = if answer is :proven(route) { some(route.exposure) } else { none }
    expect (seed, proven) == (seed, some(least))
  }
}
