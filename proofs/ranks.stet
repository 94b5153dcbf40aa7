// Why a pair's own figures are its rank, and why a proven pair is independent if any is. Nothing
// here is built.

import ../networks { Network }
import ../routes { Pair }
import ../rules { Way, is_way, touches, way_of }
import ../walks

pub spec fn is_shared(
  network: Network,
  one: Way,
  other: Way,
  from: Str,
  to: Str,
  node: Text,
) -> Bool {
  rules.can_fail_between(network, node, from, to) and one.nodes.has(node) and other.nodes.has(node)
}

// However the shared nodes are listed, there are as many as a rank counts.
pub proof fn counts_shared_nodes(
  network: Network,
  one: Way,
  other: Way,
  from: Str,
  to: Str,
  shared: [Text],
) {
  require shared.all_distinct(node => node)
  require every node: Text {
    shared.has(node) == is_shared(network, one, other, from, to, node)
  }

  counted = network.marked_nodes.keys()
    .filter(node => node != from and node != to and one.nodes.has(node) and other.nodes.has(node))
  claim shared.size == counted.size

  pigeonhole(shared, node => node, counted)
  pigeonhole(counted, node => node, shared)
}

// A route takes no edge or node twice, so a pair's own figures are its rank.
pub proof fn has_its_rank(network: Network, pair: Pair, from: Str, to: Str) {
  require rules.is_true_pair(network, pair, from, to)
  claim (
    pair.shared_risk,
    pair.shared_groups.size + pair.shared_edges.size + pair.shared_nodes.size,
  ) == rules.rank_of(network, way_of(pair.main), way_of(pair.backup), from, to)

  prove pair.main.edges.all_distinct(number => number)
  prove pair.shared_edges.all_distinct(number => number)

  prove pair.main.nodes.all_distinct(node => node)

  counts_shared_nodes(network, way_of(pair.main), way_of(pair.backup), from, to, pair.shared_nodes)

  numbers = range_list(0, network.edges.size)
  ones = numbers.map(_ => 1)
  walks.sums_members(pair.shared_edges, ones)
  prove pair.shared_edges.sum(number => ones.get(number) else 0) == pair.shared_edges.size
  prove pair.shared_edges.size
    == numbers.count(number => pair.main.edges.has(number) and pair.backup.edges.has(number))
}

proof fn shares_nothing(network: Network, one: Way, other: Way, from: Str, to: Str) {
  require not rules.can_fail_together(network, one, other, from, to)
  claim rules.rank_of(network, one, other, from, to) == (0, 0)

  filter_none(
    network.weights.entry_list(),
    group => touches(network, one, group.key) and touches(network, other, group.key),
  )
  filter_none(
    network.marked_nodes.keys(),
    node => node != from and node != to and one.nodes.has(node) and other.nodes.has(node),
  )
}

pub proof fn is_independent_if_any_is(network: Network, pair: Pair, from: Str, to: Str) {
  require rules.is_least_shared(network, pair, from, to)
    and rules.is_true_pair(network, pair, from, to)
  claim if rules.has_safe_pair(network, from, to) { pair.is_independent() }

  prove pair.shared_risk >= 0
  prove every one: Way {
    every other: Way {
      if is_way(network, one, from, to)
          and is_way(network, other, from, to)
          and not rules.can_fail_together(network, one, other, from, to) {
        pair.is_independent()
      }
    }
  } by {
    shares_nothing(network, one, other, from, to)
  }
}
