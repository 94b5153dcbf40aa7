// Why a pair is called independent but for its ends exactly when it is, and why a proven pair is if
// any is. Nothing here is built.

import ../networks { Network }
import ../riskpaths { Cause }
import ../routes { Pair }
import ../rules { Way, is_at_an_end, is_broken_by, is_safe_but_for_ends, is_way, touches, way_of }

spec fn both_touch(network: Network, one: Way, other: Way, group: Text) -> Bool {
  touches(network, one, group) and touches(network, other, group)
}

spec fn shares_only_end_groups(network: Network, one: Way, other: Way, from: Str, to: Str) -> Bool {
  every group in network.weights.entry_list() {
    both_touch(network, one, other, group.key) == is_at_an_end(network, group.key, from, to)
  }
}

// Any two ways share the ends' groups. If they share no more groups than that, they share no
// others.
proof fn shares_the_end_groups(network: Network, one: Way, other: Way, from: Str, to: Str) {
  require is_way(network, one, from, to) and is_way(network, other, from, to)

  entries = network.weights.entry_list()
  shared = entries.filter(group => both_touch(network, one, other, group.key))
  at_ends = entries.filter(group => is_at_an_end(network, group.key, from, to))
  claim at_ends.sum(group => group.value) <= shared.sum(group => group.value)
    and at_ends.size <= shared.size
  claim (at_ends.size == shared.size) == shares_only_end_groups(network, one, other, from, to)
  claim if at_ends.size == shared.size { identical(at_ends, shared) }

  prove every group in entries {
    if is_at_an_end(network, group.key, from, to) { both_touch(network, one, other, group.key) }
  }
}

proof fn goes_by_kinds(network: Network, one: Way, other: Way, from: Str, to: Str) {
  require is_way(network, one, from, to) and is_way(network, other, from, to)
  claim is_safe_but_for_ends(network, one, other, from, to)
    == (shares_only_end_groups(network, one, other, from, to)
      and (every edge in one.edges { not other.edges.has(edge) })
      and every node in one.nodes {
        not (rules.can_fail_between(network, node, from, to) and other.nodes.has(node))
      })

  prove one.nodes.has(from) and one.nodes.has(to) and other.nodes.has(from) and other.nodes.has(to)
  prove every group in network.weights.entry_list() {
    (is_broken_by(network, one, :group(group.key))
        and is_broken_by(network, other, :group(group.key)))
      == both_touch(network, one, other, group.key)
  }

  prove every edge in one.edges { is_broken_by(network, one, :edge(edge)) }
  prove every node in one.nodes {
    is_broken_by(network, one, :node(node)) == network.marked_nodes.has(node)
  }

  prove every name: Text {
    if touches(network, one, name) { network.weights.entry_list().any(group => group.key == name) }
  } by {
    prove network.weights.has(name)
  }
}

pub proof fn tells_the_truth(network: Network, pair: Pair, from: Str, to: Str) {
  require rules.is_true_pair_in_any_order(network, pair, from, to)
  claim rules.is_true_about_ends(network, pair, from, to)

  (main, backup) = (way_of(pair.main), way_of(pair.backup))
  shares_the_end_groups(network, main, backup, from, to)
  goes_by_kinds(network, main, backup, from, to)
  prove (pair.shared_groups == pair.end_groups)
    == shares_only_end_groups(network, main, backup, from, to)
}

proof fn goes_by_count(network: Network, pair: Pair, from: Str, to: Str) {
  require rules.is_true_pair_in_any_order(network, pair, from, to)
  claim if pair.shared_groups.size == pair.end_groups.size { pair.shared_groups == pair.end_groups }

  shares_the_end_groups(network, way_of(pair.main), way_of(pair.backup), from, to)
}

pub proof fn is_independent_but_for_ends_if_any_is(
  network: Network,
  pair: Pair,
  from: Str,
  to: Str,
) {
  require rules.is_true_pair(network, pair, from, to)
    and rules.is_least_shared(network, pair, from, to)
  claim if rules.has_safe_pair_but_for_ends(network, from, to) {
    pair.is_independent_but_for_ends()
  }

  at_ends = network.weights.entry_list().filter(group => is_at_an_end(network, group.key, from, to))
  shares_the_end_groups(network, way_of(pair.main), way_of(pair.backup), from, to)
  prove pair.shared_risk >= at_ends.sum(group => group.value)
    and pair.shared_groups.size >= at_ends.size
  prove every one: Way {
    every other: Way {
      if is_way(network, one, from, to)
          and is_way(network, other, from, to)
          and is_safe_but_for_ends(network, one, other, from, to) {
        pair.is_independent_but_for_ends()
      }
    }
  } by {
    // Those two rank as low as any pair can, and the proven pair ranks no higher.
    goes_by_kinds(network, one, other, from, to)
    filter_none(
      network.marked_nodes.keys(),
      node => node != from and node != to and one.nodes.has(node) and other.nodes.has(node),
    )
    prove range_list(0, network.edges.size)
        .count(number => one.edges.has(number) and other.edges.has(number))
      == 0
    prove rules.rank_of(network, one, other, from, to)
      == (at_ends.sum(group => group.value), at_ends.size)
    prove pair.shared_groups.size == at_ends.size
    prove pair.shared_edges.is_empty() and pair.shared_nodes.is_empty()
    goes_by_count(network, pair, from, to)
  }
}
