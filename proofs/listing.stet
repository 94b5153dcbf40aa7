// Why a list of edges stands for only one route, whichever end it's from. Nothing here is built.

import ../networks { Network }
import ../routes { Pair, Route }
import ../rules { Way, is_true_pair_in_any_order, is_true_route, joins_up }

pub proof fn is_the_same_route(network: Network, one: Route, other: Route, from: Str, to: Str) {
  require is_true_route(network, one, from, to) and is_true_route(network, other, from, to)
  require one.edges == other.edges or one.edges == other.edges.reversed()
  claim one == other

  // Only a route's first edge is at its start. So if its edges turned round are a route too, it has
  // one edge at most.
  prove one.edges == other.edges
}

pub proof fn is_the_same_pair(network: Network, one: Pair, other: Pair, from: Str, to: Str) {
  require is_true_pair_in_any_order(network, one, from, to)
    and is_true_pair_in_any_order(network, other, from, to)
  require one.main.edges == other.main.edges or one.main.edges == other.main.edges.reversed()
  require one.backup.edges == other.backup.edges
    or one.backup.edges == other.backup.edges.reversed()
  claim one == other

  is_the_same_route(network, one.main, other.main, from, to)
  is_the_same_route(network, one.backup, other.backup, from, to)
}

// If a list joins up from both ends, it comes back to its start, unless it has one edge at most.
pub proof fn reads_alike_from_both_ends(network: Network, from: Str, to: Str) {
  claim every one: Way {
    every other: Way {
      if joins_up(network, one, from, to)
          and joins_up(network, other, from, to)
          and other.edges == one.edges.reversed() {
        one == other
          or not (one.nodes.all_distinct(node => node) or other.nodes.all_distinct(node => node))
      }
    }
  }
}
