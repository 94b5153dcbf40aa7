// What each search promises of its answer, for any budget or deadline. The call with a budget, its
// `_until` twin and proved.stet all claim these. rules.stet defines the words. Nothing here is
// built.

import ./networks { Network }
import ./riskpaths { Answer }
import ./routes { Pair, Route }
import ./rules

pub spec fn holds_for_route(network: Network, answer: Answer<Route>, from: Str, to: Str) -> Bool {
  ((answer is :impossible) == not rules.is_connected(network, from, to))
    and (if answer is :proven(route) | :unproven(route) {
      rules.is_true_route(network, route, from, to)
    })
    and if answer is :proven(route) { rules.is_least_exposed(network, route, from, to) }
}

pub spec fn holds_for_pair(network: Network, answer: Answer<Pair>, from: Str, to: Str) -> Bool {
  ((answer is :impossible) == not rules.has_two_routes(network, from, to))
    and (if answer is :proven(pair) | :unproven(pair) {
      rules.is_true_pair(network, pair, from, to)
        and rules.is_true_about_ends(network, pair, from, to)
    })
    and if answer is :proven(pair) {
      rules.is_least_shared(network, pair, from, to)
        and (if rules.has_safe_pair(network, from, to) { pair.is_independent() })
        and if rules.has_safe_pair_but_for_ends(network, from, to) {
          pair.is_independent_but_for_ends()
        }
    }
}
