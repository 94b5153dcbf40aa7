// Finds routes that touch the least total risk when many edges can fail from one cause, and pairs
// of routes with no cause in common.

pub module

import ./layouts { Layout }
import ./networks
import ./reach
import ./routes

pub type Network = networks.Network
pub type Edge = networks.Edge
pub type Problem = networks.Problem
pub type Route = routes.Route

pub type Cause = group(Text) | edge(Size)

// Lists each group and each edge whose failure alone would leave no route. The groups come first,
// and both are in the order that they were added. Returns none if there's no route to begin with.
pub fn single_causes(network: Network, from: Str, to: Str) -> List<Cause>? fails Problem {
  claim succeeds == (network.nodes.has(from) and network.nodes.has(to))

  layout = Layout(network, from, to)

  // Such a cause is on every route, so any one route has them all.
  path = try reach.shortest_path(layout, [])
  cuts = reach.unavoidable(layout, [], layout.causes_on(path))
  cuts.sorted().map(cause => if cause < layout.group_count {
    Cause.group(network.weights.key_at(cause))
  } else {
    Cause.edge(cause - layout.group_count)
  })
}
