// Finds routes that touch the least total risk when many edges can fail from one cause, and pairs
// of routes with no cause in common.

pub module

import ./networks
import ./routes

pub type Network = networks.Network
pub type Edge = networks.Edge
pub type Problem = networks.Problem
pub type Route = routes.Route
