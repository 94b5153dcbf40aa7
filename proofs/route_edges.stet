// Why a route's edges are enough to tell it from every other. Nothing here is built.

import ../networks { Network }
import ../routes { Route }
import ../rules { Way, is_way }

// Without one of the route's edges, the way would never get past it.
pub proof fn takes_no_more(network: Network, from: Str, to: Str, route: Way, way: Way, at: Int) {
  require rules.is_route(network, route, from, to) and is_way(network, way, from, to)
  require (every edge in way.edges { route.edges.has(edge) }) and 0 <= at < route.edges.size
  claim way.edges.has(route.edges[at])

  if not way.edges.has(route.edges[at]) {
    stays_behind(network, from, to, route, way, at, way.edges.size)
  }
}

proof fn stays_behind(
  network: Network,
  from: Str,
  to: Str,
  route: Way,
  way: Way,
  at: Int,
  count: Int,
) {
  require rules.is_route(network, route, from, to) and is_way(network, way, from, to)
  require (every edge in way.edges { route.edges.has(edge) }) and 0 <= at < route.edges.size
  require not way.edges.has(route.edges[at]) and 0 <= count <= way.edges.size
  decreases count
  claim any i in 0..at + 1 { route.nodes[i] == way.nodes[count] }

  if count > 0 {
    stays_behind(network, from, to, route, way, at, count - 1)
    if route.edges.find(way.edges[count - 1]) is some(i) {
      prove (route.nodes[i] == way.nodes[count - 1] and route.nodes[i + 1] == way.nodes[count])
        or (route.nodes[i + 1] == way.nodes[count - 1] and route.nodes[i] == way.nodes[count])
      prove i < at
    }
  }
}

// A route that has all the edges of another takes them in the same order.
pub proof fn begins_alike(network: Network, from: Str, to: Str, one: Way, other: Way, count: Int) {
  require rules.is_route(network, one, from, to) and rules.is_route(network, other, from, to)
  require (every edge in one.edges { other.edges.has(edge) }) and 0 <= count <= one.edges.size
  decreases count
  claim count <= other.edges.size
  claim every i in 0..count { other.edges[i] == one.edges[i] }
  claim every i in 0..count + 1 { other.nodes[i] == one.nodes[i] }

  if count > 0 {
    at = count - 1
    begins_alike(network, from, to, one, other, at)
    if other.edges.find(one.edges[at]) is some(found) {
      prove (other.nodes[found] == one.nodes[at] and other.nodes[found + 1] == one.nodes[count])
        or (other.nodes[found + 1] == one.nodes[at] and other.nodes[found] == one.nodes[count])
    }
  }
}

pub proof fn shows_two_routes(network: Network, from: Str, to: Str, one: Route, other: Route) {
  require rules.is_true_route(network, one, from, to)
    and rules.is_true_route(network, other, from, to)
  require one.edges != other.edges
  claim rules.has_two_routes(network, from, to)
}
