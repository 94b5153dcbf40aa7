# riskpaths

A Stet package that finds routes that touch the least total risk when many edges can fail from one
cause, and pairs of routes with no cause in common.

Two cables that look independent may run through the same trench. You tag edges with any number of
risk groups, and a route pays each group's weight once, however often it touches it.

## Using it
Add it to your project with `stet add PATH/TO/THIS/FOLDER local/riskpaths`.

```stet
import local/riskpaths { Network }

fn main() {
  var network = Network()
  network.add_group("trench", 5)
  network.add_group("bridge", 7)
  network.add_edge("A", "B", ["trench"])
  network.add_edge("B", "C", ["trench"])
  network.add_edge("A", "C", ["bridge"])

  match riskpaths.least_exposed_route(network, "A", "C", budget: 1000) {
    :proven(route) => Console.print("{route.nodes.join("-")} risks {route.exposure}")
    :unproven(route) => Console.print("the best so far risks {route.exposure}")
    :impossible => Console.print("there's no route")
  }

  match riskpaths.least_shared_pair(network, "A", "C", budget: 1000) {
    :proven(pair) => Console.print("independent: {pair.is_independent()}")
    :unproven(pair) => Console.print("the best so far shares {pair.shared_risk}")
    :impossible => Console.print("there's no backup")
  }
}
```
```text
A-B-C risks 5
independent: true
```
demo/main.stet is a longer example. Build it with `stet build demo/main.stet -o tmp/demo`.

| To build a network | |
|-|-|
| `add_group(name, weight)` | Declares a risk group. A weight is a whole number, 0 or more, and all of them together have to fit in an Int. |
| `add_edge(from, to, groups, is_one_way)` | Adds an edge and its nodes, and returns its number. By default it has no groups and goes both ways. Parallel edges are allowed. |
| `tag_edge(number, group)` | Puts an edge in one more group. |
| `add_node(name)` | Adds a node that has no edges. |

| To ask about it | |
|-|-|
| `least_exposed_route(network, from, to, budget)` | A `Route`, with its `nodes`, `edges`, `groups` and `exposure`. |
| `least_shared_pair(network, from, to, budget)` | A `Pair` of different routes, with `main`, `backup`, `shared_groups`, `shared_edges`, `shared_risk` and `is_independent()`. |
| `single_causes(network, from, to)` | Each `:group(name)` and `:edge(number)` whose failure alone leaves no route. It's none if there's no route to begin with. |

An unknown node, group or edge, a group that's declared twice, or a bad weight fails with a `Problem`.

A pair has the least shared weight, and then the fewest shared edges and groups. So if a proven pair
isn't independent, no pair is. The main route is the less exposed of the two. The search tries to
keep both exposures low, but only what they share is minimized. So even for a proven pair, another
that shares just as little may be less exposed.

## Budgets
Both searches are NP-hard, and use branch and bound. They always find a first answer, even with a
budget of 0, and then explore at most `budget` branches. A branch takes a few passes over the network.

- `:proven(best)`: the search finished, so there's no better answer.
- `:unproven(best)`: the budget ended first. This is the best so far, and its figures are still exact.
- `:impossible`: there's no route, or for a pair there aren't two. That doesn't depend on the budget.

For a time limit, call `least_exposed_route_until` or `least_shared_pair_until` with a function such
as `() => Clock.monotonic() >= deadline` in place of the budget. It's asked between branches, so
it can't cut short the work on the first answer. A search's memory grows with the branches explored.

These times are from bench/main.stet, on one core with a budget of 1,000. Groups that are scattered
at random are much harder than those that cover one area.

| Network | Edges | Route | Pair | Single causes |
|-|-:|-|-|-|
| A grid under 150 round hazards | 19,800 | 100 ms, proven | 50 ms, proven | 3 ms |
| A grid with 60 scattered groups | 1,740 | 65 ms, unproven | 2 ms, proven | under 1 ms |
| A ring with chords and 200 scattered groups | 400 | 25 ms, unproven | under 1 ms, proven | under 1 ms |
| A long chain of triangles | 1,000,000 | 0.5 s, proven | 3 s, proven | 0.4 s |

Two kinds of network are much slower than their size suggests:
- **A pair that has to share one of several long chains of edges.** Proving it takes about as many
  branches as the square of a chain's length, and far more where that happens in several places. With
  chains of 20 edges, one such place takes 459 branches and two take 47,919. To avoid it, enter a run
  of cable with no junctions as one edge that has all of its groups.
- **Thousands of groups that each turn up in far-apart places along a long route.** `single_causes`,
  and each branch of a pair, can then take a pass over the network for each group and edge of the
  route. Two cables that cross the same 20,000 groups in unrelated orders take 2 s for their causes.

## What's proved
These hold for every network, and for any budget:
- A route's groups are exactly those on its edges, and its exposure counts each of them once.
- A pair's shared edges, groups and risk are exactly those of its two routes, and the main route is
  no more exposed than the backup.
- A pair is called independent exactly when its routes share no edge and no group.
- No route is less exposed than a `:proven` one.
- No pair shares less weight than a `:proven` one, or the same weight in fewer edges and groups. So
  if any two routes can't fail together, a proven pair is independent.
- The answer is `:impossible` only if there's no route, or for a pair if there aren't two.
- `single_causes` lists every group and edge whose failure alone disconnects the endpoints, each once,
  and nothing else. It's none exactly when there's no route.
- A query fails only for an unknown node.
- Nodes, weights, edges and tags are stored under exactly the names given, and a refused one changes
  nothing.

The `_until` calls are proved for a function that may answer anything each time it's asked, as a
deadline may (proved.stet). Their answer is `:unproven` exactly when it said to stop, and it isn't
asked again after that. The other three queries can't read a clock or a random number.

The claims are at the top of each call in riskpaths.stet. rules.stet and the end of routes.stet
define their words, and proofs/ has the lemmas.

**Where the proofs stop:** they're about calls that return. It isn't proved that a search ends, that
it never panics, or how long it takes. They take the claims of Stet's own libraries as given.

**Checked on every call:** a route leads from the start to the destination, never goes the wrong way
on an edge, and never comes back to a node, and a backup differs from its main route. A search that
broke one of these would panic.

**Only tested:**
- A budget of n allows n branches, and an ample one gives a proven answer.
- An unproven answer is the best that was found, and a larger budget never gives a worse one.
- Unproven answers, and a pair's own exposures, stay close to the best on a set of sample networks.
- A question gets the same answer every time, and the single causes come in the order they were added.
- The calls return. The tests compare the answers with a list of every route on thousands of small
  networks, and with other plain models on hundreds of larger ones. test/large.stet runs networks of
  up to 200,000 edges, and test/growth.stet holds long and lopsided ones to a time limit.
