# riskpaths

This Stet package finds routes that touch the least total risk when many edges and nodes can fail from
one cause, and pairs of routes with no cause in common.

Two cables that look independent may run through the same trench, or the same building. You describe a
network of nodes and edges, and put them in any number of *risk groups*, such as that trench. Each group
has a weight. A route's *exposure* is the total weight of the groups that it touches, and it pays for
each group once, however often it touches it.

The package can then find the least exposed route, or a main route and a backup that share the least
risk. It can also list the single causes that would disconnect two nodes, and check the routes that you
already have.

## Your first program
You need `stet` on your PATH, and a copy of this package's folder.

1. In an empty folder outside this one, run `stet new . tool empty` to create a program.
2. Run `stet add PATH/TO/THIS/FOLDER local/riskpaths` to add the package to it.
3. Replace all of src/main.stet with the code below.
4. Run `stet build`, and then `tmp/main`. It prints the two lines that are shown under the code.

```stet
import local/riskpaths { Network }

fn main() {
  var network = Network()
  network.add_group("trench", 5)
  network.add_group("bridge", 7)
  network.add_edge("A", "B", ["trench"])
  network.add_edge("B", "C", ["trench"])
  network.add_edge("A", "C", ["bridge"])

  match riskpaths.least_exposed_route(network, "A", "C", budget: 1000) {
    :proven(route) => Console.print("{route.nodes.join("-")} risks {route.exposure}")
    :unproven(route) => Console.print("the best so far risks {route.exposure}")
    :impossible => Console.print("there's no route")
  }

  match riskpaths.least_shared_pair(network, "A", "C", budget: 1000) {
    :proven(pair) => Console.print("independent: {pair.is_independent()}")
    :unproven(pair) => Console.print("the best so far shares {pair.shared_risk}")
    :impossible => Console.print("there's no backup")
  }
}
```
```text
A-B-C risks 5
independent: true
```
The route through B is in the trench twice, but pays its weight of 5 only once, so it beats the bridge.
The two routes have no edge or group in common, so they're an independent pair.

The budget limits how long a search goes on. An answer is `:proven` if there's no better one, and
`:unproven` if the budget ended first.

For a longer example, read demo/main.stet, and run `stet run demo/main.stet` in this package's folder.

## What's proved
Stet's prover checks the statements below. In them, *route* means a path that never comes back to a node
or goes the wrong way on a one-way edge. *Failure* means that of one group, one edge or one marked node,
which is a node that you've said can fail by itself. So two independent routes may still meet at a node
that's unmarked and in no group. The calls and their answers are described further down.

These hold for every network, and for any budget or deadline:
- A route's groups are exactly those on its edges and nodes, and its exposure counts each of them once.
- A pair's shared edges, nodes, groups and risk are exactly those of its two routes, and its
  `end_groups` are those of its ends. A search's main route is no more exposed than its backup.
- A pair is called independent exactly when its routes share no edge, no group, and no marked node
  other than the two ends.
- A pair is called independent but for its ends exactly when any one failure that takes down both
  routes is of an end itself, or of a group that an end is in. Every independent pair is.
- No route is less exposed than a `:proven` one.
- No pair shares less weight than a `:proven` one. None that shares the same weight shares fewer
  groups, edges and nodes, all counted together. So if any pair is independent, or independent but for
  its ends, a proven pair is too.
- The answer is `:impossible` only if there's no route, or for a pair if there aren't two.
- `single_causes` lists every group, edge and marked node whose failure alone disconnects the two
  ends, other than the ends themselves. It lists each once, and nothing else. It's none exactly when
  there's no route.
- A search or `single_causes` is refused exactly when one of its two nodes is unknown.
- `check_route` succeeds exactly when both nodes are known and the list is a route between them, read
  from either end. `check_pair` does when both lists are, and they're different routes. The answer has
  the listed edges, from the start to the destination, and the first list is its main route.
- Checking the edges of a search's route or pair gives the same route or pair.
- If the two nodes and a list's edges are known but it isn't a route, it's refused with the first `Flaw`
  that applies. A pair's refusal names the main list if that's so of it, and the backup if that's so of
  the backup and the main list is a route.
- Turning a list round doesn't change a check's route or pair, or whether it's refused. Nor does it
  change `check_route`'s `RouteProblem`.
- Nodes, weights, edges, tags and marks are stored under exactly the names given, and a refused one
  changes nothing.
- An `_until` search's answer is `:unproven` exactly when your function told it to stop, and the
  function isn't called again after that. The other queries can't read a clock or a random number.

The claims are at the top of each call in riskpaths.stet and networks.stet, and promises.stet spells out
those of the two searches. The claims about your own stopping function, and those that compare two
calls, are in proved.stet. rules.stet defines their words, and proofs/ has the lemmas. To check them,
run `stet prove --thorough` in this folder.

**The proofs are about calls that return.** It isn't proved that a call ends, that it never panics, or
how long it takes. The proofs take the claims of Stet's own libraries as given.

**Two rules are checked on every call,** and a search that broke one would panic. A search's route leads
from the start to the destination, never goes the wrong way on an edge, and never comes back to a node.
A backup differs from its main route.

## What's only tested
To run the tests, use `stet test --thorough --scripts` in this folder.
- **The calls return.** The tests in tests/ compare their answers with a list of every route on thousands
  of small networks, with and without nodes that fail, and with other plain models on hundreds of larger
  ones.
- **A budget is kept.** A budget of n allows n branches, and an ample one gives a proven answer. A budget
  of 1,000 proves a route that only unavoidable groups make hard.
- **An unproven answer is the best that was found,** and a larger budget never gives a worse one. Such
  answers, and a pair's own exposures, stay close to the best on a set of sample networks.
- **A question gets the same answer every time,** and the single causes come in the order that they were
  added.
- **A refusal names the right fault, in the right words.** The proofs cover a list's `Flaw`, but not
  which `Problem` you get, the reason for a route that's its own backup, or that a pair's reason is the
  same from either end.
- **Large networks are answered promptly.** The scripts in test/ ask about networks with hundreds of
  thousands of edges, including long and lopsided ones, cables that share ducts, and groups that are
  declared in any order. They allow one second for a route's first answer or deadline on the hardest
  cables, two for a check, and from five to twenty for the other questions that they time.
- **The examples work.** test/examples.py follows the steps above for each example on this page, and
  compares what it prints with what's shown. It also checks that the demo prints the same in such a
  program as it does here.

## The calls
| To build a network | |
|-|-|
| `add_group(name, weight)` | Declares a risk group. A weight is a whole number, 0 or more, and all of them together have to fit in an Int. |
| `add_edge(from, to, groups, is_one_way)` | Adds an edge and its nodes, and returns its number. By default it has no groups and goes both ways. Parallel edges are allowed. |
| `tag_edge(number, group)` | Puts an edge in one more group. |
| `add_node(name)` | Adds a node that has no edges. |
| `tag_node(name, group)` | Puts a node in one more group. Read that back with `is_in_group(name, group)`, or from `node_groups`, which has a Set for each node that's in any. |
| `mark_node(name)` | Lets a node fail by itself, as every edge can. The Set `marked_nodes` has them all. |

| To ask about it | |
|-|-|
| `least_exposed_route(network, from, to, budget)` | A `Route`, with its `nodes`, `edges`, `groups` and `exposure`. |
| `least_shared_pair(network, from, to, budget)` | A `Pair` of different routes, with `main`, `backup`, `shared_groups`, `shared_edges`, `shared_nodes`, `shared_risk`, `end_groups`, `is_independent()` and `is_independent_but_for_ends()`. |
| `single_causes(network, from, to)` | Each `:group(name)`, then each `:edge(number)` and then each marked `:node(name)` whose failure alone leaves no route, other than the two ends. Each kind is in the order that they were added. It's none if there's no route to begin with. |
| `check_route(network, from, to, edges)` | The `Route` that has those edge numbers, listed in order from either end. |
| `check_pair(network, from, to, main, backup)` | The `Pair` of two such lists. |

To print a `Cause`, `match` on it, as the example in the next section does. Your program can't
interpolate one whole.

An unknown node, group or edge, a group that's declared twice, or a bad weight fails with a `Problem`.

A search's pair has the least shared weight, and then the fewest shared groups, edges and nodes, all
counted together. So if a proven pair isn't independent, no pair is. The main route is the less exposed
of the two. The search tries to keep both exposures low, but only what they share is minimized. So even
for a proven pair, another that shares just as little may be less exposed.

Weight comes first, so a pair that shares an untagged edge or a marked node beats one that shares a
group of weight 1. To put a price on an edge or a node, give it a group of its own.

## Nodes that fail
A node starts unmarked and in no group, and then it never fails.

```stet
import local/riskpaths { Network }

fn print_single_causes(network: Network, from: Str, to: Str) {
  causes = riskpaths.single_causes(network, from, to) else {
    Console.print("there's no route")
    return
  }

  for cause in causes {
    match cause {
      :group(name) => Console.print("single cause: group {name}")
      :edge(number) => Console.print("single cause: edge {number}")
      :node(name) => Console.print("single cause: node {name}")
    }
  }
}

fn main() {
  var network = Network()
  network.add_group("flood", 5)
  for _ in 0..2 {
    network.add_edge("A", "Hub")
    network.add_edge("Hub", "Z")
  }

  network.mark_node("Hub")
  network.tag_node("A", "flood")
  print_single_causes(network, "A", "Z")

  network.add_edge("A", "Z")
  if riskpaths.least_shared_pair(network, "A", "Z", budget: 1000) is :proven(pair) {
    Console.print("independent: {pair.is_independent()}")
    Console.print("but for its ends: {pair.is_independent_but_for_ends()}")
  }
}
```
```text
single cause: group flood
single cause: node Hub
independent: false
but for its ends: true
```
- **A node in a group** goes down with it. A route touches the groups of all its nodes, including its
  two ends. That doesn't mark the node.
- **A marked node** can fail by itself. A mark has no weight. A pair's `shared_nodes` are the marked
  nodes that both routes pass through, in the main route's order. The two ends of a question are
  never shared nodes or single causes.
- **No route can avoid a group that one of its ends is in.** Those are a pair's `end_groups`. They
  count in its shared groups and risk, and they're single causes. A pair that shares nothing else is
  *independent but for its ends*, and so is every independent pair. If a proven pair isn't, none is.

## Checking the routes that you have
Give the edges of a circuit that's in service, and get the same figures as for a search's. Nothing is
searched for, so there's no budget, and the answer is a plain `Route` or `Pair`.

```stet
import local/riskpaths { Network, RouteProblem }

fn print_protection(network: Network, main: [Int], backup: [Int]) {
  pair = riskpaths.check_pair(network, "A", "Z", main, backup) catch reason {
    Console.print("refused: {reason}")
    if reason is RouteProblem(:broken_main(flaw) | :broken_backup(flaw)) and flaw is :comes_back {
      Console.print("the records may be right, but its edges {flaw}")
    }

    return
  }

  Console.print("main risks {pair.main.exposure}, and backup {pair.backup.exposure}")
  Console.print("shared risk: {pair.shared_risk}, independent: {pair.is_independent()}")
}

fn main() {
  var network = Network()
  network.add_group("trench", 5)
  network.add_group("bridge", 7)
  network.add_edge("A", "B", ["trench"])  // This is edge 0.
  network.add_edge("B", "Z", ["trench"])
  network.add_edge("A", "Z", ["bridge"])

  route = riskpaths.check_route(network, "A", "Z", [1, 0])
  Console.print("{route.nodes.join("-")} risks {route.exposure}")

  print_protection(network, [2], [0, 1])
  print_protection(network, [2], [0, 9])
  print_protection(network, [2], [0])
  print_protection(network, [2], [0, 0, 2])
}
```
```text
A-B-Z risks 5
main risks 7, and backup 5
shared risk: 0, independent: true
refused: there's no edge number 9
refused: the backup's edges don't join up from one end to the other
refused: the backup's edges come back to a node
the records may be right, but its edges come back to a node
```
- **Each list may run from either end.** The answer always reads from your start to your destination,
  and a one-way edge has to point that way. An empty list is the route from a node to itself.
- **The first list is the main route,** even if it's the more exposed.
- **An unknown node or edge** fails with a `Problem`, as it does elsewhere. The other refusals are a
  `RouteProblem`. You can interpolate either to show its reason.

| `RouteProblem` | |
|-|-|
| `:broken_route(flaw)` | The list isn't a route. |
| `:broken_main(flaw)`, `:broken_backup(flaw)` | The same, for a list of a pair. If it's both, it's `:broken_main`. |
| `:backup_is_main` | Both lists are the same route. |

A list's `Flaw` is the first of these that applies, whichever end it's listed from.

| `Flaw` | |
|-|-|
| `:does_not_join_up` | The edges don't join up from one end to the other, read from either end, even with one-way edges taken both ways. |
| `:comes_back` | They come back to a node. |
| `:goes_wrong_way` | They go against a one-way edge, on the way from your start to your destination. |

A check takes time in proportion to its route and the network's groups. A route of 200,000 edges takes
about 70 ms, and a pair of them about 200 ms.

## Budgets
Both searches are NP-hard, and use branch and bound. They always find a first answer, even with a
budget of 0, and then explore at most `budget` branches. A branch takes a few passes over the network.

- `:proven(best)`: the search finished, so there's no better answer.
- `:unproven(best)`: the budget ended first. This is the best so far, and its figures are still exact.
- `:impossible`: there's no route, or for a pair there aren't two. That doesn't depend on the budget.

For a time limit, call `least_exposed_route_until` or `least_shared_pair_until` with a function such
as `() => Clock.monotonic() >= deadline` in place of the budget. It's asked between branches, so
it can be overrun (see below). A search's memory grows with the branches explored.

## How long it takes
These times are from bench/main.stet, on one core with a budget of 1,000. Groups that are scattered
at random are much harder than those that cover one area.

| Network | Edges | Route | Pair | Single causes |
|-|-:|-|-|-|
| A grid under 150 round hazards | 19,800 | 100 ms, proven | 50 ms, proven | 3 ms |
| A grid with 60 scattered groups | 1,740 | 65 ms, unproven | 2 ms, proven | under 1 ms |
| A ring with chords and 200 scattered groups | 400 | 25 ms, unproven | under 1 ms, proven | under 1 ms |
| A long chain of triangles | 1,000,000 | 0.5 s, proven | 3 s, proven | 0.4 s |
| A grid with no groups, and every node marked | 19,800 | 2 ms, proven | 30 ms, proven | 2 ms |

A node that's marked or in a group costs about as much as one more edge. With every node marked, the
chain of triangles takes two to three times as long.

If the groups that every route must touch are all that makes a route hard, a budget of 1,000 proves it,
other than on the last kind of network below. The order that you declare groups in makes little
difference to the time for the single causes, or for a first answer.

### Networks that are still slow
These are the kinds that we know of, and **there may be others.** On the first three, a proof is slow,
but the first answer is quick, and budgets and deadlines are kept.
- **Groups that are scattered over many edges, and that a route could avoid.** As the table shows, a
  route over a few hundred edges can need far more than 1,000 branches.
- **A row of spans that each have a small choice among shared groups.** The search tries the choices in
  combination, so each span multiplies the time. Say that a span has three groups of its own, a, b and
  c, and three parallel edges: one in a and b, one in b and c, and one in a and c. A pair over ten such
  spans, only 30 edges, takes about 40 s to prove, though a budget of 0 already gives the best one. A
  route over them is still unproven with a budget of 1,000.
- **A pair that has to share one of several long chains of edges.** Proving it takes about as many
  branches as the square of a chain's length, and far more where that happens in several places. With
  chains of 20 edges, one such place takes 459 branches and two take 47,919. Marked nodes add to a
  chain's length, so with all of them marked, one place takes 1,679. To avoid it, enter a run of cable
  with no junctions as one edge that has all of its groups.

On the last kind, `single_causes`, a pair's first answer and each of its branches are slow too.
- **One-way edges that branch and meet again, where thousands of groups each turn up in far-apart
  places.** That includes a cable that's entered as a one-way edge in each direction, so enter it as
  edges that go both ways if you can. The time grows with the square of the size. Two such cables
  through the same 20,000 ducts in unrelated orders take 4 s for their causes, or for a pair's first
  answer. A ring of them whose halves each run out and back through 20,000 ducts takes 8 s. With edges
  that go both ways, each of those takes under a second. A route's first answer and deadline aren't
  held up, but its proof may need a much larger budget.

### How far a deadline can be overrun
**A deadline isn't a hard limit.** A search always finishes its first answer, and then the branch that
it's in, so it can be late by as long as either takes.
- **A route** is late by a few passes over the network at most, even on the networks above. That's about
  a second for 1,000,000 edges.
- **A pair** is usually late by a few dozen passes at most, which is several seconds for 1,000,000 edges.
  On the last kind of network there's no useful limit. With 60,000 ducts in unrelated orders, a deadline
  of 100 ms was overrun by 40 s, or by half a second where the edges go both ways.
