# Notes

## Open questions about the spec
- **May a main and a backup route share an edge?** The spec asks for the least shared risk, and only
  groups have weights. So they may. Pairs are ranked by the weight of the groups that both touch,
  and then by how many edges and groups they share. A pair that shares an untagged edge therefore
  beats one that shares a group of weight 1. To put a price on an edge, give it a group of its own.
- **Is one edge a "single cause"?** Yes, since sharing one stops a pair from being independent. A
  node isn't one. To let a node fail, tag all of its edges with a group.
- **What does the budget count?** Branches of the search, so that a question gets the same answer on
  every machine.
- **Among the pairs that share the least, does it have to be the least exposed?** The spec only asks
  for the least shared risk, so it doesn't. In about 1 of 200 small random networks, another pair
  that shares as little has a less exposed main route. Proving that too would take more branches.

## Rules that must always hold
1. A route that I'm given is real. It leads from my start to my destination over my edges, never
   goes the wrong way on one, and never comes back to a node.
2. A route's exposure counts each group that it touches exactly once, and no other group.
3. A pair is called independent only if it shares no edge and no group, even one that weighs nothing.
4. An answer is marked proven only if there's no better one.
5. When the budget ends early, I still get the best answer so far, marked as unproven. I'm only told
   that there's none if there is none.
6. Each listed single cause disconnects the endpoints by itself, and no such cause is left out.
7. A backup is a different route from its main one.

## Other rules
- From a node to itself, the route has no edges and no exposure, there's no pair, and there are no
  single causes.
- An edge from a node to itself is accepted, and no route uses it.
- Tagging an edge with the same group twice is accepted, and it counts once.
- Names are compared exactly, so "Paris" and "paris" are different nodes.
- Which of several equally good answers is returned isn't specified, but it's the same every time.
- A larger budget never gives a more exposed route, or a pair that shares more.
