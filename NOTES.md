# Notes

## Rules that must always hold
1. A route that I'm given is real. It leads from my start to my destination over my edges, never
   goes the wrong way on one, and never comes back to a node. A backup is a different route from its
   main one.
2. A route's exposure counts each group on its edges and nodes exactly once, and nothing else, so a
   mark never changes the least exposure. A route's two ends are among its nodes.
3. A pair is called independent only if it shares no edge, no marked node other than its two ends,
   and no group, even one that weighs nothing. If it's called independent but for its ends, any one
   failure that takes down both routes is of an end itself, or of a group that an end is in.
4. An answer is marked proven only if there's no better one. Pairs are ranked by shared weight, and
   then by how many groups, edges and nodes they share, all counted together. So if any pair is
   independent, or independent but for its ends, a proven pair is too.
5. When the budget ends early, I still get the best answer so far, marked as unproven. I'm only told
   that there's none if there is none.
6. Each listed single cause disconnects the ends by itself, and none is left out, other than the two
   ends themselves. A cause is a group, an edge or a marked node.
7. When I hand back the edges of a route or a pair that a search gave me, I get the same route or pair.
   The first list of any pair is its main route, even if it's the more exposed.
8. Whichever end I list a route's edges from, I get the same route or pair, which reads from my start
   to my destination, or a refusal for the same reason. Only the edge that's named may differ, since a
   list with several unknown edges is refused for the first one listed.
9. Every example in the README, copied unchanged into a program of my own that has added the package,
   builds and prints exactly what's shown under it.

## Other rules
- From a node to itself, the route has no edges and has that node's groups, which are its single
  causes. There's no pair.
- An edge from a node to itself is accepted, and no route uses it.
- Putting an edge or a node in the same group twice is accepted, and it counts once. Marking a node
  twice is accepted too.
- Names are compared exactly, so "Paris" and "paris" are different nodes.
- A call with several faults is refused for the first of them, in this order.
  - A new group: a name that's taken, a negative weight, and a total weight that's too large.
  - Putting an edge or a node in a group: an unknown edge or node, and an unknown group.
  - A question: an unknown start, and an unknown destination. A check goes on to an unknown edge in the
    main list, a main list that isn't a route, the same two for the backup, and a backup that's the
    main route.
- Which of several equally good answers is returned isn't specified.
- A cable that shares my route's ducts and then leads somewhere else doesn't make the single causes or
  a pair's first answer slow, other than on the README's slow networks.
- The groups that no route can avoid aren't looked for until after a route's first answer, so a budget
  of 0 may leave even the only route unproven.
