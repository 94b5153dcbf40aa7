# Notes

## Open questions about the spec
- Which edge should a refusal name, if a list has several unknown ones? The ticket on reasons wants
  the same reason from either end, and also leaves the order of the other refusals as it was. So it's
  still the first in the list. From the other end the reason is still an unknown edge, but it may name
  another.

## Rules that must always hold
1. A route that I'm given is real. It leads from my start to my destination over my edges, never
   goes the wrong way on one, and never comes back to a node.
2. A route's exposure counts each group on its edges and nodes exactly once, and no other group. Its
   two ends are among its nodes.
3. A pair is called independent only if it shares no edge, no marked node other than its two ends,
   and no group, even one that weighs nothing.
4. If a pair is called independent but for its ends, any one failure that takes down both routes is
   of an end itself, or of a group that an end is in.
5. An answer is marked proven only if there's no better one. Pairs are ranked by shared weight, and
   then by how many groups, edges and nodes they share, all counted together. So if any pair is
   independent, or independent but for its ends, a proven pair is too.
6. When the budget ends early, I still get the best answer so far, marked as unproven. I'm only told
   that there's none if there is none.
7. Each listed single cause disconnects the ends by itself, and none is left out, other than the two
   ends themselves. A cause is a group, an edge or a marked node.
8. A backup is a different route from its main one.
9. A mark has no weight, and never changes the least exposure.
10. Every example in the README, copied unchanged into a program of my own that has added the package,
    builds and prints exactly what's shown under it.
11. When I hand back the edges of a route or a pair that a search gave me, I get the same route or pair.
12. It makes no difference to a route or a pair which end I list its edges from. The answer always
    reads from my start to my destination.
13. When I list a pair's edges, the first list is the main route, even if it's the more exposed.
14. A list of edges gets the same reason for its refusal, whichever end I list it from.

## Other rules
- From a node to itself, the route has no edges and has that node's groups, which are its single
  causes. There's no pair.
- A list of edges is turned round before its one-way edges are looked at, so they have to point from
  my start to my destination, whichever end I list them from.
- If a check has several faults, it's refused for the first of these: an unknown start, an unknown
  destination, the first unknown edge in the main list, a main list that isn't a route, the same
  two for the backup, and a backup that's the main route.
- An edge from a node to itself is accepted, and no route uses it.
- Putting an edge or a node in the same group twice is accepted, and it counts once. Marking a node
  twice is accepted too.
- If both the node and the group to put it in are unknown, the refusal names the node.
- A pair that shares an untagged edge or a marked node beats one that shares a group of weight 1. To
  put a price on an edge or a node, give it a group of its own.
- Names are compared exactly, so "Paris" and "paris" are different nodes.
- Which of several equally good answers is returned isn't specified, but it's the same every time.
- A larger budget never gives a more exposed route, or a pair that shares more.
- A cable that shares my route's ducts and then leads somewhere else doesn't make the single causes or
  a pair's first answer slow, other than on the README's slow networks.
- The groups that no route can avoid aren't looked for until after a route's first answer, so a budget
  of 0 may leave even the only route unproven.
