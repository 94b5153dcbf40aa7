# Reviews

## 2027-01-09, of commit 3054672
**No bug found.** Every answer was right and rightly marked, and nothing panicked.

### What I tried
All of it ran in programs of my own that had added the package.
- 60,000 random networks of up to 8 nodes, against a list of every route. They had one-way, parallel
  and looping edges, marked and grouped nodes, ties, and weights of 0 or near the limit. I compared
  every field of both searches at five budgets, the single causes, and both checks with good, turned
  and broken lists, including which reason a refusal gave.
- 100 networks of up to 10,000 nodes with an independent pair planted in them. A budget of 1,000 found
  one in each, from either end. And 72 map-like networks under round hazards, asked from either end.
- 22 shapes of 60,000 to 200,000 edges: rings, grids, hubs, chains and parallel edges. Each first
  answer, and each list of causes, took under a second.
- Empty and non-ASCII names, the largest weight and budget, the largest and smallest edge numbers,
  deadlines, matching on both kinds of refusal, the demo, and a release of a user's program.

### For the owner to decide
1. **A third kind of network is very slow to prove, though README.md says that there are two.** It's a
   run of spans, each with a small choice of its own. No group is in two spans, so the best answer is
   just the best of each span. I don't count it as a bug, since budgets and deadlines were kept, and
   a budget of 0 already gave the best answer, as unproven. But waiting for a proof takes minutes or
   more. Should these be fast, or be named in the README?
   - *A pair.* Each span has three groups of its own, a, b and c, of weight 1, and three parallel
     edges, in a and b, in b and c, and in a and c. The least shared risk is 1 for each span. A proof
     took 1.5 s for 8 spans, and 59 s for 10, which is 30 edges. With 15 spans it was still unproven
     after 5 minutes, and had used 1.3 GB.
   - *A route.* Span i, from 0, has two parallel edges in one duct of weight 1 + i % 5. Each edge also
     has a group of its own, of weight 1 + i % 7 for the first and 1 + i % 9 for the second. A proof
     took 0.2 s for 200 spans. With 300, the right exposure of 1,830 was still unproven after 3 minutes.
2. **A circuit that doubles back gets no figures** (the first question in NOTES.md). With the edges
   A–B, B–S, a second B–S and B–Z, the list 0, 1, 2, 3 joins up from A to Z, but is refused. Its reason
   is the same as for a gap, so a user can't tell such a circuit from a mistake in the records.
3. **A deadline can be missed by a long way,** since it can't cut short the first answer, as the README
   says. For two cables that cross the same 60,000 groups in unrelated orders, a pair with a deadline
   of 100 ms took 35 s. You've allowed that kind of network to be slow, but may not expect this.
4. **Each check pays for all of the network's groups,** as the README says. With 200,000 groups, a pair
   of one-edge routes took 10 ms. At that rate, checking 10,000 circuits would take 100 s.

I also saw two gaps that you've accepted already. A pair that has to share one of several long chains
is slow to prove, and a proven pair's backup can be far more exposed than it needs to be (201 against
101, in a network of four edges).

## 2027-01-09, a second look, of commit a24db65
**Two bugs, both minutes of work where a second would do.** No answer was wrong, and nothing panicked.
Neither is a search for a proof: they're in `single_causes`, which has no budget, and in a pair's first
answer, which no budget or deadline can cut short. Nor is either one of README.md's two slow kinds. Each
group is at one place along the route, and both cables meet the groups in the same order.

### Bugs
Times are from `stet build` of a program that had added the package. Every group weighs 1, and every
edge goes both ways.

1. **A second cable that shares the route's ducts, and then goes somewhere else, takes quadratic time.**
   That's ordinary: two cables leave an office in the same ducts, and only one goes to the destination.
   - *Input.* For each i in 0..n, add the group `duct{i}`, the edge `a{i}`–`a{i+1}` in it, and the edge
     `b{i}`–`b{i+1}` in it, where `b0` is `a0`. Ask for `single_causes` from `a0` to `a{n}`.
   - *Right answer.* The n ducts and the n edges of cable a, in under a second. The same question from
     the other end takes that, and README.md gives 0.4 s for a chain of 1,000,000 edges.
   - *What it did.* It listed 2n causes, but took four times as long each time that n doubled.

     | n | Edges | From `a0` | From `a{n}` |
     |-:|-:|-:|-:|
     | 25,000 | 50,000 | 4.5 s | 0.06 s |
     | 100,000 | 200,000 | 72 s | 0.3 s |
     | 200,000 | 400,000 | 269 s | 0.5 s |

   - *A shorter route is slow too, if the other cable leads to a large area.* Join `b{n}` to a corner
     of a square grid that has no groups. With n = 5,000 and 300 × 300 nodes it took 12 s, and with
     n = 20,000 and 400 × 400 it took 109 s. From the other end, those took 0.05 s and 0.15 s.
   - *So is a pair.* With n = 100,000 and no grid, add two parallel edges `a{n}`–`z`. `least_shared_pair`
     from `a0` to `z`, with a budget of 0, took 130 s. From `z` to `a0` it took 1.1 s.
2. **The order of the `add_group` calls alone can turn 0.3 s into two minutes.** It happens where a cable
   is entered as one edge that has all of its groups, which is what README.md advises.
   - *Input.* Declare the groups `0` to `{n-1}`, with n = 150,000. For each i in 0..n, add the edge
     `{i}`–`{i+1}` in the group `{i}`. Then add one edge `0`–`{n}` that has all of the groups, listed in
     that same order. Ask for `single_causes`, and for a pair with a budget of 0, from `0` to `{n}`.
   - *Right answer.* The n groups, and a proven pair with a shared risk of n, in a second or two. It's
     the same network whichever group is declared first, and a user's list of ducts needn't follow any
     one cable.
   - *What it did.* It listed n causes and gave that pair, in these times. Shuffled, the causes took 2 s
     for n = 20,000, and 12 s for 50,000.

     | The groups are declared | Single causes | Pair |
     |-|-:|-:|
     | in order along the cable | 0.3 s | 1.6 s |
     | sorted by name, as text | 51 s | 49 s |
     | shuffled | 118 s | 119 s |

### What I tried
The first review had covered small networks, odd names and numbers, and the checks, so I tried these.
- 19 shapes of 10,000 to 100,000 edges, each at two sizes, mostly with cables that share ducts: spurs,
  folded rings, express cables, overlapping and nested groups, streets, and a building for each node.
  The slow ones were then asked from the other end, or with their groups declared in another order.
- 6,000 random networks of 10 to 70 nodes. The number of single causes matched a model that fails each
  in turn. A larger budget was never worse, and on two-way networks both ends proved the same best.
- As a user: 64 tasks asking one network at once, editing a copy, a query inside a stopping function,
  carrying on after a refusal, and rings of 50,000 and 100,000 edges under `stet test` and `stet run`.
  All were fine.

### For the owner to decide
1. **A route can be slow to prove even when there's only one, or two.** I don't count it as a bug, since
   the budget was kept and the answer was rightly marked. Should it be fast, or be named in the README?
   - *One route.* Node i, from 1 to 19,999, has an edge to one of the five nodes before it, so it's a
     tree. For each k of 2, 6, 10 and 14, that edge is in the group `{k}_{i >> k}`, of weight k + 1. The
     only route from 0 to 19,999 was unproven with a budget of 1,000, and a proof took 23 s.
   - *Two routes.* Two cables meet only at their ends, and cross the same 10,000 ducts in opposite
     orders. A proof took 40 s.
2. **A folded ring meets README.md's second slow kind,** which may be more common than it sounds. In a
   ring of 80,000 edges, each half runs out through the same 20,000 ducts and back again. Between the
   halves' two ends, the single causes took 5 s and a pair 10 s, and both grow with the square of the size.
