# Reviews

## 2027-01-09, of commit 3054672
**No bug found.** Every answer was right and rightly marked, and nothing panicked.

### What I tried
All of it ran in programs of my own that had added the package.
- 60,000 random networks of up to 8 nodes, against a list of every route. They had one-way, parallel
  and looping edges, marked and grouped nodes, ties, and weights of 0 or near the limit. I compared
  every field of both searches at five budgets, the single causes, and both checks with good, turned
  and broken lists, including which reason a refusal gave.
- 100 networks of up to 10,000 nodes with an independent pair planted in them. A budget of 1,000 found
  one in each, from either end. And 72 map-like networks under round hazards, asked from either end.
- 22 shapes of 60,000 to 200,000 edges: rings, grids, hubs, chains and parallel edges. Each first
  answer, and each list of causes, took under a second.
- Empty and non-ASCII names, the largest weight and budget, the largest and smallest edge numbers,
  deadlines, matching on both kinds of refusal, the demo, and a release of a user's program.

### For the owner to decide
1. **A third kind of network is very slow to prove, though README.md says that there are two.** It's a
   run of spans, each with a small choice of its own. No group is in two spans, so the best answer is
   just the best of each span. I don't count it as a bug, since budgets and deadlines were kept, and
   a budget of 0 already gave the best answer, as unproven. But waiting for a proof takes minutes or
   more. Should these be fast, or be named in the README?
   - *A pair.* Each span has three groups of its own, a, b and c, of weight 1, and three parallel
     edges, in a and b, in b and c, and in a and c. The least shared risk is 1 for each span. A proof
     took 1.5 s for 8 spans, and 59 s for 10, which is 30 edges. With 15 spans it was still unproven
     after 5 minutes, and had used 1.3 GB.
   - *A route.* Span i, from 0, has two parallel edges in one duct of weight 1 + i % 5. Each edge also
     has a group of its own, of weight 1 + i % 7 for the first and 1 + i % 9 for the second. A proof
     took 0.2 s for 200 spans. With 300, the right exposure of 1,830 was still unproven after 3 minutes.
2. **A circuit that doubles back gets no figures** (the first question in NOTES.md). With the edges
   A–B, B–S, a second B–S and B–Z, the list 0, 1, 2, 3 joins up from A to Z, but is refused. Its reason
   is the same as for a gap, so a user can't tell such a circuit from a mistake in the records.
3. **A deadline can be missed by a long way,** since it can't cut short the first answer, as the README
   says. For two cables that cross the same 60,000 groups in unrelated orders, a pair with a deadline
   of 100 ms took 35 s. You've allowed that kind of network to be slow, but may not expect this.
4. **Each check pays for all of the network's groups,** as the README says. With 200,000 groups, a pair
   of one-edge routes took 10 ms. At that rate, checking 10,000 circuits would take 100 s.

I also saw two gaps that you've accepted already. A pair that has to share one of several long chains
is slow to prove, and a proven pair's backup can be far more exposed than it needs to be (201 against
101, in a network of four edges).
