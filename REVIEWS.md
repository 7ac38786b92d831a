# Reviews

## 2027-01-07, at 25381ac

**I found no bug.** I tried these from a separate program that added the package with `stet add`:

- The README's three examples, which print what it shows.
- 6,000 requests on hosts of up to 6 nodes, against a model that tries every split of the CPUs. They
  covered both calls, cells, `max_steps`, many ties, lopsided distances, negative free memory and
  the extremes of loads, weights and `count`.
- 60,000 starts from loads at or just inside their limits. Each of the 50,091 that were accepted
  could be stopped, and gave back its cores and memory. After 200,000 mixed starts and stops, a host
  that every guest had left ranked as an idle one.
- The largest cores, memory and allowance, and a load per CPU that's infinite or not a number.
- Getting round the marks, from a module that an `only` line shuts out, by editing a host, and by a
  new function in the package. The compiler refused each.
- Times on idle, partly full and nearly full hosts of 16 to 64 nodes, and a few of 256 and 1,024.
- The prover's note that the claims on the placement calls are "weak". When I made `place` return an
  empty ranking, the prover refuted its claims, so they don't allow that.

### For the owner to decide

README.md or NOTES.md allows each of these, but each could hurt a user. The likeliest come first.
Hosts are idle, and nodes are 10 from themselves and 21 from each other, unless I say otherwise.

1. **With the default options, a modest guest can take minutes on a nearly full host.** Take 64
   nodes with bench/main.stet's `tiered` distances, where node i has `1 + i % 4` free cores and four
   times that in memory. I stopped `place` for 48 CPUs and 192 memory after 3 minutes. With
   `max_steps: 1_000` it took 0.3 s. README.md does say to set that, but its table's "13 s at worst"
   for 64 nodes in sockets is no guide once a host fills up. Should there be a default limit? With
   1,000 steps, the first placement scored up to 7% above the best, where I could find the best.
2. **A mistaken `stop` makes up capacity, with no error.** On a node with 8 cores and 32 memory,
   start a guest of 4 and 16, and stop it twice. The node then has 12 and 48, and the plain `place`
   puts a guest of that size on it. Likewise, a `stop` that leaves out the load that `start` was
   given leaves that load on the node for good. The ticket says that `stop` needn't check. Catching
   these would need each node's capacity, or a list of guests.
3. **The marked call may overcommit for no gain.** Two nodes have 8 cores each, and free memory
   [0, 32]. For 4 CPUs and 16 memory, with an allowance of 16, the first placement overcommits node 0
   by 16. Node 1 has room, at the same score of 10.000000, and comes second. SPEC.md's rule for ties
   asks for this. Should a tie go to the placement that overcommits less?
4. **A saturated node's memory beats an idle node's that's barely farther.** The CPUs are on node 0,
   which has no memory free. Node 1 is 20 away with every load at 1, and node 2 is 21 away and idle.
   All of the memory goes to node 1. That follows from SPEC.md's rule on moving memory closer.
5. **An alternative can be far worse than a layout that isn't offered.** Three nodes have 8 cores and
   32 memory each. Nodes 0 and 1 are 12 apart, and node 2 has every load at 1. For 4 CPUs and 16
   memory, the third placement is node 2, at 30.238095. Sharing the CPUs between nodes 0 and 1 would
   score 11 or less, but isn't packed.

The open question in NOTES.md also stands. `start` refuses to put 40 memory on a node with 32 free,
which the ticket would allow and SPEC.md wouldn't. I think that refusing is right.
