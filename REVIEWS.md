# Reviews

## 2027-01-07, at 25381ac

**I found no bug.** I tried these from a separate program that added the package with `stet add`:

- The README's three examples, which print what it shows.
- 6,000 requests on hosts of up to 6 nodes, against a model that tries every split of the CPUs. They
  covered both calls, cells, `max_steps`, many ties, lopsided distances, negative free memory and
  the extremes of loads, weights and `count`.
- 60,000 starts from loads at or just inside their limits. Each of the 50,091 that were accepted
  could be stopped, and gave back its cores and memory. After 200,000 mixed starts and stops, a host
  that every guest had left ranked as an idle one.
- The largest cores, memory and allowance, and a load per CPU that's infinite or not a number.
- Getting round the marks, from a module that an `only` line shuts out, by editing a host, and by a
  new function in the package. The compiler refused each.
- Times on idle, partly full and nearly full hosts of 16 to 64 nodes, and a few of 256 and 1,024.
- The prover's note that the claims on the placement calls are "weak". When I made `place` return an
  empty ranking, the prover refuted its claims, so they don't allow that.

### For the owner to decide

README.md or NOTES.md allows each of these, but each could hurt a user. The likeliest come first.
Hosts are idle, and nodes are 10 from themselves and 21 from each other, unless I say otherwise.

1. **With the default options, a modest guest can take minutes on a nearly full host.** Take 64
   nodes with bench/main.stet's `tiered` distances, where node i has `1 + i % 4` free cores and four
   times that in memory. I stopped `place` for 48 CPUs and 192 memory after 3 minutes. With
   `max_steps: 1_000` it took 0.3 s. README.md does say to set that, but its table's "13 s at worst"
   for 64 nodes in sockets is no guide once a host fills up. Should there be a default limit? With
   1,000 steps, the first placement scored up to 7% above the best, where I could find the best.
2. **A mistaken `stop` makes up capacity, with no error.** On a node with 8 cores and 32 memory,
   start a guest of 4 and 16, and stop it twice. The node then has 12 and 48, and the plain `place`
   puts a guest of that size on it. Likewise, a `stop` that leaves out the load that `start` was
   given leaves that load on the node for good. The ticket says that `stop` needn't check. Catching
   these would need each node's capacity, or a list of guests.
3. **The marked call may overcommit for no gain.** Two nodes have 8 cores each, and free memory
   [0, 32]. For 4 CPUs and 16 memory, with an allowance of 16, the first placement overcommits node 0
   by 16. Node 1 has room, at the same score of 10.000000, and comes second. SPEC.md's rule for ties
   asks for this. Should a tie go to the placement that overcommits less?
4. **A saturated node's memory beats an idle node's that's barely farther.** The CPUs are on node 0,
   which has no memory free. Node 1 is 20 away with every load at 1, and node 2 is 21 away and idle.
   All of the memory goes to node 1. That follows from SPEC.md's rule on moving memory closer.
5. **An alternative can be far worse than a layout that isn't offered.** Three nodes have 8 cores and
   32 memory each. Nodes 0 and 1 are 12 apart, and node 2 has every load at 1. For 4 CPUs and 16
   memory, the third placement is node 2, at 30.238095. Sharing the CPUs between nodes 0 and 1 would
   score 11 or less, but isn't packed.

The open question in NOTES.md also stands. `start` refuses to put 40 memory on a node with 32 free,
which the ticket would allow and SPEC.md wouldn't. I think that refusing is right.

## 2027-01-07, a second review, at e311b59

**I found no bug.** I looked where the review above didn't, from a separate program and with
bench/main.stet:

- 2,000 requests on hosts of 7 to 14 nodes, of which 1,243 got a placement. I asked each again with
  one thing changed: the nodes renumbered, 7 added to every distance, memory in bytes, another
  `count` or allowance, or steps to spare. The answers agreed as they should.
- 200 hosts of 32 to 128 nodes, each with a hidden group of close nodes. Every group was found.
- Times for 4,000 requests on 16 nodes, from both calls, with rings, lopsided distances and nodes
  that have only cores or only memory. The slowest took 0.19 s, or 0.09 s in cells.
- Times on 32 and 64 nodes for the marked call, and for guests with far more or less memory per CPU
  than the nodes have.
- Rankings that were cut short, against exact ones, on 516 hosts of 20 nodes.
- 20 million starts and stops beside a guest that stayed throughout. The host ended as an idle one.
- Following a rejection's advice, the largest `count`, `max_steps` and number of cells, and each of
  `Load`'s operators from another package.

### For the owner to decide

README.md, NOTES.md or a ticket allows each of these, but each could hurt a user. The five points
and the open question above still stand, and the defaults for hosts are the same.

1. **A shortfall leaves out what a node is already overcommitted by.** One node has 8 cores and -24
   free memory. For 4 CPUs and 16 memory, "the whole host is short of 16 units of memory". Stop a
   guest that frees 16, or make the marked call with an allowance of 16, and it's still "short of
   16". It would take 40. A scheduler that evicts guests by this number evicts too few. README.md
   says "a shortfall is exact", and only a line on cells in NOTES.md says how it's counted. Should
   it include the debt, or README.md say that it doesn't?
2. **A guest with much memory per CPU can take minutes, even on an idle host.** With bench/main.stet,
   `64 tiered idle 128 512` takes 8 ms. On that host, the same 128 CPUs take 72 s with 1,600 memory,
   and over 5 minutes with 2,048. For 2,048, 1,000 steps give the same three sets of nodes and scores
   in 0.1 s. `64 tiered quiet 128 1024` is 16 nodes' worth, and takes 50 s against README.md's "13 s
   at worst". README.md does say to set `max_steps` here, but its table could say that it's only for
   guests in proportion to the nodes. With 1,000 steps on 20 nodes, the first placement scored up to
   13% above the best, and with 0 steps up to 31%.
3. **The marked call may overcommit a whole node's worth for a tiny gain.** Two nodes have 8 cores
   and 32 memory each, and node 1 has a CPU load of 0.001. A guest of 16 CPUs and 64 memory fits
   exactly, at 15.505309. With an allowance of 32, its only placement has memory [64, 0], at
   15.505000, and node 1's memory stays empty. This is like point 3 above, but isn't a tie, so
   changing the rule for ties wouldn't cure it. Calling `place` first avoids it, as NOTES.md says.
4. **`start` puts memory and bandwidth load on the CPUs' nodes, wherever the memory is.** Node 0 has
   16 cores and no memory, and nodes 1 and 2 have 64 memory and no cores. Place and start four guests
   of 4 CPUs and 16 memory, with memory and bandwidth loads of 0.0625 per CPU. All of the memory goes
   to node 1, which still shows no load, and node 0 shows both loads at 1. The ticket asks for this,
   but starting guests then never makes a node that has only memory look busy.
5. **The marked call can be much slower in cells than README.md's table says.** On the bench's kind
   of host, with 64 nearly idle nodes in sockets, 16 cells of 8 CPUs and 32 memory take 0.4 s with
   `place`. They take 3 s with an allowance of 8, and 10 s with one of 64, though every cell fits in
   free memory. The table says "1 s at worst", and doesn't say which call it's for.
