# numa

This Stet package is for people who write a scheduler for a simulated NUMA host. Such a host is made
of nodes that each have their own cores and memory, and a CPU is slower to reach memory on a node
that's farther away.

You describe the host, and ask where a guest's virtual CPUs and memory should go. The package ranks
the best placements, weighing how far the CPUs are from the memory against how busy the nodes are,
and says why it passed over each node that it didn't use. It never gives a node more memory than it
has free, unless you make a call that's marked as [overcommitting](#overcommitting-memory).

## Placing a guest

Add the package to your project with `stet add PATH/TO/numa sim/numa`. This program describes a host
of three nodes, and asks for the best place for a guest with 4 CPUs and 16 units of memory.

```stet
import sim/numa { Guest, Host, Load, Node, Options }

fn main() {
  nodes = [
    Node { free_cores: 8, free_memory: 32, load: Load { cpu: 0.6, bandwidth: 0.5 } },
    Node { free_cores: 8, free_memory: 24, load: Load { cpu: 0.1 } },
    Node { free_cores: 2, free_memory: 8 },
  ]

  host = Host.new(nodes, [[10, 20, 30], [20, 10, 20], [30, 20, 10]])
  ranking = host.place(Guest { cpus: 4, memory: 16 }, Options { count: 1 })
  for placement in ranking.placements {
    score = placement.score
    Console.print("CPUs {placement.layout.cpus}, memory {placement.layout.memory}")
    Console.print("{score.total} = distance {score.distance} + load {score.load}")
  }

  for rejection in ranking.rejections {
    Console.print("not node {rejection.node}: {rejection.reason}")
  }
}
```
```
CPUs [0, 4, 0], memory [0, 16, 0]
11.125000 = distance 10.000000 + load 1.125000
not node 0: it would score 19.225000, and other placements rank higher
not node 2: it's short of 2 cores and 8 units of memory to hold the guest alone
```

The lists have an entry for each node, so the whole guest goes on node 1. A lower score is better.

**On a host of more than about 16 nodes, set `max_steps` in the options,** or a call can take
minutes. [Rankings](#rankings) says what that does, and [How long it takes](#how-long-it-takes) has
some times.

## Starting and stopping a guest

Placing a guest doesn't change the host. Once you've chosen a placement, pass its layout to `start`,
and later to `stop`. Each returns a new host, with the same distances and weights. The one that you
called it on stays as it was, so you can try several placements on it.

```stet
import sim/numa { Guest, Host, Load, Node }

fn show(label: Str, host: Host) {
  cores = host.nodes.map(node => node.free_cores)
  memory = host.nodes.map(node => node.free_memory)
  loads = host.nodes.map(node => node.load.cpu)
  Console.print("{label}: cores {cores}, memory {memory}, CPU loads {loads}")
}

fn main() {
  idle = Node { free_cores: 8, free_memory: 32 }
  var host = Host.new([idle, idle], [[10, 21], [21, 10]])

  layout = host.place(Guest { cpus: 4, memory: 16 }).placements[0].layout
  load_per_cpu = Load { cpu: 0.125 }
  host = host.start(layout, load_per_cpu)
  show("started", host)

  host = host.stop(layout, load_per_cpu)
  show("stopped", host)
}
```
```
started: cores [4, 8], memory [16, 32], CPU loads [0.5, 0]
stopped: cores [8, 8], memory [32, 32], CPU loads [0, 0]
```

- The layout can be a placement's or your own. `start` takes it off each node's free cores and free
  memory, and adds the guest's load. That's `load_per_cpu`, which is zero unless you give it, times
  all of its CPUs.
- CPU load goes with the CPUs. Memory and bandwidth loads are shared among the nodes in proportion
  to the guest's memory there. So with 0.125 per CPU in each part, CPUs `[6, 2]` and memory
  `[8, 24]` add CPU loads of `[0.75, 0.25]`, and memory and bandwidth loads of `[0.25, 0.75]`.
- `stop` does the reverse, so give it the same layout and load. A host keeps no list of guests, and
  doesn't check that this one was started.
- A layout that can't be scored fails with the same `LayoutError` as in `score`. Any other failure
  is a `NodeError`, which names the lowest node that's at fault.

| `NodeError` | It means |
|-|-|
| `:bad_cores(node)`, `:bad_memory(node)`, `:bad_load(node)` | The node would be outside the [limits](#the-calls) on a host, as it is if it has too few cores for the guest. |
| `:overcommitted(node)` | Every node would be within those limits, but this one would be given more memory than it has free, or than `start_overcommitted` allowed. |

demo/main.stet is a small scheduler that places and starts one guest after another. Build it with
`stet build demo/main.stet -o tmp/demo`.

## The calls

| Call | What it does |
|-|-|
| `Host.new(nodes, distances, weights)` | Describes the host as it is now. The weights are optional. |
| `host.place(guest, options)` | Ranks placements that fit in what's free. The options are optional. |
| `host.place_overcommitted(guest, allowance, options)` | Ranks them as `place` does, but lets a node's free memory fall to `allowance` below zero. |
| `host.score(layout)` | Scores a layout of your own, whether or not it would fit. |
| `host.start(layout, load_per_cpu)` | Returns the host as it is with the guest running. The load is optional. |
| `host.start_overcommitted(layout, allowance, load_per_cpu)` | Starts it as `start` does, but lets a node's free memory fall to `allowance` below zero. |
| `host.stop(layout, load_per_cpu)` | Returns the host as it is once the guest has left. |

The two calls that can overcommit memory are the *marked* ones.

- Both placement calls can fail with a `CellError`, though only if you give a number of cells. So a
  function that lists its failures, as a package's `pub` ones must, has to list or catch that.
- A host has at least one node, and a distance for each pair. A node's number is its position in the
  list, and `distances[a][b]` is from a CPU on a to memory on b.
- Memory is in any one unit that you like. Free memory is negative on a node that's overcommitted.
- A `Load` has `cpu`, `memory` and `bandwidth`, where 0 is idle and 1 is saturated. Loads can be
  added, subtracted and scaled, as in `past * 0.8 + latest * 0.2`.
- Each part of a node's load must be from -0.000001 to 1,000, and each weight from 0 to 1,000. A
  part that's below zero, as rounding can leave it when a guest's load is subtracted, counts as
  exactly zero and takes nothing off the other parts. `host.nodes` still shows it as you gave it.
- So that scores are exact, cores and distances go from 0 to 65,535, and memory up to 2^56, which is
  also how far below zero free memory may be. A guest needs at least one CPU and one unit of memory.
  A whole number that's out of range panics where you build the value, so test one from outside
  with, say, `Cores.of(n)`.

## Scores

A lower score is better. Each CPU is taken to use all of the guest's memory evenly, and a score is
the sum of two parts.

- `distance` is the mean distance from a CPU to the memory.
- `load` is the mean busyness of the CPUs' nodes. A node's busyness `b` is its load times the
  weights, which are 10 for CPU, 4 for memory and 6 for bandwidth unless you give others. The
  memory's nodes add the mean of `b / (1 + b)`, divided by the number of CPUs. That favors the less
  busy of two nodes that are equally far, and never favors the farther one.

Scores are counted in millionths of a unit of distance. A node's busyness is rounded to the nearest
millionth, so loads that differ by less may tie. The total, `distance` and each `b / (1 + b)` are
rounded down. `load` is the rest of the total, so it may be rounded either way.

## Rankings

A ranking has the best three placements, or as many as `count` asks for. Ties go to the lowest
`cpu_nodes`, which are compared as words are in a dictionary, so `[0, 3]` comes before `[1, 2]`.

Unless you ask for [cells](#cells), no layout scores better than the first placement. So that the
rest are real alternatives, each runs the CPUs on a different set of nodes, and has the best memory
for those CPUs. Without cells, every placement is also *packed*, which means that it takes all the
free cores of all but one of its CPUs' nodes. A layout that isn't packed isn't offered, even if it
would win a tie or beat the second or third placement.

Each node that no placement in the ranking uses is rejected.

| Reason | It means |
|-|-|
| `:host_too_small(shortfall)` | All the nodes together can't hold the guest, so there are no placements. |
| `:full` | The node has no cores or memory to give. |
| `:too_small(shortfall)` | It can't hold the guest alone, and no placement that shares the guest with it made the ranking. |
| `:outranked(score)` | It could hold the whole guest, but the others rank higher. |
| `:not_tried` | It could hold the whole guest, but `max_steps` stopped the search first. |

A shortfall of memory, for a node, a cell or the whole host, is the least that you must free to make
room, counting the marked call's allowance. So a node with -24 free is short of 40 for a guest of
16, or of 24 with an allowance of 16, and a shortfall can be above the limit on memory. The whole
host's may be freed on any nodes, and it's always enough to free it on the one with the most free
memory. So it only includes overcommit if every node is overcommitted beyond the allowance.

**The search is exact and has no limit by default, so it can be very slow on a large host.** Its
time can grow exponentially when a guest spans many nodes. On 64 nodes, a nearly full host or a
guest with much memory per CPU can take minutes, even if the guest is small or the host is idle.

`Options { max_steps: 1_000 }` stops the search after it has tried that many sets of nodes. You
still get a placement if the guest fits, and `is_cut_short` says that there may be better ones. It
isn't a time limit, since a step costs more on a larger host. Keep `count` small too, since asking
for more placements makes the search longer.

## Cells

A guest that's wider than a node gets whatever scores best, which may leave some of its CPUs with no
local memory. To give it equal cells instead, set `cells` in the options of either placement call.
Each cell has an equal share of the CPUs and of the memory, and sits whole on a node of its own.

```stet
import sim/numa { Guest, Host, Node, Options }

fn main() {
  socket = Node { free_cores: 24, free_memory: 256 }
  nodes = [socket, socket, Node { free_cores: 12, free_memory: 256 }]
  host = Host.new(nodes, [[10, 21, 21], [21, 10, 21], [21, 21, 10]])

  // `:exactly(2)` gives the same answer here.
  ranking = host.place(Guest { cpus: 32, memory: 128 }, Options { cells: :fewest })
  for placement in ranking.placements {
    layout = placement.layout
    Console.print("CPUs {layout.cpus}, memory {layout.memory}, score {placement.score.total}")
  }

  for rejection in ranking.rejections {
    Console.print("not node {rejection.node}: {rejection.reason}")
  }
}
```
```
CPUs [16, 16, 0], memory [64, 64, 0], score 15.500000
not node 2: it's short of 4 cores to hold a cell
```

- `:exactly(n)` asks for n cells, where n is 1 or more. If n doesn't divide the guest, the call
  fails with `:cpus_do_not_divide`, or else `:memory_does_not_divide`, whatever the host.
- `:fewest` asks for the smallest number that divides both and for which enough nodes can each hold
  a cell, even if more would score better. If there's none, you get the answer for the largest
  number that divides both and isn't above the number of nodes.
- A node can hold a cell if it has the free cores and the free memory for one. Only the marked call
  adds its allowance. That counts toward `:fewest`, so it may overcommit a few cells where more
  would fit in free memory.
- Every set of that many such nodes is a candidate, packed or not. Scores, order, ties, `count` and
  `max_steps` work as above, and `max_steps` never changes the number of cells.

A node that no placement uses gets the first of these reasons that's true.

| Reason | It means |
|-|-|
| `:host_too_small(shortfall)`, `:full` | These mean the same as without cells. |
| `:too_small_for_cell(shortfall)` | It lacks this much for one cell. |
| `:too_few_nodes(missing)` | It could hold a cell, but this many more nodes would have to as well. |
| `:cell_outranked` | It could hold a cell, but every candidate that uses it ranks behind all of the placements. |
| `:cell_not_tried` | It could hold a cell, but the search was cut short. This then takes the place of `:cell_outranked`. |

**The search is exact here too, so set `max_steps` on a large host.** If an allowance lets no more
nodes hold a cell, the marked call takes the same steps as `place`. Otherwise it has more sets to
search, and can be much slower.

## Overcommitting memory

Only `place_overcommitted` and `start_overcommitted` give a node more memory than it has free. Each
placement's `overcommit` says how much more, and once it's started, the node's free memory is
negative. Give both calls the same allowance. The plain `stop` stops any guest.

**The marked call may overcommit a guest that fits.** Overcommitting adds nothing to a score, so the
call does it for any gain, however small, or to win a tie. Take two nodes that are 21 apart, with 8
cores and 32 memory each, and a CPU load of 0.001 on node 1. For 16 CPUs and 64 memory, `place`
gives memory `[32, 32]`, at 15.505309. With an allowance of 32, the marked call gives `[64, 0]`, at
15.505000, which overcommits node 0 by 32 and leaves node 1's memory empty.

To overcommit only as a last resort, call `place` first, and make the marked call only if that gives
no placement, as demo/main.stet does:

```stet
var ranking = host.place(guest, options)
if ranking.placements.is_empty() { ranking = host.place_overcommitted(guest, allowance, options) }
```

The marked call may still overcommit by more than the guest needs, so keep the allowance small. It
also searches differently from `place`, so time it with your own allowance.

Both marked calls are opt-outs. Another package can't call either without a grant for it, and a
program can keep them to one module with a line for each in its limits:

    only src/main may use sim/numa.Host.place_overcommitted
    only src/main may use sim/numa.Host.start_overcommitted

## How long it takes

These times are examples, and not limits. They're for `place`, for the best three placements, on the
hosts of bench/main.stet, which times one call. Build and run it like this:

```sh
stet build bench/main.stet -o tmp/bench
tmp/bench 64 tiered idle 128 512                 # 64 nodes, and a guest of 128 CPUs and 512 memory
tmp/bench 64 tiered crowded 48 192 packed 1000   # without cells, and with 1,000 steps at most
tmp/bench 64 tiered quiet 128 512 16             # in 16 cells
```

Its arguments are the number of nodes, a word for their distances, a word for their state, and the
guest's CPUs and memory. You may then add a number of cells, or `fewest`, or `packed` for none, and
after that a value for `max_steps`.

| The tables say | The bench's word | It means |
|-|-|-|
| in sockets | `tiered` | Four nodes share a socket and sixteen a board, at distances of 10, 12, 21 and 32. |
| with patternless distances | `scrambled` | A node is 10 from itself, and a random 11 to 50 from each other node. |
| idle | `idle` | Each node has 16 cores and 64 memory free, and no load. |
| nearly idle | `quiet` | Each node has 16 cores and 64 memory free, and loads under 0.02. |
| busy | `busy` | A node has 8 to 24 cores and 32 to 96 memory free, and loads up to 1. |
| nearly full | `crowded` | Node i has no load, and has 1 + i % 4 cores free and four times that in memory. |

The bench also takes `flat` for distances, which puts every other node 20 away. A row below is for
idle, nearly idle and busy hosts unless it says otherwise, and a *node's worth* is 16 CPUs and 64
memory.

The first table is for guests without cells.

| Host | Guest | Time |
|-|-|-|
| 16 nodes, even nearly full | any that we tried | under 0.2 s, and mostly a few ms |
| 64 nodes in sockets | 1 to 16 whole nodes' worth | mostly under 1 s, but up to 13 s if nearly idle |
| 64 nodes in sockets, nearly idle | 128 CPUs and 1,024 memory | 40 s, or 0.1 s with 1,000 steps |
| 64 nodes in sockets, idle | 128 CPUs and 2,048 memory | 3 minutes, or 0.1 s with 1,000 steps |
| 64 nodes in sockets, nearly full | 48 CPUs and 192 memory | over 5 minutes, or 0.2 s with 1,000 steps |
| 32 or 64 nodes, with patternless distances | 8 nodes' worth | 13 s or far more, but under 0.3 s with 1,000 steps |
| 1,024 nodes in sockets | half a node's worth | 0.2 to 2 s |
| 1,024 nodes in sockets | 32 nodes' worth | a minute or more with 1,000 steps |
| 1,024 nodes in sockets | 128 nodes' worth | over 2 minutes, even with 1 step |

A large `count` is slow too. Asking for all 184,756 placements on 20 nodes took 38 s.

The second table is for cells of up to a node's worth.

| Host | Cells | Time |
|-|-|-|
| 16 nodes | any that we tried | under 0.05 s |
| 64 nodes in sockets | up to 16 | mostly under 0.3 s, and up to 1 s |
| 64 nodes in sockets, nearly full | 16, of 2 CPUs and 8 memory | 8 s |
| 64 nodes in sockets | 32 | 0.1 s if they're idle, and otherwise over 2 minutes |
| 64 nodes, with patternless distances | 4 or 8 | 0.4 s or over 2 minutes |
| 64 nodes, in sockets or patternless | 8 to 48 | under 0.05 s with 1,000 steps |
| 256 nodes in sockets | 4 or 8 | 0.1 to 6 s |
| 1,024 nodes in sockets | 1 or 2 | 0.1 to 2 s |
| 1,024 nodes in sockets | 4 | 1 s if they're busy, 19 s if idle, and 98 s if nearly idle |
| 1,024 nodes in sockets | 32 | 9 to 49 s with 1,000 steps |
| 1,024 nodes in sockets | 128 or 512 | 82 s or over 2 minutes, even with 1 step |

The times for cells hold for the marked call too, if its allowance lets no more nodes hold a cell.
If it lets more, the call can be slower. On 64 busy nodes in sockets, 16 cells of a node's worth
took 0.3 s, but 4 s with an allowance of 64.

## What's proved

The compiler proves the promises below for every host and guest, whatever its size. "Free" means
what the host says is free, so a wrong description, or stopping a guest twice, can still get a real
node more than it has.

The claims are at the top of each call, most of which are in numa.stet. The files in src/rules/
define their terms, one subject each. For a placement call, start at `is_answer_to` in
src/rules/ranking.stet, and for a start or a stop, at `is_changed_to` in src/rules/change.stet. You
needn't read proofs/, which has the longer arguments.

**Hosts and scores**

- `Host.new` accepts exactly the descriptions that have a node, square distances, and loads and
  weights within the limits above. It keeps the nodes, distances and weights as given.
- A node's busyness is its load times the weights, to the nearest millionth, with zero for any part
  that's below zero. The proof allows 0.51 of a millionth, which leaves room for the rounding of
  floats.
- On a host whose loads are barely below zero, every layout scores exactly as it would with zeros in
  their place.
- A score is never negative, its parts add up to its total, and it follows the formula above.
- Moving memory to a node whose mean distance from the guest's CPUs is lower never raises the score.

**Every ranking, from either placement call, in cells or not, even if it's cut short**

- No placement gives a node more CPUs than it has free cores. `place` never gives a node more
  memory than it has free, and `place_overcommitted` stays within its allowance.
- A placement holds exactly the guest's CPUs and memory, and its `cpu_nodes`, `overcommit` and score
  agree with its layout.
- A ranking is in order of score and then of `cpu_nodes`, never has the same `cpu_nodes` twice, and
  is no longer than `count`.
- Every node is either used or rejected once, in order of number, and a full node has nothing to
  give. No node is `:not_tried` or `:cell_not_tried` unless the search was cut short.
- A shortfall has exactly the cores that are missing. Freeing its memory on the right node makes
  room for the guest's or the cell's memory. Freeing less never does, even if the whole host's is
  spread over several nodes.
- The search is only cut short once it has tried `max_steps` sets of nodes. It only goes past that
  to find its first placement, and then tries at most one more set in all than the host has nodes.
- The call ends and doesn't panic.

Nothing is proved about a call's time or memory, or about how near a ranking that's cut short comes
to the best.

**Without cells**

- The call doesn't fail, and there's a placement exactly when the host has room for the guest.
- Each placement is packed, and no packed layout that fits on the same nodes scores less.
- An outranked node reports the score of the guest on that node alone, and every placement ranks
  ahead of that, ties included. A node is `:not_tried` only if it has room for the guest and would
  rank ahead of some placement.
- Unless the search is cut short, no layout that fits, packed or not, scores less than the first
  placement.
- Unless it's cut short, no better packed layout is left out. For each one that fits, the ranking
  either has a placement on the same nodes that's at least as good, or has `count` placements that
  all rank ahead of it. A layout that isn't packed may still beat any placement but the first.

**In cells**

- The call fails exactly when you give a number that doesn't divide the guest, and blames the CPUs
  exactly when it doesn't divide them.
- A placement has the number of cells that you gave, or the one that `:fewest` means, whatever
  `max_steps` is. Each node has exactly one cell's CPUs and memory, or nothing.
- There's a placement exactly when enough nodes can each hold a cell.
- Unless the search is cut short, each candidate is either in the ranking, or ranks behind all
  `count` of its placements.
- A rejection gives the first reason that's true, with the exact number of nodes that are missing.
  Only a search that's cut short may say `:cell_not_tried` of a node that's outranked.

**Starting and stopping**

- Each node's free cores and free memory change by exactly the layout's share. Its CPU load changes
  by that of its CPUs, and its other two loads in proportion to its memory, as floats round them.
  The distances and weights carry over.
- A node with none of the guest's CPUs keeps its CPU load, and one with none of its memory keeps its
  memory and bandwidth loads.
- A node that has the same fraction of the guest's memory as of its CPUs gets exactly the load per
  CPU times its CPUs, in every part.
- The host that you get back is identical to the one that `Host.new` makes from its nodes and the
  same distances and weights, so it ranks and scores the same.
- A call succeeds exactly when the layout can be scored and every node stays within the limits. A
  start also needs the memory that it takes to be free, or within the marked call's allowance.
- A layout that can't be scored gets the error that `score` gives. A `NodeError` names the lowest
  node that would be outside the limits, or if there's none, the lowest that's given too much
  memory.
- Stopping a guest that you've just started gives back exactly the free cores and free memory that
  you had.
- That stop succeeds, if no load began within a billionth of a limit, -0.000001 or 1,000. For loads
  that are closer, it's only tested.
- The calls end and don't panic.

**The whole package**

- `place`, `start` and `stop` use neither marked call.
- Only those three and the two marked calls can reach the code that searches, hands out memory or
  changes a host. That wouldn't stop a new function in this package from building a placement or a
  host by hand.
- Given values that are in range, no index is out of bounds and nothing overflows.

## What's checked as it runs

Only the ranges of the whole numbers that you pass in are checked, at the place where you build
them.

## What's only tested

- Each marked call is refused in a package that has no grant, and in a program whose limits ban
  opt-outs or keep the call to another module. test/marked_call.sh has the compiler judge each.
- Of two equally good layouts on the same nodes, the one that NOTES.md describes is chosen. That's
  compared with trying every layout on small hosts.
- A host whose loads are barely below zero gets the very same ranking as it would with zeros, from
  either call and even if it's cut short. The two are compared on small hosts.
- Examples check which error a bad host or layout gets, and which limit a `NodeError` blames. They
  also check the wording of errors and reasons, the default weights, options and load, and adding,
  subtracting and scaling loads.
- In cells, an allowance that lets no more nodes hold a cell adds no steps. The two calls are
  compared under every limit on hosts of 9 nodes, and test/large.stet times them on one of 64.
- The search skips enough to finish on a few large hosts, of up to 1,024 nodes. In cells,
  test/large.stet allows a second for each number of cells on one hard host of 16 nodes, and ten
  seconds for each of two requests on 64.

To check all of this yourself, run `stet prove --thorough`, and then
`stet test --thorough --scripts`.
