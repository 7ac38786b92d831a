# numa

A Stet package that ranks the places where a guest's virtual CPUs and memory could go on a
simulated NUMA host. It weighs how far the CPUs are from the memory against how busy the nodes are,
and says why it passed over each node that it didn't use.

Add it to your project with `stet add PATH/TO/numa sim/numa`, and then:

```stet
import sim/numa { Guest, Host, Load, Node, Options }

fn main() {
  nodes = [
    Node { free_cores: 8, free_memory: 32, load: Load { cpu: 0.6, bandwidth: 0.5 } },
    Node { free_cores: 8, free_memory: 24, load: Load { cpu: 0.1 } },
    Node { free_cores: 2, free_memory: 8 },
  ]

  host = Host.new(nodes, [[10, 20, 30], [20, 10, 20], [30, 20, 10]])
  ranking = host.place(Guest { cpus: 4, memory: 16 }, Options { count: 1 })
  for placement in ranking.placements {
    score = placement.score
    Console.print("CPUs {placement.layout.cpus}, memory {placement.layout.memory}")
    Console.print("{score.total} = distance {score.distance} + load {score.load}")
  }

  for rejection in ranking.rejections {
    Console.print("not node {rejection.node}: {rejection.reason}")
  }
}
```
```
CPUs [0, 4, 0], memory [0, 16, 0]
11.125000 = distance 10.000000 + load 1.125000
not node 0: it would score 19.225000, and other placements rank higher
not node 2: it's short of 2 cores and 8 units of memory to hold the guest alone
```

demo/main.stet is a small scheduler that places one guest after another. Build it with
`stet build demo/main.stet -o tmp/demo`.

## The calls

| Call | What it does |
|-|-|
| `Host.new(nodes, distances, weights)` | Describes the host as it is now. The weights are optional. |
| `host.place(guest, options)` | Ranks placements that fit in what's free. The options are optional. |
| `host.place_overcommitted(guest, allowance, options)` | The same, but a node's free memory may fall to `allowance` below zero. |
| `host.score(layout)` | Scores a layout of your own, whether or not it would fit. |

- A node's number is its position in the list. `distances[a][b]` is from a CPU on a to memory on b.
- Memory is in any one unit that you like. Free memory is negative on a node that's overcommitted.
- A `Load` has `cpu`, `memory` and `bandwidth`, where 0 is idle and 1 is saturated. Loads can be
  added and scaled, as in `past * 0.8 + latest * 0.2`.
- So that scores are exact, cores and distances go up to 65,535, memory to 2^56, and each load and
  weight to 1,000. A guest needs at least one CPU and one unit of memory. A whole number that's out
  of range panics where you build the value, so test one from outside with, say, `Cores.of(n)`.

## Scores

Lower is better. Each CPU is taken to use all of the guest's memory evenly, and a score has two
parts, in millionths of a unit of distance, rounded down.

- `distance` is the mean distance from a CPU to the memory.
- `load` is the mean busyness of the CPUs' nodes. A node's busyness `b` is its load times the
  weights, which are 10 for CPU, 4 for memory and 6 for bandwidth unless you give others. The
  memory's nodes add the mean of `b / (1 + b)`, divided by the number of CPUs. That favors the less
  busy of two nodes that are equally far, and never favors the farther one.

## Rankings

A ranking has the best three placements, or as many as `count` asks for. Its first is the best
layout there is. So that the rest are real alternatives, each runs the CPUs on a different set of
nodes, takes all the free cores of all but one of them, and has the best memory for those CPUs.
Ties go to the lowest `cpu_nodes`, so `[0, 3]` comes before `[1, 2]`.

Each node that no placement in the ranking uses is rejected.

| Reason | It means |
|-|-|
| `:host_too_small(shortfall)` | All the nodes together can't hold the guest, so there are no placements. |
| `:full` | The node has no cores or memory to give. |
| `:too_small(shortfall)` | It can't hold the guest alone, and no placement that shares the guest with it made the ranking. |
| `:outranked(score)` | It could hold the whole guest, but the others rank higher. |
| `:not_tried` | It could hold the whole guest, but `max_steps` stopped the search first. |

**On a host of more than about 16 nodes, set `max_steps`.** The search is exact, so its time can
grow exponentially when a guest spans many nodes. `Options { max_steps: 1_000 }` stops it after that
many sets of nodes. You still get a placement if the guest fits, and `is_cut_short` says that there
may be better ones. We measured these times, most with bench/main.stet:

| Host | Guest | Time |
|-|-|-|
| 16 nodes | any that we tried | under 0.2 s, and mostly a few ms |
| 64 nodes in sockets | up to 16 nodes' worth | mostly under 1 s, and 13 s at worst |
| 32 or 64 nodes, with near ties or patternless distances | 8 nodes' worth | 8 s or far more, but under 0.3 s with 1,000 steps |
| 1,024 nodes | fits on any node | about 1 s |
| 1,024 nodes | 32 nodes' worth | 30 s with 1,000 steps |

## Overcommitting memory

`place_overcommitted` is the only call that gives a node more memory than it has free, and each
placement's `overcommit` says how much more. It's marked as an opt-out. Another package can't call
it without a grant, and a program can keep it to one module with a line in its limits:

    only src/main may use sim/numa.Host.place_overcommitted

## What's proved

For every host and guest, and whether or not the search is cut short:

- No placement gives a node more CPUs than it has free cores. `place` never gives a node more
  memory than it has free, and `place_overcommitted` stays within its allowance.
- A placement holds exactly the guest's CPUs and memory, and its `cpu_nodes` and `overcommit` agree
  with its layout.
- A score is never negative, and its parts add up to its total. It follows the formula above from
  each node's busyness. Working out busyness from a load and the weights is only tested.
- Moving memory to a node whose mean distance from the guest's CPUs is lower never raises the score.
- A ranking is in order of score and then of `cpu_nodes`, and is no longer than `count`.
- Every node is either used or rejected. A shortfall is exact, a full node has nothing to give, and
  an outranked node has room for the guest and reports a score no better than any in the ranking.
- Given values that are in range, no index is out of bounds and nothing overflows.

That a guest gets a placement whenever the host has room is checked on every call, which would
panic otherwise.

## What's only tested

- The first placement is the best of all layouts, and the rest are the next best alternatives. That's
  compared with trying every layout on small hosts, and with a search that skips nothing.
- An outranked node's score is that of the guest on that node alone.
- The search ends, and `max_steps` and `is_cut_short` work as described.
