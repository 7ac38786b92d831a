// A small scheduler. It places guests one after another on a host with two sockets, and only
// overcommits memory for a guest that wouldn't otherwise fit.

import numa { Distance, Guest, Host, Load, Node, Options, Ranking }

const distances: List<List<Distance>> = [
  [10, 12, 21, 21],
  [12, 10, 21, 21],
  [21, 21, 10, 12],
  [21, 21, 12, 10],
]

// What each of a guest's CPUs is expected to add to the host's load.
const load_per_cpu: Load = Load { cpu: 0.06, bandwidth: 0.03 }

// How many GiB a node may be overcommitted by.
const allowance = 8

fn print_ranking(ranking: Ranking) {
  for placement in ranking.placements {
    score = placement.score
    Console.print("  CPUs {placement.layout.cpus}, GiB {placement.layout.memory}")
    Console.print("    scores {score.total} = distance {score.distance} + load {score.load}")
  }

  for rejection in ranking.rejections {
    Console.print("  not node {rejection.node}: {rejection.reason}")
  }
}

fn main() {
  nodes: List<Node> = [
    Node { free_cores: 8, free_memory: 32, load: Load { cpu: 0.5, memory: 0.5, bandwidth: 0.7 } },
    Node { free_cores: 2, free_memory: 16, load: Load { cpu: 0.8, memory: 0.7, bandwidth: 0.4 } },
    Node { free_cores: 12, free_memory: 48, load: Load { cpu: 0.2, memory: 0.2, bandwidth: 0.1 } },
    Node { free_cores: 12, free_memory: 32, load: Load { cpu: 0.2, memory: 0.5, bandwidth: 0.2 } },
  ]

  var host = Host.new(nodes, distances)
  options = Options { count: 2 }
  for (cpus, memory) in [(4, 16), (16, 64), (8, 56)] {
    guest = Guest { cpus, memory }
    Console.print("A guest with {cpus} CPUs and {memory} GiB")
    ranking = host.place(guest, options)
    if ranking.placements.first() is some(best) {
      print_ranking(ranking)
      host = host.start(best.layout, load_per_cpu)
      continue
    }

    Console.print("  {ranking.rejections[0].reason}, so each node may go {allowance} GiB over")
    overcommitted = host.place_overcommitted(guest, allowance, options)
    print_ranking(overcommitted)
    if overcommitted.placements.first() is some(best) {
      host = host.start_overcommitted(best.layout, allowance, load_per_cpu)
    }
  }

  Console.print("Free GiB at the end: {host.nodes.map(node => node.free_memory)}")
}
