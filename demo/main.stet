// A small scheduler. It places guests one after another on a host with two sockets, and only
// overcommits memory for a guest that wouldn't otherwise fit.

import numa { Distance, Guest, Host, Load, Node, Options, Placement, Ranking }

const distances: List<List<Distance>> = [
  [10, 12, 21, 21],
  [12, 10, 21, 21],
  [21, 21, 10, 12],
  [21, 21, 12, 10],
]

// What each of a guest's CPUs is expected to add to its node's load.
const load_per_cpu: Load = Load { cpu: 0.06, bandwidth: 0.03 }

fn print_ranking(ranking: Ranking) {
  for placement in ranking.placements {
    score = placement.score
    Console.print("  CPUs {placement.layout.cpus}, GiB {placement.layout.memory}")
    Console.print("    scores {score.total} = distance {score.distance} + load {score.load}")
  }

  for rejection in ranking.rejections {
    Console.print("  not node {rejection.node}: {rejection.reason}")
  }
}

fn start_guest(edit nodes: List<Node>, placement: Placement) {
  for number in 0..nodes.size {
    edit node = nodes[number]
    node.free_cores -= placement.layout.cpus[number]
    node.free_memory -= placement.layout.memory[number]
    node.load += load_per_cpu * F64(placement.layout.cpus[number])
  }
}

fn main() {
  var nodes: List<Node> = [
    Node { free_cores: 8, free_memory: 32, load: Load { cpu: 0.5, memory: 0.5, bandwidth: 0.7 } },
    Node { free_cores: 2, free_memory: 16, load: Load { cpu: 0.8, memory: 0.7, bandwidth: 0.4 } },
    Node { free_cores: 12, free_memory: 48, load: Load { cpu: 0.2, memory: 0.2, bandwidth: 0.1 } },
    Node { free_cores: 12, free_memory: 32, load: Load { cpu: 0.2, memory: 0.5, bandwidth: 0.2 } },
  ]

  options = Options { count: 2 }
  for (cpus, memory) in [(4, 16), (16, 64), (8, 56)] {
    guest = Guest { cpus, memory }
    host = Host.new(nodes, distances)
    Console.print("A guest with {cpus} CPUs and {memory} GiB")
    var ranking = host.place(guest, options)
    if ranking.placements.is_empty() {
      Console.print("  {ranking.rejections[0].reason}, so each node may go 8 GiB over")
      ranking = host.place_overcommitted(guest, allowance: 8, options: options)
    }

    print_ranking(ranking)
    if ranking.placements.first() is some(best) { start_guest(edit nodes, best) }
  }

  Console.print("Free GiB at the end: {nodes.map(node => node.free_memory)}")
}
