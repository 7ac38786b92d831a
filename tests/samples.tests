// Hosts, calls and ways to read a ranking, for the tests to share.

import numa { Distance, Guest, Host, Load, Node, Options, Points, Ranking, Reason, Shortfall }
import random

pub const small = Guest { cpus: 4, memory: 16 }

pub fn node(free_cores: Int, free_memory: Int, cpu_load: F64 = 0.0) -> Node {
  Node { free_cores, free_memory, load: Load { cpu: cpu_load } }
}

pub fn host_of(nodes: [Node], distance: fn(Int, Int) -> Distance) -> Host {
  size = nodes.size
  Host.new(nodes, List.filled_by(size, from => List.filled_by(size, to => distance(from, to))))
}

// Nodes in a row, where a node's own memory is 10 away and each hop adds 10.
pub fn row_of(nodes: [Node]) -> Host { host_of(nodes, (from, to) => 10 + 10 * (from - to).abs()) }

// Nodes in sockets of this size. A node is 10 from itself, 12 from its socket and 21 from the rest.
pub fn sockets_of(size: Int, nodes: [Node]) -> Host {
  host_of(nodes, (from, to) => {
    if from == to { 10 } else if from / size == to / size { 12 } else { 21 }
  })
}

// A placement call, which is the marked one if it has an allowance.
pub data Question { guest: Guest, options: Options, allowance: Int? }

// `max_steps` takes the place of the one in the options, so that a test can try several.
pub fn Question.ask(self, host: Host, max_steps: Size? = none) -> Ranking {
  options = Options { ..@options, max_steps }
  allowance = @allowance else return host.place(@guest, options)
  host.place_overcommitted(@guest, allowance, options)
}

// The most memory that the call may put on each node.
pub fn Question.room(self, host: Host) -> List<Int> {
  host.nodes.map(node => max(node.free_memory + (@allowance else 0), 0))
}

// The CPUs' nodes and the score of each placement.
pub fn places(ranking: Ranking) -> List<(List<Size>, Points)> {
  ranking.placements.map(placement => (placement.cpu_nodes, placement.score.total))
}

pub fn reasons(ranking: Ranking) -> List<Reason> { ranking.rejections.map(it => it.reason) }

// Each rejected node's number, and its reason in words.
pub fn messages(ranking: Ranking) -> List<Text> {
  ranking.rejections.map(rejection => "{rejection.node}: {rejection.reason}")
}

// What these nodes lack for a guest, if anything. For the memory, it tries freeing more and more on
// each node in turn.
pub fn lack(nodes: [Node], guest: Guest, allowance: Int) -> Shortfall? {
  rooms = nodes.map(it => max(it.free_memory + allowance, 0))
  var memory = 0
  loop {
    gains = nodes.map(it => {
      max(it.free_memory + memory + allowance, 0) - max(it.free_memory + allowance, 0)
    })

    if gains.any(gain => rooms.sum() + gain >= guest.memory) { break }
    memory += 1
  }

  cores = max(guest.cpus - nodes.sum(it => Int(it.free_cores)), 0)
  if cores == 0 and memory == 0 { none } else { Shortfall { cores, memory } }
}

// The ranges are narrow so that ties, full nodes and overcommitted nodes are all common.
pub type Few = Int where 0 <= it <= 4
pub type SmallMemory = Int where -1 <= it <= 5
pub data SampleNode { cores: Few, memory: SmallMemory, load: [Few; 3], distances: [Few; 6] }
pub data SampleHost { nodes: [SampleNode; 6], missing: Few }

// It has from two to six nodes, and its distances needn't be symmetric or smallest within a node.
pub fn SampleHost.host(self) -> Host {
  samples = @nodes[@missing..]
  nodes = samples.map(sample => {
    [cpu, memory, bandwidth] = sample.load
    load = Load { cpu: F64(cpu), memory: F64(memory), bandwidth: F64(bandwidth) } / 10
    Node { free_cores: sample.cores, free_memory: sample.memory, load }
  })

  distances = samples.map(sample => {
    List<Distance>.filled_by(samples.size, to => sample.distances[to])
  })

  Host.new(nodes, distances)
}

// Its nodes are of a few kinds and sit in a few groups, so that many are alike or nearly so.
pub fn random_host(edit rng: random.Rng, size: Size) -> Host {
  kinds = List.filled_by(1 + rng.below(6), _ => {
    load = Load { cpu: F64(rng.below(3)) / 4 }
    Node { free_cores: rng.below(6), free_memory: rng.below(7) - 1, load }
  })

  group_count = 1 + rng.below(4)
  groups = List.filled_by(size, _ => rng.below(group_count))
  hops = List.filled_by(group_count, _ => List.filled_by(group_count, _ => 11 + rng.below(20)))
  var distances = List.filled_by(size, from => {
    List<Distance>.filled_by(size, to => if from == to {
      10
    } else {
      hops[groups[from]][groups[to]]
    })
  })

  for _ in 0..rng.below(3) { distances[rng.below(size)][rng.below(size)] = rng.below(40) }
  Host.new(List.filled_by(size, _ => kinds[rng.below(kinds.size)]), distances)
}
