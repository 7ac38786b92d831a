// Ranks placements on hosts as large as any real one, where trying every set of nodes wouldn't end.

import numa { Distance, Guest, Host, Load, Node, Options }
import random

data WrongRanking { host: Text }

// The nodes are busy to different degrees, and each has 16 cores and 64 units of memory free.
fn busy_host(size: Size, distance: fn(Int, Int) -> Distance) -> Host {
  var rng = random.new(1)
  nodes = List.filled_by(size, _ => {
    Node { free_cores: 16, free_memory: 64, load: Load { cpu: rng.float() } }
  })

  Host.new(nodes, List.filled_by(size, from => List.filled_by(size, to => distance(from, to))))
}

fn by_socket(from: Int, to: Int) -> Distance {
  if from == to { 10 } else if from / 4 == to / 4 { 12 } else { 32 }
}

fn scrambled(from: Int, to: Int) -> Distance {
  if from == to { 10 } else { 11 + (from * 7919 + to * to * 104_729 + from * to) % 41 }
}

fn main() {
  // Linux allows at most 1,024 nodes.
  largest = busy_host(1_024, by_socket)
  least_busy = largest.nodes.find_min_by(node => node.load.cpu) else panic("there are nodes")
  small = largest.place(Guest { cpus: 8, memory: 32 })
  if small.placements[0].cpu_nodes != [least_busy] or small.rejections.size != 1_021 {
    fail WrongRanking { host: "1,024 nodes" }
  }

  // The guest fills two sockets exactly.
  wide = busy_host(32, by_socket).place(Guest { cpus: 128, memory: 512 })
  if wide.is_cut_short or wide.placements[0].score.distance != 21.75 {
    fail WrongRanking { host: "32 nodes in sockets" }
  }

  options = Options { max_steps: 1_000 }
  quick = busy_host(64, scrambled).place(Guest { cpus: 500, memory: 2_000 }, options)
  if not quick.is_cut_short or quick.placements.size != 3 {
    fail WrongRanking { host: "64 scrambled nodes" }
  }
}
