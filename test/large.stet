// Ranks placements on hosts as large as any real one, where trying every set of nodes wouldn't end.

import numa { Distance, Guest, Host, Layout, Load, Node, Options, Ranking, Shortfall }
import random

data WrongRanking { host: Text }
data WrongNodes {}
data TooSlow { nodes: Size, cpus: Int, took: Duration }

fn host_of(nodes: [Node], distance: fn(Int, Int) -> Distance) -> Host {
  size = nodes.size
  Host.new(nodes, List.filled_by(size, from => List.filled_by(size, to => distance(from, to))))
}

fn idle_nodes(size: Size) -> List<Node> {
  List.filled(size, Node { free_cores: 8, free_memory: 32 })
}

// The nodes are busy to different degrees, and each has 16 cores and 64 units of memory free.
fn busy_nodes(size: Size) -> List<Node> {
  var rng = random.new(1)
  List.filled_by(size, _ => {
    Node { free_cores: 16, free_memory: 64, load: Load { cpu: rng.float() } }
  })
}

fn by_socket(from: Int, to: Int) -> Distance {
  if from == to { 10 } else if from / 4 == to / 4 { 12 } else { 32 }
}

fn by_board(from: Int, to: Int) -> Distance {
  if from / 16 == to / 16 { min(by_socket(from, to), 21) } else { 32 }
}

fn scrambled(from: Int, to: Int) -> Distance {
  if from == to { 10 } else { 11 + (from * 7919 + to * to * 104_729 + from * to) % 41 }
}

fn place_within(limit: Duration, host: Host, guest: Guest, options: Options) -> Ranking {
  start = Clock.monotonic()
  ranking = host.place(guest, options)
  took = Clock.monotonic() - start
  if took > limit {
    fail TooSlow { nodes: host.nodes.size, cpus: guest.cpus, took }
  }

  ranking
}

// Linux allows at most 1,024 nodes.
fn check_most_nodes() {
  host = host_of(busy_nodes(1_024), by_socket)
  least_busy = host.nodes.find_min_by(node => node.load.cpu) else panic("there are nodes")
  ranking = host.place(Guest { cpus: 8, memory: 32 })
  if ranking.placements[0].cpu_nodes != [least_busy] or ranking.rejections.size != 1_021 {
    fail WrongRanking { host: "1,024 nodes" }
  }
}

// The guest fills two sockets exactly.
fn check_wide_guest() {
  ranking = host_of(busy_nodes(32), by_socket).place(Guest { cpus: 128, memory: 512 })
  if ranking.is_cut_short or ranking.placements[0].score.distance != 21.75 {
    fail WrongRanking { host: "32 nodes in sockets" }
  }
}

fn check_search_cut_short() {
  host = host_of(busy_nodes(64), scrambled)
  ranking = host.place(Guest { cpus: 500, memory: 2_000 }, Options { max_steps: 1_000 })
  if not ranking.is_cut_short or ranking.placements.size != 3 {
    fail WrongRanking { host: "64 scrambled nodes" }
  }
}

// Each node is farthest from itself, so the bound skips almost nothing, and no two nodes are twins.
fn check_cells_on_16_nodes() {
  host =
    host_of(idle_nodes(16), (from, to) => if from == to { 65_535 } else { scrambled(from, to) })
  for count in 1..=16 {
    guest = Guest { cpus: 8 * count, memory: 32 * count }
    ranking = place_within(1s, host, guest, Options { cells: :exactly(count) })
    if ranking.is_cut_short or ranking.placements[0].cpu_nodes.size != count {
      fail WrongRanking { host: "16 nodes, in {count} cells" }
    }
  }
}

fn check_cells_on_64_nodes() {
  host = host_of(idle_nodes(64), (from, to) => min(by_socket(from, to), 21))
  four = place_within(10s, host, Guest { cpus: 32, memory: 128 }, Options { cells: :exactly(4) })
  if four.placements.map(it => it.cpu_nodes) != [[0, 1, 2, 3], [4, 5, 6, 7], [8, 9, 10, 11]]
      or four.placements.any(it => it.score.total != 11.5) {
    fail WrongRanking { host: "64 nodes, in four cells" }
  }

  options = Options { cells: :fewest, max_steps: 0 }
  layout = place_within(10s, host, Guest { cpus: 256, memory: 1_024 }, options).placements[0].layout
  if layout.cpus.count(cpus => cpus == 8) != 32
      or layout.memory != layout.cpus.map(cpus => 4 * cpus) {
    fail WrongRanking { host: "64 nodes, in the fewest cells" }
  }
}

// Every node can hold a cell without the allowance, and their loads make for many near ties.
fn check_needless_allowance() {
  nodes = List.filled_by(64, number => {
    Node { free_cores: 16, free_memory: 64, load: Load { cpu: F64(37 * number % 64) / 2_000.0 } }
  })

  host = host_of(nodes, by_board)
  guest = Guest { cpus: 128, memory: 512 }
  options = Options { cells: :exactly(16) }
  var start = Clock.monotonic()
  plain = host.place(guest, options)

  // This leaves room for a noisy machine.
  limit = (Clock.monotonic() - start) * 3 + 1s
  boards = [0, 32, 16].map(first => List<Size>.filled_by(16, at => first + at))
  if plain.placements.map(it => it.cpu_nodes) != boards
      or plain.placements.map(it => "{it.score.total}") != ["18.773457", "18.773461", "18.793577"]
      or plain.placements.any(it => it.overcommit.sum() > 0) {
    fail WrongRanking { host: "64 nodes on boards, in 16 cells" }
  }

  for allowance in [8, 64, 1 << 56] {
    start = Clock.monotonic()
    marked = host.place_overcommitted(guest, allowance, options)
    took = Clock.monotonic() - start
    if marked != plain {
      fail WrongRanking { host: "64 nodes, with an allowance of {allowance}" }
    }

    if took > limit { fail TooSlow { nodes: 64, cpus: guest.cpus, took } }
  }
}

// The guest has as many CPUs and as much memory as a layout can hold, spread over every node.
fn check_largest_guest() {
  nodes = List.filled(1_024, Node { free_cores: 64, free_memory: 1 << 46 })
  host = host_of(nodes, by_socket)
  layout = Layout {
    cpus: List.filled_by(1_024, node => if node == 0 { 63 } else { 64 }),
    memory: List.filled(1_024, 1 << 46),
  }

  load_per_cpu = Load { cpu: 0.125, memory: 0.25 }
  load = Load { cpu: 8.0, memory: 0.25 * 65_535.0 / 1_024.0 }
  started = host.start(layout, load_per_cpu)
  if started.nodes[1_023] != (Node { free_cores: 0, free_memory: 0, load })
      or started.stop(layout, load_per_cpu).nodes != nodes {
    fail WrongNodes {}
  }
}

// Every node is as far below zero as it can be, but for one that's a unit nearer.
fn check_largest_shortfall() {
  most = 1 << 56
  var nodes = List.filled(1_024, Node { free_cores: 64, free_memory: -most })
  nodes[700].free_memory += 1
  host = host_of(nodes, by_socket)
  ranking = host.place(Guest { cpus: 65_535, memory: most })
  if ranking.rejections[0].reason != :host_too_small(Shortfall { cores: 0, memory: 2 * most - 1 }) {
    fail WrongRanking { host: "1,024 overcommitted nodes" }
  }
}

fn main() {
  check_most_nodes()
  check_wide_guest()
  check_search_cut_short()
  check_cells_on_16_nodes()
  check_cells_on_64_nodes()
  check_needless_allowance()
  check_largest_guest()
  check_largest_shortfall()
}
