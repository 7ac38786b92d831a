// Starting and stopping guests.

import numa { Guest, Host, Layout, LayoutError, Load, Node, NodeError, Options, default_weights }
import random
import ./samples { node, places, small, sockets_of }

const eighth = Load { cpu: 0.125 }
const most_memory = 1 << 56

fn pair(first: Node, second: Node, weights: Load = default_weights) -> Host {
  Host.new([first, second], [[10, 21], [21, 10]], weights)
}

fn idle_pair() -> Host { pair(node(8, 32), node(8, 32)) }

test "starting a guest takes its share off a copy of the host" {
  host = idle_pair()
  layout = host.place(small).placements[0].layout
  expect layout == Layout { cpus: [4, 0], memory: [16, 0] }

  started = host.start(layout, eighth)
  expect started.nodes == [node(4, 16, cpu_load: 0.5), node(8, 32)]
  expect places(started.place(small)) == [([1], 10), ([0], 15.208333)]
  expect host.nodes == [node(8, 32), node(8, 32)] and places(host.place(small))[0] == ([0], 10)
}

test "stopping a guest gives its share back" {
  layout = Layout { cpus: [4, 0], memory: [16, 0] }
  started = idle_pair().start(layout, eighth)
  expect started.stop(layout, eighth).nodes == [node(8, 32), node(8, 32)]
  expect started.nodes == [node(4, 16, cpu_load: 0.5), node(8, 32)]
}

test "a stop takes off only the load that I give, and doesn't check that the guest is running" {
  layout = Layout { cpus: [4], memory: [16] }
  stopped = sockets_of(1, [node(8, 32)]).start(layout, eighth).stop(layout)
  expect stopped.nodes == [node(8, 32, cpu_load: 0.5)]
  expect stopped.stop(layout).nodes == [node(12, 48, cpu_load: 0.5)]
}

test "the weights carry over" {
  host = pair(node(8, 32), node(8, 32), weights: Load { cpu: 2.0 })
  started = host.start(host.place(small).placements[0].layout, eighth)
  expect places(started.place(small)) == [([1], 10), ([0], 11.125)]

  stopped = started.stop(Layout { cpus: [0, 1], memory: [0, 1] })
  expect places(stopped.place(small)) == [([1], 10), ([0], 11.125)]
}

test "a layout of my own can fill a node, and adds no load unless I give one" {
  started = idle_pair().start(Layout { cpus: [8, 2], memory: [32, 0] })
  expect started.nodes == [node(0, 0), node(6, 32)]

  ranking = started.place(small)
  expect ranking.placements.map(it => it.layout) == [Layout { cpus: [0, 4], memory: [0, 16] }]
  expect ranking.rejections.map(it => (it.node, it.reason)) == [(0, :full)]
}

test "a guest in cells can be started, and leaves no room for a second" {
  host = pair(node(24, 256), node(24, 256))
  wide = Guest { cpus: 32, memory: 128 }
  options = Options { cells: :exactly(2) }
  started = host.start(host.place(wide, options).placements[0].layout)
  expect started.nodes == [node(8, 192), node(8, 192)]

  ranking = started.place(wide, options)
  expect ranking.placements.is_empty()
  expect ranking.rejections.map(it => "{it.reason}")
    == List.filled(2, "the whole host is short of 16 cores")
}

test "a node that's already overcommitted can still run CPUs, and get memory back" {
  started = pair(node(8, -8), node(8, 32)).start(Layout { cpus: [4, 0], memory: [0, 16] })
  expect started.nodes == [node(4, -8), node(8, 16)]
  expect started.stop(Layout { cpus: [2, 0], memory: [4, 0] }).nodes == [node(6, -4), node(8, 16)]
}

test "a load that rounding leaves just below zero is no error" {
  layout = Layout { cpus: [1, 0], memory: [1, 0] }
  (first, second) = (Load { cpu: 0.7 }, Load { cpu: 0.1 })
  both = idle_pair().start(layout, first).start(layout, second)
  emptied = both.stop(layout, first).stop(layout, second)
  expect -1e-15 < emptied.nodes[0].load.cpu < 0.0
  expect places(emptied.place(small)) == [([0], 10), ([1], 10)]
}

test "a guest that's just been started can be stopped, even from a load that's at a limit" {
  layout = Layout { cpus: [1, 0], memory: [1, 0] }
  tenths = F64(each(1..100)) / 10.0
  (before, added) = each((-0.000_001, tenths), (1000.0, -tenths))
  ones = Load {} + 1
  host = pair(Node { ..node(8, 32), load: ones * before }, node(8, 32))
  load = ones * added
  back = host.start(layout, load).stop(layout, load).nodes[0]
  expect back.free_cores == 8 and back.free_memory == 32
  expect (back.load.cpu - before).abs() < 1e-12
}

test "a guest with any load can be stopped again, from a load that's very near a limit" (
  seed: u64,
) {
  var rng = random.new(seed)
  for _ in 0..100 {
    layout = Layout { cpus: [1 + rng.below(8), 0], memory: [1, 0] }
    added = rng.float() * 125.0 * (0.1).powi(rng.below(24))
    margin = F64(rng.below(2)) * rng.float() * (0.1).powi(9 + rng.below(14))
    for (before, cpu) in [(-0.000_001 + margin, added), (1000.0 - margin, -added)] {
      host = pair(node(8, 32, cpu_load: before), node(8, 32))
      back = host.start(layout, Load { cpu }).stop(layout, Load { cpu }).nodes[0]
      expect back.free_cores == 8 and back.free_memory == 32
      expect (back.load.cpu - before).abs() < 1e-12
    }
  }
}

test "a guest whose memory is away from its CPUs can be stopped again, from loads at a limit" (
  seed: u64,
) {
  var rng = random.new(seed)
  ones = Load {} + 1
  for _ in 0..100 {
    layout = Layout { cpus: [1 + rng.below(8), 0], memory: [rng.below(33), 1 + rng.below(32)] }
    added = rng.float() * 125.0 * (0.1).powi(rng.below(24))
    for (before, part) in [(-0.000_001, added), (1000.0, -added)] {
      at_limit = Node { ..node(8, 32), load: ones * before }
      load = ones * part
      back = pair(at_limit, at_limit).start(layout, load).stop(layout, load)
      expect back.nodes.all(it => it.free_cores == 8 and it.free_memory == 32)
    }
  }
}

test "stopping a guest can't take a node outside the limits" {
  expect idle_pair()
    .stop(Layout { cpus: [0, 4], memory: [0, 16] }, eighth) fails NodeError.bad_load(1)

  layout = Layout { cpus: [1, 1], memory: [1, 1] }
  expect pair(node(65_535, 32), node(65_535, 32)).stop(layout) fails NodeError.bad_cores(0)
  expect pair(node(8, 32), node(8, most_memory)).stop(layout) fails NodeError.bad_memory(1)
  expect pair(node(65_534, 32), node(8, most_memory - 1)).stop(layout).nodes
    == [node(65_535, 33), node(9, most_memory)]
}

test "a plain start never gives a node more than it has free" {
  expect idle_pair().start(Layout { cpus: [0, 9], memory: [0, 1] }) fails NodeError.bad_cores(1)
  expect idle_pair().start(Layout { cpus: [1, 0], memory: [32, 33] }) fails NodeError.overcommitted(
    1
  )

  expect pair(node(8, -8), node(8, 0))
    .start(Layout { cpus: [1, 0], memory: [1, 1] }) fails NodeError.overcommitted(0)
}

test "an overcommitted placement needs the marked start, which keeps to its allowance" {
  host = pair(node(8, 12), node(0, -8))
  layout = host.place_overcommitted(small, allowance: 4).placements[0].layout
  expect layout == Layout { cpus: [4, 0], memory: [16, 0] }
  expect host.start(layout, eighth) fails NodeError.overcommitted(0)
  expect host.start_overcommitted(layout, 3, eighth) fails NodeError.overcommitted(0)

  started = host.start_overcommitted(layout, 4, eighth)
  expect started.nodes == [node(4, -4, cpu_load: 0.5), node(0, -8)]
  expect started.start_overcommitted(layout, 4) fails NodeError.overcommitted(0)
  expect started.stop(layout, eighth).nodes == host.nodes
}

test "the marked start overcommits no cores, and no memory beyond the limit" {
  layout = Layout { cpus: [9, 0], memory: [most_memory, 0] }
  expect idle_pair().start_overcommitted(layout, most_memory) fails NodeError.bad_cores(0)
  expect pair(node(9, -1), node(8, 32))
    .start_overcommitted(layout, most_memory) fails NodeError.bad_memory(0)

  expect pair(node(9, 0), node(8, 32)).start_overcommitted(layout, most_memory).nodes
    == [node(0, -most_memory), node(8, 32)]
}

test "a layout that can't be scored gives the error that scoring it does" {
  (layout, error) = each(
    (Layout { cpus: [4, 0, 0], memory: [16, 0, 0] }, LayoutError.wrong_node_count),
    (Layout { cpus: [4, 0], memory: [16] }, LayoutError.wrong_node_count),
    (Layout { cpus: [0, 0], memory: [16, 0] }, LayoutError.bad_cpu_total),
    (Layout { cpus: [65_535, 1], memory: [16, 0] }, LayoutError.bad_cpu_total),
    (Layout { cpus: [9, 0], memory: [0, 0] }, LayoutError.bad_memory_total),
    (Layout { cpus: [4, 0], memory: [most_memory, 1] }, LayoutError.bad_memory_total),
  )

  expect idle_pair().score(layout) fails LayoutError(found) and found == error
  expect idle_pair().start(layout) fails LayoutError(found) and found == error
  expect idle_pair().start_overcommitted(layout, 8) fails LayoutError(found) and found == error
  expect idle_pair().stop(layout) fails LayoutError(found) and found == error
}

test "the error names the lowest node that's outside the limits, whichever limit that is" {
  layout = Layout { cpus: [2, 9], memory: [1, 0] }
  expect idle_pair().start(layout, Load { memory: 500.1 }) fails NodeError.bad_load(0)
  expect pair(node(8, -most_memory), node(8, 32)).start(layout) fails NodeError.bad_memory(0)

  // Node 0 would be overcommitted, but that's within the limits.
  expect pair(node(8, 0), node(8, 32)).start(layout) fails NodeError.bad_cores(1)
}

test "a node is blamed for its cores, then its memory, then its load, and then for overcommitting" {
  heavy = Load {} + 2000
  (nine, eight) = (Layout { cpus: [9], memory: [1] }, Layout { cpus: [8], memory: [1] })
  at_limit = sockets_of(1, [node(8, -most_memory)])
  expect at_limit.start(nine, heavy) fails NodeError.bad_cores(0)
  expect at_limit.start(eight, heavy) fails NodeError.bad_memory(0)

  none_free = sockets_of(1, [node(8, 0)])
  expect none_free.start(eight, heavy) fails NodeError.bad_load(0)
  expect none_free.start(eight) fails NodeError.overcommitted(0)
}

fn loads(host: Host) -> List<(F64, F64, F64)> {
  host.nodes.map(it => (it.load.cpu, it.load.memory, it.load.bandwidth))
}

test "guests take turns on nodes that have only memory" {
  load = Load {} + 0.0625
  var host = sockets_of(1, [node(16, 0), node(0, 64), node(0, 64)])
  first = host.place(small).placements[0].layout
  expect first == Layout { cpus: [4, 0, 0], memory: [0, 16, 0] }

  host = host.start(first, load)
  expect loads(host) == [(0.25, 0.0, 0.0), (0.0, 0.25, 0.25), (0.0, 0.0, 0.0)]
  second = host.place(small).placements[0]
  expect second.layout.memory == [0, 0, 16] and second.score.total == 23.5

  for _ in 0..3 {
    host = host.start(host.place(small).placements[0].layout, load)
  }

  expect host.nodes.map(it => it.free_memory) == [0, 32, 32]
  expect loads(host) == [(1.0, 0.0, 0.0), (0.0, 0.5, 0.5), (0.0, 0.5, 0.5)]
}

test "memory and bandwidth loads are shared out as the memory is" {
  load = Load {} + 0.125
  crossed = Layout { cpus: [6, 2], memory: [8, 24] }
  started =
    each(idle_pair().start(crossed, load), idle_pair().start_overcommitted(crossed, 8, load))
  expect loads(started) == [(0.75, 0.25, 0.25), (0.25, 0.75, 0.75)]
  expect started.stop(crossed, load).nodes == idle_pair().nodes

  expect loads(idle_pair().start(Layout { cpus: [6, 2], memory: [24, 8] }, load))
    == [(0.75, 0.75, 0.75), (0.25, 0.25, 0.25)]
}

test "memory that isn't worth a whole number of CPUs still gets its share of the load" {
  host = sockets_of(1, List.filled(3, node(8, 32)))
  layout = Layout { cpus: [3, 0, 0], memory: [4, 4, 8] }
  load = Load {} + 0.25
  started = host.start(layout, load)
  expect loads(started) == [(0.75, 0.1875, 0.1875), (0.0, 0.1875, 0.1875), (0.0, 0.375, 0.375)]
  expect started.stop(layout, load).nodes == host.nodes
}

test "a bad CPU load is blamed on a node that runs the guest's CPUs" {
  cpu = each(-0.001, 250.001, F64.max_value(), F64.infinity(), -F64.infinity(), F64.nan())
  layout = Layout { cpus: [0, 4], memory: [16, 0] }
  expect idle_pair().start(layout, Load { cpu }) fails NodeError.bad_load(1)
}

test "a bad memory or bandwidth load is blamed on a node that has the guest's memory" {
  layout = Layout { cpus: [4, 0], memory: [0, 16] }
  expect idle_pair().stop(layout, Load { bandwidth: 0.125 }) fails NodeError.bad_load(1)

  bad = each(-0.001, 250.001, F64.max_value(), F64.infinity(), -F64.infinity(), F64.nan())
  load = each(Load { memory: bad }, Load { bandwidth: bad })
  expect idle_pair().start(layout, load) fails NodeError.bad_load(1)
}

test "a node's errors say what's wrong" {
  expect "{NodeError.bad_cores(1)}" == "node 1's free cores must stay from 0 to 65535"
  expect "{NodeError.bad_memory(2)}"
    == "node 2's free memory must stay from -72057594037927936 to 72057594037927936"

  expect "{NodeError.bad_load(3)}" == "each part of node 3's load must stay from 0 to 1000"
  expect "{NodeError.overcommitted(4)}"
    == "node 4's memory would be overcommitted by more than is allowed"
}
