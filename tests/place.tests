import numa { Guest, Host, Layout, Load, Node, Options }
import ./samples { messages, node, places, row_of, small }

test "a guest that fits on one node goes to the least busy" {
  host =
    row_of([node(8, 16, cpu_load: 0.5), node(8, 16, cpu_load: 0.1), node(8, 16, cpu_load: 0.3)])
  ranking = host.place(Guest { cpus: 4, memory: 16 })
  expect places(ranking) == [([1], 11.125), ([2], 13.1875), ([0], 15.208333)]
  expect ranking.placements[0].layout.cpus == [0, 4, 0]
  expect ranking.placements[0].layout.memory == [0, 16, 0]
}

test "by default, the search gives three placements and is never cut short" {
  expect Options {} == Options { count: 3, max_steps: none }
}

test "distance is weighed against load" {
  guest = Guest { cpus: 2, memory: 4 }
  expect places(row_of([node(2, 4, cpu_load: 0.9), node(2, 0)]).place(guest))
    == [([0], 19.45), ([1], 20.45)]
  expect places(row_of([node(2, 4, cpu_load: 1.1), node(2, 0)]).place(guest))
    == [([1], 20.458333), ([0], 21.458333)]
}

test "memory spills to the nearest node, and then to the least busy" {
  host = row_of([node(0, 4, cpu_load: 0.9), node(2, 4), node(0, 4, cpu_load: 0.8), node(0, 9)])
  expect host.place(Guest { cpus: 2, memory: 10 }).placements[0].layout.memory == [2, 4, 4, 0]
}

test "memory goes to the node that's nearest from the CPUs, however far the way back is" {
  nodes = [node(8, 0), node(0, 32), node(0, 32)]
  ranking = Host.new(nodes, [[10, 30, 15], [11, 10, 21], [40, 21, 10]]).place(small)
  expect places(ranking) == [([0], 15)]
  expect ranking.placements[0].layout == Layout { cpus: [4, 0, 0], memory: [0, 0, 16] }
  expect messages(ranking) == ["1: it's short of 4 cores to hold the guest alone"]
}

test "a guest that's too large for a node spans the nearest ones" {
  host = row_of([node(4, 8), node(0, 0), node(4, 8), node(4, 8)])
  best = host.place(Guest { cpus: 6, memory: 12 }).placements[0]
  expect best.layout.cpus == [0, 0, 4, 2] and best.layout.memory == [0, 0, 8, 4]
}

test "ties go to the lowest node numbers" {
  nodes = List.filled(4, node(4, 8))
  host = Host.new(nodes, List.filled(4, [10, 10, 10, 10]))
  expect places(host.place(Guest { cpus: 4, memory: 8 })) == [([0], 10), ([1], 10), ([2], 10)]

  wide = host.place(Guest { cpus: 6, memory: 9 }, Options { count: 99 })
  expect places(wide)
    == [([0, 1], 10), ([0, 2], 10), ([0, 3], 10), ([1, 2], 10), ([1, 3], 10), ([2, 3], 10)]
  expect wide.placements[0].layout.cpus == [4, 2, 0, 0]
  expect wide.placements[0].layout.memory == [8, 1, 0, 0]
}

test "CPUs aren't spread over an extra node just to win a tie" {
  nodes = [node(4, 0, cpu_load: 0.1), node(4, 0, cpu_load: 0.1), node(2, 1)]
  host = Host.new(nodes, List.filled(3, [10, 10, 10]))
  best = host.place(Guest { cpus: 4, memory: 1 }).placements[0]
  expect best.layout.cpus == [2, 0, 2]
  expect host.score(Layout { cpus: [1, 1, 2], memory: [0, 0, 1] }) == best.score
}

test "CPUs aren't spread over nodes that could each hold them, even to beat an alternative" {
  host = row_of([node(4, 8), node(4, 8), node(4, 8, cpu_load: 1.0)])
  ranking = host.place(Guest { cpus: 4, memory: 8 })
  expect places(ranking) == [([0], 10), ([1], 10), ([2], 20.227272)]
  spread = host.score(Layout { cpus: [3, 1, 0], memory: [8, 0, 0] })
  expect spread.total < ranking.placements[2].score.total
}

test "a guest can take all that's free, and no more" {
  host = row_of([node(3, 5), node(2, -4), node(0, 2)])
  whole = host.place(Guest { cpus: 5, memory: 7 })
  expect places(whole) == [([0, 1], 17.428571)] and whole.placements[0].layout.memory == [5, 0, 2]
  expect host.place(Guest { cpus: 6, memory: 7 }).placements.is_empty()
  expect host.place(Guest { cpus: 5, memory: 8 }).placements.is_empty()
}

test "the largest guest fits on the largest nodes" {
  most = Load {} + 1000
  nodes = List.filled(130, Node { free_cores: 65_535, free_memory: 1 << 56, load: most })
  host = Host.new(nodes, List.filled(130, List.filled(130, 65_535)), most)
  expect places(host.place(Guest { cpus: 65_535, memory: 1 << 56 }))
    == [([0], 3_065_535.000015), ([1], 3_065_535.000015), ([2], 3_065_535.000015)]
}
