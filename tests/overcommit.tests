import numa { Guest, Layout }
import ./samples { node, places, row_of, small, sockets_of }

test "only the marked call places a guest whose memory isn't free" {
  host = row_of([node(4, 8)])
  guest = Guest { cpus: 4, memory: 10 }
  expect host.place(guest).placements.is_empty()
  expect host.place_overcommitted(guest, allowance: 1).placements.is_empty()

  placement = host.place_overcommitted(guest, allowance: 2).placements[0]
  expect placement.layout.memory == [10] and placement.overcommit == [2]
}

test "cores are never overcommitted" {
  ranking = row_of([node(4, 8)]).place_overcommitted(Guest { cpus: 5, memory: 1 }, allowance: 99)
  expect ranking.placements.is_empty()
}

test "what's already overcommitted counts against the allowance" {
  host = row_of([node(4, -3), node(0, 9)])
  placement = host.place_overcommitted(Guest { cpus: 4, memory: 6 }, allowance: 5).placements[0]
  expect placement.layout.memory == [2, 4] and placement.overcommit == [2, 0]
}

test "nothing is overcommitted while memory that's as good is free" {
  host = row_of([node(4, 8), node(4, 8)])
  placement = host.place_overcommitted(Guest { cpus: 8, memory: 16 }, allowance: 8).placements[0]
  expect placement.layout.memory == [8, 8] and placement.overcommit == [0, 0]
}

test "memory that's equally good is overcommitted on the lowest node first" {
  host = row_of([node(4, 8), node(4, 8)])
  placement = host.place_overcommitted(Guest { cpus: 8, memory: 21 }, allowance: 4).placements[0]
  expect placement.layout.memory == [12, 9] and placement.overcommit == [4, 1]
}

test "the marked call overcommits a guest that fits, if that scores better by however little" {
  host = sockets_of(1, [node(8, 32), node(8, 32, cpu_load: 0.001)])
  guest = Guest { cpus: 16, memory: 64 }
  plain = host.place(guest).placements[0]
  expect plain.layout == Layout { cpus: [8, 8], memory: [32, 32] }
    and plain.score.total == 15.505309

  marked = host.place_overcommitted(guest, allowance: 32).placements[0]
  expect marked.layout == Layout { cpus: [8, 8], memory: [64, 0] } and marked.score.total == 15.505
  expect marked.overcommit == [32, 0]
}

test "the marked call overcommits a lower node to win a tie" {
  host = sockets_of(1, [node(8, 0), node(8, 32)])
  marked = host.place_overcommitted(small, allowance: 16)
  expect places(marked) == [([0], 10), ([1], 10)]
  expect marked.placements.map(it => it.overcommit) == [[16, 0], [0, 0]]

  plain = host.place(small)
  expect places(plain) == [([1], 10), ([0], 21)]
  expect plain.placements[1].layout == Layout { cpus: [4, 0], memory: [0, 16] }
}

test "the largest allowance doesn't overflow" {
  guest = Guest { cpus: 1, memory: 1 << 56 }
  host = row_of([node(1, -(1 << 56)), node(1, 1 << 56)])
  expect host.place_overcommitted(guest, allowance: 1 << 56).placements[0].overcommit == [0, 0]
}
