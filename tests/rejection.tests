import numa { Guest, Layout, Options, Reason, Shortfall }
import ./samples { messages, node, places, reasons, row_of, small, sockets_of }

test "each unused node says why" {
  host = row_of([node(4, 8), node(0, -1), node(3, 8), node(4, 6), node(0, 7), node(4, 8)])
  expect messages(host.place(Guest { cpus: 4, memory: 8 }, Options { count: 1 })) == [
    "1: it has no cores or memory to give",
    "2: it's short of 1 core to hold the guest alone",
    "3: it's short of 2 units of memory to hold the guest alone",
    "4: it's short of 4 cores and 1 unit of memory to hold the guest alone",
    "5: it would score 10.000000, and other placements rank higher",
  ]
}

test "a node that gives only memory or only cores isn't rejected" {
  expect row_of([node(4, 0), node(0, 8)]).place(Guest { cpus: 4, memory: 8 }).rejections.is_empty()
}

test "a host that's too small says what it lacks" {
  ranking = row_of([node(2, 5), node(1, -4)]).place(Guest { cpus: 4, memory: 8 })
  expect ranking.placements.is_empty() and ranking.rejections.size == 2
  expect ranking.rejections[1].reason == :host_too_small(Shortfall { cores: 1, memory: 3 })
  expect messages(ranking)[0] == "0: the whole host is short of 1 core and 3 units of memory"
}

test "a node that wasn't tried says so" {
  expect "{Reason.not_tried}" == "the search stopped before trying it"
}

fn host_lacks(memory: Int) -> Reason { :host_too_small(Shortfall { cores: 0, memory }) }

test "a shortfall includes what the node is overcommitted by, less the allowance" {
  host = sockets_of(1, [node(8, -24)])
  expect reasons(host.place(small)) == [host_lacks(40)]
  expect reasons(host.place_overcommitted(small, 16)) == [host_lacks(24)]
  expect reasons(host.place_overcommitted(small, 32)) == [host_lacks(8)]
  expect host.place_overcommitted(small, 40).placements.map(it => it.overcommit) == [[16]]
}

test "a shortfall can be above the limit on memory" {
  host = sockets_of(1, [node(8, -(1 << 56))])
  ranking = host.place(Guest { cpus: 4, memory: 1 << 56 }, Options { cells: each(none, :fewest) })
  expect reasons(ranking).map(reason => "{reason}")
    == ["the whole host is short of 144,115,188,075,855,872 units of memory"]
}

test "an overcommitted node says what it would take to hold the guest or a cell" {
  host = sockets_of(1, [node(8, -24), node(8, 32)])
  alone = host.place(small, Options { count: 1 })
  expect places(alone) == [([1], 10)]
  expect reasons(alone) == [:too_small(Shortfall { cores: 0, memory: 40 })]

  in_cells = host.place(small, Options { cells: :exactly(2) })
  expect in_cells.placements.is_empty()
  expect reasons(in_cells)
    == [:too_small_for_cell(Shortfall { cores: 0, memory: 32 }), :too_few_nodes(1)]
}

test "an overcommitted node with no cores is full" {
  host = sockets_of(1, [node(0, -24), node(8, 32)])
  expect reasons(host.place(small, Options { cells: each(none, :exactly(2)) }))[0] == :full
}

test "a node with no cores is only full until the allowance gives it room" {
  host = sockets_of(1, [node(8, 32), node(0, -8)])
  lacking = Shortfall { cores: 4, memory: 15 }
  (allowance, options, reason) = each(
    (8, Options {}, Reason.full),
    (9, Options {}, Reason.too_small(lacking)),
    (8, Options { cells: :exactly(1) }, Reason.full),
    (9, Options { cells: :exactly(1) }, Reason.too_small_for_cell(lacking)),
  )

  ranking = host.place_overcommitted(small, allowance, options)
  expect ranking.placements.map(it => it.layout) == [Layout { cpus: [4, 0], memory: [16, 0] }]
  expect ranking.rejections.map(it => (it.node, it.reason)) == [(1, reason)]
}

test "stopping a guest as large as the shortfall makes room, and a smaller one doesn't" {
  host = sockets_of(1, [node(4, -24)])
  expect reasons(host.place(small)) == [host_lacks(40)]
  expect reasons(host.stop(Layout { cpus: [4], memory: [39] }).place(small)) == [host_lacks(1)]

  ranking = host.stop(Layout { cpus: [4], memory: [40] }).place(small)
  expect places(ranking) == [([0], 10)] and ranking.placements[0].overcommit == [0]
}

test "the whole host's shortfall is freed where that takes the least" {
  (other, lacking) = each((8, 8), (0, 16), (-4, 20))
  nodes = [node(8, -24), node(8, other)]
  host = sockets_of(1, each(copy nodes[..], nodes.reversed()))
  expect reasons(host.place(small)) == List.filled(2, host_lacks(lacking))
}

test "a host that only lacks cores is short of no memory" {
  ranking = sockets_of(1, [node(8, -24), node(8, 32)]).place(Guest { cpus: 20, memory: 16 })
  expect reasons(ranking) == List.filled(2, :host_too_small(Shortfall { cores: 4, memory: 0 }))
}
