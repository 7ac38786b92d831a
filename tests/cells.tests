import numa { CellError, Guest, Host, Layout, Options, Ranking, Shortfall }
import ./samples { messages, node, places, sockets_of }

const fewest: Options = Options { cells: :fewest }

fn in_cells(count: Int) -> Options { Options { cells: :exactly(count) } }

fn layouts(ranking: Ranking) -> List<Layout> { ranking.placements.map(it => it.layout) }

test "a wide guest gets equal cells, but only if it asks for them" {
  host = sockets_of(1, [node(24, 256), node(24, 256)])
  guest = Guest { cpus: 32, memory: 128 }
  ranking = host.place(guest, each(in_cells(2), fewest))
  expect layouts(ranking) == [Layout { cpus: [16, 16], memory: [64, 64] }]
  expect places(ranking) == [([0, 1], 15.5)] and ranking.rejections.is_empty()

  packed = host.place(guest)
  expect layouts(packed) == [Layout { cpus: [24, 8], memory: [128, 0] }]
  expect places(packed) == [([0, 1], 12.75)]
}

test "cells that are near each other, on idle nodes, rank higher" {
  host = sockets_of(2, [node(8, 32, 1.0), node(8, 32), node(8, 32), node(8, 32)])
  guest = Guest { cpus: 8, memory: 32 }
  three = host.place(guest, in_cells(2))
  expect places(three) == [([2, 3], 11), ([1, 2], 15.5), ([1, 3], 15.5)]
  expect messages(three) == ["0: it could hold a cell, but other placements rank higher"]

  four = host.place(guest, Options { ..in_cells(2), count: 4 })
  expect places(four) == places(three) + [([0, 1], 16.056818)] and four.rejections.is_empty()
  expect four.placements[3].score.distance == 11 and four.placements[3].score.load == 5.056818
}

fn uneven_host() -> Host {
  sockets_of(2, [node(8, 32), node(8, 10), node(0, 0), node(2, 64)])
}

test "each node says why the cells don't fit" {
  ranking = uneven_host().place(Guest { cpus: 8, memory: 32 }, in_cells(2))
  expect ranking.placements.is_empty()
  expect messages(ranking) == [
    "0: it could hold a cell, but 1 more node is needed",
    "1: it's short of 6 units of memory to hold a cell",
    "2: it has no cores or memory to give",
    "3: it's short of 2 cores to hold a cell",
  ]
}

test "a host that's too small for the whole guest says so first" {
  ranking = uneven_host().place(Guest { cpus: 20, memory: 32 }, in_cells(2))
  expect ranking.placements.is_empty() and ranking.rejections.size == 4
  expect ranking.rejections.all(
    it => it.reason == :host_too_small(Shortfall { cores: 2, memory: 0 })
  )
}

test "the marked call adds its allowance to what a cell may take" {
  guest = Guest { cpus: 8, memory: 32 }
  enough = uneven_host().place_overcommitted(guest, 6, in_cells(2))
  expect layouts(enough) == [Layout { cpus: [4, 4, 0, 0], memory: [16, 16, 0, 0] }]
  expect places(enough) == [([0, 1], 11)] and enough.placements[0].overcommit == [0, 6, 0, 0]
  expect messages(enough) == [
    "2: it's short of 4 cores and 10 units of memory to hold a cell",
    "3: it's short of 2 cores to hold a cell",
  ]

  too_little = uneven_host().place_overcommitted(guest, 5, in_cells(2))
  expect too_little.placements.is_empty()
  expect messages(too_little)[1] == "1: it's short of 1 unit of memory to hold a cell"
}

test "cells overcommit idle nodes sooner than use a busy one, but only in the marked call" {
  host = sockets_of(1, [node(8, 32, cpu_load: 0.5), node(8, 12), node(8, 8), node(8, 32)])
  guest = Guest { cpus: 8, memory: 32 }
  marked = host.place_overcommitted(guest, 8, in_cells(2))
  expect places(marked) == [([1, 2], 15.5), ([1, 3], 15.5), ([2, 3], 15.5)]
  expect marked.placements.map(it => it.overcommit) == [[0, 4, 8, 0], [0, 4, 0, 0], [0, 0, 8, 0]]
  expect messages(marked) == ["0: it could hold a cell, but other placements rank higher"]

  plain = host.place(guest, in_cells(2))
  expect places(plain) == [([0, 3], 18.052083)]
  expect messages(plain) == [
    "1: it's short of 4 units of memory to hold a cell",
    "2: it's short of 8 units of memory to hold a cell",
  ]
}

fn even_host() -> Host { sockets_of(2, List.filled(4, node(6, 32))) }

test "the fewest cells that fit divide both the CPUs and the memory" {
  ranking = even_host().place(Guest { cpus: 18, memory: 48 }, fewest)
  expect places(ranking) == [([0, 1, 2], 15.333333), ([0, 1, 3], 15.333333), ([0, 2, 3], 15.333333)]
  expect layouts(ranking)[0] == Layout { cpus: [6, 6, 6, 0], memory: [16, 16, 16, 0] }
}

test "if no number of cells fits, the answer is that for the largest that divides" {
  guest = Guest { cpus: 18, memory: 64 }
  ranking = even_host().place(guest, fewest)
  expect ranking == even_host().place(guest, in_cells(2))
  expect ranking.placements.is_empty() and ranking.rejections.size == 4
  expect ranking.rejections.all(
    it => it.reason == :too_small_for_cell(Shortfall { cores: 3, memory: 0 })
  )
}

test "the fewest cells are chosen even if more would score better" {
  host = sockets_of(2, [node(4, 16), node(4, 16), node(8, 32, 1.0)])
  guest = Guest { cpus: 8, memory: 32 }
  expect places(host.place(guest, fewest)) == [([2], 20.113636)]
  expect places(host.place(guest, in_cells(2)))[0] == ([0, 1], 11)
}

test "the allowance counts toward the fewest cells that fit" {
  host = sockets_of(2, [node(8, 16), node(4, 16)])
  guest = Guest { cpus: 8, memory: 32 }
  expect host.place_overcommitted(guest, 15, fewest).placements[0].overcommit == [0, 0]
  expect host.place_overcommitted(guest, 16, fewest).placements[0].overcommit == [16, 0]
}

test "a number that doesn't divide the guest is an error, whatever the host" {
  host = each(even_host(), sockets_of(1, [node(0, 0)]))
  guest = Guest { cpus: 18, memory: 64 }
  expect host.place(guest, in_cells(3)) fails :memory_does_not_divide
  expect host.place_overcommitted(guest, 9, in_cells(3)) fails :memory_does_not_divide

  options = in_cells(each(4, 5, 36, Int.max_value()))
  expect host.place(guest, options) fails :cpus_do_not_divide
  expect host.place_overcommitted(guest, 9, options) fails :cpus_do_not_divide
}

test "an error says what doesn't divide" {
  expect "{CellError.cpus_do_not_divide}" == "the number of cells doesn't divide the guest's CPUs"
  expect "{CellError.memory_does_not_divide}"
    == "the number of cells doesn't divide the guest's memory"
}

test "more cells than nodes is no error" {
  five = even_host().place(Guest { cpus: 10, memory: 30 }, in_cells(5))
  expect five.placements.is_empty() and five.rejections.size == 4
  expect five.rejections.all(rejection => rejection.reason == :too_few_nodes(1))

  ten = even_host().place(Guest { cpus: 10, memory: 30 }, in_cells(10))
  expect messages(ten)[0] == "0: it could hold a cell, but 6 more nodes are needed"
}

test "one cell needs its cores and its memory on the same node" {
  host = sockets_of(1, [node(8, 8), node(0, 64)])
  guest = Guest { cpus: 4, memory: 16 }
  ranking = host.place(guest, in_cells(1))
  expect ranking.placements.is_empty()
  expect messages(ranking) == [
    "0: it's short of 8 units of memory to hold a cell",
    "1: it's short of 4 cores to hold a cell",
  ]

  expect layouts(host.place(guest)) == [Layout { cpus: [4, 0], memory: [8, 8] }]
}

test "a search that's cut short doesn't say that a node is outranked" {
  ranking = even_host().place(Guest { cpus: 3, memory: 3 }, Options { ..in_cells(3), max_steps: 0 })
  expect ranking.is_cut_short and places(ranking) == [([0, 1, 2], 15.333333)]
  expect messages(ranking) == ["3: it could hold a cell, but the search stopped first"]
}

test "a node that's already overcommitted only has what's left of the allowance" {
  host = sockets_of(1, [node(4, -3), node(4, -9)])
  ranking = host.place_overcommitted(Guest { cpus: 4, memory: 2 }, 5, in_cells(1))
  expect ranking.placements.map(it => it.overcommit) == [[2, 0]]
  expect messages(ranking) == ["1: it's short of 6 units of memory to hold a cell"]
}

test "the largest guest and allowance don't overflow" {
  most = 1 << 56
  host = sockets_of(1, [node(65_535, -most), node(65_535, most), node(65_535, 0)])
  ranking = host.place_overcommitted(Guest { cpus: 65_534, memory: most }, most, in_cells(2))
  expect ranking.placements.map(it => it.overcommit) == [[0, 0, most / 2]]
  expect host.place(Guest { cpus: 65_535, memory: most }, fewest).placements[0].cpu_nodes == [1]
}
