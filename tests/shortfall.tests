// Shortfalls of memory on nodes that are already overcommitted.

import numa { Guest, Options, Ranking, Reason, Shortfall }
import ./samples { node, sockets_of }

const small = Guest { cpus: 4, memory: 16 }

fn reasons(ranking: Ranking) -> List<Reason> { ranking.rejections.map(it => it.reason) }

fn host_lacks(memory: Int) -> Reason { :host_too_small(Shortfall { cores: 0, memory }) }

test "a shortfall includes what the node is overcommitted by, less the allowance" {
  host = sockets_of(1, [node(8, -24)])
  expect reasons(host.place(small)) == [host_lacks(40)]
  expect reasons(host.place_overcommitted(small, 16)) == [host_lacks(24)]
  expect reasons(host.place_overcommitted(small, 32)) == [host_lacks(8)]
  expect host.place_overcommitted(small, 40).placements.map(it => it.overcommit) == [[16]]
}

test "a shortfall can be above the limit on memory" {
  host = sockets_of(1, [node(8, -(1 << 56))])
  ranking = host.place(Guest { cpus: 4, memory: 1 << 56 }, Options { cells: each(none, :fewest) })
  expect reasons(ranking).map(reason => "{reason}")
    == ["the whole host is short of 144,115,188,075,855,872 units of memory"]
}

test "an overcommitted node says what it would take to hold the guest or a cell" {
  host = sockets_of(1, [node(8, -24), node(8, 32)])
  alone = host.place(small, Options { count: 1 })
  expect alone.placements.map(it => it.cpu_nodes) == [[1]]
  expect reasons(alone) == [:too_small(Shortfall { cores: 0, memory: 40 })]

  in_cells = host.place(small, Options { cells: :exactly(2) })
  expect in_cells.placements.is_empty()
  expect reasons(in_cells)
    == [:too_small_for_cell(Shortfall { cores: 0, memory: 32 }), :too_few_nodes(1)]
}

test "an overcommitted node with no cores is full" {
  host = sockets_of(1, [node(0, -24), node(8, 32)])
  expect reasons(host.place(small, Options { cells: each(none, :exactly(2)) }))[0] == :full
}

test "the whole host's shortfall is freed where that takes the least" {
  (other, lacking) = each((8, 8), (0, 16), (-4, 20))
  nodes = [node(8, -24), node(8, other)]
  host = sockets_of(1, each(copy nodes[..], nodes.reversed()))
  expect reasons(host.place(small)) == List.filled(2, host_lacks(lacking))
}

test "a host that only lacks cores is short of no memory" {
  ranking = sockets_of(1, [node(8, -24), node(8, 32)]).place(Guest { cpus: 20, memory: 16 })
  expect reasons(ranking) == List.filled(2, :host_too_small(Shortfall { cores: 4, memory: 0 }))
}
