// The search can only skip a branch once it has all the placements that were asked for. So asking
// for every placement gives a ranking in which nothing was skipped, to compare with.

import numa { Cells, Guest, Host, Node, Options, Rejection }
import random
import ./samples { host_of, random_host }

test "skipping branches doesn't change the ranking" {
  var rng = random.new(1)
  for _ in 0..400 {
    host = random_host(edit rng, 9)
    guest = Guest { cpus: 1 + rng.below(16), memory: 1 + rng.below(16) }
    allowance = rng.below(3)
    count = 1 + rng.below(5)
    all = host.place_overcommitted(guest, allowance, Options { count: 1 << 9 }).placements
    expect host.place_overcommitted(guest, allowance, Options { count }).placements
      == all.first_items(count)
  }
}

fn flat_host(nodes: [Node]) -> Host {
  host_of(nodes, (from, to) => if from == to { 10 } else { 20 })
}

// Over four billion sets of eight nodes tie here.
test "an idle host of 64 nodes is ranked without trying every tie" {
  host = flat_host(List.filled(64, Node { free_cores: 16, free_memory: 64 }))
  placements = host.place(Guest { cpus: 120, memory: 480 }).placements
  expect placements.map(placement => placement.cpu_nodes)
    == [[0, 1, 2, 3, 4, 5, 6, 7], [0, 1, 2, 3, 4, 5, 6, 8], [0, 1, 2, 3, 4, 5, 6, 9]]
}

test "a search that's cut short says so, and still places the guest" {
  var rng = random.new(2), cut_short = 0
  for _ in 0..400 {
    host = random_host(edit rng, 9)
    guest = Guest { cpus: 1 + rng.below(16), memory: 1 + rng.below(16) }
    exact = host.place(guest)
    quick = host.place(guest, Options { max_steps: rng.below(20) })
    expect quick.placements.is_empty() == exact.placements.is_empty()
    if quick.is_cut_short { cut_short += 1 } else { expect quick == exact }
  }

  expect 50 < cut_short < 350
}

// The first step is the empty set. Each later one is a single node here, and so gives a placement.
test "both calls take exactly the steps that they're allowed, in cells or not" {
  (free, cells) = each((1, none), (4, some(Cells.fewest)))
  host = flat_host(List.filled(8, Node { free_cores: free, free_memory: free }))
  guest = Guest { cpus: 1, memory: 1 }
  max_steps = each(0..=10)
  options = Options { count: 99, max_steps, cells }
  ranking = each(host.place(guest, options), host.place_overcommitted(guest, 1, options))
  expect ranking.placements.size == (max_steps - 1).clamp(1, 8)
  expect ranking.is_cut_short == (max_steps < 9)
}

// Its nodes are idle, and are numbered round and round a ring of sockets.
fn ring_host(size: Size, sockets: Size) -> Host {
  host_of(List.filled(size, Node { free_cores: 16, free_memory: 64 }), (from, to) => {
    apart = (from - to).abs() % sockets
    if from == to { 10 } else { 12 + 4 * min(apart, sockets - apart) }
  })
}

// The most promising branch passes over low nodes, and then can't do without their twins.
test "max_steps stops a search whose first branch needs nodes that it would rather skip" {
  host = ring_host(72, 14)
  guest = Guest { cpus: 720, memory: 512 }
  options = Options { max_steps: 10 }
  ranking = each(host.place(guest, options), host.place_overcommitted(guest, 0, options))
  expect ranking.is_cut_short and ranking.placements.size == 1
}

test "a node that would have ranked higher isn't said to be outranked" {
  // Node 0 looks best at first, since 1 is near the memory on 3, and 2 is near the memory on 4.
  // But it can only be paired with one of them.
  cores = Node { free_cores: 1, free_memory: 0 }
  memory = Node { free_cores: 0, free_memory: 1 }
  host = Host.new(
    [cores, cores, cores, memory, memory, Node { free_cores: 2, free_memory: 2 }],
    [
      [10, 90, 90, 20, 20, 90],
      [90, 10, 90, 10, 90, 90],
      [90, 90, 10, 90, 10, 90],
      [90, 90, 90, 10, 90, 90],
      [90, 90, 90, 90, 10, 90],
      [90, 90, 90, 90, 90, 30],
    ],
  )

  guest = Guest { cpus: 2, memory: 2 }
  quick = host.place(guest, Options { max_steps: 0 })
  expect quick.is_cut_short and quick.placements[0].score.total == 35
  expect quick.rejections.last() == Rejection { node: 5, reason: :not_tried }
  expect host.place(guest).placements[0].score.total == 30
}

test "a node that ties with a placement is only outranked if its number is higher" {
  // The nodes in the middle mislead the search as they do above. Either end would score 35.
  cores = Node { free_cores: 1, free_memory: 0 }
  memory = Node { free_cores: 0, free_memory: 1 }
  whole = Node { free_cores: 2, free_memory: 2 }
  host = Host.new(
    [whole, cores, cores, cores, memory, memory, whole],
    [
      [35, 90, 90, 90, 90, 90, 90],
      [90, 10, 90, 90, 20, 20, 90],
      [90, 90, 10, 90, 10, 90, 90],
      [90, 90, 90, 10, 90, 10, 90],
      [90, 90, 90, 90, 10, 90, 90],
      [90, 90, 90, 90, 90, 10, 90],
      [90, 90, 90, 90, 90, 90, 35],
    ],
  )

  guest = Guest { cpus: 2, memory: 2 }
  quick = host.place(guest, Options { max_steps: 0 })
  expect quick.placements.map(it => (it.score.total, it.cpu_nodes)) == [(35, [1, 2])]
  expect quick.rejections.first() == Rejection { node: 0, reason: :not_tried }
  expect quick.rejections.last()
    == Rejection { node: 6, reason: :outranked(quick.placements[0].score) }
  expect host.place(guest).placements[0].cpu_nodes == [0]
}
