// Loads that rounding left just below zero.

import numa { Guest, Host, Layout, Load, Node, Options, default_weights }
import random
import ./samples { Few, SampleHost, node, row_of }

const barely_negative: Load = Load {} - 0.000_001
const heaviest: Load = Load {} + 1000

test "a node whose guests have all left is idle again" {
  emptied = Load { cpu: 0.4 } + Load { cpu: 0.1 } - Load { cpu: 0.4 } - Load { cpu: 0.1 }
  expect emptied.cpu == 0.4 + 0.1 - 0.4 - 0.1 and emptied.cpu < 0.0

  host = row_of([node(8, 32), node(8, 32, cpu_load: emptied.cpu)])
  ranking = host.place(Guest { cpus: 4, memory: 16 })
  expect ranking.placements.map(placement => placement.layout)
    == [Layout { cpus: [4, 0], memory: [16, 0] }, Layout { cpus: [0, 4], memory: [0, 16] }]

  expect ranking.placements.all(it => it.score.total == 10 and it.score.load == 0)
  expect ranking.rejections.is_empty()
}

test "a load that's barely below zero wins no tie, and is still shown as it was given" {
  idle = node(8, 32)
  host = Host.new([idle, Node { ..idle, load: barely_negative }], [[10, 20], [20, 10]], heaviest)
  guest = Guest { cpus: 4, memory: 16 }
  expect host.place(guest) == row_of([idle, idle]).place(guest)
  expect host.nodes[1].load == Load { cpu: -0.000_001, memory: -0.000_001, bandwidth: -0.000_001 }
}

test "a part that's barely below zero takes nothing off the other parts" {
  load = Load { cpu: -0.000_001, memory: 0.5 }
  weights = Load { cpu: 1000.0, memory: 4.0, bandwidth: 6.0 }
  host = Host.new([Node { ..node(1, 1), load }], [[10]], weights)
  score = host.place(Guest { cpus: 1, memory: 1 }).placements[0].score
  expect score.total == 12.666666 and score.distance == 10 and score.load == 2.666666
}

test "a load that's barely below zero doesn't make a score negative" {
  host = Host.new([Node { ..node(8, 8), load: barely_negative }], [[0]], heaviest)
  placement = host.place_overcommitted(Guest { cpus: 4, memory: 16 }, allowance: 8).placements[0]
  expect placement.layout == Layout { cpus: [4], memory: [16] } and placement.overcommit == [8]
  expect placement.score.total == 0 and host.score(placement.layout).total == 0
}

test "a load that's any lower, too large or not a number is still refused" {
  bad = each(-0.000_001_1, (-0.000_001).nextafter(-1.0), 1000.000_001, -F64.infinity(), F64.nan())
  load = each(Load { cpu: bad }, Load { memory: bad }, Load { bandwidth: bad })
  nodes = [node(8, 32, cpu_load: -0.000_001), Node { ..node(8, 32), load }]
  expect row_of(nodes) fails :bad_load(1)
}

test "a weight that's below zero is refused, however small" {
  bad = each(-0.000_001, (0.0).nextafter(-1.0))
  weights = each(Load { cpu: bad }, Load { memory: bad }, Load { bandwidth: bad })
  expect Host.new([node(8, 32), node(8, 32)], [[10, 20], [20, 10]], weights) fails :bad_weights
}

// Replaces each part of the load that has a pick with the value that it picks.
fn replace_parts(load: Load, picks: [Few?; 3], values: [F64; 5]) -> Load {
  parts = picks.map(pick => pick.map(at => values[at]))
  Load {
    cpu: parts[0] else load.cpu,
    memory: parts[1] else load.memory,
    bandwidth: parts[2] else load.bandwidth,
  }
}

test "a host is ranked exactly as it would be with zeros in place of its negative loads" (
  sample: SampleHost,
  picks: [[Few?; 3]; 6],
  cpus: Few,
  memory: Few,
  allowance: Few,
  max_steps: Few?,
) {
  original = sample.host()
  below_zero = [-0.0, -1e-17, -0.000_000_4, -0.000_000_6, -0.000_001]
  var given = copy original.nodes, zeroed = copy original.nodes
  for number, it in original.nodes {
    given[number].load = replace_parts(it.load, picks[number], below_zero)
    zeroed[number].load = replace_parts(it.load, picks[number], [0.0; 5])
  }

  weights = each(default_weights, heaviest)
  host = Host.new(given, original.distances, weights)
  expected = Host.new(zeroed, original.distances, weights)
  guest = Guest { cpus: cpus + 1, memory: memory + 1 }
  options = Options { max_steps: max_steps.map(steps => Size(steps)) }
  expect host.nodes == given
  expect host.place(guest, options) == expected.place(guest, options)
  expect host.place_overcommitted(guest, allowance, options)
    == expected.place_overcommitted(guest, allowance, options)
}

test "however guests come and go, a host that they've all left is ranked as an idle one" (
  seed: u64,
) {
  var rng = random.new(seed)
  idle = List.filled(4, node(8, 32))
  var nodes = copy idle, running = List<(Int, Load)>(), arrivals = 0
  while arrivals < 300 or not running.is_empty() {
    if arrivals < 300 and (running.is_empty() or rng.below(2) == 0) {
      number = rng.below(nodes.size)
      load = Load { cpu: rng.float(), memory: rng.float(), bandwidth: rng.float() }
      nodes[number].load += load
      running.push((number, load))
      arrivals += 1
    } else {
      (number, load) = running.swap_remove(rng.below(running.size))
      nodes[number].load -= load
    }

    expect row_of(nodes).nodes == nodes
  }

  guest = Guest { cpus: 4, memory: 16 }
  expect row_of(nodes).place(guest) == row_of(idle).place(guest)
}
