// Compares starting and stopping guests with changing the nodes by hand and describing them afresh.

import numa { Cores, Guest, Host, Layout, LayoutError, Load, Memory, Node, NodeError, Options }
import random
import ./samples { Few, SampleHost, sockets_of }

type Call = start | start_overcommitted(Few) | stop

// The guest has its CPUs on one or two nodes, and its memory on one or two.
data Step { call: Call, cpus: [(u8, Bool); 2], memory: [(u8, Few); 2], tenths: [Few; 3] }

type Steps = List<Step> where it.size <= 12

fn Step.layout(self, size: Size) -> Layout {
  var layout = Layout { cpus: List.filled(size, 0), memory: List.filled(size, 0) }
  for (node, is_double) in @cpus {
    layout.cpus[node % size] += if is_double { 2 } else { 1 }
  }

  for (node, share) in @memory { layout.memory[node % size] += share }
  layout
}

fn load_of(tenths: [Few; 3]) -> Load {
  Load { cpu: F64(tenths[0]), memory: F64(tenths[1]), bandwidth: F64(tenths[2]) } / 10
}

fn make_call(host: Host, call: Call, layout: Layout, load: Load) -> Host {
  match call {
    :start => host.start(layout, load)
    :start_overcommitted(allowance) => host.start_overcommitted(layout, allowance, load)
    :stop => host.stop(layout, load)
  }
}

// The load of all the CPUs, in proportion to the memory, rounded as NOTES.md says.
fn load_of_memory(layout: Layout, memory: Int, load: Load) -> Load {
  (all_cpus, all_memory) = (layout.cpus.sum(), layout.memory.sum())
  for cpus in 0..=all_cpus {
    if cpus * all_memory == all_cpus * memory { return load * F64(cpus) }
  }

  load * F64(all_cpus) * F64(memory) / F64(all_memory)
}

// The numbers are small, so only the lower limits on cores and loads can be reached.
fn by_hand(before: [Node], call: Call, layout: Layout, load: Load) -> List<Node> fails NodeError {
  var nodes = copy before
  for number in 0..nodes.size {
    edit node = nodes[number]
    (cpus, memory) = (layout.cpus[number], layout.memory[number])
    share = Load { ..load_of_memory(layout, memory, load), cpu: load.cpu * F64(cpus) }
    if call is :stop {
      node.free_cores += cpus
      node.free_memory += memory
      node.load -= share
    } else {
      if cpus > node.free_cores { fail NodeError.bad_cores(number) }
      node.free_cores -= cpus
      node.free_memory -= memory
      node.load += share
    }

    parts = [node.load.cpu, node.load.memory, node.load.bandwidth]
    if parts.any(part => part < -0.000_001) { fail NodeError.bad_load(number) }
  }

  if call is :stop { return nodes }
  allowance = if call is :start_overcommitted(amount) { amount } else { 0 }
  for number, node in before {
    if layout.memory[number] > max(node.free_memory + allowance, 0) {
      fail NodeError.overcommitted(number)
    }
  }

  nodes
}

test "a host that guests come to and leave is the one that I'd describe by hand" (
  sample: SampleHost,
  weight_tenths: [Few; 3],
  steps: Steps,
) {
  original = sample.host()
  weights = load_of(weight_tenths) * 10
  var nodes = original.nodes.map(it => Node { ..it, free_cores: 2 * it.free_cores })
  var host = Host.new(nodes, original.distances, weights)
  for step in steps {
    layout = step.layout(nodes.size)
    load = load_of(step.tenths) / 4
    if layout.memory.sum() == 0 {
      expect make_call(host, step.call, layout, load) fails LayoutError.bad_memory_total
      continue
    }

    changed = by_hand(nodes, step.call, layout, load) catch error {
      expect make_call(host, step.call, layout, load) fails NodeError(found) and found == error
      continue
    }

    host = make_call(host, step.call, layout, load)
    expect host.nodes == changed
    if step.call is not :stop {
      expect host.stop(layout, load).nodes.map(it => (it.free_cores, it.free_memory))
        == nodes.map(it => (it.free_cores, it.free_memory))
    }

    nodes = changed
    afresh = Host.new(nodes, original.distances, weights)
    guest = Guest { cpus: 4, memory: 2 }
    expect host.score(layout) == afresh.score(layout)
    for options in [Options {}, Options { max_steps: 2 }, Options { cells: :fewest }] {
      expect host.place(guest, options) == afresh.place(guest, options)
      expect host.place_overcommitted(guest, 2, options)
        == afresh.place_overcommitted(guest, 2, options)
    }
  }
}

// Four nodes that have room for any of the guests below.
fn roomy_host(load: Load) -> Host {
  sockets_of(2, List.filled(4, Node { free_cores: 65_535, free_memory: 1 << 56, load }))
}

// The memory is of any size up to the limit, so that floats can't always hold it exactly.
fn some_memory(edit rng: random.Rng, most_bits: Int) -> Int {
  1 + rng.below(1 << rng.below(most_bits + 1))
}

fn some_load(edit rng: random.Rng) -> Load {
  Load { cpu: rng.float(), memory: rng.float(), bandwidth: rng.float() }
}

test "each node gets the fraction of a guest's load that it has of its CPUs or its memory" (
  seed: u64,
) {
  var rng = random.new(seed)
  var layout = Layout { cpus: [0, 0, 0, 0], memory: [0, 0, 0, 0] }
  for _ in 0..=rng.below(4) { layout.cpus[rng.below(4)] += 1 + rng.below(200) }
  for _ in 0..=rng.below(4) { layout.memory[rng.below(4)] += some_memory(edit rng, 54) }

  load_per_cpu = some_load(edit rng)
  whole = load_per_cpu * F64(layout.cpus.sum())
  idle = roomy_host(Load {})
  started = idle.start(layout, load_per_cpu)
  for number, node in started.nodes {
    of_cpus = F64(layout.cpus[number]) / F64(layout.cpus.sum())
    of_memory = F64(layout.memory[number]) / F64(layout.memory.sum())
    for (found, due) in [
      (node.load.cpu, whole.cpu * of_cpus),
      (node.load.memory, whole.memory * of_memory),
      (node.load.bandwidth, whole.bandwidth * of_memory),
    ] {
      expect (found - due).abs() <= due * 1e-14
    }
  }

  expect started.stop(layout, load_per_cpu).nodes == idle.nodes
}

test "where memory is in proportion to the CPUs, a node gets exactly the load of its CPUs" (
  seed: u64,
) {
  var rng = random.new(seed)
  parts = [1 + rng.below(9), rng.below(9), rng.below(9), rng.below(9)]
  (cpus_each, memory_each) = (1 + rng.below(20), some_memory(edit rng, 50))
  layout = Layout {
    cpus: parts.map(part => Cores(part * cpus_each)),
    memory: parts.map(part => Memory(part * memory_each)),
  }

  (before, load_per_cpu) = (some_load(edit rng), some_load(edit rng))
  started = roomy_host(before).start(layout, load_per_cpu)
  stopped = started.stop(layout, load_per_cpu)
  for number, cpus in layout.cpus {
    share = load_per_cpu * F64(cpus)
    expect started.nodes[number].load == before + share
    expect stopped.nodes[number].load == before + share - share
  }
}
