// Compares starting and stopping guests with changing the nodes by hand and describing them afresh.

import numa { Guest, Host, Layout, LayoutError, Load, Node, NodeError, Options }
import ./samples { Few, SampleHost }

type Call = start | start_overcommitted(Few) | stop

// The guest has its CPUs on one or two nodes, and its memory on one or two.
data Step { call: Call, cpus: [(u8, Bool); 2], memory: [(u8, Few); 2], tenths: [Few; 3] }

type Steps = List<Step> where it.size <= 12

fn Step.layout(self, size: Size) -> Layout {
  var layout = Layout { cpus: List.filled(size, 0), memory: List.filled(size, 0) }
  for (node, is_double) in @cpus {
    layout.cpus[node % size] += if is_double { 2 } else { 1 }
  }

  for (node, share) in @memory { layout.memory[node % size] += share }
  layout
}

fn load_of(tenths: [Few; 3]) -> Load {
  Load { cpu: F64(tenths[0]), memory: F64(tenths[1]), bandwidth: F64(tenths[2]) } / 10
}

fn make_call(host: Host, call: Call, layout: Layout, load: Load) -> Host {
  match call {
    :start => host.start(layout, load)
    :start_overcommitted(allowance) => host.start_overcommitted(layout, allowance, load)
    :stop => host.stop(layout, load)
  }
}

// The numbers are small, so only the lower limits on cores and loads can be reached.
fn by_hand(before: [Node], call: Call, layout: Layout, load: Load) -> List<Node> fails NodeError {
  var nodes = copy before
  for number in 0..nodes.size {
    edit node = nodes[number]
    (cpus, memory) = (layout.cpus[number], layout.memory[number])
    if call is :stop {
      node.free_cores += cpus
      node.free_memory += memory
      node.load -= load * F64(cpus)
    } else {
      if cpus > node.free_cores { fail NodeError.bad_cores(number) }
      node.free_cores -= cpus
      node.free_memory -= memory
      node.load += load * F64(cpus)
    }

    parts = [node.load.cpu, node.load.memory, node.load.bandwidth]
    if parts.any(part => part < -0.000_001) { fail NodeError.bad_load(number) }
  }

  if call is :stop { return nodes }
  allowance = if call is :start_overcommitted(amount) { amount } else { 0 }
  for number, node in before {
    if layout.memory[number] > max(node.free_memory + allowance, 0) {
      fail NodeError.overcommitted(number)
    }
  }

  nodes
}

test "a host that guests come to and leave is the one that I'd describe by hand" (
  sample: SampleHost,
  weight_tenths: [Few; 3],
  steps: Steps,
) {
  original = sample.host()
  weights = load_of(weight_tenths) * 10
  var nodes = original.nodes.map(it => Node { ..it, free_cores: 2 * it.free_cores })
  var host = Host.new(nodes, original.distances, weights)
  for step in steps {
    layout = step.layout(nodes.size)
    load = load_of(step.tenths) / 4
    if layout.memory.sum() == 0 {
      expect make_call(host, step.call, layout, load) fails LayoutError.bad_memory_total
      continue
    }

    changed = by_hand(nodes, step.call, layout, load) catch error {
      expect make_call(host, step.call, layout, load) fails NodeError(found) and found == error
      continue
    }

    host = make_call(host, step.call, layout, load)
    expect host.nodes == changed
    if step.call is not :stop {
      expect host.stop(layout, load).nodes.map(it => (it.free_cores, it.free_memory))
        == nodes.map(it => (it.free_cores, it.free_memory))
    }

    nodes = changed
    afresh = Host.new(nodes, original.distances, weights)
    guest = Guest { cpus: 4, memory: 2 }
    expect host.score(layout) == afresh.score(layout)
    for options in [Options {}, Options { max_steps: 2 }, Options { cells: :fewest }] {
      expect host.place(guest, options) == afresh.place(guest, options)
      expect host.place_overcommitted(guest, 2, options)
        == afresh.place_overcommitted(guest, 2, options)
    }
  }
}
