// How a host changes when a guest starts or stops.

part of numa

// Why a node can't be changed as a layout asks. Each case holds the node's number.
pub type NodeError =
  // The node's free cores, free memory or load would be outside the limits on describing a host.
  | bad_cores(Size)
  | bad_memory(Size)
  | bad_load(Size)
  // The node would be given more memory than it has free, or than the marked call allowed.
  | overcommitted(Size)

NodeError is Shown {
  fn text(self) -> Text {
    match self {
      :bad_cores(node) => "node {node}'s free cores must stay from 0 to {max_cores}"
      :bad_memory(node) => "node {node}'s free memory must stay from -{max_memory} to {max_memory}"
      :bad_load(node) => "each part of node {node}'s load must stay from 0 to {max_load_part}"
      :overcommitted(node) => "node {node}'s memory would be overcommitted by more than is allowed"
    }
  }
}

type Change = start | stop

fn Host.start_within(self, layout: Layout, allowance: Memory, load_per_cpu: Load) -> Host
    fails LayoutError | NodeError {
  host = @start_or_stop(:start, layout, load_per_cpu)
  for number, node in host.nodes {
    if layout.memory[number] > 0 and node.free_memory < -allowance {
      fail NodeError.overcommitted(number)
    }
  }

  host
}

// This only keeps to the limits on describing a host, so it may overcommit a node.
fn Host.start_or_stop(self, change: Change, layout: Layout, load_per_cpu: Load) -> Host
    fails LayoutError | NodeError {
  claim succeeds == @can_take(change, layout, load_per_cpu)
  claim if succeeds { @is_changed_to(result, change, layout, load_per_cpu) }
  claim if fails LayoutError(error) { @is_layout_error(error, layout) }
  claim if fails NodeError(error) { @is_limit_error(error, change, layout, load_per_cpu) }

  guest = @guest_of(layout)

  sign = if change == :start { -1 } else { 1 }
  var nodes = List<Node>()
  for number, node in @nodes {
    invariant nodes.size == number
    invariant every done in 0..number { @stays_in_limits(done, change, layout, load_per_cpu) }
    invariant every done, it in nodes { @node_becomes(done, it, change, layout, load_per_cpu) }

    (cpus, memory) = (layout.cpus[number], layout.memory[number])
    free_cores = Cores.of(node.free_cores + sign * cpus) else fail NodeError.bad_cores(number)
    free_memory =
      FreeMemory.of(node.free_memory + sign * memory) else fail NodeError.bad_memory(number)

    load = node.load.add_or_remove_share(change, guest, cpus, memory, load_per_cpu)
    if not load.is_acceptable() { fail NodeError.bad_load(number) }
    nodes.push(Node { free_cores, free_memory, load })
  }

  Host.new(nodes, @distances, @weights) catch _ { panic("every node is within the limits") }
}

// The load of a node that gets or gives back this many of the guest's CPUs and this much memory.
fn Load.add_or_remove_share(
  self,
  change: Change,
  guest: Guest,
  cpus: Cores,
  memory: Memory,
  load_per_cpu: Load,
) -> Load {
  // A part that the node has no share of is left alone. Zero times an infinite load isn't zero, and
  // would get the wrong node blamed.
  var load = self
  if cpus > 0 { load.cpu = change.apply(@cpu, load_per_cpu.cpu * F64(cpus)) }
  if memory > 0 {
    load.memory = change.apply(@memory, guest.load_of_memory(load_per_cpu.memory, memory))
    load.bandwidth = change.apply(@bandwidth, guest.load_of_memory(load_per_cpu.bandwidth, memory))
  }

  load
}

// How much of the load of all the guest's CPUs goes with this much of its memory.
fn Guest.load_of_memory(self, per_cpu: F64, memory: Memory) -> F64 {
  // A whole number of CPUs' worth is rounded just as the load of that many CPUs is.
  pairs = i128(@cpus) * memory
  if pairs % @memory == 0 { return per_cpu * F64(pairs / @memory) }
  per_cpu * F64(@cpus) * F64(memory) / F64(@memory)
}

fn Change.apply(self, part: F64, share: F64) -> F64 {
  match self {
    :start => add_reversibly(part, share)
    :stop => part - share
  }
}

// Adds a guest's share to one part of a load. A part that's at its lower limit could be rounded
// below it on the way back, so that the guest couldn't be stopped. That sum is rounded up.
fn add_reversibly(part: F64, share: F64) -> F64 {
  sum = part + share
  if sum - share < -max_rounding_error { sum.nextafter(F64.infinity()) } else { sum }
}
