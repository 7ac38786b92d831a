// The terms for the claims on starting and stopping a guest, and the rules that compare two calls.

part of numa

// Stopping a guest that's just been started gives back exactly the free cores and free memory that
// there were. It doesn't fail, though that's only tested for a load that began within a billionth
// of a limit, since the prover can't follow a single rounding.
pub proof fn stop_undoes_start(host: Host, started: Host, layout: Layout, load_per_cpu: Load) {
  require host.can_take(:start, layout, load_per_cpu)
  require host.becomes(started, :start, layout, load_per_cpu)

  claim if started.stop(layout, load_per_cpu) returns stopped {
    stopped.nodes.size == host.nodes.size and every number, node in stopped.nodes {
      node.free_cores == host.nodes[number].free_cores
        and node.free_memory == host.nodes[number].free_memory
    }
  }

  claim if every node in host.nodes { is_clear_of_limits(node.load) } {
    started.stop(layout, load_per_cpu) succeeds
  }

  prove every number, node in host.nodes {
    if is_clear_of_limits(node.load) {
      started.stays_in_limits(number, :stop, layout, load_per_cpu)
    }
  } by {
    share = layout.load_on(number, load_per_cpu)
    part_comes_back(node.load.cpu, share.cpu)
    part_comes_back(node.load.memory, share.memory)
    part_comes_back(node.load.bandwidth, share.bandwidth)
  }
}

// A node that has the same fraction of the guest's memory as of its CPUs gets exactly the load of
// those CPUs, in every part.
pub proof fn load_in_proportion_is_that_of_the_cpus(
  layout: Layout,
  number: Size,
  load_per_cpu: Load,
) {
  require layout.holds_a_guest()
    and number < layout.cpus.size
    and layout.memory.size == layout.cpus.size
  require layout.memory[number] * layout.cpus.sum() == layout.cpus[number] * layout.memory.sum()

  claim identical(layout.load_on(number, load_per_cpu), load_per_cpu * F64(layout.cpus[number]))
}

spec fn is_clear_of_limits(load: Load) -> Bool {
  has_parts_between(load, -0.000_000_999, 999.999_999_999)
}

proof fn part_comes_back(part: F64, share: F64) {
  require -0.000_000_999 <= part <= 999.999_999_999

  spec raised = part_after(part, :start, share)
  claim if -0.000_001 <= raised <= 1000.0 {
    -0.000_001 <= part_after(raised, :stop, share) <= 1000.0
  }
}

// The layout can be scored, and the change leaves every node within the limits on a host.
spec fn Host.can_take(self, change: Change, layout: Layout, load_per_cpu: Load) -> Bool {
  @can_score(layout)
    and every number in 0..@nodes.size { @stays_in_limits(number, change, layout, load_per_cpu) }
}

spec fn Host.stays_in_limits(
  self,
  number: Int,
  change: Change,
  layout: Layout,
  load_per_cpu: Load,
) -> Bool {
  require @can_score(layout) and 0 <= number < @nodes.size

  node = @nodes[number]
  0 <= free_after(node.free_cores, change, layout.cpus[number]) <= 65_535
    and free_after(node.free_memory, change, layout.memory[number]).abs() <= 1 << 56
    and has_parts_between(@load_after(number, change, layout, load_per_cpu), -0.000_001, 1000.0)
}

// All that a start or a stop promises of the host that it returns.
spec fn Host.is_changed_to(
  self,
  later: Host,
  change: Change,
  layout: Layout,
  load_per_cpu: Load,
) -> Bool {
  @becomes(later, change, layout, load_per_cpu)
    and @keeps_other_loads(later, layout)
    and Host.new(later.nodes, @distances, @weights) returns afresh
    and identical(later, afresh)
}

// The later host has this one's distances and weights, and its nodes as the change leaves them.
spec fn Host.becomes(
  self,
  later: Host,
  change: Change,
  layout: Layout,
  load_per_cpu: Load,
) -> Bool {
  @can_score(layout)
    and later.distances == @distances
    and identical(later.weights, @weights)
    and later.nodes.size == @nodes.size
    and every number, node in later.nodes {
      @node_becomes(number, node, change, layout, load_per_cpu)
    }
}

spec fn Host.node_becomes(
  self,
  number: Int,
  later: Node,
  change: Change,
  layout: Layout,
  load_per_cpu: Load,
) -> Bool {
  require @can_score(layout) and 0 <= number < @nodes.size

  node = @nodes[number]
  later.free_cores == free_after(node.free_cores, change, layout.cpus[number])
    and later.free_memory == free_after(node.free_memory, change, layout.memory[number])
    and identical(later.load, @load_after(number, change, layout, load_per_cpu))
}

// A node with none of the guest's CPUs keeps its CPU load, and one with none of its memory keeps
// its memory and bandwidth loads.
spec fn Host.keeps_other_loads(self, later: Host, layout: Layout) -> Bool {
  @is_shaped_for(layout) and later.nodes.size == @nodes.size and every number, node in @nodes {
    load = later.nodes[number].load
    (layout.cpus[number] > 0 or identical(load.cpu, node.load.cpu))
      and (layout.memory[number] > 0
        or (identical(load.memory, node.load.memory)
          and identical(load.bandwidth, node.load.bandwidth)))
  }
}

spec fn free_after(free: Int, change: Change, share: Int) -> Int {
  if change == :start { free - share } else { free + share }
}

spec fn Host.load_after(
  self,
  number: Int,
  change: Change,
  layout: Layout,
  load_per_cpu: Load,
) -> Load {
  require @can_score(layout) and 0 <= number < @nodes.size

  load = @nodes[number].load
  share = layout.load_on(number, load_per_cpu)
  has_cpus = layout.cpus[number] > 0
  has_memory = layout.memory[number] > 0
  Load {
    cpu: if has_cpus { part_after(load.cpu, change, share.cpu) } else { load.cpu },
    memory: if has_memory { part_after(load.memory, change, share.memory) } else { load.memory },
    bandwidth: if has_memory {
      part_after(load.bandwidth, change, share.bandwidth)
    } else {
      load.bandwidth
    },
  }
}

// A node's share of the guest's load. CPU load goes with the CPUs, and the rest with the memory.
spec fn Layout.load_on(self, number: Int, load_per_cpu: Load) -> Load {
  require @holds_a_guest() and 0 <= number < @cpus.size and @memory.size == @cpus.size

  (all_cpus, all_memory) = (@cpus.sum(), @memory.sum())
  pairs = all_cpus * @memory[number]
  by_memory = if pairs % all_memory == 0 {
    load_per_cpu * F64(pairs / all_memory)
  } else {
    load_per_cpu * F64(all_cpus) * F64(@memory[number]) / F64(all_memory)
  }

  Load { ..by_memory, cpu: load_per_cpu.cpu * F64(@cpus[number]) }
}

// A sum is the nearest float, or the next one up if the nearest couldn't be taken back.
spec fn part_after(part: F64, change: Change, share: F64) -> F64 {
  if change == :stop { return part - share }

  sum = part + share
  if sum - share < -0.000_001 { sum.nextafter(F64.infinity()) } else { sum }
}

// The layout can't be scored, and this is the error that `score` gives.
spec fn Host.is_layout_error(self, error: LayoutError, layout: Layout) -> Bool {
  not @can_score(layout) and @score(layout) fails found and found == error
}

// The error names the lowest node that would be outside the limits.
spec fn Host.is_limit_error(
  self,
  error: NodeError,
  change: Change,
  layout: Layout,
  load_per_cpu: Load,
) -> Bool {
  match error {
    :bad_cores(number) | :bad_memory(number) | :bad_load(number) => @can_score(layout)
      and number < @nodes.size
      and not @stays_in_limits(number, change, layout, load_per_cpu)
      and every lower in 0..number { @stays_in_limits(lower, change, layout, load_per_cpu) }
    :overcommitted(_) => false
  }
}

// If every node would be within the limits, the error names one that's given too much memory.
spec fn Host.is_start_error(
  self,
  error: NodeError,
  layout: Layout,
  allowance: Int,
  load_per_cpu: Load,
) -> Bool {
  :overcommitted(number) = error else return @is_limit_error(error, :start, layout, load_per_cpu)
  @can_take(:start, layout, load_per_cpu)
    and number < @nodes.size
    and layout.memory[number] > room_of(@nodes[number], allowance)
    and every lower in 0..number { layout.memory[lower] <= room_of(@nodes[lower], allowance) }
}
