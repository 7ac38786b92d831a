// The terms for the claims on starting and stopping a guest, and the rules that compare two calls.
// None of this is compiled.

part of numa

// Stopping a guest that's just been started gives back exactly the free cores and free memory that
// there were. It doesn't fail, though that's only tested for a load that began within a billionth
// of a limit, since the prover can't follow a single rounding.
pub proof fn stop_undoes_start(host: Host, started: Host, layout: Layout, load_per_cpu: Load) {
  require host.can_take(:start, layout, load_per_cpu)
  require host.becomes(started, :start, layout, load_per_cpu)

  claim if started.stop(layout, load_per_cpu) returns stopped {
    stopped.nodes.size == host.nodes.size and every number, node in stopped.nodes {
      node.free_cores == host.nodes[number].free_cores
        and node.free_memory == host.nodes[number].free_memory
    }
  }

  claim if every node in host.nodes { is_clear_of_limits(node.load) } {
    started.stop(layout, load_per_cpu) succeeds
  }

  prove every number, node in host.nodes {
    if is_clear_of_limits(node.load) {
      started.stays_in_limits(number, :stop, layout, load_per_cpu)
    }
  } by {
    cpus = F64(layout.cpus[number])
    part_comes_back(node.load.cpu, load_per_cpu.cpu * cpus)
    part_comes_back(node.load.memory, load_per_cpu.memory * cpus)
    part_comes_back(node.load.bandwidth, load_per_cpu.bandwidth * cpus)
  }
}

spec fn is_clear_of_limits(load: Load) -> Bool {
  has_parts_between(load, -0.000_000_999, 999.999_999_999)
}

proof fn part_comes_back(part: F64, share: F64) {
  require -0.000_000_999 <= part <= 999.999_999_999

  spec raised = part_after(part, :start, share)
  claim if -0.000_001 <= raised <= 1000.0 {
    -0.000_001 <= part_after(raised, :stop, share) <= 1000.0
  }
}

spec fn Host.can_score(self, layout: Layout) -> Bool {
  @is_shaped_for(layout) and layout.holds_a_guest()
}

// The layout can be scored, and the change leaves every node within the limits on a host.
spec fn Host.can_take(self, change: Change, layout: Layout, load_per_cpu: Load) -> Bool {
  @can_score(layout)
    and every number in 0..@nodes.size { @stays_in_limits(number, change, layout, load_per_cpu) }
}

spec fn Host.stays_in_limits(
  self,
  number: Int,
  change: Change,
  layout: Layout,
  load_per_cpu: Load,
) -> Bool {
  require @is_shaped_for(layout) and 0 <= number < @nodes.size

  node = @nodes[number]
  0 <= free_after(node.free_cores, change, layout.cpus[number]) <= 65_535
    and free_after(node.free_memory, change, layout.memory[number]).abs() <= 1 << 56
    and has_parts_between(
      load_after(node.load, change, layout.cpus[number], load_per_cpu),
      -0.000_001,
      1000.0,
    )
}

// The later host has this one's distances and weights, and its nodes as the change leaves them.
spec fn Host.becomes(
  self,
  later: Host,
  change: Change,
  layout: Layout,
  load_per_cpu: Load,
) -> Bool {
  @is_shaped_for(layout)
    and later.distances == @distances
    and identical(later.weights, @weights)
    and later.nodes.size == @nodes.size
    and every number, node in later.nodes {
      @node_becomes(number, node, change, layout, load_per_cpu)
    }
}

spec fn Host.node_becomes(
  self,
  number: Int,
  later: Node,
  change: Change,
  layout: Layout,
  load_per_cpu: Load,
) -> Bool {
  require @is_shaped_for(layout) and 0 <= number < @nodes.size

  node = @nodes[number]
  later.free_cores == free_after(node.free_cores, change, layout.cpus[number])
    and later.free_memory == free_after(node.free_memory, change, layout.memory[number])
    and identical(later.load, load_after(node.load, change, layout.cpus[number], load_per_cpu))
}

// A node with none of the guest's CPUs keeps its CPU load, and one with none of its memory keeps its
// memory and bandwidth loads.
spec fn Host.keeps_other_loads(self, later: Host, layout: Layout) -> Bool {
  @is_shaped_for(layout) and later.nodes.size == @nodes.size and every number, node in @nodes {
    load = later.nodes[number].load
    (layout.cpus[number] > 0 or identical(load.cpu, node.load.cpu))
      and (layout.memory[number] > 0
        or (identical(load.memory, node.load.memory)
          and identical(load.bandwidth, node.load.bandwidth)))
  }
}

spec fn free_after(free: Int, change: Change, share: Int) -> Int {
  if change == :start { free - share } else { free + share }
}

spec fn load_after(load: Load, change: Change, cpus: Cores, load_per_cpu: Load) -> Load {
  if cpus == 0 { return load }

  Load {
    cpu: part_after(load.cpu, change, load_per_cpu.cpu * F64(cpus)),
    memory: part_after(load.memory, change, load_per_cpu.memory * F64(cpus)),
    bandwidth: part_after(load.bandwidth, change, load_per_cpu.bandwidth * F64(cpus)),
  }
}

// A sum is the nearest float, or the next one up if the nearest couldn't be taken back.
spec fn part_after(part: F64, change: Change, share: F64) -> F64 {
  if change == :stop { return part - share }

  sum = part + share
  if sum - share < -0.000_001 { sum.nextafter(F64.infinity()) } else { sum }
}

// The error names the lowest node that would be outside the limits.
spec fn Host.is_limit_error(
  self,
  error: NodeError,
  change: Change,
  layout: Layout,
  load_per_cpu: Load,
) -> Bool {
  match error {
    :bad_cores(number) | :bad_memory(number) | :bad_load(number) => @is_shaped_for(layout)
      and number < @nodes.size
      and not @stays_in_limits(number, change, layout, load_per_cpu)
      and every lower in 0..number { @stays_in_limits(lower, change, layout, load_per_cpu) }
    :overcommitted(_) => false
  }
}

// If every node would be within the limits, the error names one that's given too much memory.
spec fn Host.is_start_error(
  self,
  error: NodeError,
  layout: Layout,
  allowance: Int,
  load_per_cpu: Load,
) -> Bool {
  :overcommitted(number) = error else return @is_limit_error(error, :start, layout, load_per_cpu)
  @can_take(:start, layout, load_per_cpu)
    and number < @nodes.size
    and layout.memory[number] > room_of(@nodes[number], allowance)
    and every lower in 0..number { layout.memory[lower] <= room_of(@nodes[lower], allowance) }
}
