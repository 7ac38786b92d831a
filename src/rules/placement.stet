// The terms for the claims on one placement.

part of numa

// The placement holds the whole guest, and what it says about itself is true.
pub spec fn Host.is_placement_of(self, guest: Guest, placement: Placement) -> Bool {
  @lays_out(guest, placement) and @tells_its_overcommit(placement)
}

// The layout holds the whole guest, and the score and `cpu_nodes` are that layout's.
spec fn Host.lays_out(self, guest: Guest, placement: Placement) -> Bool {
  layout = placement.layout
  @is_shaped_for(layout)
    and layout.holds(guest)
    and @is_score_of(layout, placement.score)
    and @is_node_set(placement.cpu_nodes)
    and every node, cpus in layout.cpus { (cpus > 0) == placement.cpu_nodes.has(node) }
}

spec fn Host.tells_its_overcommit(self, placement: Placement) -> Bool {
  @is_shaped_for(placement.layout)
    and placement.overcommit.size == @nodes.size
    and every node, excess in placement.overcommit {
      excess == max(placement.layout.memory[node] - max(@nodes[node].free_memory, 0), 0)
    }
}

// The nodes are in rising order, and each has a free core.
spec fn Host.is_node_set(self, cpu_nodes: [Size]) -> Bool {
  (every node in cpu_nodes { node < @nodes.size and @nodes[node].free_cores > 0 })
    and cpu_nodes.strictly_sorted((a, b) => a < b)
}

// No node is given more CPUs than it has free cores, and none that's given memory is left with
// less than `-allowance` free.
pub spec fn Host.stays_within(self, layout: Layout, allowance: Int) -> Bool {
  @is_shaped_for(layout) and every number, node in @nodes {
    layout.cpus[number] <= node.free_cores
      and (layout.memory[number] == 0 or node.free_memory - layout.memory[number] >= -allowance)
  }
}

spec fn Host.fits(self, request: Request, layout: Layout) -> Bool {
  @stays_within(layout, request.allowance) and layout.holds(request.guest)
}

spec fn Host.satisfies(self, request: Request, placement: Placement) -> Bool {
  @lays_out(request.guest, placement) and @stays_within(placement.layout, request.allowance)
}

// A layout that a ranking could offer. It's made of the request's cells if it has any, and
// otherwise takes all the free cores of all but one of its nodes.
spec fn Host.is_candidate(self, request: Request, layout: Layout) -> Bool {
  @fits(request, layout) and match request.split {
    some(split) => layout.is_made_of(split.cell)
    none => any node in 0..@nodes.size { @fills_all_but(layout, node) }
  }
}

// Each node has one whole cell, or nothing.
pub spec fn Layout.is_made_of(self, cell: Guest) -> Bool {
  @cpus.size == @memory.size and every node, cpus in @cpus {
    (cpus == cell.cpus and @memory[node] == cell.memory) or (cpus == 0 and @memory[node] == 0)
  }
}

spec fn Host.fills_all_but(self, layout: Layout, partial: Int) -> Bool {
  @is_shaped_for(layout) and every node, cpus in layout.cpus {
    if node == partial { cpus > 0 } else { cpus == 0 or cpus == @nodes[node].free_cores }
  }
}

// The nodes that have any CPUs, lowest first.
pub spec fn Layout.cpu_nodes(self) -> [Size] {
  opaque

  claim result.strictly_sorted((a, b) => a < b)
  claim every node in result { node < @cpus.size }
  claim every node, cpus in @cpus { result.has(node) == (cpus > 0) }

  range_list(0, @cpus.size).filter(node => @cpus[node] > 0).map(node => Size(node))
}

// The placement is a candidate, and no candidate on the same nodes scores less.
spec fn Host.is_best_on_its_nodes(self, request: Request, placement: Placement) -> Bool {
  opaque

  @is_candidate(request, placement.layout) and every rival: Layout {
    if @is_candidate(request, rival) and rival.cpu_nodes() == placement.cpu_nodes {
      placement.score.total.units <= @total_of(request.guest, rival)
    }
  }
}
