// Why the search of a trimmed host gives the right ranking in cells for the real one.

part of numa

// The nodes that can hold a cell on the host, with the allowance, have just enough free here.
spec fn Host.is_trimmed_from(self, host: Host, cell: Guest, allowance: Int) -> Bool {
  @distances == host.distances
    and @load_costs == host.load_costs
    and @nodes.size == host.nodes.size
    and every number, node in @nodes {
      if has_room_for_cell(host.nodes[number], cell, allowance) {
        node.free_cores == cell.cpus and node.free_memory == cell.memory
      } else {
        node.free_cores == 0 and node.free_memory == 0
      }
    }
}

// If the request has cells, each node offers exactly one cell's cores and memory, or nothing. The
// bound counts on all that's offered, so any more would keep the search from skipping branches.
spec fn Host.is_trimmed_for(self, request: Request) -> Bool {
  if request.split is some(split) {
    every node in @nodes {
      room = room_of(node, request.allowance)
      (node.free_cores == 0 and room == 0)
        or (node.free_cores == split.cell.cpus and room == split.cell.memory)
    }
  }
}

proof fn holders_have_room(nodes: [Node], cell: Guest, allowance: Int) {
  spec holders = holder_count(nodes, cell, allowance)

  claim nodes.sum(node => node.free_cores) >= holders * cell.cpus
  claim nodes.sum(node => room_of(node, allowance)) >= holders * cell.memory

  if nodes.size > 0 { holders_have_room(nodes[..nodes.size - 1], cell, allowance) }
}

proof fn cells_that_fit_have_room(host: Host, request: Request) {
  claim if host.can_place(request) { host.has_room_for(request) }

  if request.split is some(split) { holders_have_room(host.nodes, split.cell, request.allowance) }
}

proof fn trimming_keeps_room(host: Host, trimmed: Host, request: Request) {
  require request.split is some(split)
    and trimmed.is_trimmed_from(host, split.cell, request.allowance)
  require host.can_place(request)
  claim trimmed.has_room_for(request.without_allowance())

  cells_that_fit_have_room(trimmed, request.without_allowance())
}

// A layout in cells has one node for each cell, and each of them can hold one.
proof fn candidate_has_all_cells(host: Host, request: Request, layout: Layout) {
  require host.is_candidate(request, layout)
  claim if request.split is some(split) {
    layout.cpu_nodes().size == split.cell_count and host.can_place(request)
  }

  if request.split is some(split) {
    sum_by_visits(layout.cpus, layout.cpu_nodes(), node => node)
    prove layout.cpus.sum() == layout.cpu_nodes().size * split.cell.cpus
    cells_need_holders(host.nodes, layout.cpus, split.cell, request.allowance)
  }
}

proof fn cells_need_holders(nodes: [Node], cpus: [Cores], cell: Guest, allowance: Int) {
  require cpus.size == nodes.size and every number, node in nodes {
    cpus[number] == 0 or (cpus[number] == cell.cpus and has_room_for_cell(node, cell, allowance))
  }

  claim cpus.sum() <= holder_count(nodes, cell, allowance) * cell.cpus

  if nodes.size > 0 {
    cells_need_holders(nodes[..nodes.size - 1], cpus[..nodes.size - 1], cell, allowance)
  }
}

// A set of nodes has one for each cell, if it has a candidate or has just enough cores.
proof fn cells_are_tried(host: Host, request: Request, split: Split, cpu_nodes: [Size]) {
  require request.split == split and host.is_trimmed_for(request) and host.is_node_set(cpu_nodes)
  claim every rival: Layout {
    if host.is_candidate(request, rival) { rival.cpu_nodes().size == split.cell_count }
  } by {
    candidate_has_all_cells(host, request, rival)
  }

  claim if 0 <= cpu_nodes.sum(node => host.cores_of(node)) - request.guest.cpus < split.cell.cpus {
    cpu_nodes.size == split.cell_count
  }

  prove cpu_nodes.sum(node => host.cores_of(node)) == cpu_nodes.size * split.cell.cpus
}

// A set of nodes has only one layout in cells.
proof fn cells_are_the_only_layout(host: Host, request: Request, placement: Placement) {
  require request.split is some(split) and placement.layout.is_made_of(split.cell)
  require host.satisfies(request, placement)
  claim host.is_best_on_its_nodes(request, placement)

  prove every rival: Layout {
    if host.is_candidate(request, rival) and rival.cpu_nodes() == placement.cpu_nodes {
      placement.score.total.units <= host.total_of(request.guest, rival)
    }
  } by {
    prove rival.cpus == placement.layout.cpus
    prove rival.memory == placement.layout.memory
  }
}

proof fn trimming_keeps_costs(host: Host, trimmed: Host, layout: Layout) {
  require trimmed.distances == host.distances and trimmed.load_costs == host.load_costs
  require host.is_shaped_for(layout)
  claim trimmed.cost_of(layout) == host.cost_of(layout)
  claim range_list(0, host.nodes.size).sum(to => trimmed.distance_cost(layout, to))
    == range_list(0, host.nodes.size).sum(to => host.distance_cost(layout, to))
}

proof fn trimming_keeps_placement(
  host: Host,
  trimmed: Host,
  request: Request,
  placement: Placement,
) {
  require request.split is some(split)
    and trimmed.is_trimmed_from(host, split.cell, request.allowance)
  require trimmed.lays_out(request.guest, placement)
  require trimmed.is_best_on_its_nodes(request.without_allowance(), placement)
  claim host.satisfies(request, placement)
  claim request.split is some(split) and placement.is_in_cells(split)

  trimming_keeps_costs(host, trimmed, placement.layout)
  candidate_has_all_cells(trimmed, request.without_allowance(), placement.layout)
  same_members_sorted(placement.cpu_nodes, placement.layout.cpu_nodes(), (a, b) => a < b)
}

proof fn trimming_keeps_the_best(
  host: Host,
  trimmed: Host,
  request: Request,
  count: Int,
  placements: [Placement],
  is_cut_short: Bool,
) {
  spec plain = request.without_allowance()

  require request.split is some(split)
    and trimmed.is_trimmed_from(host, split.cell, request.allowance)
  require host.can_place(request) and is_in_rank_order(placements) and 1 <= placements.size <= count
  require every placement in placements {
    trimmed.satisfies(plain, placement) and trimmed.is_best_on_its_nodes(plain, placement)
  }

  require is_cut_short or trimmed.leaves_nothing_out(plain, count, placements)

  claim host.are_best_for(request, count, placements, is_cut_short)

  prove every placement in placements {
    host.satisfies(request, placement)
      and request.split is some(split)
      and placement.is_in_cells(split)
  } by {
    trimming_keeps_placement(host, trimmed, request, placement)
  }

  prove every layout: Layout {
    if not is_cut_short and host.is_candidate(request, layout) {
      accounts_for(placements, count, host.total_of(request.guest, layout), layout.cpu_nodes())
    }
  } by {
    prove trimmed.is_candidate(plain, layout)
    trimming_keeps_costs(host, trimmed, layout)
  }
}
