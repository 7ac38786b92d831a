// Placing a guest in equal cells, each of which sits whole on a node of its own.

part of numa

// `fewest` is the smallest number that divides the guest, and for which enough nodes can each hold
// a cell. If there's none, it's the largest that divides the guest and isn't above the node count.
pub type Cells = exactly(Positive) | fewest

pub type CellError = cpus_do_not_divide | memory_does_not_divide

CellError is Shown {
  fn text(self) -> Text {
    match self {
      :cpus_do_not_divide => "the number of cells doesn't divide the guest's CPUs"
      :memory_does_not_divide => "the number of cells doesn't divide the guest's memory"
    }
  }
}

fn Host.fewest_cells(self, guest: Guest, allowance: Memory) -> Split {
  claim @has_fewest_cells(guest, allowance, result)

  var split = Split { cell_count: 1, cell: guest }
  for cell_count in 2..@nodes.size + 1 {
    invariant every more in split.cell_count + 1..cell_count { not guest.is_divided_by(more) }

    if @missing_nodes(split, allowance) == 0 { break }
    split = guest.split(cell_count) catch _ { continue }  // It doesn't divide the guest.
  }

  split
}

fn Guest.split(self, cell_count: Positive) -> Split fails CellError {
  claim if succeeds { result.cell_count == cell_count and result.is_of(self) }

  if @cpus % cell_count != 0 { fail :cpus_do_not_divide }
  if @memory % cell_count != 0 { fail :memory_does_not_divide }
  Split { cell_count, cell: Guest { cpus: @cpus / cell_count, memory: @memory / cell_count } }
}

// How many more nodes would have to be able to hold a cell.
fn Host.missing_nodes(self, split: Split, allowance: Memory) -> Size {
  claim result == max(split.cell_count - holder_count(@nodes, split.cell, allowance), 0)

  max(split.cell_count - @nodes.count(node => node.can_hold(split.cell, allowance)), 0)
}

fn Node.can_hold(self, cell: Guest, allowance: Memory) -> Bool {
  @free_cores >= cell.cpus and @room(allowance) >= cell.memory
}

fn Host.rank_in_cells(self, request: Request, split: Split, options: Options) -> Ranking {
  proved require request.split == split
  claim @is_ranking_for(request, options.count, result)
  claim before Host.place_on { may_take_a_step(options) }
  claim @keeps_to_its_steps(options)
  claim if result.is_cut_short { has_used_its_steps(options) }

  proof cells_that_fit_have_room(self, request)
  proof too_few_nodes_leave_nothing_out(self, request, options.count)
  if shortfall(@nodes, request.guest, request.allowance) is some(lacking) {
    return @reject_whole_host(lacking)
  }

  missing = @missing_nodes(split, request.allowance)
  var placements = List<Placement>(), is_cut_short = false
  if missing == 0 {
    // The allowance only decides which nodes can hold a cell, so the search goes without it.
    trimmed = @trimmed_to(split.cell, request.allowance)
    proof trimming_keeps_room(self, trimmed, request)
    (placements, is_cut_short) = trimmed.search(request.without_allowance(), options)
    spec found = placements
    placements = placements.map(placement => @with_overcommit(placement))
    prove every at, placement in placements {
      @satisfies(request, placement)
        and placement.layout.is_made_of(split.cell)
        and placement.cpu_nodes.size == split.cell_count
    } by {
      trimming_keeps_placement(self, trimmed, request, found[at])
    }

    prove if not is_cut_short { @leaves_nothing_out(request, options.count, placements) } by {
      trimming_leaves_nothing_out(self, trimmed, request, options.count, found, placements)
    }
  }

  var rejections = List<Rejection>()
  for number, node in @nodes {
    invariant every rejection in rejections { rejection.node < number }

    if placements.any(placement => placement.uses_node(number)) { continue }
    reason = node.reason_without_cell(split.cell, request.allowance, missing, is_cut_short)
    prove if not is_cut_short { @is_outranked(number, request, placements) } by {
      node_without_cell_is_outranked(self, request, options.count, placements, number)
    }

    rejections.push(Rejection { node: number, reason })
  }

  Ranking { placements, rejections, is_cut_short }
}

// The host as a guest in cells sees it. A node has exactly one cell's cores and memory, or nothing
// if it can't hold a cell, so every set that the search fills has one node for each cell. With no
// memory to spare, the bound is tighter and more of the nodes are twins.
fn Host.trimmed_to(self, cell: Guest, allowance: Memory) -> Host {
  claim result.is_trimmed_from(self, cell, allowance)

  nodes = @nodes.map(node => {
    if node.can_hold(cell, allowance) {
      Node { ..node, free_cores: cell.cpus, free_memory: cell.memory }
    } else {
      Node { ..node, free_cores: 0, free_memory: 0 }
    }
  })

  Host { ..self, nodes }
}

// A placement that was found on the trimmed host, with what it overcommits on this one.
fn Host.with_overcommit(self, placement: Placement) -> Placement {
  proved require @is_shaped_for(placement.layout)

  Placement { ..placement, overcommit: @overcommit(placement.layout.memory) }
}

// Puts one cell on each of these nodes, or returns none if there isn't one node for each cell.
fn Host.place_cells_on(self, request: Request, split: Split, cpu_nodes: [Size]) -> Placement? {
  proved require request.split == split and @is_trimmed_for(request) and @is_node_set(cpu_nodes)
  claim (result is none) == (cpu_nodes.size != split.cell_count)
  claim if result is some(placement) {
    @satisfies(request, placement)
      and placement.cpu_nodes == cpu_nodes
      and @is_best_on_its_nodes(request, placement)
  }

  if cpu_nodes.size != split.cell_count { return none }

  var layout = Layout { cpus: List.filled(@nodes.size, 0), memory: List.filled(@nodes.size, 0) }
  for at, node in cpu_nodes {
    invariant @is_shaped_for(layout) and layout.is_made_of(split.cell)
    invariant every other, cpus in layout.cpus { (cpus > 0) == cpu_nodes[..at].has(other) }
    invariant layout.cpus.sum() == at * split.cell.cpus
      and layout.memory.sum() == at * split.cell.memory

    layout.cpus[node] = split.cell.cpus
    layout.memory[node] = split.cell.memory
  }

  overcommit = @overcommit(layout.memory)
  score = @score_for(request.guest, layout)
  placement = Placement { cpu_nodes: copy cpu_nodes, layout, overcommit, score }
  proof cells_are_the_only_layout(self, request, placement)
  placement
}
