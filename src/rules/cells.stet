// The terms for the claims on cells.

part of numa

// What a placement call fails with, or none if it succeeds.
pub spec fn cell_error(guest: Guest, options: Options) -> CellError? {
  some(:exactly(cell_count)) = options.cells else return none
  if guest.cpus % cell_count != 0 { return :cpus_do_not_divide }
  if guest.memory % cell_count != 0 { return :memory_does_not_divide }
  none
}

pub spec fn Guest.is_divided_by(self, count: Int) -> Bool {
  count >= 1 and @cpus % count == 0 and @memory % count == 0
}

// The size of each cell, if the guest is in `count` of them.
pub spec fn Guest.cell(self, count: Int) -> Guest {
  opaque

  require @is_divided_by(count)
  claim result.cpus * count == @cpus and result.memory * count == @memory

  Guest { cpus: @cpus / count, memory: @memory / count }
}

spec fn has_room_for_cell(node: Node, cell: Guest, allowance: Int) -> Bool {
  node.free_cores >= cell.cpus and node.free_memory + allowance >= cell.memory
}

spec fn holder_count(nodes: [Node], cell: Guest, allowance: Int) -> Int {
  nodes.count(node => has_room_for_cell(node, cell, allowance))
}

// The number divides the guest, and that many nodes can each hold a cell.
pub spec fn Host.fits_in_cells(self, guest: Guest, allowance: Int, count: Int) -> Bool {
  guest.is_divided_by(count) and holder_count(@nodes, guest.cell(count), allowance) >= count
}

// `count` is the number of cells that `cells` asks for.
pub spec fn Host.is_cell_count(
  self,
  guest: Guest,
  allowance: Int,
  cells: Cells,
  count: Int,
) -> Bool {
  guest.is_divided_by(count) and match cells {
    :exactly(number) => count == number
    :fewest => count <= @nodes.size
      and (every fewer in 1..count { not @fits_in_cells(guest, allowance, fewer) })
      and (@fits_in_cells(guest, allowance, count)
        or every more in count + 1..@nodes.size + 1 { not guest.is_divided_by(more) })
  }
}

// What a ranking of at most `most` placements has to be, for a guest in `count` cells.
pub spec fn Host.is_ranking_in_cells(
  self,
  guest: Guest,
  allowance: Int,
  count: Int,
  most: Int,
  ranking: Ranking,
) -> Bool {
  opaque

  if not guest.is_divided_by(count) { return false }
  cell = guest.cell(count)
  placements = ranking.placements
  placements.is_empty() == not @fits_in_cells(guest, allowance, count)
    and (every placement in placements {
      placement.layout.is_made_of(cell) and placement.cpu_nodes.size == count
    })
    and (ranking.is_cut_short or @leaves_nothing_out(guest, allowance, most, placements, cell))
    and @rejects_the_unused(placements, ranking.rejections)
    and every rejection in ranking.rejections {
      @is_true_in_cells(rejection.node, guest, allowance, count, placements, rejection.reason)
    }
}

// The reason is the first that's true of the node.
spec fn Host.is_true_in_cells(
  self,
  number: Int,
  guest: Guest,
  allowance: Int,
  count: Int,
  placements: [Placement],
  reason: Reason,
) -> Bool {
  require guest.is_divided_by(count)

  node = @nodes.get(number) else return false
  cell = guest.cell(count)
  holders = holder_count(@nodes, cell, allowance)
  if not has_room(@nodes, guest, allowance) {
    reason is :host_too_small(lacking) and is_shortfall(@nodes, guest, allowance, lacking)
  } else if node.free_cores == 0 and room_of(node, allowance) == 0 {
    reason is :full
  } else if not has_room_for_cell(node, cell, allowance) {
    reason is :too_small_for_cell(lacking) and is_shortfall([node], cell, allowance, lacking)
  } else if holders < count {
    reason is :too_few_nodes(missing) and missing == count - holders
  } else {
    reason is :cell_not_tried
      or (reason is :cell_outranked and @is_outranked(number, guest, allowance, cell, placements))
  }
}

// Every candidate that uses the node ranks behind all of the placements.
spec fn Host.is_outranked(
  self,
  node: Int,
  guest: Guest,
  allowance: Int,
  cell: Guest,
  placements: [Placement],
) -> Bool {
  opaque

  every layout: Layout {
    if @is_candidate(guest, allowance, layout, cell)
        and layout.cpu_nodes().any(used => used == node) {
      are_ahead_of(placements, @total_of(guest, layout), layout.cpu_nodes())
    }
  }
}

spec fn Split.is_of(self, guest: Guest) -> Bool {
  guest.is_divided_by(@count) and @cell == guest.cell(@count)
}
