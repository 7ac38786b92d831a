// The terms for the claims on cells.

part of numa

// What a placement call fails with, or none if it succeeds.
pub spec fn cell_error(guest: Guest, options: Options) -> CellError? {
  some(:exactly(cell_count)) = options.cells else return none
  if guest.cpus % cell_count != 0 { return :cpus_do_not_divide }
  if guest.memory % cell_count != 0 { return :memory_does_not_divide }
  none
}

pub spec fn Guest.is_divided_by(self, cell_count: Int) -> Bool {
  cell_count >= 1 and @cpus % cell_count == 0 and @memory % cell_count == 0
}

// The size of each cell, if the guest is in `cell_count` of them.
pub spec fn Guest.cell(self, cell_count: Int) -> Guest {
  opaque

  require @is_divided_by(cell_count)
  claim result.cpus * cell_count == @cpus and result.memory * cell_count == @memory

  Guest { cpus: @cpus / cell_count, memory: @memory / cell_count }
}

spec fn Split.is_of(self, guest: Guest) -> Bool {
  guest.is_divided_by(@cell_count) and @cell == guest.cell(@cell_count)
}

spec fn Placement.is_in_cells(self, split: Split) -> Bool {
  @layout.is_made_of(split.cell) and @cpu_nodes.size == split.cell_count
}

spec fn has_room_for_cell(node: Node, cell: Guest, allowance: Int) -> Bool {
  node.free_cores >= cell.cpus and node.free_memory + allowance >= cell.memory
}

spec fn holder_count(nodes: [Node], cell: Guest, allowance: Int) -> Int {
  nodes.count(node => has_room_for_cell(node, cell, allowance))
}

// As many nodes as there are cells can each hold one.
spec fn Host.has_nodes_for(self, split: Split, allowance: Int) -> Bool {
  holder_count(@nodes, split.cell, allowance) >= split.cell_count
}

// The split is the one that `:fewest` asks for. None with fewer cells fits, and if this one doesn't
// either, any with more would need more nodes than the host has.
spec fn Host.has_fewest_cells(self, guest: Guest, allowance: Int, split: Split) -> Bool {
  split.is_of(guest)
    and split.cell_count <= @nodes.size
    and (every fewer: Split {
      if fewer.is_of(guest) and fewer.cell_count < split.cell_count {
        not @has_nodes_for(fewer, allowance)
      }
    })
    and (@has_nodes_for(split, allowance) or every more: Split {
      if more.is_of(guest) and more.cell_count > split.cell_count { more.cell_count > @nodes.size }
    })
}
