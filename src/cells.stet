// Splitting a guest into equal cells, and finding the nodes that can each hold one whole.

part of numa

// `fewest` is the smallest number that divides the guest, and for which enough nodes can each hold
// a cell. If there's none, it's the largest that divides the guest and isn't above the node count.
pub type Cells = exactly(Positive) | fewest

pub type CellError = cpus_do_not_divide | memory_does_not_divide

CellError is Shown {
  fn text(self) -> Text {
    match self {
      :cpus_do_not_divide => "the number of cells doesn't divide the guest's CPUs"
      :memory_does_not_divide => "the number of cells doesn't divide the guest's memory"
    }
  }
}

fn Host.fewest_cells(self, guest: Guest, allowance: Memory) -> Split {
  claim @has_fewest_cells(guest, allowance, result)

  var split = Split { cell_count: 1, cell: guest }
  for cell_count in 2..@nodes.size + 1 {
    invariant every more in split.cell_count + 1..cell_count { not guest.is_divided_by(more) }

    if @missing_nodes(split, allowance) == 0 { break }
    split = guest.split(cell_count) catch _ { continue }  // It doesn't divide the guest.
  }

  split
}

fn Guest.split(self, cell_count: Positive) -> Split fails CellError {
  claim if succeeds { result.cell_count == cell_count and result.is_of(self) }

  if @cpus % cell_count != 0 { fail :cpus_do_not_divide }
  if @memory % cell_count != 0 { fail :memory_does_not_divide }
  Split { cell_count, cell: Guest { cpus: @cpus / cell_count, memory: @memory / cell_count } }
}

// How many more nodes would have to be able to hold a cell.
fn Host.missing_nodes(self, split: Split, allowance: Memory) -> Size {
  claim result == max(split.cell_count - holder_count(@nodes, split.cell, allowance), 0)

  max(split.cell_count - @nodes.count(node => node.can_hold(split.cell, allowance)), 0)
}

fn Node.can_hold(self, cell: Guest, allowance: Memory) -> Bool {
  @free_cores >= cell.cpus and @room(allowance) >= cell.memory
}

// The host as a guest in cells sees it. A node has exactly one cell's cores and memory, or nothing
// if it can't hold a cell, so every set that the search fills has one node for each cell. With no
// memory to spare, the bound is tighter and more of the nodes are twins.
fn Host.trimmed_to(self, cell: Guest, allowance: Memory) -> Host {
  claim result.is_trimmed_from(self, cell, allowance)

  nodes = @nodes.map(node => {
    if node.can_hold(cell, allowance) {
      Node { ..node, free_cores: cell.cpus, free_memory: cell.memory }
    } else {
      Node { ..node, free_cores: 0, free_memory: 0 }
    }
  })

  Host { ..self, nodes }
}
