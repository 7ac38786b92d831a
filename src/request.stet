// What the caller asked for, in the one shape that the ranking code and its claims take.

part of numa

// A guest, how far below zero it may take a node's free memory, and its cells if it has any.
type Request { guest: Guest, allowance: Memory, split: Split? }
  claim if @split is some(split) { split.is_of(@guest) }

// A guest as equal cells, each of which needs what a guest the size of `cell` would.
data Split { cell_count: CpuCount, cell: Guest }

// Settles how many cells the guest gets, which may depend on the host.
fn Host.request_for(self, guest: Guest, allowance: Memory, cells: Cells?) -> Request
    fails CellError {
  claim if succeeds { @is_request_for(guest, allowance, cells, result) }

  split: Split? = match cells {
    none => none
    some(:exactly(cell_count)) => guest.split(cell_count)
    some(:fewest) => @fewest_cells(guest, allowance)
  }

  Request { guest, allowance, split }
}

fn Request.without_allowance(self) -> Request { Request { ..self, allowance: 0 } }

// The fewest CPUs that a node gets, if it gets any.
fn Request.least_cpus(self) -> CpuCount { @split?.cell.cpus else 1 }
