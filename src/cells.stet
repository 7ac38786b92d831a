// Placing a guest in equal cells, each of which sits whole on a node of its own.

part of numa

// `fewest` is the smallest number that divides the guest, and for which enough nodes can each hold
// a cell. If there's none, it's the largest that divides the guest and isn't above the node count.
pub type Cells = exactly(Positive) | fewest

pub type CellError = cpus_do_not_divide | memory_does_not_divide

CellError is Shown {
  fn text(self) -> Text {
    match self {
      :cpus_do_not_divide => "the number of cells doesn't divide the guest's CPUs"
      :memory_does_not_divide => "the number of cells doesn't divide the guest's memory"
    }
  }
}

// A guest as `count` cells, each of which needs what a guest the size of `cell` would.
data Split { count: CpuCount, cell: Guest }

fn Host.split(self, guest: Guest, allowance: Memory, cells: Cells) -> Split fails CellError {
  match cells {
    :exactly(count) => guest.split(count)
    :fewest => @fewest_cells(guest, allowance)
  }
}

fn Host.fewest_cells(self, guest: Guest, allowance: Memory) -> Split {
  var split = Split { count: 1, cell: guest }
  for count in 2..@nodes.size + 1 {
    if @missing_nodes(split, allowance) == 0 { break }
    split = guest.split(count) catch _ { continue }
  }

  split
}

fn Guest.split(self, count: Positive) -> Split fails CellError {
  if @cpus % count != 0 { fail :cpus_do_not_divide }
  if @memory % count != 0 { fail :memory_does_not_divide }
  Split { count, cell: Guest { cpus: @cpus / count, memory: @memory / count } }
}

// How many more nodes would have to be able to hold a cell.
fn Host.missing_nodes(self, split: Split, allowance: Memory) -> Size {
  max(split.count - @nodes.count(node => node.can_hold(split.cell, allowance)), 0)
}

fn Node.can_hold(self, cell: Guest, allowance: Memory) -> Bool {
  @free_cores >= cell.cpus and @room(allowance) >= cell.memory
}

fn Host.rank_in_cells(
  self,
  guest: Guest,
  allowance: Memory,
  split: Split,
  options: Options,
) -> Ranking {
  request = Request { guest, allowance, split }
  if shortfall(@nodes, request) is some(lacking) { return @too_small(lacking) }

  missing = @missing_nodes(split, allowance)
  var placements = List<Placement>(), is_cut_short = false
  if missing == 0 {
    (placements, is_cut_short) = @trimmed_to(split.cell, allowance).search(request, options)
  }

  var rejections = List<Rejection>()
  for number, node in @nodes {
    if placements.any(placement => placement.uses_node(number)) { continue }
    reason = node.reason_without_cell(split.cell, allowance, missing, is_cut_short)
    rejections.push(Rejection { node: number, reason })
  }

  Ranking { placements, rejections, is_cut_short }
}

// The host as a guest in cells sees it. A node has the cores for exactly one cell, or has none if
// it can't hold one, so the sets of nodes that the search fills are just the sets that hold the
// cells. Memory that a cell can't use is dropped too, so that nodes which differ only in that are
// twins.
fn Host.trimmed_to(self, cell: Guest, allowance: Memory) -> Host {
  nodes = @nodes.map(node => {
    if node.can_hold(cell, allowance) {
      Node { ..node, free_cores: cell.cpus, free_memory: min(node.free_memory, cell.memory) }
    } else {
      Node { ..node, free_cores: 0, free_memory: -allowance }
    }
  })

  Host { ..self, nodes }
}

// Puts one cell on each of these nodes, or returns none if there isn't one node for each cell.
fn Host.place_cells_on(self, guest: Guest, split: Split, cpu_nodes: [Size]) -> Placement? {
  if cpu_nodes.size != split.count { return none }

  var layout = Layout { cpus: List.filled(@nodes.size, 0), memory: List.filled(@nodes.size, 0) }
  for node in cpu_nodes {
    layout.cpus[node] = split.cell.cpus
    layout.memory[node] = split.cell.memory
  }

  overcommit = @overcommit(layout.memory)
  Placement { cpu_nodes: copy cpu_nodes, score: @score_for(guest, layout), layout, overcommit }
}
