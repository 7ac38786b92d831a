// Scores and ranks placements of a guest's CPUs and memory on a simulated NUMA host.

pub module

must only panic explicitly

part src/load
part src/host
part src/score
part src/request
part src/ranking
part src/placement
part src/search
part src/bound
part src/twins
part src/cells
part src/rejection
part src/change

// What the claims' terms mean. None of this is compiled, and nor are the proofs.
part src/rules/host
part src/rules/score
part src/rules/placement
part src/rules/ranking
part src/rules/rejection
part src/rules/cells
part src/rules/change

part proofs/sums
part proofs/placement
part proofs/bound
part proofs/twins
part proofs/search
part proofs/best
part proofs/cells
part proofs/ranking
part proofs/shortfall

// Only these calls may search, hand out memory or change a host, so a new function can't borrow the
// code that overcommits and leave off the mark.
claim never uses Host.place_on except [Host.place, Host.place_overcommitted]
claim never uses Host.place_packed_on except [Host.place, Host.place_overcommitted]
claim never uses Host.place_cells_on except [Host.place, Host.place_overcommitted]
claim never uses Host.buy_memory except [Host.place, Host.place_overcommitted]
claim never uses Host.start_or_stop except [Host.start, Host.start_overcommitted, Host.stop]

pub type Positive = Int where it >= 1

// `count` is the most placements to return. An exact search can take very long if a guest spans
// many nodes of a large host. With `max_steps`, it stops after trying that many sets of nodes, or
// at its first placement if that's later. That takes at most one step more than there are nodes.
// With `cells`, each node that's used gets an equal share of the guest's CPUs and of its memory.
pub data Options { count: Positive = 3, max_steps: Size? = none, cells: Cells? = none }

// The placements are best first, and there are none only if the host has no room for the guest or
// its cells. Each node that none of them uses has a rejection, in order of node number. If
// `max_steps` stopped the search, `is_cut_short` is true, and there may be more or better ones.
pub data Ranking { placements: List<Placement>, rejections: List<Rejection>, is_cut_short: Bool }

// Ranks the ways to place a guest within each node's free cores and free memory. It only fails if
// `options` gives a number of cells that doesn't divide the guest.
pub fn Host.place(self, guest: Guest, options: Options = Options {}) -> Ranking fails CellError
    uses nothing {
  claim if succeeds {
    every placement in result.placements {
      @stays_within(placement.layout, 0) and every excess in placement.overcommit { excess == 0 }
    }
  }

  claim succeeds == (cell_error(guest, options) is none)
  claim if fails error { error == cell_error(guest, options) }
  claim if succeeds { @is_answer_to(guest, 0, options, result) }
  claim before Host.place_on { may_take_a_step(options) }
  claim @keeps_to_its_steps(options)
  claim if succeeds and result.is_cut_short { has_used_its_steps(options) }
  claim never panics
  claim terminates

  @rank(@request_for(guest, 0, options.cells), options)
}

// Ranks placements as `place` does, but lets each node's free memory fall as far as `allowance`
// below zero. Overcommitting adds nothing to a score, so near memory that's overcommitted is
// chosen before far memory that's free. Cores are never overcommitted.
pub restricted fn Host.place_overcommitted(
  self,
  guest: Guest,
  allowance: Memory,
  options: Options = Options {},
) -> Ranking fails CellError {
  weakens "A node may be given more memory than it has free."

  claim if succeeds {
    every placement in result.placements { @stays_within(placement.layout, allowance) }
  }

  claim succeeds == (cell_error(guest, options) is none)
  claim if fails error { error == cell_error(guest, options) }
  claim if succeeds { @is_answer_to(guest, allowance, options, result) }
  claim before Host.place_on { may_take_a_step(options) }
  claim @keeps_to_its_steps(options)
  claim if succeeds and result.is_cut_short { has_used_its_steps(options) }
  claim never panics
  claim terminates

  @rank(@request_for(guest, allowance, options.cells), options)
}

// Returns the host as it is once a guest runs with this layout. The guest's load is `load_per_cpu`
// times its CPUs. The CPU part goes where the CPUs are, and the other two parts where the memory
// is. It fails if a node would be given more memory than it has free.
pub fn Host.start(self, layout: Layout, load_per_cpu: Load = Load {}) -> Host
    fails LayoutError | NodeError uses nothing {
  claim succeeds == (@can_take(:start, layout, load_per_cpu) and @stays_within(layout, 0))
  claim if succeeds { @is_changed_to(result, :start, layout, load_per_cpu) }
  claim if fails LayoutError(error) { @is_layout_error(error, layout) }
  claim if fails NodeError(error) { @is_start_error(error, layout, 0, load_per_cpu) }
  claim never panics
  claim terminates

  @start_within(layout, 0, load_per_cpu)
}

// Starts a guest as `start` does, but lets the free memory of each node that it takes memory from
// fall as far as `allowance` below zero. A placement from `place_overcommitted` may need this.
pub restricted fn Host.start_overcommitted(
  self,
  layout: Layout,
  allowance: Memory,
  load_per_cpu: Load = Load {},
) -> Host fails LayoutError | NodeError {
  weakens "A node may be given more memory than it has free."

  claim succeeds == (@can_take(:start, layout, load_per_cpu) and @stays_within(layout, allowance))
  claim if succeeds { @is_changed_to(result, :start, layout, load_per_cpu) }
  claim if fails LayoutError(error) { @is_layout_error(error, layout) }
  claim if fails NodeError(error) { @is_start_error(error, layout, allowance, load_per_cpu) }
  claim never panics
  claim terminates

  @start_within(layout, allowance, load_per_cpu)
}

// Returns the host as it is once a guest with this layout and load has left. A host keeps no list
// of its guests, so this doesn't check that the guest was started.
pub fn Host.stop(self, layout: Layout, load_per_cpu: Load = Load {}) -> Host
    fails LayoutError | NodeError uses nothing {
  claim succeeds == @can_take(:stop, layout, load_per_cpu)
  claim if succeeds { @is_changed_to(result, :stop, layout, load_per_cpu) }
  claim if fails LayoutError(error) { @is_layout_error(error, layout) }
  claim if fails NodeError(error) { @is_limit_error(error, :stop, layout, load_per_cpu) }
  claim never panics
  claim terminates

  @start_or_stop(:stop, layout, load_per_cpu)
}
