// Scores and ranks placements of a guest's CPUs and memory on a simulated NUMA host.

pub module

must only panic explicitly

part src/load, src/host, src/score, src/placement, src/search, src/rules

pub type Positive = Int where it >= 1

// `count` is the most placements to return.
pub data Options { count: Positive = 3 }

// The placements are best first. There are none only if the host has no room for the guest.
pub data Ranking { placements: List<Placement> }

// Ranks the ways to place a guest within each node's free cores and free memory.
pub fn Host.place(self, guest: Guest, options: Options = Options {}) -> Ranking {
  if @nodes.sum(node => node.free_cores) < guest.cpus { return Ranking { placements: [] } }
  if @nodes.sum(node => i128(node.room())) < guest.memory { return Ranking { placements: [] } }
  Ranking { placements: @search(guest, options) }
}
