// Scores and ranks placements of a guest's CPUs and memory on a simulated NUMA host.

pub module

must only panic explicitly

part src/load, src/host, src/score, src/placement, src/search, src/rejection, src/rules

pub type Positive = Int where it >= 1

// `count` is the most placements to return.
pub data Options { count: Positive = 3 }

// The placements are best first, and there are none only if the host has no room for the guest.
// Each node that none of them uses has a rejection, in order of node number.
pub data Ranking { placements: List<Placement>, rejections: List<Rejection> }

// Ranks the ways to place a guest within each node's free cores and free memory.
pub fn Host.place(self, guest: Guest, options: Options = Options {}) -> Ranking {
  if shortfall(@nodes, guest) is some(lacking) {
    rejections =
      List.filled_by(@nodes.size, node => Rejection { node, reason: :host_too_small(lacking) })
    return Ranking { placements: [], rejections }
  }

  placements = @search(guest, options)
  Ranking { rejections: @rejections(guest, placements), placements }
}
