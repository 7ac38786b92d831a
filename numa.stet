// Scores and ranks placements of a guest's CPUs and memory on a simulated NUMA host.

pub module
