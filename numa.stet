// Scores and ranks placements of a guest's CPUs and memory on a simulated NUMA host.

pub module

must only panic explicitly

part src/load, src/host, src/score, src/rules
