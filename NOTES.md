# Notes

## Rules that must always hold

1. No node is given more CPUs than it has free cores. Only a marked call gives a node more memory
   than it has free, and then by no more than I allowed, and it tells me by how much. That goes for
   starting a guest as well as for placing one.
2. A placement holds my whole guest. Without cells, I get a placement if the host has room for the
   guest. In cells, I get one exactly when enough nodes can each hold a cell.
3. In a placement in cells, every node that's used has the same number of CPUs and the same amount
   of memory. There are as many cells as I asked for, or the fewest that fit, whatever `max_steps`
   is. A number that doesn't divide the CPUs, or else the memory, is an error that says which,
   whatever the host, and never a panic.
4. A score is never negative, and its parts add up to it.
5. Moving some memory to a node whose mean distance from the guest's CPUs is lower never raises the
   score, even if that node is busier.
6. The ranking is in order of score, ties go to the lowest node numbers, and no set of nodes comes
   twice. Unless I cut the search short, nothing scores better than its first placement, and no
   alternative that belongs in it is missing. In cells, that's among all the sets of that many nodes
   that can each hold a cell.
7. Every node is either used by a placement that I'm given, or rejected with a true reason. Freeing
   a shortfall of memory, on the right nodes, makes room for the guest's or the cell's memory, and
   freeing less never does.
8. The search ends. It's only cut short if I set `max_steps`, and then only once it has taken them.
   It never takes more than those, or one more than the host has nodes if that's more.
9. A host is accepted exactly when its description is within the limits that README.md gives. One
   whose loads are barely below zero is ranked and scored exactly as it would be with zeros.
10. Starting a guest takes its layout off each node's free cores and free memory, and adds its load.
    CPU load changes only on nodes that get its CPUs, and memory and bandwidth loads only on those
    that get its memory. Stopping one does the reverse, so I can stop a guest that I've just
    started, and get back exactly the free cores and free memory that I had.
11. Starting or stopping a guest gives me a new host, and never changes the one that I began with.
    The new one ranks and scores exactly as one that I describe afresh with its nodes and the same
    distances and weights.
12. Starting or stopping a layout that can't be scored gives the error that scoring it does. If a
    node would end up outside the limits on a host, the error names the lowest such node. It's never
    a panic.

## Other rules

- Distances needn't be symmetric, and a node needn't be nearest to itself.
- Within one placement, memory that's equally good is taken from the lowest node first, but free
  memory goes before any that's overcommitted. If CPUs can be split in equally good ways, the
  highest node is the one that isn't filled.
- The empty set that the search starts from counts as a step, and so does each set of nodes that it
  finds too small for the guest.
- When I start or stop a guest, a node that would break several limits is blamed for its cores, then
  its memory, then its load.
- The load for each CPU has no limits of its own, so it may be negative, infinite or not a number.
  Only the loads that the nodes end up with are judged.
- A share of the memory or bandwidth load that's worth a whole number of the guest's CPUs is exactly
  the load per CPU times that number. Any other is the load per CPU, times all of the CPUs, times
  the node's memory, divided by all of the memory, rounded at each step.
- Starting a guest rounds a load up, and not to the nearest float, where stopping the guest would
  otherwise leave it below -0.000001 and break rule 10.
