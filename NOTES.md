# Notes

## Open questions

None.

## Rules that must always hold

1. No node is given more CPUs than it has free cores. Unless I make a marked call, no node is given
   more memory than it has free. That goes for starting a guest as well as for placing one.
2. A marked call overcommits a node by no more than I allowed, and tells me by how much.
3. A placement holds my whole guest. Without cells, I get a placement if the host has room for the
   guest. In cells, I get one exactly when enough nodes can each hold a cell.
4. A score is never negative, and its parts add up to it.
5. Moving some memory to a node that's closer to the guest's CPUs never raises the score.
6. The ranking is in order of score, ties go to the lowest node numbers, and no set of nodes comes
   twice. Unless I cut the search short, nothing scores better than its first placement, and no
   alternative that belongs in it is missing. In cells, that's among all the sets of that many nodes
   that can each hold a cell.
7. Every node is either used by a placement that I'm given, or rejected with a true reason. Freeing
   a shortfall of memory, on the right nodes, makes room for the guest's or the cell's memory, and
   freeing less never does.
8. The search ends. It's only cut short if I set `max_steps`, and then only once it has taken them.
   It never takes more than those, or one more than the host has nodes if that's more.
9. A host is accepted exactly when its description is within the limits that README.md gives.
10. A host whose loads are barely below zero is ranked and scored exactly as it would be with zeros
    in their place.
11. In a placement in cells, every node that's used has the same number of CPUs and the same amount
    of memory. There are as many cells as I asked for, or the fewest that fit, whatever `max_steps`
    is.
12. A number of cells that doesn't divide the CPUs, or else the memory, is an error that says which,
    whatever the host. It's never a panic.
13. Starting a guest takes its layout off each node's free cores and free memory, and adds its load.
    CPU load changes only on nodes that get its CPUs, and memory and bandwidth loads only on those
    that get its memory. Stopping one does the reverse. The host that I began with stays as it was.
14. The host that I get back ranks and scores exactly as one that I describe afresh with its nodes
    and the same distances and weights.
15. I can stop a guest that I've just started, and get back exactly the free cores and free memory
    that I had.
16. Starting or stopping a layout that can't be scored gives the error that scoring it does. If a
    node would end up outside the limits on a host, the error names the lowest such node. It's never
    a panic.

## Other rules

- A part of a node's load that's below zero by no more than 0.000001 counts as exactly zero. Each
  part is judged by itself, whatever the weights. One that's lower, above 1,000 or not a number is
  refused with `:bad_load`, whose wording gives the range as "from 0 to 1000".
- A negative weight is refused, however small.
- The load of the CPUs' nodes counts in full. The load of the memory's nodes counts for less than
  the smallest step in distance, so that rule 5 holds even for a move to a busier node.
- "Closer" means a lower mean distance over all of the guest's CPUs.
- Ties compare the nodes that run the CPUs, lowest first, as words are compared in a dictionary.
- Without cells, `place` and `place_overcommitted` offer only packed layouts, which take all the
  free cores of all but one of their CPUs' nodes. That's so even where another layout would tie, as
  `[0, 1, 2]` may with `[0, 2]`, or would beat the second or third placement.
- The search is exact unless I set `max_steps`, which bounds steps and not time. There's no default
  limit, and it needn't be quick on hundreds of nodes.
- Within one placement, memory that's equally good is taken from the lowest node first, but free
  memory goes before any that's overcommitted. If CPUs can be split in equally good ways, the
  highest node is the one that isn't filled.
- Distances needn't be symmetric, and a node needn't be nearest to itself.
- Rejections come in order of node number.
- A node's busyness is rounded to the nearest millionth, so loads that differ by less may tie.
- Each set of nodes that the search looks at counts against `max_steps`, including the empty set
  that it starts from and sets that are too small for the guest.
- In the marked call, the allowance counts toward the fewest cells that fit. So it may overcommit a
  few cells where more would fit in free memory.
- When I start or stop a guest, a node that would break several limits is blamed for its cores, then
  its memory, then its load. Overcommitting is only reported if every node is within the limits.
- The load for each CPU has no limits of its own, and may be negative. Only the loads that the nodes
  end up with are judged. A node with no share of a part keeps that part, even if the load that I
  give is infinite or not a number.
- A share of the memory or bandwidth load that's worth a whole number of the guest's CPUs is exactly
  the load per CPU times that number. Any other is the load per CPU, times all of the CPUs, times
  the node's memory, divided by all of the memory, rounded at each step.
- Starting a guest rounds a load up, and not to the nearest float, where stopping the guest would
  otherwise leave it below -0.000001 and break rule 15.
