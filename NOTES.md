# Notes

## Open questions

- **How much should the load of a node that holds only memory count?** The spec weighs how busy the
  chosen nodes are, but also says that moving memory closer never raises the score. If a busy
  node's memory cost much more than an idle one's, a move to a closer but busier node would raise
  it. We keep the rule for every such move. So the load of the CPUs' nodes counts in full, and the
  load of the memory's nodes counts for less than the smallest step in distance.
- **What does "closer to its CPUs" mean when they're on several nodes?** We take it to mean a lower
  mean distance over all of the guest's CPUs.
- **Which node numbers break a tie when a placement has several?** We compare the nodes that run
  the CPUs, lowest first, as words are compared in a dictionary. Only layouts that fill all but
  one of their nodes take part. One that leaves cores free on two nodes never scores better than
  the best of those, but it can tie, as `[0, 1, 2]` may with `[0, 2]`, and it's never offered.
- **Should such a layout be offered as an alternative?** It can score better than the second or
  third placement, as three CPUs on one idle node and one on the next may beat a busy node. We
  leave it out, since the alternatives would mostly be the best placement with one CPU moved.
- **How large a host has to be ranked quickly?** The spec gives no size. By default the search is
  exact, and its time can grow exponentially with the host. `max_steps` bounds its steps and not its
  time, so on 1,024 nodes a wide guest takes minutes even with 0. A default limit, or a cruder way
  to the first placement, would be quicker, but would give worse placements.
- **Should a load that's barely below zero be taken as zero?** A scheduler that subtracts the loads
  of guests that leave can get one from rounding, as `0.3 - 0.1 - 0.2` does. We refuse that host
  with `:bad_load`, like any other that has a negative load.

## Rules that must always hold

1. No node is given more CPUs than it has free cores. Unless I make the marked call, no node is
   given more memory than it has free.
2. The marked call overcommits a node by no more than I allowed, and tells me by how much.
3. A placement holds my whole guest, and if the host has room for the guest, I get a placement.
4. A score is never negative, and its parts add up to it.
5. Moving some memory to a node that's closer to the guest's CPUs never raises the score.
6. The ranking is in order of score, ties go to the lowest node numbers, and no set of nodes comes
   twice. Unless I cut the search short, nothing scores better than its first placement, and no
   alternative that belongs in it is missing.
7. Every node is either used by a placement that I'm given, or rejected with a true reason.
8. The search ends. It's only cut short if I set `max_steps`, and then only once it has taken them.
   It never takes more than those, or one more than the host has nodes if that's more.

## Other rules

- Within one placement, memory that's equally good is taken from the lowest node first, but free
  memory goes before any that's overcommitted. If CPUs can be split in equally good ways, the
  highest node is the one that isn't filled.
- Overcommitting adds nothing to a score, since that would break rule 5. So the marked call may
  overcommit a near node while a far one has memory free. To overcommit only as a last resort, call
  `place` first, as the demo does.
- Distances needn't be symmetric, and a node needn't be nearest to itself.
- A host with no nodes is refused.
- Rejections come in order of node number.
- A node's busyness is rounded to the nearest millionth, so loads that differ by less may tie.
- Each set of nodes that the search looks at counts against `max_steps`, including the empty set
  that it starts from and sets that are too small for the guest.
