// Why a search that runs to its end leaves out nothing that belongs in the ranking.
//
// At each step, every candidate is accounted for by the ranking so far, or is in a branch that's
// still pending, or has so many winning swaps that it was skipped.

part of numa

spec fn Host.is_branch(self, guest: Guest, branch: Branch) -> Bool {
  @is_node_set(branch.cpu_nodes)
    and branch.cores == branch.cpu_nodes.sum(node => @cores_of(node))
    and (every node in branch.cpu_nodes { @nodes[node].free_cores <= branch.largest })
    and (branch.largest > 0 or branch.cpu_nodes.size == 0)
    and (branch.largest == 0 or any node in branch.cpu_nodes { @cores_of(node) == branch.largest })
    and 0 <= branch.cores - branch.largest < guest.cpus
    and branch.cpu_nodes.size <= branch.cores - branch.largest + 1
}

// With all the higher nodes, the branch has cores enough.
spec fn Host.has_a_placement(self, guest: Guest, branch: Branch) -> Bool {
  0 <= branch.next_node() <= @nodes.size
    and guest.cpus <= branch.cores + @nodes[branch.next_node()..].sum(it => it.free_cores)
}

spec fn Host.cores_of(self, node: Int) -> Int { @nodes.get(node)?.free_cores else 0 }

// The layout is a candidate, and its lowest nodes are the branch's.
spec fn Host.is_in_branch(self, request: Request, branch: Branch, layout: Layout) -> Bool {
  @is_candidate(request, layout) and branch.cpu_nodes.is_prefix_of(layout.cpu_nodes())
}

spec fn Branch.extends(self, parent: Branch) -> Bool {
  @cpu_nodes.size == parent.cpu_nodes.size + 1 and parent.cpu_nodes.is_prefix_of(@cpu_nodes)
}

// How many sets of nodes a branch stands for.
spec fn Host.set_count(self, branch: Branch) -> Int {
  claim result >= 1

  1 << max(@nodes.size - branch.next_node(), 0)
}

// Whether this set of nodes is in any of the leads' branches.
spec fn leads_to(leads: [Lead], cpu_nodes: [Size]) -> Bool {
  any lead in leads { lead.branch.cpu_nodes.is_prefix_of(cpu_nodes) }
}

// No set of nodes is in two of the leads' branches.
spec fn are_disjoint(leads: [Lead]) -> Bool {
  every i, a in leads {
    every j, b in leads {
      i == j or not a.branch.cpu_nodes.is_prefix_of(b.branch.cpu_nodes)
    }
  }
}

spec fn Host.covers(
  self,
  request: Request,
  count: Int,
  twins: [Size],
  best: [Placement],
  pending: [Lead],
) -> Bool {
  every layout: Layout {
    if @is_candidate(request, layout) {
      accounts_for(best, count, @total_of(request.guest, layout), layout.cpu_nodes())
        or leads_to(pending, layout.cpu_nodes())
        or has_many_swaps(layout.cpu_nodes(), twins, count)
    }
  }
}

// The lowest few of these nodes have at least `count` winning swaps.
spec fn has_many_swaps(cpu_nodes: [Size], twins: [Size], count: Int) -> Bool {
  opaque

  any end in 0..=cpu_nodes.size { swaps_of_first(cpu_nodes[..end], twins, end).size >= count }
}

spec fn Host.can_extend(self, guest: Guest, branch: Branch, node: Int) -> Bool {
  branch.next_node() <= node < @nodes.size
    and @nodes[node].free_cores > 0
    and branch.cores + @nodes[node].free_cores - max(branch.largest, @nodes[node].free_cores)
      < guest.cpus
    and guest.cpus <= branch.cores + @nodes[node..].sum(it => it.free_cores)
}

proof fn next_node_extends(host: Host, request: Request, branch: Branch, layout: Layout) {
  require host.is_branch(request.guest, branch) and host.is_in_branch(request, branch, layout)
  require host.is_trimmed_for(request) and branch.cpu_nodes.size < layout.cpu_nodes().size
  claim host.can_extend(request.guest, branch, layout.cpu_nodes()[branch.cpu_nodes.size])

  node = layout.cpu_nodes()[branch.cpu_nodes.size]
  longer = branch.cpu_nodes + [node]
  branch_shares(host, request, longer, max(branch.largest, host.nodes[node].free_cores), layout)
  prove layout.cpus[node + 1..].sum() <= host.nodes[node + 1..].sum(it => it.free_cores)
}

proof fn zero_is_a_bound(host: Host, request: Request, branch: Branch) {
  claim host.is_bound_for(request, branch, 0)

  prove every layout: Layout {
    if host.is_shaped_for(layout) { host.total_of(request.guest, layout) >= 0 }
  } by {
    prove every to in 0..host.nodes.size { host.price(to, layout.cpus) >= 0 }
  }
}

// The branch's layouts score at least its bound, and their nodes come no earlier than its own.
proof fn branch_is_outranked(host: Host, request: Request, best: [Placement], lead: Lead) {
  require host.is_bound_for(request, lead.branch, lead.bound)
  require are_ahead_of(best, lead.bound.units, lead.branch.cpu_nodes)
  claim every layout: Layout {
    if host.is_in_branch(request, lead.branch, layout) {
      are_ahead_of(best, host.total_of(request.guest, layout), layout.cpu_nodes())
    }
  }
}

// `after` is the best `count` of `before` and one more.
spec fn is_best_of(after: [Placement], before: [Placement], added: Placement, count: Int) -> Bool {
  after.size == min(before.size + 1, count)
    and (every offered in before + [added] {
      after.has(offered)
        or (after.size == count
          and are_ahead_of(after, offered.score.total.units, offered.cpu_nodes))
    })
    and every at, was in before {
      at < after.size
        and (after[at] == was or after[at].is_ahead_of(was.score.total.units, was.cpu_nodes))
    }
}

proof fn stays_accounted_for(
  after: [Placement],
  before: [Placement],
  added: Placement,
  count: Int,
  total: Int,
  cpu_nodes: [Size],
) {
  require is_best_of(after, before, added, count)
  claim if accounts_for(before, count, total, cpu_nodes) {
    accounts_for(after, count, total, cpu_nodes)
  }

  claim if added.cpu_nodes == cpu_nodes and added.score.total.units <= total {
    accounts_for(after, count, total, cpu_nodes)
  }
}

// Offering a placement accounts for every candidate on its nodes, and loses none of the others.
proof fn more_are_accounted_for(
  host: Host,
  request: Request,
  count: Int,
  before: [Placement],
  added: Placement,
  after: [Placement],
) {
  require is_best_of(after, before, added, count) and host.is_best_on_its_nodes(request, added)
  claim every layout: Layout {
    if host.is_candidate(request, layout)
        and (layout.cpu_nodes() == added.cpu_nodes
          or accounts_for(
            before,
            count,
            host.total_of(request.guest, layout),
            layout.cpu_nodes(),
          )) {
      accounts_for(after, count, host.total_of(request.guest, layout), layout.cpu_nodes())
    }
  } by {
    stays_accounted_for(
      after,
      before,
      added,
      count,
      host.total_of(request.guest, layout),
      layout.cpu_nodes(),
    )
  }
}

proof fn nothing_is_left_out(
  host: Host,
  request: Request,
  count: Int,
  twins: [Size],
  best: [Placement],
) {
  require host.are_twins_of_each(twins)
    and host.covers(request, count, twins, best, [])
    and best.size <= count
  claim host.leaves_nothing_out(request, count, best)

  prove every layout: Layout {
    if host.is_candidate(request, layout) {
      accounts_for(best, count, host.total_of(request.guest, layout), layout.cpu_nodes())
    }
  } by {
    skipped_twins_are_accounted_for(host, request, count, twins, best, layout)
  }
}

// Each winning swap of a skipped candidate gives another that's ahead of it. By induction those are
// accounted for, so either they fill the ranking or it's full of better ones.
proof fn skipped_twins_are_accounted_for(
  host: Host,
  request: Request,
  count: Int,
  twins: [Size],
  best: [Placement],
  layout: Layout,
) {
  spec total = host.total_of(request.guest, layout)

  require host.are_twins_of_each(twins) and host.covers(request, count, twins, best, [])
  require best.size <= count and host.is_candidate(request, layout)

  claim accounts_for(best, count, total, layout.cpu_nodes())

  decreases node_sum(layout.cpus)

  cpu_nodes = layout.cpu_nodes()
  if accounts_for(best, count, total, cpu_nodes) { return }
  prove has_many_swaps(cpu_nodes, twins, count)
  if range_list(0, cpu_nodes.size + 1).first_where(
    end => 0 <= end <= cpu_nodes.size and swaps_of_first(cpu_nodes[..end], twins, end).size >= count
  ) is some(end) {
    swaps = swaps_of_first(cpu_nodes[..end], twins, end)
    ahead = best.filter(placement => placement.is_ahead_of(total, cpu_nodes))
    made = ahead.map(placement => swap_between(layout.cpus, placement.cpu_nodes))
    prove every swap in swaps { made.has(swap) } by {
      swap_wins_the_tie(host, request, twins, cpu_nodes[..end], layout, swap)
      swapped = layout.swapped(swap.lower, swap.node)
      swap_lowers_node_sum(layout.cpus, swap)
      skipped_twins_are_accounted_for(host, request, count, twins, best, swapped)
      swap_is_recognized(layout, swap)
      prove any placement in ahead { placement.cpu_nodes == swapped.cpu_nodes() }
    }

    pigeonhole(swaps, swap => swap, made)
  }
}

// The node that the CPUs leave on the way to `cpu_nodes`, and the one that they move to.
spec fn swap_between(cpus: [Cores], cpu_nodes: [Size]) -> Swap {
  nodes = range_list(0, cpus.size)
  Swap {
    node: nodes.first_where(node => cpus[node] > 0 and not cpu_nodes.has(node)) else 0,
    lower: nodes.first_where(node => cpus[node] == 0 and cpu_nodes.has(node)) else 0,
  }
}

proof fn swap_is_recognized(layout: Layout, swap: Swap) {
  require layout.cpus.size == layout.memory.size and 0 <= swap.lower < swap.node < layout.cpus.size
  require layout.cpus[swap.node] > 0 and layout.cpus[swap.lower] == 0
  claim swap_between(layout.cpus, layout.swapped(swap.lower, swap.node).cpu_nodes()) == swap

  prove range_list(0, layout.cpus.size)[swap.node] == swap.node
    and range_list(0, layout.cpus.size)[swap.lower] == swap.lower
}

// The node numbers of all the CPUs, added up.
spec fn node_sum(cpus: [Cores]) -> Int {
  claim result >= 0

  range_list(0, cpus.size).sum(node => node * cpus[node])
}

proof fn swap_lowers_node_sum(cpus: [Cores], swap: Swap) {
  require 0 <= swap.lower < swap.node < cpus.size and cpus[swap.node] > 0 and cpus[swap.lower] == 0
  claim node_sum(cpus.swapped(swap.lower, swap.node)) < node_sum(cpus)

  nodes = range_list(0, cpus.size)
  swapped = cpus.swapped(swap.lower, swap.node)
  sums_differ_at_two(
    nodes.map(node => node * cpus[node]),
    nodes.map(node => node * swapped[node]),
    swap.lower,
    swap.node,
  )
}
