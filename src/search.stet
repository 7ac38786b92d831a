// The search through the sets of nodes that could run a guest's CPUs.

part of numa

// A set of nodes in rising order, which also stands for each set that adds higher nodes to it.
// `cores` is how many they have free in all, and `largest` is the most that one of them has.
data Branch { cpu_nodes: List<Size> = [], cores: Int = 0, largest: Cores = 0 }

fn Branch.next_node(self) -> Int {
  if @cpu_nodes.last() is some(last) { last + 1 } else { 0 }
}

// A branch that's still to be searched, in which nothing scores below `bound`.
data Lead { branch: Branch, bound: Points }

// Returns the best placements in order, with at most one for each set of nodes, and whether
// `max_steps` stopped it. It goes depth first, and takes the most promising branch first.
fn Host.search(self, request: Request, options: Options) -> (List<Placement>, Bool) {
  proved require @has_room_for(request) and @is_trimmed_for(request)
  claim every placement in result.0 { @satisfies(request, placement) }
  claim every placement in result.0 { @is_best_on_its_nodes(request, placement) }

  claim is_in_rank_order(result.0) and 1 <= result.0.size <= options.count
  claim result.1 or @leaves_nothing_out(request, options.count, result.0)
  claim before Host.place_on { may_take_a_step(options) }
  claim @keeps_to_its_steps(options)
  claim if result.1 { has_used_its_steps(options) }

  sources = @sources()
  lowest_twins = @lowest_twins()
  var best = List<Placement>(), pending: List<Lead> = [Lead { branch: Branch {}, bound: 0 }]
  var steps_left = options.max_steps
  proof zero_is_a_bound(self, request, pending[0].branch)
  while pending.pop() is some(lead) {
    decreases pending.sum(other => @set_count(other.branch))
    invariant every other in pending { @is_branch(request.guest, other.branch) }
    invariant are_disjoint(pending)
      and every placement in best { not leads_to(pending, placement.cpu_nodes) }
    invariant is_in_rank_order(best) and best.size <= options.count
    invariant every other in pending { @is_bound_for(request, other.branch, other.bound) }
    invariant @covers(request, options.count, lowest_twins, best, pending)
    invariant (steps_left is none) == (options.max_steps is none)
    invariant if options.max_steps is some(limit) {
      steps_left == max(limit - Host.place_on.calls.size, 0)
    }

    invariant best.is_empty() == not Host.place_on returned some(_)
    invariant @keeps_to_its_steps(options)

    // Until it has a placement, the search never turns back.
    invariant if best.is_empty() {
      pending.last() is some(next)
        and @has_a_placement(request.guest, next.branch)
        and Host.place_on.calls.size <= next.branch.next_node()
    }

    // A branch's own nodes come before any longer list in it, so this settles ties too.
    if best.get(options.count - 1) is some(last)
        and last.outranks(lead.bound, lead.branch.cpu_nodes) {
      proof branch_is_outranked(self, request, best, lead)
      continue
    }

    if steps_left == 0 and not best.is_empty() { return (best, true) }
    if steps_left is some(steps) and steps > 0 { steps_left = steps - 1 }

    if @place_on(request, lead.branch.cpu_nodes) is some(placement) {
      spec before = best
      spec added = placement
      keep_best(edit best, placement, options.count)
      proof more_are_accounted_for(self, request, options.count, before, added, best)
    }

    must_go_on = best.is_empty()
    pending.append(@leads(request, options.count, sources, lowest_twins, lead.branch, must_go_on))
  }

  proof nothing_is_left_out(self, request, options.count, lowest_twins, best)
  (best, false)
}

// Returns the extensions of a branch that are worth searching, with the most promising last. With
// `must_go_on`, it keeps the lowest one if none is worth it. Otherwise the search could meet
// countless dead ends before its first placement, and `max_steps` couldn't stop it.
fn Host.leads(
  self,
  request: Request,
  count: Positive,
  sources: [List<Source>],
  lowest_twins: [Size],
  parent: Branch,
  must_go_on: Bool,
) -> List<Lead> {
  proved require @has_room_for(request) and @is_trimmed_for(request)
  proved require @are_sources(sources) and @are_twins_of_each(lowest_twins)
  proved require @is_branch(request.guest, parent)
  claim every lead in result {
    @is_branch(request.guest, lead.branch) and lead.branch.extends(parent)
  }

  claim if @has_a_placement(request.guest, parent) {
    (every lead in result { @has_a_placement(request.guest, lead.branch) })
      and (result.size > 0 or not must_go_on or parent.cores >= request.guest.cpus)
  }

  claim result.all_distinct(lead => lead.branch.next_node())
  claim result.sum(lead => @set_count(lead.branch)) < @set_count(parent)
  claim every lead in result { @is_bound_for(request, lead.branch, lead.bound) }
  claim every layout: Layout {
    if @is_in_branch(request, parent, layout) and layout.cpu_nodes() != parent.cpu_nodes {
      leads_to(result, layout.cpu_nodes())
        or has_many_swaps(layout.cpu_nodes(), lowest_twins, count)
    }
  }

  branches = @extensions(request.guest, parent)
  var leads = List<Lead>()
  for at, branch in branches {
    invariant every lead in leads {
      every later in at..branches.size { branches[later].next_node() < lead.branch.next_node() }
    }

    invariant if must_go_on and 0 < at == branches.size { leads.size > 0 }
    invariant leads.sum(lead => @set_count(lead.branch))
      <= branches[..at].sum(done => @set_count(done))
    invariant every done in branches[..at] {
      swaps_of_first(done.cpu_nodes, lowest_twins, done.cpu_nodes.size).size >= count
        or any lead in leads { lead.branch == done }
    }

    is_needed = must_go_on and leads.is_empty() and at == branches.size - 1
    if not is_needed and branch.winning_swaps(lowest_twins) >= count { continue }
    leads.push(Lead { bound: @bound(request, sources, branch), branch })
  }

  leads.sort_with((a, b) => a.bound > b.bound)
  prove every layout: Layout {
    if @is_in_branch(request, parent, layout) and layout.cpu_nodes() != parent.cpu_nodes {
      leads_to(leads, layout.cpu_nodes()) or has_many_swaps(layout.cpu_nodes(), lowest_twins, count)
    }
  } by {
    next_node_extends(self, request, parent, layout)
    node = layout.cpu_nodes()[parent.cpu_nodes.size]
    if branches.first_where(branch => branch.next_node() == node + 1) is some(branch) {
      prove branch.cpu_nodes.is_prefix_of(layout.cpu_nodes())
    }
  }

  leads
}

// Returns each branch that has one more node, and leads to a placement, highest node first.
fn Host.extensions(self, guest: Guest, branch: Branch) -> List<Branch> {
  proved require @is_branch(guest, branch)
  claim every longer in result { @is_branch(guest, longer) and longer.extends(branch) }
  claim result.sum(longer => @set_count(longer)) < @set_count(branch)
  claim result.strictly_sorted((a, b) => a.next_node() > b.next_node())
  claim every node in 0..@nodes.size {
    if @can_extend(guest, branch, node) {
      any longer in result { longer.next_node() == node + 1 }
    }
  }

  claim if @has_a_placement(guest, branch) {
    (every longer in result { @has_a_placement(guest, longer) })
      and (result.size > 0 or branch.cores >= guest.cpus)
  }

  var extensions = List<Branch>(), later_cores: i128 = 0
  for node in reverse branch.next_node()..@nodes.size {
    invariant later_cores == @nodes[node..].sum(it => it.free_cores)
    invariant if branch.cores < guest.cpus <= branch.cores + later_cores { extensions.size > 0 }
    invariant extensions.sum(longer => @set_count(longer)) < 1 << (@nodes.size - node)

    free = @nodes[node].free_cores
    cores = branch.cores + free
    largest = max(branch.largest, free)

    // Every node but one is filled, and that one has to be left at least one CPU.
    if free > 0 and cores - largest < guest.cpus <= cores + later_cores {
      extensions.push(Branch { cpu_nodes: branch.cpu_nodes + [node], cores, largest })
    }

    later_cores += free
  }

  extensions
}

// Adds a placement to a ranking, and drops the last one if there are then too many.
fn keep_best(edit best: List<Placement>, take placement: Placement, count: Positive) {
  proved require is_in_rank_order(best) and best.size <= count
  proved require every kept in best { kept.cpu_nodes != placement.cpu_nodes }
  claim is_in_rank_order(best) and 1 <= best.size <= count
  claim every kept in best { kept == old placement or (old best).has(kept) }
  claim is_best_of(best, old best, placement, count)

  at = best.partition_point(other => other.outranks(placement.score.total, placement.cpu_nodes))
  best.insert(at, placement)
  best.truncate(count)
}

fn Placement.outranks(self, total: Points, cpu_nodes: [Size]) -> Bool {
  @score.total < total or (@score.total == total and @cpu_nodes < cpu_nodes)
}
