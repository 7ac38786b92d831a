// A score that no placement in a branch can beat, which lets the search skip most branches.
//
// It prices each node's memory as if the CPUs that are still to be placed went wherever suits that
// node best. Real CPUs can't suit every node at once, so real prices are never lower. This is the
// Gilmore-Lawler bound for quadratic assignment.

part of numa

// A node that has free cores, and what one CPU there costs for the memory on some other node.
data Source { node: Size, price: CpuPrice }

// For the memory on each node, lists the nodes that could run CPUs, cheapest first.
fn Host.sources(self) -> List<List<Source>> {
  claim @are_sources(result)

  List.filled_by(@nodes.size, to => @sources_for(to))
}

fn Host.sources_for(self, to: Size) -> List<Source> {
  proved require to < @nodes.size
  claim @are_sources_for(to, result)

  var sources = List<Source>()
  for from, node in @nodes {
    invariant every source in sources {
      source.node < from and source.price == @cpu_price(source.node, to)
    }

    invariant every lower in 0..from {
      @nodes[lower].free_cores == 0 or any source in sources { source.node == lower }
    }

    invariant sources.all_distinct(source => source.node)

    price = @distances[from][to] * millionths + @load_costs[from]
    if node.free_cores > 0 { sources.push(Source { node: from, price }) }
  }

  sources.sort_by_int(source => source.price)
  sources
}

fn Host.bound(self, request: Request, sources: [List<Source>], branch: Branch) -> Points {
  proved require @has_room_for(request)
  proved require @are_sources(sources) and @is_branch(request.guest, branch)
  proved require branch.cpu_nodes.size > 0 and @is_trimmed_for(request)
  claim @is_bound_for(request, branch, result)

  // Each of the branch's nodes has `least` CPUs for certain, and may take more. So may any higher
  // node.
  least = request.least_cpus()
  proof branch_has_room_for_least(self, request, branch)
  var spare = List<Cores>.filled_by(@nodes.size, node => {
    if node >= branch.next_node() { @nodes[node].free_cores } else { 0 }
  })

  for at, node in branch.cpu_nodes {
    invariant spare.size == @nodes.size
    invariant every done in branch.cpu_nodes[..at] {
      spare[done] == @nodes[done].free_cores - least
    }

    invariant every other, cores in spare {
      branch.cpu_nodes.has(other)
        or cores == if other >= branch.next_node() { @nodes[other].free_cores } else { 0 }
    }

    spare[node] = @nodes[node].free_cores - least
  }

  prices = List.filled_by(@nodes.size, node => {
    @lowest_price(request.guest, least, node, sources[node], branch, spare)
  })

  memory = @buy_memory(request, prices)
  var cost: i128 = 0
  for node, share in memory {
    invariant 0 <= cost <= memory[..node].sum() * max_price
    invariant cost == range_list(0, node).sum(at => memory[at] * prices[at])

    cost += i128(share) * prices[node]
  }

  bound = request.guest.mean(cost)
  proof cheapest_bill_is_a_bound(self, request, sources, branch, spare, prices, memory, bound)
  bound
}

fn Host.lowest_price(
  self,
  guest: Guest,
  least: CpuCount,
  to: Size,
  sources: [Source],
  branch: Branch,
  spare: [Cores],
) -> Price {
  proved require to < @nodes.size and spare.size == @nodes.size and @is_branch(guest, branch)
  proved require every source in sources { source.node < @nodes.size }
  proved require branch.cpu_nodes.size * least <= guest.cpus
  proved require branch.cores - branch.largest + least <= guest.cpus
  claim result == @greedy_price(guest, least, to, sources, branch, spare)

  var price = memory_surcharge(@load_costs[to]), left: Int = guest.cpus
  for at, from in branch.cpu_nodes {
    invariant left == guest.cpus - at * least
    invariant 0 <= price <= (guest.cpus - left) * max_cpu_price + millionths
    invariant price
      == surcharge(@load_costs[to])
        + branch.cpu_nodes[..at].sum(node => least * @cpu_price(node, to))

    price += least * (@distances[from][to] * millionths + @load_costs[from])
    left -= least
  }

  // All but one of the branch's nodes will be filled, which leaves only so many for higher nodes.
  var left_for_higher = guest.cpus - (branch.cores - branch.largest + least)
  next_node = branch.next_node()
  for at, source in sources {
    invariant price + greedy_cost(sources[at..], spare, next_node, left, left_for_higher)
      == @greedy_price(guest, least, to, sources, branch, spare)
    invariant left >= 0 and left_for_higher >= 0
    invariant 0 <= price <= (guest.cpus - left) * max_cpu_price + millionths

    if left == 0 { break }
    var count = min(spare[source.node], left)
    if source.node >= next_node {
      count = min(count, left_for_higher)
      left_for_higher -= count
    }

    price += count * source.price
    left -= count
  }

  price
}
