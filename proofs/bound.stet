// Why no layout in a branch scores below the branch's bound.

part of numa

// What one CPU on a node costs for a unit of the memory on another.
spec fn Host.cpu_price(self, from: Int, to: Int) -> Int {
  if not (0 <= from < @nodes.size and 0 <= to < @nodes.size) { return 0 }
  @distances[from][to] * millionths + @load_costs[from]
}

// Each node that has free cores is listed once, at its price, and the cheapest come first.
spec fn Host.are_sources_for(self, to: Int, sources: [Source]) -> Bool {
  0 <= to < @nodes.size
    and (every source in sources {
      source.node < @nodes.size and source.price == @cpu_price(source.node, to)
    })
    and (every number, node in @nodes {
      node.free_cores == 0 or any source in sources { source.node == number }
    })
    and sources.all_distinct(source => source.node)
    and sources.sorted((a, b) => a.price < b.price)
}

spec fn Host.are_sources(self, sources: [List<Source>]) -> Bool {
  sources.size == @nodes.size and every to, row in sources { @are_sources_for(to, row) }
}

spec fn Host.is_bound_for(self, request: Request, branch: Branch, bound: Points) -> Bool {
  opaque

  every layout: Layout {
    if @is_in_branch(request, branch, layout) { bound.units <= @total_of(request.guest, layout) }
  }
}

// The cores that are left on each node, once each of `cpu_nodes` has `least` CPUs.
spec fn Host.is_spare(self, cpu_nodes: [Size], least: Int, next_node: Int, spare: [Cores]) -> Bool {
  spare.size == @nodes.size and every number, node in @nodes {
    spare[number]
      == if cpu_nodes.has(number) {
        node.free_cores - least
      } else if number >= next_node {
        node.free_cores
      } else {
        0
      }
  }
}

// A branch in cells has no more nodes than there are cells, since all but one are less than the
// guest.
proof fn branch_has_room_for_least(host: Host, request: Request, branch: Branch) {
  spec least = request.least_cpus()

  require host.is_trimmed_for(request) and host.is_branch(request.guest, branch)
  require branch.cpu_nodes.size > 0

  claim branch.cpu_nodes.size * least <= request.guest.cpus
  claim branch.cores - branch.largest + least <= request.guest.cpus

  if request.split is some(split) { prove branch.cores == branch.cpu_nodes.size * least }
}

// What `lowest_price` works out.
spec fn Host.greedy_price(
  self,
  guest: Guest,
  least: Int,
  to: Int,
  sources: [Source],
  branch: Branch,
  spare: [Cores],
) -> Int {
  opaque

  require 0 <= to < @nodes.size

  left = guest.cpus - branch.cpu_nodes.size * least
  left_for_higher = guest.cpus - (branch.cores - branch.largest + least)
  surcharge(@load_costs[to])
    + branch.cpu_nodes.sum(node => least * @cpu_price(node, to))
    + greedy_cost(sources, spare, branch.next_node(), left, left_for_higher)
}

// What `left` CPUs cost if each goes to the first source that can take it. The nodes from
// `next_node` on can only take `left_for_higher` between them.
spec fn greedy_cost(
  sources: [Source],
  spare: [Cores],
  next_node: Int,
  left: Int,
  left_for_higher: Int,
) -> Int {
  source = sources.first() else return 0
  if left == 0 { return 0 }
  is_higher = source.node >= next_node
  most = min(spare.get(source.node) else 0, left)
  count = if is_higher { min(most, left_for_higher) } else { most }
  count * source.price + greedy_cost(
    sources[1..],
    spare,
    next_node,
    left - count,
    if is_higher { left_for_higher - count } else { left_for_higher },
  )
}

// Any other way to place at least `left` CPUs costs as much, even if each one too many is refunded
// at a price as high as the cheapest source's.
proof fn greedy_costs_least(
  sources: [Source],
  spare: [Cores],
  next_node: Int,
  left: Int,
  left_for_higher: Int,
  counts: [Int],
  refund: Int,
) {
  spec all = sources.sum(source => counts.get(source.node) else 0)
  spec lower =
    sources.sum(source => if source.node < next_node { counts.get(source.node) else 0 } else { 0 })

  require sources.sorted((a, b) => a.price < b.price) and counts.size == spare.size
  require every source in sources { source.node < spare.size and refund <= source.price }
  require every node, count in counts { 0 <= count <= spare[node] }
  require left_for_higher >= 0 and 0 <= left <= all and left <= lower + left_for_higher

  claim greedy_cost(sources, spare, next_node, left, left_for_higher) + (all - left) * refund
    <= sources.sum(source => (counts.get(source.node) else 0) * source.price)

  decreases sources.size

  if sources.first() is some(first) {
    is_higher = first.node >= next_node
    most = min(spare[first.node], left)
    count = if is_higher { min(most, left_for_higher) } else { most }
    still_for_higher = if is_higher { left_for_higher - count } else { left_for_higher }

    greedy_costs_least(
      sources[1..],
      spare,
      next_node,
      left - count,
      still_for_higher,
      counts,
      first.price,
    )
    prove (all - left) * refund <= (all - left) * first.price
  }
}

proof fn cheapest_bill_is_a_bound(
  host: Host,
  request: Request,
  sources: [List<Source>],
  branch: Branch,
  spare: [Cores],
  prices: [Price],
  memory: [Memory],
  bound: Points,
) {
  require host.are_sources(sources)
    and host.is_spare(branch.cpu_nodes, request.least_cpus(), branch.next_node(), spare)
  require host.is_branch(request.guest, branch) and branch.cpu_nodes.size > 0
  require host.is_trimmed_for(request)
  require host.is_cheapest_first(request, prices, memory) and host.is_memory_for(request, memory)
  require every to, price in prices {
    price == host.greedy_price(request.guest, request.least_cpus(), to, sources[to], branch, spare)
  }

  require bound.units == bill(memory, prices) / (request.guest.cpus * request.guest.memory)
  claim host.is_bound_for(request, branch, bound)

  prove every layout: Layout {
    if host.is_in_branch(request, branch, layout) {
      bound.units <= host.total_of(request.guest, layout)
    }
  } by {
    prove every to, price in prices { price <= host.price(to, layout.cpus) } by {
      greedy_price_is_lowest(host, request, to, sources[to], branch, spare, layout)
    }

    layout_costs_at_least(host, request, prices, memory, layout)
  }
}

// A layout's own CPUs, less those that the branch's nodes have for certain, are one way to place
// the rest.
proof fn greedy_price_is_lowest(
  host: Host,
  request: Request,
  to: Int,
  sources: [Source],
  branch: Branch,
  spare: [Cores],
  layout: Layout,
) {
  require host.are_sources_for(to, sources)
    and host.is_spare(branch.cpu_nodes, request.least_cpus(), branch.next_node(), spare)
  require host.is_branch(request.guest, branch) and branch.cpu_nodes.size > 0
  require host.is_trimmed_for(request)
  require host.is_in_branch(request, branch, layout)
  claim host.greedy_price(request.guest, request.least_cpus(), to, sources, branch, spare)
    <= host.price(to, layout.cpus)

  least = request.least_cpus()
  next_node = branch.next_node()
  nodes = range_list(0, host.nodes.size)
  counts = nodes.map(node => layout.cpus[node] - if branch.cpu_nodes.has(node) { least } else { 0 })
  branch_shares(host, request, branch.cpu_nodes, branch.largest, layout)
  branch_has_room_for_least(host, request, branch)
  prove every node, count in counts { 0 <= count <= spare[node] }

  split_cpus(layout.cpus, counts, branch.cpu_nodes, least, sources, _ => 1)
  prove sources.sum(source => counts.get(source.node) else 0)
    == request.guest.cpus - branch.cpu_nodes.size * least

  split_cpus(layout.cpus, counts, branch.cpu_nodes, least, sources, node => if node < next_node {
    1
  } else {
    0
  })

  sum_below(layout.cpus, next_node, host.nodes.size)
  prove branch.cpu_nodes.sum(node => least * if node < next_node { 1 } else { 0 })
    == branch.cpu_nodes.size * least
  prove sources.sum(source => if source.node < next_node {
    counts.get(source.node) else 0
  } else {
    0
  }) == layout.cpus[..next_node].sum() - branch.cpu_nodes.size * least

  split_cpus(
    layout.cpus,
    counts,
    branch.cpu_nodes,
    least,
    sources,
    node => host.cpu_price(node, to),
  )
  price_by_cpu(host, to, layout.cpus)
  sum_same(
    sources,
    source => (counts.get(source.node) else 0) * source.price,
    source => (counts.get(source.node) else 0) * host.cpu_price(source.node, to),
  )
  left_for_higher = request.guest.cpus - (branch.cores - branch.largest + least)
  greedy_costs_least(
    sources,
    spare,
    next_node,
    request.guest.cpus - branch.cpu_nodes.size * least,
    left_for_higher,
    counts,
    0,
  )
}

// A sum over all the CPUs is one over the first `least` on each of `cpu_nodes`, and one over the
// rest.
proof fn split_cpus(
  cpus: [Cores],
  counts: [Int],
  cpu_nodes: [Size],
  least: Int,
  sources: [Source],
  weight: fn(Int) -> Int,
) {
  require counts.size == cpus.size and every node, count in counts {
    count == cpus[node] - if cpu_nodes.has(node) { least } else { 0 }
  }

  require cpu_nodes.strictly_sorted((a, b) => a < b)
    and every node in cpu_nodes { node < cpus.size }
  require sources.all_distinct(source => source.node)
    and every source in sources { source.node < cpus.size }
  require every node, count in counts {
    count == 0 or any source in sources { source.node == node }
  }

  claim range_list(0, cpus.size).sum(node => cpus[node] * weight(node))
    == cpu_nodes.sum(node => least * weight(node))
      + sources.sum(source => (counts.get(source.node) else 0) * weight(source.node))

  nodes = range_list(0, cpus.size)
  firsts = nodes.map(node => if cpu_nodes.has(node) { least * weight(node) } else { 0 })
  others = nodes.map(node => counts[node] * weight(node))
  sum_by_visits(firsts, cpu_nodes, node => node)
  sum_by_visits(others, sources, source => source.node)
  prove every node in nodes { cpus[node] * weight(node) == firsts[node] + others[node] }
  prove nodes.sum(node => cpus[node] * weight(node)) == firsts.sum() + others.sum()
  prove firsts.sum() == cpu_nodes.sum(node => least * weight(node))
}

proof fn price_by_cpu(host: Host, to: Int, cpus: [Cores]) {
  require 0 <= to < host.nodes.size and cpus.size == host.nodes.size
  claim host.price(to, cpus)
    == surcharge(host.load_costs[to])
      + range_list(0, cpus.size).sum(from => cpus[from] * host.cpu_price(from, to))
}

// A candidate's lowest few nodes are all filled, except perhaps one, which still has its least.
proof fn branch_shares(host: Host, request: Request, lowest: [Size], largest: Int, layout: Layout) {
  spec next_node = lowest[lowest.size - 1] + 1
  spec cores = lowest.sum(node => host.cores_of(node))

  require host.is_trimmed_for(request) and host.is_candidate(request, layout)
  require lowest.size > 0 and lowest.is_prefix_of(layout.cpu_nodes())
  require every node in lowest { host.cores_of(node) <= largest }

  claim next_node <= host.nodes.size
    and every node in 0..next_node { lowest.has(node) == (layout.cpus[node] > 0) }
  claim cores - largest + request.least_cpus() <= layout.cpus[..next_node].sum() <= cores

  sum_by_visits(layout.cpus[..next_node], lowest, node => node)
  if request.split is some(split) {
    prove every node in lowest {
      layout.cpus[node] == host.cores_of(node) and host.cores_of(node) == split.cell.cpus
    }
  } else if range_list(0, host.nodes.size).first_where(node => host.fills_all_but(layout, node))
      is some(partial) {
    shares = lowest.map(node => Int(layout.cpus[node]))
    frees = lowest.map(node => host.cores_of(node))
    if lowest.find_where(node => node == partial) is some(at) {
      prove shares == frees.with_item_at(at, shares[at])
    }
  }
}
