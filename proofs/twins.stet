// Why swapping a node for a lower twin keeps the score and wins the tie.

part of numa

spec fn Host.are_alike(self, a: Int, b: Int) -> Bool {
  0 <= a < @nodes.size
    and 0 <= b < @nodes.size
    and @nodes[a].free_cores == @nodes[b].free_cores
    and @nodes[a].free_memory == @nodes[b].free_memory
    and @load_costs[a] == @load_costs[b]
    and @distances[a][a] == @distances[b][b]
    and @distances[a][b] == @distances[b][a]
    and every other in 0..@nodes.size {
      other == a
        or other == b
        or (@distances[a][other] == @distances[b][other]
          and @distances[other][a] == @distances[other][b])
    }
}

spec fn Host.are_twins_of_each(self, twins: [Size]) -> Bool {
  opaque

  claim if result { twins.size == @nodes.size }

  twins.size == @nodes.size and every node, twin in twins { @are_alike(twin, node) }
}

spec fn Layout.swapped(self, a: Int, b: Int) -> Layout {
  require @cpus.size == @memory.size and 0 <= a < @cpus.size and 0 <= b < @cpus.size

  Layout { cpus: @cpus.swapped(a, b), memory: @memory.swapped(a, b) }
}

spec fn after_swap(node: Int, a: Int, b: Int) -> Int {
  if node == a { b } else if node == b { a } else { node }
}

proof fn swap_keeps_sum(size: Int, a: Int, b: Int, before: fn(Int) -> Int, after: fn(Int) -> Int) {
  require 0 <= a < size and 0 <= b < size and a != b
  require every node in 0..size { after(node) == before(after_swap(node, a, b)) }
  claim range_list(0, size).sum(after) == range_list(0, size).sum(before)

  sums_differ_at_two(range_list(0, size).map(before), range_list(0, size).map(after), a, b)
}

proof fn swap_keeps_price(host: Host, cpus: [Cores], a: Int, b: Int, to: Int) {
  require host.are_alike(a, b) and a != b and cpus.size == host.nodes.size and 0 <= to < cpus.size
  claim host.price(to, cpus.swapped(a, b)) == host.price(after_swap(to, a, b), cpus)

  swapped = cpus.swapped(a, b)
  was = after_swap(to, a, b)
  prove every from in 0..cpus.size {
    swapped[from] == cpus[after_swap(from, a, b)]
      and host.cpu_price(from, to) == host.cpu_price(after_swap(from, a, b), was)
  }

  swap_keeps_sum(
    cpus.size,
    a,
    b,
    from => (cpus.get(from) else 0) * host.cpu_price(from, was),
    from => (swapped.get(from) else 0) * host.cpu_price(from, to),
  )
  price_by_cpu(host, to, swapped)
  price_by_cpu(host, was, cpus)
}

proof fn swap_keeps_cost(host: Host, layout: Layout, a: Int, b: Int) {
  require host.are_alike(a, b) and a != b and host.is_shaped_for(layout)
  claim host.cost_of(layout.swapped(a, b)) == host.cost_of(layout)

  nodes = range_list(0, host.nodes.size)
  swapped = layout.swapped(a, b)
  prove every to in nodes {
    host.total_cost(swapped, to) == host.total_cost(layout, after_swap(to, a, b))
  } by {
    swap_keeps_price(host, layout.cpus, a, b, to)
  }

  sums_differ_at_two(
    nodes.map(to => host.total_cost(layout, to)),
    nodes.map(to => host.total_cost(swapped, to)),
    a,
    b,
  )
}

proof fn swap_keeps_candidate(host: Host, request: Request, layout: Layout, a: Int, b: Int) {
  require host.are_alike(a, b) and host.is_candidate(request, layout)
  claim host.is_candidate(request, layout.swapped(a, b))

  if range_list(0, host.nodes.size).first_where(node => host.fills_all_but(layout, node))
      is some(partial) {
    prove host.fills_all_but(layout.swapped(a, b), after_swap(partial, a, b))
  }
}

// Two rising lists are ordered by the lowest node that only one of them has, unless the other ends.
proof fn lower_node_comes_first(first: [Size], second: [Size], lower: Int) {
  require first.strictly_sorted((a, b) => a < b) and second.strictly_sorted((a, b) => a < b)
  require first.has(lower) and not second.has(lower) and any node in second { node > lower }
  require every node in 0..lower { first.has(node) == second.has(node) }
  claim first < second
  decreases first.size

  if first[0] == second[0] { lower_node_comes_first(first[1..], second[1..], lower) }
}

// One way to trade a node for a lower one.
spec data Swap { node: Int, lower: Int }

spec fn is_winning(swap: Swap, cpu_nodes: [Size], twins: [Size]) -> Bool {
  0 <= swap.lower < swap.node < twins.size
    and twins[swap.lower] == twins[swap.node]
    and (any node in cpu_nodes { node == swap.node })
    and every node in cpu_nodes { node != swap.lower }
}

// The winning swaps of the first `end` nodes, which are what `winning_swaps` counts.
spec fn swaps_of_first(cpu_nodes: [Size], twins: [Size], end: Int) -> [Swap] {
  require 0 <= end <= cpu_nodes.size
  claim every swap in result {
    is_winning(swap, cpu_nodes, twins) and any at in 0..end { cpu_nodes[at] == swap.node }
  }

  claim if cpu_nodes.strictly_sorted((a, b) => a < b) { result.all_distinct(swap => swap) }

  if end == 0 { return [] }
  node = cpu_nodes[end - 1]
  swaps_of_first(cpu_nodes, twins, end - 1) + swaps_of(node, cpu_nodes, twins, node)
}

// The winning swaps of one node for those below `end`.
spec fn swaps_of(node: Int, cpu_nodes: [Size], twins: [Size], end: Int) -> [Swap] {
  claim every swap in result {
    is_winning(swap, cpu_nodes, twins) and swap.node == node and swap.lower < end
  }

  claim result.all_distinct(swap => swap)

  if end <= (twins.get(node) else 0) { return [] }
  swap = Swap { node, lower: end - 1 }
  earlier = swaps_of(node, cpu_nodes, twins, end - 1)
  if is_winning(swap, cpu_nodes, twins) { earlier + [swap] } else { earlier }
}

proof fn swap_wins_the_tie(
  host: Host,
  request: Request,
  twins: [Size],
  lowest: [Size],
  layout: Layout,
  swap: Swap,
) {
  spec swapped = layout.swapped(swap.lower, swap.node)

  require host.are_twins_of_each(twins) and host.is_candidate(request, layout)
  require lowest.is_prefix_of(layout.cpu_nodes()) and is_winning(swap, lowest, twins)

  claim layout.cpus[swap.node] > 0 and layout.cpus[swap.lower] == 0
  claim host.is_candidate(request, swapped)
  claim host.total_of(request.guest, swapped) == host.total_of(request.guest, layout)
  claim swapped.cpu_nodes() < layout.cpu_nodes()

  swap_keeps_candidate(host, request, layout, swap.lower, swap.node)
  swap_keeps_cost(host, layout, swap.lower, swap.node)
  lower_node_comes_first(swapped.cpu_nodes(), layout.cpu_nodes(), swap.lower)
}
