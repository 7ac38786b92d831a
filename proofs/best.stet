// Why the best candidate is also the best of all layouts.

part of numa

// If two nodes both have CPUs and cores to spare, moving CPUs to the cheaper one until it's full or
// the other is empty costs no more. Repeating that leads to a candidate.
proof fn first_is_best(
  host: Host,
  request: Request,
  count: Positive,
  placements: [Placement],
  layout: Layout,
) {
  require request.split is none and host.leaves_nothing_out(request, count, placements)
  require is_in_rank_order(placements) and host.fits(request, layout)
  claim placements.size > 0
    and placements[0].score.total.units <= host.total_of(request.guest, layout)
  decreases host.partly_used_count(layout.cpus)

  nodes = range_list(0, host.nodes.size)
  if nodes.first_where(node => host.is_partly_used(layout.cpus, node)) is some(a) {
    if nodes.first_where(node => node != a and host.is_partly_used(layout.cpus, node)) is some(b) {
      cheap = if host.cpu_cost(layout.memory, a) <= host.cpu_cost(layout.memory, b) { a } else { b }
      dear = a + b - cheap
      moving_cpus_helps(host, request, layout, dear, cheap)
      moved = host.with_cpus_moved(layout, dear, cheap)
      first_is_best(host, request, count, placements, moved)
      return
    }

    prove host.fills_all_but(layout, a)
  } else {
    if layout.cpus.find_where(cpus => cpus > 0) is some(node) {
      prove host.fills_all_but(layout, node)
    }
  }

  prove accounts_for(placements, count, host.total_of(request.guest, layout), layout.cpu_nodes())
}

spec fn Host.is_partly_used(self, cpus: [Cores], node: Int) -> Bool {
  0 <= node < cpus.size and 0 < cpus[node] < @cores_of(node)
}

spec fn Host.partly_used_count(self, cpus: [Cores]) -> Int {
  claim result >= 0

  range_list(0, cpus.size).sum(node => if @is_partly_used(cpus, node) { 1 } else { 0 })
}

// What one CPU on a node costs for all of this memory.
spec fn Host.cpu_cost(self, memory: [Memory], from: Int) -> Int {
  range_list(0, memory.size).sum(to => memory[to] * @cpu_price(from, to))
}

// Moves as many CPUs as there are, or as will fit.
spec fn Host.with_cpus_moved(self, layout: Layout, from: Int, to: Int) -> Layout {
  require @is_partly_used(layout.cpus, from) and @is_partly_used(layout.cpus, to)

  moved = min(layout.cpus[from], @cores_of(to) - layout.cpus[to])
  cpus = layout.cpus
    .with_item_at(from, Cores(layout.cpus[from] - moved))
    .with_item_at(to, Cores(layout.cpus[to] + moved))
  Layout { cpus, memory: layout.memory }
}

proof fn moving_cpus_helps(host: Host, request: Request, layout: Layout, dear: Int, cheap: Int) {
  spec after = host.with_cpus_moved(layout, dear, cheap)

  require host.fits(request, layout) and dear != cheap
  require host.is_partly_used(layout.cpus, dear) and host.is_partly_used(layout.cpus, cheap)
  require host.cpu_cost(layout.memory, cheap) <= host.cpu_cost(layout.memory, dear)

  claim host.fits(request, after)
  claim host.cost_of(after) <= host.cost_of(layout)
  claim host.partly_used_count(after.cpus) < host.partly_used_count(layout.cpus)

  nodes = range_list(0, host.nodes.size)
  moved = layout.cpus[dear] - after.cpus[dear]
  sums_differ_at_two(
    nodes.map(node => if host.is_partly_used(layout.cpus, node) { 1 } else { 0 }),
    nodes.map(node => if host.is_partly_used(after.cpus, node) { 1 } else { 0 }),
    dear,
    cheap,
  )
  prove every to in nodes {
    host.price(to, after.cpus)
      == host.price(to, layout.cpus)
        + moved * (host.cpu_price(cheap, to) - host.cpu_price(dear, to))
  } by {
    move_changes_price(host, layout.cpus, after.cpus, dear, cheap, moved, to)
  }

  move_changes_cost(host, layout, after, dear, cheap, moved, host.nodes.size)
}

proof fn move_changes_price(
  host: Host,
  before: [Cores],
  after: [Cores],
  dear: Int,
  cheap: Int,
  moved: Int,
  to: Int,
) {
  require before.size == host.nodes.size and after.size == before.size and 0 <= to < before.size
  require 0 <= dear < before.size and 0 <= cheap < before.size and dear != cheap
  require after[dear] == before[dear] - moved and after[cheap] == before[cheap] + moved
  require every node, cpus in before { node == dear or node == cheap or after[node] == cpus }
  claim host.price(to, after)
    == host.price(to, before) + moved * (host.cpu_price(cheap, to) - host.cpu_price(dear, to))

  nodes = range_list(0, before.size)
  price_by_cpu(host, to, before)
  price_by_cpu(host, to, after)

  // These keep the proof quick.
  prove after[dear] * host.cpu_price(dear, to)
      == before[dear] * host.cpu_price(dear, to) - moved * host.cpu_price(dear, to)
    and after[cheap] * host.cpu_price(cheap, to)
      == before[cheap] * host.cpu_price(cheap, to) + moved * host.cpu_price(cheap, to)
  sums_differ_at_two(
    nodes.map(from => before[from] * host.cpu_price(from, to)),
    nodes.map(from => after[from] * host.cpu_price(from, to)),
    dear,
    cheap,
  )
}

proof fn move_changes_cost(
  host: Host,
  before: Layout,
  after: Layout,
  dear: Int,
  cheap: Int,
  moved: Int,
  end: Int,
) {
  spec nodes = range_list(0, end)

  require host.is_shaped_for(before) and host.is_shaped_for(after) and after.memory == before.memory
  require 0 <= end <= host.nodes.size
  require every to in 0..end {
    host.price(to, after.cpus)
      == host.price(to, before.cpus)
        + moved * (host.cpu_price(cheap, to) - host.cpu_price(dear, to))
  }

  claim nodes.sum(to => host.total_cost(after, to)) - nodes.sum(to => host.total_cost(before, to))
    == moved * (
      nodes.sum(to => before.memory[to] * host.cpu_price(cheap, to))
        - nodes.sum(to => before.memory[to] * host.cpu_price(dear, to))
    )

  if end > 0 {
    move_changes_cost(host, before, after, dear, cheap, moved, end - 1)
  }
}
