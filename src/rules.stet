// The terms that the claims are written in, and the rules that compare two calls. None of this is
// compiled.

part of numa

// Moving any amount of memory to a node that's closer to the guest's CPUs never raises the score.
pub proof fn closer_memory_never_scores_worse(
  host: Host,
  before: Layout,
  after: Layout,
  far: Size,
  near: Size,
) {
  require host.is_shaped_for(before) and host.is_shaped_for(after) and before.holds_a_guest()
  require far < host.nodes.size and near < host.nodes.size
  require host.distance_sum(near, before.cpus) < host.distance_sum(far, before.cpus)
  require after.cpus == before.cpus
  require before.memory[far] - after.memory[far] == after.memory[near] - before.memory[near] >= 0
  require every node, memory in before.memory {
    node == far or node == near or after.memory[node] == memory
  }

  claim host.score(after).total <= host.score(before).total

  nodes = range_list(0, host.nodes.size)
  costs_before = nodes.map(node => host.total_cost(before, node))
  costs_after = nodes.map(node => host.total_cost(after, node))
  moved = before.memory[far] - after.memory[far]
  sums_differ_at_two(costs_before, costs_after, far, near)
  prove after.memory.sum() == before.memory.sum()

  // The nearer node is cheaper, since no surcharge makes up for one step in distance.
  prove host.price(near, before.cpus) <= host.price(far, before.cpus)
  prove moved * host.price(near, before.cpus) <= moved * host.price(far, before.cpus)
  prove nodes.sum(at => host.total_cost(after, at)) <= nodes.sum(at => host.total_cost(before, at))
}

// Loads that are barely below zero are accepted, and every layout scores exactly as it would with
// zeros in their place.
pub proof fn barely_negative_loads_score_as_zeros(
  nodes: [Node],
  distances: [List<Distance>],
  weights: Load,
  layout: Layout,
) {
  require describes_a_host(nodes, distances, weights)
  require layout.cpus.size == nodes.size and layout.memory.size == nodes.size
  require layout.holds_a_guest()

  claim Host.new(nodes, distances, weights).score(layout)
    == Host.new(nodes.map(node => Node { ..node, load: zeroed(node.load) }), distances, weights)
      .score(layout)

  zeroed_nodes = nodes.map(node => Node { ..node, load: zeroed(node.load) })
  host = Host.new(nodes, distances, weights)
  zeroed_host = Host.new(zeroed_nodes, distances, weights)
  prove host.load_costs == zeroed_host.load_costs
}

pub spec fn describes_a_host(nodes: [Node], distances: [List<Distance>], weights: Load) -> Bool {
  nodes.size > 0
    and distances.size == nodes.size
    and (every row in distances { row.size == nodes.size })
    and has_parts_between(weights, 0.0, 1000.0)
    and every node in nodes { has_parts_between(node.load, -0.000_001, 1000.0) }
}

spec fn has_parts_between(load: Load, low: F64, high: F64) -> Bool {
  low <= load.cpu <= high and low <= load.memory <= high and low <= load.bandwidth <= high
}

// The busyness that the scores use for each node comes from that node's load and these weights,
// and from nothing else.
pub spec fn Host.is_weighed_by(self, weights: Load) -> Bool {
  every number, node in @nodes {
    load = zeroed(node.load)
    is_busyness_of(load, weights, @load_costs[number])
      and load.is_from_zero_to_max()
      and weights.is_from_zero_to_max()
      and @load_costs[number] == load.cost(weights)
  }
}

// The load, with zero in place of each part that's below zero.
pub spec fn zeroed(load: Load) -> Load {
  Load {
    cpu: if load.cpu < 0.0 { 0.0 } else { load.cpu },
    memory: if load.memory < 0.0 { 0.0 } else { load.memory },
    bandwidth: if load.bandwidth < 0.0 { 0.0 } else { load.bandwidth },
  }
}

// Busyness is the weighted sum of a load, to the nearest millionth. The 0.01 leaves room for the
// rounding of floats.
spec fn is_busyness_of(load: Load, weights: Load, cost: LoadCost) -> Bool {
  sum = load.cpu * weights.cpu + load.memory * weights.memory + load.bandwidth * weights.bandwidth
  (F64(cost) - sum * 1e6).abs() <= 0.51
}

pub spec fn Host.is_shaped_for(self, layout: Layout) -> Bool {
  layout.cpus.size == @nodes.size and layout.memory.size == @nodes.size
}

pub spec fn Layout.holds(self, guest: Guest) -> Bool {
  @cpus.sum() == guest.cpus and @memory.sum() == guest.memory
}

pub spec fn Layout.holds_a_guest(self) -> Bool {
  1 <= @cpus.sum() <= max_cores and 1 <= @memory.sum() <= max_memory
}

// A score is a mean over every pair of a CPU and a unit of memory, in millionths and rounded down.
pub spec fn Host.is_score_of(self, layout: Layout, score: Score) -> Bool {
  nodes = range_list(0, @nodes.size)
  pairs = layout.cpus.sum() * layout.memory.sum()
  @is_shaped_for(layout)
    and pairs > 0
    and score.distance.units == nodes.sum(to => @distance_cost(layout, to)) / pairs
    and score.total.units == @cost_of(layout) / pairs
}

// What a layout's total score would be, in millionths.
pub spec fn Host.total_of(self, guest: Guest, layout: Layout) -> Int {
  require @is_shaped_for(layout)

  @cost_of(layout) / (guest.cpus * guest.memory)
}

spec fn Host.cost_of(self, layout: Layout) -> Int {
  require @is_shaped_for(layout)

  range_list(0, @nodes.size).sum(to => @total_cost(layout, to))
}

spec fn Host.distance_cost(self, layout: Layout, node: Int) -> Int {
  require @is_shaped_for(layout) and 0 <= node < @nodes.size

  layout.memory[node] * (@distance_sum(node, layout.cpus) * millionths)
}

spec fn Host.total_cost(self, layout: Layout, node: Int) -> Int {
  require @is_shaped_for(layout) and 0 <= node < @nodes.size

  layout.memory[node] * @price(node, layout.cpus)
}

spec fn Host.price(self, node: Int, cpus: [Cores]) -> Int {
  require 0 <= node < @nodes.size and cpus.size == @nodes.size

  @distance_sum(node, cpus) * millionths + @load_sum(cpus) + surcharge(@load_costs[node])
}

// The smaller this is, the closer the node is to the CPUs.
pub spec fn Host.distance_sum(self, node: Int, cpus: [Cores]) -> Int {
  require 0 <= node < @nodes.size and cpus.size == @nodes.size

  range_list(0, cpus.size).sum(from => cpus[from] * @distances[from][node])
}

spec fn Host.load_sum(self, cpus: [Cores]) -> Int {
  require cpus.size == @nodes.size

  range_list(0, cpus.size).sum(node => cpus[node] * @load_costs[node])
}

spec fn surcharge(cost: LoadCost) -> Int {
  claim 0 <= result < millionths

  millionths * cost / (millionths + cost)
}

// The placement holds the whole guest, and what it says about itself is true.
pub spec fn Host.is_placement_of(self, guest: Guest, placement: Placement) -> Bool {
  layout = placement.layout
  @is_shaped_for(layout)
    and layout.holds(guest)
    and @is_score_of(layout, placement.score)
    and @is_node_set(placement.cpu_nodes)
    and (every node, cpus in layout.cpus { (cpus > 0) == placement.cpu_nodes.has(node) })
    and placement.overcommit.size == @nodes.size
    and every node, excess in placement.overcommit {
      excess == max(layout.memory[node] - max(@nodes[node].free_memory, 0), 0)
    }
}

// No node is given more CPUs than it has free cores, and none that's given memory is left with
// less than `-allowance` free.
pub spec fn Host.stays_within(self, layout: Layout, allowance: Int) -> Bool {
  @is_shaped_for(layout) and every number, node in @nodes {
    layout.cpus[number] <= node.free_cores
      and (layout.memory[number] == 0 or node.free_memory - layout.memory[number] >= -allowance)
  }
}

pub spec fn Host.fits(self, guest: Guest, allowance: Int, layout: Layout) -> Bool {
  @stays_within(layout, allowance) and layout.holds(guest)
}

// A layout that a ranking could offer. It's made of cells of this size if there's a `cell`, and
// otherwise takes all the free cores of all but one of its nodes.
pub spec fn Host.is_candidate(
  self,
  guest: Guest,
  allowance: Int,
  layout: Layout,
  cell: Guest?,
) -> Bool {
  @fits(guest, allowance, layout) and match cell {
    some(size) => layout.is_made_of(size)
    none => any node in 0..@nodes.size { @fills_all_but(layout, node) }
  }
}

// Each node has one whole cell, or nothing.
pub spec fn Layout.is_made_of(self, cell: Guest) -> Bool {
  @cpus.size == @memory.size and every node, cpus in @cpus {
    (cpus == cell.cpus and @memory[node] == cell.memory) or (cpus == 0 and @memory[node] == 0)
  }
}

spec fn Host.fills_all_but(self, layout: Layout, partial: Int) -> Bool {
  @is_shaped_for(layout) and every node, cpus in layout.cpus {
    if node == partial { cpus > 0 } else { cpus == 0 or cpus == @nodes[node].free_cores }
  }
}

// The nodes that have any CPUs, lowest first.
pub spec fn Layout.cpu_nodes(self) -> [Size] {
  opaque

  claim result.strictly_sorted((a, b) => a < b)
  claim every node in result { node < @cpus.size }
  claim every node, cpus in @cpus { result.has(node) == (cpus > 0) }

  range_list(0, @cpus.size).filter(node => @cpus[node] > 0).map(node => Size(node))
}

// The placement is a candidate, and no candidate on the same nodes scores less.
pub spec fn Host.is_best_on_its_nodes(
  self,
  guest: Guest,
  allowance: Int,
  placement: Placement,
  cell: Guest?,
) -> Bool {
  opaque

  @is_candidate(guest, allowance, placement.layout, cell) and every rival: Layout {
    if @is_candidate(guest, allowance, rival, cell) and rival.cpu_nodes() == placement.cpu_nodes {
      placement.score.total.units <= @total_of(guest, rival)
    }
  }
}

// Each placement is ahead of all the later ones, and no two run their CPUs on the same nodes.
pub spec fn is_in_rank_order(placements: [Placement]) -> Bool {
  every at, later in placements {
    every earlier in 0..at {
      placements[earlier].is_ahead_of(later.score.total.units, later.cpu_nodes)
        and placements[earlier].cpu_nodes != later.cpu_nodes
    }
  }
}

// It scores less than this many millionths, or the same on lower nodes.
pub spec fn Placement.is_ahead_of(self, total: Int, cpu_nodes: [Size]) -> Bool {
  @score.total.units < total or (@score.total.units == total and @cpu_nodes < cpu_nodes)
}

pub spec fn are_ahead_of(placements: [Placement], total: Int, cpu_nodes: [Size]) -> Bool {
  every placement in placements { placement.is_ahead_of(total, cpu_nodes) }
}

// The ranking has a placement that's as good on these same nodes, or it's full of better ones.
pub spec fn accounts_for(
  placements: [Placement],
  count: Int,
  total: Int,
  cpu_nodes: [Size],
) -> Bool {
  (any placement in placements {
    placement.cpu_nodes == cpu_nodes and placement.score.total.units <= total
  }) or (placements.size == count and are_ahead_of(placements, total, cpu_nodes))
}

// No candidate that belongs among the best `count` is missing.
pub spec fn Host.leaves_nothing_out(
  self,
  guest: Guest,
  allowance: Int,
  count: Int,
  placements: [Placement],
  cell: Guest?,
) -> Bool {
  opaque

  every layout: Layout {
    if @is_candidate(guest, allowance, layout, cell) {
      accounts_for(placements, count, @total_of(guest, layout), layout.cpu_nodes())
    }
  }
}

// No layout that fits, whether or not it's a candidate, scores less than the first placement.
pub spec fn Host.starts_with_the_best(
  self,
  guest: Guest,
  allowance: Int,
  placements: [Placement],
) -> Bool {
  every layout: Layout {
    if @fits(guest, allowance, layout) {
      placements.size > 0 and placements[0].score.total.units <= @total_of(guest, layout)
    }
  }
}

// A step is a call of `place_on`, which tries one set of nodes.
spec fn has_used_its_steps(options: Options) -> Bool {
  options.max_steps is some(limit) and Host.place_on.calls.size >= limit
}

spec fn may_take_a_step(options: Options) -> Bool {
  not has_used_its_steps(options) or Host.place_on never returned some(_)
}

// The first placement may need a step for the empty set and one for each node, but no more.
spec fn Host.keeps_to_its_steps(self, options: Options) -> Bool {
  if options.max_steps is some(limit) { Host.place_on.calls.size <= max(limit, @nodes.size + 1) }
}

pub spec fn has_room(nodes: [Node], guest: Guest, allowance: Int) -> Bool {
  nodes.sum(node => node.free_cores) >= guest.cpus
    and nodes.sum(node => room_of(node, allowance)) >= guest.memory
}

// Each node is either used by a placement or rejected once, in order, for the one reason that's
// true.
pub spec fn Host.explains(
  self,
  guest: Guest,
  allowance: Int,
  placements: [Placement],
  rejections: [Rejection],
) -> Bool {
  @rejects_the_unused(placements, rejections) and every rejection in rejections {
    @is_true_of(rejection.node, guest, allowance, placements, rejection.reason)
  }
}

spec fn Host.rejects_the_unused(self, placements: [Placement], rejections: [Rejection]) -> Bool {
  (every node in 0..@nodes.size {
    is_used(node, placements) or any rejection in rejections { rejection.node == node }
  })
    and rejections.strictly_sorted((a, b) => a.node < b.node)
    and every rejection in rejections { not is_used(rejection.node, placements) }
}

spec fn is_used(node: Int, placements: [Placement]) -> Bool {
  any placement in placements {
    (placement.layout.cpus.get(node) else 0) > 0 or (placement.layout.memory.get(node) else 0) > 0
  }
}

spec fn Host.is_true_of(
  self,
  number: Int,
  guest: Guest,
  allowance: Int,
  placements: [Placement],
  reason: Reason,
) -> Bool {
  node = @nodes.get(number) else return false
  if not has_room(@nodes, guest, allowance) {
    return reason is :host_too_small(lacking) and is_shortfall(@nodes, guest, allowance, lacking)
  }

  is_full = node.free_cores == 0 and room_of(node, allowance) == 0
  alone = @alone_on(number, guest)
  is_outranked = are_ahead_of(placements, @total_of(guest, alone), [Size(number)])
  match reason {
    :host_too_small(_) => false
    :full => is_full
    :too_small(lacking) => not is_full and is_shortfall([node], guest, allowance, lacking)
    :outranked(score) =>
      has_room([node], guest, allowance) and is_outranked and @is_score_of(alone, score)
    :not_tried => has_room([node], guest, allowance) and not is_outranked
    :too_small_for_cell(_) | :too_few_nodes(_) | :cell_outranked | :cell_not_tried => false
  }
}

// The layout that puts the whole guest on one node.
spec fn Host.alone_on(self, node: Int, guest: Guest) -> Layout {
  require 0 <= node < @nodes.size

  Layout {
    cpus: @nodes.map(_ => Cores(0)).with_item_at(node, guest.cpus),
    memory: @nodes.map(_ => Memory(0)).with_item_at(node, guest.memory),
  }
}

pub spec fn has_tried_all(rejections: [Rejection]) -> Bool {
  every rejection in rejections { rejection.reason is not :not_tried | :cell_not_tried }
}

spec fn is_shortfall(nodes: [Node], guest: Guest, allowance: Int, lacking: Shortfall) -> Bool {
  not has_room(nodes, guest, allowance)
    and lacking.cores == max(guest.cpus - nodes.sum(node => node.free_cores), 0)
    and is_least_to_free(nodes, guest, allowance, lacking.memory)
}

// Freeing this much on the right node makes room for the guest's memory. Freeing less never does,
// however it's shared among the nodes.
spec fn is_least_to_free(nodes: [Node], guest: Guest, allowance: Int, amount: Int) -> Bool {
  opaque

  (any number in 0..nodes.size {
    room_after(nodes, allowance, nodes.map(_ => 0).with_item_at(number, amount)) >= guest.memory
  })
    and every freed: List<Int> {
      if freed.size == nodes.size and freed.all(it => it >= 0) and freed.sum() < amount {
        room_after(nodes, allowance, freed) < guest.memory
      }
    }
}

// The room on all of the nodes, once each has had its amount freed.
spec fn room_after(nodes: [Node], allowance: Int, freed: [Int]) -> Int {
  require freed.size == nodes.size

  range_list(0, nodes.size).sum(at => max(nodes[at].free_memory + freed[at] + allowance, 0))
}

spec fn room_of(node: Node, allowance: Int) -> Int { max(node.free_memory + allowance, 0) }

spec fn Host.satisfies(self, request: Request, placement: Placement) -> Bool {
  @is_placement_of(request.guest, placement) and @stays_within(placement.layout, request.allowance)
}

spec fn Host.is_candidate_for(self, request: Request, layout: Layout) -> Bool {
  @is_candidate(request.guest, request.allowance, layout, request.cell())
}

spec fn Request.cell(self) -> Guest? { @split?.cell }

// The nodes are in rising order, and each has a free core.
spec fn Host.is_node_set(self, cpu_nodes: [Size]) -> Bool {
  (every node in cpu_nodes { node < @nodes.size and @nodes[node].free_cores > 0 })
    and cpu_nodes.strictly_sorted((a, b) => a < b)
}
