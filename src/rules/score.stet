// The terms for the claims on scores, and the rule on moving memory closer.

part of numa

// Moving any amount of memory to a node that's closer to the guest's CPUs never raises the score.
pub proof fn closer_memory_never_scores_worse(
  host: Host,
  before: Layout,
  after: Layout,
  far: Size,
  near: Size,
) {
  require host.can_score(before) and host.is_shaped_for(after)
  require far < host.nodes.size and near < host.nodes.size
  require host.distance_sum(near, before.cpus) < host.distance_sum(far, before.cpus)
  require after.cpus == before.cpus
  require before.memory[far] - after.memory[far] == after.memory[near] - before.memory[near] >= 0
  require every node, memory in before.memory {
    node == far or node == near or after.memory[node] == memory
  }

  claim host.score(after).total <= host.score(before).total

  nodes = range_list(0, host.nodes.size)
  costs_before = nodes.map(node => host.total_cost(before, node))
  costs_after = nodes.map(node => host.total_cost(after, node))
  moved = before.memory[far] - after.memory[far]
  sums_differ_at_two(costs_before, costs_after, far, near)
  prove after.memory.sum() == before.memory.sum()

  // The nearer node is cheaper, since no surcharge makes up for one step in distance.
  prove host.price(near, before.cpus) <= host.price(far, before.cpus)
  prove moved * host.price(near, before.cpus) <= moved * host.price(far, before.cpus)
  prove nodes.sum(at => host.total_cost(after, at)) <= nodes.sum(at => host.total_cost(before, at))
}

spec fn Host.can_score(self, layout: Layout) -> Bool {
  @is_shaped_for(layout) and layout.holds_a_guest()
}

pub spec fn Host.is_shaped_for(self, layout: Layout) -> Bool {
  layout.cpus.size == @nodes.size and layout.memory.size == @nodes.size
}

pub spec fn Layout.holds(self, guest: Guest) -> Bool {
  @cpus.sum() == guest.cpus and @memory.sum() == guest.memory
}

pub spec fn Layout.holds_a_guest(self) -> Bool {
  1 <= @cpus.sum() <= max_cores and 1 <= @memory.sum() <= max_memory
}

// A score is a mean over every pair of a CPU and a unit of memory, in millionths and rounded down.
pub spec fn Host.is_score_of(self, layout: Layout, score: Score) -> Bool {
  nodes = range_list(0, @nodes.size)
  pairs = layout.cpus.sum() * layout.memory.sum()
  @is_shaped_for(layout)
    and pairs > 0
    and score.distance.units == nodes.sum(to => @distance_cost(layout, to)) / pairs
    and score.total.units == @cost_of(layout) / pairs
}

// What a layout's total score would be, in millionths.
pub spec fn Host.total_of(self, guest: Guest, layout: Layout) -> Int {
  require @is_shaped_for(layout)

  @cost_of(layout) / (guest.cpus * guest.memory)
}

spec fn Host.cost_of(self, layout: Layout) -> Int {
  require @is_shaped_for(layout)

  range_list(0, @nodes.size).sum(to => @total_cost(layout, to))
}

spec fn Host.distance_cost(self, layout: Layout, node: Int) -> Int {
  require @is_shaped_for(layout) and 0 <= node < @nodes.size

  layout.memory[node] * (@distance_sum(node, layout.cpus) * millionths)
}

spec fn Host.total_cost(self, layout: Layout, node: Int) -> Int {
  require @is_shaped_for(layout) and 0 <= node < @nodes.size

  layout.memory[node] * @price(node, layout.cpus)
}

spec fn Host.price(self, node: Int, cpus: [Cores]) -> Int {
  require 0 <= node < @nodes.size and cpus.size == @nodes.size

  @distance_sum(node, cpus) * millionths + @load_sum(cpus) + surcharge(@load_costs[node])
}

// The smaller this is, the closer the node is to the CPUs.
pub spec fn Host.distance_sum(self, node: Int, cpus: [Cores]) -> Int {
  require 0 <= node < @nodes.size and cpus.size == @nodes.size

  range_list(0, cpus.size).sum(from => cpus[from] * @distances[from][node])
}

spec fn Host.load_sum(self, cpus: [Cores]) -> Int {
  require cpus.size == @nodes.size

  range_list(0, cpus.size).sum(node => cpus[node] * @load_costs[node])
}

spec fn surcharge(cost: LoadCost) -> Int {
  claim 0 <= result < millionths

  millionths * cost / (millionths + cost)
}
