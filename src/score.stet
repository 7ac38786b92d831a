// The score of a guest that's laid out on a host.
//
// Each CPU is taken to use all of the guest's memory evenly. Once the CPUs are placed, every node
// therefore has a price for a unit of memory, and the score is the mean price for one CPU.

part of numa

const max_cpu_price = max_distance * millionths + max_load_cost
const max_price = max_cores * max_cpu_price + millionths

type CpuPrice = Int where 0 <= it <= max_cpu_price
type Price = Int where 0 <= it <= max_price

// How many of a guest's CPUs and how much of its memory each node holds, by node number.
pub data Layout { cpus: List<Cores>, memory: List<Memory> }

pub type CpuCount = Int where 1 <= it <= max_cores
pub type MemorySize = Int where 1 <= it <= max_memory

pub data Guest { cpus: CpuCount, memory: MemorySize }

// An exact number, in units of distance.
pub type Points = Decimal(6)

// Lower is better. `distance` is the mean distance from a CPU to the guest's memory, and `load` is
// what the nodes' loads add to that.
pub type Score {
  pub readonly total: Points,
  pub readonly distance: Points,
  pub readonly load: Points,
}
  claim @distance >= 0 and @load >= 0 and @total == @distance + @load

Score is Equal

pub type LayoutError = wrong_node_count | bad_cpu_total | bad_memory_total

LayoutError is Shown {
  fn text(self) -> Text {
    match self {
      :wrong_node_count => "a layout needs one CPU count and one memory size for each node"
      :bad_cpu_total => "a layout's CPUs must add up to between 1 and {max_cores}"
      :bad_memory_total => "a layout's memory must add up to between 1 and {max_memory}"
    }
  }
}

// Scores any layout, such as that of a guest that's already running. It places nothing, so it
// doesn't look at what's free.
pub fn Host.score(self, layout: Layout) -> Score fails LayoutError {
  claim succeeds == @can_score(layout)
  claim if succeeds { @is_score_of(layout, result) }

  @score_for(@guest_of(layout), layout)
}

// The guest that a layout holds. This fails if the layout can't be scored.
fn Host.guest_of(self, layout: Layout) -> Guest fails LayoutError {
  claim succeeds == @can_score(layout)
  claim if succeeds { layout.holds(result) }

  if layout.cpus.size != @nodes.size or layout.memory.size != @nodes.size { fail :wrong_node_count }

  var cpus: i128 = 0, memory: i128 = 0
  for node in 0..@nodes.size {
    invariant cpus == layout.cpus[..node].sum() and memory == layout.memory[..node].sum()

    cpus += layout.cpus[node]
    memory += layout.memory[node]
  }

  if not (1 <= cpus <= max_cores) { fail :bad_cpu_total }
  if not (1 <= memory <= max_memory) { fail :bad_memory_total }
  Guest { cpus: Int(cpus), memory: Int(memory) }
}

fn Host.score_for(self, guest: Guest, layout: Layout) -> Score {
  proved require @is_shaped_for(layout) and layout.holds(guest)
  claim @is_score_of(layout, result)

  var distance_cost: i128 = 0, total_cost: i128 = 0
  for node, memory in layout.memory {
    invariant distance_cost == range_list(0, node).sum(to => @distance_cost(layout, to))
    invariant total_cost == range_list(0, node).sum(to => @total_cost(layout, to))
    invariant 0 <= distance_cost <= total_cost <= layout.memory[..node].sum() * max_price

    if memory == 0 { continue }
    distance_cost += i128(memory) * (@distance_to(node, layout.cpus) * millionths)
    total_cost += i128(memory) * @memory_price(node, layout.cpus)
  }

  total = guest.mean(total_cost)
  distance = guest.mean(distance_cost)
  Score { total, distance, load: total - distance }
}

// Spreads a cost over every pair of a CPU and a unit of memory, rounding down.
fn Guest.mean(self, cost: i128) -> Points {
  proved require 0 <= cost <= @memory * max_price
  claim result.units == cost / (@cpus * @memory) and 0 <= result.units <= max_price

  Points.units(Int(cost / (i128(@cpus) * @memory)))
}

// What one unit of memory on a node costs, for all of the CPUs together.
fn Host.memory_price(self, node: Size, cpus: [Cores]) -> Price {
  proved require node < @nodes.size and cpus.size == @nodes.size and cpus.sum() <= max_cores
  claim result == @price(node, cpus) and result >= @distance_sum(node, cpus) * millionths

  @distance_to(node, cpus) * millionths + @cpu_load_cost(cpus) + memory_surcharge(@load_costs[node])
}

// The distances from each CPU to a node, added up.
fn Host.distance_to(self, node: Size, cpus: [Cores]) -> Int {
  proved require node < @nodes.size and cpus.size == @nodes.size and cpus.sum() <= max_cores
  claim result == @distance_sum(node, cpus) and 0 <= result <= max_cores * max_distance

  var sum = 0
  for from, count in cpus {
    invariant sum == range_list(0, from).sum(at => cpus[at] * @distances[at][node])
    invariant 0 <= sum <= cpus[..from].sum() * max_distance

    sum += count * @distances[from][node]
  }

  sum
}

// What the load on each CPU's node costs, added up.
fn Host.cpu_load_cost(self, cpus: [Cores]) -> Int {
  proved require cpus.size == @nodes.size and cpus.sum() <= max_cores
  claim result == @load_sum(cpus) and 0 <= result <= max_cores * max_load_cost

  var sum = 0
  for node, count in cpus {
    invariant sum == range_list(0, node).sum(at => cpus[at] * @load_costs[at])
    invariant 0 <= sum <= cpus[..node].sum() * max_load_cost

    sum += count * @load_costs[node]
  }

  sum
}

// What a node's load adds to the price of its memory. It grows with the load, but stays below one
// unit of distance for one CPU. Any more, and moving memory closer could raise a score.
fn memory_surcharge(cost: LoadCost) -> Int {
  claim result == surcharge(cost) and 0 <= result < millionths

  millionths * cost / (millionths + cost)
}
