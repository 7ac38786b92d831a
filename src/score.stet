// The score of a guest that's laid out on a host.
//
// Each CPU is taken to use all of the guest's memory evenly. Once the CPUs are placed, every node
// therefore has a price for a unit of memory, and the score is the mean price for one CPU.

part of numa

// How many of a guest's CPUs and how much of its memory each node holds, by node number.
pub data Layout { cpus: List<Cores>, memory: List<Memory> }

pub type CpuCount = Int where 1 <= it <= max_cores
pub type MemorySize = Int where 1 <= it <= max_memory

pub data Guest { cpus: CpuCount, memory: MemorySize }

// An exact number, in units of distance.
pub type Points = Decimal(6)

// Lower is better. `distance` is the mean distance from a CPU to the guest's memory, and `load` is
// what the nodes' loads add to that.
pub type Score {
  pub readonly total: Points,
  pub readonly distance: Points,
  pub readonly load: Points,
}
  claim @distance >= 0 and @load >= 0 and @total == @distance + @load

Score is Equal

pub type LayoutError = wrong_node_count | bad_cpu_total | bad_memory_total

LayoutError is Shown {
  fn text(self) -> Text {
    match self {
      :wrong_node_count => "a layout needs one CPU count and one memory size for each node"
      :bad_cpu_total => "a layout's CPUs must add up to between 1 and {max_cores}"
      :bad_memory_total => "a layout's memory must add up to between 1 and {max_memory}"
    }
  }
}

// Scores any layout, such as that of a guest that's already running. It places nothing, so it
// doesn't look at what's free.
pub fn Host.score(self, layout: Layout) -> Score fails LayoutError {
  if layout.cpus.size != @nodes.size or layout.memory.size != @nodes.size { fail :wrong_node_count }

  var cpus: i128 = 0, memory: i128 = 0
  for node in 0..@nodes.size {
    cpus += layout.cpus[node]
    memory += layout.memory[node]
  }

  if not (1 <= cpus <= max_cores) { fail :bad_cpu_total }
  if not (1 <= memory <= max_memory) { fail :bad_memory_total }
  @score_for(Guest { cpus: Int(cpus), memory: Int(memory) }, layout)
}

fn Host.score_for(self, guest: Guest, layout: Layout) -> Score {
  var distance_cost: i128 = 0, total_cost: i128 = 0
  for node, memory in layout.memory {
    if memory == 0 { continue }
    distance_cost += i128(memory) * @distance_to(node, layout.cpus) * millionths
    total_cost += i128(memory) * @memory_price(node, layout.cpus)
  }

  total = guest.mean(total_cost)
  distance = guest.mean(distance_cost)
  Score { total, distance, load: total - distance }
}

// Spreads a cost over every pair of a CPU and a unit of memory, rounding down.
fn Guest.mean(self, cost: i128) -> Points { Points.units(Int(cost / (i128(@cpus) * @memory))) }

// The distances from each CPU to a node, added up.
fn Host.distance_to(self, node: Size, cpus: [Cores]) -> Int {
  var sum = 0
  for from, count in cpus { sum += count * @distances[from][node] }
  sum
}

// What one unit of memory on a node costs, for all of the CPUs together.
fn Host.memory_price(self, node: Size, cpus: [Cores]) -> Int {
  var price = @memory_surcharge(node)
  for from, count in cpus { price += count * @cpu_price(from, node) }
  price
}

// What it costs one CPU to run on a node and reach the memory on another.
fn Host.cpu_price(self, from: Size, to: Size) -> Int {
  @distances[from][to] * millionths + @load_costs[from]
}

// What a node's load adds to the price of its memory. It grows with the load, but stays below one
// unit of distance for one CPU. Any more, and moving memory closer could raise a score.
fn Host.memory_surcharge(self, node: Size) -> Int {
  cost = @load_costs[node]
  millionths * cost / (millionths + cost)
}
