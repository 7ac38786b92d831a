// The best placement of a guest whose CPUs run on a given set of nodes.

part of numa

// `cpu_nodes` lists the nodes that have any of the guest's CPUs, lowest first.
pub type Placement {
  pub readonly cpu_nodes: List<Size>,
  pub readonly layout: Layout,
  pub readonly score: Score,
}

Placement is Equal

// Fills the cores of all these nodes but one, which runs the rest of the CPUs. Wherever the memory
// is, it's cheapest to fill the cheapest nodes first, so some best placement always has this form.
//
// Returns none if the nodes have too few cores, or so many that filling would leave one unused.
fn Host.place_on(self, guest: Guest, cpu_nodes: [Size]) -> Placement? {
  var filled = List<Cores>.filled(@nodes.size, 0)
  for node in cpu_nodes { filled[node] = @nodes[node].free_cores }
  excess = filled.sum() - guest.cpus
  if excess < 0 { return none }

  // The highest node is tried first, so that a tie leaves more CPUs on the lower ones.
  var best: Placement? = none
  for partial in reverse cpu_nodes {
    if filled[partial] <= excess { continue }
    var cpus = copy filled
    cpus[partial] -= excess
    layout = Layout { memory: @spread_memory(guest, cpus), cpus }
    score = @score_for(guest, layout)
    if best is some(rival) and rival.score.total <= score.total { continue }
    best = Placement { cpu_nodes: copy cpu_nodes, layout, score }
  }

  best
}

// Returns the cheapest amount of memory for each node, given where the CPUs are.
fn Host.spread_memory(self, guest: Guest, cpus: [Cores]) -> List<Memory> {
  prices = List.filled_by(@nodes.size, node => @memory_price(node, cpus))
  @buy_memory(guest, prices)
}

// A node's offer to hold up to `limit` of the guest's memory.
data Offer { price: Price, node: Size, limit: Memory }

// Takes the cheapest memory first, and from the lowest node if prices are equal.
fn Host.buy_memory(self, guest: Guest, prices: [Price]) -> List<Memory> {
  var offers = List<Offer>()
  for node, price in prices {
    offers.push(Offer { price, node, limit: @nodes[node].room() })
  }

  offers.sort_by_int(offer => offer.price)

  var memory = List<Memory>.filled(@nodes.size, 0), left: Memory = guest.memory
  for offer in offers {
    amount = min(offer.limit, left)
    memory[offer.node] += amount
    left -= amount
  }

  memory
}

// The most memory that a placement may put on the node.
fn Node.room(self) -> Memory { max(@free_memory, 0) }
