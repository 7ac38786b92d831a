// The best placement of a guest whose CPUs run on a given set of nodes.

part of numa

// `cpu_nodes` lists the nodes that have any of the guest's CPUs, lowest first. `overcommit` is how
// much of each node's share of the memory isn't free, which is 0 outside `place_overcommitted`.
pub type Placement {
  pub readonly cpu_nodes: List<Size>,
  pub readonly layout: Layout,
  pub readonly overcommit: List<Memory>,
  pub readonly score: Score,
}

Placement is Equal

// One step of the search, which returns the best placement whose CPUs are on just these nodes, if
// there's one. It leaves `overcommit` empty, for `rank` to fill in if the placement is kept.
fn Host.place_on(self, request: Request, cpu_nodes: [Size]) -> Placement? {
  proved require @has_room_for(request) and @is_node_set(cpu_nodes)
  proved require @is_trimmed_for(request)
  claim @is_best_on(request, cpu_nodes, result)

  match request.split {
    none => @place_packed_on(request, cpu_nodes)
    some(split) => @place_cells_on(request, split, cpu_nodes)
  }
}

// Fills the cores of all these nodes but one, which runs the rest of the CPUs. Wherever the memory
// is, it's cheapest to fill the cheapest nodes first, so some best placement always has this form.
//
// Returns none if the nodes have too few cores, or so many that filling would leave one unused.
fn Host.place_packed_on(self, request: Request, cpu_nodes: [Size]) -> Placement? {
  proved require request.split is none and @has_room_for(request) and @is_node_set(cpu_nodes)
  claim @is_best_on(request, cpu_nodes, result)

  var filled = List<Cores>.filled(@nodes.size, 0)
  for at, node in cpu_nodes {
    invariant every other, cores in filled {
      cores == if cpu_nodes[..at].has(other) { @nodes[other].free_cores } else { 0 }
    }

    invariant filled.sum() == cpu_nodes[..at].sum(done => @cores_of(done))

    filled[node] = @nodes[node].free_cores
  }

  excess = filled.sum(cores => i128(cores)) - request.guest.cpus
  prove every rival: Layout {
    if @is_candidate(request, rival) and rival.cpu_nodes() == cpu_nodes {
      excess >= 0
        and any partial in cpu_nodes { is_filled_but_for(rival.cpus, filled, partial, excess) }
    }
  } by {
    candidate_is_tried(self, request, filled, rival)
  }

  if excess < 0 { return none }

  // The highest node is tried first, so that a tie leaves more CPUs on the lower ones.
  var best: Placement? = none
  for at, partial in reverse cpu_nodes {
    invariant if best is some(placement) {
      @satisfies(request, placement)
        and placement.cpu_nodes == cpu_nodes
        and @is_candidate(request, placement.layout)
    }

    invariant if best is none {
      every tried in cpu_nodes[at..] { @cores_of(tried) <= excess }
    }

    invariant every rival: Layout {
      every tried in at..cpu_nodes.size {
        if @fits(request, rival)
            and is_filled_but_for(rival.cpus, filled, cpu_nodes[tried], excess) {
          best is some(placement) and placement.score.total.units <= @total_of(request.guest, rival)
        }
      }
    }

    if filled[partial] <= excess { continue }
    var cpus = copy filled
    cpus[partial] -= Int(excess)
    layout = Layout { memory: @spread_memory(request, cpus), cpus }
    score = @score_for(request.guest, layout)
    prove @fills_all_but(layout, partial)
    prove every rival: Layout {
      if @fits(request, rival) and is_filled_but_for(rival.cpus, filled, partial, excess) {
        score.total.units <= @total_of(request.guest, rival)
      }
    } by {
      prove rival.cpus == layout.cpus
      means_keep_order(request.guest, @cost_of(layout), @cost_of(rival))
    }

    if best is some(other) and other.score.total <= score.total { continue }
    best = Placement { cpu_nodes: copy cpu_nodes, layout, overcommit: [], score }
  }

  best
}

// Puts one cell on each of these nodes, or returns none if there isn't one node for each cell.
fn Host.place_cells_on(self, request: Request, split: Split, cpu_nodes: [Size]) -> Placement? {
  proved require request.split == split and @is_trimmed_for(request) and @is_node_set(cpu_nodes)
  claim @is_best_on(request, cpu_nodes, result)

  proof cells_are_tried(self, request, split, cpu_nodes)
  if cpu_nodes.size != split.cell_count { return none }

  var layout = Layout { cpus: List.filled(@nodes.size, 0), memory: List.filled(@nodes.size, 0) }
  for at, node in cpu_nodes {
    invariant @is_shaped_for(layout) and layout.is_made_of(split.cell)
    invariant every other, cpus in layout.cpus { (cpus > 0) == cpu_nodes[..at].has(other) }
    invariant layout.cpus.sum() == at * split.cell.cpus
      and layout.memory.sum() == at * split.cell.memory

    layout.cpus[node] = split.cell.cpus
    layout.memory[node] = split.cell.memory
  }

  score = @score_for(request.guest, layout)
  placement = Placement { cpu_nodes: copy cpu_nodes, layout, overcommit: [], score }
  proof cells_are_the_only_layout(self, request, placement)
  placement
}

// Returns the cheapest amount of memory for each node, given where the CPUs are.
fn Host.spread_memory(self, request: Request, cpus: [Cores]) -> List<Memory> {
  proved require @has_room_for(request)
  proved require cpus.size == @nodes.size and cpus.sum() <= max_cores
  claim @is_memory_for(request, result)
  claim every rival: Layout {
    if @fits(request, rival) and rival.cpus == cpus {
      range_list(0, @nodes.size).sum(node => result[node] * @price(node, cpus)) <= @cost_of(rival)
    }
  }

  prices = List.filled_by(@nodes.size, node => @memory_price(node, cpus))
  memory = @buy_memory(request, prices)
  prove bill(memory, prices)
    == range_list(0, @nodes.size).sum(node => memory[node] * @price(node, cpus))
  prove every rival: Layout {
    if @fits(request, rival) and rival.cpus == cpus { bill(memory, prices) <= @cost_of(rival) }
  } by {
    layout_costs_at_least(self, request, prices, memory, rival)
  }

  memory
}

// A node's offer to raise its share of the guest's memory as far as `limit`.
data Offer { price: Price, node: Size, limit: Room }

// Takes the cheapest memory first. The sort is stable, so where prices are equal, memory that's
// free goes before any that's overcommitted, and then the lowest node goes first.
fn Host.buy_memory(self, request: Request, prices: [Price]) -> List<Memory> {
  proved require @has_room_for(request) and prices.size == @nodes.size
  claim @is_memory_for(request, result) and @is_cheapest_first(request, prices, result)

  var offers = @offers(prices, 0)
  if request.allowance > 0 { offers.append(@offers(prices, request.allowance)) }
  offers.sort_by_int(offer => offer.price)

  var memory = List<Memory>.filled(@nodes.size, 0), left: Memory = request.guest.memory
  for at, offer in offers {
    invariant memory.size == @nodes.size and memory.sum() + left == request.guest.memory
    invariant left == 0 or every taken in offers[..at] { memory[taken.node] >= taken.limit }

    // By the time that an offer is taken, the cheaper ones are all used up.
    invariant @is_cheapest_first(request, prices, memory)

    if offer.limit <= memory[offer.node] { continue }
    amount = min(offer.limit - memory[offer.node], left)
    memory[offer.node] += amount
    left -= amount
  }

  memory
}

fn Host.offers(self, prices: [Price], allowance: Memory) -> List<Offer> {
  proved require prices.size == @nodes.size
  claim result.size == @nodes.size
  claim every node, offer in result {
    offer.node == node
      and offer.price == prices[node]
      and offer.limit == room_of(@nodes[node], allowance)
  }

  List.filled_by(@nodes.size, node => {
    Offer { price: prices[node], node, limit: @nodes[node].room(allowance) }
  })
}

type Room = Int where 0 <= it <= 2 * max_memory

// The most memory that a placement may put on the node.
fn Node.room(self, allowance: Memory) -> Room { max(@free_memory + allowance, 0) }
