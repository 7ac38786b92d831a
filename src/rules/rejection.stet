// The terms for the claims on rejections and shortfalls.

part of numa

// Each node is either used by a placement or rejected once, in order, for the one reason that's
// true.
spec fn Host.explains(
  self,
  request: Request,
  placements: [Placement],
  rejections: [Rejection],
) -> Bool {
  @rejects_the_unused(placements, rejections) and every rejection in rejections {
    @is_true_of(rejection.node, request, placements, rejection.reason)
  }
}

spec fn Host.rejects_the_unused(self, placements: [Placement], rejections: [Rejection]) -> Bool {
  (every node in 0..@nodes.size {
    is_used(node, placements) or any rejection in rejections { rejection.node == node }
  })
    and rejections.strictly_sorted((a, b) => a.node < b.node)
    and every rejection in rejections { not is_used(rejection.node, placements) }
}

spec fn is_used(node: Int, placements: [Placement]) -> Bool {
  any placement in placements {
    (placement.layout.cpus.get(node) else 0) > 0 or (placement.layout.memory.get(node) else 0) > 0
  }
}

// The reason is the first that's true of the node.
spec fn Host.is_true_of(
  self,
  number: Int,
  request: Request,
  placements: [Placement],
  reason: Reason,
) -> Bool {
  node = @nodes.get(number) else return false
  (guest, allowance) = (request.guest, request.allowance)
  if not @has_room_for(request) {
    reason is :host_too_small(lacking) and is_shortfall(@nodes, guest, allowance, lacking)
  } else if node.free_cores == 0 and room_of(node, allowance) == 0 {
    reason is :full
  } else if request.split is some(split) {
    holders = holder_count(@nodes, split.cell, allowance)
    if not has_room_for_cell(node, split.cell, allowance) {
      reason is :too_small_for_cell(lacking)
        and is_shortfall([node], split.cell, allowance, lacking)
    } else if holders < split.cell_count {
      reason is :too_few_nodes(missing) and missing == split.cell_count - holders
    } else {
      reason is :cell_not_tried
        or (reason is :cell_outranked and @is_outranked(number, request, placements))
    }
  } else {
    alone = @alone_on(number, guest)
    if not has_room([node], guest, allowance) {
      reason is :too_small(lacking) and is_shortfall([node], guest, allowance, lacking)
    } else if are_ahead_of(placements, @total_of(guest, alone), [Size(number)]) {
      reason is :outranked(score) and @is_score_of(alone, score)
    } else {
      reason is :not_tried
    }
  }
}

// Every candidate that uses the node ranks behind all of the placements.
spec fn Host.is_outranked(self, node: Int, request: Request, placements: [Placement]) -> Bool {
  opaque

  every layout: Layout {
    if @is_candidate(request, layout) and layout.cpu_nodes().any(used => used == node) {
      are_ahead_of(placements, @total_of(request.guest, layout), layout.cpu_nodes())
    }
  }
}

// The layout that puts the whole guest on one node.
spec fn Host.alone_on(self, node: Int, guest: Guest) -> Layout {
  require 0 <= node < @nodes.size

  Layout {
    cpus: @nodes.map(_ => Cores(0)).with_item_at(node, guest.cpus),
    memory: @nodes.map(_ => Memory(0)).with_item_at(node, guest.memory),
  }
}

pub spec fn has_tried_all(rejections: [Rejection]) -> Bool {
  every rejection in rejections { rejection.reason is not :not_tried | :cell_not_tried }
}

pub spec fn has_room(nodes: [Node], guest: Guest, allowance: Int) -> Bool {
  nodes.sum(node => node.free_cores) >= guest.cpus
    and nodes.sum(node => room_of(node, allowance)) >= guest.memory
}

spec fn room_of(node: Node, allowance: Int) -> Int { max(node.free_memory + allowance, 0) }

spec fn is_shortfall(nodes: [Node], guest: Guest, allowance: Int, lacking: Shortfall) -> Bool {
  not has_room(nodes, guest, allowance)
    and lacking.cores == max(guest.cpus - nodes.sum(node => node.free_cores), 0)
    and is_least_to_free(nodes, guest, allowance, lacking.memory)
}

// Freeing this much on the right node makes room for the guest's memory. Freeing less never does,
// however it's shared among the nodes.
spec fn is_least_to_free(nodes: [Node], guest: Guest, allowance: Int, amount: Int) -> Bool {
  opaque

  (any number in 0..nodes.size {
    room_after(nodes, allowance, nodes.map(_ => 0).with_item_at(number, amount)) >= guest.memory
  })
    and every freed: List<Int> {
      if freed.size == nodes.size and freed.all(it => it >= 0) and freed.sum() < amount {
        room_after(nodes, allowance, freed) < guest.memory
      }
    }
}

// The room on all of the nodes, once each has had its amount freed.
spec fn room_after(nodes: [Node], allowance: Int, freed: [Int]) -> Int {
  require freed.size == nodes.size

  range_list(0, nodes.size).sum(at => max(nodes[at].free_memory + freed[at] + allowance, 0))
}
