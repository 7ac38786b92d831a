// The terms for the claims on describing a host, and the rule on loads that are barely below zero.

part of numa

// Loads that are barely below zero are accepted, and every layout scores exactly as it would with
// zeros in their place.
pub proof fn barely_negative_loads_score_as_zeros(
  nodes: [Node],
  distances: [List<Distance>],
  weights: Load,
  layout: Layout,
) {
  require describes_a_host(nodes, distances, weights)
  require layout.cpus.size == nodes.size and layout.memory.size == nodes.size
  require layout.holds_a_guest()

  claim Host.new(nodes, distances, weights).score(layout)
    == Host.new(nodes.map(node => Node { ..node, load: zeroed(node.load) }), distances, weights)
      .score(layout)

  zeroed_nodes = nodes.map(node => Node { ..node, load: zeroed(node.load) })
  host = Host.new(nodes, distances, weights)
  zeroed_host = Host.new(zeroed_nodes, distances, weights)
  prove host.load_costs == zeroed_host.load_costs
}

pub spec fn describes_a_host(nodes: [Node], distances: [List<Distance>], weights: Load) -> Bool {
  nodes.size > 0
    and distances.size == nodes.size
    and (every row in distances { row.size == nodes.size })
    and has_parts_between(weights, 0.0, 1000.0)
    and every node in nodes { has_parts_between(node.load, -0.000_001, 1000.0) }
}

spec fn has_parts_between(load: Load, low: F64, high: F64) -> Bool {
  low <= load.cpu <= high and low <= load.memory <= high and low <= load.bandwidth <= high
}

// The busyness that the scores use for each node comes from that node's load and these weights,
// and from nothing else.
pub spec fn Host.is_weighed_by(self, weights: Load) -> Bool {
  every number, node in @nodes {
    load = zeroed(node.load)
    is_busyness_of(load, weights, @load_costs[number])
      and load.is_from_zero_to_max()
      and weights.is_from_zero_to_max()
      and @load_costs[number] == load.cost(weights)
  }
}

// The load, with zero in place of each part that's below zero.
pub spec fn zeroed(load: Load) -> Load {
  Load {
    cpu: if load.cpu < 0.0 { 0.0 } else { load.cpu },
    memory: if load.memory < 0.0 { 0.0 } else { load.memory },
    bandwidth: if load.bandwidth < 0.0 { 0.0 } else { load.bandwidth },
  }
}

// Busyness is the weighted sum of a load, to the nearest millionth. The 0.01 leaves room for the
// rounding of floats.
spec fn is_busyness_of(load: Load, weights: Load, cost: LoadCost) -> Bool {
  sum = load.cpu * weights.cpu + load.memory * weights.memory + load.bandwidth * weights.bandwidth
  (F64(cost) - sum * 1e6).abs() <= 0.51
}
