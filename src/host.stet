// The caller's description of a host.

part of numa

// These limits keep a score from overflowing.
const max_cores = 65_535
const max_distance = 65_535
const max_memory = 1 << 56

pub type Cores = Int where 0 <= it <= max_cores
pub type Distance = Int where 0 <= it <= max_distance

// An amount in any unit from bytes up, as long as it's the same unit everywhere.
pub type Memory = Int where 0 <= it <= max_memory

// This is negative on a node that's already overcommitted.
pub type FreeMemory = Int where -max_memory <= it <= max_memory

pub data Node { free_cores: Cores, free_memory: FreeMemory, load: Load = Load {} }

// A host at one moment. A node's number is its position in `nodes`, and `distances[a][b]` is how
// far a CPU on node a is from memory on node b.
pub type Host {
  pub readonly nodes: List<Node>,
  pub readonly distances: List<List<Distance>>,
  pub readonly weights: Load,
  load_costs: List<LoadCost>,
}
  claim @nodes.size > 0 and @load_costs.size == @nodes.size and @distances.size == @nodes.size
  claim every row in @distances { row.size == @nodes.size }
  claim has_parts_between(@weights, 0.0, 1000.0)
  claim every node in @nodes { has_parts_between(node.load, -0.000_001, 1000.0) }

pub type HostError = no_nodes | distances_not_square | bad_load(Size) | bad_weights

HostError is Shown {
  fn text(self) -> Text {
    match self {
      :no_nodes => "a host needs at least one node"
      :distances_not_square => "the distances need one row and one column for each node"
      :bad_load(node) => "each part of node {node}'s load must be from 0 to {max_load_part}"
      :bad_weights => "each weight must be from 0 to {max_load_part}"
    }
  }
}

// The weights say what each part of a load costs when it's saturated, in units of distance.
// A part of a node's load that's below zero by no more than 0.000001 counts as zero.
pub fn Host.new(nodes: [Node], distances: [List<Distance>], weights: Load = default_weights) -> Host
    fails HostError {
  claim never panics
  claim succeeds == describes_a_host(nodes, distances, weights)
  claim if succeeds {
    identical(result.nodes, nodes)
      and result.distances == distances
      and identical(result.weights, weights)
      and result.is_weighed_by(weights)
  }

  if nodes.is_empty() { fail :no_nodes }
  if distances.size != nodes.size or distances.any(row => row.size != nodes.size) {
    fail :distances_not_square
  }

  if not weights.is_from_zero_to_max() { fail :bad_weights }

  var load_costs = List<LoadCost>()
  for number, node in nodes {
    if not node.load.is_acceptable() { fail :bad_load(number) }
    load_costs.push(node.load.without_rounding_error().cost(weights))
  }

  Host { nodes, distances, weights, load_costs }
}
