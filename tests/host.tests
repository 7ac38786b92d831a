import numa { Host, HostError, Load, Node }

const node = Node { free_cores: 4, free_memory: 16 }

test "loads can be added and scaled" {
  past = Load { cpu: 1.0, memory: 0.5 }
  latest = Load { memory: 0.5, bandwidth: 1.0 }
  expect past * 0.75 + latest * 0.25 == Load { cpu: 0.75, memory: 0.5, bandwidth: 0.25 }
}

test "a host needs a node" { expect Host.new([], []) fails :no_nodes }

test "a host needs a distance for each pair of nodes" {
  expect Host.new([node, node], [[10, 20]]) fails :distances_not_square
  expect Host.new([node, node], [[10, 20], [20]]) fails :distances_not_square
  expect Host.new([node, node], [[10, 20], [20, 10, 30]]) fails :distances_not_square
  expect Host.new([node, node], [[10, 20], [30, 10]]).distances[1][0] == 30
}

test "a load or a weight that's negative, too large or not a number is refused" {
  bad = each(-0.001, 1000.001, F64.infinity(), 0.0 / 0.0)
  load = each(Load { cpu: bad }, Load { memory: bad }, Load { bandwidth: bad })
  expect Host.new([node, Node { ..node, load }], [[10, 20], [20, 10]]) fails :bad_load(1)
  expect Host.new([node], [[10]], weights: load) fails :bad_weights
}

test "a host's errors say what's wrong" {
  expect "{HostError.no_nodes}" == "a host needs at least one node"
  expect "{HostError.distances_not_square}"
    == "the distances need one row and one column for each node"
  expect "{HostError.bad_load(3)}" == "each part of node 3's load must be from 0 to 1000"
  expect "{HostError.bad_weights}" == "each weight must be from 0 to 1000"
}
