test "a load's cost is the weighted sum of its quantities" {
  load = Load { cpu: 0.5, memory: 0.25, bandwidth: 0.1 }
  expect load.cost(default_weights) == 6_600_000
  expect load.cost(Load { bandwidth: 1.0 }) == 100_000
  expect Load {}.cost(default_weights) == 0
}

test "the greatest load has a cost" {
  most = Load {} + 1000
  expect most.cost(most) == max_load_cost
}
