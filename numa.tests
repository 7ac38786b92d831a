test "a load's cost is the weighted sum of its parts" {
  load = Load { cpu: 0.5, memory: 0.25, bandwidth: 0.1 }
  expect load.cost(default_weights) == 6_600_000
  expect load.cost(Load { bandwidth: 1.0 }) == 100_000
  expect Load {}.cost(default_weights) == 0
}

test "a load's cost is rounded to the nearest millionth" {
  weights = Load { cpu: 1.0 }
  expect Load { cpu: 0.000_001_4 }.cost(weights) == 1
  expect Load { cpu: 0.000_001_6 }.cost(weights) == 2

  // As floats, these add up to just under 0.8.
  expect Load { cpu: 0.7, memory: 0.1 }.cost(Load {} + 1) == 800_000
}

test "the greatest load has a cost" {
  most = Load {} + 1000
  expect most.cost(most) == max_load_cost
}
