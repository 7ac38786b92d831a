import numa { Cores, Host, Layout, LayoutError, Load, Memory, Node }
import ./samples { Few, SampleHost, node, row_of }

test "the distance is the mean over every CPU and all of the memory" {
  host = row_of([node(8, 8), node(8, 8)])
  expect host.score(Layout { cpus: [4, 0], memory: [8, 0] }).total == 10
  expect host.score(Layout { cpus: [4, 0], memory: [0, 8] }).total == 20
  expect host.score(Layout { cpus: [4, 0], memory: [6, 2] }).total == 12.5
  expect host.score(Layout { cpus: [3, 1], memory: [6, 2] }).total == 13.75
  expect host.score(Layout { cpus: [2, 1], memory: [1, 0] }).total == 13.333333
}

test "a distance is from the CPU's node to the memory's" {
  host = Host.new([node(1, 1), node(1, 1)], [[10, 20], [30, 10]])
  expect host.score(Layout { cpus: [1, 0], memory: [0, 1] }).distance == 20
  expect host.score(Layout { cpus: [0, 1], memory: [1, 0] }).distance == 30
}

test "the load counts in full for the CPUs, and a little for the memory" {
  host = row_of([node(8, 8, cpu_load: 0.4), node(8, 8)])
  busy_cpus = host.score(Layout { cpus: [3, 1], memory: [0, 8] })
  expect busy_cpus.distance == 17.5 and busy_cpus.load == 3 and busy_cpus.total == 20.5

  busy_memory = host.score(Layout { cpus: [0, 2], memory: [8, 0] })
  expect busy_memory.distance == 20 and busy_memory.load == 0.4
}

test "the total and the distance are rounded down, and the load is the rest" {
  host = Host.new([node(2, 0, cpu_load: 0.1), node(1, 1)], [[10, 10], [20, 20]])
  score = host.score(Layout { cpus: [2, 1], memory: [0, 1] })
  expect score.total == 14 and score.distance == 13.333333 and score.load == 0.666667
}

test "the weights choose which loads matter" {
  streaming = Node { free_cores: 1, free_memory: 1, load: Load { bandwidth: 0.5 } }
  layout = Layout { cpus: [1], memory: [1] }
  expect Host.new([streaming], [[10]], Load { cpu: 10.0 }).score(layout).load == 0
  expect Host.new([streaming], [[10]], Load { bandwidth: 2.0 }).score(layout).load == 1.5
}

test "memory is better on a node that's barely closer, however busy that is" {
  swamped = Node { free_cores: 0, free_memory: 8, load: Load {} + 1000 }
  host = Host.new(
    [node(99, 0), node(1, 8), swamped],
    [[10, 20, 20], [20, 11, 10], [20, 20, 10]],
    Load {} + 1000,
  )

  far = host.score(Layout { cpus: [99, 1, 0], memory: [0, 8, 0] })
  near = host.score(Layout { cpus: [99, 1, 0], memory: [0, 0, 8] })
  expect near.total <= far.total
}

test "moving memory closer never raises the score" (
  sample: SampleHost,
  cpus: [Few; 6],
  memory: [Few; 6],
) {
  host = sample.host()
  size = host.nodes.size
  var layout = Layout {
    cpus: List<Cores>.filled_by(size, at => cpus[at]),
    memory: List<Memory>.filled_by(size, at => memory[at] + 1),
  }

  layout.cpus[0] += 1
  distances = List.filled_by(size, to => {
    List.filled_by(size, from => layout.cpus[from] * host.distances[from][to]).sum()
  })

  for far in 0..size {
    for near in 0..size {
      if distances[near] >= distances[far] { continue }
      var moved = copy layout
      moved.memory[far] -= 1
      moved.memory[near] += 1
      expect host.score(moved).total <= host.score(layout).total
    }
  }
}

test "a layout has to match the host and hold a guest" {
  host = row_of([node(8, 8), node(8, 8)])
  expect host.score(Layout { cpus: [1], memory: [1, 0] }) fails :wrong_node_count
  expect host.score(Layout { cpus: [1, 0], memory: [1, 0, 0] }) fails :wrong_node_count
  expect host.score(Layout { cpus: [0, 0], memory: [1, 0] }) fails :bad_cpu_total
  expect host.score(Layout { cpus: [65_535, 1], memory: [1, 0] }) fails :bad_cpu_total
  expect host.score(Layout { cpus: [1, 0], memory: [0, 0] }) fails :bad_memory_total
  expect host.score(Layout { cpus: [1, 0], memory: [1 << 56, 1] }) fails :bad_memory_total
}

test "a layout's errors say what's wrong" {
  expect "{LayoutError.wrong_node_count}"
    == "a layout needs one CPU count and one memory size for each node"
  expect "{LayoutError.bad_cpu_total}" == "a layout's CPUs must add up to between 1 and 65535"
  expect "{LayoutError.bad_memory_total}"
    == "a layout's memory must add up to between 1 and 72057594037927936"
}

test "the largest numbers don't overflow" {
  most = Load {} + 1000
  host = Host.new([Node { free_cores: 0, free_memory: 0, load: most }], [[65_535]], most)
  score = host.score(Layout { cpus: [65_535], memory: [1 << 56] })
  expect score.distance == 65_535 and score.load == 3_000_000.000015
}
