// Nodes that can stand in for each other.
//
// An idle host has a vast number of placements that tie, and the bound seldom shows that they do.
// But swapping a node for a lower twin keeps the score and wins the tie, so a set of nodes that
// allows many such swaps can't be near the top.

part of numa

// Returns the lowest twin of each node, which may be the node itself.
fn Host.lowest_twins(self) -> List<Size> {
  claim @are_twins_of_each(result)

  var lowest = List<Size>()
  for node in 0..@nodes.size {
    var twin = node
    for lower in 0..node {
      if lowest[lower] == lower and @are_twins(lower, node) {
        twin = lower
        break
      }
    }

    lowest.push(twin)
  }

  lowest
}

// Whether the host would look the same to a guest if these two nodes swapped numbers.
fn Host.are_twins(self, a: Size, b: Size) -> Bool {
  proved require a < @nodes.size and b < @nodes.size
  claim result == @are_alike(a, b)

  if @nodes[a].free_cores != @nodes[b].free_cores { return false }
  if @nodes[a].free_memory != @nodes[b].free_memory { return false }
  if @load_costs[a] != @load_costs[b] { return false }

  for node in 0..@nodes.size {
    swapped = if node == a { b } else if node == b { a } else { node }
    if @distances[a][node] != @distances[b][swapped] { return false }
    if @distances[node][a] != @distances[swapped][b] { return false }
  }

  true
}

// Counts the ways to swap one of the branch's nodes for a lower twin that it passed over. Every
// placement in the branch is outranked by at least that many others.
fn Branch.winning_swaps(self, lowest_twins: [Size]) -> i128 {
  proved require every node in @cpu_nodes { node < lowest_twins.size }
  claim result == swaps_of_first(@cpu_nodes, lowest_twins, @cpu_nodes.size).size

  var swaps: i128 = 0
  for at, node in @cpu_nodes {
    invariant swaps == swaps_of_first(@cpu_nodes, lowest_twins, at).size

    for lower in lowest_twins[node]..node {
      invariant swaps
        == swaps_of_first(@cpu_nodes, lowest_twins, at).size
          + swaps_of(node, @cpu_nodes, lowest_twins, lower).size

      if lowest_twins[lower] == lowest_twins[node] and not @cpu_nodes.has(lower) { swaps += 1 }
    }
  }

  swaps
}
