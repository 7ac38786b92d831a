// Times one call of `place` on a made-up host, whose nodes have about 16 cores and 64 GiB free
// unless it's crowded.

import numa { Distance, Guest, Host, Load, Node, Options }
import random

// A tiered host has four nodes to a socket, and four sockets to a board.
type Topology = flat | tiered | scrambled

// A quiet host's nodes differ only slightly in load, which gives the search many near ties. A
// crowded host is nearly full, with from 1 to 4 cores free on each node.
type State = idle | quiet | busy | crowded

// CELLS is a number, `fewest`, or `packed` for none.
data Usage {}

Usage is Shown {
  fn text(self) -> Text {
    "usage: bench NODES flat|tiered|scrambled idle|quiet|busy|crowded CPUS GIB [CELLS [STEPS]]"
  }
}

fn make_host(size: Size, topology: Topology, state: State) -> Host {
  var rng = random.new(1)
  nodes = List.filled_by(size, node => {
    if state == :idle { return Node { free_cores: 16, free_memory: 64 } }
    if state == :crowded {
      return Node { free_cores: 1 + node % 4, free_memory: 4 * (1 + node % 4) }
    }

    load = Load { cpu: rng.float(), memory: rng.float(), bandwidth: rng.float() }
    if state == :quiet {
      return Node { free_cores: 16, free_memory: 64, load: load * 0.02 }
    }

    Node { free_cores: 8 + rng.below(17), free_memory: 32 + rng.below(65), load }
  })

  distances = List.filled_by(size, from => {
    List<Distance>.filled_by(size, to => {
      if from == to { return 10 }
      match topology {
        :flat => 20
        :tiered => if from / 4 == to / 4 { 12 } else if from / 16 == to / 16 { 21 } else { 32 }
        :scrambled => 11 + rng.below(40)
      }
    })
  })

  Host.new(nodes, distances)
}

fn number(text: Str) -> Int {
  n = text.to_int() else fail Usage {}
  if not (1 <= n <= 65_535) { fail Usage {} }
  n
}

fn main() {
  args = Env.args()
  [size, topology, state, cpus, memory] = args.first_items(5) else fail Usage {}
  if args.size > 7 { fail Usage {} }

  var options = Options {}
  if args.get(5) is some(cells) and cells != "packed" {
    options.cells = if cells == "fewest" { :fewest } else { :exactly(number(cells)) }
  }

  if args.get(6) is some(steps) { options.max_steps = number(steps) }

  host = make_host(
    number(size),
    Topology.from_name(topology) else fail Usage {},
    State.from_name(state) else fail Usage {},
  )

  start = Clock.monotonic()
  ranking = host.place(Guest { cpus: number(cpus), memory: number(memory) }, options)
  Log.line("took {Clock.monotonic() - start}")
  for placement in ranking.placements {
    Console.print("{placement.score.total} {placement.cpu_nodes}")
  }
}
