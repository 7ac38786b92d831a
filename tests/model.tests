// Compares the rankings with trying every layout there is.

import numa { Cores, Guest, Host, Layout, Memory, Options, Points }
import ./samples { Few, Question, SampleHost, lack }

type Amount = Int where 1 <= it <= 5

fn question_of(amounts: [Amount; 3], allowance: Few?) -> Question {
  [cpus, memory, count] = amounts
  Question {
    guest: Guest { cpus, memory },
    options: Options { count },
    allowance: allowance.map(n => Int(n)),
  }
}

data Entry { total: Points, cpu_nodes: List<Size> }

// Every way to share out an amount without going over any of the limits.
fn splits(amount: Int, limits: [Int]) -> List<List<Int>> {
  if limits.is_empty() {
    return if amount == 0 { [[]] } else { [] }
  }

  var all = List<List<Int>>()
  for first in 0..=min(amount, max(limits[0], 0)) {
    for rest in splits(amount - first, limits[1..]) { all.push([first] + rest) }
  }

  all
}

// The best score of any memory layout, for each layout of the CPUs.
fn best_totals(host: Host, guest: Guest, room: [Int]) -> List<(List<Int>, Points)> {
  memory_splits = splits(guest.memory, room)
  splits(guest.cpus, host.nodes.map(node => Int(node.free_cores))).filter_map(cpus => {
    totals = memory_splits.map(memory => {
      host.score(Layout { cpus: cpus.map(n => Cores(n)), memory: memory.map(n => Memory(n)) }).total
    })

    some((cpus, try totals.min()))
  })
}

fn nodes_of(cpus: [Int]) -> List<Size> {
  List<Size>.filled_by(cpus.size, node => node).filter(node => cpus[node] > 0)
}

// Whether the CPUs leave cores over on at most one of their nodes.
fn is_packed(host: Host, cpus: [Int]) -> Bool {
  nodes_of(cpus).count(node => cpus[node] < host.nodes[node].free_cores) <= 1
}

// The best of the packed layouts, for each node set.
fn plain_ranking(host: Host, totals: [(List<Int>, Points)]) -> List<Entry> {
  var entries = List<Entry>()
  for (cpus, total) in totals {
    if is_packed(host, cpus) { entries.push(Entry { total, cpu_nodes: nodes_of(cpus) }) }
  }

  entries.sort_by(entry => (entry.total.units, entry.cpu_nodes))
  var seen = Set<List<Size>>()
  entries.filter(entry => seen.add(entry.cpu_nodes))
}

test "the ranking is the best of all layouts" (
  sample: SampleHost,
  amounts: [Amount; 3],
  allowance: Few?,
) {
  host = sample.host()
  question = question_of(amounts, allowance)
  guest = question.guest
  room = question.room(host)
  placements = question.ask(host).placements
  totals = best_totals(host, guest, room)

  expect placements.first()?.score.total == totals.map(((_, total)) => total).min()
  expect placements.map(it => Entry { total: it.score.total, cpu_nodes: it.cpu_nodes })
    == plain_ranking(host, totals).first_items(question.options.count)

  for placement in placements {
    expect placement.score == host.score(placement.layout)
    expect placement.layout.cpus.sum() == guest.cpus
    expect placement.layout.memory.sum() == guest.memory
    for number, node in host.nodes {
      expect placement.cpu_nodes.has(number) == (placement.layout.cpus[number] > 0)
      expect placement.layout.cpus[number] <= node.free_cores
      expect placement.layout.memory[number] <= room[number]
      expect placement.overcommit[number]
        == max(placement.layout.memory[number] - max(node.free_memory, 0), 0)
    }
  }
}

test "equally good layouts on the same nodes are chosen as the notes say" (
  sample: SampleHost,
  amounts: [Amount; 3],
  allowance: Few?,
) {
  host = sample.host()
  question = question_of(amounts, allowance)
  guest = question.guest
  room = question.room(host)
  totals = best_totals(host, guest, room)
  for placement in question.ask(host).placements {
    // The highest node is the one that isn't filled, which leaves the most CPUs on the lowest.
    cpu_ties = totals.filter(((cpus, total)) => {
      total == placement.score.total
        and nodes_of(cpus) == placement.cpu_nodes
        and is_packed(host, cpus)
    })

    expect placement.layout.cpus.map(n => Int(n)) == cpu_ties.map(((cpus, _)) => cpus).max()

    // As much as possible is free, and then each kind comes from the lowest nodes.
    memory_ties = splits(guest.memory, room).filter(memory => {
      host.score(Layout { ..placement.layout, memory: memory.map(n => Memory(n)) }).total
        == placement.score.total
    })

    expect placement.layout.memory.map(n => Int(n)) == memory_ties.max_by(memory => {
      free =
        List.filled_by(memory.size, node => min(memory[node], max(host.nodes[node].free_memory, 0)))
      (free.sum(), free, memory)
    })
  }
}

test "each node is used or has a true reason" (
  sample: SampleHost,
  amounts: [Amount; 3],
  allowance: Few?,
) {
  host = sample.host()
  question = question_of(amounts, allowance)
  guest = question.guest
  ranking = question.ask(host)
  room = question.room(host)

  unused = List<Size>.filled_by(host.nodes.size, node => node).filter(node => {
    ranking.placements.all(it => it.layout.cpus[node] == 0 and it.layout.memory[node] == 0)
  })

  expect not ranking.is_cut_short
  expect ranking.rejections.map(rejection => rejection.node) == unused
  for rejection in ranking.rejections {
    cores = host.nodes[rejection.node].free_cores
    memory = room[rejection.node]
    expect ranking.placements.is_empty() == (rejection.reason is :host_too_small(_))
    match rejection.reason {
      :host_too_small(lacking) => expect lacking == lack(host.nodes, guest, allowance else 0)
      :not_tried => expect false
      :too_small_for_cell(_) | :too_few_nodes(_) | :cell_outranked | :cell_not_tried => expect false
      :full => expect cores == 0 and memory == 0
      :too_small(lacking) => {
        expect lacking == lack([host.nodes[rejection.node]], guest, allowance else 0)
        expect cores + memory > 0
      }
      :outranked(score) => {
        expect cores >= guest.cpus and memory >= guest.memory
        expect ranking.placements.size == question.options.count
        expect ranking.placements.all(placement => placement.score.total <= score.total)
        expect score == host.score(Layout {
          cpus: List.filled_by(room.size, node => if node == rejection.node {
            guest.cpus
          } else {
            0
          }),
          memory: List.filled_by(room.size, node => if node == rejection.node {
            guest.memory
          } else {
            0
          }),
        })
      }
    }
  }
}
