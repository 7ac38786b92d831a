// Compares rankings in cells with scoring every set of nodes there is.

import numa { Cells, Guest, Host, Layout, Options, Ranking, Reason, Rejection, Score }
import random
import ./samples { Few, SampleHost, lack, random_host }

data Question { guest: Guest, cells: Cells, allowance: Int?, count: Int }

fn Question.ask(self, host: Host, max_steps: Size? = none) -> Ranking {
  options = Options { count: @count, max_steps, cells: @cells }
  allowance = @allowance else return host.place(@guest, options)
  host.place_overcommitted(@guest, allowance, options)
}

fn Question.room(self, host: Host, node: Size) -> Int {
  max(host.nodes[node].free_memory + (@allowance else 0), 0)
}

fn numbers(host: Host) -> List<Size> { List<Size>.filled_by(host.nodes.size, node => node) }

fn Question.holders(self, host: Host, cells: Int) -> List<Size> {
  numbers(host).filter(node => {
    host.nodes[node].free_cores * cells >= @guest.cpus
      and @room(host, node) * cells >= @guest.memory
  })
}

fn Question.cell_count(self, host: Host) -> Int {
  if @cells is :exactly(count) { return count }
  divisors =
    numbers(host).map(node => node + 1).filter(n => @guest.cpus % n == 0 and @guest.memory % n == 0)
  divisors.filter(n => @holders(host, n).size >= n).min() else divisors[divisors.size - 1]
}

data Candidate { nodes: List<Size>, layout: Layout, overcommit: List<Int>, score: Score }

// Every candidate, best first.
fn Question.candidates(self, host: Host) -> List<Candidate> {
  cells = @cell_count(host)
  var sets: List<List<Size>> = [[]]
  for node in @holders(host, cells) { sets = sets + sets.map(set => set + [node]) }

  sets
    .filter(nodes => nodes.size == cells)
    .map(nodes => {
      layout = Layout {
        cpus: List.filled_by(host.nodes.size, node => if nodes.has(node) {
          @guest.cpus / cells
        } else {
          0
        }),
        memory: List.filled_by(host.nodes.size, node => if nodes.has(node) {
          @guest.memory / cells
        } else {
          0
        }),
      }

      overcommit = numbers(host)
        .map(node => max(layout.memory[node] - max(host.nodes[node].free_memory, 0), 0))
      Candidate { nodes, overcommit, score: host.score(layout), layout }
    })
    .sorted_by(candidate => (candidate.score.total.units, candidate.nodes))
}

fn Question.reason(self, host: Host, node: Size, is_cut_short: Bool) -> Reason {
  allowance = @allowance else 0
  if lack(host.nodes, @guest, allowance) is some(lacking) { return :host_too_small(lacking) }
  if host.nodes[node].free_cores == 0 and @room(host, node) == 0 { return :full }

  cells = @cell_count(host)
  cell = Guest { cpus: @guest.cpus / cells, memory: @guest.memory / cells }
  if lack([host.nodes[node]], cell, allowance) is some(lacking) {
    return :too_small_for_cell(lacking)
  }

  holders = @holders(host, cells)
  if holders.size < cells { return :too_few_nodes(cells - holders.size) }
  if is_cut_short { :cell_not_tried } else { :cell_outranked }
}

fn Question.expect_the_right_answer(self, host: Host, max_steps: Size?) {
  ranking = @ask(host, max_steps)
  candidates = @candidates(host)
  given = ranking.placements.map(it => {
    Candidate {
      nodes: it.cpu_nodes,
      layout: it.layout,
      overcommit: it.overcommit.map(n => Int(n)),
      score: it.score,
    }
  })

  if ranking.is_cut_short {
    expect max_steps is not none and 1 <= given.size <= @count
    expect given == candidates.filter(candidate => given.has(candidate))
  } else {
    expect given == candidates.first_items(@count)
  }

  expect ranking.rejections
    == numbers(host)
      .filter(node => given.all(it => not it.nodes.has(node)))
      .map(node => Rejection { node, reason: @reason(host, node, ranking.is_cut_short) })
}

test "a ranking in cells is the best of all sets of nodes" (
  sample: SampleHost,
  sizes: [Few; 4],
  is_fewest: Bool,
  allowance: Few?,
  max_steps: Few?,
) {
  [cells, cpus, memory, count] = sizes
  question = Question {
    guest: Guest { cpus: (cells + 1) * (cpus + 1), memory: (cells + 1) * (memory + 1) },
    cells: if is_fewest { :fewest } else { :exactly(cells + 1) },
    allowance: allowance.map(n => Int(n)),
    count: count + 1,
  }

  question.expect_the_right_answer(sample.host(), none)
  question.expect_the_right_answer(sample.host(), max_steps.map(n => Size(n)))
}

// These hosts have twins and near ties, which the search skips.
test "skipping branches doesn't change a ranking in cells" {
  var rng = random.new(3), placed = 0, cut_short = 0
  for _ in 0..400 {
    host = random_host(edit rng, 9)
    cells = 1 + rng.below(6)
    question = Question {
      guest: Guest { cpus: cells * (1 + rng.below(3)), memory: cells * (1 + rng.below(3)) },
      cells: if rng.below(3) == 0 { :fewest } else { :exactly(cells) },
      allowance: if rng.below(2) == 0 { none } else { rng.below(3) },
      count: 1 + rng.below(5),
    }

    max_steps = rng.below(20)
    question.expect_the_right_answer(host, none)
    question.expect_the_right_answer(host, max_steps)

    quick = question.ask(host, max_steps)
    if not quick.placements.is_empty() { placed += 1 }
    if quick.is_cut_short { cut_short += 1 }
  }

  expect placed > 150 and cut_short > 50
}

// Two searches that take different steps would differ under some limit, so this needs no clock.
test "an allowance that lets no more nodes hold a cell adds no steps to the search" {
  var rng = random.new(4), cut_short = 0
  for _ in 0..400 {
    host = random_host(edit rng, 9)
    cells = 1 + rng.below(6)
    plain = Question {
      guest: Guest { cpus: cells * (1 + rng.below(3)), memory: cells * (1 + rng.below(3)) },
      cells: :exactly(cells),
      allowance: none,
      count: 1 + rng.below(5),
    }

    marked = Question { ..plain, allowance: 1 << rng.below(57) }
    if marked.holders(host, cells) != plain.holders(host, cells) { continue }
    for max_steps in 0..1 << 9 {
      (expected, found) = (plain.ask(host, max_steps), marked.ask(host, max_steps))
      expect found.is_cut_short == expected.is_cut_short and found.placements == expected.placements
      if not expected.is_cut_short { break }
      cut_short += 1
    }
  }

  expect cut_short > 500
}
