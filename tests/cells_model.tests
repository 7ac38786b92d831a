// Compares rankings in cells with scoring every set of nodes there is.

import numa { Cells, Guest, Host, Layout, Options, Reason, Rejection, Score }
import random
import ./samples { Few, Question, SampleHost, lack, random_host }

fn numbers(host: Host) -> List<Size> { List<Size>.filled_by(host.nodes.size, node => node) }

fn holders(question: Question, host: Host, cells: Int) -> List<Size> {
  numbers(host).filter(node => {
    host.nodes[node].free_cores * cells >= question.guest.cpus
      and question.room(host)[node] * cells >= question.guest.memory
  })
}

fn cell_count(question: Question, host: Host) -> Int {
  guest = question.guest
  if question.options.cells is some(:exactly(count)) { return count }
  divisors =
    numbers(host).map(node => node + 1).filter(n => guest.cpus % n == 0 and guest.memory % n == 0)
  divisors.filter(n => holders(question, host, n).size >= n).min() else divisors[divisors.size - 1]
}

data Candidate { nodes: List<Size>, layout: Layout, overcommit: List<Int>, score: Score }

// Every candidate, best first.
fn candidates(question: Question, host: Host) -> List<Candidate> {
  cells = cell_count(question, host)
  var sets: List<List<Size>> = [[]]
  for node in holders(question, host, cells) { sets = sets + sets.map(set => set + [node]) }

  sets
    .filter(nodes => nodes.size == cells)
    .map(nodes => {
      layout = Layout {
        cpus: List.filled_by(host.nodes.size, node => if nodes.has(node) {
          question.guest.cpus / cells
        } else {
          0
        }),
        memory: List.filled_by(host.nodes.size, node => if nodes.has(node) {
          question.guest.memory / cells
        } else {
          0
        }),
      }

      overcommit = numbers(host)
        .map(node => max(layout.memory[node] - max(host.nodes[node].free_memory, 0), 0))
      Candidate { nodes, overcommit, score: host.score(layout), layout }
    })
    .sorted_by(candidate => (candidate.score.total.units, candidate.nodes))
}

fn reason(question: Question, host: Host, node: Size, is_cut_short: Bool) -> Reason {
  allowance = question.allowance else 0
  if lack(host.nodes, question.guest, allowance) is some(lacking) {
    return :host_too_small(lacking)
  }

  if host.nodes[node].free_cores == 0 and question.room(host)[node] == 0 { return :full }

  cells = cell_count(question, host)
  cell = Guest { cpus: question.guest.cpus / cells, memory: question.guest.memory / cells }
  if lack([host.nodes[node]], cell, allowance) is some(lacking) {
    return :too_small_for_cell(lacking)
  }

  missing = cells - holders(question, host, cells).size
  if missing > 0 { return :too_few_nodes(missing) }
  if is_cut_short { :cell_not_tried } else { :cell_outranked }
}

fn expect_the_right_answer(question: Question, host: Host, max_steps: Size?) {
  ranking = question.ask(host, max_steps)
  all = candidates(question, host)
  given = ranking.placements.map(it => {
    Candidate {
      nodes: it.cpu_nodes,
      layout: it.layout,
      overcommit: it.overcommit.map(n => Int(n)),
      score: it.score,
    }
  })

  if ranking.is_cut_short {
    expect max_steps is not none and 1 <= given.size <= question.options.count
    expect given == all.filter(candidate => given.has(candidate))
  } else {
    expect given == all.first_items(question.options.count)
  }

  expect ranking.rejections
    == numbers(host)
      .filter(node => given.all(it => not it.nodes.has(node)))
      .map(node => Rejection { node, reason: reason(question, host, node, ranking.is_cut_short) })
}

test "a ranking in cells is the best of all sets of nodes" (
  sample: SampleHost,
  sizes: [Few; 4],
  is_fewest: Bool,
  allowance: Few?,
  max_steps: Few?,
) {
  [cells, cpus, memory, count] = sizes
  question = Question {
    guest: Guest { cpus: (cells + 1) * (cpus + 1), memory: (cells + 1) * (memory + 1) },
    options: Options {
      count: count + 1,
      cells: if is_fewest { :fewest } else { :exactly(cells + 1) },
    },
    allowance: allowance.map(n => Int(n)),
  }

  expect_the_right_answer(question, sample.host(), none)
  expect_the_right_answer(question, sample.host(), max_steps.map(n => Size(n)))
}

// These hosts have twins and near ties, which the search skips.
test "skipping branches doesn't change a ranking in cells" {
  var rng = random.new(3), placed = 0, cut_short = 0
  for _ in 0..400 {
    host = random_host(edit rng, 9)
    cells = 1 + rng.below(6)
    guest = Guest { cpus: cells * (1 + rng.below(3)), memory: cells * (1 + rng.below(3)) }
    asked: Cells = if rng.below(3) == 0 { :fewest } else { :exactly(cells) }
    question = Question {
      guest,
      allowance: if rng.below(2) == 0 { none } else { rng.below(3) },
      options: Options { count: 1 + rng.below(5), cells: asked },
    }

    max_steps = rng.below(20)
    expect_the_right_answer(question, host, none)
    expect_the_right_answer(question, host, max_steps)

    quick = question.ask(host, max_steps)
    if not quick.placements.is_empty() { placed += 1 }
    if quick.is_cut_short { cut_short += 1 }
  }

  expect placed > 150 and cut_short > 50
}

// Two searches that take different steps would differ under some limit, so this needs no clock.
test "an allowance that lets no more nodes hold a cell adds no steps to the search" {
  var rng = random.new(4), cut_short = 0
  for _ in 0..400 {
    host = random_host(edit rng, 9)
    cells = 1 + rng.below(6)
    plain = Question {
      guest: Guest { cpus: cells * (1 + rng.below(3)), memory: cells * (1 + rng.below(3)) },
      options: Options { count: 1 + rng.below(5), cells: :exactly(cells) },
      allowance: none,
    }

    marked = Question { ..plain, allowance: 1 << rng.below(57) }
    if holders(marked, host, cells) != holders(plain, host, cells) { continue }
    for max_steps in 0..1 << 9 {
      (expected, found) = (plain.ask(host, max_steps), marked.ask(host, max_steps))
      expect found.is_cut_short == expected.is_cut_short and found.placements == expected.placements
      if not expected.is_cut_short { break }
      cut_short += 1
    }
  }

  expect cut_short > 500
}
