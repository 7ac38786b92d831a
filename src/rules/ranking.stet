// The terms for the claims on a ranking's order, on what it leaves out, and on the search's steps.

part of numa

// All that a placement call promises of its ranking. The allowance of `place` is 0.
pub spec fn Host.is_answer_to(
  self,
  guest: Guest,
  allowance: Memory,
  options: Options,
  ranking: Ranking,
) -> Bool {
  placements = ranking.placements
  (every placement in placements {
    @is_placement_of(guest, placement) and @stays_within(placement.layout, allowance)
  })
    and is_in_rank_order(placements)
    and placements.size <= options.count
    and (ranking.is_cut_short or has_tried_all(ranking.rejections))
    and match options.cells {
      none => placements.is_empty() == not has_room(@nodes, guest, allowance)
        and (every placement in placements {
          @is_best_on_its_nodes(guest, allowance, placement, none)
        })
        and (ranking.is_cut_short
          or @leaves_nothing_out(guest, allowance, options.count, placements, none))
        and (ranking.is_cut_short or @starts_with_the_best(guest, allowance, placements))
        and @explains(guest, allowance, placements, ranking.rejections)
      some(cells) => any count: Int {
        @is_cell_count(guest, allowance, cells, count)
          and @is_ranking_in_cells(guest, allowance, count, options.count, ranking)
      }
    }
}

// Each placement is ahead of all the later ones, and no two run their CPUs on the same nodes.
pub spec fn is_in_rank_order(placements: [Placement]) -> Bool {
  every at, later in placements {
    every earlier in 0..at {
      placements[earlier].is_ahead_of(later.score.total.units, later.cpu_nodes)
        and placements[earlier].cpu_nodes != later.cpu_nodes
    }
  }
}

// It scores less than this many millionths, or the same on lower nodes.
pub spec fn Placement.is_ahead_of(self, total: Int, cpu_nodes: [Size]) -> Bool {
  @score.total.units < total or (@score.total.units == total and @cpu_nodes < cpu_nodes)
}

pub spec fn are_ahead_of(placements: [Placement], total: Int, cpu_nodes: [Size]) -> Bool {
  every placement in placements { placement.is_ahead_of(total, cpu_nodes) }
}

// The ranking has a placement that's as good on these same nodes, or it's full of better ones.
pub spec fn accounts_for(
  placements: [Placement],
  count: Int,
  total: Int,
  cpu_nodes: [Size],
) -> Bool {
  (any placement in placements {
    placement.cpu_nodes == cpu_nodes and placement.score.total.units <= total
  }) or (placements.size == count and are_ahead_of(placements, total, cpu_nodes))
}

// No candidate that belongs among the best `count` is missing.
pub spec fn Host.leaves_nothing_out(
  self,
  guest: Guest,
  allowance: Int,
  count: Int,
  placements: [Placement],
  cell: Guest?,
) -> Bool {
  opaque

  every layout: Layout {
    if @is_candidate(guest, allowance, layout, cell) {
      accounts_for(placements, count, @total_of(guest, layout), layout.cpu_nodes())
    }
  }
}

// No layout that fits, whether or not it's a candidate, scores less than the first placement.
pub spec fn Host.starts_with_the_best(
  self,
  guest: Guest,
  allowance: Int,
  placements: [Placement],
) -> Bool {
  every layout: Layout {
    if @fits(guest, allowance, layout) {
      placements.size > 0 and placements[0].score.total.units <= @total_of(guest, layout)
    }
  }
}

// A step is a call of `place_on`, which tries one set of nodes.
spec fn has_used_its_steps(options: Options) -> Bool {
  options.max_steps is some(limit) and Host.place_on.calls.size >= limit
}

spec fn may_take_a_step(options: Options) -> Bool {
  not has_used_its_steps(options) or Host.place_on never returned some(_)
}

// The first placement may need a step for the empty set and one for each node, but no more.
spec fn Host.keeps_to_its_steps(self, options: Options) -> Bool {
  if options.max_steps is some(limit) { Host.place_on.calls.size <= max(limit, @nodes.size + 1) }
}
