// The terms for the claims on a ranking as a whole, and on the search's steps.

part of numa

// All that a placement call promises of its ranking. The allowance of `place` is 0.
pub spec fn Host.is_answer_to(
  self,
  guest: Guest,
  allowance: Memory,
  options: Options,
  ranking: Ranking,
) -> Bool {
  any request: Request {
    @is_request_for(guest, allowance, options.cells, request)
      and @is_ranking_for(request, options.count, ranking)
  }
}

// The request is the one that a call with these arguments makes.
spec fn Host.is_request_for(
  self,
  guest: Guest,
  allowance: Memory,
  cells: Cells?,
  request: Request,
) -> Bool {
  request.guest == guest and request.allowance == allowance and match cells {
    none => request.split is none
    some(:exactly(cell_count)) =>
      request.split is some(split) and split.is_of(guest) and split.cell_count == cell_count
    some(:fewest) => request.split is some(split) and @has_fewest_cells(guest, allowance, split)
  }
}

// What a ranking of at most `count` placements has to be.
spec fn Host.is_ranking_for(self, request: Request, count: Int, ranking: Ranking) -> Bool {
  Ranking { placements, rejections, is_cut_short } = ranking
  (every placement in placements { @is_placement_of(request.guest, placement) })
    and @are_best_for(request, count, placements, is_cut_short)
    and @explains(request, placements, rejections)
    and (is_cut_short or has_tried_all(rejections))
}

// The placements fit, are in order, and unless the search was cut short, are the best `count`.
spec fn Host.are_best_for(
  self,
  request: Request,
  count: Int,
  placements: [Placement],
  is_cut_short: Bool,
) -> Bool {
  (every placement in placements { @satisfies(request, placement) })
    and is_in_rank_order(placements)
    and placements.size <= count
    and placements.is_empty() == not @can_place(request)
    and (is_cut_short or @leaves_nothing_out(request, count, placements))
    and match request.split {
      none => (every placement in placements { @is_best_on_its_nodes(request, placement) })
        and (is_cut_short or @starts_with_the_best(request, placements))
      some(split) => every placement in placements { placement.is_in_cells(split) }
    }
}

spec fn Host.can_place(self, request: Request) -> Bool {
  match request.split {
    none => @has_room_for(request)
    some(split) => @has_nodes_for(split, request.allowance)
  }
}

spec fn Host.has_room_for(self, request: Request) -> Bool {
  has_room(@nodes, request.guest, request.allowance)
}

// Each placement is ahead of all the later ones, and no two run their CPUs on the same nodes.
pub spec fn is_in_rank_order(placements: [Placement]) -> Bool {
  every at, later in placements {
    every earlier in 0..at {
      placements[earlier].is_ahead_of(later.score.total.units, later.cpu_nodes)
        and placements[earlier].cpu_nodes != later.cpu_nodes
    }
  }
}

// It scores less than this many millionths, or the same on lower nodes.
pub spec fn Placement.is_ahead_of(self, total: Int, cpu_nodes: [Size]) -> Bool {
  @score.total.units < total or (@score.total.units == total and @cpu_nodes < cpu_nodes)
}

pub spec fn are_ahead_of(placements: [Placement], total: Int, cpu_nodes: [Size]) -> Bool {
  every placement in placements { placement.is_ahead_of(total, cpu_nodes) }
}

// The ranking has a placement that's as good on these same nodes, or it's full of better ones.
pub spec fn accounts_for(
  placements: [Placement],
  count: Int,
  total: Int,
  cpu_nodes: [Size],
) -> Bool {
  (any placement in placements {
    placement.cpu_nodes == cpu_nodes and placement.score.total.units <= total
  }) or (placements.size == count and are_ahead_of(placements, total, cpu_nodes))
}

// No candidate that belongs among the best `count` is missing.
spec fn Host.leaves_nothing_out(
  self,
  request: Request,
  count: Int,
  placements: [Placement],
) -> Bool {
  opaque

  every layout: Layout {
    if @is_candidate(request, layout) {
      accounts_for(placements, count, @total_of(request.guest, layout), layout.cpu_nodes())
    }
  }
}

// No layout that fits, whether or not it's a candidate, scores less than the first placement.
spec fn Host.starts_with_the_best(self, request: Request, placements: [Placement]) -> Bool {
  every layout: Layout {
    if @fits(request, layout) {
      placements.size > 0 and placements[0].score.total.units <= @total_of(request.guest, layout)
    }
  }
}

// A step is a call of `place_on`, which tries one set of nodes.
spec fn has_used_its_steps(options: Options) -> Bool {
  options.max_steps is some(limit) and Host.place_on.calls.size >= limit
}

spec fn may_take_a_step(options: Options) -> Bool {
  not has_used_its_steps(options) or Host.place_on never returned some(_)
}

// The first placement may need a step for the empty set and one for each node, but no more.
spec fn Host.keeps_to_its_steps(self, options: Options) -> Bool {
  if options.max_steps is some(limit) { Host.place_on.calls.size <= max(limit, @nodes.size + 1) }
}
