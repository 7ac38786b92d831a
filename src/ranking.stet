// Ranking a guest's placements, packed or in cells.

part of numa

fn Host.rank(self, request: Request, options: Options) -> Ranking {
  claim @is_ranking_for(request, options.count, result)

  if shortfall(@nodes, request.guest, request.allowance) is some(lacking) {
    proof nothing_fits_without_room(self, request, options.count)
    return @reject_whole_host(lacking)
  }

  var (placements, is_cut_short) = match request.split {
    none => @search_packed(request, options)
    some(split) => @search_in_cells(request, split, options)
  }

  spec found = placements
  @fill_in_overcommit(edit placements)
  proof overcommit_changes_no_rank(self, request, options.count, found, placements, is_cut_short)
  proof unused_nodes_are_outranked(self, request, options.count, placements)
  rejections = @rejections(request, placements, is_cut_short)
  Ranking { placements, rejections, is_cut_short }
}

// Without cells, the search runs on the host as it is.
fn Host.search_packed(self, request: Request, options: Options) -> (List<Placement>, Bool) {
  proved require request.split is none and @has_room_for(request)
  claim @are_best_for(request, options.count, result.0, result.1)

  (placements, is_cut_short) = @search(request, options)
  prove every layout: Layout {
    if not is_cut_short and @fits(request, layout) {
      placements[0].score.total.units <= @total_of(request.guest, layout)
    }
  } by {
    first_is_best(self, request, options.count, placements, layout)
  }

  (placements, is_cut_short)
}

// In cells, it runs on a host that's trimmed to a cell on each node. The allowance only decides
// which nodes can hold one, so the search goes without it.
fn Host.search_in_cells(
  self,
  request: Request,
  split: Split,
  options: Options,
) -> (List<Placement>, Bool) {
  proved require request.split == split
  claim @are_best_for(request, options.count, result.0, result.1)

  if @missing_nodes(split, request.allowance) > 0 { return ([], false) }

  trimmed = @trimmed_to(split.cell, request.allowance)
  proof trimming_keeps_room(self, trimmed, request)
  (placements, is_cut_short) = trimmed.search(request.without_allowance(), options)
  proof trimming_keeps_the_best(self, trimmed, request, options.count, placements, is_cut_short)
  (placements, is_cut_short)
}

// A trimmed host doesn't show what's really free, so neither search works this out for itself.
fn Host.fill_in_overcommit(self, edit placements: List<Placement>) {
  proved require every placement in placements { @is_shaped_for(placement.layout) }
  claim differ_only_in_overcommit(placements, old placements)
  claim every placement in placements { @tells_its_overcommit(placement) }

  for edit placement in placements {
    memory = placement.layout.memory
    placement.overcommit =
      List.filled_by(@nodes.size, node => max(memory[node] - @nodes[node].room(0), 0))
  }
}
