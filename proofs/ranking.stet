// Why what either search finds makes a whole ranking, with true rejections.

part of numa

proof fn nothing_fits_without_room(host: Host, request: Request, count: Positive) {
  require not host.has_room_for(request)
  claim host.are_best_for(request, count, [], false)

  cells_that_fit_have_room(host, request)
  prove every layout: Layout { not host.fits(request, layout) }
}

spec fn differ_only_in_overcommit(after: [Placement], before: [Placement]) -> Bool {
  after.size == before.size and every at, was in before {
    after[at].cpu_nodes == was.cpu_nodes
      and after[at].layout == was.layout
      and after[at].score == was.score
  }
}

proof fn overcommit_changes_no_rank(
  host: Host,
  request: Request,
  count: Int,
  before: [Placement],
  after: [Placement],
  is_cut_short: Bool,
) {
  require host.are_best_for(request, count, before, is_cut_short)
    and differ_only_in_overcommit(after, before)
  claim host.are_best_for(request, count, after, is_cut_short)
}

spec fn Host.outranks_the_unused(self, request: Request, placements: [Placement]) -> Bool {
  every node in 0..@nodes.size {
    is_used(node, placements) or @is_outranked(node, request, placements)
  }
}

// No placement is on the same nodes as a candidate that has a node which none of them uses.
proof fn unused_nodes_are_outranked(
  host: Host,
  request: Request,
  count: Int,
  placements: [Placement],
) {
  require every placement in placements { host.satisfies(request, placement) }
  claim if host.leaves_nothing_out(request, count, placements) {
    host.outranks_the_unused(request, placements)
  }
}

// A node that could hold the whole guest is a candidate by itself.
proof fn guest_alone_is_a_candidate(host: Host, request: Request, node: Size) {
  spec alone = host.alone_on(node, request.guest)

  require request.split is none and node < host.nodes.size
  require has_room([host.nodes[node]], request.guest, request.allowance)

  claim host.is_candidate(request, alone) and alone.cpu_nodes() == [node]

  prove alone.cpu_nodes().has(node) and every other in alone.cpu_nodes() { other == node }
}
