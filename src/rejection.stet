// Why a ranking doesn't use a node.

part of numa

pub data Rejection { node: Size, reason: Reason }

pub type Reason =
  // All of the nodes together can't hold the guest.
  | host_too_small(Shortfall)
  // The node has neither a core nor any memory to give.
  | full
  // The node can't hold the guest alone, and no placement that shares it out ranked high enough.
  | too_small(Shortfall)
  // The node could hold the whole guest, at this score, but other placements ranked higher.
  | outranked(Score)
  // The node could hold the whole guest, but `max_steps` stopped the search before it was tried.
  | not_tried
  // The node can't hold one cell. This and the reasons below are only given for a guest in cells.
  | too_small_for_cell(Shortfall)
  // The node could hold a cell, but this many more nodes would have to as well.
  | too_few_nodes(Positive)
  // The node could hold a cell, but every set of nodes that has it ranks behind all the placements.
  | cell_outranked
  // The node could hold a cell, but `max_steps` stopped the search, so it may not be outranked.
  | cell_not_tried

// How much more the guest, or one cell, needs. At least one of the two is above 0. `memory` is the
// least that must be freed to make room, so it includes any overcommit that's in the way.
pub data Shortfall { cores: Cores, memory: MemoryToFree }

// This can be above the limit on memory, since a node may be as far below zero as a guest is large.
pub type MemoryToFree = Int where 0 <= it <= 2 * max_memory

Reason is Shown {
  fn text(self) -> Text {
    match self {
      :host_too_small(lacking) => "the whole host is short of {lacking}"
      :full => "it has no cores or memory to give"
      :too_small(lacking) => "it's short of {lacking} to hold the guest alone"
      :outranked(score) => "it would score {score.total}, and other placements rank higher"
      :not_tried => "the search stopped before trying it"
      :too_small_for_cell(lacking) => "it's short of {lacking} to hold a cell"
      :too_few_nodes(missing) =>
        "it could hold a cell, but {missing.with_noun("more node is", "more nodes are")} needed"
      :cell_outranked => "it could hold a cell, but other placements rank higher"
      :cell_not_tried => "it could hold a cell, but the search stopped first"
    }
  }
}

Shortfall is Shown {
  fn text(self) -> Text {
    var parts = List<Text>()
    if @cores > 0 { parts.push(@cores.with_noun("core", "cores")) }
    if @memory > 0 { parts.push("{@memory.with_noun("unit", "units")} of memory") }
    parts.join(" and ")
  }
}

// Returns none if these nodes together have room for what's needed, which is a guest or a cell.
fn shortfall(nodes: [Node], need: Guest, allowance: Memory) -> Shortfall? {
  proved require nodes.size > 0
  claim (result is none) == has_room(nodes, need, allowance)
  claim if result is some(lacking) { is_shortfall(nodes, need, allowance, lacking) }

  var cores: Cores = need.cpus, memory: Memory = need.memory
  for at, node in nodes {
    invariant cores == max(need.cpus - nodes[..at].sum(it => it.free_cores), 0)
    invariant memory == max(need.memory - nodes[..at].sum(it => room_of(it, allowance)), 0)

    cores -= min(cores, node.free_cores)
    memory -= min(memory, node.room(allowance))
  }

  if memory == 0 {
    return if cores == 0 { none } else { Shortfall { cores, memory: 0 } }
  }

  // What's freed on a node makes no room until that node is back within the allowance, so it's
  // best to free it all on the one that has the most free.
  roomiest = nodes.max_by(node => node.free_memory) else panic("there's a node")
  beyond_allowance = max(-roomiest.free_memory - allowance, 0)
  proof roomiest_node_takes_least(nodes, need, allowance, memory, roomiest.free_memory)
  Shortfall { cores, memory: memory + beyond_allowance }
}

// The answer for a guest that all of the nodes together can't hold.
fn Host.reject_whole_host(self, lacking: Shortfall) -> Ranking {
  reason = Reason.host_too_small(lacking)
  rejections = List.filled_by(@nodes.size, node => Rejection { node, reason })
  Ranking { placements: [], rejections, is_cut_short: false }
}

fn Host.rejections(
  self,
  request: Request,
  placements: [Placement],
  is_cut_short: Bool,
) -> List<Rejection> {
  proved require @has_room_for(request)
    and every placement in placements { @is_shaped_for(placement.layout) }
  proved require is_cut_short or @outranks_the_unused(request, placements)
  claim @explains(request, placements, result) and (is_cut_short or has_tried_all(result))

  missing = if request.split is some(split) { @missing_nodes(split, request.allowance) } else { 0 }
  var rejections = List<Rejection>()
  for number, node in @nodes {
    invariant every rejection in rejections { rejection.node < number }

    if placements.any(placement => placement.uses_node(number)) { continue }
    reason: Reason = if node.is_full(request.allowance) {
      :full
    } else if request.split is some(split) {
      node.reason_without_cell(split.cell, request.allowance, missing, is_cut_short)
    } else {
      @reason_without_guest(request, placements, number)
    }

    rejections.push(Rejection { node: number, reason })
  }

  rejections
}

// Why a node that isn't full doesn't get the whole of a guest that has no cells.
fn Host.reason_without_guest(
  self,
  request: Request,
  placements: [Placement],
  node: Size,
) -> Reason {
  proved require request.split is none and @has_room_for(request)
  proved require node < @nodes.size and not @nodes[node].is_full(request.allowance)
  claim @is_true_of(node, request, placements, result)
  claim if @is_outranked(node, request, placements) { result is not :not_tried }

  if shortfall([@nodes[node]], request.guest, request.allowance) is some(lacking) {
    return :too_small(lacking)
  }

  var alone = Layout { cpus: List.filled(@nodes.size, 0), memory: List.filled(@nodes.size, 0) }
  alone.cpus[node] = request.guest.cpus
  alone.memory[node] = request.guest.memory
  prove alone == @alone_on(node, request.guest)
  proof guest_alone_is_a_candidate(self, request, node)
  score = @score_for(request.guest, alone)
  is_outranked = placements.all(placement => placement.outranks(score.total, [node]))
  if is_outranked { :outranked(score) } else { :not_tried }
}

// Why a node that isn't full doesn't get a cell. `missing` is how many more nodes would have to be
// able to hold one.
fn Node.reason_without_cell(
  self,
  cell: Guest,
  allowance: Memory,
  missing: Size,
  is_cut_short: Bool,
) -> Reason {
  if shortfall([self], cell, allowance) is some(lacking) { return :too_small_for_cell(lacking) }
  if missing > 0 { return :too_few_nodes(missing) }
  if is_cut_short { :cell_not_tried } else { :cell_outranked }
}

fn Node.is_full(self, allowance: Memory) -> Bool { @free_cores == 0 and @room(allowance) == 0 }

fn Placement.uses_node(self, node: Size) -> Bool {
  proved require node < @layout.cpus.size and node < @layout.memory.size

  @layout.cpus[node] > 0 or @layout.memory[node] > 0
}
