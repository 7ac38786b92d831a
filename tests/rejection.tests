import numa { Guest, Options, Ranking, Reason, Shortfall }
import ./samples { node, row_of }

fn reasons(ranking: Ranking) -> List<Text> {
  ranking.rejections.map(rejection => "{rejection.node}: {rejection.reason}")
}

test "each unused node says why" {
  host = row_of([node(4, 8), node(0, -1), node(3, 8), node(4, 6), node(0, 7), node(4, 8)])
  expect reasons(host.place(Guest { cpus: 4, memory: 8 }, Options { count: 1 })) == [
    "1: it has no cores or memory to give",
    "2: it's short of 1 core to hold the guest alone",
    "3: it's short of 2 units of memory to hold the guest alone",
    "4: it's short of 4 cores and 1 unit of memory to hold the guest alone",
    "5: it would score 10.000000, and other placements rank higher",
  ]
}

test "a node that gives only memory or only cores isn't rejected" {
  expect row_of([node(4, 0), node(0, 8)]).place(Guest { cpus: 4, memory: 8 }).rejections.is_empty()
}

test "a host that's too small says what it lacks" {
  ranking = row_of([node(2, 5), node(1, -4)]).place(Guest { cpus: 4, memory: 8 })
  expect ranking.placements.is_empty() and ranking.rejections.size == 2
  expect ranking.rejections[1].reason == :host_too_small(Shortfall { cores: 1, memory: 3 })
  expect reasons(ranking)[0] == "0: the whole host is short of 1 core and 3 units of memory"
}

test "a node that wasn't tried says so" {
  expect "{Reason.not_tried}" == "the search stopped before trying it"
}
