// Facts about sums that several of the proofs use.

part of numa

// To add up a list, it's enough to visit each item that isn't 0 once, in any order.
proof fn sum_by_visits<T: Exact>(values: [Int], visits: [T], index: fn(T) -> Int) {
  require visits.all_distinct(index) and every visit in visits { 0 <= index(visit) < values.size }
  require every at, value in values {
    value == 0 or any visit in visits { index(visit) == at }
  }

  claim visits.sum(visit => values.get(index(visit)) else 0) == values.sum()
  decreases visits.size

  if visits.last() is some(last) {
    earlier = visits[..visits.size - 1]
    rest = values.with_item_at(index(last), 0)
    sum_by_visits(rest, earlier, index)
  }
}

proof fn sum_below(values: [Int], limit: Int, end: Int) {
  require 0 <= limit and 0 <= end <= values.size
  claim range_list(0, end).sum(at => values[at] * if at < limit { 1 } else { 0 })
    == values[..min(limit, end)].sum()

  if end > 0 { sum_below(values, limit, end - 1) }
}

proof fn sums_differ_at_two(xs: [Int], ys: [Int], a: Int, b: Int) {
  require xs.size == ys.size and 0 <= a < xs.size and 0 <= b < xs.size and a != b
  require every at, x in xs { at == a or at == b or ys[at] == x }
  claim xs.sum() - xs[a] - xs[b] == ys.sum() - ys[a] - ys[b]
}
