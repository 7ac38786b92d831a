// How busy a node is, and what that costs a guest.

part of numa

// Costs are whole numbers of millionths of a unit of distance, so that they add up exactly.
const millionths = 1_000_000

// The limit on a load or a weight. With the limits in host.stet, it keeps a score from overflowing.
const max_load_part = 1_000
const max_load_cost = 3 * max_load_part * max_load_part * millionths

// How far below zero a part of a load may be, since adding and subtracting loads rounds them.
const max_rounding_error = 0.000_001

type LoadCost = Int where 0 <= it <= max_load_cost

// How much of a node's CPU time, memory and memory bandwidth is in use. 0 is idle, 1 is saturated
// and more is oversubscribed. Loads can be added and scaled, as in `past * 0.8 + latest * 0.2`.
pub data Load { cpu: F64 = 0.0, memory: F64 = 0.0, bandwidth: F64 = 0.0 }

pub Load is vector

// Multiplies each part by its match in the other load. `a * b` calls this.
pub fn Load.times(self, other: Load) -> Load {
  Load {
    cpu: @cpu * other.cpu,
    memory: @memory * other.memory,
    bandwidth: @bandwidth * other.bandwidth,
  }
}

// What each part costs when it's saturated, in units of distance. Firmware calls a node's own
// memory 10 away and a neighbor's about 20, so with these a half-busy node costs as much as a hop.
pub const default_weights: Load = Load { cpu: 10.0, memory: 4.0, bandwidth: 6.0 }

// Whether a node may have this load. Rounding may have left its parts just below zero.
fn Load.is_acceptable(self) -> Bool { @without_rounding_error().is_from_zero_to_max() }

// Puts zero in place of each part that's just below it. Any other stays, in range or not.
fn Load.without_rounding_error(self) -> Load {
  Load {
    cpu: zero_if_just_below(@cpu),
    memory: zero_if_just_below(@memory),
    bandwidth: zero_if_just_below(@bandwidth),
  }
}

fn zero_if_just_below(part: F64) -> F64 {
  if -max_rounding_error <= part < 0.0 { 0.0 } else { part }
}

// This is false if any part is NaN.
fn Load.is_from_zero_to_max(self) -> Bool {
  limit = F64(max_load_part)
  0.0 <= @cpu <= limit and 0.0 <= @memory <= limit and 0.0 <= @bandwidth <= limit
}

fn Load.cost(self, weights: Load) -> LoadCost {
  require @is_from_zero_to_max() and weights.is_from_zero_to_max()
  claim is_busyness_of(self, weights, result)

  weighted = self * weights
  cost = (weighted.cpu + weighted.memory + weighted.bandwidth) * F64(millionths)
  cost.round().to_int(0, max_load_cost) else panic("the load and the weights are in range")
}
