// Eight numbers that are worked on together, one in each lane of a vector. All of these functions
// are inlined into the `simd` functions that call them.

pub const lane_count = 8

pub data Lanes { of: [F64; lane_count] }

pub Lanes is vector

pub const zeros = Lanes { of: [0.0; lane_count] }

pub inline fn splat(value: F64) -> Lanes { Lanes { of: [value; lane_count] } }

pub inline fn by_lane(value_in: fn(Size) -> F64) -> Lanes {
  var of = [0.0; lane_count]
  for lane in 0..lane_count { of[lane] = value_in(lane) }
  Lanes { of }
}

// Returns `self + a × factor`, rounded once.
pub inline fn Lanes.plus_scaled(self, a: Lanes, factor: F64) -> Lanes {
  by_lane(lane => a.of[lane].mul_add(factor, @of[lane]))
}
