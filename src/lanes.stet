// Eight numbers that are worked on together, one in each lane of a vector. All of these functions
// are inlined into the `simd` functions that call them.
import ./mechanics { Vec, vec }

pub const lane_count = 8

pub data Lanes { of: [F64; lane_count] }

pub Lanes is vector

pub const zeros = Lanes { of: [0.0; lane_count] }

pub inline fn splat(value: F64) -> Lanes { Lanes { of: [value; lane_count] } }

pub inline fn by_lane(value_in: fn(Size) -> F64) -> Lanes {
  var of = [0.0; lane_count]
  for lane in 0..lane_count { of[lane] = value_in(lane) }
  Lanes { of }
}

// Returns `self + a × factor`, rounded once.
pub inline fn Lanes.plus_scaled(self, a: Lanes, factor: F64) -> Lanes {
  by_lane(lane => a.of[lane].mul_add(factor, @of[lane]))
}

// Returns `self + a × b`, rounded once.
pub inline fn Lanes.plus_product(self, a: Lanes, b: Lanes) -> Lanes {
  by_lane(lane => a.of[lane].mul_add(b.of[lane], @of[lane]))
}

pub inline fn Lanes.times(self, b: Lanes) -> Lanes { by_lane(lane => @of[lane] * b.of[lane]) }
pub inline fn Lanes.over(self, b: Lanes) -> Lanes { by_lane(lane => @of[lane] / b.of[lane]) }
pub inline fn Lanes.inverse(self) -> Lanes { splat(1.0) / self }
pub inline fn Lanes.squared(self) -> Lanes { self * self }
pub inline fn Lanes.sqrt(self) -> Lanes { by_lane(lane => @of[lane].sqrt()) }
pub inline fn Lanes.abs(self) -> Lanes { by_lane(lane => @of[lane].abs()) }

// Takes `above` in the lanes that are above `limit`, and `otherwise` in the rest.
pub inline fn Lanes.if_above(self, limit: Lanes, above: Lanes, otherwise: Lanes) -> Lanes {
  by_lane(lane => if @of[lane] > limit.of[lane] { above.of[lane] } else { otherwise.of[lane] })
}

// These take one instruction each, since they only pass on a NaN that's in `self`.
pub inline fn Lanes.max(self, b: Lanes) -> Lanes { b.if_above(self, b, self) }
pub inline fn Lanes.min(self, b: Lanes) -> Lanes { @if_above(b, b, self) }

// A set of lanes, with a bit for each.
pub type Mask = u8

pub const every_lane: Mask = 0xff

pub inline fn Lanes.above(self, limit: Lanes) -> Mask {
  var mask: Mask = 0
  for lane in 0..lane_count {
    mask |= if @of[lane] > limit.of[lane] { u8(1) << lane } else { 0 }
  }

  mask
}

// A Vec in each lane.
pub data Vecs { x: Lanes = zeros, y: Lanes = zeros, z: Lanes = zeros }

pub Vecs is vector

pub inline fn Vecs.of(direction: Vec, amount: Lanes) -> Vecs {
  Vecs { x: amount * direction.x, y: amount * direction.y, z: amount * direction.z }
}

pub inline fn Vecs.all(v: Vec) -> Vecs { Vecs { x: splat(v.x), y: splat(v.y), z: splat(v.z) } }

pub inline fn Vecs.lane(self, lane: Size) -> Vec { vec(@x.of[lane], @y.of[lane], @z.of[lane]) }

pub inline fn Vecs.add_to_lane(edit self, lane: Size, v: Vec) {
  @x.of[lane] += v.x
  @y.of[lane] += v.y
  @z.of[lane] += v.z
}

pub inline fn Vecs.scaled(self, factor: Lanes) -> Vecs {
  Vecs { x: @x * factor, y: @y * factor, z: @z * factor }
}

pub inline fn Vecs.plus_along(self, direction: Vec, amount: Lanes) -> Vecs {
  Vecs {
    x: @x.plus_scaled(amount, direction.x),
    y: @y.plus_scaled(amount, direction.y),
    z: @z.plus_scaled(amount, direction.z),
  }
}

pub inline fn Vecs.along(self, direction: Vec) -> Lanes {
  (@x * direction.x).plus_scaled(@y, direction.y).plus_scaled(@z, direction.z)
}

pub inline fn Vecs.dot(self, b: Vecs) -> Lanes {
  (@x * b.x).plus_product(@y, b.y).plus_product(@z, b.z)
}

pub inline fn Vecs.length_squared(self) -> Lanes { @dot(self) }

pub inline fn Vecs.is_zero(self) -> Bool { @length_squared().above(zeros) == 0 }

pub inline fn Vecs.cross(self, b: Vec) -> Vecs {
  Vecs {
    x: (@y * b.z).plus_scaled(-@z, b.y),
    y: (@z * b.x).plus_scaled(-@x, b.z),
    z: (@x * b.y).plus_scaled(-@y, b.x),
  }
}
