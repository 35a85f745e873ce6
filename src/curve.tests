import random
import ./lanes { by_lane, splat }
import ./mechanics { vec }

// Each term may be missing or far larger than the others, and the curve may be in one plane.
fn any_term(edit rng: random.Rng, sideways: F64) -> Vecs {
  size = if rng.chance(0.3) { 0.0 } else { (2.0 * rng.normal()).exp() }
  Vecs.of(vec(rng.normal(), sideways * rng.normal(), sideways * rng.normal()), splat(size))
}

test "the highest of a curve's peaks is the farthest of its points" (seed: u32) {
  var rng = random.new(seed)
  sideways = if rng.chance(0.5) { 0.0 } else { 1.0 }
  [start, end, even, odd, crown] =
    List.filled_by(5, _ => any_term(edit rng, sideways)) else panic("there are five")
  curve = Curve { start, end, even, odd, crown }
  var farthest = zeros
  for step in 0..=250 {
    t = by_lane(lane => (F64(lane) + F64(step) / 250.0) / 8.0)
    farthest = farthest.max(curve.at(t).length_squared())
  }

  sampled = farthest.of.max() else panic("there are eight lanes")
  found = curve.peak_squared(by_lane(lane => F64(lane))).of.max() else panic("there are eight")
  expect sampled * (1.0 - 1e-6) <= found <= sampled * (1.0 + 1e-4)
}
