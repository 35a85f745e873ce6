import random
import ./design { Node }
import ./footprint { Footprint }
import ./mechanics { vec }

fn springs(count: Size) -> Energy {
  quadratic = List.filled_by(count, i => List.filled_by(count, j => if i == j { 1.0 } else { 0.0 }))
  Energy { quadratic, linear: List.filled(count, 0.0) }
}

fn shares_at(energy: Energy, places: [(F64, F64)], center: Point) -> List<F64> {
  footprint = Footprint.of(places.map(((x, y)) => Node { name: "foot", at: vec(x, y, 0.0) }))
    else panic("the feet aren't in line")
  offsets = footprint.feet.map(foot => foot.at - center)
  least_energy_shares(energy, offsets, footprint.some_shares(center))
}

fn energy_at(energy: Energy, shares: [F64]) -> F64 {
  var total = 0.0
  for i, share in shares {
    total += share * (math.dot(energy.quadratic[i], shares) / 2.0 + energy.linear[i])
  }

  total
}

const square = [(-1.0, -1.0), (1.0, -1.0), (1.0, 1.0), (-1.0, 1.0)]

test "a rigid table on four equal springs lifts a foot once the load nears the far corner" {
  (along, expected) = each(
    (0.0, [0.25, 0.25, 0.25, 0.25]),
    (0.2, [0.15, 0.25, 0.35, 0.25]),
    (0.5, [0.0, 0.25, 0.5, 0.25]),
    (0.8, [0.0, 0.1, 0.8, 0.1]),
  )

  for i, share in shares_at(springs(4), square, Point { x: along, y: along }) {
    expect share.is_near(expected[i], 1e-12)
  }
}

test "a table with one short leg rocks on a diagonal" {
  warped = Energy { ..springs(4), linear: [9.0, 0.0, 0.0, 0.0] }
  for i, share in shares_at(warped, square, Point { x: 0.0, y: 0.0 }) {
    expect share.is_near([0.0, 0.5, 0.0, 0.5][i], 1e-12)
  }
}

test "the shares balance, and no other choice of feet stores less energy" (seed: u32) {
  var rng = random.new(seed)
  places = square.list() + [(0.0, -1.0), (rng.normal(), rng.normal())]
  factors = places.map(_ => places.map(_ => rng.normal()))
  energy = Energy {
    quadratic: factors.map(a => factors.map(b => math.dot(a, b))),
    linear: places.map(_ => 2.0 * rng.normal()),
  }

  center = Point { x: 1.9 * rng.float() - 0.95, y: 1.9 * rng.float() - 0.95 }
  offsets = places.map(((x, y)) => Point { x, y } - center)
  shares = shares_at(energy, places, center)
  expect shares.all(share => share >= 0.0) and shares.sum().is_near(1.0, 1e-9)
  expect math.dot(shares, offsets.map(offset => offset.x)).abs() < 1e-9
  expect math.dot(shares, offsets.map(offset => offset.y)).abs() < 1e-9

  for choice in 0..64 {
    is_down = List.filled_by(6, foot => (choice >> foot) & 1 == 1)
    if choice.count_ones() < 3 or choice == 0b010011 { continue }  // Those feet are in line.
    other = rest_on(energy, offsets, is_down).shares
    if other.all(share => share >= 0.0) {
      expect energy_at(energy, shares) <= energy_at(energy, other) + 1e-9
    }
  }
}
