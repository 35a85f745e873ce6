import random
import ./mechanics { vec }

fn on_floor(places: [(F64, F64)]) -> Footprint? {
  Footprint.of(places.map(((x, y)) => Node { name: "foot", at: vec(x, y, 0.0) }))
}

test "feet in a line have no outline" {
  expect on_floor([]) is none and on_floor([(0.0, 0.0), (400.0, 0.0)]) is none
  expect on_floor([(0.0, 0.0), (0.0, 400.0), (0.0, 200.0)]) is none
  expect on_floor([(0.1, 0.3), (0.2, 0.6), (0.7, 2.1)]) is none
}

test "a foot inside the outline makes no edge" {
  square = on_floor([(0.0, 0.0), (4.0, 4.0), (2.0, 1.0), (4.0, 0.0), (0.0, 4.0)])
    else panic("a square has an outline")
  expect square.weakest_edge(Vec2 { x: 2.0, y: 0.5 }) == Edge { from: 0, to: 3, inside: 0.5 }
  expect square.weakest_edge(Vec2 { x: 7.0, y: 2.0 }) == Edge { from: 3, to: 1, inside: -3.0 }
}

test "any average of the feet is inside, and can be shared among them" (seed: u32) {
  // A small grid puts many feet in line with each other.
  var rng = random.new(seed), grid = List.filled_by(25, i => (F64(i % 5), F64(i / 5)))
  rng.shuffle(edit grid)
  footprint = on_floor(grid[..rng.between(3, 9)]) else return
  weights = footprint.feet.map(_ => 0.01 + rng.float().powi(4))
  var point = Vec2 { x: 0.0, y: 0.0 }
  for i, foot in footprint.feet { point += foot.at * (weights[i] / weights.sum()) }
  expect footprint.weakest_edge(point).inside > 0.0

  shares = footprint.some_shares(point)
  var rest = point
  for i, foot in footprint.feet { rest -= foot.at * shares[i] }
  expect shares.all(share => share > -1e-12) and shares.sum().is_near(1.0, 1e-12)
  expect rest.length() < 1e-12
}
