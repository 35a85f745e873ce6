import math
import random
import ../design { Design }
import ../frame { Frame }
import ../loading { Loading }
import ../mechanics { vec }
import ../samples
import ../stance as one_case
import ./cases { Cases, Totals }

// Any positive definite matrix is the compliance of some frame.
fn any_compliance(edit rng: random.Rng, feet: Size) -> Compliance {
  rows = List.filled_by(3 * feet, _ => List.filled_by(3 * feet, _ => 0.01 * rng.normal()))
  Compliance {
    by_axis: rows.map(row => rows.chunks(3).map(foot => {
      vec(math.dot(row, foot[0]), math.dot(row, foot[1]), math.dot(row, foot[2]))
    })),
  }
}

test "the feet get the forces that the report gives them" (seed: u32) {
  var rng = random.new(seed)
  design = samples.any_chair(edit rng, 1)
  expect compare_with_report(edit rng, design) != :different
}

test "an ordinary chair's shares do settle" {
  var rng = random.new(each(0..200))
  design = samples.any_chair(edit rng, 1)
  expect compare_with_report(edit rng, design) == :same
}

test "feet that are far from a circle, and resist a twist, get the report's forces" (seed: u32) {
  var rng = random.new(seed)
  design = samples.awkward_chair(edit rng, 1)
  expect compare_with_report(edit rng, design) != :different
}

test "shares that haven't settled after the full rounds give no forces at all" {
  var rng = random.new(1999)
  twisted = samples.awkward_chair(edit rng, 1)
  expect compare_with_report(edit rng, twisted) == :unsettled

  rng = random.new(2_326_789_628)
  pushed = samples.any_chair(edit rng, 1)
  expect compare_with_report(edit rng, pushed) == :unsettled
}

type Comparison = same | unsettled | different

fn compare_with_report(edit rng: random.Rng, drawn: Design) -> Comparison {
  var design = copy drawn
  for edit member in design.members { member.wood.density = 0.0 }
  frame = Frame.new(design)
  feet = frame.footprint.feet
  loads = Loading.of(design, design.drawn_sections(), design.cases[0]).as_points(frame)
  :stands(plain) = one_case.of_case(design, frame, design.cases[0], loads) else return :same
  compliance = any_compliance(edit rng, feet.size)
  shifts = feet.map(_ => vec(rng.normal(), rng.normal(), rng.normal()) * 0.2)

  loading = Cases.of(design, frame, [0; 8])
  stance = loading.stance(frame, Totals {})
  var floor = Floor.new(frame.footprint), is_settled = floor.start(loading.lean, stance)
  while not is_settled {
    floor.find_energy(compliance, shifts.map(shift => Vecs.of(shift, splat(1.0))))
    is_settled = floor.settle(stance)
  }

  var expected = List.filled(design.nodes.size, mechanics.zero)
  for i, force in supports.floor_forces(plain, compliance, shifts) {
    expected[plain.feet[i].node] = plain.tilt.force_on_chair(force)
  }

  misses =
    List.filled_by(feet.size, i => (floor.force(i).lane(6) - expected[feet[i].node]).length())
  if floor.rounds == full_rounds and misses.all(miss => miss.is_nan()) { return :unsettled }
  if misses.all(miss => miss < 1e-5) { :same } else { :different }
}
