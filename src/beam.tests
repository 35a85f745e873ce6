// The expected values are the textbook's.
import random
import ./lanes { splat }
import ./mechanics { up, vec, zero }

const stiffness = Stiffness { stretch: 1.2e7, twist: 1e8, wide: 5e8, deep: 4e9, shear: 8e5 }
const still = Movement {}
const own_load = vec(0.0, 0.0, -2.0)

fn rail(start_pinned: Bool = false, end_pinned: Bool = false) -> Beam {
  beam = Beam.between(zero, vec(400.0, 0.0, 0.0), up) else panic("the rail is level")
  Beam { ..beam, start_pinned, end_pinned }
}

fn random_vec(edit rng: random.Rng) -> Vec { vec(rng.normal(), rng.normal(), rng.normal()) }

fn random_beam(edit rng: random.Rng) -> Beam {
  beam = Beam.between(zero, random_vec(edit rng) * 300.0, up) else panic("it isn't upright")
  Beam { ..beam, start_pinned: rng.chance(0.3), end_pinned: rng.chance(0.3) }
}

fn random_movement(edit rng: random.Rng) -> Movement {
  Movement { shift: random_vec(edit rng), turn: random_vec(edit rng) * 0.01 }
}

test "a beam between pins has wL²/8 in the middle, and sags by 5wL⁴/384EI + wL²/8GA" {
  beam = rail(true, true)
  forces = beam.forces(stiffness, still, still, own_load)
  expect forces.deep.peak().is_near(40_000.0, 1e-8)
  sag = 5.0 * 2.0 * 2.56e10 / (384.0 * 4e9) + 40_000.0 / 8e5
  expect beam.bow(stiffness, forces).at(splat(0.5)).lane(0).z.is_near(-sag, 1e-12)
}

test "a beam with fixed ends has wL²/12 at each, and sags by wL⁴/384EI + wL²/8GA" {
  forces = rail().forces(stiffness, still, still, own_load)
  expect forces.deep.start.is_near(320_000.0 / 12.0, 1e-8)
  expect forces.deep.end.is_near(320_000.0 / 12.0, 1e-8)
  sag = 2.0 * 2.56e10 / (384.0 * 4e9) + 40_000.0 / 8e5
  expect rail().bow(stiffness, forces).at(splat(0.5)).lane(0).z.is_near(-sag, 1e-12)
}

test "a propped cantilever puts 3/8 of its load on the prop" {
  slender = Stiffness { ..stiffness, shear: 1e20 }
  (left, _) =
    rail(true, false).end_wrenches(rail(true, false).forces(slender, still, still, own_load))
  (_, right) =
    rail(false, true).end_wrenches(rail(false, true).forces(slender, still, still, own_load))
  expect left.force.z.is_near(300.0, 1e-8) and right.force.z.is_near(300.0, 1e-8)
}

test "a cantilever's tip moves by PL³/3EI + PL/GA, PL/EA and TL/GJ" {
  sideways = 50.0 * (6.4e7 / (3.0 * 5e8) + 400.0 / 8e5)
  upward = 100.0 * (6.4e7 / (3.0 * 4e9) + 400.0 / 8e5)
  tip = Movement {
    shift: vec(30.0 * 400.0 / 1.2e7, sideways, upward),
    turn: vec(7.0 * 400.0 / 1e8, -100.0 * 1.6e5 / (2.0 * 4e9), 50.0 * 1.6e5 / (2.0 * 5e8)),
  }

  (_, at_end) = rail().end_wrenches(rail().forces(stiffness, still, tip, zero))
  expect (at_end.force - vec(30.0, 50.0, 100.0)).length() < 1e-9
  expect (at_end.moment - vec(7.0, 0.0, 0.0)).length() < 1e-7
}

test "the end forces balance the load, however the ends move" (seed: u32) {
  var rng = random.new(seed)
  beam = random_beam(edit rng)
  load = random_vec(edit rng)
  forces = beam.forces(stiffness, random_movement(edit rng), random_movement(edit rng), load)
  (start, end) = beam.end_wrenches(forces)
  tip = beam.along * beam.length
  total = start + Wrench.of_force(end.force, tip) + Wrench.of_force(load * beam.length, tip / 2.0)
  expect total.force.length() < 1e-6 and (total.moment + end.moment).length() < 1e-4
}

test "moving a whole beam strains nothing" (seed: u32) {
  var rng = random.new(seed)
  beam = random_beam(edit rng)
  start = random_movement(edit rng)
  end = Movement { ..start, shift: start.shift + start.turn.cross(beam.along * beam.length) }
  (at_start, _) = beam.end_wrenches(beam.forces(stiffness, start, end, zero))
  expect at_start.force.length() < 1e-6 and at_start.moment.length() < 1e-4
}

test "a diagram's peak is the largest of its values" (start: i8, end: i8, bulge: i8) {
  diagram = Diagram { start: F64(start), end: F64(end), bulge: 8.0 * F64(bulge) }
  var largest = 0.0
  for step in 0..=200 { largest = max(largest, diagram.at(F64(step) / 200.0).abs()) }
  expect diagram.peak().is_near(largest, 0.01)
}

test "a beam needs a length, and a depth that's across it" {
  expect Beam.between(up, up, up) is none and Beam.between(zero, up, up) is none
}
