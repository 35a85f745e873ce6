import random
import ./mechanics { up, vec, zero }

const rod = Beam { length: 1000.0, along: up, wide: vec(1.0, 0.0, 0.0), deep: vec(0.0, 1.0, 0.0) }

// EI / length² is 1 N, and it hardly gives in shear.
const slender = Stiffness { stretch: 1e9, twist: 1e6, wide: 1e6, deep: 1e6, shear: 1e15 }

fn pushed(force: F64) -> Diagram { Diagram { start: -force, end: -force } }

fn any_movement(edit rng: random.Rng) -> Movement {
  Movement {
    shift: vec(rng.normal(), rng.normal(), rng.normal()),
    turn: vec(rng.normal(), rng.normal(), rng.normal()) / 1000.0,
  }
}

test "a column with no push or pull is the plain beam" (
  seed: u32,
  start_pinned: Bool,
  end_pinned: Bool,
) {
  var rng = random.new(seed)
  (start, end) = (any_movement(edit rng), any_movement(edit rng))
  beam = Beam { ..rod, start_pinned, end_pinned }
  stiffness = Stiffness { stretch: 1e4, twist: 2e5, wide: 1e6, deep: 3e6, shear: 50.0 }
  column = Column.of(beam, stiffness, pushed(0.0)) else panic("nothing pushes it")
  (found, expected) =
    (column.end_wrenches(start, end), beam.end_wrenches(beam.forces(stiffness, start, end, zero)))
  for error in [found.0 - expected.0, found.1 - expected.1] {
    expect error.force.length() < 1e-12 and error.moment.length() < 1e-12
  }
}

test "between fixed nodes, a column buckles at Euler's load, lessened by shear" {
  (start_pinned, end_pinned, euler) = each(
    (true, true, pi * pi),
    (true, false, 20.190729),
    (false, true, 20.190729),
    (false, false, 4.0 * pi * pi),
  )

  // Shear has no such simple effect on a beam with one pin.
  shear = if start_pinned == end_pinned { each(1e15, 30.0) } else { 1e15 }
  (beam, load) = (Beam { ..rod, start_pinned, end_pinned }, euler / (1.0 + euler / shear))
  expect Column.of(beam, Stiffness { ..slender, shear }, pushed(load * 0.999999)) is not none
  expect Column.of(beam, Stiffness { ..slender, shear }, pushed(load * each(1.000001, 3.0, 99.0)))
    is none
}

// Returns the force that moves the top of a mast by 1 mm.
fn at_top(tension: Diagram) -> F64 {
  column =
    Column.of(Beam { ..rod, end_pinned: true }, slender, tension) else panic("it's too short")
  column.end_wrenches(Movement {}, Movement { shift: rod.wide }).1.force.x
}

test "a mast that's pulled is as stiff as the handbook says" {
  k = each(0.1, 0.21, 2.0, 300.0)
  expect (at_top(pushed(-k * k)) * (k - k.tanh()) * 1000.0 / k.powi(3)).is_near(1.0, 1e-8)
}

test "a mast buckles under a load at its top, or under Greenhill's load along it" {
  limit = each(pushed(pi * pi / 4.0), Diagram { start: -7.837347, end: 0.0 })
  expect at_top(limit * 0.9999) > 0.0 and at_top(limit * 1.0001) < 0.0
}

test "tilting a column as a whole is like any other movement" (
  start_pinned: Bool,
  end_pinned: Bool,
) {
  beam = Beam { ..rod, start_pinned, end_pinned }
  column = Column.of(beam, slender, Diagram { start: -6.0, end: 1.0 }) else panic("it holds")
  turn = vec(0.6, 0.0, 0.8)
  moved = column.end_wrenches(Movement { turn }, Movement { shift: turn.cross(up) * 1000.0, turn })
  for error in [moved.0 - column.tilted(turn).0, moved.1 - column.tilted(turn).1] {
    expect error.force.length() < 1e-9 and error.moment.length() < 1e-9
  }
}
