import random
import ../beam { Stiffness }
import ../mechanics { Movement, Vec, up, vec, zero }
import ../samples

fn any_vec(edit rng: random.Rng) -> Vec { vec(rng.normal(), rng.normal(), rng.normal()) }

test "six springs put a beam's forces on its nodes" (seed: u32, pins: (Bool, Bool)) {
  var rng = random.new(seed)
  plain = Beam.between(zero, any_vec(edit rng) * 300.0, up) else panic("it isn't upright")
  bar = Beam { ..plain, start_pinned: pins.0, end_pinned: pins.1 }
  span = Span { member: 0, start: 0, end: 1, beam: bar }
  wood = samples.stool_with("").members[0].wood
  section = Section { width: rng.between(1, 90), depth: rng.between(1, 90) }
  load = any_vec(edit rng)
  var parts = [[0.0; 6]; 2], moved = [sparse.zero_block; 2], nodes = [sparse.zero_block; 2]
  for i in 0..12 {
    parts[i / 6][i % 6] = 0.001 * rng.normal()
    moved[i / 6][i % 6] = splat(parts[i / 6][i % 6])
  }

  loads = Vecs.of(load, splat(1.0))
  forces = Forces.of(span, Springs.of(bar, wood, Shape.of(section)), loads, moved)
  bear_on_nodes(span, forces.in_modes, loads, edit nodes)

  expected =
    bar.forces(Stiffness.of(wood, section), Movement.of(parts[0]), Movement.of(parts[1]), load)
  (at_start, at_end) = bar.end_wrenches(expected)
  for node, wrench in [at_start, at_end] {
    for i, part in wrench.parts() { expect nodes[node][i].of[5].is_near(-part, 1e-6) }
  }

  for (found, wanted) in [
    (forces.tension, expected.tension),
    (forces.wide, expected.wide),
    (forces.deep, expected.deep),
  ] {
    expect (found.mean + found.half_drop).of[2].is_near(wanted.start, 1e-6)
    expect (found.mean - found.half_drop).of[2].is_near(wanted.end, 1e-6)
    expect found.bulge.of[2].is_near(wanted.bulge, 1e-6)
  }
}
