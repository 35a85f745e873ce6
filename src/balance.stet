// The tests that a solution has to pass before anything is reported from it. They use no stiffness,
// so a mistake in the matrix or its factoring can't hide from them.
import ./beam { Forces }
import ./frame { Frame }
import ./loading { PointLoad }
import ./mechanics { Vec, Wrench }

// This is a fraction of the loads' sizes added together. For a moment, it's times the frame's size.
const tolerance = 1e-6

spec fn heft(loads: [PointLoad]) -> F64 {
  last = loads.last() else return 0.0
  heft(loads[..loads.size - 1]) + last.force.length()
}

// Adds the forces to `start`, with their moments about a point.
spec fn total(start: Wrench, loads: [PointLoad], about: Vec) -> Wrench {
  last = loads.last() else return start
  earlier = total(start, loads[..loads.size - 1], about)
  Wrench {
    force: earlier.force + last.force,
    moment: earlier.moment + (last.at - about).cross(last.force),
  }
}

// The forces and their moments cancel to a millionth of the loads, and no support pulls by more.
pub spec fn is_balanced(loads: [PointLoad], supports: [PointLoad], size: F64) -> Bool {
  first = supports.first() else return false
  left_over = total(total(Wrench {}, loads, first.at), supports, first.at)
  allowed = 1e-6 * heft(loads)
  allowed.is_finite()
    and left_over.force.length() <= allowed
    and left_over.moment.length() / size <= allowed
    and every support in supports { support.force.z >= -allowed }
}

fn allowance(loads: [PointLoad]) -> F64 {
  claim identical(result, 1e-6 * heft(loads))

  var sum = 0.0
  for load in loads { sum += load.force.length() }

  tolerance * sum
}

// A NaN or an infinity is never within the allowance.
fn is_within(left_over: Wrench, allowed: F64, size: F64) -> Bool {
  allowed.is_finite()
    and left_over.force.length() <= allowed
    and left_over.moment.length() / size <= allowed
}

// Whether the supports cancel the loads' forces and moments, with none of them pulling.
pub fn holds_up(loads: [PointLoad], supports: [PointLoad], size: F64) -> Bool {
  claim result == is_balanced(loads, supports, size)

  pivot = supports.first() else return false
  var left_over = Wrench {}
  for done, load in loads {
    invariant identical(left_over, total(Wrench {}, loads[..done], pivot.at))

    left_over += Wrench.of_force(load.force, load.at - pivot.at)
  }

  for done, support in supports {
    invariant identical(
      left_over,
      total(total(Wrench {}, loads, pivot.at), supports[..done], pivot.at),
    )

    left_over += Wrench.of_force(support.force, support.at - pivot.at)
  }

  allowed = allowance(loads)
  is_within(left_over, allowed, size) and supports.all(support => support.force.z >= -allowed)
}

// Whether the spans' ends take up exactly the force that's applied to each node, which includes the
// floor's. `loads` only sets the allowance.
pub fn nodes_rest(frame: Frame, applied: [Vec], forces: [Forces], loads: [PointLoad]) -> Bool {
  var left_over = applied.map(force => Wrench { force })
  for i, span in frame.spans {
    (at_start, at_end) = span.beam.end_wrenches(forces[i])
    left_over[span.start] -= at_start
    left_over[span.end] -= at_end
  }

  allowed = allowance(loads)
  left_over.all(wrench => is_within(wrench, allowed, frame.size))
}

test "supports that are too weak, misplaced, pulling or not numbers don't hold a load up" {
  at = mechanics.vec(100.0, 0.0, 0.0)
  lift = mechanics.up * 500.0
  loads = [PointLoad { at, force: lift * -2.0 }]
  near = PointLoad { at: at * 0.0, force: lift }
  expect holds_up(loads, [near, PointLoad { at: at * 2.0, force: lift }], 200.0)

  wrong = each(
    PointLoad { at: at * 2.0, force: lift * 0.99999 },
    PointLoad { at: at * 2.0001, force: lift },
    PointLoad { at: at * 2.0, force: lift * F64.nan() },
  )

  expect not holds_up(loads, [near, wrong], 200.0) and not holds_up(loads, [], 200.0)

  lever = [
    PointLoad { at: at * 2.0, force: lift * 4.0 },
    PointLoad { at: at * 3.0, force: lift * -2.0 },
  ]
  expect not holds_up(loads, lever, 200.0)
}
