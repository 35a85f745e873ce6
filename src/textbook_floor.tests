// A plain answer for any case, from the rules in NOTES.md and the textbook's solver. It calls none
// of the program's mechanics. A lean turns the chair itself, by an angle that's found by halving,
// and the load is moved among the feet until no move would leave less energy in the frame.
import math
import ./design { Case, Design }
import ./mechanics { Vec, vec }
import ./textbook { Rows, Solved }

// `floor` has the floor's force on each node.
pub data Answer { degrees: F64, floor: List<Vec>, end_forces: Rows }

// Returns none if the chair falls. `start` has shares for the search to begin from.
pub fn answer(drawn: Design, case: Case, start: List<F64>? = none) -> Answer? {
  var design = copy drawn, angle = 0.0
  var feet = List<Size>.filled_by(drawn.nodes.size, i => i).filter(i => drawn.nodes[i].at.z == 0.0)
  if case.lean is some((a, b)) {
    (design, angle) = try leaning(drawn, case, a, b, feet)
    feet = [a, b]
  }

  (force, moment) = total_load(design, case, vec(0.0, 0.0, 0.0))
  if force.z >= 0.0 { return none }
  center = vec(-moment.y / force.z, moment.x / force.z, 0.0)
  (_, twist) = total_load(design, case, center)

  // The floor's forces always balance the loads, so node 0 can be fixed and carry nothing.
  freedoms = feet.flat_map(foot => [6 * foot, 6 * foot + 1, 6 * foot + 2])
  solved = Solved.new(design, case, [0, 1, 2, 3, 4, 5], freedoms)
  arms = feet.map(foot => design.nodes[foot].at - center)
  footing = Footing { solved, freedoms, arms, force, twist: twist.z }
  pushes = footing.pushes(footing.least_energy(try (start else first_shares(arms))))

  var floor = List.filled(design.nodes.size, vec(0.0, 0.0, 0.0))
  for i, foot in feet {
    floor[foot] = vec(pushes[3 * i], pushes[3 * i + 1], pushes[3 * i + 2])
  }

  Answer { degrees: angle.to_degrees(), floor, end_forces: footing.solved.end_forces(pushes) }
}

// Returns the sum of the loads, and of their moments about a point.
fn total_load(design: Design, case: Case, about: Vec) -> (Vec, Vec) {
  var loads = List<(Vec, Vec)>()
  for load in case.loads {
    if load.on is :node(node) { loads.push((design.nodes[node].at, load.force)) }
  }

  for index, member in design.members {
    spread = textbook.spread_load(design, case, index)
    for i in 1..member.nodes.size {
      (a, b) = (design.nodes[member.nodes[i - 1]].at, design.nodes[member.nodes[i]].at)
      loads.push(((a + b) * 0.5, spread * (b - a).length()))
    }
  }

  var force = vec(0.0, 0.0, 0.0), moment = vec(0.0, 0.0, 0.0)
  for (at, load) in loads {
    (force, moment) = (force + load, moment + (at - about).cross(load))
  }

  (force, moment)
}

// Rodrigues's formula.
fn turned(v: Vec, axis: Vec, angle: F64) -> Vec {
  v * angle.cos() + axis.cross(v) * angle.sin() + axis * (axis.dot(v) * (1.0 - angle.cos()))
}

fn turned_chair(design: Design, pivot: Vec, axis: Vec, angle: F64) -> Design {
  var chair = copy design
  for edit node in chair.nodes { node.at = pivot + turned(node.at - pivot, axis, angle) }
  for edit member in chair.members {
    member.depth_direction = turned(member.depth_direction, axis, angle)
  }

  chair
}

// Returns the chair as it balances on two feet, and its angle.
fn leaning(design: Design, case: Case, a: Size, b: Size, feet: [Size]) -> (Design, F64)? {
  pivot = design.nodes[a].at
  run = (design.nodes[b].at - pivot).normalize_or_zero()
  rise = feet.sum(foot => run.cross(design.nodes[foot].at - pivot).z)
  axis = if rise > 0.0 { run } else { -run }
  if total_load(design, case, pivot).1.dot(axis) > 0.0 { return none }

  var low = 0.0, high = math.pi
  for _ in 0..50 {
    middle = (low + high) / 2.0
    (_, moment) = total_load(turned_chair(design, pivot, axis, middle), case, pivot)
    if moment.dot(axis) < 0.0 { low = middle } else { high = middle }
  }

  chair = turned_chair(design, pivot, axis, low)
  if chair.nodes.any(node => node.at.z < -1e-6) { none } else { (chair, low) }
}

// Twice the area of a triangle on the floor, with a sign.
fn area(a: Vec, b: Vec, c: Vec) -> F64 { (b - a).cross(c - a).z }

// Returns shares that balance the load and don't pull, if there are any. An arm is the way from
// where the load lands to a foot.
fn first_shares(arms: [Vec]) -> List<F64>? {
  if arms is [a, b] {
    second = a.dot(a - b) / (a - b).length_squared()
    return if 0.0 < second < 1.0 { [1.0 - second, second] } else { none }
  }

  for k in 0..arms.size {
    for j in 0..k {
      for i in 0..j {
        whole = area(arms[i], arms[j], arms[k])
        var shares = List.filled(arms.size, 0.0)
        for (own, a, b) in [(i, j, k), (j, k, i), (k, i, j)] {
          shares[own] = arms[a].cross(arms[b]).z / whole
        }

        if shares.all(share => share >= 0.0) { return shares }
      }
    }
  }

  none
}

data Footing { solved: Solved, freedoms: List<Int>, arms: List<Vec>, force: Vec, twist: F64 }

// Each foot takes its share of the force, and resists the twist by its share times its arm.
fn Footing.pushes(self, shares: [F64]) -> List<F64> {
  var inertia = 0.0, pushes = List<F64>()
  for i, arm in @arms { inertia += shares[i] * arm.length_squared() }
  for i, arm in @arms {
    push = (@force + vec(0.0, 0.0, @twist / inertia).cross(arm)) * -shares[i]
    pushes.extend([push.x, push.y, push.z])
  }

  pushes
}

// The frame's strain energy, less a constant.
fn Footing.energy(self, shares: [F64]) -> F64 {
  pushes = @pushes(shares)
  var total = 0.0
  for i, freedom in @freedoms {
    total += pushes[i] * (@solved.movement(freedom, pushes) + @solved.movement(freedom, [])) / 2.0
  }

  total
}

// Returns each way for four feet to trade shares and keep the balance.
fn trades(arms: [Vec]) -> Rows {
  var all = Rows()
  for choice in 0..(1 << arms.size) {
    chosen = List.filled_by(arms.size, i => i).filter(i => (choice >> i) & 1 == 1)
    [a, b, c, d] = chosen else continue
    var trade = List.filled(arms.size, 0.0)
    for (own, i, j, k) in [(a, b, c, d), (b, a, d, c), (c, a, b, d), (d, a, c, b)] {
      trade[own] = area(arms[i], arms[j], arms[k])
    }

    size = math.dot(trade, trade).sqrt()
    all.push(trade.map(part => part / size))
  }

  all
}

fn after(shares: [F64], trade: [F64], amount: F64) -> List<F64> {
  List.filled_by(shares.size, i => shares[i] + amount * trade[i])
}

// Makes each trade in turn, as far as the lowest point of a parabola through three energies.
fn Footing.least_energy(self, start: [F64]) -> List<F64> {
  var shares = copy start
  all = trades(@arms)
  for _ in 0..5000 {
    var largest = 0.0
    for trade in all {
      var least = -0.05, most = 0.05
      for i, part in trade {
        if part > 0.0 { least = max(least, -shares[i] / part) }
        if part < 0.0 { most = min(most, -shares[i] / part) }
      }

      if most - least < 1e-12 { continue }
      step = 1e-5
      [below, here, above] = [-step, 0.0, step].map(by => @energy(after(shares, trade, by)))
        else panic("there are three")
      curve = max(above + below - 2.0 * here, 1e-300)
      amount = min(max(step * (below - above) / (2.0 * curve), least), most)
      (shares, largest) = (after(shares, trade, amount), max(largest, amount.abs()))
    }

    if largest < 1e-9 { return shares }
  }

  panic("the plain search for the floor's forces didn't settle")
}

// Whether a chair that stands buckles under this multiple of the case's loads.
pub fn sways(design: Design, case: Case, multiple: F64) -> Bool {
  Answer { floor, end_forces, .. } = answer(design, case) else panic("it stands")
  least = 1e-6 * floor.sum(force => force.z)
  held = List.filled_by(floor.size, node => node).filter(node => floor[node].z > least)

  // A lean can topple under any load at all, which doesn't count.
  textbook.buckles(design, end_forces, held, multiple, excused: Int(case.lean is not none))
}

// Returns the end forces in a chair that stands, once the feet that carry weight are nailed to the
// floor. They can still rise or sink, so each keeps its upward force.
pub fn held_end_forces(drawn: Design, case: Case, floor: [Vec]) -> Rows {
  feet = List<Size>.filled_by(floor.size, i => i).filter(i => drawn.nodes[i].at.z == 0.0)
  var design = copy drawn
  if case.lean is some((a, b)) {
    design = (leaning(drawn, case, a, b, feet) else panic("it stands")).0
  }

  least = 1e-6 * floor.sum(force => force.z)
  nailed = feet.filter(foot => floor[foot].z > least)

  // What's fixed against sinking, rocking and spinning on a lone foot carries nothing.
  var fixed = nailed.flat_map(foot => [6 * foot, 6 * foot + 1]) + [2, 3, 4]
  if nailed.size == 1 { fixed.push(5) }
  freedoms = feet.flat_map(foot => [6 * foot, 6 * foot + 1, 6 * foot + 2])
  pushes = feet.flat_map(foot => [floor[foot].x, floor[foot].y, floor[foot].z])
  Solved.new(design, case, fixed, freedoms).end_forces(pushes)
}
