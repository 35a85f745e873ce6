// Decides which feet are held, and works out the sideways forces that keep those from sliding, on a
// floor that grips without limit.
//
// Those forces are added to the ones of ./supports.stet, which balance the loads already. So they
// have to balance each other, and they can only undo the feet's movements relative to each other.
import ./footprint { Foot }
import ./mechanics { Unsolvable, Vec, up, zero }
import ./skyline
import ./supports { Compliance }

// A foot with less than this part of the weight has none, as far as the floor's forces can tell.
pub const no_weight = 1e-6

// Returns the nodes of the feet that are held, which are those that carry weight. `weights` has the
// floor's upward force on each foot.
pub fn held_feet(feet: [Foot], weights: [F64]) -> List<Size> {
  least = no_weight * weights.sum()
  var held = List<Size>()
  for i, foot in feet {
    if weights[i] > least { held.push(foot.node) }
  }

  held
}

// Level forces that balance each other. Each is on a foot, by its position in the footprint.
pub type Tie = [(Size, Vec); 3]

// Returns as few ties as can make up any level forces on the held feet that balance. Two feet have
// one, which is along the line between them. A lean doesn't turn that line, so it needs no tilting.
pub fn ties(feet: [Foot], held: [Size]) -> List<Tie> {
  first = held[0]
  offsets = feet.map(foot => Vec.of(foot.at - feet[first].at, 0.0))
  second = held.max_by(i => offsets[i].length()) else panic("some foot carries the weight")
  along = offsets[second].normalize() else return []
  across = up.cross(along)
  var all = List<Tie>()
  for foot in held[1..] {
    for force in [along, across].first_items(if foot == second { 1 } else { 2 }) {
      against_yaw = across * (force.cross(offsets[foot]).z / offsets[second].length())
      all.push([(foot, force), (second, against_yaw), (first, -force - against_yaw)])
    }
  }

  all
}

// Returns how far the feet give way to one tie, under a unit of another.
pub fn give(compliance: Compliance, tie: Tie, under: Tie) -> F64 {
  var work = 0.0
  for (foot, force) in tie {
    for (pushed, push) in under { work += force.dot(compliance.shift(foot, pushed, push)) }
  }

  work
}

// Returns the force to add on each of the footprint's feet. `shifts` are theirs while they can
// slide.
pub fn grips(feet: [Foot], held: [Size], compliance: Compliance, shifts: [Vec]) -> List<Vec> {
  all = ties(feet, held)
  var matrix = skyline.Matrix.new(List.filled(all.size, 0))
  var amounts = skyline.Vectors.new(all.size, 1)
  for row, tie in all {
    for (foot, force) in tie { amounts.at(0, row) -= force.dot(shifts[foot]) }
    for column in 0..=row { matrix.add(row, column, give(compliance, tie, all[column])) }
  }

  factored = matrix.factor(min_pivot: 0.0) catch _ { fail Unsolvable {} }
  factored.solve(edit amounts)
  var forces = List.filled(feet.size, zero)
  for row, tie in all {
    for (foot, force) in tie { forces[foot] += force * amounts.at(0, row) }
  }

  forces
}
