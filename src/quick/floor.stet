// The floor's forces of ../supports.stet, in eight lanes.
//
// Three corners of the outline, the tripod, can balance any load if they may pull. Each spare foot
// can then take a share, which the tripod gives up so as to keep the balance. Those shares are the
// only unknowns, so a chair on four feet has one, and needs no search.
import ../contact { Energy }
import ../footprint { Footprint }
import ../lanes { Lanes, Mask, Vecs, lane_count, splat, zeros }
import ../supports { Compliance, full_rounds, settled }
import ./cases { Lean, Stance }

pub type Floor {
  footprint: Footprint,
  tripod: [Size; 3],
  pub readonly spares: List<Spare>,
  is_round: Bool,  // The feet are on a circle, so the swirl is the same however they share.
  swirl: Lanes = zeros,
  rounds: Int = 0,
  open: Lanes = zeros,  // 1 in the lanes whose shares may still change, and 0 in the rest.

  // These have an item for each foot. The forces are in the chair's axes.
  first_shares: List<Lanes>,  // The shares before any spare foot takes one.
  pub readonly shares: List<Lanes>,
  pushes: List<Vecs>,  // The force for a share of 1.
  twists: List<Vecs>,  // The part of the force that resists the yaw.
  shifts: List<Vecs>,

  // The forces for shares that are near the present ones: before any spare foot takes a share, and
  // what each foot gains when one does. That has a row for each spare foot.
  first_forces: List<Vecs>,
  gains: List<Vecs>,

  // The energy, as a contact.Energy has it, in terms of the spare feet's shares. Only the lower
  // triangle of `quadratic` is used.
  pub linear: List<Lanes>,
  pub quadratic: List<Lanes>,
}

// The spare foot and then the tripod, and what they gain when it takes a share of 1. The spread
// then grows by `widening`, which is zero for a foot that's on the tripod's circle.
pub data Spare { feet: [Size; 4], gains: [F64; 4], widening: F64 }

pub fn Floor.new(footprint: Footprint) -> Floor {
  tripod = wide_tripod(footprint)
  [a, b, c] = tripod
  var spares = List<Spare>(), is_round = true
  for index, foot in footprint.feet {
    if tripod.has(index) { continue }
    lost = tripod_shares(footprint, tripod, Vecs { x: splat(foot.at.x), y: splat(foot.at.y) })
    gains = [1.0, -lost[0].of[0], -lost[1].of[0], -lost[2].of[0]]
    var widening = 0.0, size = 0.0
    for i, other in [index, a, b, c] {
      part = gains[i] * (footprint.feet[other].at - foot.at).length_squared()
      (widening, size) = (widening + part, size + part.abs())
    }

    if widening.abs() > rounding * size { is_round = false }
    spares.push(Spare { feet: [index, a, b, c], gains, widening })
  }

  count = footprint.feet.size
  Floor {
    footprint,
    tripod,
    is_round,
    first_shares: List.filled(count, zeros),
    shares: List.filled(count, zeros),
    pushes: List.filled(count, Vecs {}),
    twists: List.filled(count, Vecs {}),
    shifts: List.filled(count, Vecs {}),
    first_forces: List.filled(count, Vecs {}),
    gains: List.filled(spares.size * count, Vecs {}),
    linear: List.filled(spares.size, zeros),
    quadratic: List.filled(spares.size * spares.size, zeros),
    spares,
  }
}

// Three corners that are nearly in line would need huge gains. The rounding in those spoils the
// shares but leaves them balanced, so nothing would notice it.
fn wide_tripod(footprint: Footprint) -> [Size; 3] {
  Footprint { feet, corners } = footprint
  first = feet[corners[0]].at
  second =
    corners.max_by(i => (feet[i].at - first).length_squared()) else panic("there are corners")
  run = feet[second].at - first
  third = corners.max_by(i => run.cross(feet[i].at - first).abs()) else panic("there are corners")
  [corners[0], second, third]
}

inline fn tripod_shares(footprint: Footprint, tripod: [Size; 3], center: Vecs) -> [Lanes; 3] {
  var shares = [zeros; 3]
  for i in 0..3 {
    a = footprint.feet[tripod[i]].at
    b = footprint.feet[tripod[(i + 1) % 3]].at
    c = footprint.feet[tripod[(i + 2) % 3]].at
    edge = (c - b) / (b - a).cross(c - a)
    shares[i] = (splat(b.x) - center.x) * edge.y - (splat(b.y) - center.y) * edge.x
  }

  shares
}

// Starts on new loads. Then, for as long as this or `settle` returns false, call `find_energy` and
// `settle`.
pub simd fn Floor.start(edit self, lean: Lean, stance: Stance) -> Bool {
  feet = @footprint.feet
  @first_shares.fill(zeros)
  on_tripod = tripod_shares(@footprint, @tripod, stance.center)
  for i in 0..3 { @first_shares[@tripod[i]] = on_tripod[i] }

  if lean.gap.above(zeros) != 0 {
    for index, edit share in @first_shares {
      share = lean.gap.if_above(zeros, lean.share(feet[index].node, stance), share)
    }
  }

  @shares.copy_from(@first_shares)
  @open = stance.steadiness.if_above(splat(1.0), lean.gap.if_above(zeros, zeros, splat(1.0)), zeros)
  open = @open.above(zeros)
  if @spares.size == 1 {
    @give_share(splat(@first_guess()))
  } else if @spares.size > 1 {
    @guess_by_lane(open, stance)
  }

  @rounds = 0
  _ = @set_forces(stance)
  @spares.is_empty() or open == 0
}

// On four feet, a report starts with as little as it can on the fourth corner, or else on the foot
// that isn't a corner.
fn Floor.first_guess(self) -> F64 {
  Spare { feet, gains, .. } = @spares[0]
  corner = @footprint.corners.get(3) else return 0.0
  if gains[feet.find(corner) else panic("there are four feet")] > 0.0 { 0.0 } else { 1.0 }
}

// Gives the only spare foot the share nearest to `wanted` with which no foot pulls.
inline fn Floor.give_share(edit self, wanted: Lanes) {
  Spare { feet, gains, .. } = @spares[0]
  var share = wanted
  for i in 0..4 {
    at_zero = @first_shares[feet[i]] * (-1.0 / gains[i])
    if gains[i] > 0.0 { share = share.max(at_zero) }
    if gains[i] < 0.0 { share = share.min(at_zero) }
  }

  for i, foot in feet {
    wanted_here = @first_shares[foot].plus_scaled(share, gains[i])
    @shares[foot] = @open.if_above(zeros, wanted_here, @shares[foot])
  }
}

fn Floor.guess_by_lane(edit self, open: Mask, stance: Stance) {
  for lane in 0..lane_count {
    if (open >> lane) & 1 == 0 { continue }
    for foot, share in @footprint.some_shares(stance.center.lane(lane).xy()) {
      @shares[foot].of[lane] = share
    }
  }
}

fn Floor.search_by_lane(edit self, open: Mask, stance: Stance) {
  nothing = List.filled(@shares.size, 0.0)
  var energy = Energy { quadratic: List.filled(nothing.size, nothing), linear: nothing }
  for lane in 0..lane_count {
    if (open >> lane) & 1 == 0 { continue }
    for i, spare in @spares {
      energy.linear[spare.feet[0]] = @linear[i].of[lane]
      for j, other in @spares {
        energy.quadratic[spare.feet[0]][other.feet[0]] =
          @quadratic[max(i, j) * @spares.size + min(i, j)].of[lane]
      }
    }

    offsets = @footprint.feet.map(foot => foot.at - stance.center.lane(lane).xy())
    found = contact.least_energy_shares(
      energy,
      offsets,
      @shares.map(share => share.of[lane]),
    ) catch _ {
      List.filled(offsets.size, F64.nan())
    }

    for foot, share in found { @shares[foot].of[lane] = share }
  }
}

inline fn Floor.reach_squared(self, stance: Stance) -> Lanes {
  var farthest = zeros
  for foot in @footprint.feet {
    farthest = farthest.max(stance.offset(foot.at).length_squared())
  }

  farthest
}

// Sets the swirl and the forces for the present shares. Returns the square of the twists' change.
simd fn Floor.set_forces(edit self, stance: Stance) -> Lanes {
  feet = @footprint.feet
  var spread = zeros, change = zeros
  for index, foot in feet {
    spread = spread.plus_product(@shares[index], stance.offset(foot.at).length_squared())
  }

  negligible = stance.force.length_squared() * @reach_squared(stance) * (settled * settled)
  @swirl = stance.yaw.squared().if_above(negligible, stance.yaw / spread, zeros)
  for index, foot in feet {
    from_center = stance.offset(foot.at)
    around = Vecs { x: from_center.y * @swirl, y: -from_center.x * @swirl }
    @pushes[index] = stance.tilt.force_on_chair(around - stance.force)
    @first_forces[index] = @pushes[index].scaled(@first_shares[index])
    if @is_round { continue }
    twist = around.scaled(@shares[index])
    change += (twist - @twists[index]).length_squared()
    @twists[index] = twist
  }

  if not @is_round { @gains.fill(Vecs {}) }
  for row, spare in @spares {
    for i, foot in spare.feet {
      @gains[row * feet.size + foot] = @pushes[foot] * spare.gains[i]
    }
  }

  if not @is_round { @add_twists(spread) }
  change
}

// A wider spread needs less of each twist. A lane that leans keeps its shares, so it's left alone.
inline fn Floor.add_twists(edit self, spread: Lanes) {
  count = @twists.size
  per_spread = @swirl.abs().if_above(zeros, spread.inverse(), zeros)
  var taken = zeros
  for row, spare in @spares {
    shrinking = per_spread * spare.widening
    taken += shrinking * (@shares[spare.feet[0]] - @first_shares[spare.feet[0]])
    for foot, twist in @twists { @gains[row * count + foot] -= twist.scaled(shrinking) }
  }

  for foot, twist in @twists { @first_forces[foot] += twist.scaled(taken) }
}

// A foot's force before any spare foot takes a share, and its force in the end.
pub inline fn Floor.first_force(self, foot: Size) -> read Vecs { @first_forces[foot] }

pub inline fn Floor.force(self, foot: Size) -> Vecs { @pushes[foot].scaled(@shares[foot]) }

// What each foot gains when this one of the spare feet takes a share of 1.
pub inline fn Floor.gains_from(self, spare: Size) -> [Vecs] {
  count = @shares.size
  @gains[spare * count..spare * count + count]
}

pub inline fn Floor.share(self, spare: Spare) -> Lanes { @shares[spare.feet[0]] }

// `under_loads` has the feet's shifts under the loads alone.
pub simd fn Floor.find_energy(edit self, compliance: Compliance, under_loads: [Vecs]) {
  for index in 0..@spares.size {
    var linear = zeros
    @shifts.fill(Vecs {})
    for foot in 0..@shifts.size {
      force = copy @gains_from(index)[foot]
      if force.is_zero() { continue }
      linear += force.dot(under_loads[foot])
      units = compliance.by_axis[3 * foot..3 * foot + 3]
      for other, edit shift in @shifts {
        shift = shift
          .plus_along(units[0][other], force.x)
          .plus_along(units[1][other], force.y)
          .plus_along(units[2][other], force.z)
      }
    }

    for foot, shift in @shifts { linear += shift.dot(@first_force(foot)) }
    @linear[index] = linear
    for column in 0..=index {
      var work = zeros
      for foot, gain in @gains_from(column) { work += gain.dot(@shifts[foot]) }
      @quadratic[index * @spares.size + column] = work
    }
  }
}

// Does one round of supports.floor_forces, and stops each lane where that would. Returns true once
// they've all stopped, and the pushes are still those that the last energy was found for.
pub simd fn Floor.settle(edit self, stance: Stance) -> Bool {
  open = @open.above(zeros)
  if open == 0 { return true }
  if @spares.size == 1 {
    @give_share(-@linear[0] / @quadratic[0])
  } else {
    @search_by_lane(open, stance)
  }

  swirl = copy @swirl
  change = @set_forces(stance)
  @open = change.if_above(stance.force.length_squared() * (settled * settled), @open, zeros)
  @rounds += 1

  // A report would go on with shorter steps, so these lanes are left with no answer.
  if @rounds == full_rounds {
    for edit share in @shares { share = @open.if_above(zeros, splat(F64.nan()), share) }
    @open = zeros
  }

  moved = (@swirl - swirl).squared() * @reach_squared(stance)
  @open.above(zeros) == 0
    and moved.above(stance.force.length_squared() * (rounding * rounding)) == 0
}

// A change that's below this part of a number is only rounding.
const rounding = 1e-13
