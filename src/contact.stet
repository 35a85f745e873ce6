// Shares a load among more feet than balance alone can decide. An elastic frame takes up the shares
// that store the least energy in it (Castigliano's theorem), and no foot can pull on the floor.
import math
import ./footprint { Point }
import ./mechanics { Unsolvable }

// For shares s, the energy is `s·quadratic·s / 2 + linear·s`, plus a constant.
pub data Energy { quadratic: List<List<F64>>, linear: List<F64> }

// A share that's negative by less than this is only rounding.
const rounding = 1e-10

// Returns the shares of least energy that add up to 1, average the `offsets` to zero, and aren't
// negative. `start` has to meet those three conditions, and every step here keeps them. This is an
// active-set search, which lifts or sets down one foot at a time.
pub fn least_energy_shares(energy: Energy, offsets: [Point], start: [F64]) -> List<F64> {
  var shares = copy start, is_down = List.filled(offsets.size, true)

  // The search can only go on for this long if rounding has sent it in circles.
  for _ in 0..20 * offsets.size {
    trial = rest_on(energy, offsets, is_down)
    if first_to_lift(shares, trial.shares) is some((foot, step)) {
      for i, edit share in shares { share += step * (trial.shares[i] - share) }
      is_down[foot] = false
      continue
    }

    shares = trial.shares.map(share => max(share, 0.0))
    foot = trial.sinking else return shares
    is_down[foot] = true
  }

  fail Unsolvable {}
}

// Returns the foot whose share reaches zero first on the way to `target`, and how far along that
// is.
fn first_to_lift(shares: [F64], target: [F64]) -> (Size, F64)? {
  var first: (Size, F64)? = none
  for foot, share in shares {
    if target[foot] < -rounding {
      step = share / (share - target[foot])
      if first is not some((_, earlier)) or step < earlier { first = (foot, step) }
    }
  }

  first
}

// `sinking` is the lifted foot that would be deepest in the floor, if any would be.
data Trial { shares: List<F64>, sinking: Size? }

// Finds the least energy with just these feet on the floor, even if some of them have to pull. The
// last three unknowns are the multipliers of the balance conditions: how the chair sinks and rocks.
fn rest_on(energy: Energy, offsets: [Point], is_down: [Bool]) -> Trial {
  count = offsets.size
  var rows = List.filled(count + 3, List.filled(count + 4, 0.0)), scale = 0.0
  for foot, offset in offsets {
    scale = max(scale, energy.quadratic[foot][foot])
    if not is_down[foot] {
      rows[foot][foot] = 1.0
      continue
    }

    for other in 0..count {
      if is_down[other] { rows[foot][other] = energy.quadratic[foot][other] }
    }

    for k, lever in [1.0, offset.x, offset.y] {
      rows[foot][count + k] = lever
      rows[count + k][foot] = lever
    }

    rows[foot][count + 3] = -energy.linear[foot]
  }

  rows[count][count + 3] = 1.0
  unknowns = eliminate(rows)
  shares = unknowns[..count]

  var sinking: Size? = none, lowest = -1e-13 * scale
  for foot, offset in offsets {
    if is_down[foot] { continue }
    rocking = math.dot([1.0, offset.x, offset.y], unknowns[count..])
    height = math.dot(energy.quadratic[foot], shares) + energy.linear[foot] + rocking
    if height < lowest { (sinking, lowest) = (foot, height) }
  }

  Trial { shares, sinking }
}

// Gaussian elimination with row swaps. Each row ends with its right-hand side.
fn eliminate(take equations: List<List<F64>>) -> List<F64> {
  var rows = take equations
  size = rows.size
  for k in 0..size {
    largest = rows[k..].find_max_by(row => row[k].abs()) else panic("row k is there")
    rows.swap(k, k + largest)
    for below in k + 1..size { subtract_row(edit rows[below], rows[k], k) }
  }

  var unknowns = List.filled(size, 0.0)
  for k, row in reverse rows {
    unknowns[k] = (row[size] - math.dot(row[k + 1..size], unknowns[k + 1..])) / row[k]
    if not unknowns[k].is_finite() { fail Unsolvable {} }
  }

  unknowns
}

fn subtract_row(edit row: [F64], pivot_row: [F64], k: Size) {
  require row.size == pivot_row.size

  ratio = row[k] / pivot_row[k]
  for column in k..row.size { row[column] -= ratio * pivot_row[column] }
}
