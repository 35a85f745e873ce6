// A plain frame solver to compare with, which calls none of the program's mechanics. It uses the
// textbook's 12 by 12 matrix for each span, and eliminates one dense matrix.
import ./design { Case, Design, Joint, Member }
import ./mechanics { Vec, vec }

pub type Rows = List<List<F64>>

// A span's matrix, in its own axes. The last column has the forces that fix its ends.
data Element { rows: Rows, axes: [Vec; 3], freedoms: List<Int> }

fn add_block(edit rows: Rows, at: [Int], scale: F64, block: [F64]) {
  for i, row in at {
    for j, column in at { rows[row][column] += scale * block[i * at.size + j] }
  }
}

fn local_matrix(member: Member, length: F64, load: [F64; 3]) -> Rows {
  (e, g) = (member.wood.elasticity, member.wood.rigidity)
  (b, h) = (F64(member.section.width), F64(member.section.depth))
  (long, short) = (max(b, h), min(b, h))
  torsion =
    long * short.powi(3) * (1.0 / 3.0 - 0.21 * short / long * (1.0 - (short / long).powi(4) / 12.0))
  var rows = List.filled(12, List.filled(13, 0.0))
  add_block(edit rows, [0, 6], e * b * h / length, [1.0, -1.0, -1.0, 1.0])
  add_block(edit rows, [3, 9], g * torsion / length, [1.0, -1.0, -1.0, 1.0])
  for (at, inertia, l) in [
    ([1, 5, 7, 11], h * b.powi(3) / 12.0, length),
    ([2, 4, 8, 10], b * h.powi(3) / 12.0, -length),
  ] {
    phi = 12.0 * e * inertia * 1.2 / (g * b * h * l * l)
    (near, far, six) = ((4.0 + phi) * l * l, (2.0 - phi) * l * l, 6.0 * l)
    block = [
      12.0,
      six,
      -12.0,
      six,
      six,
      near,
      -six,
      far,
      -12.0,
      -six,
      12.0,
      -six,
      six,
      far,
      -six,
      near,
    ]
    add_block(edit rows, at, e * inertia / (length.powi(3) * (1.0 + phi)), block)
    rows[at[1]][12] = -load[at[0]] * length * l / 12.0
    rows[at[3]][12] = load[at[0]] * length * l / 12.0
  }

  for axis in 0..3 {
    rows[axis][12] = -load[axis] * length / 2.0
    rows[axis + 6][12] = -load[axis] * length / 2.0
  }

  rows
}

// Clears column k from every other row, beginning with `first`.
fn pivot_on(edit rows: Rows, k: Int, first: Int = 0) {
  for row in first..rows.size {
    ratio = if row == k { 0.0 } else { rows[row][k] / rows[k][k] }
    if ratio == 0.0 { continue }
    for column in 0..rows[k].size { rows[row][column] -= ratio * rows[k][column] }
  }
}

// Returns the load on each millimeter of a member, with its own weight.
pub fn spread_load(design: Design, case: Case, index: Size) -> Vec {
  member = design.members[index]
  area = F64(member.section.width * member.section.depth)
  var total = vec(0.0, 0.0, -9.80665 * member.wood.density * area), length = 0.0
  for i in 1..member.nodes.size {
    length += (design.nodes[member.nodes[i]].at - design.nodes[member.nodes[i - 1]].at).length()
  }

  for load in case.loads {
    if load.on == :member(index) { total += load.force / length }
  }

  total
}

fn elements(design: Design, case: Case) -> List<Element> {
  var all = List<Element>()
  for index, member in design.members {
    load = spread_load(design, case, index)
    for i in 1..member.nodes.size {
      (a, b) = (member.nodes[i - 1], member.nodes[i])
      run = design.nodes[b].at - design.nodes[a].at
      x = run.normalize_or_zero()
      z = (member.depth_direction - x * x.dot(member.depth_direction)).normalize_or_zero()
      y = z.cross(x)
      var rows = local_matrix(member, run.length(), [load.dot(x), load.dot(y), load.dot(z)])
      for (is_end, joint, released) in [
        (i == 1, member.start_joint, [4, 5]),
        (i == member.nodes.size - 1, member.end_joint, [10, 11]),
      ] {
        if is_end and is_pin(joint) {
          for k in released {
            pivot_on(edit rows, k)
            rows[k].fill(0.0)
          }
        }
      }

      freedoms = List.filled_by(12, k => if k < 6 { 6 * a + k } else { 6 * b + k - 6 })
      all.push(Element { rows, axes: [x, y, z], freedoms })
    }
  }

  all
}

// Calls `visit` with each freedom of the frame that a local one has a part of, and that part.
fn Element.each_part(self, local: Int, visit: fn(Int, F64)) {
  for axis in 0..3 {
    visit(@freedoms[local - local % 3 + axis], @axes[local % 3].component(axis))
  }
}

// A frame that's been solved for a case's loads, and for 1 N along each of some freedoms. Node i's
// freedoms are the six from 6 × i.
pub type Solved { spans: List<Element>, rows: Rows }

pub fn Solved.new(design: Design, case: Case, fixed: [Int], pushed: [Int]) -> Solved {
  size = 6 * design.nodes.size
  spans = elements(design, case)
  var rows = List.filled(size, List.filled(size + 1 + pushed.size, 0.0))
  for span in spans {
    for i in 0..12 {
      span.each_part(i, (row, a) => {
        rows[row][size] -= a * span.rows[i][12]
        for j in 0..12 {
          span.each_part(j, (column, b) => { rows[row][column] += a * span.rows[i][j] * b })
        }
      })
    }
  }

  for load in case.loads {
    :node(node) = load.on else continue
    for axis in 0..3 { rows[6 * node + axis][size] += load.force.component(axis) }
  }

  for i, k in pushed { rows[k][size + 1 + i] = 1.0 }
  for k in fixed {
    rows[k].fill(0.0)
    rows[k][k] = 1.0
  }

  // Clearing above and below in one pass would leave far more rounding in the forces.
  for k in 0..size { pivot_on(edit rows, k, first: k) }
  for k in reverse 0..size { pivot_on(edit rows, k) }
  Solved { spans, rows }
}

// Returns how far a freedom moves under the case's loads, with a force along each pushed one.
pub fn Solved.movement(self, freedom: Int, pushes: [F64]) -> F64 {
  (row, size) = (@rows[freedom], @rows.size)
  var total = row[size]
  for i, push in pushes { total += push * row[size + 1 + i] }
  total / row[freedom]
}

// Returns each span's twelve end forces, in its own axes.
pub fn Solved.end_forces(self, pushes: [F64]) -> Rows {
  moved = List.filled_by(@rows.size, k => @movement(k, pushes))
  @spans.map(span => span.rows.map(row => {
    var force = row[12]
    for j in 0..12 {
      span.each_part(j, (k, part) => { force += row[j] * part * moved[k] })
    }

    force
  }))
}

// Returns the end forces in the design's first case, on feet that can slide but can't rise or sink.
// The loads have to be vertical and lift no foot, and nodes 0 and 1 have to be feet with different
// x.
pub fn sliding_end_forces(design: Design) -> Rows {
  // These three freedoms carry nothing, and are only fixed to keep the whole chair from drifting.
  var fixed: List<Int> = [0, 1, 7]
  for i, node in design.nodes {
    if node.at.z == 0.0 { fixed.push(6 * i + 2) }
  }

  Solved.new(design, design.cases[0], fixed, []).end_forces([])
}

// Returns the most that the end forces use of any joint, or of the wood at the end of any span.
// That leaves out buckling, shear in the wood, bow and the middle of a span.
pub fn usage_at_ends(design: Design, end_forces: Rows) -> F64 {
  var worst = 0.0, span = 0
  for member in design.members {
    (b, h) = (F64(member.section.width), F64(member.section.depth))
    for i in 1..member.nodes.size {
      for (is_end, joint, at, sign) in [
        (i == 1, member.start_joint, 0, -1.0),
        (i == member.nodes.size - 1, member.end_joint, 6, 1.0),
      ] {
        end = end_forces[span][at..at + 6].map(force => force.abs())
        bending = 6.0 * (end[4] / h + end[5] / b) / member.wood.bending
        worst = max(worst, (end[0] / member.wood.crushing + bending) / (b * h))
        if is_end and joint is some(kind) {
          is_pulled = kind.moment is none or sign * end_forces[span][at] > 0.0
          worst = max(worst, joint_usage(kind, b, h, end, is_pulled))
        }
      }

      span += 1
    }
  }

  design.safety * worst
}

fn joint_usage(joint: Joint, b: F64, h: F64, end: [F64], is_pulled: Bool) -> F64 {
  wide = min(b / F64(joint.rated_for.width), 1.0)
  deep = min(h / F64(joint.rated_for.depth), 1.0)
  (if is_pulled { end[0] / (joint.pull * wide * deep) } else { 0.0 })
    + end[1].hypot(end[2]) / (joint.shear * wide * deep)
    + end[4] / ((joint.moment else F64.infinity()) * wide * deep * deep)
    + end[3].hypot(end[5]) / (joint.twist * wide * deep * min(wide, deep))
}

// Clears the columns in turn, and returns how many of their pivots are negative.
fn negative_pivots(edit rows: Rows, columns: [Int]) -> Int {
  var count = 0
  for k in columns {
    if rows[k][k] < 0.0 { count += 1 }
    pivot_on(edit rows, k)
    rows[k].fill(0.0)
  }

  count
}

// Adds the textbook's geometric stiffness, for a beam that gives in shear.
fn add_geometric(edit rows: Rows, member: Member, length: F64, tension: F64) {
  (b, h) = (F64(member.section.width), F64(member.section.depth))
  for (at, thickness, l) in [([1, 5, 7, 11], b, length), ([2, 4, 8, 10], h, -length)] {
    phi = 1.2 * member.wood.elasticity / member.wood.rigidity * (thickness / l).powi(2)
    (sheared, shift, mixed) = (phi / 6.0 + phi * phi / 12.0, 1.2 + 2.0 * phi + phi * phi, l / 10.0)
    (near, far) = ((2.0 / 15.0 + sheared) * l * l, (-1.0 / 30.0 - sheared) * l * l)
    block = [shift, mixed, -shift, mixed].list()
      + [mixed, near, -mixed, far]
      + [-shift, -mixed, shift, -mixed]
      + [mixed, far, -mixed, near]
    add_block(edit rows, at, tension / (length * (1.0 + phi).powi(2)), block)
  }
}

const pieces = 12  // It has to be even.

// Returns the matrix for a span's ends, when it's cut into pieces and its tension runs from the
// first number to the second. Counts the ways that it buckles between those ends.
fn cut_span(
  member: Member,
  length: F64,
  tension: (F64, F64),
  pinned: [Int],
  edit ways: Int,
) -> Rows {
  var rows = List.filled(18, List.filled(18, 0.0))
  for piece in 0..pieces {
    var own = local_matrix(member, length / F64(pieces), [0.0; 3])
    middle = tension.0 + (tension.1 - tension.0) * (F64(piece) + 0.5) / F64(pieces)
    add_geometric(edit own, member, length / F64(pieces), middle)

    // The span's start has the first six rows, and the pieces' ends take turns with the others.
    (from, to) = (if piece == 0 { 0 } else { 6 + 6 * (piece % 2) }, 12 - 6 * (piece % 2))
    at = List.filled_by(12, k => if k < 6 { from + k } else { to + k - 6 })
    add_block(edit rows, at, 1.0, own.flat_map(row => copy row[..12]))
    if piece > 0 { ways += negative_pivots(edit rows, at[..6]) }
  }

  ways += negative_pivots(edit rows, pinned)
  rows
}

// Whether the frame buckles under this multiple of the end forces. Its matrix has a negative pivot
// for each way that it can, and `excused` of those don't count. The `held` nodes can only turn.
pub fn buckles(design: Design, end_forces: Rows, held: [Int], multiple: F64, excused: Int) -> Bool {
  size = 6 * design.nodes.size
  spans = elements(design, design.cases[0])
  var rows = List.filled(size, List.filled(size, 0.0)), ways = 0, index = 0
  for member in design.members {
    for i in 1..member.nodes.size {
      var pinned = List<Int>()
      if i == 1 and is_pin(member.start_joint) { pinned.extend([4, 5]) }
      if i == member.nodes.size - 1 and is_pin(member.end_joint) { pinned.extend([10, 11]) }
      length = (design.nodes[member.nodes[i]].at - design.nodes[member.nodes[i - 1]].at).length()
      tension = (-end_forces[index][0] * multiple, end_forces[index][6] * multiple)
      own = cut_span(member, length, tension, pinned, edit ways)
      for j in 0..144 {
        spans[index].each_part(j / 12, (row, a) => {
          spans[index].each_part(j % 12, (column, b) => {
            rows[row][column] += a * own[j / 12][j % 12] * b
          })
        })
      }

      index += 1
    }
  }

  free = List.filled_by(size, k => k).filter(k => k % 6 >= 3 or not held.has(k / 6))
  ways > 0 or negative_pivots(edit rows, free) > excused
}

fn is_pin(joint: Joint?) -> Bool { joint is some(kind) and kind.moment is none }
