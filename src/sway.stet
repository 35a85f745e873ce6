// Whether the whole frame buckles, from the push and pull along its members.
//
// It does unless every way of moving takes energy, which is just when the matrix of its columns can
// be factored. So no way of buckling is missed, as it could be by a search for the weakest.
import ./beam { Diagram, Stiffness }
import ./column { Column }
import ./design { Design }
import ./frame { Frame, add_between, first_columns_of }
import ./mechanics { Unsolvable, Vec, Wrench, freedoms, negligible_length, vec }
import ./skyline
import ./timber { Section }

// What one case leaves in a frame.
pub data Thrusts {
  stiffnesses: List<Stiffness>,  // One for each member.
  tensions: List<Diagram>,       // One for each span.
  held_feet: List<Size>,         // These nodes stay put, and are free to turn.
}

pub fn Thrusts.of(
  design: Design,
  sections: [Section],
  take tensions: List<Diagram>,
  take held_feet: List<Size>,
) -> Thrusts {
  Thrusts {
    stiffnesses: List.filled_by(
      sections.size,
      i => Stiffness.of(design.members[i].wood, sections[i]),
    ),
    tensions,
    held_feet,
  }
}

// A spring that's this stiff lets nothing move, to the last bit.
const unyielding = 1e150

// Whether it buckles under this multiple of the case's loads.
pub fn Thrusts.buckle(self, frame: Frame, multiple: F64) -> Bool {
  axes = @free_axes(frame)
  per_node = freedoms + axes.size
  var first_rows = List<Size?>.filled(frame.order.size, none)
  for position, node in frame.order { first_rows[node] = position * per_node }
  var edges = frame.spans.map(span => (span.start, span.end))
  if not axes.is_empty() {
    for i in 1..frame.order.size { edges.push((frame.order[i - 1], frame.order[i])) }
  }

  var matrix = skyline.Matrix.new(first_columns_of(first_rows, edges, per_node))
  var pushes = List.filled(axes.size, List.filled(first_rows.size, Wrench {}))
  for i, span in frame.spans {
    column =
      Column.of(span.beam, @stiffnesses[span.member], @tensions[i] * multiple) else return true
    add_between(edit matrix, [first_rows[span.start], first_rows[span.end]], (start, end) => {
      column.end_wrenches(start, end)
    })

    for k, axis in axes {
      (at_start, at_end) = column.tilted(axis)
      pushes[k][span.start] += at_start
      pushes[k][span.end] += at_end
    }
  }

  for foot in @held_feet {
    first = first_rows[foot] else panic("every node has rows")
    for row in first..first + 3 { matrix.add(row, row, unyielding) }

    // Nor is it swaying to spin on a lone foot.
    if @held_feet.size == 1 { matrix.add(first + 5, first + 5, unyielding) }
  }

  for k, each in pushes { @hold_tilt(frame, each, edit matrix, per_node, freedoms + k) }
  _ = matrix.factor(min_pivot: 0.0) catch _ { return true }
  false
}

// Whether its margin against swaying is less than this many percent.
pub fn Thrusts.have_less_than(self, frame: Frame, safety: F64, percent: Int) -> Bool {
  @buckle(frame, safety / (1.0 - F64(percent) / 100.0))
}

// A frame that's weaker than this has no stiffness that can be told from rounding.
const least_percent = -1_000_000_000_000_000

// Returns that margin in percent, rounded down. It has to be less than `above`.
pub fn Thrusts.margin(self, frame: Frame, safety: F64, above: Int) -> Int {
  require 0 <= above <= 100
  claim if succeeds {
    result < above
      and not @have_less_than(frame, safety, result)
      and (result + 1 == above or @have_less_than(frame, safety, result + 1))
  }

  var low = min(above - 1, 0), high = above
  while @have_less_than(frame, safety, low) {
    if low < least_percent { fail Unsolvable {} }
    (low, high) = (2 * low - 1, low)
  }

  while high - low > 1 {
    middle = low + (high - low) / 2
    if @have_less_than(frame, safety, middle) { high = middle } else { low = middle }
  }

  low
}

// Returns the level axes about which the chair could tilt without moving its held feet. There's one
// in a lean, and for a chair that happens to stand just on feet that are in line.
fn Thrusts.free_axes(self, frame: Frame) -> List<Vec> {
  offsets = @held_feet.map(foot => frame.positions[foot] - frame.positions[@held_feet[0]])
  farthest = offsets.max_by(offset => offset.length()) else panic("some foot carries the weight")
  line = farthest.normalize() else return [vec(1.0, 0.0, 0.0), vec(0.0, 1.0, 0.0)]
  if offsets.all(offset => offset.cross(line).length() < negligible_length) { [line] } else { [] }
}

// Leaves out one tilt, and keeps every other way of buckling as it is.
//
// `pushes` are what each node needs, to hold the chair at that tilt. They do no work in any other
// way of buckling, so a stiff spring against that work holds the tilt alone. One spring on all the
// nodes would fill the matrix. So each node has an extra row, `slot`, for the work up to that node,
// and the spring is a chain of links from one such row to the next.
fn Thrusts.hold_tilt(
  self,
  frame: Frame,
  pushes: [Wrench],
  edit matrix: skyline.Matrix,
  per_node: Size,
  slot: Size,
) {
  // The whole chain is a hundred times as stiff as any member, over the size of the frame.
  stiffest = @stiffnesses.map(each => each.stretch).max() else panic("there are members")
  rate = 100.0 * stiffest / frame.size * F64(pushes.size)
  scale = pushes.sum(push => push.force.length_squared()).sqrt()
  for position, node in frame.order {
    first = position * per_node
    var link = List<(Size, F64)>()
    if position > 0 { link.push((first - per_node + slot, 1.0)) }
    for offset, part in pushes[node].parts() { link.push((first + offset, part / scale)) }
    link.push((first + slot, -1.0))
    for i, (row, a) in link {
      for (column, b) in link[..=i] { matrix.add(row, column, rate * a * b) }
    }
  }

  last = (pushes.size - 1) * per_node + slot
  matrix.add(last, last, unyielding)
}
