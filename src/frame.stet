// A design as beams between nodes, and its stiffness matrix.
//
// The matrix doesn't know about the floor, since the feet that touch it differ from case to case.
// One node, the anchor, is fixed instead. Loads that balance leave nothing on the anchor, so
// one factoring serves every case.
import ./beam { Beam, Stiffness }
import ./design { Design, Joint }
import ./footprint { Footprint }
import ./mechanics { Movement, Vec, Wrench, freedoms, zero }
import ./ordering
import ./skyline

// The part of a member between two of its nodes.
pub data Span { member: Size, start: Size, end: Size, beam: Beam }

// Only a design that can't move freely has a Frame.
pub type Frame {
  pub readonly positions: List<Vec>,
  pub readonly footprint: Footprint,
  pub readonly spans: List<Span>,        // Each member's are together, and in order.
  pub readonly first_spans: List<Size>,  // Where each member's begin, and then the count of spans.
  pub readonly lengths: List<F64>,       // One for each member.
  pub readonly centers: List<Vec>,       // Each member's center of gravity.
  pub readonly order: List<Size>,        // The nodes, with neighbors kept close together.
  pub readonly anchor: Size,
  pub readonly size: F64,   // The diagonal of a box around the nodes.
  first_rows: List<Size?>,  // Where each node's rows begin. The anchor has none.
  first_columns: List<Int>,
}

pub type Unstable = apart(Text, Text) | loose(Text) | too_few_feet

pub Unstable is Shown {
  fn text(self) -> Text {
    match self {
      :apart(a, b) => "nothing joins {a} to {b}"
      :loose(node) => "its pins let it fold or turn freely at {node}"
      :too_few_feet => "it needs three feet on the floor (z = 0) that aren't in one line"
    }
  }
}

// A frame that folds is seldom drawn so exactly that nothing at all resists it. So it also counts
// as free if, in some way of moving, its pins leave it this part of the stiffness that glue would.
// That's about the square of the angle between members that are 1 mm out of line in 300.
const nearly_free = 1e-5

pub fn Frame.new(design: Design, least_stiffness: F64 = nearly_free) -> Frame {
  nodes = design.nodes
  footprint = Footprint.of(nodes) else fail Unstable.too_few_feet
  spans = all_spans(design)
  edges = spans.map(span => (span.start, span.end))
  order = ordering.narrow_order(nodes.size, edges) catch e {
    fail Unstable.apart(nodes[0].name, nodes[e.node].name)
  }

  var first_rows = List<Size?>.filled(nodes.size, none)
  for position, node in order[..order.size - 1] { first_rows[node] = position * freedoms }

  first_columns = first_columns_of(first_rows, edges, freedoms)
  var first_spans: List<Size> = [0]
  for i, member in design.members { first_spans.push(first_spans[i] + member.nodes.size - 1) }

  positions = nodes.map(node => node.at)
  lengths = design.members.map(member => design.length_of(member))
  var centers = List.filled(lengths.size, zero)
  for span in spans {
    share = span.beam.length / lengths[span.member]
    centers[span.member] += (positions[span.start] + positions[span.end]) * (share / 2.0)
  }

  frame = Frame {
    positions,
    footprint,
    spans,
    first_spans,
    lengths,
    centers,
    order,
    anchor: order[order.size - 1],
    size: diagonal(positions),
    first_rows,
    first_columns,
  }

  if frame.free_row(least_stiffness) is some(row) {
    fail Unstable.loose(nodes[order[row / freedoms]].name)
  }

  frame
}

// Returns the first column that each row of a matrix uses, if the edges join nodes of so many rows.
pub fn first_columns_of(first_rows: [Size?], edges: [(Size, Size)], per_node: Size) -> List<Int> {
  size = first_rows.count(first => first is not none) * per_node
  var first_columns = List.filled_by(size, row => row - row % per_node)
  for (start, end) in edges {
    if first_rows[start] is some(a) and first_rows[end] is some(b) {
      for row in max(a, b)..max(a, b) + per_node {
        first_columns[row] = min(first_columns[row], min(a, b))
      }
    }
  }

  first_columns
}

pub inline fn Frame.spans_of(self, member: Size) -> [Span] {
  @spans[@first_spans[member]..@first_spans[member + 1]]
}

fn is_pin(joint: Joint?) -> Bool { joint is some(kind) and kind.moment is none }

fn all_spans(design: Design) -> List<Span> {
  var spans = List<Span>()
  for index, member in design.members {
    for i in 1..member.nodes.size {
      (start, end) = (member.nodes[i - 1], member.nodes[i])
      plain = Beam.between(design.nodes[start].at, design.nodes[end].at, member.depth_direction)
        else panic("the reader checks each span's length and direction")
      start_pinned = i == 1 and is_pin(member.start_joint)
      end_pinned = i == member.nodes.size - 1 and is_pin(member.end_joint)
      spans.push(Span {
        member: index,
        start,
        end,
        beam: Beam { ..plain, start_pinned, end_pinned },
      })
    }
  }

  spans
}

fn diagonal(positions: [Vec]) -> F64 {
  var low = positions[0], high = positions[0]
  for at in positions { (low, high) = (low.min(at), high.max(at)) }
  (high - low).length()
}

// Returns a row of the matrix that can move freely, if there is one.
//
// That depends only on the shape and the pins. So this shrinks the frame to unit size and gives
// each span unit stiffness. In the real matrix, rounding in a stout member could hide a loose thin
// one. With `least_stiffness` times the glued frame's matrix taken away, what's left can only be
// factored if every way of moving is stiffer than that.
fn Frame.free_row(self, least_stiffness: F64) -> Int? {
  require least_stiffness > 0.0

  // The frame is in one piece by now, so without pins it's rigid.
  if not @spans.any(span => span.beam.is_pinned()) { return none }

  var matrix = skyline.Matrix.new(@first_columns)
  for span in @spans {
    beam = Beam { ..span.beam, length: span.beam.length / @size }
    glued = Beam { ..beam, start_pinned: false, end_pinned: false }
    @add_span(edit matrix, Span { ..span, beam }, uniform(beam.length))
    @add_span(edit matrix, Span { ..span, beam: glued }, uniform(-least_stiffness * beam.length))
  }

  _ = matrix.factor(min_pivot: 1e-9) catch singular { return singular.row }
  none
}

fn uniform(value: F64) -> Stiffness {
  Stiffness { stretch: value, twist: value, wide: value, deep: value, shear: value }
}

fn Frame.add_span(self, edit matrix: skyline.Matrix, span: Span, stiffness: Stiffness) {
  add_between(edit matrix, [@first_rows[span.start], @first_rows[span.end]], (start, end) => {
    span.beam.end_wrenches(span.beam.forces(stiffness, start, end, zero))
  })
}

// Adds a span's matrix, given where its two ends' rows begin. Each column holds the end forces for
// one unit movement of one end.
pub inline fn add_between(
  edit matrix: skyline.Matrix,
  ends: [Size?; 2],
  end_wrenches: fn(Movement, Movement) -> (Wrench, Wrench),
) {
  for moved, first_row in ends {
    first_column = first_row else continue
    for freedom in 0..freedoms {
      var unit = [0.0; freedoms], movements = [Movement {}; 2]
      unit[freedom] = 1.0
      movements[moved] = Movement.of(unit)
      (at_start, at_end) = end_wrenches(movements[0], movements[1])
      add_column(edit matrix, ends[0], first_column + freedom, at_start)
      add_column(edit matrix, ends[1], first_column + freedom, at_end)
    }
  }
}

inline fn add_column(edit matrix: skyline.Matrix, first_row: Size?, column: Size, wrench: Wrench) {
  first = first_row else return
  for offset, value in wrench.parts() {
    if first + offset >= column { matrix.add(first + offset, column, value) }
  }
}

// A frame with its sections chosen and its matrix factored, which is ready for any loads.
pub type Elastic { frame: read Frame, factored: skyline.Factored }

// `stiffnesses` has one item for each member. Returns none if rounding or overflow spoils the
// matrix.
pub fn Frame.factor(self, stiffnesses: [Stiffness]) -> Elastic? {
  var matrix = skyline.Matrix.new(@first_columns)
  for span in @spans { @add_span(edit matrix, span, stiffnesses[span.member]) }
  factored = matrix.factor(min_pivot: 0.0) catch _ { return none }
  Elastic { frame: self, factored }
}

// Solves all the loadings together. Each has a wrench for every node, and gets a movement for every
// node, relative to the anchor.
pub fn Elastic.movements(self, loadings: [List<Wrench>]) -> List<List<Movement>> {
  first_rows = @frame.first_rows
  var vectors = skyline.Vectors.new(@frame.first_columns.size, loadings.size)
  for vector, loading in loadings {
    for node, wrench in loading {
      first = first_rows[node] else continue
      for offset, value in wrench.parts() { vectors.at(vector, first + offset) = value }
    }
  }

  @factored.solve(edit vectors)
  List.filled_by(loadings.size, vector => first_rows.map(first_row => {
    first = first_row else return Movement {}
    var parts = [0.0; freedoms]
    for offset in 0..freedoms { parts[offset] = vectors.at(vector, first + offset) }
    Movement.of(parts)
  }))
}
