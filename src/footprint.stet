// The convex outline around a chair's feet.
import vectors { Vec2 }
import ./design { Node }

pub type Point = Vec2<F64>

pub data Foot { node: Size, at: Point }

pub type Footprint {
  pub readonly feet: List<Foot>,
  pub readonly corners: List<Size>,  // Positions in `feet`, counterclockwise.
}

// Returns none if the feet are all in one line, or fewer than three.
pub fn Footprint.of(nodes: [Node]) -> Footprint? {
  var feet = List<Foot>()
  for index, node in nodes {
    if node.is_foot() { feet.push(Foot { node: index, at: node.at.xy() }) }
  }

  if feet.size < 3 { return none }
  order = List<Size>.filled_by(feet.size, i => i).sorted_by(i => (feet[i].at.x, feet[i].at.y))
  corners = half_outline(feet, order) + half_outline(feet, order.reversed())

  // Rounding can leave a sliver between feet that were meant to be in line.
  var area = 0.0, perimeter = 0.0
  for i, corner in corners {
    (a, b) = (feet[corner].at, feet[corners[(i + 1) % corners.size]].at)
    area += turn(feet[corners[0]].at, a, b)
    perimeter += (b - a).length()
  }

  if area <= 1e-9 * perimeter * perimeter { return none }
  Footprint { feet, corners }
}

// Returns twice the triangle's area, which is negative if its corners go clockwise.
fn turn(a: Point, b: Point, c: Point) -> F64 { (b - a).cross(c - a) }

// Andrew's monotone chain. It leaves out the last foot, with which the other half begins.
fn half_outline(feet: [Foot], order: [Size]) -> List<Size> {
  var chain = List<Size>()
  for next in order {
    while chain is [.., a, b] and turn(feet[a].at, feet[b].at, feet[next].at) <= 0.0 {
      chain.truncate(chain.size - 1)
    }

    chain.push(next)
  }

  chain.truncate(chain.size - 1)
  chain
}

// Returns a foot's position in `feet`.
pub fn Footprint.place_of(self, node: Size) -> Size {
  @feet.find_where(foot => foot.node == node) else panic("the node is a foot")
}

// An edge of the outline, by its two nodes, and how far inside it a point is.
pub data Edge { from: Size, to: Size, inside: F64 }

// Returns the edge that `point` is least far inside, or else farthest outside.
pub fn Footprint.weakest_edge(self, point: Point) -> Edge {
  edges = List.filled_by(@corners.size, i => {
    (a, b) = (@feet[@corners[i]], @feet[@corners[(i + 1) % @corners.size]])
    Edge { from: a.node, to: b.node, inside: turn(a.at, b.at, point) / (b.at - a.at).length() }
  })

  edges.min_by(edge => edge.inside) else panic("an outline has at least three edges")
}

// Returns one way for the feet to share a load at `point`, which has to be inside the outline: a
// fraction for each foot. It only uses the corners of one triangle.
pub fn Footprint.some_shares(self, point: Point) -> List<F64> {
  first = @corners[0]
  var last = 2
  while last < @corners.size - 1 and turn(@feet[first].at, @feet[@corners[last]].at, point) > 0.0 {
    last += 1
  }

  (second, third) = (@corners[last - 1], @corners[last])
  (a, b, c) = (@feet[first].at, @feet[second].at, @feet[third].at)
  var shares = List.filled(@feet.size, 0.0)
  shares[first] = turn(point, b, c) / turn(a, b, c)
  shares[second] = turn(a, point, c) / turn(a, b, c)
  shares[third] = turn(a, b, point) / turn(a, b, c)
  shares
}
