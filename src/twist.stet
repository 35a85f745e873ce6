// How far a bent member's section twists about the member's own length.
//
// Each span's depth is turned toward one axis, with no regard for the span before. One piece of
// wood can only follow that if it takes little twisting.
import ./beam { Beam }
import ./mechanics { Vec, runs_along }

pub const most_degrees = 30.0

// Angles that are this close differ only by rounding.
const rounding = 1e-9

// Whether every span between the points has a section, and no two are twisted too far apart.
pub fn is_slight(points: [Vec], depth_direction: Vec) -> Bool {
  var before: Beam? = none, total = 0.0, least = 0.0, most = 0.0
  for i in 1..points.size {
    if runs_along(points[i] - points[i - 1], depth_direction) { return false }
    beam = Beam.between(points[i - 1], points[i], depth_direction) else return false
    if before is some(last) { total += degrees_at_bend(last, beam) }
    (before, least, most) = (beam, min(least, total), max(most, total))
  }

  most - least <= most_degrees + rounding
}

// It's from -90 to 90, since a half turn leaves a rectangle as it was.
fn degrees_at_bend(before: Beam, after: Beam) -> F64 {
  // A member that doubles back has the same section both ways.
  if before.along.dot(after.along) < 0.0 and runs_along(before.along, after.along) { return 0.0 }

  // Going round a bend mirrors the section in the plane of a miter there.
  miter = (before.along + after.along).normalize() else panic("it doesn't double back")
  carried = before.deep - miter * (2.0 * before.deep.dot(miter))
  (carried.dot(after.wide) / carried.dot(after.deep)).atan().to_degrees()
}
