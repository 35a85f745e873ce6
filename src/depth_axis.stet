// Which way a member's depth points.
import ./mechanics { Vec, negligible_length, runs_along, up, vec }
import ./mistakes { bad }
import ./twist

pub fn is_upright(points: [Vec]) -> Bool {
  run = points[points.size - 1] - points[0]
  run.z.abs() > run.xy().length()
}

const axes: [(Str, Vec); 3] = [("x", vec(1.0, 0.0, 0.0)), ("y", vec(0.0, 1.0, 0.0)), ("z", up)]

// Unless the maker chooses, depth is up and down in a rail, and front to back in an upright. Fails
// if the member runs along that axis, or would have to twist too far to follow it.
pub fn choose(member: Str, points: [Vec], chosen: Text?) -> Vec {
  wanted: Text = chosen else if is_upright(points) { "y" } else { "z" }
  (axis, direction) =
    axes.first_where(((name, _)) => name == wanted) else fail bad("deep= has to be x, y or z")
  for i in 1..points.size {
    run = points[i] - points[i - 1]
    if run.length() < negligible_length { fail bad("two of its nodes are too close to tell apart") }
    if runs_along(run, direction) {
      fail bad("it runs along {axis}, so give its depth another axis, by deep=x, deep=y or deep=z")
    }
  }

  if twist.is_slight(points, direction) { return direction }
  others = axes.filter(((_, other)) => twist.is_slight(points, other))
  advice = if others.is_empty() {
    "and no other deep= helps, so make it of several members"
  } else {
    "so try {others.map(((name, _)) => "deep={name}").join(" or ")}"
  }

  fail bad("the section of {member} would twist by more than {twist.most_degrees}°, {advice}")
}
