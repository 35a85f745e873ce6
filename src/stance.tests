import ./loading { Loading }
import ./reader
import ./samples { dining, stool_with }

fn outcome_of(loads: Str) -> Outcome {
  design = stool_with(loads)
  frame = Frame.new(design)
  loading = Loading.of(design, design.drawn_sections(), design.cases[0])
  of_case(design, frame, design.cases[0], loading.as_points(frame))
}

test "1000 N on a stool, 200 mm from the edge and 500 mm up, takes 400 N to tip" {
  :stands(stance) = outcome_of("force 0 100 -1000 on left right") else panic("it stands")
  expect stance.tipping.over == [2, 3] and stance.tipping.inside.is_near(150.0, 1e-6)
  expect stance.tipping.push is some(push) and push.is_near(300.0, 1e-6)
  expect outcome_of("force 0 399.9 -1000 on left right") is :stands(_)
  expect outcome_of("force 0 400.1 -1000 on left right") is :falls(:tips(_))
}

test "a stool tips over the edge that it's pushed toward" {
  :falls(:tips(tipping)) = outcome_of("force -500 0 -1000 on A B C D") else panic("it tips")
  expect tipping.over == [3, 0] and tipping.inside.is_near(-50.0, 1e-6)
}

test "a stool that's pushed past a corner tips on that foot, and takes more to hold" {
  :falls(:tips(tipping)) = outcome_of("force 700 800 -1000 on A B C D") else panic("it tips")
  expect tipping.inside.is_near(-250.0, 1e-5) and tipping.over == [2]
  expect tipping.push is some(push) and push.is_near(-500.0, 1e-5)
}

test "a stool that's pulled up leaves the floor" {
  expect outcome_of("weight 10 on front; force 0 0 99 on back") == :falls(:lifts_off)
}

test "a lean tilts the stool until the weight is over the two feet" {
  feet = each("c d", "d c", "a b", "b c")
  :stands(stance) = outcome_of("weight 100 on A B C D; lean {feet}") else panic("it balances")
  expect stance.tilt.degrees().is_near((0.4).atan().to_degrees(), 1e-6)
  expect stance.shares.all(share => share.is_near(0.5, 1e-9))
  expect stance.tipping.inside.is_near(200.0, 1e-6)
}

test "a lean can still tip sideways, or be past its balance from the start" {
  :falls(:tips(sideways)) =
    outcome_of("force 500 0 -1000 on A B C D; lean c d") else panic("it tips")
  expect sideways.over == [2]

  :falls(:tips(backward)) =
    outcome_of("force 0 500 -1000 on A B C D; lean c d") else panic("it tips")
  expect backward.over == [2, 3] and backward.inside.is_near(-50.0, 1e-6)
}

test "a lean fails if the chair would have to go through the floor" {
  expect outcome_of("force 0 -10 -1000 on a b; lean c d") == :falls(:grounds(6))
}

test "a chair's own weight is a load" {
  design = reader.read_design(dining)
  loading = Loading.of(design, design.drawn_sections(), design.cases[0])
  :stands(stance) =
    on_all_feet(Frame.new(design), loading.as_points(Frame.new(design))) else panic("it stands")

  // The members' volumes, worked out by hand, come to 7.676 liters.
  expect (-stance.resultant.force.z / 9.80665).is_near(110.0 + 7.676 * 0.67, 0.01)
}

test "loads that overflow aren't reported as tipping" {
  design = stool_with("")
  huge = PointLoad { at: design.nodes[6].at, force: mechanics.up * -1e307 }
  expect on_all_feet(Frame.new(design), [huge]) fails Unsolvable {}
}
