import random
import ../loading { Loading }
import ../samples
import ../stance

fn near(found: Lanes, lane: Size, expected: F64) -> Bool {
  found.of[lane].is_near(expected, 1e-7 * max(expected.abs(), 1.0))
}

test "each lane has the stance of its case" (seed: u32) {
  var rng = random.new(seed), design = samples.any_chair(edit rng, 4)
  for edit member in design.members { member.wood.density = 0.0 }
  frame = Frame.new(design)
  chosen: [Size; 8] = [3, 2, 1, 0, 0, 1, 2, 3]
  found = Cases.of(design, frame, chosen).stance(frame, Totals {})
  for lane, index in chosen {
    loads = Loading.of(design, design.drawn_sections(), design.cases[index]).as_points(frame)
    match stance.of_case(design, frame, design.cases[index], loads) {
      :falls(_) => expect found.steadiness.of[lane] < -1.0
      :stands(expected) => {
        expect found.steadiness.of[lane] > 1.0 and near(found.yaw, lane, expected.resultant.yaw)
        expect near(found.tilt.cos, lane, expected.tilt.cos)
          and near(found.tilt.sin, lane, expected.tilt.sin)
        expect (found.center.lane(lane).xy() - expected.resultant.center).length() < 1e-9
      }
    }
  }
}

fn verdict(loads: Str) -> Str {
  design = samples.stool_with(loads)
  frame = Frame.new(design)
  steadiness = Cases.of(design, frame, [0; 8]).stance(frame, Totals {}).steadiness.of[0]
  if steadiness > 1.0 { "stands" } else if steadiness < -1.0 { "falls" } else { "unsure" }
}

test verdict {
  "force 0 399.999 -1000 on left right"    => "stands"
  "force 0 400 -1000 on left right"        => "unsure"
  "force 0 400.001 -1000 on left right"    => "falls"
  "force 0 0 9 on A C"                     => "falls"
  "force 0 0 9 on A C; lean c d"           => "falls"
  "force 500 0 -1000 on A B C D; lean c d" => "falls"
  "force 0 500 -1000 on A B C D; lean c d" => "falls"
  "force 0 -10 -1000 on a b; lean c d"     => "falls"
  ""                                       => "unsure"
}
