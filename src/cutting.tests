import random
import ./check
import ./samples { stool_with }

test "the case that's named is the first that takes the least push, whichever way" (seed: u32) {
  // The stool is square, so cases that are pushed in different directions often tie.
  var rng = random.new(seed), loads = "force 0 0 -2000 on A B C D", pushes: List<Int> = [800]
  for case in 1..6 {
    (weight, shove) = (250 * rng.between(1, 3), 30 * rng.below(3))
    level = ["{shove} 0", "{-shove} 0", "0 {shove}", "0 {-shove}"][rng.below(4)]
    loads.add("; case {case}; force {level} {-weight} on A B C D")
    pushes.push(weight * 200 / 500 - shove)
  }

  least = pushes.find_min_by(push => push) else panic("there are cases")
  expect check.run(stool_with(loads), every_case: false).text
    .contains("It's nearest to tipping in the case {least}.\n")
}
