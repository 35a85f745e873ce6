import random
import ./check
import ./reader
import ./samples { stool, stool_with }

test "the case that's named is the first that takes the least push, whichever way" (seed: u32) {
  // The stool is square, so cases that are pushed in different directions often tie.
  var rng = random.new(seed), loads = "force 0 0 -2000 on A B C D", pushes: List<Int> = [800]
  for case in 1..6 {
    (weight, shove) = (250 * rng.between(1, 3), 30 * rng.below(3))
    level = ["{shove} 0", "{-shove} 0", "0 {shove}", "0 {-shove}"][rng.below(4)]
    loads.add("; case {case}; force {level} {-weight} on A B C D")
    pushes.push(weight * 200 / 500 - shove)
  }

  least = pushes.find_min_by(push => push) else panic("there are cases")
  expect check.run(stool_with(loads), every_case: false).text
    .contains("It's nearest to tipping in the case {least}.\n")
}

// With rails of 8x16, it sways under 3,480 N. A bow limit sets the list's lowest margin.
fn swaying_line(loads: Str) -> Text? {
  design = reader.read_design(stool.replace("air 20x40", "air 8x16") + loads.replace(";", "\n"))
  verdict = check.run(design, every_case: false)
  expect verdict.passes
  verdict.text.lines().first_where(line => line.contains("swaying")).map(line => "{line.trim()}")
}

test "the worst margin against swaying is given, with the first case that has it as printed" {
  newtons = [400, 1200, 900, 1380, 1385, 1380, 1000]
  loads =
    List.filled_by(newtons.size, i => "case {i}; force 0 0 {-newtons[i]} on A B C D").join(";")
  expect swaying_line(loads) == "Its margin against swaying is 20%, in the case 3."
}

test "it's only given if it's lower than every margin in the list, as those are printed" {
  // That's the sag of a rail with 10 N on it.
  sag = 5.0 * 10.0 * 6.4e7 / (384.0 * 3.2768e7) + 500.0 / 96_000.0
  loads = "case a; force 0 0 -1380 on A B C D; case b; force 0 0 -40 on front right back left"
  (spare, is_given) = each((0.2101, true), (0.2099, false), (0.2001, false), (0.001, false))
  expect (swaying_line("{loads}; bow-limit {sag / (1.0 - spare)}") is not none) == is_given
}

test "a joint's margin counts as one of those" {
  loads = "case a; force 0 0 -1380 on A B C D; case b; force 0 0 -40 on front right back left"
  weak = stool.replace("air 20x40", "air 8x16").replace("shear=5000", "shear={each(70, 90)}")
  text = check.run(reader.read_design(weak + loads.replace(";", "\n")), every_case: false).text
  expect text.contains("swaying") == weak.contains("shear=90")
}
