// These tests put a section as near to its limit as a float allows, where an allowance for rounding
// that's too small would show, and so would a reason that rules out too much.
import random
import ../design { Load }
import ../mechanics { vec }
import ../named
import ../reader
import ../samples
import ../slimming

// What's raised until the chair fails. With `buckling`, the wood can't be crushed or sheared.
type Hazard = strength | buckling | tipping

fn under(hazard: Hazard, drawn: Design, amount: F64) -> Design {
  var design = copy drawn
  (design.safety, design.bow_limit) = (amount, drawn.bow_limit.map(limit => limit / amount))
  match hazard {
    :strength => {}
    :buckling => {
      design.bow_limit = none
      for edit member in design.members {
        (member.wood.bending, member.wood.crushing, member.wood.shear) = (1e9, 1e9, 1e9)
      }
    }
    :tipping => {
      (design.safety, design.bow_limit) = (1e-9, none)
      top = named.node(design, "top0")
      design.cases[0].loads.push(Load { on: :node(top), force: vec(30.0, 40.0, 0.0) * amount })
    }
  }

  design
}

// Returns two neighboring floats, of which the first passes and the second doesn't.
fn limit_of(passes: fn(F64) -> Bool) -> (F64, F64)? {
  var low = (1e-6).bits(), high = (1e6).bits()
  if not passes(F64.from_bits(low)) or passes(F64.from_bits(high)) { return none }
  while high - low > 1 {
    middle = low + (high - low) / 2
    if passes(F64.from_bits(middle)) { low = middle } else { high = middle }
  }

  (F64.from_bits(low), F64.from_bits(high))
}

// Whether a scout accepts the section, when it's watching for every weakness that there could be.
fn accepts(design: Design, frame: Frame, group: Size, section: Section) -> Bool {
  var scout = Scout.new(design, frame)
  for case in 0..design.cases.size {
    for member in 0..design.members.size {
      for feet in estimate.Feet.all {
        scout.weaknesses[group].push(Weakness { case, member, feet })
      }
    }
  }

  // A lone option wouldn't be screened.
  scout.first_passing(group, [section, section], trial => slimming.passes(design, frame, trial))
    is not none
}

fn group_to_try(hazard: Hazard, drawn: Design, edit rng: random.Rng) -> Size {
  if hazard == :buckling {
    named.slim_line(drawn, "leg0")
  } else {
    rng.below(drawn.slim_lines.size)
  }
}

fn expect_limit_of_report(hazard: Hazard, seed: u32) {
  var rng = random.new(seed)
  drawn = if rng.chance(0.5) {
    samples.awkward_chair(edit rng, 1)
  } else {
    samples.any_chair(edit rng, 1)
  }

  group = group_to_try(hazard, drawn, edit rng)
  section = Section { width: rng.between(3, 22), depth: rng.between(3, 22) }
  expect_same_limit(hazard, drawn, group, section)
}

fn expect_same_limit(hazard: Hazard, drawn: Design, group: Size, section: Section) {
  frame = Frame.new(drawn)
  sections = with_section(drawn.drawn_sections(), drawn.slim_lines[group], section)
  (most, too_much) =
    limit_of(amount => slimming.passes(under(hazard, drawn, amount), frame, sections)) else return
  expect accepts(under(hazard, drawn, most), frame, group, section)
  expect not accepts(under(hazard, drawn, too_much), frame, group, section)
}

test "a section that only just passes is kept, and one that only just fails isn't" (seed: u32) {
  set_time_limit(120s)
  expect_limit_of_report(:strength, seed)
}

test "the scout's limit is the report's, for legs that are about to buckle" (seed: u32) {
  set_time_limit(120s)
  expect_limit_of_report(:buckling, seed)
}

test "the scout's limit is the report's, for a chair that's about to tip" (seed: u32) {
  set_time_limit(120s)
  expect_limit_of_report(:tipping, seed)
}

test "the scout's limit is the report's, for a chair that's about to sway" (seed: u32) {
  set_time_limit(120s)
  var rng = random.new(seed)
  drawn = samples.swaying_chair(edit rng, 1)
  section = Section { width: rng.between(3, 22), depth: rng.between(3, 22) }
  expect_same_limit(:strength, drawn, rng.below(drawn.slim_lines.size), section)
}

test "the scout's limit is the report's, when three corners of the outline are nearly in line" {
  set_time_limit(120s)
  expect_limit_of_report(:strength, 3339)
  design = samples.five_footed(ahead: each(1.0, 1e-3, 1e-9))
  side_rails = named.slim_line(design, "side-rail-l")
  expect_same_limit(:strength, design, side_rails, Section { width: 14, depth: 68 })
}

// On such a chair a report's own solve can be the rougher one, or be refused. A size that's wrongly
// accepted for that is caught by the last full solve, but nothing else would catch one that's lost.
fn expect_kept_on_touchy_chair(hazard: Hazard, seed: u32, is_top_heavy: Bool = false) {
  var rng = random.new(seed), drawn = samples.touchy_chair(edit rng, 1)
  if is_top_heavy { drawn = samples.top_heavy(drawn, edit rng) }
  frame = Frame.new(drawn) catch _ { return }
  group = group_to_try(hazard, drawn, edit rng)
  section = Section { width: rng.between(3, 22), depth: rng.between(3, 22) }
  sections = with_section(drawn.drawn_sections(), drawn.slim_lines[group], section)
  (most, _) =
    limit_of(amount => slimming.passes(under(hazard, drawn, amount), frame, sections)) else return
  expect accepts(under(hazard, drawn, most), frame, group, section)
}

test "a section that only just passes is kept on a chair that magnifies rounding" (
  hazard: Hazard,
  seed: u32,
) {
  set_time_limit(120s)
  expect_kept_on_touchy_chair(hazard, seed)
}

test "a section that almost sways is kept on a chair that magnifies rounding" (seed: u32) {
  set_time_limit(120s)
  expect_kept_on_touchy_chair(:strength, seed, is_top_heavy: true)
}

test "a section that only just passes is kept where the allowance used to be too small" {
  set_time_limit(120s)
  expect_kept_on_touchy_chair(:buckling, each(1279, 2971, 2983, 4651, 21_526, 25_348, 49_222))
}

// A scout that was always unsure would pass the tests above, and be as slow as the plain search.
test "an ordinary chair needs no full solve, and the screen rules out each size that fails" {
  design = each(reader.read_design(samples.dining), samples.five_footed(ahead: 50.0))
  frame = Frame.new(design)
  side_rails = named.slim_line(design, "side-rail-l")
  options = List.filled_by(55, i => Section { width: 16, depth: 16 + i })
  var scout = Scout.new(design, frame)
  chair = copy scout.current.chair else panic("the chair is sound")
  (model, rounding) = (Model.new(design, frame), copy scout.current.rounding)
  found = scout.first_passing(side_rails, options, _ => panic("it needs no full solve"))
    else panic("a deep rail passes")

  influence = Influence.new(model, chair, design.slim_lines[side_rails], [])
  var screen = Screen.new(model, chair, rounding, influence)
  for weakness in scout.weaknesses[side_rails] { screen.watch(weakness) }
  expect found > 40 and scout.weaknesses[side_rails].size < 5
  expect first_left(screen, options, edit scout.space.workers) == found
}
