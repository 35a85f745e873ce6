// Finds the first of a group's sections with which the chair passes, with as little work as it can.
//
// A screen rules out nearly all of the sections. One that's left is judged in every case, and if it
// fails, the screen learns why. Only one that's too close to a limit gets a report's full solve.
import parallel
import ../design { Design }
import ../frame { Frame }
import ../lanes { lane_count }
import ../timber { Section, with_section }
import ./estimate { Judge, Verdict, Weakness }
import ./influence { Effects, Influence }
import ./legs
import ./model { Chair, Model }
import ./screen { Batch, Screen }

pub type Scout {
  model: Model,
  current: Trial,
  space: Space,
  weaknesses: List<List<Weakness>>,  // Those that each group's sections have had.
}

// What's kept from one group to the next, only to save allocating it.
data Space { judge: Judge, workers: List<Worker>, effects: List<Effects> = [] }

// A choice of sections, and the estimate for it. There's no chair if it couldn't be factored.
data Trial { sections: List<Section>, chair: Chair?, verdict: Verdict, rounding: F64 }

fn Trial.of(model: Model, take sections: List<Section>, edit judge: Judge) -> Trial {
  chair = model.chair(sections)
    else return Trial { sections, chair: none, verdict: :unsure, rounding: F64.nan() }
  judgment = judge.judge(model, chair)
  Trial { sections, chair, verdict: judgment.verdict, rounding: judgment.rounding }
}

fn Trial.alone(model: Model, take sections: List<Section>) -> Trial {
  var judge = Judge.new(model)
  Trial.of(model, sections, edit judge)
}

fn Trial.passes(self, in_full: pure fn([Section]) -> Bool) -> Bool {
  @verdict is :passes or (@verdict is :unsure and in_full(@sections))
}

// Starts from the chair as it was drawn.
pub fn Scout.new(design: Design, frame: Frame) -> Scout {
  model = Model.new(design, frame)
  var judge = Judge.new(model)
  current = Trial.of(model, design.drawn_sections(), edit judge)
  workers = List.filled(worker_count, Worker { batch: Batch.new(model) })
  Scout {
    model,
    current,
    space: Space { judge, workers },
    weaknesses: List.filled(design.slim_lines.size, List<Weakness>()),
  }
}

// Returns the position of the first option that passes every case, and goes on from that chair next
// time. `passes` decides any that are too close to a limit for an estimate.
pub fn Scout.first_passing(
  edit self,
  group: Size,
  options: [Section],
  passes: pure fn([Section]) -> Bool,
) -> Size? {
  (section, trial) = try @search(group, options, passes)
  @current = trial
  options.find(section)
}

fn Scout.search(
  edit self,
  group: Size,
  options: [Section],
  passes: pure fn([Section]) -> Bool,
) -> (Section, Trial)? {
  members = @model.design.slim_lines[group]
  sections = @current.sections
  chair = @current.chair else return search_each(@model, sections, members, options, passes)
  left = legs.strong_enough(@model, chair, members, options)
  if left.size < 2 or not is_worth_a_screen(@model, members, @current.rounding) {
    return search_each(@model, sections, members, left, passes)
  }

  influence = Influence.new(@model, chair, members, replace(edit @space.effects, []))
  screen = Screen.new(@model, chair, @current.rounding, influence)
  found = search_screened(screen, sections, left, edit @weaknesses[group], edit @space, passes)
  @space.effects = influence.into_space()
  found
}

// A screen's work for each section grows as the cube of the group's spans. An estimate's grows with
// its matrix's blocks, which it goes through to factor them and again for each panel of cases. One
// such block is taken to cost as much as this many units of that cube.
const block_cost = 40.0

// A screen is seldom sure of anything if the forces in the chair that it starts from may be wrong
// by this part of the loads.
const too_rough_to_screen = 1e-7

fn is_worth_a_screen(model: Model, members: [Size], rounding: F64) -> Bool {
  spans = F64(members.sum(member => model.frame.spans_of(member).size))
  estimate_work = F64(model.pattern.block_count()) * F64(model.panels.size + 1)
  spans * spans * spans < block_cost * estimate_work and rounding < too_rough_to_screen
}

fn search_each(
  model: Model,
  sections: [Section],
  members: [Size],
  options: [Section],
  passes: pure fn([Section]) -> Bool,
) -> (Section, Trial)? {
  found = try parallel.find_where(options, option => {
    Trial.alone(model, with_section(sections, members, option)).passes(passes)
  })

  (options[found], Trial.alone(model, with_section(sections, members, options[found])))
}

fn search_screened(
  take new_screen: Screen,
  sections: [Section],
  options: [Section],
  edit weaknesses: List<Weakness>,
  edit space: Space,
  passes: pure fn([Section]) -> Bool,
) -> (Section, Trial)? {
  var screen = take new_screen, at: Size = 0
  for weakness in weaknesses { screen.watch(weakness) }
  while first_left(screen, options[at..], edit space.workers) is some(skipped) {
    at += skipped
    trial = Trial.of(
      screen.model,
      with_section(sections, screen.influence.members, options[at]),
      edit space.judge,
    )
    if trial.passes(passes) { return (options[at], trial) }
    if trial.verdict is :has(weakness) and not weaknesses.has(weakness) {
      weaknesses.push(weakness)
      screen.watch(weakness)
    }

    at += 1
  }

  none
}

// The workers take turns of eight sections, and compare notes after each wave. A search is too
// brief to gain from more of them.
const worker_count = 4
const wave_size = 12 * worker_count * lane_count

// `left` is the first section of its own that it couldn't rule out.
data Worker { batch: Batch, left: Size? = none }

fn first_left(screen: Screen, options: [Section], edit workers: [Worker]) -> Size? {
  for start in 0..options.size by wave_size {
    wave = options[start..].first_items(wave_size)
    workers.parallel_each((index, edit worker) => {
      worker.left = none
      for first in index * lane_count..wave.size by worker_count * lane_count {
        lane =
          screen.first_left(wave[first..].first_items(lane_count), edit worker.batch) else continue
        worker.left = first + lane
        break
      }
    })

    if workers.filter_map(worker => worker.left).min() is some(left) { return start + left }
  }

  none
}
