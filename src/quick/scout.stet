// Finds the first of a group's sections with which the chair passes, with as little work as it can.
//
// A screen rules out nearly all of the sections. One that's left is judged in every case, and if it
// fails, the screen learns why. Only one that's too close to a limit gets a report's full solve.
import parallel
import ../design { Design }
import ../frame { Frame }
import ../lanes { lane_count }
import ../timber { Section, with_section }
import ./estimate { Verdict, Weakness }
import ./legs
import ./model { Chair, Model }
import ./screen { Batch, Screen }

pub type Scout {
  model: Model,
  current: Trial,
  workers: List<Worker>,
  weaknesses: List<List<Weakness>>,  // Those that each group's sections have had.
}

// A choice of sections, and the estimate for it. There's no chair if it couldn't be factored.
data Trial { sections: List<Section>, chair: Chair?, verdict: Verdict, rounding: F64 }

fn Trial.of(model: Model, take sections: List<Section>) -> Trial {
  chair = model.chair(sections)
    else return Trial { sections, chair: none, verdict: :unsure, rounding: F64.nan() }
  judgment = estimate.judge(model, chair)
  Trial { sections, chair, verdict: judgment.verdict, rounding: judgment.rounding }
}

fn Trial.passes(self, in_full: pure fn([Section]) -> Bool) -> Bool {
  @verdict is :passes or (@verdict is :unsure and in_full(@sections))
}

// Starts from the chair as it was drawn.
pub fn Scout.new(design: Design, frame: Frame) -> Scout {
  model = Model.new(design, frame)
  current = Trial.of(model, design.drawn_sections())
  workers = List.filled(worker_count, Worker { batch: Batch.new(model) })
  Scout { model, current, workers, weaknesses: List.filled(design.groups.size, List<Weakness>()) }
}

// Returns the position of the first option that passes every case, and goes on from that chair next
// time. `passes` decides any that are too close to a limit for an estimate.
pub fn Scout.first_passing(
  edit self,
  group: Size,
  options: [Section],
  passes: pure fn([Section]) -> Bool,
) -> Size? {
  members = @model.design.groups[group]
  left = if @current.chair is some(chair) {
    legs.strong_enough(@model, chair, members, options)
  } else {
    copy options
  }

  (found, trial) = try if @current.chair is some(chair)
      and is_worth_a_screen(@model, members, left.size) {
    screen = Screen.new(@model, chair, @current.rounding, members)
    search_screened(screen, @current.sections, left, edit @weaknesses[group], edit @workers, passes)
  } else {
    @search_each(members, left, passes)
  }

  @current = trial
  options.find(left[found])
}

// A screen's work for each section grows as the cube of the group's spans. The factor is measured.
fn is_worth_a_screen(model: Model, members: [Size], option_count: Size) -> Bool {
  spans = F64(members.sum(member => model.frame.spans_of(member).size))
  estimate_work = F64(model.pattern.block_count()) * F64(model.panels.size + 1)
  option_count > 1 and spans * spans * spans < 40.0 * estimate_work
}

fn Scout.search_each(
  self,
  members: [Size],
  options: [Section],
  passes: pure fn([Section]) -> Bool,
) -> (Size, Trial)? {
  found = try parallel.find_where(options, option => {
    Trial.of(@model, with_section(@current.sections, members, option)).passes(passes)
  })

  (found, Trial.of(@model, with_section(@current.sections, members, options[found])))
}

fn search_screened(
  take new_screen: Screen,
  sections: [Section],
  options: [Section],
  edit weaknesses: List<Weakness>,
  edit workers: [Worker],
  passes: pure fn([Section]) -> Bool,
) -> (Size, Trial)? {
  var screen = take new_screen, at: Size = 0
  for weakness in weaknesses { screen.watch(weakness) }
  while first_left(screen, options[at..], edit workers) is some(skipped) {
    at += skipped
    trial = Trial.of(screen.model, with_section(sections, screen.influence.members, options[at]))
    if trial.passes(passes) { return (at, trial) }
    if trial.verdict is :has(weakness) and not weaknesses.has(weakness) {
      weaknesses.push(weakness)
      screen.watch(weakness)
    }

    at += 1
  }

  none
}

// The workers take turns of eight sections, and compare notes after each wave. A search is too
// brief to gain from more of them.
const worker_count = 4
const wave_size = 12 * worker_count * lane_count

// `left` is the first section of its own that it couldn't rule out.
data Worker { batch: Batch, left: Size? = none }

fn first_left(screen: Screen, options: [Section], edit workers: [Worker]) -> Size? {
  for start in 0..options.size by wave_size {
    wave = options[start..].first_items(wave_size)
    workers.parallel_each((index, edit worker) => {
      worker.left = none
      for first in index * lane_count..wave.size by worker_count * lane_count {
        lane =
          screen.first_left(wave[first..].first_items(lane_count), edit worker.batch) else continue
        worker.left = first + lane
        break
      }
    })

    if workers.filter_map(worker => worker.left).min() is some(left) { return start + left }
  }

  none
}
