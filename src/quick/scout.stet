// Finds the first of a group's sections with which the chair passes, with as little work as it can.
import parallel
import ../design { Design }
import ../frame { Frame }
import ../timber { Section, with_section }
import ./estimate
import ./model { Model }

pub type Scout { model: Model, sections: List<Section> }

// Starts from the chair as it was drawn.
pub fn Scout.new(design: Design, frame: Frame) -> Scout {
  Scout { model: Model.new(design, frame), sections: design.drawn_sections() }
}

// Returns the position of the first option that passes every case, and goes on from that chair next
// time. `passes` decides any that are too close to a limit for an estimate.
pub fn Scout.first_passing(
  edit self,
  group: Size,
  options: [Section],
  passes: pure fn([Section]) -> Bool,
) -> Size? {
  members = @model.design.groups[group]
  found = try parallel.find_where(options, option => {
    trial = with_section(@sections, members, option)
    chair = @model.chair(trial) else return passes(trial)
    verdict = estimate.judge(@model, chair).verdict
    verdict is :passes or (verdict is :unsure and passes(trial))
  })

  @sections = with_section(@sections, members, options[found])
  found
}
