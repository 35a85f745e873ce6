// Finds the positions of a design's parts by their names. Several names have spaces between them.
import ./design { Design }

pub fn node(design: Design, name: Str) -> Size {
  design.nodes.find_where(it => it.name == name) else panic("there's such a node")
}

pub fn nodes(design: Design, names: Str) -> List<Size> {
  names.words().map(name => node(design, name))
}

pub fn member(design: Design, name: Str) -> Size {
  design.members.find_where(it => it.name == name) else panic("there's such a member")
}

pub fn members(design: Design, names: Str) -> List<Size> {
  names.words().map(name => member(design, name))
}

// Returns the slim line that a member is on.
pub fn slim_line(design: Design, name: Str) -> Size {
  design.slim_lines.find_where(line => line.has(member(design, name)))
    else panic("it's on a slim line")
}
