// Whether the pieces at each joint are large enough for it, with some choice of sections.
import ./design { Design, Fitting, Mortise }
import ./timber { Section, Side }

pub spec fn every_joint_fits(design: Design, sections: [Section]) -> Bool {
  every fitting in design.fittings { is_fitted(fitting, sections) }
}

spec fn is_fitted(fitting: Fitting, sections: [Section]) -> Bool {
  member = sections.get(fitting.member) else return false
  (if fitting.least is some(least) { member.width >= least.width and member.depth >= least.depth })
    and if fitting.mortise is some(mortise) {
      sections.get(mortise.host) is some(host) and has_room(mortise, member, host)
    }
}

spec fn has_room(mortise: Mortise, member: Section, host: Section) -> Bool {
  (into, face) = if mortise.into is :width {
    (host.width, host.depth)
  } else {
    (host.depth, host.width)
  }

  across = if mortise.across is :width { member.width } else { member.depth }
  face >= across
    and into >= mortise.tenon.length + mortise.tenon.wall
    and if mortise.is_mitered { into >= 2 * mortise.tenon.length }
}

// The least that a piece can be. A tenon and its wall can add up to more than a Section holds.
pub data Needs { width: i128, depth: i128 }

fn Needs.are_met_by(self, section: Section) -> Bool {
  @width <= section.width and @depth <= section.depth
}

fn member_needs(least: Section) -> Needs { Needs { width: least.width, depth: least.depth } }

fn host_needs(mortise: Mortise, member: Section) -> Needs {
  length = i128(mortise.tenon.length)
  into = max(length + mortise.tenon.wall, if mortise.is_mitered { 2 * length } else { 0 })
  face = i128(member.size_of(mortise.across))
  match mortise.into {
    :width => Needs { width: into, depth: face }
    :depth => Needs { width: face, depth: into }
  }
}

pub fn all_fit(design: Design, sections: [Section]) -> Bool {
  claim result == every_joint_fits(design, sections)

  design.fittings.all(fitting => misfits_at(fitting, sections).is_empty())
}

// A piece that's too small for the joint that `member` has at `node`.
pub data Misfit { member: Size, node: Size, piece: Size, needs: Needs }

// Returns them in the joints' order, with a member before its host. No piece needs less than it
// has.
pub fn misfits(design: Design, sections: [Section]) -> List<Misfit> {
  claim result.is_empty() == every_joint_fits(design, sections)

  design.fittings.flat_map(fitting => misfits_at(fitting, sections))
}

fn misfits_at(fitting: Fitting, sections: [Section]) -> List<Misfit> {
  claim result.is_empty() == is_fitted(fitting, sections)

  var found = List<Misfit>()
  member = sections[fitting.member]
  if fitting.least is some(least)
      and misfit(fitting, fitting.member, member, member_needs(least)) is some(small) {
    found.push(small)
  }

  if fitting.mortise is some(mortise)
      and misfit(fitting, mortise.host, sections[mortise.host], host_needs(mortise, member))
        is some(small) {
    found.push(small)
  }

  found
}

fn misfit(fitting: Fitting, piece: Size, section: Section, least: Needs) -> Misfit? {
  if least.are_met_by(section) { return none }
  needs = Needs { width: max(least.width, section.width), depth: max(least.depth, section.depth) }
  Misfit { member: fitting.member, node: fitting.node, piece, needs }
}
