// The lengths to saw, which allow for shoulders and tenons.
import ./design { Design }
import ./timber { Section }

// A member with no tenon has no shoulders.
pub data Lengths { shoulders: F64?, blank: F64 }

// Returns each member's lengths, for these sections.
pub fn lengths(design: Design, sections: [Section]) -> List<Lengths> {
  var all =
    design.members.map(member => Lengths { shoulders: none, blank: design.length_of(member) })
  var run_ons = List.filled(design.nodes.size, 0.0)
  for fitting in design.fittings {
    mortise = fitting.mortise else continue
    inset = F64(sections[mortise.host].size_of(mortise.into)) / 2.0 / mortise.cosine
    edit own = all[fitting.member]
    own.shoulders = (own.shoulders else design.length_of(design.members[fitting.member])) - inset
    own.blank += F64(mortise.tenon.length) - inset

    // If the host ends here, it runs on by the most that any member entering it calls for.
    host = design.members[mortise.host]
    run_on = F64(sections[fitting.member].size_of(mortise.across.other())) / 2.0
    if (host.nodes.first() == fitting.node or host.nodes.last() == fitting.node)
        and run_on > run_ons[fitting.node] {
      all[mortise.host].blank += run_on - run_ons[fitting.node]
      run_ons[fitting.node] = run_on
    }
  }

  all
}
