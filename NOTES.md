# Notes

## Open questions
SPEC.md is a brief, so these were decided here. The owner may want them otherwise.

- **How does the sitter hold a lean's tilt, in the check for swaying?** By balance alone. That
  leaves out turning about the two feet, and stiffens the frame in no other way, so it can still
  twist with one back leg falling forward and the other backward. A sitter who gripped it would
  stiffen it more, and holding the tilt at one node would give lower margins.
- **Are the forces worked out again with the feet held, for that check?** No. The pushes and pulls
  are the report's, from a floor that lets the legs spread, and the feet are only held as it buckles.
- **Can a foot that's 10 mm or more inside a lean's line sag back onto the floor?** It's taken not
  to, since the chair counts as rigid when it's tilted. At a tilt of 3° such a foot only rises by
  half a millimeter, so on a long bench it could. The report gives the tilt, but no warning.
- **Should a leg be kept large enough for its mortises?** It isn't. If the example's legs are slimmed
  first, they're cut to 20x20 and still hold 25x70 rails at full strength. The owner has put this off
  until a file can give the figures, such as the least piece that each joint can go into.

## Rules that must always hold
1. The floor's forces on the feet balance the loads, to within a millionth of those loads.
2. A frame that can move freely is called unstable, and never gets margins or a cutting list.
3. A chair with an overloaded member or joint, or one that tips, is never said to pass.
4. I'm only told to cut a member slimmer if the whole chair, with all the suggested sizes
   together, passes every load case.
5. Every suggested width and depth is on my stock list, and no larger than I drew it.
6. A mistake in my file is refused, and never guessed at or skipped.
7. I'm only told that no smaller stock size passes if a full solve has refused each one, for each
   `slim` line with the others as drawn.
8. No foot that's on the floor is left out of a lean without my being told.
9. A chair that would sway over in any case is never said to pass, as drawn or as cut.

## Other rules
- A chair that fails as drawn isn't slimmed, and gets no cutting list.
- A case in which the chair falls gets no forces. A load exactly over the edge of the feet tips it.
- The sitter's balance holds a chair up on two legs. A lean tilts the chair until its loads balance
  over those two feet, and isn't reported as unstable for that.
- The floor grips just enough. It never holds a foot down or keeps the legs from spreading, and each
  foot takes sideways load in proportion to the weight on it. Four or more feet share the weight so
  as to leave the least energy in the frame. That isn't always the worst floor.
- A case may have no loads, and then checks the chair's own weight.
- Forces are printed for the drawn sizes. The cutting list's margins are for the sizes to cut.
- The case that's "nearest to tipping" is the one that takes the least push at the top, as cut and
  before it's rounded to a newton. Of equals it's the first.
- Margins are rounded down, and lengths up.
- A member's margin is its worst of three: stress along the grain plus buckling, shear with torsion,
  and bow. Tension is set against the crushing strength. Bow has no safety factor.
- Bow is the farthest that any point of a member moves, in any direction, from where it would be if
  the member only turned and stretched with its two ends.
- A member buckles over its whole length, or twice that if it's an upright or an end has no joint.
- In the check for swaying, a foot carries weight if it has more than a millionth of it. If those
  feet happen to be in one line, rocking on them isn't swaying, just as in a lean.
- Margins against swaying are compared as they're printed, with each other and with the cutting
  list's. Of equal cases, the first is named.
- A member that would buckle between two nodes counts as swaying too, if it isn't overloaded.
- A joint's pull, shear, moment and twist each use part of it, and the parts are added. A push
  doesn't count against a glued joint, but does against a pin.
- A joint's ratings are for a stated size, and shrink with its member. They never grow, and don't
  follow the size of the piece with the mortise.
- On a member below the rated size, pull and shear ratings shrink with its area, the moment with
  width × depth², and the twist with its area and whichever side shrank more.
- A frame has to keep its shape when it's picked up, and have three feet that aren't in line. A node
  at which every member is pinned can usually spin, which counts as unstable, so leave one member
  there without a joint.
- A frame also counts as free to move if, in some way of moving, its pins leave it a
  hundred-thousandth of the stiffness that glue would. So rounding doesn't hide that it folds.
- A lean fails if the load is already beyond the two feet, lands outside them sideways, or would only
  balance with part of the chair in the floor. Its two feet can't have others on both sides.
- A `slim` line's members get one section, which has to fit in each as it was drawn. If none passes,
  they stay as drawn, even if they're unlike.
- Of two sections with the same area, the deeper is tried first.
- "No smaller stock size passes" waits for a full solve of each smaller size, so a chair that can't
  be slimmed at all takes longer than one that can.
- If the floor's forces never settle, the file is refused as one that can't be solved accurately.
- A part that's named twice on one load's line takes two shares of it.
- Two nodes can't be in the same place, every node needs a member, every joint needs a second
  member at its node, and a file needs a case.
- Two members can't both run straight from one node to the same other node, in either direction,
  even as part of a longer member. A member that goes through other nodes on the way counts if
  they're in line, to a millionth of a millimeter.
- Lines end with LF or CR LF. Any other kind of line break within a line is refused.
