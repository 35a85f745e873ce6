# Notes

## Open questions
None.

## Rules that must always hold
1. The floor's forces on the feet balance the loads, to within a millionth of those loads.
2. A frame that can move freely is called unstable, and never gets margins or a cutting list.
3. A chair is never said to pass, as drawn or as cut, if in any case it would tip, sway over or have
   an overloaded member or joint, whether its feet slide or are held.
4. I only get a cutting list if, with all of its sizes together, the whole chair passes every case
   and every joint fits.
5. Every suggested width and depth is on my stock list, and no larger than I drew it.
6. A mistake in my file is refused, and never guessed at or skipped.
7. I'm only told that no smaller stock size passes if each one leaves a joint that doesn't fit, or a
   full solve has refused it, for each `slim` line with the others as drawn.
8. No foot that's on the floor is left out of a lean without my being told.
9. The members on a `flush` line have one depth in the cutting list, or I'm told that they weren't
   made flush. Adding a line after the others never costs me one that was flush without it.
10. A member that doesn't bend or twist has no bow, however it swings on its pins.

## Other rules
These are the ones that neither SPEC.md nor README.md gives.

### The file
- Lines end with LF or CR LF. Any other kind of line break within a line is refused.
- Two nodes can't be in the same place, every node needs a member, every joint needs a second
  member at its node, and a file needs a case.
- A case may have no loads, and then checks the chair's own weight. A part that's named twice on one
  load's line takes two shares of it.
- Two members run straight between the same two nodes in either direction, and even as part of a
  longer member. One that goes through other nodes on the way counts if they're in line, to a
  millionth of a millimeter.
- A member's twists add up along it, each with its sign, and even a square one is refused for them. A
  member that doubles straight back isn't twisted there. The refusal names each `deep=` that would be
  accepted, or says that none would.

### Standing, leaning and swaying
- A frame has to keep its shape when it's picked up, and have three feet that aren't in line. A node
  at which every member is pinned can usually spin, which counts as unstable, so leave one member
  there without a joint. A frame also counts as free to move if, in some way of moving, its pins leave
  it a hundred-thousandth of the stiffness that glue would, so rounding doesn't hide that it folds.
- A load exactly over the edge of the feet tips the chair. A case in which it falls gets no forces.
- The floor that lets the legs spread grips just enough. It never holds a foot down, and each foot
  takes sideways load in proportion to the weight on it. Four or more feet share the weight so as to
  leave the least energy in the frame.
- Held feet can still turn, and rise or sink.
- If the floor's forces never settle, the file is refused as one that can't be solved accurately.
- In a lean, the sitter holds the tilt by balance alone. So turning about the two feet is neither
  unstable nor swaying, but nothing else is stiffened, and the frame can still twist on its two legs.
  A lean fails if the load is already beyond the two feet, lands outside them sideways, or would only
  balance with part of the chair in the floor. Its two feet can't have others on both sides, and the
  chair counts as rigid as it's tilted.
- The check for swaying takes its pushes and pulls from the floor that lets the legs spread. As the
  frame buckles, the feet with more than a millionth of the weight stay put, and if those happen to be
  in one line, rocking on them isn't swaying. A member that would buckle between two nodes counts as
  swaying too, if it isn't overloaded.

### Margins
- A member's margin is its worst of three: stress along the grain plus buckling, shear with torsion,
  and bow. Tension is set against the crushing strength. A member buckles over its whole length, or
  twice that if it's an upright or an end has no joint.
- Bow is the farthest that any point of a member moves, in any direction, from where it would be if
  the member only turned and stretched with its two ends. Its swing about the line between them is the
  mean of its own two ends' turns, which at a pin needn't be the node's. Bow has no safety factor.
- A joint's pull, shear, moment and twist each use part of it, and the parts are added. A push
  doesn't count against a glued joint, but does against a pin.
- A joint's ratings shrink with a member that's below their stated size: pull and shear with its
  area, the moment with width × depth², and the twist with its area and whichever side shrank more.
  They never grow, and don't follow the size of the piece with the mortise.
- Margins against swaying and with the feet held are compared as they're printed, between cases and
  with the cutting list's. Of equals, the first case is named, and then the first in the tables'
  order, with members before joints.
- The case that's "nearest to tipping" is the one that takes the least push at the top, as cut and
  before it's rounded to a newton. Of equals it's the first.

### Tenons and lengths
- A tenon is at least 1 mm long. A joint with a `least` and no tenon needs no host. Any two tenons at
  one node need room for a miter, whichever sides they enter from and however short they are.
- Directions count as tied, and a tenon as at 30°, to within a billionth.
- If the line across a host's bend runs along its `deep` axis, its depth there is in the plane of the
  bend, as it is on either side. If those two nodes are too close to give a line, a tenon is refused.
- A host's `needs` is for its member as drawn, even one that's below its `least`. So enlarging that
  member can show that its host is too small as well.
- `shoulders` runs along the center line from one host's surface to the other's, even if a rail is
  both splayed and skewed, so a slanting shoulder's long edge is longer. The angle that counts is the
  one between the member and the size that it goes into. A member with one tenon has nothing between
  its shoulders if all of it is inside its host.
- Lengths are rounded up, but for `shoulders`. A `blank` is worked out from the shoulders before
  they're rounded, and neither its tenons nor a host's run-on grow with the angle.

### Slimming and flush lines
- A `slim` line's section has to fit in each of its members as drawn. Of two with the same area, the
  deeper is tried first. If none passes, the members stay as drawn, even if they're unlike.
- `flush` lines are settled in the file's order, each as if it were the last. It's tried with all the
  lines above it that could be cut, and failing that with those already taken, so the earlier of two
  that clash is kept. One that's refused is tried again once another has been taken, since that may
  have made room for it. `Not made flush` never gives a reason.
- A `flush` line may put a member back to just the size that it was drawn, even if that's not in
  stock. If every member is put back, nothing follows "The frame weighs 2.87 kg." Smaller sizes did
  pass, so rule 7 forbids saying that none does.
- A `flush` line that splits a `slim` line is refused by its own number, even if it comes first. The
  member that's named is the first that it leaves out of the first such `slim` line.
