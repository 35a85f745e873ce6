# chaircheck

Solves a wooden chair as a frame of beams. It finds overloaded members and joints, and loads that tip
the chair or sway it over, then tries smaller stock sizes and prints a cutting list with the margins
that remain.

    stet build -o tmp/chaircheck
    tmp/chaircheck examples/dining.chair

With no file it reads standard input. `--every-case` lists the members and joints in each case, and
not just in their worst. It exits with 0 if the chair passes, 1 if it's overloaded, falls, sways, is
unstable or has a joint that doesn't fit, 2 if the file can't be checked, and 3 if the report can't
be written.

The example's report has these lines, among others:

    Case leaning on two legs: passes
      It balances on foot-bl and foot-br at a tilt of 20.0°.

    Cutting list, with lengths from node to node
      member       wood  length  cut    drawn  margin  limit     joint margin
      side-rail-l  ash      411  16x63  25x70     87%  bending             0%
      front-rail   ash      440  16x56  25x70     84%  bending             6%

A margin is the part of a limit that's still unused, after your safety factor. Below 0% is an
overload. Lengths are along center lines. To get the lengths to saw, give your joints their
[tenons](#mortises-and-tenons).

A case also fails if the whole frame would buckle under the safety factor times its loads, from the
push and pull along the members. For that check, each foot that carries weight stays where it is and
is free to turn, and the loads keep their directions. In a lean the sitter holds the tilt. The margin
is one, less the safety factor divided by the multiple of the loads at which it buckles.

    Case standing: SWAYS, with a margin of -26%

A case that has an overload too is headed `OVERLOADS`. If the worst margin against swaying, as cut, is
lower than every margin in the cutting list, it's given below the frame's weight:

    Its margin against swaying is 18%, in the case standing.

The floor in those tables lets the legs spread, but a real one may not. So each case that passes is
checked once more **with its feet held,** leans included. Each foot keeps its upward force, and those
with more than a millionth of the weight can't slide, whatever sideways force that takes. Every member
and joint has to hold that way too, as drawn and with any sizes that `slim` or `flush` gives. A case
that fails only this way fails the chair, and names its worst member or joint:

    Case sitting: OVERLOADS front at top-a with its feet held, with a margin of -261%

If the worst margin with the feet held, as cut, is lower than every margin in the cutting list's rows,
it's given below the frame's weight:

    With its feet held, front at top-a has a margin of 11%, in the case sitting.

Nothing else in the report has the feet held. Tipping, swaying and the figures in every table, the
cutting list's too, are for the floor that lets the legs spread.

## Describing a chair

Start from [examples/dining.chair](examples/dining.chair). Lengths are in mm. z points up, y points
toward the back, and every node at z = 0 is a foot. `#` begins a comment. Declare a name before you
use it.

| Line | Meaning |
|-|-|
| `wood NAME elasticity= rigidity= bending= crushing= shear= density=` | Young's and shear moduli and three strengths in MPa, and kg/m³. |
| `joint NAME size=WxD moment= twist= pull= shear=` | What a glued joint can take on a member of that size, in N·m and N. `moment` is bending in the member's depth, and `twist` is torque with sideways bending. |
| `pin NAME size=WxD twist= pull= shear=` | A joint that passes on torque, but no bending. |
| `… tenon=MM wall=MM least=WxD` | Optional, on a `joint` or a `pin`. See [Mortises and tenons](#mortises-and-tenons). |
| `safety FACTOR` | Required. Forces are multiplied by it before they're set against a strength. |
| `bow-limit MM` | Optional. How far any member may bend away from its ends. |
| `node NAME X Y Z` | A point on the center lines. One that's above the floor by less than 1 mm is refused, since it would carry nothing. |
| `member NAME WOOD WxD NODE[:JOINT] ... NODE[:JOINT]` | One piece, through two or more nodes. Where members meet, all but one need a joint. No two can run straight between the same two nodes. Depth is along z in a rail and y in an upright, unless you add `deep=x`, `y` or `z`. A bent member is refused if that would twist its section by more than 30° between any two of its spans. |
| `stock MM...` | The sizes that you can cut. Any two make a section. |
| `slim MEMBER...` | Try smaller sizes for these, and keep them alike. Earlier lines get first choice. |
| `flush MEMBER MEMBER...` | Once slimming is done, give these the greatest depth among them. See [Flush rails](#flush-rails). |
| `case NAME` | Begins a load case. The chair's own weight is always added. |
| `weight KG on PART...` | Shared equally among the nodes and members named, and spread along each member. |
| `force X Y Z on PART...` | The same for a force in N, in the room's axes. |
| `lean FOOT FOOT` | Tilts the chair on two feet until this case's loads balance over them. The file is refused if another foot is less than 10 mm from the line through those two, between them or beyond them. |

Going round a bend isn't twisting, and a half turn at a bend counts as none. A flat hoop whose depth
is across its plane, or in it, has no twist at all. If you're told to try another `deep=`, check
which of the member's two sizes should now be its depth.

It assumes small, steady, elastic movements, and a floor that grips enough to stop the chair from
sliding away. It leaves out impact, creep and loose joints, so choose a safety factor that covers
those. No safety factor leaves **room for the mortises.** Unless its joints have a `tenon`, a leg on
a `slim` line may be cut thinner than the rails it holds.

A hard twist can give a chair two ways to rest, if its feet aren't on one circle. Only the one that's
found first is checked, though the other can have twice the largest moment.

[NOTES.md](NOTES.md) has the finer rules.

## Mortises and tenons

[examples/tenoned.chair](examples/tenoned.chair) has this joint:

    joint tenon size=25x70 moment=300 twist=90 pull=5000 shear=7000 tenon=20 wall=6 least=18x40

| In whole mm | Meaning |
|-|-|
| `tenon=20` | How far the member goes into its host, which is the member with no joint at that node. |
| `wall=6` | The wood to leave beyond the tenon's end. It's 0 if left out, and needs a `tenon`. |
| `least=18x40` | The least width and depth of a member with this joint, tenon or not. |

A tenon goes *into* its host's width or depth, whichever points more nearly along the member. The
host's other size is its *face*. Of the member's width and depth, the one that points more nearly
along that face lies *across* it. Ties go to the width. At a bend, the host's direction is the line
between the nodes on either side. A joint fits if all of these hold:

- The member is at least `least`, both ways.
- The face is at least the size that lies across it.
- The size that it goes into is at least the tenon plus the wall. If another tenon enters at that
  node, it's also at least twice this tenon, so they can be mitered.

Slimming only takes sizes with which every joint fits, so a leg may get smaller again once its rails
have. If any member has a tenon, the cutting list has two more columns, for the sizes as cut:

    Cutting list, with shoulders and tenons
      member       wood  length  shoulders  blank  cut    drawn  margin  limit     joint margin
      leg-l        ash      430          -    458  40x40  45x45     96%  bending              -
      side-rail-l  ash      411      370.4    411  20x56  25x70     88%  bending             1%

`shoulders` is the length, less at each tenon half the size that it goes into, lengthened for the
angle. `blank` is that length, or the plain one, plus its tenons, rounded up. A host that ends where
tenons enter runs on, by half of the entering member's size that isn't across, or the largest of
those. So this leg is 28 mm longer, to reach the top of its 56 mm rail.

A chair with a joint that doesn't fit as drawn fails, and gets no cutting list. `needs` is the least
size, no smaller than drawn, that would suit that joint. With the example's leg-l drawn at 36x45:

    Joints that don't fit as drawn
      joint                  piece  size   needs
      front-rail at seat-fl  leg-l  36x45  40x45

    FAILS as drawn, since a joint doesn't fit.

A file is refused if a tenon has no host or is at less than 30° to its host's line, or if a member is
drawn with nothing between its shoulders.

**Tenons at different nodes aren't compared,** so check that nearby mortises don't run into each
other. **Mortises aren't counted as weakening the host.** Forces and weights go by center lines.

## Flush rails

In examples/tenoned.chair, the side rails are slimmed to 20x56 and the front and back rails to 18x40,
so their edges step at every corner. Add this line, and the 18x40 rails become 18x56:

    flush side-rail-l side-rail-r front-rail back-rail

Once all slimming is done, each member on the line takes the greatest depth among them, and keeps its
width. Nothing is slimmed again. The cutting list's lengths, margins and weight are for the sizes that
result. A member needn't be on a `slim` line.

A line is passed over if that depth is more than one of its members was drawn. It's also passed over
if the chair would then fail a case or have a joint that doesn't fit, or if it would have you cut a
member to a depth that's not in stock. The last can happen when the deepest is as you drew it. Its
members then stay as slimming left them, the exit code is still 0, and it's given below the frame's
weight:

    Not made flush: stretcher-r front-rail stretcher-l

If several lines can't all be taken together, earlier ones get first choice. Adding a line after the
others never costs you one that was flush without it.

A file is refused if a `flush` line has fewer than two members, one that's already on that or an
earlier `flush` line, or only some of a `slim` line's members.

## How far to trust it

The proofs cover what the program does with its findings. Reading your file is nearly all only
tested, and so is finding the stresses, the joints' loads, and whether the chair folds, tips or sways.
So each rule below goes by what the program found.

**Proved:**
- In a file that's accepted, every node is at z = 0 or at least 1 mm above it.
- The chair as drawn passes just when its frame is stable, every joint fits, and in no case does it
  fall, sway or have an overloaded member or joint, on either floor.
- Every member and joint is checked in every case in which the chair stands. If they all hold, the
  frame is checked for swaying, with your safety factor. If it doesn't sway, they're all checked again
  under the same loads, with the same upward force on each foot. That the feet don't slide in that
  second check is only tested.
- Each case is solved with its own loads, each counted once, and the weight of the sizes that are
  being checked.
- In the cutting list, a member is either as you drew it, or it's on a `slim` line and has a width
  and a depth from your stock list, neither larger than you drew.
- The whole chair passes every case with the cutting list's sizes, after any `flush` lines. The
  list's margins come from solving it with those very sizes.
- With those sizes, every joint that has a `tenon` or a `least` fits, by the
  [three rules](#mortises-and-tenons), and tenons at one node have room for a miter. Finding each
  tenon's host, and which way it goes in, is only tested.
- A `flush` line's members have one depth in the cutting list, or else the list has a line about it.
  Making them flush changes no width, makes nothing shallower, and leaves other members alone. Which
  depth they get, which lines are passed over, and the words `Not made flush` are only tested.
- The list only says "No smaller stock size passes" if, for each `slim` line with the others as
  drawn, every smaller size leaves a joint that doesn't fit or was refused by a full solve. A smaller
  size is one that fits inside all of that line's members, and takes wood off at least one.
- A case's heading says `passes` just when it does, and otherwise `OVERLOADS`, `SWAYS`, `TIPS` or
  `FALLS`. It's `SWAYS`, with a negative margin, just when the case fails with no overload or fall.
- The report ends with `PASSES` if the chair passes, and otherwise with `FAILS` and no cutting list.
  An unstable frame gets only the `UNSTABLE` sentence.
- In the tables of worst cases and in the cutting list's rows, a margin is the worst of the cases in
  which the chair stands, to within a billionth, rounded down. It's negative just when there's an
  overload on the floor that lets the legs spread, and the tables of worst cases then say `OVERLOADED`.
- A file gets exit code 0 or 1 only once its whole report is printed: 0 if the chair passes, and 1 if
  it doesn't. It gets 2, and no report, if it's refused or can't be solved.

**Checked on every run,** as drawn and as cut, in each case in which the chair stands, and again when
its feet are held: the floor's forces balance the loads, no foot pulls, and the forces at each node
balance, all to a millionth of the loads. It's proved that these checks are never skipped, and that
the first two test what they say. If they fail for the chair as drawn, there's no report, and if they
fail for other sizes, those aren't suggested.

**Only tested,** which is where those proofs stop:
- Reading the file and refusing its other mistakes, and turning it into beams with their lengths. A
  section's twist is compared with that of a strip that's bent along generated paths.
- Each tenon's host and which way it goes, that a lone tenon needs no miter, the pieces and sizes in
  the table of joints that don't fit, and the `shoulders` and `blank` lengths. Those are tested
  against cases worked by hand, and a plain version of the rules on crooked chairs.
- That a `flush` line's members get the greatest of their depths, and that a line is only passed over,
  or said to be, for the reasons above. That's compared with a plain version on generated chairs.
  That a later line never costs an earlier one is tried on generated stools.
- Finding frames that can move freely, against exact arithmetic on random pinned frames, and again
  with their nodes rounded to millimeters.
- The SIMD factoring, against plain elimination.
- Tipping, the tilt of a lean, the floor's forces and the forces in each beam, against cases worked
  by hand and a separate textbook solver. That covers crooked chairs on three to seven feet that are
  pushed, twisted or leaning. It follows the same rule for the floor's grip, so it can't show that a
  real floor does.
- Stresses, buckling, bow and joint margins, against cases worked by hand. That includes applying
  your safety factor to them, and lowering a joint's ratings when its member is slimmed. Bow is also
  compared with the movements of a finely cut copy of the chair, and tried on stiff hoops that swing
  on pins.
- Finding that a frame sways, and its margin, against cases worked by hand and the textbook solver
  with each beam cut into pieces. They're held to half a percent, on crooked chairs that stand or
  lean. Which margin and case go below the frame's weight is tested by examples.
- The forces with the feet held, and which feet those are, against a portal frame worked by hand and
  the textbook solver, which holds those feet directly. Which member or joint is named, and the margin
  that's given for it, are tested by examples.
- The tables' layout, those of `--every-case`, and the report's other figures, such as forces,
  lengths, weights, how near the chair is to tipping and in which case.
- That the quick search chooses the sizes that a full solve of every trial would. It's compared with
  that plain search, and tried on sizes that pass or fail by the last bit of a number. Its allowance
  for rounding is an estimate, so a slip there could suggest other sizes, but never ones that fail.
- That no one `slim` line could use less wood, once some line has been slimmed and before any is made
  flush. A better choice for several at once may exist.

## Speed

A report takes one Cholesky factoring, in 8 by 8 tiles, and its cases are solved side by side in
vector lanes. Swaying takes another for each case (src/sway.stet), and a few more to find a margin.
Holding the feet uses the first factoring again, and a small one of its own (src/holding.stet).
A size with which a joint doesn't fit is dropped without a solve. The search among the rest, in
src/quick/, spends as little as it can on each:

1. Balance alone rules out legs that would buckle (legs.stet).
2. A screen tries eight sizes at once. It solves only for the members that change, and looks only at
   the cases and members in which other sizes have failed (screen.stet).
3. A size that's left gets the whole chair factored again, and is only accepted if it balances and
   passes in every case, with its feet sliding and held (estimate.stet). Swaying is checked last, from
   the case that last swayed.
4. If rounding could decide that, it gets a report's full solve. So do the final sizes. If those
   fail, or none were found, the search starts over with full solves alone.

`flush` lines that change a size take one more full solve. If they can't all be taken together, they
take two for each line, and one more each time that a line is tried again.

These are medians of 9 runs of a `stet build`, on one core of a shared AMD EPYC with AVX-512. It uses
more cores if it has them, and on that machine four were up to three times as quick. The memory is for four.

| Input | Time | Memory |
|-|-|-|
| The example | 2 ms | 3 MB |
| The armchair of test/armchair.awk, with 40 cases and about 39,000 sizes to try | 160 ms | 10 MB |
| The same with no stretchers and its loads on its legs, so that swaying decides the sizes | 780 ms | 9 MB |
| The armchair drawn at its cut sizes, so that 4,685 smaller ones get a full solve | 1.4 s | 9 MB |
| A frame of 1,100 nodes and 100 feet, with 17 cases and no slimming | 1 s | 135 MB |

Your machine may take several times as long.
