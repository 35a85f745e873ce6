# chaircheck

chaircheck tells a furniture maker whether a wooden chair is strong enough, and how slim its parts can
be. You describe the members, the joints, the wood and the loads in a text file. It solves the chair
as a frame of beams, and finds overloaded members and joints, and loads that tip the chair or sway it
over. If the chair passes, it tries smaller sizes from your stock, and prints a cutting list with the
margins that remain.

Read its [limits](#limits-to-know-before-you-cut) before you cut anything.

## A first chair

Build the program from this folder:

    stet build -o tmp/chaircheck

This file describes a stool with four legs and four rails. It asks for the rails to be slimmed, and
has one load case, in which 110 kg sits on two of them.

    $ cat examples/stool.chair
    # A stool in ash. The wood and joint figures are only illustrations. Use your own.
    wood ash elasticity=12000 rigidity=900 bending=100 crushing=50 shear=13 density=670
    safety 2
    joint rail size=22x60 moment=220 twist=80 pull=4500 shear=6000

    node foot-a   0   0   0
    node foot-b 400   0   0
    node foot-c 400 340   0
    node foot-d   0 340   0
    node top-a    0   0 450
    node top-b  400   0 450
    node top-c  400 340 450
    node top-d    0 340 450

    member leg-a ash 36x36 foot-a top-a
    member leg-b ash 36x36 foot-b top-b
    member leg-c ash 36x36 foot-c top-c
    member leg-d ash 36x36 foot-d top-d
    member front ash 22x60 top-a:rail top-b:rail
    member right ash 22x60 top-b:rail top-c:rail
    member back  ash 22x60 top-c:rail top-d:rail
    member left  ash 22x60 top-d:rail top-a:rail

    stock 16 20 24 28 32 36 44 52 60
    slim front right back left

    case sitting
      weight 56 on front
      weight 54 on back

Give the file to the program, and it prints this report:

    $ tmp/chaircheck examples/stool.chair
    Case sitting: passes
      The load lands 167.0 mm inside foot-a and foot-b. Another 410 N at the top would tip it.
      floor on  x N  y N    z N
      foot-a    0.0  0.0  281.6
      foot-b    0.0  0.0  281.6
      foot-c    0.0  0.0  271.8
      foot-d    0.0  0.0  271.8

    Members and joints as drawn, each in its worst case
      member  size   moment Nm  stress MPa  bow mm  margin  limit     case
      leg-a   36x36        0.0         0.2    0.00     96%  buckling  sitting
      leg-b   36x36        0.0         0.2    0.00     96%  buckling  sitting
      leg-c   36x36        0.0         0.2    0.00     96%  buckling  sitting
      leg-d   36x36        0.0         0.2    0.00     96%  buckling  sitting
      front   22x60       27.6         2.1    0.12     95%  shear     sitting
      right   22x60        0.1         0.0    0.00     99%  shear     sitting
      back    22x60       26.7         2.0    0.12     95%  shear     sitting
      left    22x60        0.1         0.0    0.00     99%  shear     sitting

      joint           pull N  shear N  moment Nm  twist Nm  margin  case
      front at top-a       0      276        0.0       0.0     90%  sitting
      front at top-b       0      276        0.0       0.0     90%  sitting
      right at top-b       0        1        0.0       0.0     99%  sitting
      right at top-c       0        1        0.0       0.0     99%  sitting
      back at top-c        0      267        0.0       0.0     91%  sitting
      back at top-d        0      267        0.0       0.0     91%  sitting
      left at top-d        0        1        0.0       0.0     99%  sitting
      left at top-a        0        1        0.0       0.0     99%  sitting

    Cutting list, with lengths from node to node
      member  wood  length  cut    drawn  margin  limit     joint margin
      leg-a   ash      450  36x36  same      96%  buckling             -
      leg-b   ash      450  36x36  same      96%  buckling             -
      leg-c   ash      450  36x36  same      96%  buckling             -
      leg-d   ash      450  36x36  same      96%  buckling             -
      front   ash      400  16x32  22x60     78%  bending            76%
      right   ash      340  16x32  22x60     99%  shear              99%
      back    ash      400  16x32  22x60     79%  bending            77%
      left    ash      340  16x32  22x60     99%  shear              99%

      The frame weighs 2.07 kg, down from 2.87 kg.
      With its feet held, front at top-a has a margin of 11%, in the case sitting.
      It's nearest to tipping in the case sitting.
      The load lands 167.0 mm inside foot-a and foot-b. Another 407 N at the top would tip it.

    PASSES every case, as drawn and as cut.

The report first says whether each case passes, how near it is to tipping and what the floor does to
each foot. Then it gives the forces in the members and joints, at the sizes that you drew. The cutting
list comes last, and its margins are for the sizes to cut. Here the rails can go from 22x60 to 16x32.

A margin is the part of a limit that's still unused, after your safety factor. It's rounded down, and
below 0% is an overload. Lengths are along center lines. To get the lengths to saw, give your joints
their [tenons](#mortises-and-tenons).

A chair that fails as drawn isn't slimmed, and gets no cutting list. A frame that can move freely gets
just one sentence, which begins with `UNSTABLE`, even if it has other faults too.

With no file, the program reads standard input. `--every-case` lists the members and joints in each
case, and not just in their worst. The exit code tells you the result:

| Code | Meaning |
|-|-|
| 0 | The chair passes. |
| 1 | It's overloaded, falls, sways, is unstable or has a joint that doesn't fit. |
| 2 | The file has a mistake, or can't be read or solved accurately. |
| 3 | The report couldn't be written. |

## Limits to know before you cut

**Your safety factor has to cover what's left out.**
- The program assumes small, steady, elastic movements. It leaves out impact, creep and loose joints.
- It counts no extra bending in a chair that's close to swaying, though slimming can go right up to
  that point. With a low margin against swaying, the joints can carry far more than the list says.

**A chair can tip sooner, or move more, than the report shows.**
- Tipping takes the chair as rigid, even once it's slimmed. So a slender chair whose load lands just
  inside its feet may bend far enough to tip.
- No movement but bow is printed or limited. A chair can be within its `bow-limit` while its seat
  moves sideways or its legs spread by much more.
- A foot that's 10 mm or more inside a lean's line is taken to stay off the floor, however slight the
  tilt. There's no warning that it could sag back.

**Your floor may differ.**
- The floor is taken to grip enough to stop the chair from sliding away.
- Only [two floors](#with-its-feet-held) are checked: one lets all the feet spread, and one holds all
  that carry weight. A floor that holds only some of them isn't tried.
- A hard twist can give a chair two ways to rest, if its feet aren't on one circle. Only the one
  that's found first is checked, though the other can have twice the largest moment.

**Mortises need your own check.**
- No safety factor leaves room for the mortises. Unless its joints have a `tenon`, a leg on a `slim`
  line may be cut thinner than the rails that it holds.
- Tenons at different nodes aren't compared, so check that nearby mortises don't run into each other.
- Mortises aren't counted as weakening the piece that they're cut in. Forces and weights go by center
  lines.

**Some sound chairs are failed, and some take a long time.**
- A chair that stands on three feet that are nearly in line can be said to sway. That can happen to a
  bench that's pushed until its front feet lift.
- A long frame on pins can be called unstable if only very short knee braces keep it from folding.
- A sled with many nodes on the floor is slow to slim. With 40 of them it can take about a minute,
  so give each runner only the nodes that it needs.

## Describing a chair

Start from the stool, or from [examples/dining.chair](examples/dining.chair), which has a back,
stretchers and five cases. Lengths are in mm. z points up, y points toward the back, and every node at
z = 0 is a foot. `#` begins a comment. Declare a name before you use it.

| Line | Meaning |
|-|-|
| `wood NAME elasticity= rigidity= bending= crushing= shear= density=` | Young's and shear moduli and three strengths in MPa, and kg/m³. |
| `joint NAME size=WxD moment= twist= pull= shear=` | What a glued joint can take on a member of that size, in N·m and N. `moment` is bending in the member's depth, and `twist` is torque with sideways bending. |
| `pin NAME size=WxD twist= pull= shear=` | A joint that passes on torque, but no bending. |
| `… tenon=MM wall=MM least=WxD` | Optional, on a `joint` or a `pin`. See [Mortises and tenons](#mortises-and-tenons). |
| `safety FACTOR` | Required. Forces are multiplied by it before they're set against a strength. |
| `bow-limit MM` | Optional. How far any member may bend away from its ends. |
| `node NAME X Y Z` | A point on the center lines. One that's above the floor by less than 1 mm is refused, since it would carry nothing. |
| `member NAME WOOD WxD NODE[:JOINT] ... NODE[:JOINT]` | One piece, through two or more nodes. Where members meet, all but one need a joint. No two can run straight between the same two nodes. Depth is along z in a rail and y in an upright, unless you add `deep=x`, `y` or `z`. A bent member is refused if that would twist its section by more than 30° between any two of its spans. |
| `stock MM...` | The sizes that you can cut. Any two make a section. |
| `slim MEMBER...` | Try smaller sizes for these, and keep them alike. Earlier lines get first choice. |
| `flush MEMBER MEMBER...` | Once slimming is done, give these the greatest depth among them. See [Flush rails](#flush-rails). |
| `case NAME` | Begins a load case. The chair's own weight is always added. |
| `weight KG on PART...` | Shared equally among the nodes and members named, and spread along each member. |
| `force X Y Z on PART...` | The same for a force in N, in the room's axes. |
| `lean FOOT FOOT` | Tilts the chair on two feet until this case's loads balance over them. The file is refused if another foot is less than 10 mm from the line through those two, between them or beyond them. |

Going round a bend isn't twisting, and a half turn at a bend counts as none. A flat hoop whose depth
is across its plane, or in it, has no twist at all. If you're told to try another `deep=`, check
which of the member's two sizes should now be its depth.

[NOTES.md](NOTES.md) has the finer rules.

## With its feet held

The floor in the report's tables lets the legs spread, but a real one may not. So each case that
passes is checked once more with its feet held, leans included. Each foot keeps its upward force, and
those with more than a millionth of the weight can't slide, whatever sideways force that takes. Every
member and joint has to hold that way too, as drawn and with any sizes that `slim` or `flush` gives.

A case that fails only this way fails the chair, and names its worst member or joint. This is why the
stool's rails aren't cut to 16x16:

    $ sed 's/ash 22x60/ash 16x16/' examples/stool.chair | tmp/chaircheck | grep Case
    Case sitting: OVERLOADS front at top-a with its feet held, with a margin of -261%

If the worst margin with the feet held, as cut, is lower than every margin in the cutting list's rows,
it's given below the frame's weight, as the 11% is in the stool's report.

Nothing else in the report has the feet held. Tipping, swaying and the figures in every table, the
cutting list's too, are for the floor that lets the legs spread.

## Swaying

A case also fails if the whole frame would buckle under the safety factor times its loads, from the
push and pull along the members. For that check, each foot that carries weight stays where it is and
is free to turn, and the loads keep their directions. In a lean the sitter holds the tilt. The margin
is one, less the safety factor divided by the multiple of the loads at which it buckles.

With the sitter's weight moved onto its legs, the stool's rails carry almost nothing. But rails of
10x10 can't keep those legs upright:

    $ sed 's/on front/on top-a top-b/; s/on back/on top-c top-d/' examples/stool.chair > tmp/on-legs.chair
    $ sed 's/ash 22x60/ash 10x10/' tmp/on-legs.chair | tmp/chaircheck | grep Case
    Case sitting: SWAYS, with a margin of -68%

A case that has an overload too is headed `OVERLOADS`. If the worst margin against swaying, as cut, is
lower than every margin in the cutting list, it's given below the frame's weight:

    $ sed 's/ash 22x60/ash 12x12/' tmp/on-legs.chair | tmp/chaircheck | grep swaying
      Its margin against swaying is 17%, in the case sitting.

## Mortises and tenons

[examples/tenoned.chair](examples/tenoned.chair) has this joint:

    joint tenon size=25x70 moment=300 twist=90 pull=5000 shear=7000 tenon=20 wall=6 least=18x40

| In whole mm | Meaning |
|-|-|
| `tenon=20` | How far the member goes into its host, which is the member with no joint at that node. |
| `wall=6` | The wood to leave beyond the tenon's end. It's 0 if left out, and needs a `tenon`. |
| `least=18x40` | The least width and depth of a member with this joint, tenon or not. |

A tenon goes *into* its host's width or depth, whichever points more nearly along the member. The
host's other size is its *face*. Of the member's width and depth, the one that points more nearly
along that face lies *across* it. Ties go to the width. At a bend, the host's direction is the line
between the nodes on either side. A joint fits if all of these hold:

- The member is at least `least`, both ways.
- The face is at least the size that lies across it.
- The size that it goes into is at least the tenon plus the wall. If another tenon enters at that
  node, it's also at least twice this tenon, so they can be mitered.

Slimming only takes sizes with which every joint fits, so a leg may get smaller again once its rails
have. If any member has a tenon, the cutting list has two more columns, for the sizes as cut:

    $ tmp/chaircheck examples/tenoned.chair | grep -A 6 'Cutting list'
    Cutting list, with shoulders and tenons
      member       wood  length  shoulders  blank  cut    drawn  margin  limit     joint margin
      leg-l        ash      430          -    458  40x40  45x45     96%  bending              -
      leg-r        ash      430          -    458  40x40  45x45     96%  bending              -
      post-l       ash      871          -    901  40x40  45x50     76%  buckling             -
      post-r       ash      871          -    901  40x40  45x50     76%  buckling             -
      side-rail-l  ash      411      370.4    411  20x56  25x70     88%  bending             1%

`shoulders` is the length, less at each tenon half the size that it goes into, lengthened for the
angle. `blank` is that length, or the plain one, plus its tenons, rounded up. A host that ends where
tenons enter runs on, by half of the entering member's size that isn't across, or the largest of
those. So leg-l is 28 mm longer, to reach the top of its 56 mm rail.

A chair with a joint that doesn't fit as drawn fails, and gets no cutting list. `needs` is the least
size, no smaller than drawn, that would suit that joint. With the example's leg-l drawn at 36x45:

    $ sed '/leg-l/s/45x45/36x45/' examples/tenoned.chair | tmp/chaircheck | tail -n 5
    Joints that don't fit as drawn
      joint                  piece  size   needs
      front-rail at seat-fl  leg-l  36x45  40x45

    FAILS as drawn, since a joint doesn't fit.

A file is refused if a tenon has no host or is at less than 30° to its host's line, or if a member is
drawn with nothing between its shoulders.

## Flush rails

In examples/tenoned.chair, the side rails are slimmed to 20x56 and the front and back rails to 18x40,
so their edges step at every corner. Add this line, and the 18x40 rails become 18x56:

    flush side-rail-l side-rail-r front-rail back-rail

Once all slimming is done, each member on the line takes the greatest depth among them, and keeps its
width. Nothing is slimmed again. The cutting list's lengths, margins and weight are for the sizes that
result. A member needn't be on a `slim` line.

A line is passed over if that depth is more than one of its members was drawn. It's also passed over
if the chair would then fail a case or have a joint that doesn't fit, or if it would have you cut a
member to a depth that's not in stock. The last can happen when the deepest is as you drew it. Its
members then stay as slimming left them, the exit code is still 0, and it's given below the frame's
weight. The example's stretchers were only drawn 32 mm deep:

    $ (cat examples/tenoned.chair; echo flush stretcher-l stretcher-r crest) | tmp/chaircheck | grep flush
      Not made flush: stretcher-l stretcher-r crest

If several lines can't all be taken together, earlier ones get first choice. Adding a line after the
others never costs you one that was flush without it.

A file is refused if a `flush` line has fewer than two members, one that's already on that or an
earlier `flush` line, or only some of a `slim` line's members.

## What's proved, and what's only tested

The proofs cover what the program does with its findings. Reading your file is nearly all only
tested, and so is finding the stresses, the joints' loads, and whether the chair folds, tips or sways.
So each rule below goes by what the program found.

**These rules are proved.**
- In a file that's accepted, every node is at z = 0 or at least 1 mm above it.
- The chair as drawn passes just when its frame is stable, every joint fits, and in no case does it
  fall, sway or have an overloaded member or joint, on either floor.
- Every member and joint is checked in every case in which the chair stands. If they all hold, the
  frame is checked for swaying, with your safety factor. If it doesn't sway, they're all checked again
  under the same loads, with the same upward force on each foot. That the feet don't slide in that
  second check is only tested.
- Each case is solved with its own loads, each counted once, and the weight of the sizes that are
  being checked.
- In the cutting list, a member is either as you drew it, or it's on a `slim` line and has a width
  and a depth from your stock list, neither larger than you drew.
- The whole chair passes every case with the cutting list's sizes, after any `flush` lines. The
  list's margins come from solving it with those very sizes.
- With those sizes, every joint that has a `tenon` or a `least` fits, by the
  [three rules](#mortises-and-tenons), and tenons at one node have room for a miter. Finding each
  tenon's host, and which way it goes in, is only tested.
- A `flush` line's members have one depth in the cutting list, or else the list has a line about it.
  Making them flush changes no width, makes nothing shallower, and leaves other members alone. Which
  depth they get, which lines are passed over, and the words `Not made flush` are only tested.
- The list only says "No smaller stock size passes" if, for each `slim` line with the others as
  drawn, every smaller size leaves a joint that doesn't fit or was refused by a full solve. A smaller
  size is one that fits inside all of that line's members, and takes wood off at least one.
- A case's heading says `passes` just when it does, and otherwise `OVERLOADS`, `SWAYS`, `TIPS` or
  `FALLS`. It's `SWAYS`, with a negative margin, just when the case fails with no overload or fall.
- The report ends with `PASSES` if the chair passes, and otherwise with `FAILS` and no cutting list.
  An unstable frame gets only the `UNSTABLE` sentence.
- In the tables of worst cases and in the cutting list's rows, a margin is the worst of the cases in
  which the chair stands, to within a billionth, rounded down. It's negative just when there's an
  overload on the floor that lets the legs spread, and the tables of worst cases then say `OVERLOADED`.
- A file gets exit code 0 or 1 only once its whole report is printed: 0 if the chair passes, and 1 if
  it doesn't. It gets 2, and no report, if it's refused or can't be solved.

**Balance is checked on every run,** as drawn and as cut, in each case in which the chair stands, and
again when its feet are held. The floor's forces have to balance the loads, no foot may pull, and the
forces at each node have to balance, all to a millionth of the loads. It's proved that these checks
are never skipped, and that the first two test what they say. If they fail for the chair as drawn,
there's no report, and if they fail for other sizes, those aren't suggested.

**The rest is only tested.**
- Reading the file, refusing its other mistakes and turning it into beams are tested by examples and
  on generated files. A section's twist is compared with that of a strip that's bent along generated
  paths.
- Cases worked by hand, and a plain version of the rules on crooked chairs, test each tenon's host and
  which way it goes, that a lone tenon needs no miter, the pieces and sizes in the table of joints
  that don't fit, and the `shoulders` and `blank` lengths.
- A plain version on generated chairs tests that a `flush` line's members get the greatest of their
  depths, and that a line is only passed over, or said to be, for the reasons above. That a later
  line never costs an earlier one is tried on generated stools.
- Finding frames that can move freely is compared with exact arithmetic on random pinned frames, and
  tried again with their nodes rounded to millimeters.
- The SIMD factoring is compared with plain elimination.
- Tipping, the tilt of a lean, the floor's forces and the forces in each beam are compared with cases
  worked by hand and a separate textbook solver. That covers crooked chairs on three to seven feet
  that are pushed, twisted or leaning. That solver follows the same rule for the floor's grip, so it
  can't show that a real floor does.
- Stresses, buckling, bow and joint margins are compared with cases worked by hand. That includes
  applying your safety factor to them, and lowering a joint's ratings when its member is slimmed. Bow
  is also compared with the movements of a finely cut copy of the chair, and tried on stiff hoops
  that swing on pins.
- Swaying and its margin are compared with cases worked by hand, and with the textbook solver with
  each beam cut into pieces. They have to agree to half a percent, on crooked chairs that stand or
  lean. Which margin and case go below the frame's weight is tested by examples.
- The forces with the feet held, and which feet those are, are compared with a portal frame worked by
  hand and with the textbook solver, which holds those feet directly. Which member or joint is named,
  and the margin that's given for it, are tested by examples.
- Examples test the tables' layout, those of `--every-case`, and the report's other figures, such as
  forces, lengths, weights, how near the chair is to tipping and in which case.
- The quick search for sizes is compared with a plain one that solves every trial in full, and tried
  on sizes that pass or fail by the last bit of a number. Its allowance for rounding is an estimate,
  so a slip there could suggest other sizes, but never ones that fail.
- Generated stools test that no one `slim` line could use less wood, once some line has been slimmed
  and before any is made flush. A better choice for several lines at once may exist.

## Speed

A report takes one Cholesky factoring, in 8 by 8 tiles, and its cases are solved side by side in
vector lanes. Swaying takes another for each case (src/sway.stet), and a few more to find a margin.
Holding the feet uses the first factoring again, and a small one of its own (src/holding.stet).
A size with which a joint doesn't fit is dropped without a solve. The search among the rest, in
src/quick/, spends as little as it can on each:

1. Balance alone rules out legs that would buckle (legs.stet).
2. A screen tries eight sizes at once. It solves only for the members that change, and looks only at
   the cases and members in which other sizes have failed (screen.stet).
3. A size that's left gets the whole chair factored again, and is only accepted if it balances and
   passes in every case, with its feet sliding and held (estimate.stet). Swaying is checked last, from
   the case that last swayed.
4. If rounding could decide that, it gets a report's full solve. So do the final sizes. If those
   fail, or none were found, the search starts over with full solves alone. So a chair that can't
   be slimmed at all takes longer than one that can.

`flush` lines that change a size take one more full solve. If they can't all be taken together, they
take two for each line, and one more each time that a line is tried again.

These are medians of 9 runs of a `stet build`, on one core of a shared AMD EPYC with AVX-512. It uses
more cores if it has them, and on that machine four were up to three times as quick. The memory is
for four.

| Input | Time | Memory |
|-|-|-|
| The dining chair | 2 ms | 3 MB |
| The armchair of test/armchair.awk, with 40 cases and about 39,000 sizes to try | 160 ms | 10 MB |
| The same with no stretchers and its loads on its legs, so that swaying decides the sizes | 780 ms | 9 MB |
| The armchair drawn at its cut sizes, so that 4,685 smaller ones get a full solve | 1.4 s | 9 MB |
| A frame of 1,100 nodes and 100 feet, with 17 cases and no slimming | 1 s | 135 MB |

Your machine may take several times as long.

## Working on the program

A change has to pass `stet prove --thorough`, and then `stet test --thorough --scripts`. One of those
scripts runs each command above that follows a `$`, and expects the output that's shown.

src/check.stet is the whole job on one page, and calls the rest in this order:

| Step | Where to start, in src/ |
|-|-|
| It reads the file into a design. | reader.stet, whole_file.stet and design.stet |
| It solves each case. | frame.stet, stance.stet, statics.stet and holding.stet |
| It judges the answers. | assessment.stet, strength.stet, sway.stet and joint_fit.stet |
| It chooses the sizes to cut. | slimming.stet, quick/scout.stet and flushing.stet |
| It words the report. | report.stet, cutting.stet and worst_cases.stet |

The tests share their chairs in samples.tests, and their helpers in solving.tests and named.tests. The
slow models that they compare with are the files that begin with `textbook` or `plain_`. Keep those,
and each `spec fn`, apart from the code that they check.
