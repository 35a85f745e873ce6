# Reviews

## 2027-01-09, at e347c3b

### What I tried
- About 13,000 generated chairs, with pins, extra feet, leans, tenons and crooked nodes. Each was run
  again moved, with its lines shuffled and members reversed. Only a margin of 99% or 100% differed.
- On 4,000 of them, a plain search that ran the program on every size. It chose the same sizes.
- 50,000 sets of `flush` lines on those chairs. Every cutting list passed when it was redrawn, and
  each line was flush or named.
- Odd numbers and names, CR LF, a file that's doubled or cut short at every byte, a link, the report
  piped back in, and a full or closed output. Nothing panicked.
- Members cut into 50 spans, nodes 0.001 mm apart, and the armchair with 1,000 cases. Each took less
  than a second.

I didn't write another solver, so the forces were only checked against the program's own.

### Bugs
I found one. It's minor: the list is still safe to cut, and the line that's lost is named.

**1. A later `flush` line can push out an earlier one.** The input is this stool:

    wood ash elasticity=12000 rigidity=900 bending=100 crushing=50 shear=13 density=670
    safety 2
    joint rail size=22x60 moment=220 twist=80 pull=4500 shear=6000
    node foot-a 0 0 0
    node top-a 0 0 450
    node foot-b 400 0 0
    node top-b 400 0 450
    node foot-c 400 340 0
    node top-c 400 340 450
    node foot-d 0 340 0
    node top-d 0 340 450
    member leg-a ash 36x36 foot-a top-a
    member leg-b ash 36x36 foot-b top-b
    member leg-c ash 36x36 foot-c top-c
    member leg-d ash 36x36 foot-d top-d
    member front ash 22x60 top-a:rail top-b:rail
    member right ash 22x60 top-b:rail top-c:rail
    member back ash 22x60 top-c:rail top-d:rail
    member left ash 22x60 top-d:rail top-a:rail
    stock 16 20 24 28 32 36 44 52 60
    slim front
    slim back
    slim left
    slim right
    slim leg-a
    slim leg-b
    slim leg-c
    slim leg-d
    case sitting
    weight 90 on front left right
    force 80 0 0 on top-a top-d
    flush front right
    flush back leg-d
    flush left leg-c

- **The right answer** is `front` at 16x60, `leg-c` at 16x16, and `Not made flush: left leg-c`.
  README.md says "If several lines can't all be taken together, earlier ones get first choice." The
  first two can be taken together: without the last line, the program takes both. It also gives this
  answer if the first two change places.
- **The program** takes the last line and drops the first. It gives `front` at 16x32, `leg-c` at
  16x20, and `Not made flush: front right`.

### Gaps, for the owner to decide
README.md or NOTES.md allows each of these, but a maker could be hurt or misled. The worst is first.
"The stool" is the one above, up to its `stock` line.

1. **Should joints be checked for the extra bending of a chair that's close to swaying?** Movements
   are taken to be small, yet slimming goes right up to the point of swaying. Give the stool every
   size from 4 to 60, `slim` its legs on one line and then its rails on one, and load it with
   `weight 150 on top-a top-b top-c top-d` and `force 20 0 0 on top-a top-d`. It's cut to 16x18 legs
   and 4x31 rails, with 0% against swaying and 52% at the front rail's joints. By hand, as a portal
   frame, its lean makes those moments 1.9 times as large under the real load. The joints reach
   their rating at about 1.4 times that load, though the safety factor is 2.
2. **Should a node that's a hair above the floor be refused?** Only z = 0 makes a foot. Give the stool
   a 20x20 fifth leg under the middle of `front`, `stock 4 8 12 16 20`, a `slim` line for that leg,
   and `weight 110 on front left right`. It's cut to 12x16. With its foot at z = 0.001 or 1e-13, as a
   drawing program might give it, it's cut to 4x4 with a 99% margin and no warning. Standing on the
   floor, that leg has a margin of -2059%.
3. **Should nearby mortises be compared?** In examples/tenoned.chair, put the front rail on nodes of
   its own, 1 mm below the side rails'. The legs are then cut to 28x32 and not 40x40, so the two
   20 mm tenons run into each other. Nor does any mortise weaken its host: the margins as drawn are
   the same with no tenons. And with none, slimming the legs of examples/dining.chair first leaves
   them 20x20, with a 2% margin, holding rails that are 70 mm deep. README.md warns of all three.
4. **Should a slight lean warn that a third foot may touch?** Take `leaning_bench(390.0)` in
   src/samples.tests, with `force 0 220 0 on Bm`. It tilts by 0.8°, which lifts its middle back foot
   by 0.14 mm. The joint of `side-m` at Bm gets 85%, and 47% if the bench stands on that foot.
5. **Should `Not made flush` say why, or a line that only just fails be given room?** Add
   `flush front-rail back-rail` to examples/dining.chair, and it's passed over with no reason, though
   56 mm is in stock and less than either was drawn. A maker who cuts it so anyway takes two of the
   side rails' joints to -1%. On one generated chair, two lines that pass together but not alone
   were both passed over, because another line failed.
6. **Are these two false alarms wanted?** Both err on the safe side.
   - That bench, with no `lean` and a push of 220 N, passes. With 222 N its front feet lift, and it
     `SWAYS, with a margin of -993%`, on three back feet that are nearly in line. It passes again if
     they're exactly in line.
   - A 1,800 mm bench whose bolted rails have 20 mm knee braces is `UNSTABLE`. With 30 mm braces it
     passes.

I couldn't make a chair show its second way to rest, in 40,000 twisted ones with their nodes shuffled.

## 2027-01-09, at 238ef3b

### What I tried
The review above had no second solver, so I wrote one, and used other kinds of frame: benches on up
to 15 legs, sleds, cantilevers, pedestals, X-frames, Windsors, round stools and trestles.

- 20,000 of those, with pins, leans and two woods. None panicked, or was refused as unsolvable.
- 7,745 of their cases against that solver, as drawn and as cut. Moments, joint forces and tilts all
  agreed. So did stresses, margins other than bow, and the floor's forces, in the 4,230 with no lean
  or sideways load. In the rest it took the floor's forces from the report. It doesn't check swaying.
- On 2,529 of them, a plain search that ran the program on every size. It chose the same sizes.
- Bent members, how far a cut chair really moves, a floor that holds the feet, and slimming with 60
  slats or 92 feet.

### Bugs
I found two, both in bent members. The worst is first.

**1. A bent member's section can turn by a quarter at a bend, with no warning, so an overloaded chair
passes.** This stool's sides are two flat hoops, which lean in by 20 mm:

    wood ash elasticity=12000 rigidity=900 bending=100 crushing=50 shear=13 density=670
    safety 2
    joint t size=25x70 moment=300 twist=90 pull=5000 shear=7000
    node a -20 0 0
    node A 0 0 450
    node D 0 400 450
    node d -20 400 0
    node b 470 0 0
    node B 450 0 450
    node C 450 400 450
    node c 470 400 0
    member hoop-l ash 22x53 a A D d
    member hoop-r ash 22x53 b B C c
    member front ash 25x70 A:t B:t
    member back ash 25x70 D:t C:t
    case shoved
    weight 110 on front back
    force 250 0 0 on hoop-l

- **The right answer** is that it fails, or that it's refused until it has a `deep=`, as it is when
  the hoops don't lean. README.md says that a member is "one piece". A hoop whose top is 22 mm across
  and 53 mm deep has legs that are 22 mm across too. Written as `53x22 … deep=x`, that hoop gets
  7.0 MPa, a bow of 1.70 mm, and `OVERLOADED` at -2%.
- **The program** gives `hoop-r` 3.1 MPa, a bow of 0.27 mm and 3%, and says `PASSES`. Those figures
  are for legs that are 53 mm across, under a top that's 22. A millimeter decides it: on upright
  hoops, moving each foot out by 1 mm along x gives 3.8 MPa, and along y gives 8.9 MPa.

**2. A bent member on pins gets a bow that it doesn't have.** Add these lines to the stool in the
review above, in place of everything from its `stock` line on:

    pin p size=22x32 twist=35 pull=2500 shear=3000
    node e 50 250 450
    node f 350 250 450
    member hoop ash 22x32 top-a:p e f top-b:p
    bow-limit 2
    case sitting
    weight 110 on front

- **The right answer** is a bow of about 0.35 mm, by my solver, and a pass. The hoop carries only its
  own weight. It swings on its pins as a whole, and NOTES.md measures bow from where a member would
  be if it "only turned and stretched with its two ends".
- **The program** gives it a bow of 7.77 mm, at a stress of 0.5 MPa, and `OVERLOADED` at -289%. So
  the stool fails, and gets no cutting list. With `elasticity=1e8 rigidity=1e7` for the hoop alone,
  so that it can't bend, it still bows by 1.78 mm. I only saw this make a bow too large.

### Gaps, for the owner to decide
README.md or NOTES.md allows the first two, but a maker could be hurt. "The stool" is the one in the
review above, up to and including its `stock` line.

1. **Should joints also be checked on a floor that holds the feet?** NOTES.md says that its floor
   "isn't always the worst", but it can be far from it. Give the stool `slim front back left right`,
   and a case with `weight 110 on front back`. The rails are cut to 16x16, with 53% at the joints,
   which get no moment since the legs are free to spread. If the feet stay put, those joints have
   **-254%**. That takes 39 N at each foot, a seventh of its load, which an ordinary floor can give.
   The program agrees, if those forces are put on the feet of the cut stool. Of 674 generated chairs
   on three or four feet, with weights alone, 38 were overloaded as cut once their feet were held.
2. **Should tipping allow for how far the chair bends?** It counts as rigid, even once it's slimmed.
   Raise the stool's top to z = 750, `slim` its legs on one line, and load it with
   `weight 100 on top-a top-b top-c top-d` and `force 260 0 0 on top-a top-d`. The legs are cut to
   28x28, and it passes with the load "6.7 mm inside". By my solver the seat moves 16 mm that way
   with the feet held, and 32 mm on the program's floor, so it tips. No movement but bow is printed
   or limited: one generated bench passed with `bow-limit 12`, though the distance between two of
   its nodes changed by 130 mm.
3. **Is slimming quick enough for a sled?** A runner only bears on the floor at its nodes, so a maker
   may give it many. A sled with a node every 10 mm, four off-center pushes and every size from 5 to
   70 took 25 s. It took 0.2 s with no `slim` lines, and 0.03 s with six nodes a runner. Another,
   with 40 nodes a runner, eight cases and sizes up to 90, took 94 s.
