# Reviews

## 2027-01-09, at e347c3b

### What I tried
- About 13,000 generated chairs, with pins, extra feet, leans, tenons and crooked nodes. Each was run
  again moved, with its lines shuffled and members reversed. Only a margin of 99% or 100% differed.
- On 4,000 of them, a plain search that ran the program on every size. It chose the same sizes.
- 50,000 sets of `flush` lines on those chairs. Every cutting list passed when it was redrawn, and
  each line was flush or named.
- Odd numbers and names, CR LF, a file that's doubled or cut short at every byte, a link, the report
  piped back in, and a full or closed output. Nothing panicked.
- Members cut into 50 spans, nodes 0.001 mm apart, and the armchair with 1,000 cases. Each took less
  than a second.

I didn't write another solver, so the forces were only checked against the program's own.

### Bugs
I found one. It's minor: the list is still safe to cut, and the line that's lost is named.

**1. A later `flush` line can push out an earlier one.** The input is this stool:

    wood ash elasticity=12000 rigidity=900 bending=100 crushing=50 shear=13 density=670
    safety 2
    joint rail size=22x60 moment=220 twist=80 pull=4500 shear=6000
    node foot-a 0 0 0
    node top-a 0 0 450
    node foot-b 400 0 0
    node top-b 400 0 450
    node foot-c 400 340 0
    node top-c 400 340 450
    node foot-d 0 340 0
    node top-d 0 340 450
    member leg-a ash 36x36 foot-a top-a
    member leg-b ash 36x36 foot-b top-b
    member leg-c ash 36x36 foot-c top-c
    member leg-d ash 36x36 foot-d top-d
    member front ash 22x60 top-a:rail top-b:rail
    member right ash 22x60 top-b:rail top-c:rail
    member back ash 22x60 top-c:rail top-d:rail
    member left ash 22x60 top-d:rail top-a:rail
    stock 16 20 24 28 32 36 44 52 60
    slim front
    slim back
    slim left
    slim right
    slim leg-a
    slim leg-b
    slim leg-c
    slim leg-d
    case sitting
    weight 90 on front left right
    force 80 0 0 on top-a top-d
    flush front right
    flush back leg-d
    flush left leg-c

- **The right answer** is `front` at 16x60, `leg-c` at 16x16, and `Not made flush: left leg-c`.
  README.md says "If several lines can't all be taken together, earlier ones get first choice." The
  first two can be taken together: without the last line, the program takes both. It also gives this
  answer if the first two change places.
- **The program** takes the last line and drops the first. It gives `front` at 16x32, `leg-c` at
  16x20, and `Not made flush: front right`.

### Gaps, for the owner to decide
README.md or NOTES.md allows each of these, but a maker could be hurt or misled. The worst is first.
"The stool" is the one above, up to its `stock` line.

1. **Should joints be checked for the extra bending of a chair that's close to swaying?** Movements
   are taken to be small, yet slimming goes right up to the point of swaying. Give the stool every
   size from 4 to 60, `slim` its legs on one line and then its rails on one, and load it with
   `weight 150 on top-a top-b top-c top-d` and `force 20 0 0 on top-a top-d`. It's cut to 16x18 legs
   and 4x31 rails, with 0% against swaying and 52% at the front rail's joints. By hand, as a portal
   frame, its lean makes those moments 1.9 times as large under the real load. The joints reach
   their rating at about 1.4 times that load, though the safety factor is 2.
2. **Should a node that's a hair above the floor be refused?** Only z = 0 makes a foot. Give the stool
   a 20x20 fifth leg under the middle of `front`, `stock 4 8 12 16 20`, a `slim` line for that leg,
   and `weight 110 on front left right`. It's cut to 12x16. With its foot at z = 0.001 or 1e-13, as a
   drawing program might give it, it's cut to 4x4 with a 99% margin and no warning. Standing on the
   floor, that leg has a margin of -2059%.
3. **Should nearby mortises be compared?** In examples/tenoned.chair, put the front rail on nodes of
   its own, 1 mm below the side rails'. The legs are then cut to 28x32 and not 40x40, so the two
   20 mm tenons run into each other. Nor does any mortise weaken its host: the margins as drawn are
   the same with no tenons. And with none, slimming the legs of examples/dining.chair first leaves
   them 20x20, with a 2% margin, holding rails that are 70 mm deep. README.md warns of all three.
4. **Should a slight lean warn that a third foot may touch?** Take `leaning_bench(390.0)` in
   src/samples.tests, with `force 0 220 0 on Bm`. It tilts by 0.8°, which lifts its middle back foot
   by 0.14 mm. The joint of `side-m` at Bm gets 85%, and 47% if the bench stands on that foot.
5. **Should `Not made flush` say why, or a line that only just fails be given room?** Add
   `flush front-rail back-rail` to examples/dining.chair, and it's passed over with no reason, though
   56 mm is in stock and less than either was drawn. A maker who cuts it so anyway takes two of the
   side rails' joints to -1%. On one generated chair, two lines that pass together but not alone
   were both passed over, because another line failed.
6. **Are these two false alarms wanted?** Both err on the safe side.
   - That bench, with no `lean` and a push of 220 N, passes. With 222 N its front feet lift, and it
     `SWAYS, with a margin of -993%`, on three back feet that are nearly in line. It passes again if
     they're exactly in line.
   - A 1,800 mm bench whose bolted rails have 20 mm knee braces is `UNSTABLE`. With 30 mm braces it
     passes.

I couldn't make a chair show its second way to rest, in 40,000 twisted ones with their nodes shuffled.
