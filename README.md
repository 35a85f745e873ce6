# chaircheck

Solves a wooden chair as a frame of beams. It finds overloaded members and joints and loads that tip
the chair, then tries smaller stock sizes and prints a cutting list with the margins that remain.

    stet build -o tmp/chaircheck
    tmp/chaircheck examples/dining.chair

With no file it reads standard input. `--every-case` lists the members and joints in each case, and
not just in their worst. It exits with 0 if the chair passes, 1 if it's overloaded, falls or is
unstable, 2 if the file can't be checked, and 3 if the report can't be written.

The example's report has these lines, among others:

    Case leaning on two legs: passes
      It balances on foot-bl and foot-br at a tilt of 20.0°.

    Cutting list, with lengths from node to node
      member       wood  length  cut    drawn  margin  limit     joint margin
      side-rail-l  ash      411  16x63  25x70     87%  bending             0%
      front-rail   ash      440  16x56  25x70     85%  bending             8%

A margin is the part of a limit that's still unused, after your safety factor. Below 0% is an
overload. Lengths are along center lines, so allow for shoulders and tenons.

## Describing a chair

Start from [examples/dining.chair](examples/dining.chair). Lengths are in mm. z points up, y points
toward the back, and every node at z = 0 is a foot. `#` begins a comment. Declare a name before you
use it.

| Line | Meaning |
|-|-|
| `wood NAME elasticity= rigidity= bending= crushing= shear= density=` | Young's and shear moduli and three strengths in MPa, and kg/m³. |
| `joint NAME size=WxD moment= twist= pull= shear=` | What a glued joint can take on a member of that size, in N·m and N. `moment` is bending in the member's depth, and `twist` is torque with sideways bending. |
| `pin NAME size=WxD twist= pull= shear=` | A joint that passes on torque, but no bending. |
| `safety FACTOR` | Required. Forces are multiplied by it before they're set against a strength. |
| `bow-limit MM` | Optional. How far any member may bend away from its ends. |
| `node NAME X Y Z` | A point on the center lines. |
| `member NAME WOOD WxD NODE[:JOINT] ... NODE[:JOINT]` | One piece, through two or more nodes. Where members meet, all but one need a joint. Depth is along z in a rail and y in an upright, unless you add `deep=x`, `y` or `z`. |
| `stock MM...` | The sizes that you can cut. Any two make a section. |
| `slim MEMBER...` | Try smaller sizes for these, and keep them alike. Earlier lines get first choice. |
| `case NAME` | Begins a load case. The chair's own weight is always added. |
| `weight KG on PART...` | Shared equally among the nodes and members named, and spread along each member. |
| `force X Y Z on PART...` | The same for a force in N, in the room's axes. |
| `lean FOOT FOOT` | Tilts the chair on two feet until this case's loads balance over them. |

It assumes small, steady, elastic movements, and a floor that grips enough to stop the chair from
sliding away. It leaves out impact, creep, loose joints, the wood that a mortise removes, and
buckling of the frame as a whole, so choose a safety factor that covers those.
[NOTES.md](NOTES.md) has the finer rules.

## How far to trust it

**Proved,** for every run that gets as far as a report:
- Each size that's suggested has a width and a depth from your stock list, neither larger than you
  drew, and is for a member on a `slim` line.
- A cutting list is only made from sizes with which the whole chair, solved again, passes every case.
- The chair as drawn passes just when its frame was found stable, no case was found to fall, and no
  margin that was worked out is negative. Working those out is only tested, and so are reading the
  file, and turning the results into the report and the exit code.

**Checked on every solve:** the floor's forces balance the loads, no foot pulls, and the forces at
each node balance, all to a millionth of the loads. If they don't for the chair as drawn, there's no
report, and if they don't for a smaller size, it isn't suggested.

**Only tested:**
- The SIMD factoring, against plain elimination.
- The forces, against handbook cases, and under vertical loads against a separate textbook solver.
- Finding frames that can move freely, against exact arithmetic on random pinned frames.
- Stresses, buckling, joint margins, tipping and leaning, against cases worked by hand.
- That no one `slim` line could use less wood. A better choice for several at once may exist.

## Speed

Each set of sizes takes one Cholesky factoring, in 8 by 8 tiles, and the cases are solved eight at a
time in vector lanes. Sizes are tried on all cores. On four cores the example takes 0.02 s, or 0.2 s
with 70 stock sizes. A frame of 1,100 nodes and 100 feet, with 17 cases and no slimming, takes 0.8 s
and 85 MB.
