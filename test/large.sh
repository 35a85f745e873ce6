#!/bin/sh
# Runs the built program on frames far larger than a chair, where rounding and time would show.
set -eu
here=$(dirname "$0")

# Prints a lattice of posts and rails, $1 by $2 posts and $3 rails high, with $4 uneven load cases
# and one that's symmetric. Every post stands on the floor.
lattice() {
  awk -v nx="$1" -v ny="$2" -v nz="$3" -v cases="$4" 'BEGIN {
    print "wood ash elasticity=12000 rigidity=900 bending=100 crushing=50 shear=13 density=670"
    print "joint t size=25x70 moment=300 twist=90 pull=5000 shear=7000"
    print "safety 2"
    for (i = 0; i < nx; i++) for (j = 0; j < ny; j++) {
      post = ""
      for (k = 0; k <= nz; k++) {
        print "node n" i "_" j "_" k, 450 * i, 450 * j, 200 * k
        post = post " n" i "_" j "_" k
      }
      print "member post" i "_" j " ash 45x45" post
      for (k = 1; k <= nz; k++) {
        here = "n" i "_" j "_" k ":t"
        if (i) print "member rail" rails++ " ash 25x70 n" (i - 1) "_" j "_" k ":t", here
        if (j) print "member rail" rails++ " ash 25x70 n" i "_" (j - 1) "_" k ":t", here
      }
    }
    for (c = 0; c < cases; c++) {
      print "case uneven", c
      print "weight 110 on rail" (c * 7) % rails
      print "force", c % 5 * 10, c % 3 * 10, 0, "on rail" (c * 11) % rails
    }
    print "case even"
    print "weight 400 on n0_0_1 n0_" (ny - 1) "_1 n" (nx - 1) "_0_1 n" (nx - 1) "_" (ny - 1) "_1"
  }'
}

# Expects two feet to carry the same weight in the symmetric case.
expect_even() {
  sed -n '/^Case even/,/^$/p' out | awk -v a="$1" -v b="$2" '
    $1 == a { first = $4 }
    $1 == b { second = $4 }
    END { if (first < 100 || first != second) { print "uneven:", first, second; exit 1 } }'
}

# 1,100 nodes in a block, which has a wide skyline. Its rails are flush in pairs already, but its
# posts are too shallow to join them.
lattice 10 10 10 16 > block.chair
seq -f 'rail%g' 2 1799 | paste -d ' ' - - | sed 's/^/flush /' >> block.chair
echo 'flush rail0 post0_0' >> block.chair
"$PROGRAM" block.chair > out
expect_even n0_0_0 n9_9_0
[ "$(grep 'Not made flush' out)" = '  Not made flush: rail0 post0_0' ]

# Its 1,800 rails have 3,600 tenons, each of which is too long to be mitered in a 45 mm post.
sed 's/^joint t.*/& tenon=23/' block.chair > tenoned.chair
if "$PROGRAM" tenoned.chair > out; then exit 1; fi
[ "$(grep -cE '45x45  (46x45|45x46)$' out)" = 3600 ]

# A bench 45 m long on 200 feet, which magnifies rounding.
lattice 100 2 2 2 > bench.chair
"$PROGRAM" bench.chair > out
expect_even n0_0_0 n99_1_0

# An arm on a pin is still found among 1,100 nodes.
printf 'pin p size=9x9 twist=1 pull=1 shear=1\nnode tip 77 31 2222\n' >> block.chair
echo 'member arm ash 9x9 n4_4_10:p tip' >> block.chair
if "$PROGRAM" block.chair > out; then exit 1; fi
grep -q '^UNSTABLE' out

# The dining chair with every size up to 70 mm in stock. Drawn at the suggested sizes, it passes.
grep -v '^stock' "$here/../examples/dining.chair" > fine.chair
echo stock $(seq 1 70) >> fine.chair
"$PROGRAM" fine.chair > out
grep -q 'down from' out
awk -f "$here/redraw.awk" out fine.chair | grep -v '^slim' > redrawn.chair
"$PROGRAM" redrawn.chair > out
grep -q '^PASSES' out
