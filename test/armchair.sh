#!/bin/sh
# Slims the armchair that the program was tuned on, which tries about 39,000 sizes. What's expected
# here is what the plain search printed, when it solved the whole chair for each of them.
set -eu
here=$(dirname "$0")
awk -v cases=40 -f "$here/armchair.awk" > armchair.chair
"$PROGRAM" armchair.chair > out

sed -n '/^Cutting list/,/^$/p' out | awk '$2 == "ash" { print $1, $4 }' | uniq -f 1 > cuts
diff cuts - <<END
leg-l 40x31
post-l 28x28
side-rail-l 12x33
low-stretcher-l 8x32
high-stretcher-l 25x32
arm-l 18x32
front-rail 28x62
back-rail 20x53
front-stretcher 8x8
back-stretcher 25x32
waist-rail 28x41
crest 11x29
slat1 8x26
splat1 9x12
END

[ "$(cksum < out)" = "2396141597 22082" ] || { echo "the rest of the report has changed"; exit 1; }

# Drawn at those sizes, it can't be slimmed, and each of 4,685 smaller ones gets a full solve.
awk -f "$here/redraw.awk" out armchair.chair > redrawn.chair
"$PROGRAM" redrawn.chair > out
grep -qF 'The frame weighs 5.81 kg. No smaller stock size passes.' out

# With tenons, and posts as wide as its arms, its joints all fit when it's redrawn at its cut sizes.
sed -e 's/^joint tenon.*/& tenon=16 wall=6 least=16x30/' \
  -e 's/^joint stub.*/& tenon=12 wall=4 least=10x10/' -e 's/ash 40x55/ash 50x55/' \
  armchair.chair > tenoned.chair
"$PROGRAM" tenoned.chair > out
grep -q 'down from' out
grep -q '^Cutting list, with shoulders' out
awk -f "$here/redraw.awk" out tenoned.chair > redrawn.chair
"$PROGRAM" redrawn.chair > out
grep -qF 'No smaller stock size passes.' out

# Its seat rails can all take the front one's depth. Redrawn at those sizes, it still passes.
echo 'flush side-rail-l side-rail-r front-rail back-rail' | cat armchair.chair - > flush.chair
"$PROGRAM" flush.chair > out
sed -n '/^Cutting list/,/^$/p' out > list
[ "$(awk '$5 == "28x80" { printf "%s ", $4 }' list)" = "12x62 12x62 28x62 20x62 11x29 " ]
awk -f "$here/redraw.awk" out flush.chair | grep -v '^slim' > redrawn.chair
"$PROGRAM" redrawn.chair > out
grep -q '^PASSES' out
