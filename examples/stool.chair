# A stool in ash. The wood and joint figures are only illustrations. Use your own.
wood ash elasticity=12000 rigidity=900 bending=100 crushing=50 shear=13 density=670
safety 2
joint rail size=22x60 moment=220 twist=80 pull=4500 shear=6000

node foot-a   0   0   0
node foot-b 400   0   0
node foot-c 400 340   0
node foot-d   0 340   0
node top-a    0   0 450
node top-b  400   0 450
node top-c  400 340 450
node top-d    0 340 450

member leg-a ash 36x36 foot-a top-a
member leg-b ash 36x36 foot-b top-b
member leg-c ash 36x36 foot-c top-c
member leg-d ash 36x36 foot-d top-d
member front ash 22x60 top-a:rail top-b:rail
member right ash 22x60 top-b:rail top-c:rail
member back  ash 22x60 top-c:rail top-d:rail
member left  ash 22x60 top-d:rail top-a:rail

stock 16 20 24 28 32 36 44 52 60
slim front right back left

case sitting
  weight 56 on front
  weight 54 on back
