# The dining chair with stouter legs, which are slimmed first. Its joints give their tenons and least
# sizes, so the legs keep room for the mortises. It has just one case, to keep it short.
# The wood and joint figures are only illustrations. Use your own.

wood ash elasticity=12000 rigidity=900 bending=100 crushing=50 shear=13 density=670
safety 2
bow-limit 12

joint tenon size=25x70 moment=300 twist=90 pull=5000 shear=7000 tenon=20 wall=6 least=18x40
joint stub  size=22x32 moment=70  twist=35 pull=2500 shear=3000 tenon=22 wall=8 least=18x20

node foot-fl    0   0   0
node foot-fr  440   0   0
node foot-bl   20 460   0
node foot-br  420 460   0
node low-fl     0   0 180
node low-fr   440   0 180
node low-bl    20 440 180
node low-br   420 440 180
node seat-fl    0   0 430
node seat-fr  440   0 430
node seat-bl   20 410 430
node seat-br  420 410 430
node top-l     20 490 860
node top-r    420 490 860

member leg-l       ash 45x45 foot-fl low-fl seat-fl
member leg-r       ash 45x45 foot-fr low-fr seat-fr
member post-l      ash 45x50 foot-bl low-bl seat-bl top-l
member post-r      ash 45x50 foot-br low-br seat-br top-r
member side-rail-l ash 25x70 seat-fl:tenon seat-bl:tenon
member side-rail-r ash 25x70 seat-fr:tenon seat-br:tenon
member front-rail  ash 25x70 seat-fl:tenon seat-fr:tenon
member back-rail   ash 25x70 seat-bl:tenon seat-br:tenon
member stretcher-l ash 22x32 low-fl:stub low-bl:stub
member stretcher-r ash 22x32 low-fr:stub low-br:stub
member crest       ash 22x60 top-l:tenon top-r:tenon

stock 16 18 20 22 25 28 32 36 40 45 50 56 63 70

slim leg-l leg-r
slim post-l post-r
slim side-rail-l side-rail-r
slim front-rail
slim back-rail
slim stretcher-l stretcher-r

case pushing back
  weight 110 on side-rail-l side-rail-r
  force 0 250 0 on crest
