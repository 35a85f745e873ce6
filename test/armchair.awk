# Prints a slat-back armchair of 61 nodes and 30 members, which passes as drawn and has 13 slim
# lines. Run it as `awk -v cases=40 -f armchair.awk`.

function pair(name, y, z) {
  print "node", name "-l", 0, y, z
  print "node", name "-r", 520, y, z
}

# Prints a member on each side. A % in `stops` stands for the side.
function both_sides(name, size, stops,    left, right) {
  left = right = stops
  gsub(/%/, "l", left)
  gsub(/%/, "r", right)
  print "member", name "-l ash", size, left
  print "member", name "-r ash", size, right
}

function numbered(name, count,    i, names) {
  for (i = 1; i <= count; i++) names = names " " name i
  return names
}

BEGIN {
  print "wood ash elasticity=12000 rigidity=900 bending=100 crushing=50 shear=13 density=670"
  print "safety 2"
  print "bow-limit 12"
  print "joint tenon size=28x80 moment=420 twist=130 pull=6000 shear=8500"
  print "joint stub size=25x32 moment=90 twist=50 pull=3000 shear=3600"

  pair("foot-f", 0, 0); pair("foot-b", 520, 0)
  pair("low-f", 0, 130); pair("low-b", 502, 130)
  pair("tie-f", 0, 200); pair("tie-b", 492, 200)
  pair("high-f", 0, 270); pair("high-b", 482, 270)
  pair("seat-f", 0, 430); pair("seat-b", 460, 430)
  pair("arm-f", 0, 660); pair("arm-b", 500, 660); pair("hand", -50, 660)
  pair("waist", 474, 510); pair("top", 552, 960)
  for (i = 1; i <= 5; i++) {
    print "node slat-f" i, 90 * i - 10, 0, 430
    print "node slat-b" i, 90 * i - 10, 460, 430
  }
  for (i = 1; i <= 7; i++) {
    print "node splat-low" i, 65 * i, 474, 510
    print "node splat-mid" i, 65 * i, 495, 700
    print "node splat-top" i, 65 * i, 552, 960
  }

  both_sides("leg", "45x45", "foot-f-% low-f-% tie-f-% high-f-% seat-f-% arm-f-%:stub")
  both_sides("post", "40x55", "foot-b-% low-b-% tie-b-% high-b-% seat-b-% waist-% arm-b-% top-%")
  both_sides("side-rail", "28x80", "seat-f-%:tenon seat-b-%:tenon")
  both_sides("low-stretcher", "25x32", "low-f-%:stub low-b-%:stub")
  both_sides("high-stretcher", "25x32", "high-f-%:stub high-b-%:stub")
  both_sides("arm", "50x32", "hand-% arm-f-% arm-b-%:stub")
  print "member front-rail ash 28x80 seat-f-l:tenon" numbered("slat-f", 5), "seat-f-r:tenon"
  print "member back-rail ash 28x80 seat-b-l:tenon" numbered("slat-b", 5), "seat-b-r:tenon"
  print "member front-stretcher ash 25x32 tie-f-l:stub tie-f-r:stub"
  print "member back-stretcher ash 25x32 tie-b-l:stub tie-b-r:stub"
  print "member waist-rail ash 28x60 waist-l:tenon" numbered("splat-low", 7), "waist-r:tenon"
  print "member crest ash 28x80 top-l:tenon" numbered("splat-top", 7), "top-r:tenon"
  for (i = 1; i <= 5; i++) print "member slat" i, "ash 60x32 slat-f" i ":stub slat-b" i ":stub"
  for (i = 1; i <= 7; i++) {
    print "member splat" i, "ash 32x25 splat-low" i ":stub splat-mid" i, "splat-top" i ":stub"
  }

  for (size = 8; size <= 80; size++) stock = stock " " size
  print "stock" stock
  slats = numbered("slat", 5)
  splats = numbered("splat", 7)
  print "slim" slats
  print "slim" splats
  print "slim side-rail-l side-rail-r"
  print "slim front-rail"
  print "slim back-rail"
  print "slim crest"
  print "slim waist-rail"
  print "slim arm-l arm-r"
  print "slim low-stretcher-l low-stretcher-r"
  print "slim high-stretcher-l high-stretcher-r"
  print "slim front-stretcher"
  print "slim leg-l leg-r"
  print "slim post-l post-r"

  for (c = 0; c < cases; c++) {
    kg = 70 + 40 * c / (cases - 1)
    side = int(c / 4) % 2 ? "r" : "l"
    if (c % 4 == 0) {
      print "case", kg, "kg pushing back"
      print "weight", kg, "on" slats
      print "force 0", 2 * kg, "0 on crest" splats
    } else if (c % 4 == 1) {
      print "case", kg, "kg pressing on an arm"
      print "weight", 0.6 * kg, "on" slats
      print "weight", 0.4 * kg, "on arm-" side
    } else if (c % 4 == 2) {
      print "case", kg, "kg shoved sideways"
      print "weight", kg, "on" slats
      print "force", (side == "l" ? -2 : 2) * kg, "0 0 on side-rail-" side, "arm-" side
    } else {
      print "case", kg, "kg leaning"
      print "lean foot-b-l foot-b-r"
      print "weight", 0.75 * kg, "on" slats
      print "weight", 0.25 * kg, "on" splats
    }
  }
}
