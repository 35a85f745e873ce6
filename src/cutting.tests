import random
import ./check
import ./samples { pushed_stool, read_chair, stool, stool_with }

const tenoned_dining: Str = embed "../examples/tenoned.chair"

test "the case nearest to tipping is the first that takes the least push" (seed: u32) {
  // The stool is square, so cases that are pushed in different directions often tie.
  var rng = random.new(seed), loads = "force 0 0 -2000 on A B C D", pushes: List<Int> = [800]
  for case in 1..6 {
    (weight, shove) = (250 * rng.between(1, 3), 30 * rng.below(3))
    level = ["{shove} 0", "{-shove} 0", "0 {shove}", "0 {-shove}"][rng.below(4)]
    loads.add("; case {case}; force {level} {-weight} on A B C D")
    pushes.push(weight * 200 / 500 - shove)
  }

  least = pushes.find_min_by(push => push) else panic("there are cases")
  expect check.run(stool_with(loads), every_case: false).text
    .contains("It's nearest to tipping in the case {least}.\n")
}

// With rails of 8x16, it sways under 3,480 N. A bow limit sets the list's lowest margin.
fn swaying_line(loads: Str) -> Text? {
  design = read_chair(stool.replace("air 20x40", "air 8x16") + loads)
  verdict = check.run(design, every_case: false)
  expect verdict.passes
  verdict.text.lines().first_where(line => line.contains("swaying")).map(line => "{line.trim()}")
}

test "the worst margin against swaying is given, with the first case that has it as printed" {
  newtons = [400, 1200, 900, 1380, 1385, 1380, 1000]
  loads =
    List.filled_by(newtons.size, i => "case {i}; force 0 0 {-newtons[i]} on A B C D").join(";")
  expect swaying_line(loads) == "Its margin against swaying is 20%, in the case 3."
}

test "the margin against swaying is only given if it's below all the list's, as printed" {
  // That's the sag of a rail with 10 N on it.
  sag = 5.0 * 10.0 * 6.4e7 / (384.0 * 3.2768e7) + 500.0 / 96_000.0
  loads = "case a; force 0 0 -1380 on A B C D; case b; force 0 0 -40 on front right back left"
  (spare, is_given) = each((0.2101, true), (0.2099, false), (0.2001, false), (0.001, false))
  expect (swaying_line("{loads}; bow-limit {sag / (1.0 - spare)}") is not none) == is_given
}

test "the margin against swaying is compared with the joints' margins too" {
  loads = "case a; force 0 0 -1380 on A B C D; case b; force 0 0 -40 on front right back left"
  weak = stool.replace("air 20x40", "air 8x16").replace("shear=5000", "shear={each(70, 90)}")
  text = check.run(read_chair(weak + loads), every_case: false).text
  expect text.contains("swaying") == weak.contains("shear=90")
}

// Returns the report's cutting list, and the lines below it but for the last.
fn cutting_list(chair: Str) -> Text {
  verdict = check.run(read_chair(chair), every_case: false)
  (_, some(rest)) = verdict.text.cut_text("Cutting list") else panic("the chair passes")
  "Cutting list{rest.cut_text("\n\nPASSES").0}"
}

test "the dining chair's legs keep room for its tenons, though they're slimmed first" {
  expect cutting_list(tenoned_dining) == """
    Cutting list, with shoulders and tenons
      member       wood  length  shoulders  blank  cut    drawn  margin  limit     joint margin
      leg-l        ash      430          -    458  40x40  45x45     96%  bending              -
      leg-r        ash      430          -    458  40x40  45x45     96%  bending              -
      post-l       ash      871          -    901  40x40  45x50     76%  buckling             -
      post-r       ash      871          -    901  40x40  45x50     76%  buckling             -
      side-rail-l  ash      411      370.4    411  20x56  25x70     88%  bending             1%
      side-rail-r  ash      411      370.4    411  20x56  25x70     88%  bending             1%
      front-rail   ash      440      400.0    440  18x40  25x70     99%  bending            98%
      back-rail    ash      400      360.0    400  18x40  25x70     99%  bending            97%
      stretcher-l  ash      441      400.3    445  18x32  22x32     92%  bending            67%
      stretcher-r  ash      441      400.3    445  18x32  22x32     92%  bending            67%
      crest        ash      400      360.0    400  22x60  same      95%  bending            82%

      The frame weighs 4.50 kg, down from 6.51 kg.
      It's nearest to tipping in the case pushing back.
      The load lands 60.4 mm inside foot-br and foot-bl. Another 78 N at the top would tip it.
    """
}

test "splayed legs lengthen what the shoulders take, and no size that doesn't fit is suggested" {
  chair = """
    wood ash elasticity=12000 rigidity=900 bending=100 crushing=50 shear=13 density=670
    safety 2
    joint rail size=22x60 moment=220 twist=80 pull=4500 shear=6000 tenon=18 least=22x60
    pin dowel size=20x20 twist=30 pull=2000 shear=2500 tenon=30 wall=6
    pin screw size=20x20 twist=30 pull=2000 shear=2500
    node foot-a -90 -90 0
    node top-a 0 0 450
    node low-a -60 -60 150
    node foot-b 490 -90 0
    node top-b 400 0 450
    node low-b 460 -60 150
    node foot-c 490 430 0
    node top-c 400 340 450
    node low-c 460 400 150
    node foot-d -90 430 0
    node top-d 0 340 450
    node low-d -60 400 150
    member leg-a ash 36x36 foot-a low-a top-a
    member leg-b ash 36x36 foot-b low-b top-b
    member leg-c ash 36x36 foot-c low-c top-c
    member leg-d ash 36x36 foot-d low-d top-d
    member front ash 22x60 top-a:rail top-b:rail
    member right ash 22x60 top-b:rail top-c:rail
    member back ash 22x60 top-c:rail top-d:rail
    member left ash 22x60 top-d:rail top-a:rail
    member low-front ash 20x20 low-a:dowel low-b:dowel
    member low-left ash 20x20 low-d:dowel low-a:screw
    stock 18 20 22 28 32 36 50 60
    slim leg-a leg-b leg-c leg-d
    slim front right back left
    case sitting
    weight 90 on front left right
    force 40 0 0 on top-a
    """

  expect cutting_list(chair) == """
    Cutting list, with shoulders and tenons
      member     wood  length  shoulders  blank  cut    drawn  margin  limit    joint margin
      leg-a      ash      468          -    498  36x36  same      91%  bending             -
      leg-b      ash      468          -    498  36x36  same      86%  bending             -
      leg-c      ash      468          -    498  36x36  same      89%  bending             -
      leg-d      ash      468          -    498  36x36  same      91%  bending             -
      front      ash      400      363.3    400  22x60  same      96%  bending           78%
      right      ash      340      303.3    340  22x60  same      93%  bending           59%
      back       ash      400      363.3    400  22x60  same      96%  bending           75%
      left       ash      340      303.3    340  22x60  same      96%  shear             83%
      low-front  ash      520      483.3    544  20x20  same      98%  shear             89%
      low-left   ash      460      441.7    472  20x20  same      99%  bending           91%

      The frame weighs 3.20 kg. No smaller stock size passes.
      It's nearest to tipping in the case sitting.
      The load lands 204.9 mm inside foot-a and foot-b. Another 416 N at the top would tip it.
    """
}

test "legs can go up into bearers, which run on past the slats that lie flat at their ends" {
  chair = """
    wood ash elasticity=12000 rigidity=900 bending=100 crushing=50 shear=13 density=670
    safety 2
    joint leg size=30x40 moment=200 twist=150 pull=4500 shear=6000 tenon=35 wall=10
    joint slat size=70x22 moment=90 twist=90 pull=3000 shear=4000 tenon=20 wall=5 least=50x18
    node foot-fl 0 -20 0
    node foot-bl 0 330 0
    node seat-fl 0 40 420
    node seat-bl 0 270 420
    node end-fl 0 0 420
    node end-bl 0 310 420
    member bearer-l ash 45x70 end-fl seat-fl seat-bl end-bl
    member leg-fl ash 30x40 foot-fl seat-fl:leg
    member leg-bl ash 30x40 foot-bl seat-bl:leg
    node foot-fr 500 -20 0
    node foot-br 500 330 0
    node seat-fr 500 40 420
    node seat-br 500 270 420
    node end-fr 500 0 420
    node end-br 500 310 420
    member bearer-r ash 45x70 end-fr seat-fr seat-br end-br
    member leg-fr ash 30x40 foot-fr seat-fr:leg
    member leg-br ash 30x40 foot-br seat-br:leg
    member slat-f ash 80x28 end-fl:slat end-fr:slat
    member slat-b ash 80x28 end-bl:slat end-br:slat
    stock 18 22 25 28 32 40 45 50 63 70
    slim bearer-l bearer-r
    slim slat-f slat-b
    case sitting
    weight 60 on bearer-l bearer-r
    weight 20 on slat-f
    """

  expect cutting_list(chair) == """
    Cutting list, with shoulders and tenons
      member    wood  length  shoulders  blank  cut    drawn  margin  limit    joint margin
      bearer-l  ash      310          -    360  32x45  45x70     94%  shear               -
      leg-fl    ash      425      401.5    437  30x40  same      92%  bending           84%
      leg-bl    ash      425      401.5    437  30x40  same      94%  bending           89%
      bearer-r  ash      310          -    360  32x45  45x70     94%  shear               -
      leg-fr    ash      425      401.5    437  30x40  same      92%  bending           84%
      leg-br    ash      425      401.5    437  30x40  same      94%  bending           89%
      slat-f    ash      500      468.0    508  50x18  80x28     92%  bending           80%
      slat-b    ash      500      468.0    508  50x18  80x28     98%  bending           88%

      The frame weighs 2.57 kg, down from 4.17 kg.
      With its feet held, slat-f at end-fl has a margin of 62%, in the case sitting.
      It's nearest to tipping in the case sitting.
      The load lands 137.5 mm inside foot-fl and foot-fr. Another 264 N at the top would tip it.
    """
}

test "the dining chair's seat rails come to one depth, and keep their widths" {
  flush = "flush side-rail-l side-rail-r front-rail back-rail"
  expect cutting_list(tenoned_dining + flush) == """
    Cutting list, with shoulders and tenons
      member       wood  length  shoulders  blank  cut    drawn  margin  limit     joint margin
      leg-l        ash      430          -    458  40x40  45x45     96%  bending              -
      leg-r        ash      430          -    458  40x40  45x45     96%  bending              -
      post-l       ash      871          -    901  40x40  45x50     76%  buckling             -
      post-r       ash      871          -    901  40x40  45x50     76%  buckling             -
      side-rail-l  ash      411      370.4    411  20x56  25x70     88%  bending             1%
      side-rail-r  ash      411      370.4    411  20x56  25x70     88%  bending             1%
      front-rail   ash      440      400.0    440  18x56  25x70     99%  bending            98%
      back-rail    ash      400      360.0    400  18x56  25x70     99%  bending            98%
      stretcher-l  ash      441      400.3    445  18x32  22x32     92%  bending            67%
      stretcher-r  ash      441      400.3    445  18x32  22x32     92%  bending            67%
      crest        ash      400      360.0    400  22x60  same      95%  bending            82%

      The frame weighs 4.66 kg, down from 6.51 kg.
      It's nearest to tipping in the case pushing back.
      The load lands 60.7 mm inside foot-br and foot-bl. Another 79 N at the top would tip it.
    """
}

test "the margins and the weight are for the flush sizes" {
  expect cutting_list(pushed_stool + "flush front back left right") == """
    Cutting list, with lengths from node to node
      member  wood  length  cut    drawn  margin  limit    joint margin
      leg-a   ash      450  36x36  same      93%  bending             -
      leg-b   ash      450  36x36  same      88%  bending             -
      leg-c   ash      450  36x36  same      93%  bending             -
      leg-d   ash      450  36x36  same      96%  bending             -
      front   ash      400  16x44  22x60     89%  bending           30%
      right   ash      340  16x44  22x60     93%  shear             76%
      back    ash      400  16x44  22x60     92%  bending           58%
      left    ash      340  16x44  22x60     94%  shear             78%

      The frame weighs 2.26 kg, down from 2.87 kg.
      With its feet held, front at top-b has a margin of 28%, in the case sitting.
      It's nearest to tipping in the case sitting.
      The load lands 114.7 mm inside foot-a and foot-b. Another 230 N at the top would tip it.
    """
}

test "shoulders and blanks are for the flush sizes, even of a member on no slim line" {
  chair = pushed_stool
    .replace("shear=6000", "shear=6000 tenon=12 wall=6")
    .replace("leg-a ash 36x36", "leg-a ash 36x44")
    .replace("leg-b ash 36x36", "leg-b ash 36x44")
    .replace("36x36", "36x52")
    .replace("slim front", "slim leg-c leg-d\nslim front")
  expect cutting_list(chair + "flush back front\nflush leg-a leg-b leg-c leg-d") == """
    Cutting list, with shoulders and tenons
      member  wood  length  shoulders  blank  cut    drawn  margin  limit    joint margin
      leg-a   ash      450          -    472  36x44  same      95%  bending             -
      leg-b   ash      450          -    472  36x44  same      90%  bending             -
      leg-c   ash      450          -    472  24x44  36x52     87%  bending             -
      leg-d   ash      450          -    472  24x44  36x52     92%  bending             -
      front   ash      400      364.0    388  16x44  22x60     89%  bending           29%
      right   ash      340      296.0    320  16x28  22x60     88%  bending           51%
      back    ash      400      376.0    400  16x44  22x60     92%  bending           58%
      left    ash      340      296.0    320  16x28  22x60     86%  bending           54%

      The frame weighs 2.17 kg, down from 3.39 kg.
      With its feet held, right at top-b has a margin of 12%, in the case sitting.
      It's nearest to tipping in the case sitting.
      The load lands 114.1 mm inside foot-a and foot-b. Another 229 N at the top would tip it.
    """
}

test "a flush line that's passed over is named, and doesn't hold up the next" {
  chair = tenoned_dining.replace("ash 22x60", "ash 22x50")
    + "flush stretcher-r front-rail stretcher-l\nflush back-rail crest"
  expect cutting_list(chair) == """
    Cutting list, with shoulders and tenons
      member       wood  length  shoulders  blank  cut    drawn  margin  limit     joint margin
      leg-l        ash      430          -    458  40x40  45x45     96%  bending              -
      leg-r        ash      430          -    458  40x40  45x45     96%  bending              -
      post-l       ash      871          -    896  40x40  45x50     76%  buckling             -
      post-r       ash      871          -    896  40x40  45x50     76%  buckling             -
      side-rail-l  ash      411      370.4    411  20x56  25x70     88%  bending             0%
      side-rail-r  ash      411      370.4    411  20x56  25x70     88%  bending             0%
      front-rail   ash      440      400.0    440  18x40  25x70     99%  bending            98%
      back-rail    ash      400      360.0    400  18x50  25x70     99%  bending            97%
      stretcher-l  ash      441      400.3    445  18x32  22x32     92%  bending            67%
      stretcher-r  ash      441      400.3    445  18x32  22x32     92%  bending            67%
      crest        ash      400      360.0    400  22x50  same      94%  bending            76%

      The frame weighs 4.49 kg, down from 6.45 kg.
      Not made flush: stretcher-r front-rail stretcher-l
      It's nearest to tipping in the case pushing back.
      The load lands 60.5 mm inside foot-br and foot-bl. Another 78 N at the top would tip it.
    """
}

test "if a flush line puts everything back as drawn, it's not said that nothing smaller passes" {
  chair = pushed_stool.replace("slim", "#").replace("stock 16 20", "stock 22") + "slim back\n"
  expect cutting_list(chair).contains("down from 2.87 kg.\n")
  expect cutting_list(chair + "flush front back").contains("weighs 2.87 kg.\n  It's")
}

// Returns what's said below the weight, but for tipping.
fn remarks(chair: Str) -> List<Text> {
  lines = cutting_list(chair).cut_text("It's nearest").0.lines()
  weight = lines.find_where(line => line.contains("weighs")) else panic("the weight is given")
  lines[weight + 1..lines.size - 1].map(line => "{line.trim()}")
}

test "the worst margin with the feet held goes to the first case and joint that have it as printed" {
  cases = "case 0; force 0 0 -900 on front back; case 1; force 0 0 -2000 on front back;"
    + "force 0 0 -1 on back; case 2; force 0 0 -2002 on front back"
  expect remarks(stool.replace("moment=200", "moment=40") + cases)
    == ["With its feet held, front at A has a margin of 8%, in the case 1."]
}

test "with the feet held, a member is named before a joint that has the same printed margin" {
  // By hand, 78.2% of each leg is used, and 78.7% or 79.4% of each loaded joint.
  pine = "wood pine elasticity=12000 rigidity=900 bending=10 crushing=50 shear=13 density=1e-9;"
  (moment, worst) =
    each((48.6, "leg-a has a margin of 21%"), (48.0, "front at A has a margin of 20%"))
  weak = stool.replace("air 30x30", "pine 30x30").replace("moment=200", "moment={moment}")
  expect remarks("{pine}{weak}case a; force 0 0 -2000 on front back")
    == ["With its feet held, {worst}, in the case a."]
}

test "the margin with the feet held follows swaying's, and is only compared with the list's rows" {
  loads = "case a; force 0 0 -1380 on A B C D; case b; force 0 0 -100 on front back"
  expect remarks("{stool.replace("air 20x40", "air 8x16")}{loads}; flush leg-a front") == [
    "Not made flush: leg-a front",
    "Its margin against swaying is 20%, in the case a.",
    "With its feet held, front at A has a margin of 68%, in the case b.",
  ]
}
