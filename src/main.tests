// These tests run the real main on a simulated machine.
import server/scenarios { CommandResult, run_command }
import ./samples {
  ash_stool, plain_stool, pushed_stool, sitting, stool, stool_jointed, stout_stool, tenoned_stool,
  tenoned_stool_with_lows,
}

fn with_tool(scene: fn()) { scenarios.run(main, autostart: false, scene) }

// Expects an exit code, and a line of the report whose words are these.
fn expect_line(outcome: CommandResult, exit_code: Int, line: Str) {
  expect outcome.exit_code == exit_code and outcome.stderr == ""
  expect outcome.stdout.lines().map(each => each.words().list().join(" ")).has(line)
}

const leaning = stool + "case leaning\nforce 0 0 -1000 on left right\nlean c d\n"

test "a sound stool passes, with the forces that are worked out by hand" with scenarios {
  with_tool(() => {
    outcome = run_command("", input: leaning.replace("-1000", "-500"))
    expect_line(outcome, 0, "Case leaning: passes")
    expect_line(outcome, 0, "It balances on c and d at a tilt of 21.8°.")
    expect_line(outcome, 0, "c 0.0 0.0 250.0")
    expect_line(outcome, 0, "right at C 0 232 46.4 0.0 44% leaning")
    expect_line(outcome, 0, "PASSES every case, as drawn and as cut.")
  })
}

test "the cutting list has the slimmer sizes, with their own margins" with scenarios {
  with_tool(() => {
    loads = "case a\nforce 0 0 -4000 on front right back left\n"
    outcome = run_command("", input: "{stool}{loads}stock 10 40\nslim front back")
    expect_line(outcome, 0, "front air 400 10x40 20x40 22% buckling 59%")
    expect_line(outcome, 0, "left air 400 20x40 same 80% bending 79%")
    expect_line(
      outcome,
      0,
      "The load lands 200.0 mm inside a and b. Another 1600 N at the top would tip it.",
    )
  })
}

test "a child's case is nearest to tipping, though an adult's lands nearer the edge"
    with scenarios {
  with_tool(() => {
    adult = "case adult\nweight 110 on front right back left\nforce 0 250 0 on back\n"
    outcome = run_command("", input: "{ash_stool}{adult}case child\nweight 15 on front right left")
    expect_line(
      outcome,
      0,
      "The load lands 87.8 mm inside c and d. Another 195 N at the top would tip it.",
    )
    expect outcome.stdout.contains("""
        It's nearest to tipping in the case child.
        The load lands 146.3 mm inside a and b. Another 53 N at the top would tip it.
      """)
  })
}

test "a chair that fails gets no cutting list" with scenarios {
  with_tool(() => {
    outcome = run_command("", input: leaning + "stock 10 40\nslim front back")
    expect outcome.exit_code == 1 and not outcome.stdout.contains("Cutting list")
  })
}

test "an overloaded joint fails the chair" with scenarios {
  with_tool(() => {
    outcome = run_command("-", input: leaning + "case light\nweight 1 on A C")
    expect_line(outcome, 1, "Case leaning: OVERLOADS 0 members and 2 joints")
    expect_line(outcome, 1, "right at C 0 464 92.8 0.0 -12% leaning OVERLOADED")
    expect_line(outcome, 1, "FAILS 1 of 2 cases as drawn.")
  })
}

test "an overloaded member fails the chair" with scenarios {
  with_tool(() => {
    loads = "bow-limit 0.5\ncase a\nforce 0 0 -4000 on front right back left"
    outcome = run_command("", input: stool + loads)
    expect_line(outcome, 1, "front 20x40 50.0 9.4 0.73 -47% bow a OVERLOADED")
  })
}

const standing = "case standing\nweight 145 on A B C D\nweight 4 on A B\n"
const slim_rails = "stock 4 8 12 16\nslim front right back left\n"

test "rails aren't slimmed so far that the stool would sway over" with scenarios {
  with_tool(() => {
    outcome = run_command("", input: ash_stool + slim_rails + standing)
    expect_line(outcome, 0, "front ash 400 8x16 25x70 99% bending 99%")
    expect outcome.stdout.ends_with("""
        The frame weighs 1.87 kg, down from 3.61 kg.
        Its margin against swaying is 18%, in the case standing.
        It's nearest to tipping in the case standing.
        The load lands 194.7 mm inside a and b. Another 576 N at the top would tip it.

      PASSES every case, as drawn and as cut.

      """)
  })
}

test "no smaller size passes if each of them would sway" with scenarios {
  with_tool(() => {
    outcome =
      run_command("", input: ash_stool.replace("ash 25x70", "ash 8x16") + slim_rails + standing)
    expect_line(outcome, 0, "The frame weighs 1.87 kg. No smaller stock size passes.")
    expect_line(outcome, 0, "Its margin against swaying is 18%, in the case standing.")
  })
}

test "a case in which the whole frame would buckle fails, with its margin" with scenarios {
  with_tool(() => {
    cases = "case a child\nweight 25 on A B C D\nweight 4 on A B\n{standing.replace("145", "146")}"
    outcome = run_command("", input: ash_stool.replace("ash 25x70", "ash 12x12") + cases)
    expect_line(outcome, 1, "Case a child: passes")
    expect_line(outcome, 1, "Case standing: SWAYS, with a margin of -26%")
    expect_line(outcome, 1, "a 0.0 0.0 382.2")
    expect_line(outcome, 1, "leg-a 36x36 0.0 0.3 0.00 94% buckling standing")
    expect outcome.stdout.ends_with("a child\n\nFAILS 1 of 2 cases as drawn.\n")
  })
}

test "a case that has an overload too is headed by that" with scenarios {
  with_tool(() => {
    thin = ash_stool.replace("ash 25x70", "ash 8x8") + standing
    expect run_command("", input: thin).stdout.starts_with("Case standing: SWAYS")
    outcome = run_command("", input: thin + "force 0 -100 0 on A B")
    expect_line(outcome, 1, "Case standing: OVERLOADS 2 members and 4 joints")
  })
}

test "a stool that folds on its bolts isn't saved by a corner that's 10 mm out" with scenarios {
  with_tool(() => {
    bolted = ash_stool
      .replace("B:glue C:glue", "B:bolt C:bolt")
      .replace("D:glue A:glue", "D:bolt A:bolt")
      .replace("node A 0 0 500", "node A 0 0 510")
    ties = "member low-left ash 20x40 a:bolt d:bolt\nmember low-right ash 20x40 b:bolt c:bolt\n"
      + "member diagonal ash 20x40 A:bolt C:bolt\n"
    outcome = run_command("", input: bolted + ties + standing)
    expect outcome.exit_code == 1 and outcome.stdout.starts_with("Case standing: SWAYS")
  })
}

const stock = "stock 16 20 24 28 32 36 44 52 60\n"
const on_two_rails = "case sitting\nweight 56 on front\nweight 54 on back\n"

test "rails aren't slimmed so far that their joints need the feet to slide" with scenarios {
  with_tool(() => {
    outcome =
      run_command("", input: "{plain_stool}{stock}slim front back left right\n{on_two_rails}")
    expect_line(outcome, 0, "front at top-a 0 276 0.0 0.0 90% sitting")
    expect outcome.stdout.ends_with("""
        front   ash      400  16x32  22x60     78%  bending            76%
        right   ash      340  16x32  22x60     99%  shear              99%
        back    ash      400  16x32  22x60     79%  bending            77%
        left    ash      340  16x32  22x60     99%  shear              99%

        The frame weighs 2.07 kg, down from 2.87 kg.
        With its feet held, front at top-a has a margin of 11%, in the case sitting.
        It's nearest to tipping in the case sitting.
        The load lands 167.0 mm inside foot-a and foot-b. Another 407 N at the top would tip it.

      PASSES every case, as drawn and as cut.

      """)
  })
}

test "a case that only fails with its feet held says so, standing or leaning" with scenarios {
  with_tool(() => {
    outcome = run_command(
      "",
      input: plain_stool.replace("ash 22x60", "ash 16x16") + """
        {on_two_rails}
        case a child
        weight 11 on front
        weight 9 on back
        case a child leaning
        lean foot-c foot-d
        weight 22 on back
        weight 1 on top-d
        case leaning
        lean foot-c foot-d
        weight 38 on back
        weight 1 on top-d
        case two adults
        weight 85 on front
        weight 75 on back
        """,
    )
    expect outcome.stdout.lines().filter(line => line.starts_with("Case ")).join("\n") == """
      Case sitting: OVERLOADS front at top-a with its feet held, with a margin of -261%
      Case a child: passes
      Case a child leaning: OVERLOADS back at top-c with its feet held, with a margin of -49%
      Case leaning: SWAYS, with a margin of -41%
      Case two adults: OVERLOADS 2 members and 0 joints
      """

    // The tables stay on the floor that lets the legs spread.
    expect_line(outcome, 1, "foot-a 0.0 0.0 279.0")
    expect_line(outcome, 1, "front at top-a 0 417 0.2 0.0 24% two adults")
    expect_line(outcome, 1, "FAILS 4 of 5 cases as drawn.")
  })
}

test "a foot is held however lightly it's loaded, and keeps its upward force" with scenarios {
  with_tool(() => {
    outcome = run_command(
      "",
      input: plain_stool.replace("foot-a 0 0 0", "foot-a -10 -10 0") + """
        {stock}
        slim front back
        slim left right
        case a child
        weight 20 on front left
        case on a corner
        weight 70 on front left
        weight 40 on top-a
        """,
    )
    expect_line(outcome, 0, "foot-c 0.0 0.0 6.9")
    expect outcome.stdout.contains("""
        front   ash      400  16x28  22x60     79%  bending            42%
        right   ash      340  16x28  22x60     95%  shear              90%
        back    ash      400  16x28  22x60     97%  shear              91%
        left    ash      340  16x28  22x60     82%  bending            38%

        The frame weighs 2.01 kg, down from 2.87 kg.
        With its feet held, front at top-b has a margin of 4%, in the case on a corner.
        It's nearest to tipping in the case a child.
      """)
  })
}

test "a hoop that swings on its pins only bows by what its own weight bends it" with scenarios {
  with_tool(() => {
    outcome = run_command(
      "",
      input: plain_stool + """
        pin p size=22x32 twist=35 pull=2500 shear=3000
        node e 50 250 450
        node f 350 250 450
        member hoop ash 22x32 top-a:p e f top-b:p
        bow-limit 2
        case sitting
        weight 110 on front
        """,
    )
    expect_line(outcome, 0, "hoop 22x32 1.7 0.5 0.39 80% bow sitting")
    expect_line(
      outcome,
      0,
      "With its feet held, front at top-a has a margin of 70%, in the case sitting.",
    )
  })
}

test "a load that tips the chair fails it" with scenarios {
  with_tool(() => {
    expect run_command("", input: stool + "case shove\nforce 0 500 -1000 on left right")
      == CommandResult {
        exit_code: 1,
        stdout: """
          Case shove: TIPS over c and d
            The load lands 50.0 mm outside. Holding it up takes 100 N at the top.

          FAILS 1 of 1 case as drawn.

          """,
      }
  })
}

test "a chair that's lifted, or can't balance on two feet, fails" with scenarios {
  with_tool(() => {
    cases = "case up\nforce 0 0 9 on A\ncase low\nforce 0 -10 -1000 on a b\nlean c d\n"
    outcome = run_command("", input: "{stool}{cases}case light\nweight 1 on A C")
    expect_line(outcome, 1, "Case up: FALLS, since the loads lift it off the floor")
    expect_line(outcome, 1, "Case low: FALLS, since C meets the floor before it balances")
    expect_line(outcome, 1, "Case light: passes")
    expect_line(outcome, 1, "FAILS 2 of 3 cases as drawn.")
  })
}

test "a frame that can move freely gets no margins" with scenarios {
  with_tool(() => {
    outcome = run_command("", input: leaning.replace(":glue", ":bolt"))
    expect outcome.exit_code == 1 and outcome.stdout.lines().size == 1
    expect outcome.stdout.starts_with(
      "UNSTABLE: the frame can move freely, as its pins let it fold"
    )
  })
}

test "--every-case lists each member in each case" with scenarios {
  with_tool(() => {
    two_cases = leaning + "case light\nweight 1 on A C"
    expect run_command("", input: two_cases).stdout.count("leg-a") == 1
    expect run_command("--every-case", input: two_cases).stdout.count("leg-a") == 2
  })
}

fn complaint(message: Str) -> CommandResult {
  CommandResult { exit_code: 2, stderr: "chaircheck: {message}\n" }
}

test "a rail that's copied under a new name is refused" with scenarios {
  with_tool(() => {
    copied = ash_stool.replace("D:glue A:glue", "C:glue B:glue")
    expect run_command("", input: "{copied}case sitting\nweight 60 on front back")
      == complaint("line 21: left runs straight from C to B, and so does right")
  })
}

test "a fifth leg that ends a hair above the floor is refused, and isn't cut to 4x4"
    with scenarios {
  with_tool(() => {
    chair = plain_stool.replace(
      "member front ash 22x60 top-a:rail top-b:rail",
      """
        node foot-e 200 0 0.001
        node top-e 200 0 450
        member front ash 22x60 top-a:rail top-e top-b:rail
        member leg-e ash 20x20 foot-e top-e:rail
        """,
    ) + "stock 4 8 12 16 20\nslim leg-e\ncase sitting\nweight 110 on front left right"
    expect run_command("", input: chair) == complaint(
      "line 16: foot-e is less than 1 mm above the floor, so put it at z = 0 if it's a foot"
    )

    expect run_command("", input: chair.replace("0.001", "0")).stdout.contains("450  12x16  20x20")
  })
}

// A stool whose sides are two flat hoops, which lean in by 20 mm.
fn hoop_stool(size: Str, deep: Str) -> Text {
  """
    wood ash elasticity=12000 rigidity=900 bending=100 crushing=50 shear=13 density=670
    safety 2
    joint t size=25x70 moment=300 twist=90 pull=5000 shear=7000
    node a -20 0 0
    node A 0 0 450
    node D 0 400 450
    node d -20 400 0
    node b 470 0 0
    node B 450 0 450
    node C 450 400 450
    node c 470 400 0
    member hoop-l ash {size} a A D d {deep}
    member hoop-r ash {size} b B C c {deep}
    member front ash 25x70 A:t B:t
    member back ash 25x70 D:t C:t
    case shoved
    weight 110 on front back
    force 250 0 0 on hoop-l
    """
}

test "a hoop whose section would turn at its bends is refused, and the real piece is overloaded"
    with scenarios {
  with_tool(() => {
    expect run_command("", input: hoop_stool("22x53", ""))
      == complaint("line 12: the section of hoop-l would twist by more than 30°, so try deep=x")

    outcome = run_command("", input: hoop_stool("53x22", "deep=x"))
    expect_line(outcome, 1, "Case shoved: OVERLOADS 1 member and 0 joints")
    expect_line(outcome, 1, "hoop-r 53x22 28.7 7.0 1.70 -2% buckling shoved OVERLOADED")
  })
}

test "a bench can't lean past a third foot, unless that's 10 mm out of line" with scenarios {
  with_tool(() => {
    expect run_command("", input: samples.leaning_bench(middle: 400.0)) == complaint(
      "the case leaning can't lean on foot-bl and foot-br, since foot-bm is less than 10 mm from "
        + "the line through them"
    )

    outcome = run_command("", input: samples.leaning_bench(middle: 390.0))
    expect_line(outcome, 0, "It balances on foot-bl and foot-br at a tilt of 24.6°.")
    expect_line(outcome, 0, "back-l at Bm 59 101 57.0 14.4 24% leaning")
  })
}

// Returns the report on the same chair with no tenons or least sizes, as far as its tables go.
fn plain_analysis(chair: Str) -> Text {
  plain = chair.lines().map(line => line.cut_text(" tenon=").0).join("\n")
  run_command("", input: plain).stdout.cut_text("Cutting list").0.cut_text("FAILS").0
}

test "a chair whose joints don't fit has its cases as ever, and no cutting list" with scenarios {
  with_tool(() => {
    chair = tenoned_stool_with_lows
        .replace("leg-b ash 36x36", "leg-b ash 34x40")
        .replace("leg-c ash 36x36", "leg-c ash 40x30")
      + """
        joint stub size=20x30 moment=60 twist=30 pull=2000 shear=2500 tenon=28 wall=8 least=16x25
        member low-front ash 40x20 low-a:stub low-b:stub
        stock 20 25 36
        slim front back
        {sitting}
        """

    ending = """
      Joints that don't fit as drawn
        joint               piece      size   needs
        front at top-b      leg-b      34x40  36x40
        right at top-c      leg-c      40x30  40x36
        low-front at low-a  low-front  40x20  40x25
        low-front at low-a  leg-a      36x36  36x40
        low-front at low-b  low-front  40x20  40x25
        low-front at low-b  leg-b      34x40  36x40

      FAILS as drawn, since a joint doesn't fit.

      """
    expect run_command("", input: chair)
      == CommandResult { exit_code: 1, stdout: plain_analysis(chair) + ending }
  })
}

test "if a joint doesn't fit and a case fails too, the last line counts the cases" with scenarios {
  with_tool(() => {
    chair = tenoned_stool.replace("36x36 foot-d top-d", "45x32 foot-d top-d deep=x")
      + "{sitting}case shoved\nweight 90 on front left right\nforce 500 0 0 on top-a"
    ending = """
      Joints that don't fit as drawn
        joint          piece  size   needs
        back at top-d  leg-d  45x32  45x36

      FAILS 1 of 2 cases as drawn.

      """
    expect run_command("", input: chair)
      == CommandResult { exit_code: 1, stdout: plain_analysis(chair) + ending }
  })
}

test "the cutting list gives the lengths to saw, for the sizes as cut" with scenarios {
  with_tool(() => {
    chair = "{stout_stool}slim leg-a leg-b leg-c leg-d\nslim front right back left\n{sitting}"
    ending = """
      Cutting list, with shoulders and tenons
        member  wood  length  shoulders  blank  cut    drawn  margin  limit     joint margin
        leg-a   ash      450          -    473  24x24  40x40     77%  buckling             -
        leg-b   ash      450          -    473  24x24  40x40     73%  buckling             -
        leg-c   ash      450          -    473  24x24  40x40     87%  buckling             -
        leg-d   ash      450          -    473  24x24  40x40     90%  buckling             -
        front   ash      400      376.0    400  20x45  32x70     95%  shear              73%
        right   ash      340      316.0    340  20x45  32x70     95%  shear              86%
        back    ash      400      376.0    400  20x45  32x70     98%  bending            92%
        left    ash      340      316.0    340  20x45  32x70     95%  shear              85%

        The frame weighs 1.59 kg, down from 4.15 kg.
        With its feet held, front at top-b has a margin of 71%, in the case sitting.
        It's nearest to tipping in the case sitting.
        The load lands 114.3 mm inside foot-a and foot-b. Another 228 N at the top would tip it.

      PASSES every case, as drawn and as cut.

      """
    expect run_command("", input: chair)
      == CommandResult { exit_code: 0, stdout: plain_analysis(chair) + ending }
  })
}

test "least sizes alone, or a tenon that no member has, leave the report as it was" with scenarios {
  with_tool(() => {
    plain = plain_stool + sitting
    unused = "pin peg size=9x9 twist=1 pull=1 shear=1 tenon=9\n"
    outcome = run_command("", input: unused + stool_jointed("least=22x60") + sitting)
    expect outcome == run_command("", input: plain)
    expect_line(outcome, 0, "Cutting list, with lengths from node to node")
  })
}

test "a tenon with no host, or at too sharp an angle, is refused" with scenarios {
  with_tool(() => {
    screw = "joint screw size=36x36 moment=100 twist=80 pull=3000 shear=3000\n"
    screwed = tenoned_stool.replace("foot-c top-c", "foot-c top-c:screw")
    expect run_command("", input: screw + screwed + sitting)
      == complaint("right has a tenon at top-c, but no host, since every member there has a joint")

    braced = tenoned_stool_with_lows.replace("top-a:rail top-b:rail", "top-a:rail knee top-b:rail")
    brace = "member brace ash 20x30 low-a:rail knee:rail\n"
    expect run_command("", input: "node knee 100 0 450\n{braced}{brace}{sitting}")
      == complaint("brace has a tenon at low-a, at less than 30° to leg-a")
  })
}

test "a flush line whose members have different depths is given below the weight" with scenarios {
  with_tool(() => {
    plain = pushed_stool.replace("back ash 22x60", "back ash 22x52").replace("slim", "#")
    outcome = run_command("", input: plain + "flush left right\nflush front back")
    told = "  Not made flush: front back\n"
    expect outcome.exit_code == 0
      and outcome.stdout.contains(
        "  The frame weighs 2.82 kg. Add stock and slim lines to try smaller sizes.\n{told}  It's"
      )

    expect outcome.stdout.replace(told, "") == run_command("", input: plain).stdout
  })
}

test "lines that aren't made flush are given as written, above the margin against swaying"
    with scenarios {
  with_tool(() => {
    thin = ash_stool.replace("ash 25x70", "ash 8x16") + standing
    expect run_command("", input: thin + "flush left leg-d back\nflush leg-a front").stdout
      .contains("""
          The frame weighs 1.87 kg. Add stock and slim lines to try smaller sizes.
          Not made flush: left leg-d back
          Not made flush: leg-a front
          Its margin against swaying is 18%, in the case standing.
        """)
  })
}

test "a flush line changes only the cutting list, and the chair still passes" with scenarios {
  with_tool(() => {
    outcome = run_command("", input: pushed_stool + "flush front back left right")
    expect_line(outcome, 0, "back ash 400 16x44 22x60 92% bending 58%")
    expect outcome.stdout.cut_text("Cutting list").0 == plain_analysis(pushed_stool)
  })
}

test "a later flush line doesn't push out two that are taken without it" with scenarios {
  with_tool(() => {
    members = ["front", "back", "left", "right", "leg-a", "leg-b", "leg-c", "leg-d"]
    chair = plain_stool + stock + members.map(name => "slim {name}\n").join("") + """
      case sitting
      weight 70 on front left right
      force 120 0 0 on top-a top-d
      flush front leg-d
      flush leg-a leg-b

      """
    expect not run_command("", input: chair).stdout.contains("Not made flush")
    expect run_command("", input: chair + "flush back right").stdout.contains("""
        leg-a   ash      450  36x20  36x36     83%  buckling             -
        leg-b   ash      450  24x20  36x36     40%  buckling             -
        leg-c   ash      450  36x24  36x36     86%  bending              -
        leg-d   ash      450  16x36  36x36     81%  bending              -
        front   ash      400  16x36  22x60     84%  bending             0%
        right   ash      340  16x24  22x60     87%  bending            44%
        back    ash      400  16x32  22x60     85%  bending            17%
        left    ash      340  20x36  22x60     93%  shear              76%

        The frame weighs 1.34 kg, down from 2.87 kg.
        Not made flush: back right
        It's nearest to tipping in the case sitting.
      """)
  })
}

test "a flush line doesn't change the report on a chair that fails as drawn" with scenarios {
  with_tool(() => {
    weak = pushed_stool.replace("moment=220", "moment=30")
    outcome = run_command("", input: weak + "flush front back left right\nflush leg-a leg-b")
    expect_line(outcome, 1, "FAILS 1 of 1 case as drawn.")
    expect outcome == run_command("", input: weak)
  })
}

test "a mistake in a flush line is refused, with that line's number" with scenarios {
  with_tool(() => {
    split = pushed_stool.replace("slim front", "flush front back left\nslim front")
    expect run_command("", input: split)
      == complaint("line 21: it has only some of a slim line's members, and leaves out right")

    twice = pushed_stool.replace("case", "flush front back\nflush left right front\ncase")
    expect run_command("", input: twice) == complaint("line 25: front is already on a flush line")
  })
}

test "a file that can't be checked gets no report" with scenarios {
  with_tool(() => {
    expect run_command("x") == complaint(`"x": no such file or folder`)
    expect run_command("", input: "\nnode a") == complaint("line 2: expected: node NAME X Y Z")
    expect run_command("", input: leaning.replace("elasticity=12000", "elasticity=1e308"))
      == complaint("the numbers are too large, or too far apart, to solve accurately")
    expect run_command("--help").stdout.contains("usage")
  })
}

// The rest of these tests compare whole reports, to the last space.

test "--every-case gives each case its own tables, and a foot that has lifted is marked"
    with scenarios {
  with_tool(() => {
    chair = plain_stool + """
      case sitting
      weight 70 on front left
      weight 12 on right
      case lifting a corner
      weight 70 on right back
      weight 9 on right
      force 0 0 100 on top-a
      """
    report = """
      Case sitting: passes
        The load lands 99.9 mm inside foot-a and foot-b. Another 184 N at the top would tip it.
        floor on  x N  y N    z N
        foot-a    0.0  0.0  350.3
        foot-b    0.0  0.0  237.5
        foot-c    0.0  0.0   65.9
        foot-d    0.0  0.0  178.7

        member  size   moment Nm  stress MPa  bow mm  margin  limit     case
        leg-a   36x36        0.0         0.3    0.00     95%  buckling  sitting
        leg-b   36x36        0.0         0.2    0.00     96%  buckling  sitting
        leg-c   36x36        0.0         0.1    0.00     99%  buckling  sitting
        leg-d   36x36        0.0         0.1    0.00     97%  buckling  sitting
        front   22x60       17.1         1.3    0.08     96%  shear     sitting
        right   22x60        5.2         0.4    0.02     98%  shear     sitting
        back    22x60        0.4         0.0    0.00     99%  shear     sitting
        left    22x60       14.6         1.1    0.05     96%  shear     sitting

        joint           pull N  shear N  moment Nm  twist Nm  margin  case
        front at top-a       0      173        0.2       0.1     93%  sitting
        front at top-b       0      173        0.2       0.1     93%  sitting
        right at top-b       0       60        0.1       0.2     97%  sitting
        right at top-c       0       60        0.1       0.2     97%  sitting
        back at top-c        0        2        0.2       0.1     99%  sitting
        back at top-d        0        2        0.2       0.1     99%  sitting
        left at top-d        0      173        0.1       0.2     93%  sitting
        left at top-a        0      173        0.1       0.2     93%  sitting

      Case lifting a corner: passes
        The load lands 48.8 mm inside foot-b and foot-c. Another 76 N at the top would tip it.
        floor on  x N  y N    z N
        foot-a    0.0  0.0    0.0  lifted
        foot-b    0.0  0.0  129.8
        foot-c    0.0  0.0  487.4
        foot-d    0.0  0.0   85.7

        member  size   moment Nm  stress MPa  bow mm  margin  limit     case
        leg-a   36x36        0.0         0.0    0.00     99%  bending   lifting a corner
        leg-b   36x36        0.0         0.1    0.00     98%  buckling  lifting a corner
        leg-c   36x36        0.0         0.4    0.00     93%  buckling  lifting a corner
        leg-d   36x36        0.0         0.1    0.00     98%  buckling  lifting a corner
        front   22x60        8.7         0.7    0.01     82%  shear     lifting a corner
        right   22x60       19.3         1.5    0.07     78%  shear     lifting a corner
        back    22x60       18.2         1.4    0.08     79%  shear     lifting a corner
        left    22x60        8.7         0.7    0.00     82%  shear     lifting a corner

        joint           pull N  shear N  moment Nm  twist Nm  margin  case
        front at top-a       0       44        8.3       8.4     69%  lifting a corner
        front at top-b       0       41        8.7       8.4     69%  lifting a corner
        right at top-b       0      167        8.4       8.7     64%  lifting a corner
        right at top-c       0      268        8.7       8.7     61%  lifting a corner
        back at top-c        0      216        8.7       8.7     63%  lifting a corner
        back at top-d        0      131        8.3       8.7     66%  lifting a corner
        left at top-d        0       49        8.7       8.3     69%  lifting a corner
        left at top-a        0       52        8.4       8.3     69%  lifting a corner

      Cutting list, with lengths from node to node
        member  wood  length  cut    drawn  margin  limit     joint margin
        leg-a   ash      450  36x36  same      95%  buckling             -
        leg-b   ash      450  36x36  same      96%  buckling             -
        leg-c   ash      450  36x36  same      93%  buckling             -
        leg-d   ash      450  36x36  same      97%  buckling             -
        front   ash      400  22x60  same      82%  shear              69%
        right   ash      340  22x60  same      78%  shear              61%
        back    ash      400  22x60  same      79%  shear              63%
        left    ash      340  22x60  same      82%  shear              69%

        The frame weighs 2.87 kg. Add stock and slim lines to try smaller sizes.
        It's nearest to tipping in the case lifting a corner.
        The load lands 48.8 mm inside foot-b and foot-c. Another 76 N at the top would tip it.

      PASSES every case, as drawn and as cut.

      """
    expect run_command("--every-case", input: chair)
      == CommandResult { exit_code: 0, stdout: report }
  })
}

test "a piece that's joined to nothing is named in the one sentence" with scenarios {
  with_tool(() => {
    chair = plain_stool + """
      node tray-l 0 0 600
      node tray-r 400 0 600
      member tray ash 60x20 tray-l tray-r
      case sitting
      weight 90 on front left right
      """
    report = """
      UNSTABLE: the frame can move freely, as nothing joins foot-a to tray-l.

      """
    expect run_command("", input: chair) == CommandResult { exit_code: 1, stdout: report }
  })
}

test "cases that fall get no forces, and the tables are for the one that stands" with scenarios {
  with_tool(() => {
    chair = plain_stool + """
      case hoisted
      force 0 0 60 on top-a top-c
      case tilted
      lean foot-c foot-d
      force 0 -60 -900 on foot-a foot-b
      case sitting
      weight 80 on front left
      weight 15 on right
      """
    report = """
      Case hoisted: FALLS, since the loads lift it off the floor

      Case tilted: FALLS, since top-c meets the floor before it balances

      Case sitting: passes
        The load lands 100.5 mm inside foot-a and foot-b. Another 214 N at the top would tip it.
        floor on  x N  y N    z N
        foot-a    0.0  0.0  399.3
        foot-b    0.0  0.0  276.7
        foot-c    0.0  0.0   80.6
        foot-d    0.0  0.0  203.2

      Members and joints as drawn, each in its worst case
        member  size   moment Nm  stress MPa  bow mm  margin  limit     case
        leg-a   36x36        0.0         0.3    0.00     94%  buckling  sitting
        leg-b   36x36        0.0         0.2    0.00     96%  buckling  sitting
        leg-c   36x36        0.0         0.1    0.00     98%  buckling  sitting
        leg-d   36x36        0.0         0.2    0.00     97%  buckling  sitting
        front   22x60       19.6         1.5    0.09     96%  shear     sitting
        right   22x60        6.5         0.5    0.02     98%  shear     sitting
        back    22x60        0.4         0.0    0.00     99%  shear     sitting
        left    22x60       16.7         1.3    0.06     96%  shear     sitting

        joint           pull N  shear N  moment Nm  twist Nm  margin  case
        front at top-a       0      198        0.2       0.1     92%  sitting
        front at top-b       0      198        0.2       0.1     92%  sitting
        right at top-b       0       75        0.1       0.2     96%  sitting
        right at top-c       0       75        0.1       0.2     96%  sitting
        back at top-c        0        2        0.2       0.1     99%  sitting
        back at top-d        0        2        0.2       0.1     99%  sitting
        left at top-d        0      198        0.1       0.2     92%  sitting
        left at top-a        0      198        0.1       0.2     92%  sitting

      FAILS 2 of 3 cases as drawn.

      """
    expect run_command("", input: chair) == CommandResult { exit_code: 1, stdout: report }
  })
}

test "the remarks below the weight go flush lines, swaying, held feet and then tipping"
    with scenarios {
  with_tool(() => {
    chair = plain_stool.replace("22x60", "10x16").replace("moment=220", "moment=14") + """
      flush leg-a front
      case standing
      weight 150 on top-a top-b top-c top-d
      weight 7 on top-a
      weight 3 on top-b
      case a child
      weight 12 on front
      weight 9 on back
      """
    report = """
      Case standing: passes
        The load lands 159.5 mm inside foot-a and foot-b. Another 562 N at the top would tip it.
        floor on  x N  y N    z N
        foot-a    0.0  0.0  440.6
        foot-b    0.0  0.0  401.4
        foot-c    0.0  0.0  372.0
        foot-d    0.0  0.0  372.0

      Case a child: passes
        The load lands 147.6 mm inside foot-a and foot-b. Another 73 N at the top would tip it.
        floor on  x N  y N   z N
        foot-a    0.0  0.0  63.1
        foot-b    0.0  0.0  63.1
        foot-c    0.0  0.0  48.4
        foot-d    0.0  0.0  48.4

      Members and joints as drawn, each in its worst case
        member  size   moment Nm  stress MPa  bow mm  margin  limit     case
        leg-a   36x36        0.0         0.3    0.00     94%  buckling  standing
        leg-b   36x36        0.0         0.3    0.00     94%  buckling  standing
        leg-c   36x36        0.0         0.3    0.00     95%  buckling  standing
        leg-d   36x36        0.0         0.3    0.00     95%  buckling  standing
        front   10x16        5.9        13.8    2.43     67%  bending   a child
        right   10x16        0.0         0.0    0.00     98%  shear     a child
        back    10x16        4.5        10.5    1.86     76%  bending   a child
        left    10x16        0.0         0.0    0.00     98%  shear     a child

        joint           pull N  shear N  moment Nm  twist Nm  margin  case
        front at top-a       0       59        0.0       0.0     97%  a child
        front at top-b       0       59        0.0       0.0     97%  a child
        right at top-b       0        0        0.0       0.0     99%  a child
        right at top-c       0        0        0.0       0.0     99%  a child
        back at top-c        0       44        0.0       0.0     97%  a child
        back at top-d        0       44        0.0       0.0     97%  a child
        left at top-d        0        0        0.0       0.0     99%  a child
        left at top-a        0        0        0.0       0.0     99%  a child

      Cutting list, with lengths from node to node
        member  wood  length  cut    drawn  margin  limit     joint margin
        leg-a   ash      450  36x36  same      94%  buckling             -
        leg-b   ash      450  36x36  same      94%  buckling             -
        leg-c   ash      450  36x36  same      95%  buckling             -
        leg-d   ash      450  36x36  same      95%  buckling             -
        front   ash      400  10x16  same      67%  bending            97%
        right   ash      340  10x16  same      98%  shear              99%
        back    ash      400  10x16  same      76%  bending            97%
        left    ash      340  10x16  same      98%  shear              99%

        The frame weighs 1.72 kg. Add stock and slim lines to try smaller sizes.
        Not made flush: leg-a front
        Its margin against swaying is 36%, in the case standing.
        With its feet held, front at top-a has a margin of 42%, in the case a child.
        It's nearest to tipping in the case a child.
        The load lands 147.6 mm inside foot-a and foot-b. Another 73 N at the top would tip it.

      PASSES every case, as drawn and as cut.

      """
    expect run_command("", input: chair) == CommandResult { exit_code: 0, stdout: report }
  })
}

test "a chair that a flush line puts back as drawn is only given its weight" with scenarios {
  with_tool(() => {
    chair = plain_stool + """
      stock 22 32 44
      slim back
      flush front back
      case sitting
      weight 80 on front left
      weight 15 on right
      """
    report = """
      Case sitting: passes
        The load lands 100.5 mm inside foot-a and foot-b. Another 214 N at the top would tip it.
        floor on  x N  y N    z N
        foot-a    0.0  0.0  399.3
        foot-b    0.0  0.0  276.7
        foot-c    0.0  0.0   80.6
        foot-d    0.0  0.0  203.2

      Members and joints as drawn, each in its worst case
        member  size   moment Nm  stress MPa  bow mm  margin  limit     case
        leg-a   36x36        0.0         0.3    0.00     94%  buckling  sitting
        leg-b   36x36        0.0         0.2    0.00     96%  buckling  sitting
        leg-c   36x36        0.0         0.1    0.00     98%  buckling  sitting
        leg-d   36x36        0.0         0.2    0.00     97%  buckling  sitting
        front   22x60       19.6         1.5    0.09     96%  shear     sitting
        right   22x60        6.5         0.5    0.02     98%  shear     sitting
        back    22x60        0.4         0.0    0.00     99%  shear     sitting
        left    22x60       16.7         1.3    0.06     96%  shear     sitting

        joint           pull N  shear N  moment Nm  twist Nm  margin  case
        front at top-a       0      198        0.2       0.1     92%  sitting
        front at top-b       0      198        0.2       0.1     92%  sitting
        right at top-b       0       75        0.1       0.2     96%  sitting
        right at top-c       0       75        0.1       0.2     96%  sitting
        back at top-c        0        2        0.2       0.1     99%  sitting
        back at top-d        0        2        0.2       0.1     99%  sitting
        left at top-d        0      198        0.1       0.2     92%  sitting
        left at top-a        0      198        0.1       0.2     92%  sitting

      Cutting list, with lengths from node to node
        member  wood  length  cut    drawn  margin  limit     joint margin
        leg-a   ash      450  36x36  same      94%  buckling             -
        leg-b   ash      450  36x36  same      96%  buckling             -
        leg-c   ash      450  36x36  same      98%  buckling             -
        leg-d   ash      450  36x36  same      97%  buckling             -
        front   ash      400  22x60  same      96%  shear              92%
        right   ash      340  22x60  same      98%  shear              96%
        back    ash      400  22x60  same      99%  shear              99%
        left    ash      340  22x60  same      96%  shear              92%

        The frame weighs 2.87 kg.
        With its feet held, front at top-a has a margin of 89%, in the case sitting.
        It's nearest to tipping in the case sitting.
        The load lands 100.5 mm inside foot-a and foot-b. Another 214 N at the top would tip it.

      PASSES every case, as drawn and as cut.

      """
    expect run_command("", input: chair) == CommandResult { exit_code: 0, stdout: report }
  })
}

test "an arm that no deep= can keep from twisting is refused" with scenarios {
  with_tool(() => {
    chair = plain_stool + """
      node elbow 100 -100 450
      node tip 200 -200 650
      node end 100 -300 750
      member arm ash 20x40 top-a:rail elbow tip end
      case sitting
      weight 90 on front left right
      """
    expect run_command("", input: chair) == complaint(
      "line 23: the section of arm would twist by more than 30°, and no other deep= helps, so make "
        + "it of several members"
    )
  })
}

test "a prop that ends 1 mm above the floor carries nothing, in a file with CR LF" with scenarios {
  with_tool(() => {
    with_prop = plain_stool.replace(
      "member front ash 22x60 top-a:rail top-b:rail",
      """
        node toe 150 0 1
        node top-e 150 0 450
        member front ash 22x60 top-a:rail top-e top-b:rail
        member prop ash 20x20 toe top-e:rail
        """,
    ) + "case sitting\nweight 80 on front left\nweight 15 on right\n"
    chair = with_prop.replace("\n", "\r\n")
    report = """
      Case sitting: passes
        The load lands 100.4 mm inside foot-a and foot-b. Another 214 N at the top would tip it.
        floor on  x N  y N    z N
        foot-a    0.0  0.0  400.0
        foot-b    0.0  0.0  277.2
        foot-c    0.0  0.0   80.6
        foot-d    0.0  0.0  203.2

      Members and joints as drawn, each in its worst case
        member  size   moment Nm  stress MPa  bow mm  margin  limit     case
        leg-a   36x36        0.0         0.3    0.00     94%  buckling  sitting
        leg-b   36x36        0.0         0.2    0.00     96%  buckling  sitting
        leg-c   36x36        0.0         0.1    0.00     98%  buckling  sitting
        leg-d   36x36        0.0         0.2    0.00     97%  buckling  sitting
        front   22x60       19.6         1.5    0.09     96%  shear     sitting
        prop    20x20        0.0         0.0    0.00     99%  bending   sitting
        right   22x60        6.5         0.5    0.02     98%  shear     sitting
        back    22x60        0.4         0.0    0.00     99%  shear     sitting
        left    22x60       16.7         1.3    0.06     96%  shear     sitting

        joint           pull N  shear N  moment Nm  twist Nm  margin  case
        front at top-a       0      199        0.2       0.1     92%  sitting
        front at top-b       0      198        0.2       0.1     92%  sitting
        prop at top-e        1        0        0.0       0.0     99%  sitting
        right at top-b       0       75        0.1       0.2     96%  sitting
        right at top-c       0       75        0.1       0.2     96%  sitting
        back at top-c        0        2        0.2       0.1     99%  sitting
        back at top-d        0        2        0.2       0.1     99%  sitting
        left at top-d        0      198        0.1       0.2     92%  sitting
        left at top-a        0      198        0.1       0.2     92%  sitting

      Cutting list, with lengths from node to node
        member  wood  length  cut    drawn  margin  limit     joint margin
        leg-a   ash      450  36x36  same      94%  buckling             -
        leg-b   ash      450  36x36  same      96%  buckling             -
        leg-c   ash      450  36x36  same      98%  buckling             -
        leg-d   ash      450  36x36  same      97%  buckling             -
        front   ash      400  22x60  same      96%  shear              92%
        prop    ash      449  20x20  same      99%  bending            99%
        right   ash      340  22x60  same      98%  shear              96%
        back    ash      400  22x60  same      99%  shear              99%
        left    ash      340  22x60  same      96%  shear              92%

        The frame weighs 2.99 kg. Add stock and slim lines to try smaller sizes.
        With its feet held, front at top-a has a margin of 89%, in the case sitting.
        It's nearest to tipping in the case sitting.
        The load lands 100.4 mm inside foot-a and foot-b. Another 214 N at the top would tip it.

      PASSES every case, as drawn and as cut.

      """
    expect run_command("", input: chair) == CommandResult { exit_code: 0, stdout: report }
  })
}

test "a push overloads a tie's pins, which are flagged in the table" with scenarios {
  with_tool(() => {
    chair = plain_stool + """
      pin bolt size=20x20 twist=30 pull=150 shear=2500
      member tie ash 20x20 foot-a:bolt foot-b:bolt
      bow-limit 0.5
      case squeezed
      weight 25 on back left
      weight 4 on tie
      force 200 0 0 on foot-a
      force -200 0 0 on foot-b
      """
    report = """
      Case squeezed: OVERLOADS 0 members and 2 joints
        The load lands 121.8 mm inside foot-d and foot-a. Another 84 N at the top would tip it.
        floor on  x N  y N    z N
        foot-a    0.0  0.0   88.5
        foot-b    0.0  0.0   27.2
        foot-c    0.0  0.0   68.3
        foot-d    0.0  0.0  129.6

      Members and joints as drawn, each in its worst case
        member  size   moment Nm  stress MPa  bow mm  margin  limit     case
        leg-a   36x36        0.2         0.1    0.00     99%  buckling  squeezed
        leg-b   36x36        0.2         0.0    0.00     99%  bow       squeezed
        leg-c   36x36        0.0         0.1    0.00     99%  buckling  squeezed
        leg-d   36x36        0.0         0.1    0.00     98%  buckling  squeezed
        front   22x60        0.1         0.0    0.00     99%  shear     squeezed
        right   22x60        0.2         0.0    0.00     99%  shear     squeezed
        back    22x60        6.2         0.5    0.03     94%  bow       squeezed
        left    22x60        5.3         0.4    0.02     96%  bow       squeezed
        tie     20x20        2.0         2.0    0.22     56%  bow       squeezed

        joint           pull N  shear N  moment Nm  twist Nm  margin  case
        front at top-a       0        2        0.1       0.0     99%  squeezed
        front at top-b       0        2        0.1       0.0     99%  squeezed
        right at top-b       0        1        0.1       0.1     99%  squeezed
        right at top-c       0        1        0.0       0.1     99%  squeezed
        back at top-c        0       63        0.1       0.0     97%  squeezed
        back at top-d        0       63        0.1       0.0     97%  squeezed
        left at top-d        0       63        0.0       0.1     97%  squeezed
        left at top-a        0       63        0.1       0.1     97%  squeezed
        tie at foot-a      200       20        0.0       0.0   -168%  squeezed  OVERLOADED
        tie at foot-b      200       20        0.0       0.0   -168%  squeezed  OVERLOADED

      FAILS 1 of 1 case as drawn.

      """
    expect run_command("", input: chair) == CommandResult { exit_code: 1, stdout: report }
  })
}
