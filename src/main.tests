// These tests run the real main on a simulated machine. So do those in end_to_end/, which has a
// file for each subject, and uses these helpers.
import server/scenarios { CommandResult, run_command, start_command, write_file }
import ./samples {
  card, large_slant, leg, limb_foot, limb_overview, scale_card, slanted, small_slant, straight,
}

// Runs the scene on a machine that has a survey in the file `leg`.
pub fn with_tool(scene: fn()) {
  scenarios.run(main, autostart: false, files: [("leg", "{card}{slanted}{leg}unit cm")], scene)
}

// Ignores how the columns are spaced.
pub fn has_row(ran: CommandResult, row: Str) -> Bool {
  ran.stdout.lines().any(line => line.words().list().join(" ") == row)
}

pub fn refusal(message: Str) -> CommandResult {
  CommandResult { exit_code: 2, stderr: "truelen: {message}\n" }
}

test "a survey with a unit gives points, bones and ratios" with scenarios {
  with_tool(() => {
    expect run_command("leg") == CommandResult {
      stdout: """
        Photos
        photo    defined by
        slanted  a, b, c, d

        Points, in cm
        point       x       y   moves  if this click is 1 px off
        a       0.000   0.000       0
        b      10.000   0.000       0
        c      10.000  10.000       0
        d       0.000  10.000       0
        hip     0.000  15.000   1.044  d in slanted
        knee   30.000  15.000   5.185  c in slanted
        toe    60.000  40.000  37.186  c in slanted

        Bones, in cm
        bone   length   moves  if this click is 1 px off
        femur  30.000   4.636  c in slanted
        shin   39.051  31.986  c in slanted

        Ratios
        bones         ratio  moves  if this click is 1 px off
        shin / femur  1.302  0.750  c in slanted

        No photo has a fifth reference, so none could be checked.

        """,
    }
  })
}

test "without a known length, only ratios are printed" with scenarios {
  with_tool(() => {
    expect run_command(each("--exact", "-e -"), input: "{card}{slanted}{leg}") == CommandResult {
      stdout: """
        Photos
        photo    defined by
        slanted  a, b, c, d

        No length is known, so there are only ratios.

        Ratios
        bones         ratio        moves  if this click is 1 px off
        shin / femur  sqrt(61/36)  0.750  c in slanted

        No photo has a fifth reference, so none could be checked.

        """,
    }
  })
}

test "a measured length gives the bones its unit" with scenarios {
  with_tool(() => {
    printed = run_command("-d 1", input: "{card}{slanted}{leg}length hip knee 6 in").stdout
    expect printed.contains("Points, in the units of the known positions\n")
    expect printed.contains("Scale, in in\n") and printed.contains("\nshin      7.8")
  })
}

test "a known position is printed as it was given" with scenarios {
  with_tool(() => {
    text = "unit cm\n{card.replace("c 10 10", "c 31/3 10.25")}{slanted}"
    expect has_row(run_command("--exact", input: text), "c 31/3 41/4 0")
    expect has_row(run_command("-d 1", input: text), "c 10.3 10.3 0")
  })
}

test "what can't be solved is refused, with nothing printed" with scenarios {
  with_tool(() => {
    expect run_command("", input: "{card}{slanted.replace("75 50", "50 0")}")
      == refusal("line 5: photo slanted: a, b, c are on one line in the photo")
    expect run_command("", input: "") == refusal("there's no photo to solve")
    expect run_command("x") == refusal("\"x\": no such file or folder")
    write_file("photo.jpg", [u8(0xff), 0xd8])
    expect run_command("photo.jpg") == refusal("the input isn't UTF-8 text")
    expect run_command("leg --digits 13").exit_code == 2
  })
}

test "a trace adds nothing to a report but its flag" (xs: (i8, i8), ys: (u8, u8)) with scenarios {
  flag = "\nFlags\nThe trace hip in slanted reaches the slab's horizon, so it isn't all drawn.\n"
  traced = "{card}{slanted}trace hip {xs.0} {ys.0} {xs.1} {ys.1}\n{leg}unit cm"
  with_tool(() => {
    plain = run_command("leg")
    expect run_command("", input: traced)
      == if max(ys.0, ys.1) < 100 {
        plain
      } else {
        CommandResult { exit_code: 1, stdout: plain.stdout + flag }
      }
  })
}

test "a drawing is life-size, and its y runs up if down would mirror the photo" with scenarios {
  femur = "trace femur 1120 1030 1560 985 1990 875 2015 980 1575 1035 1150 1145 1120 1030\n"
  claw = "trace claw 2419 986 2500 900 2600 880 2690 930\n"
  survey = "{limb_overview}{femur}{limb_foot}{claw}"
  with_tool(() => {
    expect run_command("--svg", input: survey) == CommandResult {
      stdout: """
        <svg xmlns="http://www.w3.org/2000/svg" width="219.395mm" height="190.366mm" viewBox="0 0 219.395 190.366" font-family="sans-serif" font-size="3">
        <g id="traces" fill="none" stroke="black" stroke-width="0.25">
        <polyline points="37.437,55.935 62.961,49.439 88.427,37.191 90.592,45.991 64.298,53.460 40.489,64.904 37.437,55.935"><title>femur</title></polyline>
        <polyline points="186.294,52.092 191.101,48.562 195.940,48.319 199.395,51.393"><title>claw</title></polyline>
        </g>
        <g id="bones" stroke="steelblue" stroke-width="0.5">
        <line x1="39.997" y1="60.218" x2="88.026" y2="42.171"/>
        <line x1="88.026" y1="42.171" x2="151.149" y2="74.204"/>
        <line x1="151.149" y1="74.204" x2="186.294" y2="52.092"/>
        </g>
        <g id="points">
        <circle cx="20.000" cy="170.366" r="0.6"/>
        <circle cx="100.000" cy="170.366" r="0.6"/>
        <circle cx="100.000" cy="120.366" r="0.6"/>
        <circle cx="20.000" cy="120.366" r="0.6"/>
        <circle cx="40.000" cy="135.366" r="0.6"/>
        <circle cx="39.997" cy="60.218" r="0.6"/>
        <circle cx="88.026" cy="42.171" r="0.6"/>
        <circle cx="115.030" cy="108.338" r="0.6"/>
        <circle cx="160.153" cy="100.277" r="0.6"/>
        <circle cx="155.236" cy="20.000" r="0.6"/>
        <circle cx="108.092" cy="28.106" r="0.6"/>
        <circle cx="151.149" cy="74.204" r="0.6"/>
        <circle cx="186.294" cy="52.092" r="0.6"/>
        </g>
        <g id="names" text-anchor="middle">
        <text x="20.000" y="170.366" dy="-1.5">card1</text>
        <text x="100.000" y="170.366" dy="-1.5">card2</text>
        <text x="100.000" y="120.366" dy="-1.5">card3</text>
        <text x="20.000" y="120.366" dy="-1.5">card4</text>
        <text x="40.000" y="135.366" dy="-1.5">card-dot</text>
        <text x="39.997" y="60.218" dy="-1.5">hip</text>
        <text x="88.026" y="42.171" dy="-1.5">knee</text>
        <text x="115.030" y="108.338" dy="-1.5">pit</text>
        <text x="160.153" y="100.277" dy="-1.5">crack</text>
        <text x="155.236" y="20.000" dy="-1.5">chip</text>
        <text x="108.092" y="28.106" dy="-1.5">shell</text>
        <text x="151.149" y="74.204" dy="-1.5">ankle</text>
        <text x="186.294" y="52.092" dy="-1.5">toe</text>
        <text x="64.011" y="51.195" dy="-1.5">femur</text>
        <text x="119.587" y="58.188" dy="-1.5">tibia</text>
        <text x="168.722" y="63.148" dy="-1.5">foot</text>
        </g>
        <g id="scale">
        <line x1="20.000" y1="180.366" x2="70.000" y2="180.366" stroke="black" stroke-width="0.5"/>
        <text x="20.000" y="180.366" dy="-1.5">50 mm</text>
        </g>
        </svg>

        """,
    }
  })
}

test "with no known length, a drawing is 180 mm long and has a note for a bar" with scenarios {
  survey = """
    {card}{large_slant}
    click hip 330 210
    click knee 560 640
    trace rib -200 100 420 160 500 300
    bone femur hip knee

    """

  with_tool(() => {
    expect run_command("--svg", input: survey) == CommandResult {
      stdout: """
        <svg xmlns="http://www.w3.org/2000/svg" width="169.375mm" height="220.000mm" viewBox="0 0 169.375 220.000" font-family="sans-serif" font-size="3">
        <g id="traces" fill="none" stroke="black" stroke-width="0.25">
        <polyline points="20.000,31.250 89.107,39.286 98.750,63.393"><title>rib</title></polyline>
        </g>
        <g id="bones" stroke="steelblue" stroke-width="0.5">
        <line x1="76.962" y1="46.915" x2="115.625" y2="200.000"/>
        </g>
        <g id="points">
        <circle cx="48.125" cy="20.000" r="0.6"/>
        <circle cx="149.375" cy="20.000" r="0.6"/>
        <circle cx="149.375" cy="121.250" r="0.6"/>
        <circle cx="48.125" cy="121.250" r="0.6"/>
        <circle cx="76.962" cy="46.915" r="0.6"/>
        <circle cx="115.625" cy="200.000" r="0.6"/>
        </g>
        <g id="names" text-anchor="middle">
        <text x="48.125" y="20.000" dy="-1.5">a</text>
        <text x="149.375" y="20.000" dy="-1.5">b</text>
        <text x="149.375" y="121.250" dy="-1.5">c</text>
        <text x="48.125" y="121.250" dy="-1.5">d</text>
        <text x="76.962" y="46.915" dy="-1.5">hip</text>
        <text x="115.625" y="200.000" dy="-1.5">knee</text>
        <text x="96.294" y="123.457" dy="-1.5">femur</text>
        </g>
        <g id="scale">
        <text x="20.000" y="210.000" dy="-1.5">Shape only: no length is known.</text>
        </g>
        </svg>

        """,
    }
  })
}

test "a drawing is refused if the report is, or for its unit, or with --exact" with scenarios {
  with_tool(() => {
    in_cubits = "unit cubits\n{card}{slanted}"
    expect run_command("", input: in_cubits).exit_code == 0
    expect run_command("--svg", input: in_cubits)
      == refusal("line 1: to draw, the unit has to be mm, cm, m or in, and not cubits")
    for text in [
      in_cubits.replace("75 50", "50 0"),
      "{card}{slanted}click e 0 100\nlength a e 1 ft",
    ] {
      refused = run_command("", input: text)
      expect refused.exit_code == 2 and run_command("--svg", input: text) == refused
    }

    ran = run_command("leg --svg --exact")
    expect ran.exit_code == 2 and ran.stdout == "" and ran.stderr.contains("with --exact")
  })
}

test "--scale multiplies the size, and a narrow page is widened" with scenarios {
  survey = """
    unit in
    {card}{large_slant}
    click <hip> 130 210
    click knee 560 640
    trace r&d 100 -100 400 -150 700 -60
    bone tib&fib <hip> knee

    """

  with_tool(() => {
    expect run_command("--svg --scale 1/8 --digits 1", input: survey) == CommandResult {
      stdout: """
        <svg xmlns="http://www.w3.org/2000/svg" width="90.0mm" height="100.6mm" viewBox="0 0 90.0 100.6" font-family="sans-serif" font-size="3">
        <g id="traces" fill="none" stroke="black" stroke-width="0.25">
        <polyline points="24.3,21.3 33.1,20.0 41.9,22.3"><title>r&amp;d</title></polyline>
        </g>
        <g id="bones" stroke="steelblue" stroke-width="0.5">
        <line x1="21.0" y1="32.6" x2="41.2" y2="80.6"/>
        </g>
        <g id="points">
        <circle cx="20.0" cy="24.1" r="0.6"/>
        <circle cx="51.8" cy="24.1" r="0.6"/>
        <circle cx="51.8" cy="55.9" r="0.6"/>
        <circle cx="20.0" cy="55.9" r="0.6"/>
        <circle cx="21.0" cy="32.6" r="0.6"/>
        <circle cx="41.2" cy="80.6" r="0.6"/>
        </g>
        <g id="names" text-anchor="middle">
        <text x="20.0" y="24.1" dy="-1.5">a</text>
        <text x="51.8" y="24.1" dy="-1.5">b</text>
        <text x="51.8" y="55.9" dy="-1.5">c</text>
        <text x="20.0" y="55.9" dy="-1.5">d</text>
        <text x="21.0" y="32.6" dy="-1.5">&lt;hip&gt;</text>
        <text x="41.2" y="80.6" dy="-1.5">knee</text>
        <text x="31.1" y="56.6" dy="-1.5">tib&amp;fib</text>
        </g>
        <g id="scale">
        <line x1="20.0" y1="90.6" x2="51.8" y2="90.6" stroke="black" stroke-width="0.5"/>
        <text x="20.0" y="90.6" dy="-1.5">10 in</text>
        </g>
        </svg>

        """,
    }
  })
}

test "--scale has to be above 0, and needs --svg and a known length" with scenarios {
  with_tool(() => {
    for (args, message) in [
      ("--svg --scale 0", "above 0"),
      ("--svg --scale -1/4", "above 0"),
      ("--svg --scale 1/0", "above 0"),
      ("--svg --scale half", "above 0"),
      ("--scale 1", "--scale needs --svg"),
    ] {
      ran = run_command("leg {args}")
      expect ran.exit_code == 2 and ran.stdout == "" and ran.stderr.contains(message)
    }

    for scale in [1, 2] {
      expect run_command("--svg --scale {scale}", input: "{card}{slanted}{leg}")
        == refusal("--scale needs a known length, from unit or length")
    }
  })
}

test "a measured length makes the drawing life-size" with scenarios {
  survey = """
    {card}{large_slant}
    click hip 330 210
    click knee 560 640
    trace rib 300 100 420.5 160 500 901/3
    length a c 12.5 cm
    bone femur hip knee

    """

  with_tool(() => {
    expect run_command("--svg", input: survey) == CommandResult {
      stdout: """
        <svg xmlns="http://www.w3.org/2000/svg" width="128.388mm" height="197.135mm" viewBox="0 0 128.388 197.135" font-family="sans-serif" font-size="3">
        <g id="traces" fill="none" stroke="black" stroke-width="0.25">
        <polyline points="44.552,29.821 55.829,36.836 64.194,57.941"><title>rib</title></polyline>
        </g>
        <g id="bones" stroke="steelblue" stroke-width="0.5">
        <line x1="45.174" y1="43.496" x2="78.926" y2="177.135"/>
        </g>
        <g id="points">
        <circle cx="20.000" cy="20.000" r="0.6"/>
        <circle cx="108.388" cy="20.000" r="0.6"/>
        <circle cx="108.388" cy="108.388" r="0.6"/>
        <circle cx="20.000" cy="108.388" r="0.6"/>
        <circle cx="45.174" cy="43.496" r="0.6"/>
        <circle cx="78.926" cy="177.135" r="0.6"/>
        </g>
        <g id="names" text-anchor="middle">
        <text x="20.000" y="20.000" dy="-1.5">a</text>
        <text x="108.388" y="20.000" dy="-1.5">b</text>
        <text x="108.388" y="108.388" dy="-1.5">c</text>
        <text x="20.000" y="108.388" dy="-1.5">d</text>
        <text x="45.174" y="43.496" dy="-1.5">hip</text>
        <text x="78.926" y="177.135" dy="-1.5">knee</text>
        <text x="62.050" y="110.315" dy="-1.5">femur</text>
        </g>
        <g id="scale">
        <line x1="20.000" y1="187.135" x2="70.000" y2="187.135" stroke="black" stroke-width="0.5"/>
        <text x="20.000" y="187.135" dy="-1.5">5 cm</text>
        </g>
        </svg>

        """,
    }
  })
}

test "a total has a table after the bones'" with scenarios {
  text = "{limb_overview}{limb_foot}total leg femur tibia"
  with_tool(() => {
    expect run_command("", input: text) == CommandResult {
      stdout: """
        Photos
        photo     defined by
        overview  card1, card2, card3, card4
        foot      pit, crack, chip, shell

        Points, in mm
        point           x        y  moves  if this click is 1 px off
        card1       0.000    0.000      0
        card2      80.000    0.000      0
        card3      80.000   50.000      0
        card4       0.000   50.000      0
        card-dot   20.000   35.000      0
        hip        19.997  110.148  0.227  card4 in overview
        knee       68.026  128.196  0.303  card3 in overview
        pit        95.030   62.028  0.154  card3 in overview
        crack     140.153   70.089  0.340  card3 in overview
        chip      135.236  150.366  0.688  card3 in overview
        shell      88.092  142.261  0.432  card3 in overview
        ankle     131.149   96.162  0.402  card3 in overview
        toe       166.294  118.274  0.688  card3 in overview

        Bones, in mm
        bone   length  moves  if this click is 1 px off
        femur  51.307  0.143  card3 in overview
        tibia  70.787  0.167  card3 in overview
        foot   41.523  0.287  card3 in overview

        Totals, in mm
        total   length  moves  if this click is 1 px off
        leg    122.094  0.309  card3 in overview

        Ratios
        bones          ratio  moves  if this click is 1 px off
        tibia / femur  1.380  0.003  knee in overview
        foot / femur   0.809  0.004  card3 in overview

        Checks, in pixels
        reference             off by  allowed  verdict
        card-dot in overview    0.40     8.41  agrees
        knee in foot            0.23    30.77  agrees

        """,
    }
  })
}

test "a total's move is its own, and less than its bones' added up" with scenarios {
  text = """
    {scale_card}
    photo neck
    click c1 1436 1459
    click c2 1816 2004
    click c3 2206 1766
    click c4 1809 1253
    click j0 1679 1047
    click j1 2019 1009
    click j2 2337 1123
    click j3 2550 1369
    click j4 2588 1689
    click j5 2415 1992
    bone v1 j0 j1
    bone v2 j1 j2
    bone v3 j2 j3
    bone v4 j3 j4
    bone v5 j4 j5
    total neck v1 v2 v3 v4 v5
    ratio v5 v1
    """

  with_tool(() => {
    expect run_command("", input: text) == CommandResult {
      stdout: """
        Photos
        photo  defined by
        neck   c1, c2, c3, c4

        Points, in mm
        point        x        y  moves  if this click is 1 px off
        c1       0.000    0.000      0
        c2      80.000    0.000      0
        c3      80.000   50.000      0
        c4       0.000   50.000      0
        j0     -33.685   52.931  0.359  c4 in neck
        j1     -15.593   89.914  0.455  c4 in neck
        j2      19.328  111.774  0.423  c4 in neck
        j3      60.565  111.702  0.407  c3 in neck
        j4      95.509   90.006  0.397  c3 in neck
        j5     113.745   52.969  0.262  c3 in neck

        Bones, in mm
        bone  length  moves  if this click is 1 px off
        v1    41.171  0.187  c1 in neck
        v2    41.198  0.189  c3 in neck
        v3    41.237  0.212  c4 in neck
        v4    41.131  0.221  c4 in neck
        v5    41.284  0.166  j4 in neck

        Totals, in mm
        total   length  moves  if this click is 1 px off
        neck   206.021  0.800  c4 in neck

        Ratios
        bones    ratio  moves  if this click is 1 px off
        v5 / v1  1.003  0.006  c2 in neck

        No photo has a fifth reference, so none could be checked.

        """,
    }
  })
}

test "totals go in the file's order, and a measured length scales them" with scenarios {
  text = """
    total tibia tibia femur
    total edges side top
    {card}{large_slant}
    click hip 330 200
    click knee 560 600
    click ankle 700 310
    bone femur hip knee
    bone tibia knee ankle
    length a hip 12.5 cm
    bone top a b
    bone side b c
    ratio tibia femur
    """

  with_tool(() => {
    expect run_command("--digits 2", input: text) == CommandResult {
      stdout: """
        Photos
        photo  defined by
        s      a, b, c, d

        Points, in the units of the known positions
        point      x      y  moves  if this click is 1 px off
        a       0.00   0.00      0
        b      10.00   0.00      0
        c      10.00  10.00      0
        d       0.00  10.00      0
        hip     2.88   2.50   0.03  hip in s
        knee    6.50  15.00   0.07  knee in s
        ankle   7.90   4.49   0.03  ankle in s

        Scale, in cm
        known positions  length  moves  if this click is 1 px off
        1 unit             3.28   0.02  hip in s

        Bones, in cm
        bone   length  moves  if this click is 1 px off
        femur   42.70   0.31  c in s
        tibia   34.78   0.24  c in s
        top     32.81   0.16  hip in s
        side    32.81   0.16  hip in s

        Totals, in cm
        total  length  moves  if this click is 1 px off
        tibia   77.48   0.54  c in s
        edges   65.62   0.31  hip in s

        Ratios
        bones          ratio  moves  if this click is 1 px off
        tibia / femur   0.81   0.01  ankle in s

        No photo has a fifth reference, so none could be checked.

        """,
    }
  })
}

const two_bones = "unit cm\n{card}{large_slant}" + """
  click hip 330 200
  click knee 560 600
  click ankle 700 310
  bone femur hip knee
  bone tibia knee ankle

  """

test "an exact total has its bones' lengths in the line's order" with scenarios {
  more = """
    bone top a b
    bone side b c
    ratio tibia femur
    total leg tibia femur
    total edges top side
    """

  with_tool(() => {
    expect run_command("--exact", input: "{two_bones}{more}") == CommandResult {
      stdout: """
        Photos
        photo  defined by
        s      a, b, c, d

        Points, in cm
        point  x       y       moves  if this click is 1 px off
        a      0       0       0
        b      10      0       0
        c      10      10      0
        d      0       10      0
        hip    23/8    5/2     0.022  hip in s
        knee   13/2    15      0.069  knee in s
        ankle  545/69  310/69  0.029  ankle in s

        Bones, in cm
        bone   length               moves  if this click is 1 px off
        femur  sqrt(10841/64)       0.070  c in s
        tibia  sqrt(2139749/19044)  0.065  knee in s
        top    10                   0
        side   10                   0

        Totals, in cm
        total  length                                moves  if this click is 1 px off
        leg    sqrt(2139749/19044) + sqrt(10841/64)  0.127  knee in s
        edges  10 + 10                               0

        Ratios
        bones          ratio                    moves  if this click is 1 px off
        tibia / femur  sqrt(34235984/51614001)  0.002  ankle in s

        No photo has a fifth reference, so none could be checked.

        """,
    }
  })
}

test "a total isn't drawn" with scenarios {
  with_tool(() => {
    expect run_command("--svg", input: "{two_bones}total leg femur tibia") == CommandResult {
      stdout: """
        <svg xmlns="http://www.w3.org/2000/svg" width="140.000mm" height="190.000mm" viewBox="0 0 140.000 190.000" font-family="sans-serif" font-size="3">
        <g id="traces" fill="none" stroke="black" stroke-width="0.25">
        </g>
        <g id="bones" stroke="steelblue" stroke-width="0.5">
        <line x1="48.750" y1="45.000" x2="85.000" y2="170.000"/>
        <line x1="85.000" y1="170.000" x2="98.986" y2="64.928"/>
        </g>
        <g id="points">
        <circle cx="20.000" cy="20.000" r="0.6"/>
        <circle cx="120.000" cy="20.000" r="0.6"/>
        <circle cx="120.000" cy="120.000" r="0.6"/>
        <circle cx="20.000" cy="120.000" r="0.6"/>
        <circle cx="48.750" cy="45.000" r="0.6"/>
        <circle cx="85.000" cy="170.000" r="0.6"/>
        <circle cx="98.986" cy="64.928" r="0.6"/>
        </g>
        <g id="names" text-anchor="middle">
        <text x="20.000" y="20.000" dy="-1.5">a</text>
        <text x="120.000" y="20.000" dy="-1.5">b</text>
        <text x="120.000" y="120.000" dy="-1.5">c</text>
        <text x="20.000" y="120.000" dy="-1.5">d</text>
        <text x="48.750" y="45.000" dy="-1.5">hip</text>
        <text x="85.000" y="170.000" dy="-1.5">knee</text>
        <text x="98.986" y="64.928" dy="-1.5">ankle</text>
        <text x="66.875" y="107.500" dy="-1.5">femur</text>
        <text x="91.993" y="117.464" dy="-1.5">tibia</text>
        </g>
        <g id="scale">
        <line x1="20.000" y1="180.000" x2="70.000" y2="180.000" stroke="black" stroke-width="0.5"/>
        <text x="20.000" y="180.000" dy="-1.5">5 cm</text>
        </g>
        </svg>

        """,
    }
  })
}

test "a total is refused for too few bones, or by name" with scenarios {
  (lines, message) = each(
    ("total leg femur", "line 16: expected 'total NAME BONE BONE ...'"),
    ("total leg femur fibula", "line 16: there's no bone called fibula"),
    ("total leg femur tibia femur", "line 16: femur is listed twice in this total"),
    ("total leg femur tibia\ntotal leg tibia femur", "line 17: there's already a total called leg"),
  )

  with_tool(() => {
    expect run_command(each("", "--svg"), input: "{two_bones}{lines}") == refusal(message)
  })
}

test "without a known length, a total adds nothing" with scenarios {
  text = "{card}{slanted}{leg}"
  with_tool(() => {
    expect run_command("", input: "{text}total leg femur shin") == run_command("", input: text)
  })
}

test "a total is unmeasured or unbounded if a bone is, and a bone of no length adds 0"
    with scenarios {
  (toe, row) = each(
    ("160 120", "leg not measured"),
    ("160 99", "leg 1481.293 unbounded a in slanted"),
    ("150 60", "leg 30.000 4.636 c in slanted"),
  )

  text = "unit cm\n{card}{slanted}{leg.replace("160 80", toe)}total leg femur shin"
  with_tool(() => {
    ran = run_command("", input: text)
    expect ran.exit_code == 1 and has_row(ran, row)
  })
}

// The bones are a third and a sixth of the known length, so they add up to just half of it.
test "a total that no click changes has a move of 0, and a tie is rounded up" with scenarios {
  points = "known e 10/3 0\nknown f 5 0\nlength a b 1 m\n"
  bones = "bone third a e\nbone sixth e f\ntotal half third sixth\n"
  with_tool(() => {
    expect has_row(run_command("-d 0", input: "{card}{points}{slanted}{bones}"), "half 1 0")
  })
}

// Each of the four ends moves the total by a tenth of a diagonal.
test "a total names the earliest of the clicks that tie" with scenarios {
  clicks = "click e 40 40\nclick f 43 43\nclick g 50 50\nclick h 57 57\n"
  bones = "bone short e f\nbone long g h\ntotal both {each("short long", "long short")}"
  with_tool(() => {
    ran = run_command("", input: "unit cm\n{card}{straight}{clicks}{bones}")
    expect has_row(ran, "both 1.414 0.142 e in straight")
  })
}

// Some of these pixels are near the horizon, or beyond it.
fn chain_of_bones(pixels: [(u8, u8); 4], is_measured: Bool) -> Text {
  var text = "{card}{slanted}{if is_measured { "length a p0 7 cm" } else { "unit cm" }}\n"
  for at, (x, y) in pixels { text.add("click p{at} {x} {y % 110}\n") }
  text + "bone b0 p0 p1\nbone b1 p1 p2\nbone b2 p2 p3\n"
}

test "the order of a total's bones changes nothing" (
  pixels: [(u8, u8); 4],
  is_measured: Bool,
  pick: u8,
) with scenarios {
  order = ["b0 b2 b1", "b1 b0 b2", "b1 b2 b0", "b2 b0 b1", "b2 b1 b0"][pick % 5]
  text = chain_of_bones(pixels, is_measured)
  with_tool(() => {
    expect run_command("-d 12", input: "{text}total all {order}")
      == run_command("-d 12", input: "{text}total all b0 b1 b2")
  })
}

test "a total adds its table to a report, and changes nothing else" (
  pixels: [(u8, u8); 4],
  is_measured: Bool,
  pick: u8,
) with scenarios {
  options = ["-d 12", "--exact", "--svg"][pick % 3]
  text = chain_of_bones(pixels, is_measured)
  with_tool(() => {
    ran = run_command(options, input: "{text}total p1 b2 b1\ntotal b0 b0 b1 b2")
    rest = ran.stdout.split_text("\n\n").filter(part => not part.starts_with("Totals, in cm\n"))
    expect CommandResult { ..ran, stdout: rest.join("\n\n") } == run_command(options, input: text)
  })
}

test "a length that's a mixed number is refused" with scenarios {
  survey = "{card}length hip knee 2 1/16in\n{small_slant}" + """
    click hip 30 10
    click knee 70 30
    bone femur hip knee

    """

  with_tool(() => {
    expect run_command(each("", "--svg"), input: survey) == refusal(
      "line 5: a unit can't begin with a digit; write the length as one number, such as 33/16 or 2.0625"
    )
  })
}

const example: [u8] = embed "../examples/hindlimb.txt"

// The example's pixels were made from bones of 51.3, 70.7 and 41.3 mm, and then rounded.
test "the README's example is solved, with nothing flagged" with scenarios {
  with_tool(() => {
    write_file("hindlimb", example)
    ran = run_command("hindlimb")
    expect ran.exit_code == 0
    for row in ["femur  51.307  0.143", "tibia  70.787  0.167", "foot   41.523  0.287"] {
      expect ran.stdout.contains(row)
    }

    expect has_row(ran, "leg 163.616 0.596 card3 in overview")
  })
}

test "the README's example is drawn, with its outlines" with scenarios {
  with_tool(() => {
    write_file("hindlimb", example)
    ran = run_command(each("--svg hindlimb", "--svg --scale 1/2 hindlimb"))
    expect ran.exit_code == 0 and ran.stderr == ""
    for name in ["femur", "tibia", "foot", "claw"] {
      expect ran.stdout.count("<title>{name}</title>") == 1
    }
  })
}

// Gives the example's clicks on card1 to card4 these numbers instead.
fn example_with_corners(numbers: [Int]) -> Text {
  var text = example.utf8_lossy()
  for at, number in numbers {
    text = text.replace("click card{at + 1}", "click  card{number}")
  }

  text
}

test "the example is flagged if its corners are named one step round" with scenarios {
  with_tool(() => {
    ran = run_command("", input: example_with_corners(each([2, 3, 4, 1], [4, 1, 2, 3])))
    expect ran.exit_code == 1
    expect ran.stdout.contains("card-dot in overview disagrees with the four points")
  })
}

test "the example passes only with each corner's own name" with scenarios {
  numbers = [each(1..=4), each(1..=4), each(1..=4), each(1..=4)]
  if Set.of(numbers).size < 4 { return }
  with_tool(() => {
    ran = run_command("", input: example_with_corners(numbers))
    expect (ran.exit_code == 0) == (numbers == [1, 2, 3, 4])
    expect (ran.exit_code == 1) == ran.stdout.contains("DISAGREES")
  })
}

test "the help gives the format" with scenarios {
  with_tool(() => {
    expect run_command("--help").stdout.contains("click POINT X Y")
    expect run_command("--help").stdout.contains("total NAME BONE BONE ...")
  })
}

test "a reader that goes away ends the tool with 141" with scenarios {
  with_tool(() => {
    process = start_command("leg")
    process.close_output()
    expect process.wait_for_exit(1m) == 141
  })
}
