// Totals of several bones.
import server/scenarios { CommandResult, run_command }
import ../main { has_row, refusal, with_tool }
import ../samples {
  card, large_slant, leg, limb_foot, limb_overview, scale_card, slanted, straight,
}

const two_bones = "unit cm\n{card}{large_slant}" + """
  click hip 330 200
  click knee 560 600
  click ankle 700 310
  bone femur hip knee
  bone tibia knee ankle

  """

// Some of these pixels are near the horizon, or beyond it.
fn chain_of_bones(pixels: [(u8, u8); 4], is_measured: Bool) -> Text {
  var text = "{card}{slanted}{if is_measured { "length a p0 7 cm" } else { "unit cm" }}\n"
  for at, (x, y) in pixels { text.add("click p{at} {x} {y % 110}\n") }
  text + "bone b0 p0 p1\nbone b1 p1 p2\nbone b2 p2 p3\n"
}

test "a total has a table after the bones'" with scenarios {
  text = "{limb_overview}{limb_foot}total leg femur tibia"
  with_tool(() => {
    expect run_command("", input: text) == CommandResult {
      stdout: """
        Photos
        photo     defined by
        overview  card1, card2, card3, card4
        foot      pit, crack, chip, shell

        Points, in mm
        point           x        y  moves  if this click is 1 px off
        card1       0.000    0.000      0
        card2      80.000    0.000      0
        card3      80.000   50.000      0
        card4       0.000   50.000      0
        card-dot   20.000   35.000      0
        hip        19.997  110.148  0.227  card4 in overview
        knee       68.026  128.196  0.303  card3 in overview
        pit        95.030   62.028  0.154  card3 in overview
        crack     140.153   70.089  0.340  card3 in overview
        chip      135.236  150.366  0.688  card3 in overview
        shell      88.092  142.261  0.432  card3 in overview
        ankle     131.149   96.162  0.402  card3 in overview
        toe       166.294  118.274  0.688  card3 in overview

        Bones, in mm
        bone   length  moves  if this click is 1 px off
        femur  51.307  0.143  card3 in overview
        tibia  70.787  0.167  card3 in overview
        foot   41.523  0.287  card3 in overview

        Totals, in mm
        total   length  moves  if this click is 1 px off
        leg    122.094  0.309  card3 in overview

        Ratios
        bones          ratio  moves  if this click is 1 px off
        tibia / femur  1.380  0.003  knee in overview
        foot / femur   0.809  0.004  card3 in overview

        Checks, in pixels
        reference             off by  allowed  verdict
        card-dot in overview    0.40     8.41  agrees
        knee in foot            0.23    30.77  agrees

        """,
    }
  })
}

test "a total's move is its own, and less than its bones' added up" with scenarios {
  text = """
    {scale_card}
    photo neck
    click c1 1436 1459
    click c2 1816 2004
    click c3 2206 1766
    click c4 1809 1253
    click j0 1679 1047
    click j1 2019 1009
    click j2 2337 1123
    click j3 2550 1369
    click j4 2588 1689
    click j5 2415 1992
    bone v1 j0 j1
    bone v2 j1 j2
    bone v3 j2 j3
    bone v4 j3 j4
    bone v5 j4 j5
    total neck v1 v2 v3 v4 v5
    ratio v5 v1
    """

  with_tool(() => {
    expect run_command("", input: text) == CommandResult {
      stdout: """
        Photos
        photo  defined by
        neck   c1, c2, c3, c4

        Points, in mm
        point        x        y  moves  if this click is 1 px off
        c1       0.000    0.000      0
        c2      80.000    0.000      0
        c3      80.000   50.000      0
        c4       0.000   50.000      0
        j0     -33.685   52.931  0.359  c4 in neck
        j1     -15.593   89.914  0.455  c4 in neck
        j2      19.328  111.774  0.423  c4 in neck
        j3      60.565  111.702  0.407  c3 in neck
        j4      95.509   90.006  0.397  c3 in neck
        j5     113.745   52.969  0.262  c3 in neck

        Bones, in mm
        bone  length  moves  if this click is 1 px off
        v1    41.171  0.187  c1 in neck
        v2    41.198  0.189  c3 in neck
        v3    41.237  0.212  c4 in neck
        v4    41.131  0.221  c4 in neck
        v5    41.284  0.166  j4 in neck

        Totals, in mm
        total   length  moves  if this click is 1 px off
        neck   206.021  0.800  c4 in neck

        Ratios
        bones    ratio  moves  if this click is 1 px off
        v5 / v1  1.003  0.006  c2 in neck

        No photo has a fifth reference, so none could be checked.

        """,
    }
  })
}

test "totals go in the file's order, and a measured length scales them" with scenarios {
  text = """
    total tibia tibia femur
    total edges side top
    {card}{large_slant}
    click hip 330 200
    click knee 560 600
    click ankle 700 310
    bone femur hip knee
    bone tibia knee ankle
    length a hip 12.5 cm
    bone top a b
    bone side b c
    ratio tibia femur
    """

  with_tool(() => {
    expect run_command("--digits 2", input: text) == CommandResult {
      stdout: """
        Photos
        photo  defined by
        s      a, b, c, d

        Points, in the units of the known positions
        point      x      y  moves  if this click is 1 px off
        a       0.00   0.00      0
        b      10.00   0.00      0
        c      10.00  10.00      0
        d       0.00  10.00      0
        hip     2.88   2.50   0.03  hip in s
        knee    6.50  15.00   0.07  knee in s
        ankle   7.90   4.49   0.03  ankle in s

        Scale, in cm
        known positions  length  moves  if this click is 1 px off
        1 unit             3.28   0.02  hip in s

        Bones, in cm
        bone   length  moves  if this click is 1 px off
        femur   42.70   0.31  c in s
        tibia   34.78   0.24  c in s
        top     32.81   0.16  hip in s
        side    32.81   0.16  hip in s

        Totals, in cm
        total  length  moves  if this click is 1 px off
        tibia   77.48   0.54  c in s
        edges   65.62   0.31  hip in s

        Ratios
        bones          ratio  moves  if this click is 1 px off
        tibia / femur   0.81   0.01  ankle in s

        No photo has a fifth reference, so none could be checked.

        """,
    }
  })
}

test "an exact total has its bones' lengths in the line's order" with scenarios {
  more = """
    bone top a b
    bone side b c
    ratio tibia femur
    total leg tibia femur
    total edges top side
    """

  with_tool(() => {
    expect run_command("--exact", input: "{two_bones}{more}") == CommandResult {
      stdout: """
        Photos
        photo  defined by
        s      a, b, c, d

        Points, in cm
        point  x       y       moves  if this click is 1 px off
        a      0       0       0
        b      10      0       0
        c      10      10      0
        d      0       10      0
        hip    23/8    5/2     0.022  hip in s
        knee   13/2    15      0.069  knee in s
        ankle  545/69  310/69  0.029  ankle in s

        Bones, in cm
        bone   length               moves  if this click is 1 px off
        femur  sqrt(10841/64)       0.070  c in s
        tibia  sqrt(2139749/19044)  0.065  knee in s
        top    10                   0
        side   10                   0

        Totals, in cm
        total  length                                moves  if this click is 1 px off
        leg    sqrt(2139749/19044) + sqrt(10841/64)  0.127  knee in s
        edges  10 + 10                               0

        Ratios
        bones          ratio                    moves  if this click is 1 px off
        tibia / femur  sqrt(34235984/51614001)  0.002  ankle in s

        No photo has a fifth reference, so none could be checked.

        """,
    }
  })
}

test "a total is unmeasured or unbounded if a bone is, and a bone of no length adds 0"
    with scenarios {
  (toe, row) = each(
    ("160 120", "leg not measured"),
    ("160 99", "leg 1481.293 unbounded a in slanted"),
    ("150 60", "leg 30.000 4.636 c in slanted"),
  )

  text = "unit cm\n{card}{slanted}{leg.replace("160 80", toe)}total leg femur shin"
  with_tool(() => {
    ran = run_command("", input: text)
    expect ran.exit_code == 1 and has_row(ran, row)
  })
}

// The bones are a third and a sixth of the known length, so they add up to just half of it.
test "a total that no click changes has a move of 0, and a tie is rounded up" with scenarios {
  points = "known e 10/3 0\nknown f 5 0\nlength a b 1 m\n"
  bones = "bone third a e\nbone sixth e f\ntotal half third sixth\n"
  with_tool(() => {
    expect has_row(run_command("-d 0", input: "{card}{points}{slanted}{bones}"), "half 1 0")
  })
}

// Each of the four ends moves the total by a tenth of a diagonal.
test "a total names the earliest of the clicks that tie" with scenarios {
  clicks = "click e 40 40\nclick f 43 43\nclick g 50 50\nclick h 57 57\n"
  bones = "bone short e f\nbone long g h\ntotal both {each("short long", "long short")}"
  with_tool(() => {
    ran = run_command("", input: "unit cm\n{card}{straight}{clicks}{bones}")
    expect has_row(ran, "both 1.414 0.142 e in straight")
  })
}

test "the order of a total's bones changes nothing" (
  pixels: [(u8, u8); 4],
  is_measured: Bool,
  pick: u8,
) with scenarios {
  order = ["b0 b2 b1", "b1 b0 b2", "b1 b2 b0", "b2 b0 b1", "b2 b1 b0"][pick % 5]
  text = chain_of_bones(pixels, is_measured)
  with_tool(() => {
    expect run_command("-d 12", input: "{text}total all {order}")
      == run_command("-d 12", input: "{text}total all b0 b1 b2")
  })
}

test "a total adds its table to a report, and changes nothing else" (
  pixels: [(u8, u8); 4],
  is_measured: Bool,
  pick: u8,
) with scenarios {
  options = ["-d 12", "--exact", "--svg"][pick % 3]
  text = chain_of_bones(pixels, is_measured)
  with_tool(() => {
    ran = run_command(options, input: "{text}total p1 b2 b1\ntotal b0 b0 b1 b2")
    rest = ran.stdout.split_text("\n\n").filter(part => not part.starts_with("Totals, in cm\n"))
    expect CommandResult { ..ran, stdout: rest.join("\n\n") } == run_command(options, input: text)
  })
}

test "without a known length, a total adds nothing" with scenarios {
  text = "{card}{slanted}{leg}"
  with_tool(() => {
    expect run_command("", input: "{text}total leg femur shin") == run_command("", input: text)
  })
}

test "a total isn't drawn" with scenarios {
  with_tool(() => {
    expect run_command("--svg", input: "{two_bones}total leg femur tibia") == CommandResult {
      stdout: """
        <svg xmlns="http://www.w3.org/2000/svg" width="140.000mm" height="190.000mm" viewBox="0 0 140.000 190.000" font-family="sans-serif" font-size="3">
        <g id="traces" fill="none" stroke="black" stroke-width="0.25">
        </g>
        <g id="bones" stroke="steelblue" stroke-width="0.5">
        <line x1="48.750" y1="45.000" x2="85.000" y2="170.000"/>
        <line x1="85.000" y1="170.000" x2="98.986" y2="64.928"/>
        </g>
        <g id="points">
        <circle cx="20.000" cy="20.000" r="0.6"/>
        <circle cx="120.000" cy="20.000" r="0.6"/>
        <circle cx="120.000" cy="120.000" r="0.6"/>
        <circle cx="20.000" cy="120.000" r="0.6"/>
        <circle cx="48.750" cy="45.000" r="0.6"/>
        <circle cx="85.000" cy="170.000" r="0.6"/>
        <circle cx="98.986" cy="64.928" r="0.6"/>
        </g>
        <g id="names" text-anchor="middle">
        <text x="20.000" y="20.000" dy="-1.5">a</text>
        <text x="120.000" y="20.000" dy="-1.5">b</text>
        <text x="120.000" y="120.000" dy="-1.5">c</text>
        <text x="20.000" y="120.000" dy="-1.5">d</text>
        <text x="48.750" y="45.000" dy="-1.5">hip</text>
        <text x="85.000" y="170.000" dy="-1.5">knee</text>
        <text x="98.986" y="64.928" dy="-1.5">ankle</text>
        <text x="66.875" y="107.500" dy="-1.5">femur</text>
        <text x="91.993" y="117.464" dy="-1.5">tibia</text>
        </g>
        <g id="scale">
        <line x1="20.000" y1="180.000" x2="70.000" y2="180.000" stroke="black" stroke-width="0.5"/>
        <text x="20.000" y="180.000" dy="-1.5">5 cm</text>
        </g>
        </svg>

        """,
    }
  })
}

test "a total is refused for too few bones, or by name" with scenarios {
  (lines, message) = each(
    ("total leg femur", "line 16: expected 'total NAME BONE BONE ...'"),
    ("total leg femur fibula", "line 16: there's no bone called fibula"),
    ("total leg femur tibia femur", "line 16: femur is listed twice in this total"),
    ("total leg femur tibia\ntotal leg tibia femur", "line 17: there's already a total called leg"),
  )

  with_tool(() => {
    expect run_command(each("", "--svg"), input: "{two_bones}{lines}") == refusal(message)
  })
}
