// Clicks and traces on or beyond a photo's horizon.
import server/scenarios { CommandResult, run_command }
import ../main { has_row, with_tool }
import ../samples { card, large_slant, leg, shared_clicks, slanted, small_slant, straight }

const past_the_horizon = """
  unit cm
  {card}
  known spare 12 3
  {large_slant}
  click hip 330 210
  click knee 560 570
  click far 520 1200
  trace tail 400 200 450 400 500 1000 500 900 520 1100 600 550 700 300
  bone femur hip knee
  bone tibia knee far

  """

type Role = new | known | placed
type NearHorizon = Int where 98 <= it <= 102

test "a point beyond the horizon is flagged, and the rest is measured" with scenarios {
  with_tool(() => {
    ran = run_command("", input: "{card}{slanted}{leg.replace("160 80", "160 120")}unit cm")
    expect ran.exit_code == 1 and ran.stderr == ""
    for name in ["toe", "shin", "shin / femur"] {
      expect ran.stdout.lines().any(line => line.words().list().join(" ") == "{name} not measured")
    }

    expect ran.stdout.contains(" 30.000")
    expect ran.stdout.ends_with(
      "\nFlags\ntoe is on or beyond the slab's horizon in slanted, so it isn't measured there.\n"
    )
  })
}

test "a reference beyond the horizon is flagged, and keeps its check" with scenarios {
  survey = """
    unit mm
    {card}
    known far 5 2000
    {small_slant}
    click far 50 101

    """

  with_tool(() => {
    expect run_command("", input: survey) == CommandResult {
      exit_code: 1,
      stdout: """
        Photos
        photo  defined by
        s      a, b, c, d

        Points, in mm
        point       x         y  moves  if this click is 1 px off
        a       0.000     0.000      0
        b      10.000     0.000      0
        c      10.000    10.000      0
        d       0.000    10.000      0
        far     5.000  2000.000      0

        Checks, in pixels
        reference  off by  allowed  verdict
        far in s     1.50    22.92  agrees

        Flags
        far is on or beyond the slab's horizon in s, so it isn't measured there.

        """,
    }
  })
}

// The clicks are about where the card's sides meet, so its corners stay the four.
test "every click on or beyond the horizon is flagged, in the photo's order" (
  clicks: [(Role, NearHorizon); 3],
) with scenarios {
  var known = card + "", first = straight + "", second = slanted + "", flags = List<Text>()
  for at, (role, y) in clicks {
    match role {
      :new => {}
      :known => known.add("known p{at} 5 -20\n")
      :placed => first.add("click p{at} 50 20000\n")
    }

    second.add("click p{at} 50 {y}\n")
    if y >= 100 {
      flags.push("p{at} is on or beyond the slab's horizon in slanted, so it isn't measured there.")
    }
  }

  with_tool(() => {
    ran = run_command("", input: known + first + second)
    expect has_row(ran, "slanted a, b, c, d")
    expect ran.stdout.lines().filter(line => line.contains("horizon")).join("\n")
      == flags.join("\n")
    expect ran.exit_code == 1 or flags.is_empty()
  })
}

test "a trace that reaches the horizon is flagged, last" with scenarios {
  with_tool(() => {
    expect run_command("", input: past_the_horizon) == CommandResult {
      exit_code: 1,
      stdout: """
        Photos
        photo  defined by
        s      a, b, c, d

        Points, in cm
        point             x       y  moves  if this click is 1 px off
        a             0.000   0.000      0
        b            10.000   0.000      0
        c            10.000  10.000      0
        d             0.000  10.000      0
        spare        12.000   3.000      0
        hip           2.848   2.658  0.023  hip in s
        knee          6.395  13.256  0.061  knee in s
        far    not measured

        Bones, in cm
        bone         length  moves  if this click is 1 px off
        femur        11.175  0.060  knee in s
        tibia  not measured

        Ratios
        bones                 ratio  moves  if this click is 1 px off
        tibia / femur  not measured

        No photo has a fifth reference, so none could be checked.

        Flags
        far is on or beyond the slab's horizon in s, so it isn't measured there.
        spare is known, but no photo clicks it.
        The trace tail in s reaches the slab's horizon, so it isn't all drawn.

        """,
    }
  })
}

// `detail` is solved second, and its horizon is the row of pixels at 700.
test "traces are flagged in the file's order, each by its own photo's horizon" with scenarios {
  detail = "photo detail\nclick e 0 600\nclick f 100 600\nclick g 75 650\nclick h 25 650\n"
  traces = "trace on 0 0 0 700\ntrace low 0 100 0 699\n"
  with_tool(() => {
    ran = run_command("", input: "{card}{detail}{traces}{slanted}{shared_clicks}{traces}")
    expect ran.exit_code == 1 and ran.stdout.ends_with("""

      Flags
      The trace on in detail reaches the slab's horizon, so it isn't all drawn.
      The trace on in slanted reaches the slab's horizon, so it isn't all drawn.
      The trace low in slanted reaches the slab's horizon, so it isn't all drawn.

      """)
  })
}

test "a drawing stops at the horizon, and its flags go to standard error" with scenarios {
  with_tool(() => {
    expect run_command("--svg", input: past_the_horizon) == CommandResult {
      exit_code: 1,
      stderr: """
        far is on or beyond the slab's horizon in s, so it isn't measured there.
        spare is known, but no photo clicks it.
        The trace tail in s reaches the slab's horizon, so it isn't all drawn.

        """,
      stdout: """
        <svg xmlns="http://www.w3.org/2000/svg" width="160.000mm" height="172.558mm" viewBox="0 0 160.000 172.558" font-family="sans-serif" font-size="3">
        <g id="traces" fill="none" stroke="black" stroke-width="0.25">
        <polyline points="57.500,45.000 61.667,86.667"><title>tail</title></polyline>
        <polyline points="92.222,142.222 98.571,62.857"><title>tail</title></polyline>
        </g>
        <g id="bones" stroke="steelblue" stroke-width="0.5">
        <line x1="48.481" y1="46.582" x2="83.953" y2="152.558"/>
        </g>
        <g id="points">
        <circle cx="20.000" cy="20.000" r="0.6"/>
        <circle cx="120.000" cy="20.000" r="0.6"/>
        <circle cx="120.000" cy="120.000" r="0.6"/>
        <circle cx="20.000" cy="120.000" r="0.6"/>
        <circle cx="140.000" cy="50.000" r="0.6"/>
        <circle cx="48.481" cy="46.582" r="0.6"/>
        <circle cx="83.953" cy="152.558" r="0.6"/>
        </g>
        <g id="names" text-anchor="middle">
        <text x="20.000" y="20.000" dy="-1.5">a</text>
        <text x="120.000" y="20.000" dy="-1.5">b</text>
        <text x="120.000" y="120.000" dy="-1.5">c</text>
        <text x="20.000" y="120.000" dy="-1.5">d</text>
        <text x="140.000" y="50.000" dy="-1.5">spare</text>
        <text x="48.481" y="46.582" dy="-1.5">hip</text>
        <text x="83.953" y="152.558" dy="-1.5">knee</text>
        <text x="66.217" y="99.570" dy="-1.5">femur</text>
        </g>
        <g id="scale">
        <line x1="20.000" y1="162.558" x2="70.000" y2="162.558" stroke="black" stroke-width="0.5"/>
        <text x="20.000" y="162.558" dy="-1.5">5 cm</text>
        </g>
        </svg>

        """,
    }
  })
}
