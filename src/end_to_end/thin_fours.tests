// Fours that have three points nearly on one line.
import server/scenarios { CommandResult, run_command }
import ../main { with_tool }
import ../samples { scale_card }

// r0, r1 and r2 lie along a straight crack. The rib is really 51 mm long.
const along_a_crack = """
  {scale_card}
  known dot 20 35
  photo wide
  click c1 3767 2280
  click c2 3096 2262
  click c3 3080 1837
  click c4 3730 1871
  click dot 3582 1984
  click r0 2919 2257
  click r1 2556 2157
  click r2 2182 2054
  click pit 2471 1474
  photo close
  click r0 3586 2963
  click r1 2887 2626
  click r2 2171 2283
  click pit 2965 1237
  trace rib 3360 1995 2520 1626

  """

type Lift = Int where 1 <= it <= 40

test "a thin four is flagged, though nothing is measured from its photo" with scenarios {
  with_tool(() => {
    expect run_command("", input: along_a_crack) == CommandResult {
      exit_code: 1,
      stdout: """
        Photos
        photo  defined by
        wide   c1, c2, c3, c4
        close  r0, r1, r2, pit

        Points, in mm
        point        x       y  moves  if this click is 1 px off
        c1       0.000   0.000      0
        c2      80.000   0.000      0
        c3      80.000  50.000      0
        c4       0.000  50.000      0
        dot     20.000  35.000      0
        r0     100.038   0.028  0.256  c2 in wide
        r1     139.893  10.050  0.442  c2 in wide
        r2     179.796  20.080  0.704  c2 in wide
        pit    149.943  90.041  0.854  c3 in wide

        Checks, in pixels
        reference    off by  allowed  verdict
        dot in wide    0.38     8.10  agrees

        Flags
        Three of the four points that define close are nearly on one line, so don't trust that photo.

        """,
    }
  })
}

test "a drawing from a thin four is flagged" with scenarios {
  with_tool(() => {
    expect run_command("--svg", input: along_a_crack) == CommandResult {
      exit_code: 1,
      stderr: """
        Three of the four points that define close are nearly on one line, so don't trust that photo.

        """,
      stdout: """
        <svg xmlns="http://www.w3.org/2000/svg" width="232.432mm" height="131.447mm" viewBox="0 0 232.432 131.447" font-family="sans-serif" font-size="3">
        <g id="traces" fill="none" stroke="black" stroke-width="0.25">
        <polyline points="101.473,20.000 212.432,47.507"><title>rib</title></polyline>
        </g>
        <g id="bones" stroke="steelblue" stroke-width="0.5">
        </g>
        <g id="points">
        <circle cx="20.000" cy="21.406" r="0.6"/>
        <circle cx="100.000" cy="21.406" r="0.6"/>
        <circle cx="100.000" cy="71.406" r="0.6"/>
        <circle cx="20.000" cy="71.406" r="0.6"/>
        <circle cx="40.000" cy="56.406" r="0.6"/>
        <circle cx="120.038" cy="21.435" r="0.6"/>
        <circle cx="159.893" cy="31.456" r="0.6"/>
        <circle cx="199.796" cy="41.486" r="0.6"/>
        <circle cx="169.943" cy="111.447" r="0.6"/>
        </g>
        <g id="names" text-anchor="middle">
        <text x="20.000" y="21.406" dy="-1.5">c1</text>
        <text x="100.000" y="21.406" dy="-1.5">c2</text>
        <text x="100.000" y="71.406" dy="-1.5">c3</text>
        <text x="20.000" y="71.406" dy="-1.5">c4</text>
        <text x="40.000" y="56.406" dy="-1.5">dot</text>
        <text x="120.038" y="21.435" dy="-1.5">r0</text>
        <text x="159.893" y="31.456" dy="-1.5">r1</text>
        <text x="199.796" y="41.486" dy="-1.5">r2</text>
        <text x="169.943" y="111.447" dy="-1.5">pit</text>
        </g>
        <g id="scale">
        <line x1="20.000" y1="121.447" x2="70.000" y2="121.447" stroke="black" stroke-width="0.5"/>
        <text x="20.000" y="121.447" dy="-1.5">50 mm</text>
        </g>
        </svg>

        """,
    }
  })
}

test "a four is thin at just a fiftieth, even if no length is known" with scenarios {
  survey = """
    known a 0 0
    known b 50 2
    known c 100 0
    known d 50 -50
    photo edge
    click a 0 500
    click b 500 520
    click c 1000 500
    click d 500 0
    photo clear
    click a 0 500
    click b 500 521
    click c 1000 500
    click d 500 0

    """

  with_tool(() => {
    expect run_command("", input: survey) == CommandResult {
      exit_code: 1,
      stdout: """
        Photos
        photo  defined by
        edge   a, b, c, d
        clear  a, b, c, d

        No length is known, so there are only ratios. A ratio needs two bones.

        No photo has a fifth reference, so none could be checked.

        Flags
        Three of the four points that define edge are nearly on one line, so don't trust that photo.

        """,
    }
  })
}

// b is `lift` pixels off the line from a to c, which are 1,000 apart, and d is well clear of it.
test "a four is thin or not in any order, and whichever way the photo is turned" (
  along: u8,
  lift: Lift,
  order: [u8; 4],
  is_turned: Bool,
  is_drawn: Bool,
) with scenarios {
  corners = [("a", 0, 0), ("b", 250 + 2 * Int(along), Int(lift)), ("c", 1000, 0), ("d", 500, -700)]
  var known = "", clicks = "photo p\n"
  for at in [0, 1, 2, 3].sorted_by(at => order[at]) {
    (name, x, y) = corners[at]
    pixel = if is_turned { "{3 * x - 4 * y}/5 {4 * x + 3 * y}/5" } else { "{x} {y}" }
    known.add("known {name} {x} {y * 3}\n")
    clicks.add("click {name} {pixel}\n")
  }

  flag =
    "Three of the four points that define p are nearly on one line, so don't trust that photo.\n"
  with_tool(() => {
    ran = run_command(if is_drawn { "--svg" } else { "" }, input: known + clicks)
    expect ran.exit_code == if lift <= 20 { 1 } else { 0 }
    expect (if is_drawn { ran.stderr } else { ran.stdout }).ends_with(flag) == (lift <= 20)
  })
}
