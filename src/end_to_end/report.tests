// A report's tables, with and without a known length.
import server/scenarios { CommandResult, run_command }
import ../main { has_row, with_tool }
import ../samples { card, leg, slanted }

test "a survey with a unit gives points, bones and ratios" with scenarios {
  with_tool(() => {
    expect run_command("leg") == CommandResult {
      stdout: """
        Photos
        photo    defined by
        slanted  a, b, c, d

        Points, in cm
        point       x       y   moves  if this click is 1 px off
        a       0.000   0.000       0
        b      10.000   0.000       0
        c      10.000  10.000       0
        d       0.000  10.000       0
        hip     0.000  15.000   1.044  d in slanted
        knee   30.000  15.000   5.185  c in slanted
        toe    60.000  40.000  37.186  c in slanted

        Bones, in cm
        bone   length   moves  if this click is 1 px off
        femur  30.000   4.636  c in slanted
        shin   39.051  31.986  c in slanted

        Ratios
        bones         ratio  moves  if this click is 1 px off
        shin / femur  1.302  0.750  c in slanted

        No photo has a fifth reference, so none could be checked.

        """,
    }
  })
}

test "without a known length, only ratios are printed" with scenarios {
  with_tool(() => {
    expect run_command(each("--exact", "-e -"), input: "{card}{slanted}{leg}") == CommandResult {
      stdout: """
        Photos
        photo    defined by
        slanted  a, b, c, d

        No length is known, so there are only ratios.

        Ratios
        bones         ratio        moves  if this click is 1 px off
        shin / femur  sqrt(61/36)  0.750  c in slanted

        No photo has a fifth reference, so none could be checked.

        """,
    }
  })
}

test "a measured length gives the bones its unit" with scenarios {
  with_tool(() => {
    printed = run_command("-d 1", input: "{card}{slanted}{leg}length hip knee 6 in").stdout
    expect printed.contains("Points, in the units of the known positions\n")
    expect printed.contains("Scale, in in\n") and printed.contains("\nshin      7.8")
  })
}

test "a known position is printed as it was given" with scenarios {
  with_tool(() => {
    text = "unit cm\n{card.replace("c 10 10", "c 31/3 10.25")}{slanted}"
    expect has_row(run_command("--exact", input: text), "c 31/3 41/4 0")
    expect has_row(run_command("-d 1", input: text), "c 10.3 10.3 0")
  })
}

test "a trace adds nothing to a report but its flag" (xs: (i8, i8), ys: (u8, u8)) with scenarios {
  flag = "\nFlags\nThe trace hip in slanted reaches the slab's horizon, so it isn't all drawn.\n"
  traced = "{card}{slanted}trace hip {xs.0} {ys.0} {xs.1} {ys.1}\n{leg}unit cm"
  with_tool(() => {
    plain = run_command("leg")
    expect run_command("", input: traced)
      == if max(ys.0, ys.1) < 100 {
        plain
      } else {
        CommandResult { exit_code: 1, stdout: plain.stdout + flag }
      }
  })
}
