// A report's tables, with and without a known length.
import server/scenarios { CommandResult, run_command, write_file }
import ../main { has_row, with_tool }
import ../samples { card, leg, scale_card, slanted, small_slant }

test "a survey with a unit gives points, bones and ratios" with scenarios {
  with_tool(() => {
    expect run_command("leg") == CommandResult {
      stdout: """
        Photos
        photo    defined by
        slanted  a, b, c, d

        Points, in cm
        point       x       y   moves  if this click is 1 px off
        a       0.000   0.000       0
        b      10.000   0.000       0
        c      10.000  10.000       0
        d       0.000  10.000       0
        hip     0.000  15.000   1.044  d in slanted
        knee   30.000  15.000   5.185  c in slanted
        toe    60.000  40.000  37.186  c in slanted

        Bones, in cm
        bone   length   moves  if this click is 1 px off
        femur  30.000   4.636  c in slanted
        shin   39.051  31.986  c in slanted

        Ratios
        bones         ratio  moves  if this click is 1 px off
        shin / femur  1.302  0.750  c in slanted

        No photo has a fifth reference, so none could be checked.

        """,
    }
  })
}

test "without a known length, only ratios are printed" with scenarios {
  with_tool(() => {
    expect run_command(each("--exact", "-e -"), input: "{card}{slanted}{leg}") == CommandResult {
      stdout: """
        Photos
        photo    defined by
        slanted  a, b, c, d

        No length is known, so there are only ratios.

        Ratios
        bones         ratio        moves  if this click is 1 px off
        shin / femur  sqrt(61/36)  0.750  c in slanted

        No photo has a fifth reference, so none could be checked.

        """,
    }
  })
}

test "a measured length gives the bones its unit" with scenarios {
  with_tool(() => {
    printed = run_command("-d 1", input: "{card}{slanted}{leg}length hip knee 6 in").stdout
    expect printed.contains("Points, in the units of the known positions\n")
    expect printed.contains("Scale, in in\n") and printed.contains("\nshin      7.8")
  })
}

test "a known position is printed as it was given" with scenarios {
  with_tool(() => {
    text = "unit cm\n{card.replace("c 10 10", "c 31/3 10.25")}{slanted}"
    expect has_row(run_command("--exact", input: text), "c 31/3 41/4 0")
    expect has_row(run_command("-d 1", input: text), "c 10.3 10.3 0")
  })
}

test "a trace adds nothing to a report but its flag" (xs: (i8, i8), ys: (u8, u8)) with scenarios {
  flag = "\nFlags\nThe trace hip in slanted reaches the slab's horizon, so it isn't all drawn.\n"
  traced = "{card}{slanted}trace hip {xs.0} {ys.0} {xs.1} {ys.1}\n{leg}unit cm"
  with_tool(() => {
    plain = run_command("leg")
    expect run_command("", input: traced)
      == if max(ys.0, ys.1) < 100 {
        plain
      } else {
        CommandResult { exit_code: 1, stdout: plain.stdout + flag }
      }
  })
}

test "a file may have a byte-order mark and CR LF, and list its close-up first" with scenarios {
  survey = """
    # The close-up comes first.

    {scale_card}
    known dot 20 35
    photo close
    click m1 1432 1774
    click m2 2250 2009
    click m3 2543 1206
    click m4 1788 1068
    click ankle 2050 1330
    click toe 2422 1580
    photo wide  # has the card
    click c1 2785 1165
    click c2 2110 1031
    click c3 2019 1419
    click c4 2718 1563
    click dot 2564 1405
    click m1 1842 1057
    click m2 1325 1032
    click m3 1229 1643
    click m4 1786 1629
    click hip 2446 2041
    click knee 1972 2108
    bone femur hip knee
    bone foot ankle toe
    ratio femur foot

    """

  with_tool(() => {
    write_file("slab.txt", "\u{feff}{survey.replace("\n", "\r\n")}")
    expect run_command("slab.txt") == CommandResult {
      stdout: """
        Photos
        photo  defined by
        wide   c1, c2, c3, c4
        close  m1, m2, m3, m4

        Points, in mm
        point        x        y  moves  if this click is 1 px off
        c1       0.000    0.000      0
        c2      80.000    0.000      0
        c3      80.000   50.000      0
        c4       0.000   50.000      0
        dot     20.000   35.000      0
        m1     109.951   10.086  0.261  c2 in wide
        m2     169.939   20.015  0.633  c3 in wide
        m3     159.889   94.919  1.013  c3 in wide
        m4      99.935   80.010  0.417  c3 in wide
        ankle  130.953   66.003  0.541  c3 in wide
        toe    165.931   57.973  0.804  c3 in wide
        hip     20.049  109.918  0.410  c4 in wide
        knee    68.079  127.926  0.549  c3 in wide

        Bones, in mm
        bone   length  moves  if this click is 1 px off
        femur  51.295  0.252  c3 in wide
        foot   35.888  0.289  c4 in wide

        Ratios
        bones         ratio  moves  if this click is 1 px off
        femur / foot  1.429  0.013  c2 in wide

        Checks, in pixels
        reference    off by  allowed  verdict
        dot in wide    0.08     8.29  agrees

        """,
    }
  })
}

test "with no decimals, a tie goes away from zero, and no number is -0" with scenarios {
  survey = """
    unit 5mm
    known a -5/2 -0.4
    known b 2.5 -0.4
    known c 2.5 3.1
    known d -5/2 3.1
    {small_slant}
    bone top a b
    bone side b c
    total edge top side
    ratio side top

    """

  with_tool(() => {
    expect run_command("--digits 0", input: survey) == CommandResult {
      stdout: """
        Photos
        photo  defined by
        s      a, b, c, d

        Points, in 5mm
        point   x  y  moves  if this click is 1 px off
        a      -3  0      0
        b       3  0      0
        c       3  3      0
        d      -3  3      0

        Bones, in 5mm
        bone  length  moves  if this click is 1 px off
        top        5      0
        side       4      0

        Totals, in 5mm
        total  length  moves  if this click is 1 px off
        edge        9      0

        Ratios
        bones       ratio  moves  if this click is 1 px off
        side / top      1      0

        No photo has a fifth reference, so none could be checked.

        """,
    }
  })
}
