// How far a report says that each number can move.
import server/scenarios { CommandResult, run_command }
import ../main { has_row, with_tool }
import ../samples { card, leg, slanted, small_slant, straight }

// A pixel is 0.3 by 0.4, so its diagonal is 0.5.
test "a move is rounded up, however little it's over" with scenarios {
  (height, move) = each(("40", "0.500"), ("40.00000000000000000000000001", "0.501"))
  known = "known a 0 0\nknown b 30 0\nknown c 30 {height}\nknown d 0 {height}\n"
  with_tool(() => {
    ran = run_command("", input: "unit cm\n{known}{straight}click e 50 50")
    expect has_row(ran, "e 15.000 20.000 {move} e in straight")
  })
}

test "a move covers a run that takes another four" with scenarios {
  survey = """
    unit mm
    known a 0 0
    known b 90 0
    known c 100 60
    known d 0 60
    known e 4 66
    photo leg
    click a 2085 1323
    click b 1823 1413
    click c 1849 1582
    click d 2165 1474
    click e 2165 1497
    click hip 2066 1418
    click knee 1986 1636
    bone femur hip knee
    """

  with_tool(() => {
    expect run_command("", input: survey) == CommandResult {
      stdout: """
        Photos
        photo  defined by
        leg    a, b, c, d

        Points, in mm
        point        x       y  moves  if this click is 1 px off
        a        0.000   0.000      0
        b       90.000   0.000      0
        c      100.000  60.000      0
        d        0.000  60.000      0
        e        4.000  66.000      0
        hip     19.294  30.986  0.556  a in leg
        knee    67.874  89.991  1.234  c in leg

        Bones, in mm
        bone   length  moves  if this click is 1 px off
        femur  76.431  1.033  c in leg

        Checks, in pixels
        reference  off by  allowed  verdict
        e in leg     4.55     6.80  agrees

        """,
    }
  })
}

// With a at (1, 1), the first photo places e, which is then one of the second's four.
test "a move covers a run in which a point comes back from the horizon" with scenarios {
  survey = """
    unit cm
    {card}{small_slant}
    click e 20 100
    click f 77 20
    click g 29 34
    click h 70 20
    click i 61 65
    photo t
    click e 140 350
    click f 84 25
    click g 18 52
    click h 75 25
    click i 81 186
    click z 70 200
    """

  with_tool(() => {
    expect run_command("", input: survey) == CommandResult {
      exit_code: 1,
      stdout: """
        Photos
        photo  defined by
        s      a, b, c, d
        t      f, g, h, i

        Points, in cm
        point       x       y      moves  if this click is 1 px off
        a       0.000   0.000          0
        b      10.000   0.000          0
        c      10.000  10.000          0
        d       0.000  10.000          0
        e      14.337  35.793  unbounded  f in s
        f       8.375   2.500      0.232  f in s
        g       1.818   5.152      0.309  g in s
        h       7.500   2.500      0.224  h in s
        i       8.143  18.571      1.285  c in s
        z       7.027  20.091     20.842  a in s

        No photo has a fifth reference, so none could be checked.

        Flags
        e is on or beyond the slab's horizon in s, so it isn't measured there.
        If f in s is one pixel off, some of this may move without bound.

        """,
    }
  })
}

test "a figure that one pixel could take past the horizon is flagged" with scenarios {
  with_tool(() => {
    ran = run_command("", input: "{card}{slanted}{leg.replace("160 80", "160 99")}")
    expect ran.exit_code == 1 and ran.stdout.contains("unbounded  a in slanted")
    expect ran.stdout.ends_with(
      "If a in slanted is one pixel off, some of this may move without bound.\n"
    )
  })
}

test "an unbounded move is flagged as one that may happen" with scenarios {
  survey = """
    unit cm
    {card}{small_slant}
    click far 40 99
    """

  with_tool(() => {
    expect run_command("", input: survey) == CommandResult {
      exit_code: 1,
      stdout: """
        Photos
        photo  defined by
        s      a, b, c, d

        Points, in cm
        point        x        y      moves  if this click is 1 px off
        a        0.000    0.000          0
        b       10.000    0.000          0
        c       10.000   10.000          0
        d        0.000   10.000          0
        far    -95.000  990.000  unbounded  a in s

        No photo has a fifth reference, so none could be checked.

        Flags
        If a in s is one pixel off, some of this may move without bound.

        """,
    }
  })
}

test "a move follows a run that takes another four down a chain" with scenarios {
  survey = """
    unit mm
    known a 0 0
    known b 90 0
    known c 100 60
    known d 0 60
    known e 4 66
    photo wide
    click a 2209 1343
    click b 1894 1298
    click c 1820 1474
    click d 2179 1525
    click e 2163 1541
    click m1 2095 1578
    click m2 1878 1565
    click m3 1866 1711
    click m4 2056 1707
    photo close
    click m1 1632 1946
    click m2 2535 1571
    click m3 2216 979
    click m4 1526 1336
    click u 1795 1645
    click v 2148 1222
    bone rib u v

    """

  with_tool(() => {
    expect run_command("", input: survey) == CommandResult {
      stdout: """
        Photos
        photo  defined by
        wide   a, b, c, e
        close  m1, m2, m3, m4

        Points, in mm
        point        x        y  moves  if this click is 1 px off
        a        0.000    0.000      0
        b       90.000    0.000      0
        c      100.000   60.000      0
        d        0.000   60.000      0
        e        4.000   66.000      0
        m1      20.765   80.435  0.951  d in wide
        m2      79.473   85.662  0.677  c in wide
        m3      74.900  129.888  1.109  c in wide
        m4      25.286  121.091  1.145  d in wide
        u       35.746   95.503  0.927  d in wide
        v       65.262  115.141  0.894  c in wide

        Bones, in mm
        bone  length  moves  if this click is 1 px off
        rib   35.452  0.502  c in wide

        Checks, in pixels
        reference  off by  allowed  verdict
        d in wide    1.49     6.32  agrees

        """,
    }
  })
}
