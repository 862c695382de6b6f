// Which four references define each photo.
import server/scenarios { CommandResult, run_command }
import ../main { has_row, refusal, with_tool }
import ../samples { scale_card }

// m1, m2 and m3 are nearly on one line.
test "a photo is defined by its best four, and not its first" with scenarios {
  survey = """
    {scale_card}
    photo body
    click c1 2390 895
    click c2 1913 1303
    click c3 2221 1589
    click c4 2697 1155
    click m1 1549 1190
    click m2 1828 1596
    click m3 2151 2023
    click m4 1632 1882
    click m5 827 1571
    click m6 1981 2738
    photo leg
    click m1 2064 2473
    click m2 1636 2070
    click m3 1236 1727
    click m4 1763 1748
    click m5 2673 1871
    click m6 1300 1159
    click hip 1649 1219
    click knee 2434 981
    bone femur hip knee
    """

  with_tool(() => {
    expect run_command("", input: survey) == CommandResult {
      stdout: """
        Photos
        photo  defined by
        body   c1, c2, c3, c4
        leg    m1, m3, m5, m6

        Points, in mm
        point        x        y  moves  if this click is 1 px off
        c1       0.000    0.000      0
        c2      80.000    0.000      0
        c3      80.000   50.000      0
        c4       0.000   50.000      0
        m1     100.381  -40.270  0.406  c2 in body
        m2     112.237   20.004  0.213  c2 in body
        m3     121.379   80.237  0.461  c3 in body
        m4     150.563   29.806  0.486  c1 in body
        m5     190.552  -59.970  1.272  c2 in body
        m6     185.840  120.690  1.264  c3 in body
        hip    201.011   80.209  1.227  c3 in body
        knee   280.132   19.322  2.576  c1 in body

        Bones, in mm
        bone   length  moves  if this click is 1 px off
        femur  99.837  1.489  c2 in body

        Checks, in pixels
        reference  off by  allowed  verdict
        m2 in leg    1.51    16.40  agrees
        m4 in leg    0.65    19.37  agrees

        """,
    }
  })
}

test "known ticks of a ruler are joined by landmarks to make a four" with scenarios {
  survey = """
    {scale_card}
    known t1 100 0
    known t2 130 0
    known t3 160 0
    photo body
    click c1 1846 2320
    click c2 2343 1777
    click c3 1999 1500
    click c4 1499 2010
    click m1 2155 1464
    click m2 2499 991
    click m3 2034 697
    click m4 1733 1080
    photo leg
    click m1 1526 1601
    click m2 2197 1731
    click m3 2346 1215
    click m4 1798 1127
    click t1 1421 1927
    click t2 1682 2017
    click t3 1952 2109
    click hip 1834 1449
    click knee 2539 1056
    bone femur hip knee
    """

  with_tool(() => {
    expect run_command("", input: survey) == CommandResult {
      stdout: """
        Photos
        photo  defined by
        body   c1, c2, c3, c4
        leg    t1, t3, m3, m4

        Points, in mm
        point        x        y  moves  if this click is 1 px off
        c1       0.000    0.000      0
        c2      80.000    0.000      0
        c3      80.000   50.000      0
        c4       0.000   50.000      0
        t1     100.000    0.000      0
        t2     130.000    0.000      0
        t3     160.000    0.000      0
        m1      95.009   39.848  0.174  c3 in body
        m2     169.306   49.913  0.758  c3 in body
        m3     164.456  119.223  1.088  c3 in body
        m4      99.992  109.624  0.533  c3 in body
        hip    119.957   69.791  0.354  c3 in body
        knee   179.016  148.408  1.757  c3 in body

        Bones, in mm
        bone   length  moves  if this click is 1 px off
        femur  98.330  1.530  c3 in body

        Checks, in pixels
        reference  off by  allowed  verdict
        t2 in leg    0.81     9.24  agrees
        m1 in leg    1.72    24.90  agrees
        m2 in leg    3.73    43.71  agrees

        """,
    }
  })
}

test "two rulers at a right angle define a photo" with scenarios {
  survey = """
    known o 0 0
    known x1 40 0
    known x2 100 0
    known y1 0 30
    known y2 0 80
    photo leg
    click o 1429 1774
    click x1 1782 1868
    click x2 2327 2011
    click y1 1521 1543
    click y2 1662 1186
    click hip 1663 1662
    click knee 2362 1207
    click ankle 2542 1554
    bone femur hip knee
    bone tibia knee ankle
    """

  with_tool(() => {
    expect run_command("", input: survey) == CommandResult {
      stdout: """
        Photos
        photo  defined by
        leg    x1, x2, y1, y2

        No length is known, so there are only ratios.

        Ratios
        bones          ratio  moves  if this click is 1 px off
        tibia / femur  0.502  0.003  y1 in leg

        Checks, in pixels
        reference  off by  allowed  verdict
        o in leg     1.44    14.51  agrees

        """,
    }
  })
}

test "only a group's first twelve are candidates" with scenarios {
  ticks = each(10, 11, 12)
  var known = "unit mm\n", clicks = "photo leg\n"
  for at in 0..ticks {
    known.add("known t{at} {10 * at} 0\n")
    clicks.add("click t{at} {100 * at} 0\n")
  }

  survey = "{known}known p 0 50\nknown q 110 50\n{clicks}click p 0 500\nclick q 1100 500\n"
  with_tool(() => {
    ran = run_command("", input: survey)
    if ticks == 10 {
      expect ran.exit_code == 0 and has_row(ran, "leg t0, t9, p, q")
    } else {
      expect ran == refusal("line {ticks + 4}: photo leg: t1, t2, t3 are on one line on the slab")
    }
  })
}
