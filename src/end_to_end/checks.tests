// The verdicts on references beyond a photo's four.
import server/scenarios { CommandResult, run_command }
import ../main { has_row, with_tool }
import ../samples { card, scale_card, slanted, straight }

test "a reference that disagrees is flagged" with scenarios {
  with_tool(() => {
    text = "known e 5 5\n{card}{straight}click e 51 50\n"
    expect run_command("", input: text).exit_code == 0
    ran = run_command("", input: "known f 5 5\n{text}click f 56 58")
    expect ran.exit_code == 1
    expect ran.stdout.ends_with("""
      Checks, in pixels
      reference      off by  allowed  verdict
      e in straight    1.00     8.49  agrees
      f in straight   10.00     8.49  DISAGREES

      Flags
      f in straight disagrees with the four points that define that photo.

      """)
  })
}

test "a corner of the card that's clicked in the wrong place is flagged" with scenarios {
  misclicked = """
    known a 0 0
    known b 20 0
    known c 20 20
    known d 0 20
    known e 11 35
    photo p
    click a 2972 2707
    click b 2826 2439
    click c 2823 2083
    click d 3225 2563
    click e 3333 2312
    """

  with_tool(() => {
    ran = run_command("", input: misclicked)
    expect ran.exit_code == 1 and has_row(ran, "a in p 198.46 7.52 DISAGREES")
    expect ran.stdout.ends_with("""
      a in p disagrees with the four points that define that photo.
      a is on or beyond the slab's horizon in p, so it isn't measured there.

      """)
  })
}

test "a reference behind the camera, or one that can't be judged, is flagged" with scenarios {
  with_tool(() => {
    behind = run_command("", input: "known e 0 -20\n{card}{slanted}click e 1000 200")
    expect behind.exit_code == 1 and has_row(behind, "e in slanted out of view - DISAGREES")
    nearly_in_line = straight.replace("100 100", "50 51")
    unsure = run_command("", input: "known e 0 0\n{card}{nearly_in_line}click e 3 4")
    expect unsure.exit_code == 1 and has_row(unsure, "e in straight 5.00 - can't tell")
    expect unsure.stdout.ends_with("""

      Flags
      e in straight can't be checked, since one pixel's error could put it anywhere.
      Three of the four points that define straight are nearly on one line, so don't trust that photo.

      """)
  })
}

// e is really at (5, 9). This puts it nearly level with the camera, where a pixel's error has a
// huge effect.
test "a reference that's wildly off is flagged, however much is allowed" with scenarios {
  with_tool(() => {
    ran = run_command("", input: "known e 5 -9\n{card}{slanted}click e 50 47")
    expect ran.exit_code == 1 and has_row(ran, "e in slanted 947.00 3101.62 can't tell")
    expect ran.stdout.ends_with("a tenth of the span of the four points that define that photo.\n")
  })
}

test "a reference agrees at just a tenth of the span, and no further" with scenarios {
  survey = """
    known a 0 0
    known b 8 0
    known c 8 6
    known d 0 6
    known e 24 18
    photo ten
    click a 0 0
    click b 80 0
    click c 80 60
    click d 0 60
    click e 248 186
    photo eleven
    click a 0 0
    click b 80 0
    click c 80 60
    click d 0 60
    click e 251 180

    """

  with_tool(() => {
    expect run_command("", input: survey) == CommandResult {
      exit_code: 1,
      stdout: """
        Photos
        photo   defined by
        ten     a, b, c, d
        eleven  a, b, c, d

        No length is known, so there are only ratios. A ratio needs two bones.

        Checks, in pixels
        reference    off by  allowed  verdict
        e in ten      10.00   156.67  agrees
        e in eleven   11.00   156.67  can't tell

        Flags
        e in eleven is off by more than a tenth of the span of the four points that define that photo.

        """,
    }
  })
}

// m2 and m4 are swapped in photo b. The bone is really 60 mm long.
test "two swapped landmarks don't agree, though the allowance covers them" with scenarios {
  survey = """
    {scale_card}
    known dot 20 35
    photo a
    click c1 3735 1740
    click c2 3251 2093
    click c3 2949 1868
    click c4 3428 1550
    click m0 3416 2347
    click m1 2284 2080
    click m2 2139 2241
    click m3 2884 2216
    click m4 2469 2356
    click dot 3403 1683
    photo b
    click m0 3434 3024
    click m1 3219 1538
    click m2 2916 2100
    click m3 3352 2404
    click m4 2874 1559
    click u 3307 2205
    click v 2585 2035
    bone x u v

    """

  with_tool(() => {
    expect run_command("", input: survey) == CommandResult {
      exit_code: 1,
      stdout: """
        Photos
        photo  defined by
        a      c1, c2, c3, c4
        b      m0, m1, m2, m3

        Points, in mm
        point        x        y   moves  if this click is 1 px off
        c1       0.000    0.000       0
        c2      80.000    0.000       0
        c3      80.000   50.000       0
        c4       0.000   50.000       0
        dot     20.000   35.000       0
        m0      92.797  -37.245   0.430  c2 in a
        m1     154.931   77.527   0.805  c3 in a
        m2     179.827   69.074   1.066  c3 in a
        m3     120.233   14.962   0.315  c2 in a
        m4     163.728   31.011   0.750  c4 in a
        u      131.295   32.247   0.763  m3 in a
        v      204.661   87.252  15.334  m3 in a

        Bones, in mm
        bone  length   moves  if this click is 1 px off
        x     91.696  16.078  m3 in a

        Checks, in pixels
        reference   off by  allowed  verdict
        dot in a      0.71     7.36  agrees
        m4 in b    1292.36  1310.45  can't tell

        Flags
        m4 in b is off by more than a tenth of the span of the four points that define that photo.
        Three of the four points that define b are nearly on one line, so don't trust that photo.

        """,
    }
  })
}
