// Mistakes that are flagged, though no check finds them.
import server/scenarios { CommandResult, run_command }
import ../main { with_tool }
import ../samples { card, leg, scale_card, slanted, small_slant, straight }

test "a photo whose references go round the other way is flagged" with scenarios {
  with_tool(() => {
    expect run_command("", input: "{card}{slanted}{straight}").exit_code == 0
    ran = run_command(
      "",
      input: "{card}{slanted}{straight.replace("b 100 0", "d 100 0").replace("d 0 100", "b 0 100")}",
    )
    expect ran.exit_code == 1 and ran.stdout.contains("straight is a mirror image of slanted.")
  })
}

test "a bone of no length is flagged" with scenarios {
  with_tool(() => {
    ran = run_command("", input: "{card}{slanted}{leg.replace("150 60", "30 60")}")
    expect ran.exit_code == 1 and ran.stdout.contains("Both ends of femur are at the same place.")
  })
}

test "a misspelt click on a known point is flagged" with scenarios {
  survey = """
    {scale_card}
    known dot 20 35
    photo leg
    click c1 1390 1260
    click c2 1534 1864
    click c3 1985 1752
    click c4 1806 1166
    click dto 1722 1333
    click hip 2341 1189
    click knee 2624 1494
    bone femur hip knee
    """

  with_tool(() => {
    expect run_command("", input: survey) == CommandResult {
      exit_code: 1,
      stdout: """
        Photos
        photo  defined by
        leg    c1, c2, c3, c4

        Points, in mm
        point       x        y  moves  if this click is 1 px off
        c1      0.000    0.000      0
        c2     80.000    0.000      0
        c3     80.000   50.000      0
        c4      0.000   50.000      0
        dot    20.000   35.000      0
        dto    20.082   34.982  0.182  dto in leg
        hip    19.961  110.054  0.448  c4 in leg
        knee   67.993  128.031  0.607  c3 in leg

        Bones, in mm
        bone   length  moves  if this click is 1 px off
        femur  51.285  0.316  c3 in leg

        No photo has a fifth reference, so none could be checked.

        Flags
        dot is known, but no photo clicks it.

        """,
    }
  })
}

// Whichever clicks are misspelt, and in whichever order the known points are listed.
test "each known point that no photo clicks is flagged, after all else" (
  are_misspelt: [(Bool, Bool); 3],
  is_reversed: Bool,
) with scenarios {
  var known = List<Text>(), flags = List<Text>(), first = straight + "", second = slanted + ""
  for at, (in_first, in_second) in are_misspelt {
    known.push("known k{at} {at + 1} 0\n")
    first.add("click {if in_first { "x" } else { "k" }}{at} {10 * at + 10} 0\n")
    second.add("click {if in_second { "y" } else { "k" }}{at} {10 * at + 10} 0\n")
    if in_first and in_second { flags.push("k{at} is known, but no photo clicks it.\n") }
  }

  if is_reversed {
    known.reverse()
    flags.reverse()
  }

  uses = "length k0 k1 1 cm\nbone rib k1 k2\nbone stub a twin\nclick twin 0 0\n"
  with_tool(() => {
    ran = run_command("", input: "{card}{first}{second}{uses}{known.join("")}")
    expect ran.stdout.ends_with("Both ends of stub are at the same place.\n{flags.join("")}")
  })
}

test "a check's flag comes before a mirrored photo's" with scenarios {
  survey = """
    {scale_card}
    known dot 20 35
    photo left
    click c1 2556 1188
    click c2 1910 1025
    click c3 1776 1361
    click c4 2453 1541
    click dot 2315 1386
    click hip 2131 1965
    click knee 1645 1992
    photo right
    click c1 2501 996
    click c4 1875 1210
    click c3 2033 1576
    click c2 2682 1343
    click dot 2469 1291
    click ankle 1648 1859
    click toe 1316 1906
    bone femur hip knee
    bone foot ankle toe

    """

  with_tool(() => {
    expect run_command("", input: survey) == CommandResult {
      exit_code: 1,
      stdout: """
        Photos
        photo  defined by
        left   c1, c2, c3, c4
        right  c1, c4, c3, c2

        Points, in mm
        point        x        y  moves  if this click is 1 px off
        c1       0.000    0.000      0
        c2      80.000    0.000      0
        c3      80.000   50.000      0
        c4       0.000   50.000      0
        dot     20.000   35.000      0
        hip     19.997  109.949  0.432  c4 in left
        knee    67.906  127.969  0.532  c3 in left
        ankle  105.402   81.894  0.515  c3 in right
        toe     92.672  103.779  0.638  c3 in right

        Bones, in mm
        bone   length  moves  if this click is 1 px off
        femur  51.186  0.229  c3 in left
        foot   25.318  0.198  c4 in right

        Ratios
        bones         ratio  moves  if this click is 1 px off
        foot / femur  0.495  0.004  c4 in right

        Checks, in pixels
        reference     off by  allowed  verdict
        dot in left     0.78     8.37  agrees
        dot in right  367.63     8.29  DISAGREES

        Flags
        dot in right disagrees with the four points that define that photo.
        right is a mirror image of left. Were its points named in reverse order?

        """,
    }
  })
}

test "a check's flag comes before a bone's, and that before a known point's" with scenarios {
  survey = """
    {card}
    known e 0 -20
    known twin 0 0
    {small_slant}
    click e 40 20
    bone stub a twin
    bone top a b

    """

  with_tool(() => {
    expect run_command("", input: survey) == CommandResult {
      exit_code: 1,
      stdout: """
        Photos
        photo  defined by
        s      a, b, c, d

        No length is known, so there are only ratios.

        Ratios
        bones              ratio  moves  if this click is 1 px off
        top / stub  not measured

        Checks, in pixels
        reference       off by  allowed  verdict
        e in s     out of view        -  DISAGREES

        Flags
        e in s disagrees with the four points that define that photo.
        Both ends of stub are at the same place.
        twin is known, but no photo clicks it.

        """,
    }
  })
}
