// These tests run the real main on a simulated machine. So do those in end_to_end/, which has a
// file for each subject, and uses these helpers.
import server/scenarios { CommandResult, run_command, start_command, write_file }
import ./samples { card, leg, slanted, small_slant }

// Runs the scene on a machine that has a survey in the file `leg`.
pub fn with_tool(scene: fn()) {
  scenarios.run(main, autostart: false, files: [("leg", "{card}{slanted}{leg}unit cm")], scene)
}

// Ignores how the columns are spaced.
pub fn has_row(ran: CommandResult, row: Str) -> Bool {
  ran.stdout.lines().any(line => line.words().list().join(" ") == row)
}

pub fn refusal(message: Str) -> CommandResult {
  CommandResult { exit_code: 2, stderr: "truelen: {message}\n" }
}

test "a survey with a unit gives points, bones and ratios" with scenarios {
  with_tool(() => {
    expect run_command("leg") == CommandResult {
      stdout: """
        Photos
        photo    defined by
        slanted  a, b, c, d

        Points, in cm
        point       x       y   moves  if this click is 1 px off
        a       0.000   0.000       0
        b      10.000   0.000       0
        c      10.000  10.000       0
        d       0.000  10.000       0
        hip     0.000  15.000   1.044  d in slanted
        knee   30.000  15.000   5.185  c in slanted
        toe    60.000  40.000  37.186  c in slanted

        Bones, in cm
        bone   length   moves  if this click is 1 px off
        femur  30.000   4.636  c in slanted
        shin   39.051  31.986  c in slanted

        Ratios
        bones         ratio  moves  if this click is 1 px off
        shin / femur  1.302  0.750  c in slanted

        No photo has a fifth reference, so none could be checked.

        """,
    }
  })
}

test "without a known length, only ratios are printed" with scenarios {
  with_tool(() => {
    expect run_command(each("--exact", "-e -"), input: "{card}{slanted}{leg}") == CommandResult {
      stdout: """
        Photos
        photo    defined by
        slanted  a, b, c, d

        No length is known, so there are only ratios.

        Ratios
        bones         ratio        moves  if this click is 1 px off
        shin / femur  sqrt(61/36)  0.750  c in slanted

        No photo has a fifth reference, so none could be checked.

        """,
    }
  })
}

test "a measured length gives the bones its unit" with scenarios {
  with_tool(() => {
    printed = run_command("-d 1", input: "{card}{slanted}{leg}length hip knee 6 in").stdout
    expect printed.contains("Points, in the units of the known positions\n")
    expect printed.contains("Scale, in in\n") and printed.contains("\nshin      7.8")
  })
}

test "a known position is printed as it was given" with scenarios {
  with_tool(() => {
    text = "unit cm\n{card.replace("c 10 10", "c 31/3 10.25")}{slanted}"
    expect has_row(run_command("--exact", input: text), "c 31/3 41/4 0")
    expect has_row(run_command("-d 1", input: text), "c 10.3 10.3 0")
  })
}

test "what can't be solved is refused, with nothing printed" with scenarios {
  with_tool(() => {
    expect run_command("", input: "{card}{slanted.replace("75 50", "50 0")}")
      == refusal("line 5: photo slanted: a, b, c are on one line in the photo")
    expect run_command("", input: "") == refusal("there's no photo to solve")
    expect run_command("x") == refusal("\"x\": no such file or folder")
    write_file("photo.jpg", [u8(0xff), 0xd8])
    expect run_command("photo.jpg") == refusal("the input isn't UTF-8 text")
    expect run_command("leg --digits 13").exit_code == 2
  })
}

test "a trace adds nothing to a report but its flag" (xs: (i8, i8), ys: (u8, u8)) with scenarios {
  flag = "\nFlags\nThe trace hip in slanted reaches the slab's horizon, so it isn't all drawn.\n"
  traced = "{card}{slanted}trace hip {xs.0} {ys.0} {xs.1} {ys.1}\n{leg}unit cm"
  with_tool(() => {
    plain = run_command("leg")
    expect run_command("", input: traced)
      == if max(ys.0, ys.1) < 100 {
        plain
      } else {
        CommandResult { exit_code: 1, stdout: plain.stdout + flag }
      }
  })
}

test "a length that's a mixed number is refused" with scenarios {
  survey = "{card}length hip knee 2 1/16in\n{small_slant}" + """
    click hip 30 10
    click knee 70 30
    bone femur hip knee

    """

  with_tool(() => {
    expect run_command(each("", "--svg"), input: survey) == refusal(
      "line 5: a unit can't begin with a digit; write the length as one number, such as 33/16 or 2.0625"
    )
  })
}

const example: [u8] = embed "../examples/hindlimb.txt"

// The example's pixels were made from bones of 51.3, 70.7 and 41.3 mm, and then rounded.
test "the README's example is solved, with nothing flagged" with scenarios {
  with_tool(() => {
    write_file("hindlimb", example)
    ran = run_command("hindlimb")
    expect ran.exit_code == 0
    for row in ["femur  51.307  0.143", "tibia  70.787  0.167", "foot   41.523  0.287"] {
      expect ran.stdout.contains(row)
    }

    expect has_row(ran, "leg 163.616 0.596 card3 in overview")
  })
}

test "the README's example is drawn, with its outlines" with scenarios {
  with_tool(() => {
    write_file("hindlimb", example)
    ran = run_command(each("--svg hindlimb", "--svg --scale 1/2 hindlimb"))
    expect ran.exit_code == 0 and ran.stderr == ""
    for name in ["femur", "tibia", "foot", "claw"] {
      expect ran.stdout.count("<title>{name}</title>") == 1
    }
  })
}

// Gives the example's clicks on card1 to card4 these numbers instead.
fn example_with_corners(numbers: [Int]) -> Text {
  var text = example.utf8_lossy()
  for at, number in numbers {
    text = text.replace("click card{at + 1}", "click  card{number}")
  }

  text
}

test "the example is flagged if its corners are named one step round" with scenarios {
  with_tool(() => {
    ran = run_command("", input: example_with_corners(each([2, 3, 4, 1], [4, 1, 2, 3])))
    expect ran.exit_code == 1
    expect ran.stdout.contains("card-dot in overview disagrees with the four points")
  })
}

test "the example passes only with each corner's own name" with scenarios {
  numbers = [each(1..=4), each(1..=4), each(1..=4), each(1..=4)]
  if Set.of(numbers).size < 4 { return }
  with_tool(() => {
    ran = run_command("", input: example_with_corners(numbers))
    expect (ran.exit_code == 0) == (numbers == [1, 2, 3, 4])
    expect (ran.exit_code == 1) == ran.stdout.contains("DISAGREES")
  })
}

test "the help gives the format" with scenarios {
  with_tool(() => {
    expect run_command("--help").stdout.contains("click POINT X Y")
    expect run_command("--help").stdout.contains("total NAME BONE BONE ...")
  })
}

test "a reader that goes away ends the tool with 141" with scenarios {
  with_tool(() => {
    process = start_command("leg")
    process.close_output()
    expect process.wait_for_exit(1m) == 141
  })
}
