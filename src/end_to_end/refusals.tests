// Surveys that get no report.
import server/scenarios { run_command, write_file }
import ../main { refusal, with_tool }
import ../samples { card, slanted, small_slant }

test "what can't be solved is refused, with nothing printed" with scenarios {
  with_tool(() => {
    expect run_command("", input: "{card}{slanted.replace("75 50", "50 0")}")
      == refusal("line 5: photo slanted: a, b, c are on one line in the photo")
    expect run_command("", input: "") == refusal("there's no photo to solve")
    expect run_command("x") == refusal("\"x\": no such file or folder")
    write_file("photo.jpg", [u8(0xff), 0xd8])
    expect run_command("photo.jpg") == refusal("the input isn't UTF-8 text")
    expect run_command("leg --digits 13").exit_code == 2
  })
}

test "a length that's a mixed number is refused" with scenarios {
  survey = "{card}length hip knee 2 1/16in\n{small_slant}" + """
    click hip 30 10
    click knee 70 30
    bone femur hip knee

    """

  with_tool(() => {
    expect run_command(each("", "--svg"), input: survey) == refusal(
      "line 5: a unit can't begin with a digit; write the length as one number, such as 33/16 or 2.0625"
    )
  })
}

test "a photo whose only four has two corners swapped is refused" with scenarios {
  swapped = "photo s\nclick a 0 0\nclick b 100 0\nclick d 75 50\nclick c 25 50\n"
  with_tool(() => {
    expect run_command("", input: "{card}{swapped}") == refusal(
      "line 5: photo s: no camera could see a, b, d, c like this; are two of them swapped?"
    )
  })
}

test "a photo is refused if the horizon hides one of its four landmarks" with scenarios {
  marks = "click e 200 0\nclick f 300 0\nclick g 175 50\nclick h 125 100\n"
  second = "photo t\nclick e 0 0\nclick f 90 0\nclick g 90 90\nclick h 0 90\n"
  with_tool(() => {
    expect run_command("", input: "{card}{small_slant}{marks}{second}") == refusal(
      "line 14: photo t: it needs 4 points that are known or placed by another photo, and has only e, f, g"
    )
  })
}

test "a drawing is refused if an end of the known length is on the horizon" with scenarios {
  survey = "{card}length a far 3 cm\n{small_slant}click far 50 100\n"
  with_tool(() => {
    expect run_command("--svg", input: survey)
      == refusal("line 5: an end of this length is beyond the horizon")
  })
}
