// Surveys that get no report.
import server/scenarios { run_command, write_file }
import ../main { refusal, with_tool }
import ../samples { card, slanted, small_slant }

test "what can't be solved is refused, with nothing printed" with scenarios {
  with_tool(() => {
    expect run_command("", input: "{card}{slanted.replace("75 50", "50 0")}")
      == refusal("line 5: photo slanted: a, b, c are on one line in the photo")
    expect run_command("", input: "") == refusal("there's no photo to solve")
    expect run_command("x") == refusal("\"x\": no such file or folder")
    write_file("photo.jpg", [u8(0xff), 0xd8])
    expect run_command("photo.jpg") == refusal("the input isn't UTF-8 text")
    expect run_command("leg --digits 13").exit_code == 2
  })
}

test "a length that's a mixed number is refused" with scenarios {
  survey = "{card}length hip knee 2 1/16in\n{small_slant}" + """
    click hip 30 10
    click knee 70 30
    bone femur hip knee

    """

  with_tool(() => {
    expect run_command(each("", "--svg"), input: survey) == refusal(
      "line 5: a unit can't begin with a digit; write the length as one number, such as 33/16 or 2.0625"
    )
  })
}
