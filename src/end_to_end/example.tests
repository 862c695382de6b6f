// The surveys in examples/, which README.md shows.
import server/scenarios { run_command, write_file }
import ../main { has_row, with_tool }

const readme: [u8] = embed "../../README.md"
const one_photo: [u8] = embed "../../examples/one-photo.txt"
const example: [u8] = embed "../../examples/hindlimb.txt"

// Gives the example's clicks on card1 to card4 these numbers instead.
fn example_with_corners(numbers: [Int]) -> Text {
  var text = example.utf8_lossy()
  for at, number in numbers {
    text = text.replace("click card{at + 1}", "click  card{number}")
  }

  text
}

test "the README's first example runs just as it's shown" with scenarios {
  with_tool(() => {
    write_file("one-photo.txt", one_photo)
    ran = run_command("one-photo.txt")
    expect ran.exit_code == 0 and ran.stderr == ""
    expect readme.contains("```\n{one_photo.utf8_lossy()}```\n")
    expect readme.contains("*report*:\n\n```\n{ran.stdout}```\n")
  })
}

// The example's pixels were made from bones of 51.3, 70.7 and 41.3 mm, and then rounded.
test "the README's example is solved, with nothing flagged" with scenarios {
  with_tool(() => {
    write_file("hindlimb", example)
    ran = run_command("hindlimb")
    expect ran.exit_code == 0
    for row in ["femur  51.307  0.143", "tibia  70.787  0.167", "foot   41.523  0.287"] {
      expect ran.stdout.contains(row)
    }

    expect has_row(ran, "leg 163.616 0.596 card3 in overview")
  })
}

test "the README's example is drawn, with its outlines" with scenarios {
  with_tool(() => {
    write_file("hindlimb", example)
    ran = run_command(each("--svg hindlimb", "--svg --scale 1/2 hindlimb"))
    expect ran.exit_code == 0 and ran.stderr == ""
    for name in ["femur", "tibia", "foot", "claw"] {
      expect ran.stdout.count("<title>{name}</title>") == 1
    }
  })
}

test "the example is flagged if its corners are named one step round" with scenarios {
  with_tool(() => {
    ran = run_command("", input: example_with_corners(each([2, 3, 4, 1], [4, 1, 2, 3])))
    expect ran.exit_code == 1
    expect ran.stdout.contains("card-dot in overview disagrees with the four points")
  })
}

test "the example passes only with each corner's own name" with scenarios {
  numbers = [each(1..=4), each(1..=4), each(1..=4), each(1..=4)]
  if Set.of(numbers).size < 4 { return }
  with_tool(() => {
    ran = run_command("", input: example_with_corners(numbers))
    expect (ran.exit_code == 0) == (numbers == [1, 2, 3, 4])
    expect (ran.exit_code == 1) == ran.stdout.contains("DISAGREES")
  })
}
