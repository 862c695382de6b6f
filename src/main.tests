// These tests run the real main on a simulated machine. So do those in end_to_end/, which has a
// file for each subject, and uses these helpers.
import server/scenarios { CommandResult, run_command, start_command }
import ./samples { card, leg, slanted }

// Runs the scene on a machine that has a survey in the file `leg`.
pub fn with_tool(scene: fn()) {
  scenarios.run(main, autostart: false, files: [("leg", "{card}{slanted}{leg}unit cm")], scene)
}

// Ignores how the columns are spaced.
pub fn has_row(ran: CommandResult, row: Str) -> Bool {
  ran.stdout.lines().any(line => line.words().list().join(" ") == row)
}

pub fn refusal(message: Str) -> CommandResult {
  CommandResult { exit_code: 2, stderr: "truelen: {message}\n" }
}

test "the help gives the format" with scenarios {
  with_tool(() => {
    expect run_command("--help").stdout.contains("click POINT X Y")
    expect run_command("--help").stdout.contains("total NAME BONE BONE ...")
  })
}

test "a reader that goes away ends the tool with 141" with scenarios {
  with_tool(() => {
    process = start_command("leg")
    process.close_output()
    expect process.wait_for_exit(1m) == 141
  })
}
