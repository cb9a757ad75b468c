// Runs the real main on a simulated machine. Most of the tests that do so are in command/.
import server/scenarios { CommandResult, start_command }

pub const oak: Str = embed "../examples/oak.txt"
pub const usual = options()

// The options that every command needs. They are text, so that a test can give a wrong one.
pub fn options(
  season: Str = "2027",
  season_limit: Str = "25",
  run_limit: Str = "40",
  run_length: Str = "3",
) -> Text {
  "--season {season} --season-limit {season_limit} --run-limit {run_limit} --run-length {run_length}"
}

pub fn with_tool(scene: fn()) {
  scenarios.run(main, autostart: false, files: [("oak", oak)], scene)
}

pub fn wrong_input(message: Str) -> CommandResult {
  CommandResult { exit_code: 2, stderr: "dose: {message}\n" }
}

pub const sprouting = """
  season 2026
  branch trunk 50
    branch limb 20 on trunk
      branch sprouted 15 on limb
    branch sprout-2 8 on trunk
    branch sprout-10 4 on trunk
    branch sprout-1 2 on trunk
    branch Sprout-9 1 on trunk
    branch sprout-3 5 on trunk
  dead sprout-3

  """

test "a reader that goes away ends the tool with 141" with scenarios {
  with_tool(() => {
    process = start_command("oak {usual}")
    process.close_output()
    expect process.wait_for_exit(1m) == 141
  })
}
