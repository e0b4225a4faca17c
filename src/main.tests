// Runs the real main on a simulated machine, for the tests in end_to_end/.
import server/scenarios { CommandResult, run_command }

pub const one_move = "panel p at 0 0 0\nhold a 0 0\nhold b 30 40 single\nstart a a\nfinish b a\n"

pub fn with_tool(scene: fn()) {
  scenarios.run(main, autostart: false, files: [("in", one_move)], scene)
}

pub fn refusal(exit_code: u8, message: Str) -> CommandResult {
  CommandResult { exit_code, stderr: "reach: {message}\n" }
}

// What's on standard error for these groups of holds.
pub fn warnings(groups: [Text]) -> Text {
  groups
    .map(names => "reach: warning: {names} are at one spot, but count as separate holds\n")
    .join("")
}

// Checks a route for one climber, from a file and from standard input.
pub fn expect_checked(span: Str, text: Str, exit_code: u8, stdout: Str) {
  with_tool(() => {
    scenarios.write_file("wall.route", text)
    expect run_command("--span {span} wall.route") == CommandResult { exit_code, stdout }
    expect run_command("--span {span}", input: text) == CommandResult { exit_code, stdout }
  })
}

// Solves a route, from a file and from standard input.
pub fn expect_solved(text: Str, stdout: Str, stderr: Str = "") {
  with_tool(() => {
    scenarios.write_file("wall.route", text)
    expect run_command("wall.route") == CommandResult { stdout, stderr }
    expect run_command("", input: text) == CommandResult { stdout, stderr }
  })
}
