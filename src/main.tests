// Runs the real main on a simulated machine, for the tests in end_to_end/.
import server/scenarios { CommandResult, run_command }

pub const one_move = "panel p at 0 0 0\nhold a 0 0\nhold b 30 40 single\nstart a a\nfinish b a\n"

pub const one_move_report = """
  Minimum arm span: 50.000 cm (exactly the square root of 2500)
  Widest stretch: 50.000 cm, after move 1
    left hand on b (panel p)
    right hand on a (panel p)

   Move  Hand  Left  Right  Stretch (cm)
  start        a     a             0.000
      1  left  b     a            50.000  <- widest

  """

pub fn with_tool(scene: fn()) {
  scenarios.run(main, autostart: false, files: [("in", one_move)], scene)
}

pub fn refusal(exit_code: u8, message: Str) -> CommandResult {
  CommandResult { exit_code, stderr: "reach: {message}\n" }
}

// What's on standard error for these groups of holds.
pub fn warnings(groups: [Text]) -> Text {
  groups
    .map(names => "reach: warning: {names} are at one spot, but count as separate holds\n")
    .join("")
}

// Expects the same result for a route from a file as from standard input.
pub fn expect_result(options: Str, text: Str, expected: CommandResult) {
  with_tool(() => {
    scenarios.write_file("wall.route", text)
    expect run_command("{options} wall.route") == expected
    expect run_command(options, input: text) == expected
  })
}
