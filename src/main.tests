// These tests run the real main on a simulated machine.
import server/scenarios { CommandResult, run_command, start_command }
import ./model
import ./printed
import ./walls

const one_move = "panel p at 0 0 0\nhold a 0 0\nhold b 30 40 single\nstart a a\nfinish b a\n"

const one_move_report = """
  Minimum arm span: 50.000 cm (exactly the square root of 2500)
  Widest stretch: 50.000 cm, after move 1
    left hand on b (panel p)
    right hand on a (panel p)

   Move  Hand  Left  Right  Stretch (cm)
  start        a     a             0.000
      1  left  b     a            50.000  <- widest

  """

fn with_tool(scene: fn()) {
  scenarios.run(main, autostart: false, files: [("in", one_move)], scene)
}

fn refusal(exit_code: u8, message: Str) -> CommandResult {
  CommandResult { exit_code, stderr: "reach: {message}\n" }
}

test "it reads a file or standard input" with scenarios {
  with_tool(() => {
    expect run_command("in") == CommandResult { stdout: one_move_report }
    expect run_command("", input: one_move) == CommandResult { stdout: one_move_report }
    expect run_command("-", input: one_move) == CommandResult { stdout: one_move_report }
  })
}

test "the answer for a random wall is the plain solver's" (seed: u64) with scenarios {
  wall = walls.draw(seed)
  route = route_file.parse(wall.text)
  wall.expect_read_as(route)
  with_tool(() => {
    outcome = run_command("", input: wall.text)
    is_possible = model.fewest_moves(route, Int.max_value()) is not none
    expect outcome.exit_code == if is_possible { 0 } else { 1 }
    if is_possible { printed.expect_right(route, outcome.stdout) }
  })
}

// Each span was worked out by hand, from the two holds' places in space.
test "the span reaches across to a left wall, a panel past a roof and a box" with scenarios {
  (panel, hold, span) = each(
    ("0 0 200 turn -90", "120 0", "100.000"),   // (0, 0, 80)
    ("60 300 0 tilt 120", "0 200", "264.576"),  // (60, 200, 173.205)
    ("0 0 -25", "60 60", "65.000"),             // (60, 60, -25)
  )
  text = "panel p at 0 0 0\nhold a 60 0\npanel q at {panel}\nhold b {hold}\nstart a a\nfinish b b"
  with_tool(() => {
    expect run_command("", input: text).stdout.starts_with("Minimum arm span: {span} cm")
  })
}

test "an impossible route exits with 1" with scenarios {
  swap = "panel p at 0 0 0\nhold a 0 0 single\nhold b 9 0 single\nstart a b\nfinish b a\n"
  with_tool(() => {
    expect run_command("", input: swap) == refusal(1, "no arm span can finish this route")
  })
}

test "bad input exits with 2" with scenarios {
  with_tool(() => {
    expect run_command("x") == refusal(2, "\"x\": no such file or folder")
    expect run_command("", input: "") == refusal(2, "there's no start line")
    expect run_command("", input: one_move.replace("finish b a", "finish b b"))
      == refusal(2, "line 5: both hands can't be on 'b', which is a single-hand hold")
    scenarios.write_file("binary", [u8(0xff)])
    expect run_command("binary") == refusal(2, "the input isn't UTF-8 text")
  })
}

// An editor shows `hold middle` on a line of its own, and with that hold the span is 100 cm.
test "a comment can't swallow the line after a lone CR" with scenarios {
  text = "panel p at 0 0 0\nhold low 0 0 # jug\rhold middle 0 100\nhold top 0 200\n"
  with_tool(() => {
    expect run_command("", input: text + "start low low\nfinish top top\n")
      == refusal(2, "line 2: a line has to end with LF or CR LF, but found U+000D")
  })
}

test "a wrong command line exits with 2, and prints no answer" with scenarios {
  with_tool(() => {
    for arguments in ["--wide in", "in in"] {
      outcome = run_command(arguments)
      expect outcome.exit_code == 2 and outcome.stdout == "" and outcome.stderr != ""
    }
  })
}

test "a mistake that quotes the input can't control the terminal" with scenarios {
  with_tool(() => {
    expect run_command("", input: "\u{1b}[2J\n")
      == refusal(2, `line 1: expected panel, hold, start or finish, but found '\x1b[2J'`)
  })
}

test "the help gives the format" with scenarios {
  with_tool(() => {
    expect run_command("--help").stdout.contains("hold NAME ACROSS UP [single]")
  })
}

test "a reader that goes away ends the tool with 141" with scenarios {
  with_tool(() => {
    process = start_command("in")
    process.close_output()
    expect process.wait_for_exit(1m) == 141
  })
}
