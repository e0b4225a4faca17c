// What a route file may look like, and how a mistake in one is reported.
import server/scenarios { CommandResult, run_command }
import ../main { expect_result, one_move, one_move_report, refusal, with_tool }

test "a file may end with a hold, with or without a line end" with scenarios {
  text = "start a a\nfinish b a\npanel p at 0 0 0\nhold a 0 0\nhold b 30 40" + each("", "\n")
  expect_result("", text, CommandResult { stdout: one_move_report })
}

test "a file may have a byte-order mark, CR LF, tabs and comments, and begin with its start"
    with scenarios {
  lines = [
    "\u{feff}start a b  # both on the slab",
    "finish top b",
    "",
    "panel slab at 0 0 0 turn -90 tilt -30",
    "\thold a 0 100 single",
    "\thold b 40 100",
    "\thold top 0 130 single # last",
  ]
  stdout = """
    Minimum arm span: 50.000 cm (exactly the square root of 2499.9604)
    Widest stretch: 50.000 cm, after move 1
      left hand on top (panel slab)
      right hand on b (panel slab)

     Move  Hand  Left  Right  Stretch (cm)
    start        a     b            40.000
        1  left  top   b            50.000  <- widest

    """
  expect_result("", lines.join("\r\n") + "\r\n", CommandResult { stdout })
}

test "bad input exits with 2" with scenarios {
  with_tool(() => {
    expect run_command("x") == refusal(2, "\"x\": no such file or folder")
    expect run_command("", input: "") == refusal(2, "there's no start line")
    expect run_command("", input: one_move.replace("finish b a", "finish b b"))
      == refusal(2, "line 5: both hands can't be on 'b', which is a single-hand hold")
    scenarios.write_file("binary", [u8(0xff)])
    expect run_command("binary") == refusal(2, "the input isn't UTF-8 text")
  })
}

test "a finish that matches on a single-hand hold is a mistake, and not an impossible route"
    with scenarios {
  text = "panel p at 0 0 0\nhold a 0 0\nhold top 0 90 single\nstart a a\nfinish top top\n"
  message = "line 5: both hands can't be on 'top', which is a single-hand hold"
  expect_result("", text, refusal(2, message))
}

// An editor shows `hold middle` on a line of its own, and with that hold the span is 100 cm.
test "a comment can't swallow the line after a lone CR" with scenarios {
  text = "panel p at 0 0 0\nhold low 0 0 # jug\rhold middle 0 100\nhold top 0 200\n"
  with_tool(() => {
    expect run_command("", input: text + "start low low\nfinish top top\n")
      == refusal(2, "line 2: a line has to end with LF or CR LF, but found U+000D")
  })
}

test "a mistake that quotes the input can't control the terminal" with scenarios {
  with_tool(() => {
    expect run_command("", input: "\u{1b}[2J\n")
      == refusal(2, `line 1: expected panel, hold, start or finish, but found '\x1b[2J'`)
  })
}
