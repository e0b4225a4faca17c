// What a route file may look like, and how a mistake in one is reported.
import server/scenarios { CommandResult, run_command }
import ../main { expect_result, one_move, one_move_report, refusal, with_tool }

test "a file may end with a hold, with or without a line end" with scenarios {
  text = "start a a\nfinish b a\npanel p at 0 0 0\nhold a 0 0\nhold b 30 40" + each("", "\n")
  expect_result("", text, CommandResult { stdout: one_move_report })
}

test "bad input exits with 2" with scenarios {
  with_tool(() => {
    expect run_command("x") == refusal(2, "\"x\": no such file or folder")
    expect run_command("", input: "") == refusal(2, "there's no start line")
    expect run_command("", input: one_move.replace("finish b a", "finish b b"))
      == refusal(2, "line 5: both hands can't be on 'b', which is a single-hand hold")
    scenarios.write_file("binary", [u8(0xff)])
    expect run_command("binary") == refusal(2, "the input isn't UTF-8 text")
  })
}

// An editor shows `hold middle` on a line of its own, and with that hold the span is 100 cm.
test "a comment can't swallow the line after a lone CR" with scenarios {
  text = "panel p at 0 0 0\nhold low 0 0 # jug\rhold middle 0 100\nhold top 0 200\n"
  with_tool(() => {
    expect run_command("", input: text + "start low low\nfinish top top\n")
      == refusal(2, "line 2: a line has to end with LF or CR LF, but found U+000D")
  })
}

test "a mistake that quotes the input can't control the terminal" with scenarios {
  with_tool(() => {
    expect run_command("", input: "\u{1b}[2J\n")
      == refusal(2, `line 1: expected panel, hold, start or finish, but found '\x1b[2J'`)
  })
}
