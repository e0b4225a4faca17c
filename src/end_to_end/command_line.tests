// The arguments, the help, and where the input and the output go.
import server/scenarios { CommandResult, run_command, start_command }
import ../main { one_move, one_move_report, with_tool }

test "it reads a file or standard input" with scenarios {
  with_tool(() => {
    expect run_command("in") == CommandResult { stdout: one_move_report }
    expect run_command("", input: one_move) == CommandResult { stdout: one_move_report }
    expect run_command("-", input: one_move) == CommandResult { stdout: one_move_report }
  })
}

test "a reader that goes away ends the tool with 141" with scenarios {
  with_tool(() => {
    process = start_command("in")
    process.close_output()
    expect process.wait_for_exit(1m) == 141
  })
}

test "a wrong command line exits with 2, and prints no answer" with scenarios {
  with_tool(() => {
    for arguments in ["--wide in", "in in"] {
      outcome = run_command(arguments)
      expect outcome.exit_code == 2 and outcome.stdout == "" and outcome.stderr != ""
    }
  })
}

test "a wrong span exits with 2, and names the option" with scenarios {
  misspelled = [
    "141.4214", "1.0000", "5.", ".5", ".", "1.2.3", "1e2", "1,5", "1_0", "9cm", "nan", "٣",
  ]
  signed = ["-1", "-0", "+1", "1.+5", "1.-5"]
  too_long = ["1000000.001", "1000001", "9223372036854775807", "18446744073709551616"]
  with_tool(() => {
    for span in misspelled[..] + signed + too_long + ["", "''", "' 5'", "'5 '"] {
      outcome = run_command("in --span {span}")
      expect outcome.exit_code == 2 and outcome.stdout == "" and outcome.stderr.contains("--span")
    }
  })
}

test "a second span is a mistake, so it can't hide a wrong one" with scenarios {
  with_tool(() => {
    for first in ["60", "wide"] {
      outcome = run_command("--span {first} --span 50 in")
      expect outcome.exit_code == 2 and outcome.stdout == "" and outcome.stderr.contains("--span")
    }
  })
}

test "the help explains the format, the span and exit code 4" with scenarios {
  with_tool(() => {
    printed = run_command("--help").stdout
    expect printed.contains("hold NAME ACROSS UP [single]")

    // These may be wrapped.
    help = printed.words().list().join(" ")
    expect help.contains("panel NAME on OTHER ACROSS UP [tilt DEGREES] [turn DEGREES]")
    expect help.contains("has its origin where a hold at ACROSS UP would be on OTHER")
    expect help.contains("--span CM") and help.contains("4 if the climber in --span can't finish")
  })
}
