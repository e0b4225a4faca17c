// The warning for a single-hand hold that shares its grid point.
import server/scenarios { CommandResult, run_command }
import ../main { expect_result, refusal, warnings, with_tool }
import ../model
import ../printed
import ../route_file
import ../walls

const seam = """
  panel base at 0 0 0
  hold low 0 200 single
  hold lip 0 300 single
  panel head on base 0 300
  hold lip2 0 0 single
  hold top 0 100 single
  start low lip
  finish lip top

  """

test "a single-hand hold that's listed under both panels of a seam gets a warning" with scenarios {
  stdout = """
    Minimum arm span: 100.000 cm (exactly the square root of 10000)
    Widest stretch: 100.000 cm, at the start
      left hand on low (panel base)
      right hand on lip (panel base)

     Move  Hand   Left  Right  Stretch (cm)
    start         low   lip         100.000  <- widest
        1  right  low   lip2        100.000
        2  left   lip   lip2          0.000
        3  right  lip   top         100.000

    """
  expect_result("", seam, CommandResult { stdout, stderr: warnings(["lip lip2"]) })
}

test "a crowded wall gets just the plain model's warnings, beside its answer" (seed: u64)
    with scenarios {
  wall = walls.draw_crowded(seed)
  route = route_file.parse(wall.text)
  wall.expect_read_as(route)
  warned = warnings(model.warned_names(route))
  with_tool(() => {
    solved = run_command("", input: wall.text)
    checked = run_command("--span 0.001", input: wall.text)
    if model.smallest_span(route) is some(squared) {
      expect solved.stderr == warned and checked.stderr == warned
      expect solved.exit_code == 0 and checked.exit_code == if squared <= 1 { 0 } else { 4 }
      printed.expect_right(route, solved.stdout)
      printed.expect_right_for(route, 1, checked.stdout)
    } else {
      stderr = warned + "reach: no arm span can finish this route\n"
      expect solved == CommandResult { exit_code: 1, stderr } and checked == solved
    }
  })
}

test "a warning names every hold at the point, even if they're out of reach" with scenarios {
  text = """
    panel wall at 0 0 0
    hold z 400 300
    hold a 0 100
    hold m 400.0004 300 single
    hold b 0 220
    panel roof on wall 0 300 tilt 90
    hold c 400 0
    start a a
    finish a b
    """
  stdout = """
    A span of 100.000 cm can't finish: 1 stretch is too wide, by 20.000 cm in all.
    Out of reach: z m b c
    Minimum arm span: 120.000 cm (exactly the square root of 14400)
    Widest stretch: 120.000 cm, after move 1
      left hand on a (panel wall)
      right hand on b (panel wall)

     Move  Hand   Left  Right  Stretch (cm)
    start         a     a             0.000
        1  right  a     b           120.000  <- widest, too wide by 20.000

    """
  stderr = warnings(["z m c"])
  expect_result("--span 100", text, CommandResult { exit_code: 4, stdout, stderr })
}

// Going by name, by place, or by the second or the single-hand hold would put `b y` first.
test "warnings come in the order of their first holds" with scenarios {
  text = """
    panel p at 0 0 0
    hold z 9 9
    hold b 0 0 single
    hold y 0 0
    hold c 9 9 single
    start z z
    finish z z
    """
  stdout = """
    Minimum arm span: 0.000 cm (exactly the square root of 0)
    Widest stretch: 0.000 cm, at the start
      left hand on z (panel p)
      right hand on z (panel p)

     Move  Hand  Left  Right  Stretch (cm)
    start        z     z             0.000  <- widest

    """
  expect_result("", text, CommandResult { stdout, stderr: warnings(["z c", "b y"]) })
}

test "an impossible route gets its warning too" with scenarios {
  text = "panel wall at 0 0 0\nhold a 10 100 single\nhold b 10 100 single\nstart a b\nfinish b a\n"
  stderr = warnings(["a b"]) + "reach: no arm span can finish this route\n"
  with_tool(() => {
    for arguments in ["", "--span 100"] {
      expect run_command(arguments, input: text) == CommandResult { exit_code: 1, stderr }
    }
  })
}

test "a file with a mistake gets no warning" with scenarios {
  with_tool(() => {
    expect run_command("", input: seam.replace("finish lip top", "finish top top"))
      == refusal(2, "line 8: both hands can't be on 'top', which is a single-hand hold")
  })
}

test "a warning is whole, however long its names are and in any script" with scenarios {
  name = "岩\"\\é".repeat(1000)
  with_tool(() => {
    expect run_command("", input: seam.replace("lip2", name)).stderr == warnings(["lip {name}"])
  })
}
