// These tests run the real main on a simulated machine.
import server/scenarios { CommandResult, run_command, start_command }
import ./model
import ./printed
import ./walls

const one_move = "panel p at 0 0 0\nhold a 0 0\nhold b 30 40 single\nstart a a\nfinish b a\n"

const one_move_report = """
  Minimum arm span: 50.000 cm (exactly the square root of 2500)
  Widest stretch: 50.000 cm, after move 1
    left hand on b (panel p)
    right hand on a (panel p)

   Move  Hand  Left  Right  Stretch (cm)
  start        a     a             0.000
      1  left  b     a            50.000  <- widest

  """

fn with_tool(scene: fn()) {
  scenarios.run(main, autostart: false, files: [("in", one_move)], scene)
}

fn refusal(exit_code: u8, message: Str) -> CommandResult {
  CommandResult { exit_code, stderr: "reach: {message}\n" }
}

test "it reads a file or standard input" with scenarios {
  with_tool(() => {
    expect run_command("in") == CommandResult { stdout: one_move_report }
    expect run_command("", input: one_move) == CommandResult { stdout: one_move_report }
    expect run_command("-", input: one_move) == CommandResult { stdout: one_move_report }
  })
}

test "the answer for a random wall is the plain solver's" (seed: u64) with scenarios {
  wall = walls.draw(seed)
  route = route_file.parse(wall.text)
  wall.expect_read_as(route)
  with_tool(() => {
    outcome = run_command("", input: wall.text)
    is_possible = model.fewest_moves(route, Int.max_value()) is not none
    expect outcome.exit_code == if is_possible { 0 } else { 1 }
    if is_possible { printed.expect_right(route, outcome.stdout) }
  })
}

// Each span was worked out by hand, from the two holds' places in space.
test "the span reaches across to a left wall, a panel past a roof and a box" with scenarios {
  (panel, hold, span) = each(
    ("0 0 200 turn -90", "120 0", "100.000"),   // (0, 0, 80)
    ("60 300 0 tilt 120", "0 200", "264.576"),  // (60, 200, 173.205)
    ("0 0 -25", "60 60", "65.000"),             // (60, 60, -25)
  )
  text = "panel p at 0 0 0\nhold a 60 0\npanel q at {panel}\nhold b {hold}\nstart a a\nfinish b b"
  with_tool(() => {
    expect run_command("", input: text).stdout.starts_with("Minimum arm span: {span} cm")
  })
}

test "an impossible route exits with 1" with scenarios {
  swap = "panel p at 0 0 0\nhold a 0 0 single\nhold b 9 0 single\nstart a b\nfinish b a\n"
  with_tool(() => {
    expect run_command("", input: swap) == refusal(1, "no arm span can finish this route")
  })
}

test "bad input exits with 2" with scenarios {
  with_tool(() => {
    expect run_command("x") == refusal(2, "\"x\": no such file or folder")
    expect run_command("", input: "") == refusal(2, "there's no start line")
    expect run_command("", input: one_move.replace("finish b a", "finish b b"))
      == refusal(2, "line 5: both hands can't be on 'b', which is a single-hand hold")
    scenarios.write_file("binary", [u8(0xff)])
    expect run_command("binary") == refusal(2, "the input isn't UTF-8 text")
  })
}

// An editor shows `hold middle` on a line of its own, and with that hold the span is 100 cm.
test "a comment can't swallow the line after a lone CR" with scenarios {
  text = "panel p at 0 0 0\nhold low 0 0 # jug\rhold middle 0 100\nhold top 0 200\n"
  with_tool(() => {
    expect run_command("", input: text + "start low low\nfinish top top\n")
      == refusal(2, "line 2: a line has to end with LF or CR LF, but found U+000D")
  })
}

test "a wrong command line exits with 2, and prints no answer" with scenarios {
  with_tool(() => {
    for arguments in ["--wide in", "in in"] {
      outcome = run_command(arguments)
      expect outcome.exit_code == 2 and outcome.stdout == "" and outcome.stderr != ""
    }
  })
}

test "a mistake that quotes the input can't control the terminal" with scenarios {
  with_tool(() => {
    expect run_command("", input: "\u{1b}[2J\n")
      == refusal(2, `line 1: expected panel, hold, start or finish, but found '\x1b[2J'`)
  })
}

test "the help gives the format" with scenarios {
  with_tool(() => {
    expect run_command("--help").stdout.contains("hold NAME ACROSS UP [single]")
  })
}

test "a reader that goes away ends the tool with 141" with scenarios {
  with_tool(() => {
    process = start_command("in")
    process.close_output()
    expect process.wait_for_exit(1m) == 141
  })
}

// Checks a route for one climber, from a file and from standard input.
fn expect_checked(span: Str, text: Str, exit_code: u8, stdout: Str) {
  with_tool(() => {
    scenarios.write_file("wall.route", text)
    expect run_command("--span {span} wall.route") == CommandResult { exit_code, stdout }
    expect run_command("--span {span}", input: text) == CommandResult { exit_code, stdout }
  })
}

test "a climber who finishes takes the fewest moves for their span" with scenarios {
  text = """
    panel wall at 0 0 0
      hold a 0 100
      hold b 40 100
      hold c 0 170 single
      hold d 40 230 single
      hold e 0 310 single
      hold top 40 340 single
      hold spare 400 100
    start a b
    finish e top
    """
  expect_checked("136", text, 0, """
    A span of 136.000 cm finishes, with 46.557 cm to spare.
    Out of reach: spare
    Minimum arm span: 89.443 cm (exactly the square root of 8000)
    Widest stretch: 130.000 cm, after move 1
      left hand on d (panel wall)
      right hand on b (panel wall)

     Move  Hand   Left  Right  Stretch (cm)
    start         a     b            40.000
        1  left   d     b           130.000  <- widest
        2  right  d     top         110.000
        3  left   e     top          50.000

    """)
}

test "a climber who can't finish is shown each stretch that's too wide" with scenarios {
  text = """
    panel wall at 0 0 0
      hold a 0 100 single
      hold b 30 100 single
      hold c 0 140 single
      hold d 0 260 single
    panel roof at 0 300 0 tilt 90
      hold e 0 30 single
      hold f 0 90 single
      hold g 0 140 single
      hold h 0 200 single
      hold i 0 255 single
      hold j 0 365 single
    start a b
    finish i j
    """
  expect_checked("100", text, 4, """
    A span of 100.000 cm can't finish: 2 stretches are too wide, by 30.000 cm in all.
    Out of reach: d e f g h i j
    Minimum arm span: 120.000 cm (exactly the square root of 14400)
    Widest stretch: 120.000 cm, after move 2
      left hand on d (panel wall)
      right hand on c (panel wall)

     Move  Hand   Left  Right  Stretch (cm)
    start         a     b            30.000
        1  right  a     c            40.000
        2  left   d     c           120.000  <- widest, too wide by 20.000
        3  right  d     f            98.489
        4  left   g     f            50.000
        5  right  g     h            60.000
        6  left   i     h            55.000
        7  right  i     j           110.000  <- too wide by 10.000

    """)
}

const diagonal = """
  panel wall at 0 0 0
    hold a 0 0 single
    hold b 30 0 single
    hold top 130 100 single
  start a b
  finish top b
  """

test "the printed minimum span finishes" with scenarios {
  expect_checked("141.422", diagonal, 0, """
    A span of 141.422 cm finishes, with 0.000 cm to spare.
    Minimum arm span: 141.422 cm (exactly the square root of 20000)
    Widest stretch: 141.422 cm, after move 1
      left hand on top (panel wall)
      right hand on b (panel wall)

     Move  Hand  Left  Right  Stretch (cm)
    start        a     b            30.000
        1  left  top   b           141.422  <- widest

    """)
}

test "0.001 cm less than the printed minimum doesn't finish" with scenarios {
  expect_checked("141.421", diagonal, 4, """
    A span of 141.421 cm can't finish: 1 stretch is too wide, by 0.001 cm in all.
    Out of reach: top
    Minimum arm span: 141.422 cm (exactly the square root of 20000)
    Widest stretch: 141.422 cm, after move 1
      left hand on top (panel wall)
      right hand on b (panel wall)

     Move  Hand  Left  Right  Stretch (cm)
    start        a     b            30.000
        1  left  top   b           141.422  <- widest, too wide by 0.001

    """)
}

test "a start that's too wide puts every hold out of reach" with scenarios {
  text = """
    panel wall at 0 0 0
      hold a 0 100
      hold b 120 100
      hold c 60 100
    start a b
    finish a b
    """
  expect_checked("99.5", text, 4, """
    A span of 99.500 cm can't finish: 1 stretch is too wide, by 20.500 cm in all.
    Out of reach: a b c
    Minimum arm span: 120.000 cm (exactly the square root of 14400)
    Widest stretch: 120.000 cm, at the start
      left hand on a (panel wall)
      right hand on b (panel wall)

     Move  Hand  Left  Right  Stretch (cm)
    start        a     b           120.000  <- widest, too wide by 20.500

    """)
}

test "the moves fit the minimum span, though one wider stretch would have less excess"
    with scenarios {
  text = """
    panel wall at 0 0 0
      hold a -50 0 single
      hold b 0 0 single
      hold mid 65 100 single
      hold c 130 0 single
      hold d 180 0 single
    start b a
    finish c d
    """
  expect_checked("100", text, 4, """
    A span of 100.000 cm can't finish: 2 stretches are too wide, by 38.538 cm in all.
    Out of reach: mid c d
    Minimum arm span: 119.269 cm (exactly the square root of 14225)
    Widest stretch: 119.269 cm, after move 1
      left hand on b (panel wall)
      right hand on mid (panel wall)

     Move  Hand   Left  Right  Stretch (cm)
    start         b     a            50.000
        1  right  b     mid         119.269  <- widest, too wide by 19.269
        2  left   c     mid         119.269  <- too wide by 19.269
        3  right  c     d            50.000

    """)
}

test "an impossible route exits with 1, whatever the span" with scenarios {
  swap = "panel wall at 0 0 0\nhold a 0 0 single\nhold b 50 0 single\nstart a b\nfinish b a\n"
  with_tool(() => {
    for span in ["0", "500"] {
      expect run_command("--span {span}", input: swap)
        == refusal(1, "no arm span can finish this route")
    }
  })
}

test "a wrong span exits with 2, and names the option" with scenarios {
  misspelled = [
    "141.4214", "1.0000", "5.", ".5", ".", "1.2.3", "1e2", "1,5", "1_0", "9cm", "nan", "٣",
  ]
  signed = ["-1", "-0", "+1", "1.+5", "1.-5"]
  too_long = ["1000000.001", "1000001", "9223372036854775807", "18446744073709551616"]
  with_tool(() => {
    for span in misspelled[..] + signed + too_long + ["", "''", "' 5'", "'5 '"] {
      outcome = run_command("in --span {span}")
      expect outcome.exit_code == 2 and outcome.stdout == "" and outcome.stderr.contains("--span")
    }
  })
}

test "a second span is a mistake, so it can't hide a wrong one" with scenarios {
  with_tool(() => {
    for first in ["60", "wide"] {
      outcome = run_command("--span {first} --span 50 in")
      expect outcome.exit_code == 2 and outcome.stdout == "" and outcome.stderr.contains("--span")
    }
  })
}

test "the verdict for a random wall is the plain solver's" (seed: u64, percent: u8) with scenarios {
  wall = walls.draw(seed)
  route = route_file.parse(wall.text)
  minimum = model.rounded_up(model.smallest_stretch_that_finishes(route) else return)
  with_tool(() => {
    for span in [minimum, max(minimum - 1, 0), minimum * percent / 170] {
      outcome = run_command("--span {printed.centimeters(span)}", input: wall.text)
      expect outcome.exit_code == if span >= minimum { 0 } else { 4 }
      printed.expect_right_for(route, span, outcome.stdout)
    }
  })
}

// The two holds are about as far apart as a file can put them.
test "the largest wall's minimum is a span that can be given" with scenarios {
  text = """
    panel near at -100000 -100000 -100000 turn -45
      hold a -100000 -100000
    panel far at 100000 100000 100000 turn -45
      hold b 100000 100000
    start a a
    finish b b
    """
  with_tool(() => {
    minimum = run_command("", input: text).stdout.words().list()[3]
    expect run_command("--span {minimum}", input: text).stdout
      .starts_with("A span of {minimum} cm finishes, with 0.000 cm to spare.\n")
  })
}

test "the help explains the span, and exit code 4" with scenarios {
  with_tool(() => {
    help = run_command("--help").stdout.words().list().join(" ")
    expect help.contains("--span CM") and help.contains("4 if the climber in --span can't finish")
  })
}

test "the help explains a panel that's on another" with scenarios {
  with_tool(() => {
    help = run_command("--help").stdout.words().list().join(" ")
    expect help.contains("panel NAME on OTHER ACROSS UP [tilt DEGREES] [turn DEGREES]")
    expect help.contains("has its origin where a hold at ACROSS UP would be on OTHER")
  })
}

const headwall = """
  panel base at 0 0 0
    hold a 80 210
    hold b 130 230
  panel steep on base 0 300 tilt 40
    hold c 110 20
    hold d 70 100 single
    hold e 120 170
  panel head on steep 0 200
    hold top 90 60
  start a b
  finish top top
  """

// Solves a route, from a file and from standard input.
fn expect_solved(text: Str, stdout: Str, stderr: Str = "") {
  with_tool(() => {
    scenarios.write_file("wall.route", text)
    expect run_command("wall.route") == CommandResult { stdout, stderr }
    expect run_command("", input: text) == CommandResult { stdout, stderr }
  })
}

test "a headwall stands on an overhang, which stands on a wall" with scenarios {
  expect_solved(headwall, """
    Minimum arm span: 90.321 cm (exactly the square root of 8157.719017)
    Widest stretch: 90.321 cm, after move 4
      left hand on e (panel steep)
      right hand on top (panel head)

     Move  Hand   Left  Right  Stretch (cm)
    start         a     b            53.852
        1  left   c     b            88.572
        2  right  c     d            89.443
        3  left   e     d            86.024
        4  right  e     top          90.321  <- widest
        5  left   top   top           0.000

    """)
}

test "the headwall follows when the overhang's angle changes" with scenarios {
  expect_checked("80", headwall.replace("tilt 40", "tilt 20"), 4, """
    A span of 80.000 cm can't finish: 4 stretches are too wide, by 40.461 cm in all.
    Out of reach: c d e top
    Minimum arm span: 93.718 cm (exactly the square root of 8782.940602)
    Widest stretch: 93.718 cm, after move 4
      left hand on e (panel steep)
      right hand on top (panel head)

     Move  Hand   Left  Right  Stretch (cm)
    start         a     b            53.852
        1  left   c     b            91.276  <- too wide by 11.276
        2  right  c     d            89.443  <- too wide by 9.443
        3  left   e     d            86.024  <- too wide by 6.024
        4  right  e     top          93.718  <- widest, too wide by 13.718
        5  left   top   top           0.000

    """)
}

test "several panels may be on one, and on one that's turned" with scenarios {
  text = """
    panel base at 10 20 30
      hold a 150 250
    panel roof on base 0 300 tilt 90
      hold b 170 40
    panel side on base 200 0 turn 90
      hold c 100 270 single
    panel cap on side 0 300 turn 90 tilt 90
      hold d 160 50
    panel lip on cap 200 -10.5
      hold e -40 30
    start a a
    finish d e
    """
  expect_solved(text, """
    Minimum arm span: 83.667 cm (exactly the square root of 7000)
    Widest stretch: 83.667 cm, after move 3
      left hand on d (panel cap)
      right hand on c (panel side)

     Move  Hand   Left  Right  Stretch (cm)
    start         a     a             0.000
        1  left   b     a            67.083
        2  right  b     c            73.485
        3  left   d     c            83.667  <- widest
        4  right  d     e            54.040

    """)
}

test "a panel's origin is where a hold with the same numbers is" with scenarios {
  text = """
    panel slab at 5 0 0 tilt -15 turn 25
      hold a 30 80 single
    panel fin on slab 30 80 tilt 35 turn -70
      hold b 0 0 single
    start a b
    finish a b
    """
  expect_solved(
    text,
    """
      Minimum arm span: 0.000 cm (exactly the square root of 0)
      Widest stretch: 0.000 cm, at the start
        left hand on a (panel slab)
        right hand on b (panel fin)

       Move  Hand  Left  Right  Stretch (cm)
      start        a     b             0.000  <- widest

      """,
    stderr: warnings(["a b"]),
  )
}

test "a mistake in placing a panel on another exits with 2, and gives the line" with scenarios {
  (lines, message) = each(
    (
      "panel head on steep 0 200\npanel steep at 0 300 0 tilt 40\nhold a 0 0",
      "line 1: there's no panel named 'steep' on an earlier line",
    ),
    (
      "panel base at 0 0 0\nhold a 0 0\npanel head on head 0 200",
      "line 3: there's no panel named 'head' on an earlier line",
    ),
    (
      "panel base at 0 60000 0\npanel head on base 0 40001\nhold a 0 0",
      "line 2: the origin's X, Y or Z comes out beyond 100000 cm either way",
    ),
    (
      "panel base at 0 0 0\npanel head on base 300 tilt 40\nhold a 0 0",
      "line 2: expected: panel NAME on OTHER ACROSS UP [tilt DEGREES] [turn DEGREES]",
    ),
  )
  with_tool(() => {
    expect run_command("", input: "{lines}\nstart a a\nfinish a a\n") == refusal(2, message)
  })
}

// What's on standard error for these groups of holds.
fn warnings(groups: [Text]) -> Text {
  groups
    .map(names => "reach: warning: {names} are at one spot, but count as separate holds\n")
    .join("")
}

const seam = """
  panel base at 0 0 0
  hold low 0 200 single
  hold lip 0 300 single
  panel head on base 0 300
  hold lip2 0 0 single
  hold top 0 100 single
  start low lip
  finish lip top

  """

test "a single-hand hold that's listed under both panels of a seam gets a warning" with scenarios {
  stdout = """
    Minimum arm span: 100.000 cm (exactly the square root of 10000)
    Widest stretch: 100.000 cm, at the start
      left hand on low (panel base)
      right hand on lip (panel base)

     Move  Hand   Left  Right  Stretch (cm)
    start         low   lip         100.000  <- widest
        1  right  low   lip2        100.000
        2  left   lip   lip2          0.000
        3  right  lip   top         100.000

    """
  expect_solved(seam, stdout, stderr: warnings(["lip lip2"]))
}

test "a crowded wall gets just the plain model's warnings, beside its answer" (seed: u64)
    with scenarios {
  wall = walls.draw_crowded(seed)
  route = route_file.parse(wall.text)
  wall.expect_read_as(route)
  warned = warnings(model.warned_names(route))
  with_tool(() => {
    solved = run_command("", input: wall.text)
    checked = run_command("--span 0.001", input: wall.text)
    if model.smallest_span(route) is some(squared) {
      expect solved.stderr == warned and checked.stderr == warned
      expect solved.exit_code == 0 and checked.exit_code == if squared <= 1 { 0 } else { 4 }
      printed.expect_right(route, solved.stdout)
      printed.expect_right_for(route, 1, checked.stdout)
    } else {
      stderr = warned + "reach: no arm span can finish this route\n"
      expect solved == CommandResult { exit_code: 1, stderr } and checked == solved
    }
  })
}

test "a warning names every hold at the point, even if they're out of reach" with scenarios {
  text = """
    panel wall at 0 0 0
    hold z 400 300
    hold a 0 100
    hold m 400.0004 300 single
    hold b 0 220
    panel roof on wall 0 300 tilt 90
    hold c 400 0
    start a a
    finish a b
    """
  stdout = """
    A span of 100.000 cm can't finish: 1 stretch is too wide, by 20.000 cm in all.
    Out of reach: z m b c
    Minimum arm span: 120.000 cm (exactly the square root of 14400)
    Widest stretch: 120.000 cm, after move 1
      left hand on a (panel wall)
      right hand on b (panel wall)

     Move  Hand   Left  Right  Stretch (cm)
    start         a     a             0.000
        1  right  a     b           120.000  <- widest, too wide by 20.000

    """
  with_tool(() => {
    expect run_command("--span 100", input: text)
      == CommandResult { exit_code: 4, stdout, stderr: warnings(["z m c"]) }
  })
}

// Going by name, by place, or by the second or the single-hand hold would put `b y` first.
test "warnings come in the order of their first holds" with scenarios {
  text = """
    panel wall at 0 0 0
    hold z 9 9
    hold b 0 0 single
    hold y 0 0
    hold c 9 9 single
    start z z
    finish z z
    """
  with_tool(() => {
    expect run_command("", input: text).stderr == warnings(["z c", "b y"])
  })
}

test "an impossible route gets its warning too" with scenarios {
  text = "panel wall at 0 0 0\nhold a 10 100 single\nhold b 10 100 single\nstart a b\nfinish b a\n"
  stderr = warnings(["a b"]) + "reach: no arm span can finish this route\n"
  with_tool(() => {
    for arguments in ["", "--span 100"] {
      expect run_command(arguments, input: text) == CommandResult { exit_code: 1, stderr }
    }
  })
}

test "a file with a mistake gets no warning" with scenarios {
  with_tool(() => {
    expect run_command("", input: seam.replace("finish lip top", "finish top top"))
      == refusal(2, "line 8: both hands can't be on 'top', which is a single-hand hold")
  })
}

test "a warning is whole, however long its names are and in any script" with scenarios {
  name = "岩\"\\é".repeat(1000)
  with_tool(() => {
    expect run_command("", input: seam.replace("lip2", name)).stderr == warnings(["lip {name}"])
  })
}

// Goes up a 1 km overhang and back down by turns. If the count is even, the last origin is exactly
// the first, so b is just over half a grid step above a.
fn folded_chain(count: Int) -> Text {
  var text = "panel p0 at 0 0 0 tilt 60\nhold a 0 0\n"
  for number in 1..=count {
    tilt = if number == count { "" } else if number % 2 == 1 { " tilt 240" } else { " tilt 60" }
    text.add("panel p{number} on p{number - 1} 0 100000{tilt}\n")
  }

  text + "hold b 0 0.00050002\nstart a a\nfinish a b\n"
}

test "a chain that's too long is refused at its first panel past the limit" with scenarios {
  text = folded_chain(each(4000, 12))
  with_tool(() => {
    expect run_command("", input: text)
      == refusal(2, "line 13: the chain is longer than 1000000 cm")
  })
}

test "the longest chain is accepted, and keeps its hold at the nearest grid point" with scenarios {
  expect_solved(folded_chain(10), """
    Minimum arm span: 0.001 cm (exactly the square root of 0.000001)
    Widest stretch: 0.001 cm, after move 1
      left hand on a (panel p0)
      right hand on b (panel p10)

     Move  Hand   Left  Right  Stretch (cm)
    start         a     a             0.000
        1  right  a     b             0.001  <- widest

    """)
}

test "panels on the same one don't add to each other's chains" with scenarios {
  var text = "panel base at 0 0 0\n"
  for number in 1..=6 { text.add("panel p{number} on base 100000 100000\n") }
  expect_solved(text + "hold a 0 0\nhold b -30 -40\nstart a a\nfinish b a\n", """
    Minimum arm span: 50.000 cm (exactly the square root of 2500)
    Widest stretch: 50.000 cm, after move 1
      left hand on b (panel p6)
      right hand on a (panel p6)

     Move  Hand  Left  Right  Stretch (cm)
    start        a     a             0.000
        1  left  b     a            50.000  <- widest

    """)
}

test "a reach may pass through a fin, and a file may end with a hold and no line end"
    with scenarios {
  text = """
    start a a
    finish a b
    panel front at 0 0 0
    hold a 0 100
    panel back at 400 0 -20 turn 180
    hold b 400 100
    """
  expect_solved(text + each("", "\n"), """
    Minimum arm span: 20.000 cm (exactly the square root of 400)
    Widest stretch: 20.000 cm, after move 1
      left hand on a (panel front)
      right hand on b (panel back)

     Move  Hand   Left  Right  Stretch (cm)
    start         a     a             0.000
        1  right  a     b            20.000  <- widest

    """)
}
