// The verdict for the climber in --span.
import server/scenarios { CommandResult, run_command }
import ../main { expect_result, refusal, with_tool }
import ../model
import ../printed
import ../route_file
import ../walls

test "the verdict for a random wall is the plain solver's" (seed: u64, percent: u8) with scenarios {
  wall = walls.draw(seed)
  route = route_file.parse(wall.text)
  minimum = model.rounded_up(model.smallest_span(route) else return)
  with_tool(() => {
    for span in [minimum, max(minimum - 1, 0), minimum * percent / 170] {
      outcome = run_command("--span {printed.centimeters(span)}", input: wall.text)
      expect outcome.exit_code == if span >= minimum { 0 } else { 4 }
      printed.expect_right_for(route, span, outcome.stdout)
    }
  })
}

test "a climber who finishes takes the fewest moves for their span" with scenarios {
  text = """
    panel wall at 0 0 0
      hold a 0 100
      hold b 40 100
      hold c 0 170 single
      hold d 40 230 single
      hold e 0 310 single
      hold top 40 340 single
      hold spare 400 100
    start a b
    finish e top
    """
  stdout = """
    A span of 136.000 cm finishes, with 46.557 cm to spare.
    Out of reach: spare
    Minimum arm span: 89.443 cm (exactly the square root of 8000)
    Widest stretch: 130.000 cm, after move 1
      left hand on d (panel wall)
      right hand on b (panel wall)

     Move  Hand   Left  Right  Stretch (cm)
    start         a     b            40.000
        1  left   d     b           130.000  <- widest
        2  right  d     top         110.000
        3  left   e     top          50.000

    """
  expect_result("--span 136", text, CommandResult { stdout })
}

test "a climber who can't finish is shown each stretch that's too wide" with scenarios {
  text = """
    panel wall at 0 0 0
      hold a 0 100 single
      hold b 30 100 single
      hold c 0 140 single
      hold d 0 260 single
    panel roof at 0 300 0 tilt 90
      hold e 0 30 single
      hold f 0 90 single
      hold g 0 140 single
      hold h 0 200 single
      hold i 0 255 single
      hold j 0 365 single
    start a b
    finish i j
    """
  stdout = """
    A span of 100.000 cm can't finish: 2 stretches are too wide, by 30.000 cm in all.
    Out of reach: d e f g h i j
    Minimum arm span: 120.000 cm (exactly the square root of 14400)
    Widest stretch: 120.000 cm, after move 2
      left hand on d (panel wall)
      right hand on c (panel wall)

     Move  Hand   Left  Right  Stretch (cm)
    start         a     b            30.000
        1  right  a     c            40.000
        2  left   d     c           120.000  <- widest, too wide by 20.000
        3  right  d     f            98.489
        4  left   g     f            50.000
        5  right  g     h            60.000
        6  left   i     h            55.000
        7  right  i     j           110.000  <- too wide by 10.000

    """
  expect_result("--span 100", text, CommandResult { exit_code: 4, stdout })
}

test "the moves fit the minimum span, though one wider stretch would have less excess"
    with scenarios {
  text = """
    panel wall at 0 0 0
      hold a -50 0 single
      hold b 0 0 single
      hold mid 65 100 single
      hold c 130 0 single
      hold d 180 0 single
    start b a
    finish c d
    """
  stdout = """
    A span of 100.000 cm can't finish: 2 stretches are too wide, by 38.538 cm in all.
    Out of reach: mid c d
    Minimum arm span: 119.269 cm (exactly the square root of 14225)
    Widest stretch: 119.269 cm, after move 1
      left hand on b (panel wall)
      right hand on mid (panel wall)

     Move  Hand   Left  Right  Stretch (cm)
    start         b     a            50.000
        1  right  b     mid         119.269  <- widest, too wide by 19.269
        2  left   c     mid         119.269  <- too wide by 19.269
        3  right  c     d            50.000

    """
  expect_result("--span 100", text, CommandResult { exit_code: 4, stdout })
}

test "a start that's too wide puts every hold out of reach" with scenarios {
  text = """
    panel wall at 0 0 0
      hold a 0 100
      hold b 120 100
      hold c 60 100
    start a b
    finish a b
    """
  stdout = """
    A span of 99.500 cm can't finish: 1 stretch is too wide, by 20.500 cm in all.
    Out of reach: a b c
    Minimum arm span: 120.000 cm (exactly the square root of 14400)
    Widest stretch: 120.000 cm, at the start
      left hand on a (panel wall)
      right hand on b (panel wall)

     Move  Hand  Left  Right  Stretch (cm)
    start        a     b           120.000  <- widest, too wide by 20.500

    """
  expect_result("--span 99.5", text, CommandResult { exit_code: 4, stdout })
}

test "a hold past the finish is in reach, unless it's even 0.001 cm too far" with scenarios {
  text = """
    panel p at 0 0 0
    hold a 0 0
    hold b 0 50 single
    hold past 0 100
    hold far 0 150.001
    start a a
    finish a b
    """
  stdout = """
    A span of 50.000 cm finishes, with 0.000 cm to spare.
    Out of reach: far
    Minimum arm span: 50.000 cm (exactly the square root of 2500)
    Widest stretch: 50.000 cm, after move 1
      left hand on a (panel p)
      right hand on b (panel p)

     Move  Hand   Left  Right  Stretch (cm)
    start         a     a             0.000
        1  right  a     b            50.000  <- widest

    """
  expect_result("--span 50", text, CommandResult { stdout })
}

const diagonal = """
  panel wall at 0 0 0
    hold a 0 0 single
    hold b 30 0 single
    hold top 130 100 single
  start a b
  finish top b
  """

test "the printed minimum span finishes" with scenarios {
  stdout = """
    A span of 141.422 cm finishes, with 0.000 cm to spare.
    Minimum arm span: 141.422 cm (exactly the square root of 20000)
    Widest stretch: 141.422 cm, after move 1
      left hand on top (panel wall)
      right hand on b (panel wall)

     Move  Hand  Left  Right  Stretch (cm)
    start        a     b            30.000
        1  left  top   b           141.422  <- widest

    """
  expect_result("--span 141.422", diagonal, CommandResult { stdout })
}

test "0.001 cm less than the printed minimum doesn't finish" with scenarios {
  stdout = """
    A span of 141.421 cm can't finish: 1 stretch is too wide, by 0.001 cm in all.
    Out of reach: top
    Minimum arm span: 141.422 cm (exactly the square root of 20000)
    Widest stretch: 141.422 cm, after move 1
      left hand on top (panel wall)
      right hand on b (panel wall)

     Move  Hand  Left  Right  Stretch (cm)
    start        a     b            30.000
        1  left  top   b           141.422  <- widest, too wide by 0.001

    """
  expect_result("--span 141.421", diagonal, CommandResult { exit_code: 4, stdout })
}

// The two holds are about as far apart as a file can put them.
test "the largest wall's minimum is a span that can be given" with scenarios {
  text = """
    panel near at -100000 -100000 -100000 turn -45
      hold a -100000 -100000
    panel far at 100000 100000 100000 turn -45
      hold b 100000 100000
    start a a
    finish b b
    """
  with_tool(() => {
    minimum = run_command("", input: text).stdout.words().list()[3]
    expect run_command("--span {minimum}", input: text).stdout
      .starts_with("A span of {minimum} cm finishes, with 0.000 cm to spare.\n")
  })
}

test "an impossible route exits with 1, whatever the span" with scenarios {
  swap = "panel wall at 0 0 0\nhold a 0 0 single\nhold b 50 0 single\nstart a b\nfinish b a\n"
  with_tool(() => {
    for span in ["0", "500"] {
      expect run_command("--span {span}", input: swap)
        == refusal(1, "no arm span can finish this route")
    }
  })
}
