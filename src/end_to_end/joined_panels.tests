// Panels that are on other panels, and the limits on their origins and chains.
import server/scenarios { CommandResult, run_command }
import ../main { expect_result, refusal, warnings, with_tool }

const headwall = """
  panel base at 0 0 0
    hold a 80 210
    hold b 130 230
  panel steep on base 0 300 tilt 40
    hold c 110 20
    hold d 70 100 single
    hold e 120 170
  panel head on steep 0 200
    hold top 90 60
  start a b
  finish top top
  """

test "a headwall stands on an overhang, which stands on a wall" with scenarios {
  stdout = """
    Minimum arm span: 90.321 cm (exactly the square root of 8157.719017)
    Widest stretch: 90.321 cm, after move 4
      left hand on e (panel steep)
      right hand on top (panel head)

     Move  Hand   Left  Right  Stretch (cm)
    start         a     b            53.852
        1  left   c     b            88.572
        2  right  c     d            89.443
        3  left   e     d            86.024
        4  right  e     top          90.321  <- widest
        5  left   top   top           0.000

    """
  expect_result("", headwall, CommandResult { stdout })
}

test "the headwall follows when the overhang's angle changes" with scenarios {
  text = headwall.replace("tilt 40", "tilt 20")
  stdout = """
    A span of 80.000 cm can't finish: 4 stretches are too wide, by 40.461 cm in all.
    Out of reach: c d e top
    Minimum arm span: 93.718 cm (exactly the square root of 8782.940602)
    Widest stretch: 93.718 cm, after move 4
      left hand on e (panel steep)
      right hand on top (panel head)

     Move  Hand   Left  Right  Stretch (cm)
    start         a     b            53.852
        1  left   c     b            91.276  <- too wide by 11.276
        2  right  c     d            89.443  <- too wide by 9.443
        3  left   e     d            86.024  <- too wide by 6.024
        4  right  e     top          93.718  <- widest, too wide by 13.718
        5  left   top   top           0.000

    """
  expect_result("--span 80", text, CommandResult { exit_code: 4, stdout })
}

test "several panels may be on one, and on one that's turned" with scenarios {
  text = """
    panel base at 10 20 30
      hold a 150 250
    panel roof on base 0 300 tilt 90
      hold b 170 40
    panel side on base 200 0 turn 90
      hold c 100 270 single
    panel cap on side 0 300 turn 90 tilt 90
      hold d 160 50
    panel lip on cap 200 -10.5
      hold e -40 30
    start a a
    finish d e
    """
  stdout = """
    Minimum arm span: 83.667 cm (exactly the square root of 7000)
    Widest stretch: 83.667 cm, after move 3
      left hand on d (panel cap)
      right hand on c (panel side)

     Move  Hand   Left  Right  Stretch (cm)
    start         a     a             0.000
        1  left   b     a            67.083
        2  right  b     c            73.485
        3  left   d     c            83.667  <- widest
        4  right  d     e            54.040

    """
  expect_result("", text, CommandResult { stdout })
}

test "a panel's origin is where a hold with the same numbers is" with scenarios {
  text = """
    panel slab at 5 0 0 tilt -15 turn 25
      hold a 30 80 single
    panel fin on slab 30 80 tilt 35 turn -70
      hold b 0 0 single
    start a b
    finish a b
    """
  stdout = """
    Minimum arm span: 0.000 cm (exactly the square root of 0)
    Widest stretch: 0.000 cm, at the start
      left hand on a (panel slab)
      right hand on b (panel fin)

     Move  Hand  Left  Right  Stretch (cm)
    start        a     b             0.000  <- widest

    """
  expect_result("", text, CommandResult { stdout, stderr: warnings(["a b"]) })
}

test "a mistake in placing a panel on another exits with 2, and gives the line" with scenarios {
  (lines, message) = each(
    (
      "panel head on steep 0 200\npanel steep at 0 300 0 tilt 40\nhold a 0 0",
      "line 1: there's no panel named 'steep' on an earlier line",
    ),
    (
      "panel base at 0 0 0\nhold a 0 0\npanel head on head 0 200",
      "line 3: there's no panel named 'head' on an earlier line",
    ),
    (
      "panel p at 0 0 0\nhold a 0 0\npanel q on missing 12cm 0 tilt 400",
      "line 3: there's no panel named 'missing' on an earlier line",
    ),
    (
      "panel base at 0 60000 0\npanel head on base 0 40001\nhold a 0 0",
      "line 2: the origin's X, Y or Z comes out beyond 100000 cm either way",
    ),
    (
      "panel base at 0 0 0\npanel head on base 300 tilt 40\nhold a 0 0",
      "line 2: expected: panel NAME on OTHER ACROSS UP [tilt DEGREES] [turn DEGREES]",
    ),
  )
  with_tool(() => {
    expect run_command("", input: "{lines}\nstart a a\nfinish a a\n") == refusal(2, message)
  })
}

// Goes up a 1 km overhang and back down by turns. If the count is even, the last origin is exactly
// the first, so b is just over half a grid step above a.
fn folded_chain(count: Int) -> Text {
  var text = "panel p0 at 0 0 0 tilt 60\nhold a 0 0\n"
  for number in 1..=count {
    tilt = if number == count { "" } else if number % 2 == 1 { " tilt 240" } else { " tilt 60" }
    text.add("panel p{number} on p{number - 1} 0 100000{tilt}\n")
  }

  text + "hold b 0 0.00050002\nstart a a\nfinish a b\n"
}

test "a chain that's too long is refused at its first panel past the limit" with scenarios {
  text = folded_chain(each(4000, 12))
  with_tool(() => {
    expect run_command("", input: text)
      == refusal(2, "line 13: the chain is longer than 1000000 cm")
  })
}

test "a panel that's past both limits is refused for its origin" with scenarios {
  text = """
    panel p0 at 0 0 0
    hold a 0 0
    panel p1 on p0 100000 -100000
    panel p2 on p1 -100000 100000
    panel p3 on p2 100000 -100000
    panel p4 on p3 -100000 100000
    panel p5 on p4 100000 -100000
    panel p6 on p5 1 0
    start a a
    finish a a
    """
  message = "line 8: the origin's X, Y or Z comes out beyond 100000 cm either way"
  expect_result("", text, refusal(2, message))
}

test "the longest chain is accepted, and keeps its hold at the nearest grid point" with scenarios {
  stdout = """
    Minimum arm span: 0.001 cm (exactly the square root of 0.000001)
    Widest stretch: 0.001 cm, after move 1
      left hand on a (panel p0)
      right hand on b (panel p10)

     Move  Hand   Left  Right  Stretch (cm)
    start         a     a             0.000
        1  right  a     b             0.001  <- widest

    """
  expect_result("", folded_chain(10), CommandResult { stdout })
}

test "panels on the same one don't add to each other's chains" with scenarios {
  var text = "panel base at 0 0 0\n"
  for number in 1..=6 { text.add("panel p{number} on base 100000 100000\n") }
  text.add("hold a 0 0\nhold b -30 -40\nstart a a\nfinish b a\n")
  stdout = """
    Minimum arm span: 50.000 cm (exactly the square root of 2500)
    Widest stretch: 50.000 cm, after move 1
      left hand on b (panel p6)
      right hand on a (panel p6)

     Move  Hand  Left  Right  Stretch (cm)
    start        a     a             0.000
        1  left  b     a            50.000  <- widest

    """
  expect_result("", text, CommandResult { stdout })
}
