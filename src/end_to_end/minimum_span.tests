// The minimum span and its moves, without --span.
import server/scenarios { CommandResult, run_command }
import ../main { expect_result, refusal, with_tool }
import ../model
import ../printed
import ../route_file
import ../walls

test "the answer for a random wall is the plain solver's" (seed: u64) with scenarios {
  wall = walls.draw(seed)
  route = route_file.parse(wall.text)
  wall.expect_read_as(route)
  with_tool(() => {
    outcome = run_command("", input: wall.text)
    is_possible = model.fewest_moves(route, Int.max_value()) is not none
    expect outcome.exit_code == if is_possible { 0 } else { 1 }
    if is_possible { printed.expect_right(route, outcome.stdout) }
  })
}

// Each span was worked out by hand, from the two holds' places in space.
test "the span reaches across to a left wall, a panel past a roof and a box" with scenarios {
  (panel, hold, span) = each(
    ("0 0 200 turn -90", "120 0", "100.000"),   // (0, 0, 80)
    ("60 300 0 tilt 120", "0 200", "264.576"),  // (60, 200, 173.205)
    ("0 0 -25", "60 60", "65.000"),             // (60, 60, -25)
  )
  text = "panel p at 0 0 0\nhold a 60 0\npanel q at {panel}\nhold b {hold}\nstart a a\nfinish b b"
  with_tool(() => {
    expect run_command("", input: text).stdout.starts_with("Minimum arm span: {span} cm")
  })
}

test "a reach may pass through a fin" with scenarios {
  text = """
    start a a
    finish a b
    panel front at 0 0 0
    hold a 0 100
    panel back at 400 0 -20 turn 180
    hold b 400 100

    """
  stdout = """
    Minimum arm span: 20.000 cm (exactly the square root of 400)
    Widest stretch: 20.000 cm, after move 1
      left hand on a (panel front)
      right hand on b (panel back)

     Move  Hand   Left  Right  Stretch (cm)
    start         a     a             0.000
        1  right  a     b            20.000  <- widest

    """
  expect_result("", text, CommandResult { stdout })
}

test "of several sequences that tie, the same one is always shown" with scenarios {
  text = """
    panel p at 0 0 0
    hold low 0 0
    hold east 30 40
    hold west -30 40
    hold top 0 80
    start low low
    finish top top
    """
  stdout = """
    Minimum arm span: 50.000 cm (exactly the square root of 2500)
    Widest stretch: 50.000 cm, after move 1
      left hand on low (panel p)
      right hand on east (panel p)

     Move  Hand   Left  Right  Stretch (cm)
    start         low   low           0.000
        1  right  low   east         50.000  <- widest
        2  left   top   east         50.000
        3  right  top   top           0.000

    """
  expect_result("", text, CommandResult { stdout })
}

test "an impossible route exits with 1" with scenarios {
  swap = "panel p at 0 0 0\nhold a 0 0 single\nhold b 9 0 single\nstart a b\nfinish b a\n"
  with_tool(() => {
    expect run_command("", input: swap) == refusal(1, "no arm span can finish this route")
  })
}
