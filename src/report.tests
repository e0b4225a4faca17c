import ./model
import ./printed
import ./route_file
import ./small_routes { Sketch, SpanSteps }

fn report_for(text: Str) -> Text {
  read = route_file.parse(text)
  describe(read, solution.solve(read) else panic("the test's route can be finished"))
}

test "the report has the span, the widest stretch and each move" {
  text = """
    panel wall at 0 0 0
      hold low 0 0
      hold middle 30 40 single
    panel roof at 0 100 0 tilt 90
      hold lip 0 20
    start low low
    finish lip lip
    """
  expect report_for(text) == """
    Minimum arm span: 70.000 cm (exactly the square root of 4900)
    Widest stretch: 70.000 cm, after move 2
      left hand on lip (panel roof)
      right hand on middle (panel wall)

     Move  Hand   Left  Right   Stretch (cm)
    start         low   low            0.000
        1  right  low   middle        50.000
        2  left   lip   middle        70.000  <- widest
        3  right  lip   lip            0.000

    """
}

// To the nearest step it would be 100.000, which is very slightly too short.
test "the span is rounded up, and its square is exact" {
  expect report_for("panel p at 0 0 0\nhold a 0 0\nhold b 0.001 100\nstart a b\nfinish a b")
    .starts_with("""
      Minimum arm span: 100.001 cm (exactly the square root of 10000.000001)
      Widest stretch: 100.001 cm, at the start
      """)
}

test "the printed moves work with the printed span, and a step less doesn't" (sketch: Sketch) {
  drawn = sketch.route() else return
  found = solution.solve(drawn) else return
  lines = printed.single_spaced_lines(describe(drawn, found))
  span = printed.minimum_in(lines)
  expect model.is_climb(drawn, printed.positions_in(lines), span.pow(2))
  expect span == 0 or model.fewest_moves(drawn, (span - 1).pow(2)) is none
}

test "every word of the report is right, where many stretches tie" (sketch: Sketch) {
  drawn = sketch.route() else return
  printed.expect_right(drawn, describe(drawn, solution.solve(drawn) else return))
}

test "every word for one climber is right, where many stretches tie" (
  sketch: Sketch,
  span: SpanSteps,
) {
  drawn = sketch.route() else return
  found = verdict.check(drawn, Climber { span }) else return
  printed.expect_right_for(drawn, span, describe_verdict(drawn, found))
}

// As floats, the reaches from a to these two holds would be equal.
test "a close call is decided exactly, across the largest wall" {
  text = """
    panel near at -100000 0 0
      hold a -100000 0
    panel far at 100000 0 0
      hold wider 100000 0.001
      hold nearer 100000 0
    start a a
    finish wider wider
    """
  expect report_for(text).starts_with("""
    Minimum arm span: 400000.000 cm (exactly the square root of 160000000000)
    Widest stretch: 400000.000 cm, after move 1
    """)
  expect report_for(text.replace("hold nearer 100000 0", "")).starts_with(
    "Minimum arm span: 400000.001 cm (exactly the square root of 160000000000.000001)\n"
  )
}

test "of two equally good holds, the one that's first in the file is used" {
  (first, second) = each(("a", "b"), ("b", "a"))
  side = each(-30, 30)
  report = report_for("""
    panel p at 0 0 0
      hold low 0 0
      hold {first} {side} 40
      hold {second} {-side} 40
      hold top 0 80
    start low low
    finish top top
    """)
  expect report.words().has(first) and not report.words().has(second)
}

test "a hand on each of two single-hand holds at one grid point isn't a match" {
  holds = "panel p at 0 0 0\nhold a 0 0 single\nhold b 0.0001 0 single\nhold c 0 0 single"
  expect report_for("{holds}\nstart a b\nfinish b a")
    .starts_with("Minimum arm span: 0.000 cm (exactly the square root of 0)\n")
}
