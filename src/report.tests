import ./route_file

fn report_for(text: Str) -> Text {
  read = route_file.parse(text)
  describe(read, solution.solve(read) else panic("the test's route can be finished"))
}

test "the report has the span, the widest stretch and each move" {
  text = """
    panel wall at 0 0 0
      hold low 0 0
      hold middle 30 40 single
    panel roof at 0 100 0 tilt 90
      hold lip 0 20
    start low low
    finish lip lip
    """
  expect report_for(text) == """
    Minimum arm span: 70.000 cm (exactly the square root of 4900)
    Widest stretch: 70.000 cm, after move 2
      left hand on lip (panel roof)
      right hand on middle (panel wall)

     Move  Hand   Left  Right   Stretch (cm)
    start         low   low            0.000
        1  right  low   middle        50.000
        2  left   lip   middle        70.000  <- widest
        3  right  lip   lip            0.000

    """
}

// To the nearest step it would be 100.000, which is very slightly too short.
test "the span is rounded up, and its square is exact" {
  expect report_for("panel p at 0 0 0\nhold a 0 0\nhold b 0.001 100\nstart a b\nfinish a b")
    .starts_with("""
      Minimum arm span: 100.001 cm (exactly the square root of 10000.000001)
      Widest stretch: 100.001 cm, at the start
      """)
}
