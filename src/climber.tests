test "a stretch is too wide by its printed length less the span" {
  climber = Climber { span: 7 }
  expect [0, 48, 49, 50, 64, 65].map(stretch => climber.excess(stretch)) == [0, 0, 0, 1, 1, 2]
}

test "the longest span tells apart squares that a float can't" {
  climber = Climber { span: 1_000_000_000 }
  expect climber.excess(1_000_000_000_000_000_000) == 0
  expect climber.excess(1_000_000_000_000_000_001) == 1
}

test "a span is digits, and perhaps a point and one to three more" {
  (text, span) = each(
    ("0", 0),
    ("110", 110_000),
    ("99.5", 99_500),
    ("99.05", 99_050),
    ("0.001", 1),
    ("0000000000000000000000007.250", 7250),
    ("1000000.000", 1_000_000_000),
  )
  expect Climber.read(text) == Climber { span }
}

test "a span reads back as it's printed" (climber: Climber) {
  expect Climber.read("{climber}") == climber
}
