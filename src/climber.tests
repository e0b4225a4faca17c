test "a stretch is too wide by its printed length less the span" {
  climber = Climber { span: 7 }
  expect [0, 48, 49, 50, 64, 65].map(stretch => climber.excess(stretch)) == [0, 0, 0, 1, 1, 2]
}

test "the longest span tells apart squares that a float can't" {
  climber = Climber { span: 1_000_000_000 }
  expect climber.excess(1_000_000_000_000_000_000) == 0
  expect climber.excess(1_000_000_000_000_000_001) == 1
}
