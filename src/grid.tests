test "distance is the straight line through all three dimensions" {
  expect squared_distance(Point { x: 1, y: -1, z: 10 }, Point { x: 3, y: 2, z: 4 }) == 49
}

test "the grid's opposite corners don't overflow" {
  low = Point { x: -500_000_000, y: -500_000_000, z: -500_000_000 }
  high = Point { x: 500_000_000, y: 500_000_000, z: 500_000_000 }
  expect steps_to_cover(squared_distance(low, high)) == 1_732_050_808
}

test "a length is rounded up, unless it's whole" {
  expect [0, 1, 2, 48, 49, 50].map(squared => steps_to_cover(squared)) == [0, 1, 2, 7, 7, 8]
}

test "rounding tells apart squares that a float can't" {
  expect steps_to_cover(1_000_000_000_000_000_000) == 1_000_000_000
  expect steps_to_cover(1_000_000_000_000_000_001) == 1_000_000_001
}
