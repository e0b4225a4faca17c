import ./model
import ./small_routes { Sketch, SquaredSpan, at, jug, mono, route_of }

test "the holds past a gap are out of reach" {
  ladder = route_of([jug(0, 4), jug(0, 0), jug(0, 3), jug(0, 1)], at(1, 1), at(0, 0))
  expect out_of_reach(ladder, 0) == [0, 2, 3]
  expect out_of_reach(ladder, 3) == [0, 2]
  expect out_of_reach(ladder, 4) == []
}

test "a hold that only one hand can get on is in reach" {
  expect out_of_reach(route_of([mono(0, 0), mono(0, 1), mono(0, 2)], at(0, 1), at(1, 0)), 1) == []
}

test "a hold beyond the finish is in reach" {
  expect out_of_reach(route_of([jug(0, 0), jug(0, 1), jug(0, 2)], at(0, 0), at(0, 0)), 1) == []
}

test "if the start is too wide, every hold is out of reach" {
  route = route_of([jug(0, 0), jug(0, 1), jug(0, 2)], at(0, 2), at(1, 1))
  expect out_of_reach(route, 3) == [0, 1, 2]
}

test "it finds the same holds as the plain solver" (sketch: Sketch, span: SquaredSpan) {
  route = sketch.route() else return
  for tried in [span, model.width(route, route.start)] {
    expect out_of_reach(route, tried) == model.out_of_reach(route, tried)
  }
}
