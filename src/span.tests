import ./model
import ./small_routes { Sketch, at, jug, mono, route_of }

test "a ladder of jugs only needs its longest gap" {
  expect smallest(route_of([jug(0, 0), jug(0, 1), jug(0, 3), jug(0, 4)], at(0, 0), at(3, 3))) == 4
}

test "one hand can pass a single-hand hold while the other is on it" {
  expect smallest(route_of([jug(0, 0), mono(0, 2), jug(0, 4)], at(0, 0), at(2, 2))) == 4
}

test "swapping hands takes a match, or else a third hold" {
  expect smallest(route_of([mono(0, 0), jug(0, 1), jug(0, 4)], at(0, 1), at(1, 0))) == 1
  expect smallest(route_of([mono(0, 0), mono(0, 1), jug(0, 4)], at(0, 1), at(1, 0))) == 9
  expect smallest(route_of([mono(0, 0), mono(0, 1), mono(0, 4)], at(0, 1), at(1, 0))) == 16
}

test "the start and the finish count as stretches" {
  ladder = [jug(0, 0), jug(0, 1), jug(0, 2)]
  expect smallest(route_of(ladder, at(0, 2), at(1, 1))) == 4
  expect smallest(route_of(ladder, at(1, 1), at(0, 2))) == 4
  expect smallest(route_of(ladder, at(1, 1), at(1, 1))) == 0
}

test "hands can't swap on two single-hand holds" {
  expect smallest(route_of([mono(0, 0), mono(1, 0)], at(0, 1), at(1, 0))) is none
}

test "it finds the same span as the plain solver" (sketch: Sketch) {
  route = sketch.route() else return
  expect smallest(route) == model.smallest_span(route)
}
