import ./model
import ./small_routes { Sketch, SquaredSpan, at, jug, mono, route_of }

test "a longer span skips holds" {
  ladder = route_of([jug(0, 0), jug(0, 1), jug(0, 2)], at(0, 0), at(2, 2))
  expect fewest(ladder, 0) is none
  expect fewest(ladder, 1) == [at(0, 0), at(0, 1), at(2, 1), at(2, 2)]
  expect fewest(ladder, 4) == [at(0, 0), at(0, 2), at(2, 2)]
}

test "a route that starts at its finish takes no moves" {
  route = route_of([jug(0, 0), jug(0, 1)], at(0, 1), at(0, 1))
  expect fewest(route, 1) == [at(0, 1)]
  expect fewest(route, 0) is none
}

test "hands swap by matching on the hold that allows it" {
  route = route_of([mono(0, 0), jug(0, 1)], at(0, 1), at(1, 0))
  expect fewest(route, 1) == [at(0, 1), at(1, 1), at(1, 0)]
}

test "the moves are a climb, and as few as the plain solver's" (sketch: Sketch, span: SquaredSpan) {
  route = sketch.route() else return
  for tried in [span, model.smallest_span(route) else span] {
    found = fewest(route, tried)
    expect found.map(positions => positions.size - 1) == model.fewest_moves(route, tried)
    if found is some(positions) { expect model.is_climb(route, positions, tried) }
  }
}
