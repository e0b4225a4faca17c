import ./model
import ./small_routes { Sketch, SquaredSpan, at, jug, mono, route_of }

test "a longer way round is taken if it has less excess" {
  ladder = route_of([jug(0, 0), jug(0, 2), jug(0, 4)], at(0, 0), at(2, 2))
  expect least(ladder, Climber { span: 1 }, 16) == [at(0, 0), at(0, 1), at(2, 1), at(2, 2)]
}

test "where the excess ties, the fewest moves win" {
  ladder = route_of([jug(0, 0), jug(0, 2), jug(0, 4)], at(0, 0), at(2, 2))
  expect least(ladder, Climber { span: 0 }, 16) == [at(0, 0), at(0, 2), at(2, 2)]
}

test "no position is wider than the limit, even to save excess" {
  route = route_of([jug(0, 0), jug(2, 2), jug(0, 4)], at(0, 0), at(2, 2))
  expect least(route, Climber { span: 1 }, 16) == [at(0, 0), at(0, 2), at(2, 2)]
  expect least(route, Climber { span: 1 }, 8) == [at(0, 0), at(0, 1), at(2, 1), at(2, 2)]
  expect least(route, Climber { span: 1 }, 7) is none
}

test "a route that starts at its finish takes no moves" {
  route = route_of([mono(0, 0), mono(0, 2)], at(0, 1), at(0, 1))
  expect least(route, Climber { span: 1 }, 4) == [at(0, 1)]
}

// Most stretches are too wide for so short a span, so most routes have some excess.
type ShortSpanSteps = Int where 0 <= it <= 3

test "the excess and the moves are the plain solver's" (
  sketch: Sketch,
  span: ShortSpanSteps,
  limit: SquaredSpan,
) {
  route = sketch.route() else return
  for tried in [limit, model.smallest_span(route) else limit] {
    found = least(route, Climber { span }, tried)
    expect found.map(positions => (model.total_excess(route, positions, span), positions.size - 1))
      == model.least_excess(route, span, tried)
    if found is some(positions) { expect model.is_climb(route, positions, tried) }
  }
}
