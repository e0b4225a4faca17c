import ./model
import ./route { Position }
import ./small_routes { Sketch, at, jug, mono, route_of }

test "the widest stretch is the first of equals" {
  ladder = route_of([jug(0, 0), jug(0, 1), jug(0, 3), jug(2, 3)], at(0, 1), at(3, 3))
  positions: List<Position> = [at(0, 1), at(2, 1), at(2, 3), at(3, 3)]
  expect solve(ladder) == Solution { squared_minimum: 4, shown: Sequence { positions, widest: 1 } }
}

fn check_against_model(route: Route) {
  outcome = solve(route)
  expect (outcome is none) == (model.fewest_moves(route, Int.max_value()) is none)
  found = outcome else return
  expect model.is_climb(route, found.shown.positions, found.squared_minimum)
  expect model.fewest_moves(route, found.squared_minimum - 1) is none
  expect model.width(route, found.shown.positions[found.shown.widest]) == found.squared_minimum
}

test "a solution works, and nothing smaller does" (sketch: Sketch) {
  check_against_model(sketch.route() else return)
}

// Generated routes are hardly ever impossible, and two of these are.
test "every route on one to three holds in a line" {
  holds = List.filled_by(each(1..=3), i => {
    if each(false, true) { mono(0, i * i) } else { jug(0, i * i) }
  })

  start = at(each(0..holds.size), each(0..holds.size))
  finish = at(each(0..holds.size), each(0..holds.size))
  if [start, finish].any(end => end.left == end.right and holds[end.left].is_single_hand) { return }
  check_against_model(route_of(holds, start, finish))
}
