import ./model
import ./small_routes { Sketch, at, jug, mono, route_of }

fn verdict_for(route: Route, span: climber.Steps) -> Verdict {
  check(route, Climber { span }) else panic("the test's route can be finished")
}

test "a climber who finishes may take fewer moves, and a wider stretch, than the smallest span" {
  found = verdict_for(route_of([jug(0, 0), jug(0, 1), jug(0, 2)], at(0, 0), at(2, 2)), 3)
  positions: List<Position> = [at(0, 0), at(0, 2), at(2, 2)]
  expect found.outcome == :finishes(2)
  expect found.squared_minimum == 1 and found.shown == Sequence { positions, widest: 1 }
}

test "the start and the finish count as too wide, and the widest is the first of equals" {
  found = verdict_for(route_of([jug(0, 0), jug(0, 3)], at(0, 1), at(1, 0)), 1)
  expect found.outcome == :falls_short(2, 4) and found.shown.widest == 0
}

test "a climber can reach every hold and still not finish" {
  found = verdict_for(route_of([jug(0, 0), jug(0, 1), jug(0, 2)], at(0, 0), at(0, 2)), 1)
  expect found.outcome == :falls_short(1, 1) and found.out_of_reach == []
}

test "an impossible route has no verdict" {
  swap = route_of([mono(0, 0), mono(1, 0)], at(0, 1), at(1, 0))
  expect check(swap, Climber { span: each(0, 500) }) is none
}

test "the smallest span finishes once it's rounded up, and a step less doesn't" (sketch: Sketch) {
  route = sketch.route() else return
  printed = model.rounded_up(model.smallest_span(route) else return)
  expect verdict_for(route, printed).outcome == :finishes(0)
  if printed > 0 {
    expect verdict_for(route, printed - 1).outcome is :falls_short(_, _)
  }
}
