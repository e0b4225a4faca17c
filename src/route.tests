const holds: List<Hold> = [
  Hold { name: "jug", panel: "p", point: Point { x: 0, y: 0, z: 0 }, is_single_hand: false },
  Hold { name: "mono", panel: "p", point: Point { x: 1, y: 2, z: 2 }, is_single_hand: true },
]

const apart = Position { left: 0, right: 1 }
const both_on_jug = Position { left: 0, right: 0 }
const both_on_mono = Position { left: 1, right: 1 }

test "a route may start or finish matched on an ordinary hold" {
  expect Route(holds, both_on_jug, apart).start == both_on_jug
  expect Route(holds, apart, both_on_jug).finish == both_on_jug
}

test "a route can't start or finish matched on a single-hand hold" {
  expect Route(holds, both_on_mono, apart) fails :at_start
  expect Route(holds, apart, both_on_mono) fails :at_finish
}

test "a stretch is the squared distance between the hands" {
  route = Route(holds, apart, apart)
  expect route.stretch(apart) == 9 and route.stretch(both_on_jug) == 0
}
