// Why the moves that the search finds are a climb, and why no climb has fewer.
part of moves

// The grip has a way, of at most this many moves.
spec fn is_within(ways: [Way?], grip: Int, moves: Int) -> Bool {
  0 <= grip < ways.size and ways[grip] is some(way) and way.moves <= moves
}

spec fn starts_within(route: Route, ways: [Way?], moves: Int) -> Bool {
  is_within(ways, left_grip(route.start.left), moves)
    or is_within(ways, right_grip(route, route.start.right), moves)
}

// The way's next grip is in reach, and one move nearer to the finish.
spec fn leads_on(route: Route, span: Int, ways: [Way?], grip: Int, way: Way) -> Bool {
  is_in_reach(route, span, way.next, grip)
    and way.next < ways.size
    and ways[way.next]?.moves == way.moves - 1
}

// Every way can be followed to one of the finish's grips, in at most this many moves.
spec fn are_sound(route: Route, span: Int, ways: [Way?], moves: Int) -> Bool {
  ways.size == grip_count(route)
    and is_within(ways, left_grip(route.finish.left), 0)
    and is_within(ways, right_grip(route, route.finish.right), 0)
    and every grip in 0..ways.size {
      if ways[grip] is some(way) {
        way.moves <= moves
          and if way.moves == 0 {
            has_grip(route, route.finish, grip)
          } else {
            leads_on(route, span, ways, grip, way)
          }
      }
    }
}

// No way of up to this many moves has been missed.
spec fn are_complete(route: Route, span: Int, ways: [Way?], moves: Int) -> Bool {
  every a in 0..ways.size {
    every b in 0..ways.size {
      if ways[a] is some(way) and way.moves < moves and is_in_reach(route, span, a, b) {
        is_within(ways, b, way.moves + 1)
      }
    }
  }
}

// The ways are those from before, and new ones that take one more than this many moves.
spec fn only_adds(route: Route, span: Int, before: [Way?], after: [Way?], moves: Int) -> Bool {
  before.size == after.size and every grip in 0..after.size {
    after[grip] == before[grip]
      or (before[grip] is none
        and after[grip] is some(way)
        and way.moves == moves + 1
        and leads_on(route, span, before, grip, way))
  }
}

spec fn partners_have_ways(route: Route, span: Int, ways: [Way?], grip: Int) -> Bool {
  every other in 0..ways.size {
    if is_in_reach(route, span, grip, other) { ways[other] is not none }
  }
}

// Both grips of a position have ways that are as short as the rest of its climb.
proof fn keeps_up(
  route: Route,
  span: Int,
  ways: [Way?],
  moves: Int,
  positions: [Position],
  remaining: Int,
) {
  require are_sound(route, span, ways, moves), are_complete(route, span, ways, moves)
  require is_climb(route, positions, span), 0 <= remaining <= moves, remaining < positions.size

  spec position = positions[positions.size - 1 - remaining]
  claim is_within(ways, left_grip(position.left), remaining)
  claim is_within(ways, right_grip(route, position.right), remaining)

  decreases remaining

  if remaining > 0 { keeps_up(route, span, ways, moves, positions, remaining - 1) }
}

proof fn no_climb_is_shorter(route: Route, span: Int, ways: [Way?], moves: Int) {
  require are_sound(route, span, ways, moves), are_complete(route, span, ways, moves)
  require route.start != route.finish, not starts_within(route, ways, moves - 1)
  claim every walk: Walk {
    if is_climb(route, walk.positions, span) { walk.positions.size >= moves + 2 }
  } by {
    if walk.positions.size < moves + 2 {
      keeps_up(route, span, ways, moves, walk.positions, walk.positions.size - 2)
    }
  }
}

// Once a level adds nothing, the ways are complete for a climb of any length.
proof fn no_climb_at_all(route: Route, span: Int, ways: [Way?], moves: Int) {
  require are_sound(route, span, ways, moves), are_complete(route, span, ways, moves + 1)
  require not starts_within(route, ways, moves)
  claim every walk: Walk { not is_climb(route, walk.positions, span) } by {
    if is_climb(route, walk.positions, span) {
      keeps_up(
        route,
        span,
        ways,
        moves + walk.positions.size,
        walk.positions,
        walk.positions.size - 1,
      )
    }
  }
}
