// Why the moves that the search finds are a climb, and why no climb costs less.
part of excess

spec fn is_at_most(cost: Cost, excess: Int, moves: Int) -> Bool {
  cost.excess < excess or (cost.excess == excess and cost.moves <= moves)
}

// The grip has a way, which costs no more than this.
spec fn is_within(ways: [Way?], grip: Int, excess: Int, moves: Int) -> Bool {
  0 <= grip < ways.size and ways[grip] is some(way) and is_at_most(way.cost, excess, moves)
}

// The grip has no way that costs less than this.
spec fn is_no_cheaper(ways: [Way?], grip: Int, cost: Cost) -> Bool {
  not is_within(ways, grip, cost.excess, cost.moves - 1)
}

spec fn excess_from(ways: [Way?], grip: Int) -> Int {
  if 0 <= grip < ways.size and ways[grip] is some(way) { way.cost.excess } else { 0 }
}

spec fn link_excess(route: Route, climber: Climber, a: Int, b: Int) -> Int {
  excess_of(climber, link_width(route, a, b))
}

// What each step of the search does.

// It's the cheapest unsettled grip, if any of them has a way.
spec fn is_cheapest(ways: [Way?], is_settled: [Bool], found: (Grip, Cost)?) -> Bool {
  ways.size == is_settled.size
    and if found is some((grip, cost)) {
      grip < ways.size
        and not is_settled[grip]
        and ways[grip]?.cost == cost
        and every other in 0..ways.size { is_settled[other] or is_no_cheaper(ways, other, cost) }
    } else {
      every other in 0..ways.size { is_settled[other] or ways[other] is none }
    }
}

// The other grip now goes by way of this one if that's in reach and cheaper, and else is as it was.
spec fn is_offered(
  route: Route,
  climber: Climber,
  limit: Int,
  grip: Int,
  cost: Cost,
  other: Int,
  before: Way?,
  after: Way?,
) -> Bool {
  excess = cost.excess + link_excess(route, climber, grip, other)
  if not is_in_reach(route, limit, grip, other)
      or (before is some(way) and is_at_most(way.cost, excess, cost.moves + 1)) {
    return after == before
  }

  after is some(way)
    and way.next == grip
    and way.cost.excess == excess
    and way.cost.moves == cost.moves + 1
}

// No cost can overflow, as a way has at most one move for each grip that's settled.
spec fn are_bounded(ways: [Way?], settled: Int) -> Bool {
  every grip in 0..ways.size {
    if ways[grip] is some(way) {
      way.cost.moves <= settled and 0 <= way.cost.excess <= (way.cost.moves + 1) * max_excess
    }
  }
}

// No unsettled grip is cheaper than a settled one, so a settled way never changes.
spec fn are_in_order(ways: [Way?], is_settled: [Bool]) -> Bool {
  ways.size == is_settled.size and every a in 0..ways.size {
    every b in 0..ways.size {
      if is_settled[a] and not is_settled[b] {
        ways[a] is some(way) and is_no_cheaper(ways, b, way.cost)
      }
    }
  }
}

// It's a climb: each way can be followed to the finish, and costs what it says.

// The way's next grip is settled and in reach, and its own way is cheaper by just that move.
spec fn leads_on(
  route: Route,
  climber: Climber,
  limit: Int,
  ways: [Way?],
  is_settled: [Bool],
  grip: Int,
  way: Way,
) -> Bool {
  way.next < ways.size == is_settled.size
    and is_settled[way.next]
    and is_in_reach(route, limit, way.next, grip)
    and ways[way.next] is some(rest)
    and way.cost.moves == rest.cost.moves + 1
    and way.cost.excess == rest.cost.excess + link_excess(route, climber, way.next, grip)
}

spec fn are_sound(
  route: Route,
  climber: Climber,
  limit: Int,
  ways: [Way?],
  is_settled: [Bool],
) -> Bool {
  at_finish = excess_of(climber, width(route, route.finish))
  ways.size == is_settled.size == grip_count(route)
    and is_within(ways, left_grip(route.finish.left), at_finish, 0)
    and is_within(ways, right_grip(route, route.finish.right), at_finish, 0)
    and every grip in 0..ways.size {
      if ways[grip] is some(way) {
        way.cost.excess >= at_finish
          and if way.cost.moves == 0 {
            has_grip(route, route.finish, grip) and way.cost.excess == at_finish
          } else {
            leads_on(route, climber, limit, ways, is_settled, grip, way)
          }
      }
    }
}

// It's one of the position's grips, and the other has no cheaper way.
spec fn is_best_grip(route: Route, ways: [Way?], position: Position, grip: Int) -> Bool {
  has_grip(route, position, grip)
    and 0 <= grip < ways.size
    and ways[grip] is some(way)
    and is_no_cheaper(ways, left_grip(position.left), way.cost)
    and is_no_cheaper(ways, right_grip(route, position.right), way.cost)
}

// Nothing costs less: going backward, a climb has to leave the settled grips by one of their links.

spec fn are_relaxed(
  route: Route,
  climber: Climber,
  limit: Int,
  ways: [Way?],
  is_settled: [Bool],
) -> Bool {
  ways.size == is_settled.size and every a in 0..ways.size {
    every b in 0..ways.size {
      if is_settled[a] and is_in_reach(route, limit, a, b) {
        ways[a] is some(way)
          and is_within(
            ways,
            b,
            way.cost.excess + link_excess(route, climber, a, b),
            way.cost.moves + 1,
          )
      }
    }
  }
}

// Some grip that isn't settled has a way that costs no more than this.
spec fn has_unsettled_within(ways: [Way?], is_settled: [Bool], excess: Int, moves: Int) -> Bool {
  any grip in 0..is_settled.size {
    not is_settled[grip] and is_within(ways, grip, excess, moves)
  }
}

// Both grips of a position have ways that cost no more than the rest of its climb, unless the
// search still has to settle a grip that does.
proof fn keeps_up(
  route: Route,
  climber: Climber,
  limit: Int,
  ways: [Way?],
  is_settled: [Bool],
  positions: [Position],
  at: Int,
) {
  require are_sound(route, climber, limit, ways, is_settled),
    are_relaxed(route, climber, limit, ways, is_settled)
  require is_climb(route, positions, limit), 0 <= at < positions.size

  spec excess = total_excess(route, climber, positions[at..])
  spec moves = positions.size - 1 - at
  claim has_unsettled_within(ways, is_settled, excess, moves)
    or (is_within(ways, left_grip(positions[at].left), excess, moves)
      and is_within(ways, right_grip(route, positions[at].right), excess, moves))

  decreases positions.size - at

  first_counts(route, climber, positions, at)
  if moves > 0 {
    keeps_up(route, climber, limit, ways, is_settled, positions, at + 1)
  }
}

proof fn first_counts(route: Route, climber: Climber, positions: [Position], at: Int) {
  require 0 <= at < positions.size
  claim total_excess(route, climber, positions[at..])
    == excess_of(climber, width(route, positions[at]))
      + total_excess(route, climber, positions[at + 1..])
  claim total_excess(route, climber, positions[at + 1..]) >= 0
}

// No climb has less excess than its start.
proof fn start_counts(route: Route, climber: Climber, limit: Int) {
  claim every walk: Walk {
    if is_climb(route, walk.positions, limit) {
      is_no_worse(route, climber, [route.start], walk.positions)
    }
  }
}

proof fn no_climb_undercuts(
  route: Route,
  climber: Climber,
  limit: Int,
  ways: [Way?],
  is_settled: [Bool],
) {
  require are_sound(route, climber, limit, ways, is_settled),
    are_relaxed(route, climber, limit, ways, is_settled)
  require route.start != route.finish
  require not is_settled[left_grip(route.start.left)],
    not is_settled[right_grip(route, route.start.right)]
  claim every walk: Walk {
    if is_climb(route, walk.positions, limit) {
      has_unsettled_within(
        ways,
        is_settled,
        total_excess(route, climber, walk.positions)
          - excess_of(climber, width(route, route.start)),
        walk.positions.size - 2,
      )
    }
  } by {
    keeps_up(route, climber, limit, ways, is_settled, walk.positions, 1)
  }
}
