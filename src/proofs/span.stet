// Why the span that the search finds is enough, and why nothing smaller is.
part of span

spec fn need_by_way_of(route: Route, needs: [Int], grip: Int, other: Int) -> Int {
  if not (0 <= grip < needs.size and 0 <= other < needs.size) { return 0 }
  if not are_linked(route, grip, other) { return needs[other] }
  min(needs[other], max(needs[grip], link_width(route, grip, other)))
}

// It's enough: each need is the span of some attempt that gets to its grip.

spec fn ends_on(route: Route, positions: [Position], grip: Int, span: Int) -> Bool {
  is_attempt(route, positions, span) and has_grip(route, positions[positions.size - 1], grip)
}

spec fn is_reachable(route: Route, grip: Int, span: Int) -> Bool {
  opaque
  any walk: Walk { ends_on(route, walk.positions, grip, span) }
}

spec fn are_enough(route: Route, needs: [Int]) -> Bool {
  every grip in 0..needs.size {
    needs[grip] == unreached
      or (0 <= needs[grip] <= grid.max_squared and is_reachable(route, grip, needs[grip]))
  }
}

// An attempt that ends in a position shows that both of its grips are reachable.
proof fn witness(route: Route, walk: Walk, span: Int) {
  require is_attempt(route, walk.positions, span)

  spec last = walk.positions[walk.positions.size - 1]
  claim is_reachable(route, last.left, span)
  claim is_reachable(route, route.holds.size + last.right, span)
  claim if last == route.finish {
    any climb: Walk { is_climb(route, climb.positions, span) }
  }
}

proof fn start_is_reachable(route: Route) {
  spec span = width(route, route.start)
  claim is_reachable(route, route.start.left, span)
  claim is_reachable(route, route.holds.size + route.start.right, span)

  witness(route, Walk { positions: [route.start] }, span)
}

// A climber who can get to a grip can keep it, and go on to any position that has it and fits.
proof fn move_other_hand(route: Route, grip: Int, so_far: Int, to: Position, span: Int) {
  require is_reachable(route, grip, so_far), so_far <= span
  require has_grip(route, to, grip), can_hold(route, to, span)

  spec arrives = is_reachable(route, to.left, span)
    and is_reachable(route, route.holds.size + to.right, span)
    and (to != route.finish or any climb: Walk { is_climb(route, climb.positions, span) })
  claim arrives

  prove every walk: Walk {
    if ends_on(route, walk.positions, grip, so_far) { arrives }
  } by {
    if walk.positions[walk.positions.size - 1] == to {
      witness(route, walk, span)
    } else {
      witness(route, Walk { positions: walk.positions + [to] }, span)
    }
  }
}

proof fn partners_are_reachable(route: Route, grip: Int, so_far: Int) {
  require is_reachable(route, grip, so_far)
  claim every other in 0..2 * route.holds.size {
    if are_linked(route, grip, other) {
      is_reachable(route, other, max(so_far, link_width(route, grip, other)))
    }
  } by {
    move_other_hand(
      route,
      grip,
      so_far,
      grips.pair(route, grip, other),
      max(so_far, link_width(route, grip, other)),
    )
  }
}

// Nothing smaller is enough: a climb has to leave the settled grips by one of their links.

spec fn are_relaxed(route: Route, needs: [Int], is_settled: [Bool]) -> Bool {
  needs.size == is_settled.size == 2 * route.holds.size
    and needs[route.start.left] <= width(route, route.start)
    and needs[route.holds.size + route.start.right] <= width(route, route.start)
    and every a in 0..needs.size {
      every b in 0..needs.size {
        if is_settled[a] and are_linked(route, a, b) {
          needs[b] <= max(needs[a], link_width(route, a, b))
        }
      }
    }
}

// If every unsettled grip needs more than an attempt's span, the attempt stays on settled grips.
proof fn stays_settled(
  route: Route,
  needs: [Int],
  is_settled: [Bool],
  positions: [Position],
  span: Int,
  at: Int,
) {
  require are_relaxed(route, needs, is_settled), is_attempt(route, positions, span)
  require every grip in 0..needs.size { is_settled[grip] or needs[grip] > min(span, unreached - 1) }
  require 0 <= at < positions.size
  claim needs[positions[at].left] <= min(span, unreached - 1)
  claim needs[route.holds.size + positions[at].right] <= min(span, unreached - 1)
  decreases at

  if at > 0 {
    stays_settled(route, needs, is_settled, positions, span, at - 1)
  }
}

proof fn no_climb_undercuts(route: Route, needs: [Int], is_settled: [Bool]) {
  require are_relaxed(route, needs, is_settled), not is_settled[route.finish.left]
  claim every walk: Walk {
    every span: Int {
      if is_climb(route, walk.positions, span) {
        any grip in 0..needs.size {
          not is_settled[grip] and needs[grip] <= min(span, unreached - 1)
        }
      }
    }
  } by {
    if every grip in 0..needs.size { is_settled[grip] or needs[grip] > min(span, unreached - 1) } {
      stays_settled(route, needs, is_settled, walk.positions, span, walk.positions.size - 1)
    }
  }
}
