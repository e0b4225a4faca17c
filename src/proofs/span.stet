// Why the span that the search finds is enough, and why nothing smaller is.
part of span

spec fn need_by_way_of(route: Route, needs: [Int], grip: Int, other: Int) -> Int {
  if not (0 <= grip < needs.size and 0 <= other < needs.size) { return 0 }
  if not are_linked(route, grip, other) { return needs[other] }
  min(needs[other], max(needs[grip], link_width(route, grip, other)))
}

// It's enough: each need is the span of some attempt that gets to its grip.

spec fn are_enough(route: Route, needs: [Int]) -> Bool {
  every grip in 0..needs.size {
    needs[grip] == unreached
      or (0 <= needs[grip] <= grid.max_squared and is_reachable(route, grip, needs[grip]))
  }
}

// Nothing smaller is enough: a climb has to leave the settled grips by one of their links.

spec fn are_relaxed(route: Route, needs: [Int], is_settled: [Bool]) -> Bool {
  needs.size == is_settled.size == grip_count(route)
    and needs[left_grip(route.start.left)] <= width(route, route.start)
    and needs[right_grip(route, route.start.right)] <= width(route, route.start)
    and every a in 0..needs.size {
      every b in 0..needs.size {
        if is_settled[a] and are_linked(route, a, b) {
          needs[b] <= max(needs[a], link_width(route, a, b))
        }
      }
    }
}

// If every unsettled grip needs more than an attempt's span, the attempt stays on settled grips.
proof fn stays_settled(
  route: Route,
  needs: [Int],
  is_settled: [Bool],
  positions: [Position],
  span: Int,
  at: Int,
) {
  require are_relaxed(route, needs, is_settled), is_attempt(route, positions, span)
  require every grip in 0..needs.size { is_settled[grip] or needs[grip] > min(span, unreached - 1) }
  require 0 <= at < positions.size
  claim needs[left_grip(positions[at].left)] <= min(span, unreached - 1)
  claim needs[right_grip(route, positions[at].right)] <= min(span, unreached - 1)
  decreases at

  if at > 0 {
    stays_settled(route, needs, is_settled, positions, span, at - 1)
  }
}

proof fn no_climb_undercuts(route: Route, needs: [Int], is_settled: [Bool]) {
  require are_relaxed(route, needs, is_settled), not is_settled[left_grip(route.finish.left)]
  claim every walk: Walk {
    every span: Int {
      if is_climb(route, walk.positions, span) {
        any grip in 0..needs.size {
          not is_settled[grip] and needs[grip] <= min(span, unreached - 1)
        }
      }
    }
  } by {
    if every grip in 0..needs.size { is_settled[grip] or needs[grip] > min(span, unreached - 1) } {
      stays_settled(route, needs, is_settled, walk.positions, span, walk.positions.size - 1)
    }
  }
}
