// Finds the smallest span that finishes a route.
import ./grid { Squared }
import ./grips { Grip, are_linked, grip_count, is_reachable, left_grip, link_width, right_grip }
import ./route { Position, Route, Walk, is_attempt, is_climb, width }

part proofs/span

// This is more than any squared distance.
const unreached = Int.max_value()

// Returns the smallest span, squared, or none if no span finishes the route.
//
// This is Dijkstra's search, where a path costs as much as its widest link. Nearly every left grip
// is linked to every right one, so scanning for the next grip is faster than keeping a heap.
pub fn smallest(route: Route) -> Squared? {
  claim terminates

  // Some climb fits in the span.
  claim if result is some(span) {
    any walk: Walk { is_climb(route, walk.positions, span) }
  }

  // None fits in a smaller one, or in any span at all if there's no result.
  claim every walk: Walk {
    every other: Int {
      if is_climb(route, walk.positions, other) { result is some(span) and span <= other }
    }
  }

  var needs = List.filled(grips.count(route), unreached)
  var is_settled = List.filled(grips.count(route), false)
  needs[grips.left(route.start.left)] = route.stretch(route.start)
  needs[grips.right(route, route.start.right)] = route.stretch(route.start)

  proof grips.start_is_reachable(route)
  loop {
    // Each need is a span that gets to its grip, and no link from a settled grip can lower one.
    invariant are_enough(route, needs) and are_relaxed(route, needs, is_settled)
    invariant every a in 0..needs.size {
      every b in 0..needs.size {
        if is_settled[a] and not is_settled[b] { needs[a] <= needs[b] }
      }
    }

    decreases is_settled.count(settled => not settled)

    proof no_climb_undercuts(route, needs, is_settled)
    grip = try cheapest_unsettled(needs, is_settled)

    // Once the left hand is in place, one move of the right hand finishes the route.
    if grip == grips.left(route.finish.left) {
      span = max(needs[grip], route.stretch(route.finish))
      proof grips.move_other_hand(route, grip, needs[grip], route.finish, span)
      return span
    }

    is_settled[grip] = true
    proof grips.partners_are_reachable(route, grip, needs[grip])
    reach_from(route, grip, edit needs)
  }
}

// Returns none if every grip that has been reached is settled.
fn cheapest_unsettled(needs: [Int], is_settled: [Bool]) -> Grip? {
  require needs.size == is_settled.size
  claim if result is some(grip) {
    grip < needs.size and needs[grip] < unreached and not is_settled[grip]
  }

  claim every other in 0..needs.size {
    is_settled[other] or needs[other] >= if result is some(grip) { needs[grip] } else { unreached }
  }

  var cheapest: Grip? = none, least = unreached
  for grip, need in needs {
    invariant if cheapest is some(found) {
      found < grip and needs[found] == least
    } else {
      least == unreached
    }

    if need < least and not is_settled[grip] {
      cheapest = grip
      least = need
    }
  }

  cheapest
}

// Lowers the span that each partner needs, where it's less by way of this grip.
fn reach_from(route: Route, grip: Grip, edit needs: [Int]) {
  require grip < needs.size == grips.count(route)
  claim every other in 0..needs.size {
    needs[other] == need_by_way_of(route, old needs, grip, other)
  }

  so_far = needs[grip]
  (first, end) = grips.partners(route, grip)
  for partner in first..end {
    if needs[partner] <= so_far { continue }
    stretch = grips.link(route, grip, partner) else continue
    needs[partner] = min(needs[partner], max(so_far, stretch))
  }
}
