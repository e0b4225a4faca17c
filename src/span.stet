// Finds the smallest span that finishes a route.
import ./grid { Squared }
import ./grips { Grip }
import ./route { Route }

// This is more than any squared distance.
const unreached = Int.max_value()

// Returns the smallest span, squared, or none if no span finishes the route.
//
// This is Dijkstra's search, where a path costs as much as its widest link. Nearly every left grip
// is linked to every right one, so scanning for the next grip is faster than keeping a heap.
pub fn smallest(route: Route) -> Squared? {
  var needs = List.filled(grips.count(route), unreached)
  var is_settled = List.filled(grips.count(route), false)
  needs[grips.left(route.start)] = route.stretch(route.start)
  needs[grips.right(route, route.start)] = route.stretch(route.start)

  loop {
    grip = try cheapest_unsettled(needs, is_settled)

    // Once the left hand is in place, one move of the right hand finishes the route.
    if grip == grips.left(route.finish) { return max(needs[grip], route.stretch(route.finish)) }
    is_settled[grip] = true
    reach_from(route, grip, edit needs)
  }
}

// Returns none if every grip that has been reached is settled.
fn cheapest_unsettled(needs: [Int], is_settled: [Bool]) -> Grip? {
  require needs.size == is_settled.size

  var cheapest: Grip? = none, least = unreached
  for grip, need in needs {
    if need < least and not is_settled[grip] {
      cheapest = grip
      least = need
    }
  }

  cheapest
}

// Lowers the span that each partner needs, where it's less by way of this grip.
fn reach_from(route: Route, grip: Grip, edit needs: [Int]) {
  require grip < needs.size == grips.count(route)

  so_far = needs[grip]
  (first, end) = grips.partners(route, grip)
  for partner in first..end {
    if needs[partner] <= so_far { continue }
    stretch = grips.link(route, grip, partner) else continue
    needs[partner] = min(needs[partner], max(so_far, stretch))
  }
}
