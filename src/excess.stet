// Finds the sequence of moves that overstretches a climber the least.
import ./climber { Climber }
import ./grid { Squared }
import ./grips { Grip }
import ./route { Position, Route }

// The excess of some positions, in grid steps, and the moves between them. Nothing limits the
// number of holds, so the sum is wider than an Int.
data Cost { excess: i128, moves: Size }

// How to go on from a grip: keep it, and move the other hand to `next`. The cost runs from there to
// the finish.
data Way { cost: Cost, next: Grip }

fn Cost.is_below(self, other: Cost) -> Bool {
  @excess < other.excess or (@excess == other.excess and @moves < other.moves)
}

// Returns the positions from the start to the finish, or none if no climb fits in the limit. Of
// those that do, it has the least excess in all, and then the fewest moves.
pub fn least(route: Route, climber: Climber, limit: Squared) -> List<Position>? {
  if route.stretch(route.start) > limit or route.stretch(route.finish) > limit { return none }
  if route.start == route.finish { return [route.start] }

  // This is Dijkstra's search. It runs backward, so that its ways lead forward.
  var ways = List<Way?>.filled(grips.count(route), none)
  var is_settled = List.filled(grips.count(route), false)
  at_finish = Cost { excess: climber.excess(route.stretch(route.finish)), moves: 0 }
  for grip in [grips.left(route.finish), grips.right(route, route.finish)] {
    ways[grip] = Way { cost: at_finish, next: grip }
  }

  loop {
    (grip, cost) = try cheapest_unsettled(ways, is_settled)
    if grip == grips.left(route.start) or grip == grips.right(route, route.start) {
      return follow(route, ways, grip, cost.moves)
    }

    is_settled[grip] = true
    offer_to_partners(route, climber, limit, grip, cost, edit ways)
  }
}

// Returns none if every grip that has a way is settled.
fn cheapest_unsettled(ways: [Way?], is_settled: [Bool]) -> (Grip, Cost)? {
  require ways.size == is_settled.size

  var cheapest: (Grip, Cost)? = none
  for grip in 0..ways.size {
    if is_settled[grip] { continue }
    way = ways[grip] else continue
    if cheapest is some((_, least)) and not way.cost.is_below(least) { continue }
    cheapest = (grip, way.cost)
  }

  cheapest
}

// Sends each partner by way of this grip, whose own way has this cost, where that's cheaper.
fn offer_to_partners(
  route: Route,
  climber: Climber,
  limit: Squared,
  grip: Grip,
  cost: Cost,
  edit ways: [Way?],
) {
  require grip < ways.size == grips.count(route)

  (first, end) = grips.partners(route, grip)
  for partner in first..end {
    if ways[partner] is some(way) and not cost.is_below(way.cost) { continue }
    stretch = grips.link(route, grip, partner) else continue
    if stretch > limit { continue }
    offer = Cost { excess: cost.excess + climber.excess(stretch), moves: cost.moves + 1 }
    if ways[partner] is some(way) and not offer.is_below(way.cost) { continue }
    ways[partner] = Way { cost: offer, next: grip }
  }
}

// Lists the positions from the start, along the way from one of its grips, which takes this many
// moves. The other grip mustn't have a cheaper way, or the first move could go nowhere.
fn follow(route: Route, ways: [Way?], from: Grip, moves: Size) -> List<Position> {
  var positions: List<Position> = [route.start], grip = from
  for _ in 0..moves {
    way = ways[grip] else panic("a way leads to a grip that has one")
    positions.push(grips.position(route, grip, way.next))
    grip = way.next
  }

  positions.push(route.finish)
  positions
}
