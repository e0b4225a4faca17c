// Finds the sequence of moves that overstretches a climber the least.
import ./climber { Climber, excess_of, max_excess, total_excess }
import ./grid { Squared }
import ./grips { Grip, grip_count, has_grip, is_in_reach, left_grip, link_width, right_grip }
import ./route { Position, Route, Walk, can_hold, is_attempt, is_climb, width }

part proofs/excess

// The excess of some positions, in grid steps, and the moves between them. Nothing limits the
// number of holds, so the sum is wider than an Int.
data Cost { excess: i128, moves: Size }

// How to go on from a grip: keep it, and move the other hand to `next`. The cost runs from there to
// the finish.
data Way { cost: Cost, next: Grip }

fn Cost.is_below(self, other: Cost) -> Bool {
  @excess < other.excess or (@excess == other.excess and @moves < other.moves)
}

// Returns the positions from the start to the finish, or none if no climb fits in the limit. Of
// those that do, it has the least excess in all, and then the fewest moves.
pub fn least(route: Route, climber: Climber, limit: Squared) -> List<Position>? {
  claim terminates
  claim never panics
  claim if result is some(positions) { is_climb(route, positions, limit) }

  // If there's any climb within the limit, it finds one that's no worse.
  claim every walk: Walk {
    if is_climb(route, walk.positions, limit) {
      result is some(positions) and is_no_worse(route, climber, positions, walk.positions)
    }
  }

  proof start_counts(route, climber, limit)
  if route.stretch(route.start) > limit or route.stretch(route.finish) > limit { return none }
  if route.start == route.finish { return [route.start] }

  // This is Dijkstra's search. It runs backward, so that its ways lead forward.
  var ways = List<Way?>.filled(grips.count(route), none)
  var is_settled = List.filled(grips.count(route), false)
  at_finish = Cost { excess: climber.excess(route.stretch(route.finish)), moves: 0 }
  for grip in [grips.left(route.finish.left), grips.right(route, route.finish.right)] {
    ways[grip] = Way { cost: at_finish, next: grip }
  }

  loop {
    // Each way leads to the finish, and no link from a settled grip can make one cheaper.
    invariant are_sound(route, climber, limit, ways, is_settled)
    invariant are_relaxed(route, climber, limit, ways, is_settled)
    invariant are_in_order(ways, is_settled)
      and are_bounded(ways, is_settled.count(settled => settled))
    invariant not is_settled[left_grip(route.start.left)]
      and not is_settled[right_grip(route, route.start.right)]
    decreases is_settled.count(settled => not settled)

    proof no_climb_undercuts(route, climber, limit, ways, is_settled)
    (grip, cost) = try cheapest_unsettled(ways, is_settled)
    if grip == grips.left(route.start.left) or grip == grips.right(route, route.start.right) {
      return follow(
        route,
        proof_only(climber),
        proof_only(limit),
        ways,
        proof_only(is_settled),
        grip,
        cost.moves,
      )
    }

    is_settled[grip] = true
    offer_to_partners(route, climber, limit, grip, cost, edit ways)
  }
}

// Returns none if every grip that has a way is settled.
fn cheapest_unsettled(ways: [Way?], is_settled: [Bool]) -> (Grip, Cost)? {
  require ways.size == is_settled.size
  claim is_cheapest(ways, is_settled, result)

  var cheapest: (Grip, Cost)? = none
  for grip in 0..ways.size {
    if is_settled[grip] { continue }
    way = ways[grip] else continue
    if cheapest is some((_, least)) and not way.cost.is_below(least) { continue }
    cheapest = (grip, way.cost)
  }

  cheapest
}

// Sends each partner by way of this grip, whose own way has this cost, where that's cheaper.
fn offer_to_partners(
  route: Route,
  climber: Climber,
  limit: Squared,
  grip: Grip,
  cost: Cost,
  edit ways: [Way?],
) {
  require grip < ways.size == grips.count(route)
  proved require 0 <= cost.excess <= (cost.moves + 1) * max_excess and cost.moves <= ways.size
  claim never panics
  claim every other in 0..ways.size {
    is_offered(route, climber, limit, grip, cost, other, (old ways)[other], ways[other])
  }

  (first, end) = grips.partners(route, grip)
  for partner in first..end {
    if ways[partner] is some(way) and not cost.is_below(way.cost) { continue }
    stretch = grips.link(route, grip, partner) else continue
    if stretch > limit { continue }
    offer = Cost { excess: cost.excess + climber.excess(stretch), moves: cost.moves + 1 }
    if ways[partner] is some(way) and not offer.is_below(way.cost) { continue }
    ways[partner] = Way { cost: offer, next: grip }
  }
}

// Lists the positions from the start, along the way from one of its grips, which takes this many
// moves. The other grip mustn't have a cheaper way, or the first move could go nowhere.
//
// This is the loop of `follow` in moves.stet, which says why there are two.
fn follow(
  route: Route,
  climber: ProofOnly<Climber>,
  limit: ProofOnly<Int>,
  ways: [Way?],
  is_settled: ProofOnly<List<Bool>>,
  from: Grip,
  moves: Size,
) -> List<Position> {
  proved require route.start != route.finish
  proved require can_hold(route, route.start, limit) and can_hold(route, route.finish, limit)
  proved require are_sound(route, climber, limit, ways, is_settled) and moves <= ways.size
  proved require is_best_grip(route, ways, route.start, from) and ways[from]?.cost.moves == moves
  claim never panics
  claim is_climb(route, result, limit) and result.size == moves + 2
  claim total_excess(route, climber, result)
    == excess_of(climber, width(route, route.start)) + excess_from(ways, from)

  var positions: List<Position> = [route.start], grip = from
  for done in 0..moves {
    invariant positions.size == done + 1 and is_attempt(route, positions, limit)
    invariant is_best_grip(route, ways, positions[done], grip)
      and ways[grip]?.cost.moves == moves - done
    invariant done == 0 or positions[done] != route.finish
    invariant total_excess(route, climber, positions) + excess_from(ways, grip)
      == excess_of(climber, width(route, route.start)) + excess_from(ways, from)

    way = ways[grip] else panic("a way leads to a grip that has one")
    positions.push(grips.position(route, grip, way.next))
    grip = way.next
  }

  positions.push(route.finish)
  positions
}

// The first has less excess in all than the second, or as much and no more moves.
pub spec fn is_no_worse(route: Route, climber: Climber, a: [Position], b: [Position]) -> Bool {
  total_excess(route, climber, a) < total_excess(route, climber, b)
    or (total_excess(route, climber, a) == total_excess(route, climber, b) and a.size <= b.size)
}
