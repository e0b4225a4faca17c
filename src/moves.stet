// Finds the shortest sequence of moves for a climber with a given span.
import ./grid { Squared }
import ./grips { Grip, grip_count, has_grip, is_in_reach, left_grip, right_grip }
import ./route { Position, Route, Walk, can_hold, is_attempt, is_climb }

part proofs/moves

// How to go on from a grip: keep it, and move the other hand to `next`. After `moves` such moves,
// one hand is on its finishing hold.
data Way { moves: Size, next: Grip }

// Returns the positions from the start to the finish, or none if the span is too small. Among
// sequences of one length, the order of the holds decides.
pub fn fewest(route: Route, span: Squared) -> List<Position>? {
  claim terminates
  claim if result is some(positions) { is_climb(route, positions, span) }

  // If there's any climb within the span, it finds one that's no longer.
  claim every walk: Walk {
    if is_climb(route, walk.positions, span) {
      result is some(positions) and positions.size <= walk.positions.size
    }
  }

  if route.stretch(route.start) > span or route.stretch(route.finish) > span { return none }
  if route.start == route.finish { return [route.start] }

  // This is a breadth-first search. It runs backward, so that its ways lead forward.
  var ways = List<Way?>.filled(grips.count(route), none)
  for grip in [grips.left(route.finish.left), grips.right(route, route.finish.right)] {
    ways[grip] = Way { moves: 0, next: grip }
  }

  var moves = 0
  loop {
    // Each way of up to `moves` moves has been found, and the start has none that's shorter.
    invariant are_sound(route, span, ways, moves)
      and are_complete(route, span, ways, moves)
      and not starts_within(route, ways, moves - 1)
    invariant 0 <= moves <= ways.count(way => way is not none)
    decreases ways.count(way => way is none)

    proof no_climb_is_shorter(route, span, ways, moves)
    for grip in [grips.left(route.start.left), grips.right(route, route.start.right)] {
      if ways[grip] is not none { return follow(route, proof_only(span), ways, grip, moves) }
    }

    if not add_level(route, span, moves, edit ways) {
      proof no_climb_at_all(route, span, ways, moves)
      return none
    }

    moves += 1
  }
}

// Gives a way to each new partner of the grips whose ways take this many moves. Returns false if
// there are no new ones.
fn add_level(route: Route, span: Squared, moves: Size, edit ways: [Way?]) -> Bool {
  require ways.size == grips.count(route)
  claim only_adds(route, span, old ways, ways, moves)
  claim every grip in 0..ways.size {
    if (old ways)[grip]?.moves == moves { partners_have_ways(route, span, ways, grip) }
  }

  claim if result {
    ways.count(way => way is none) < (old ways).count(way => way is none)
  } else {
    ways == old ways
  }

  var has_added = false
  for grip in 0..ways.size {
    invariant only_adds(route, span, old ways, ways, moves)
    invariant every done in 0..grip {
      if (old ways)[done]?.moves == moves { partners_have_ways(route, span, ways, done) }
    }

    invariant if has_added {
      ways.count(way => way is none) < (old ways).count(way => way is none)
    } else {
      ways == old ways
    }

    if ways[grip]?.moves == moves
        and add_partners(route, span, Way { moves: moves + 1, next: grip }, edit ways) {
      has_added = true
    }
  }

  has_added
}

// Gives this way to each grip that has none, and is in reach of the way's next grip. Returns false
// if there's no such grip.
fn add_partners(route: Route, span: Squared, way: Way, edit ways: [Way?]) -> Bool {
  require way.next < ways.size == grips.count(route)
  claim every grip in 0..ways.size {
    ways[grip]
      == if (old ways)[grip] is none and is_in_reach(route, span, way.next, grip) {
        some(way)
      } else {
        (old ways)[grip]
      }
  }

  claim if result {
    ways.count(each => each is none) < (old ways).count(each => each is none)
  } else {
    ways == old ways
  }

  var has_added = false
  (first, end) = grips.partners(route, way.next)
  for partner in first..end {
    if ways[partner] is not none { continue }
    if grips.link(route, way.next, partner) is some(stretch) and stretch <= span {
      ways[partner] = way
      has_added = true
    }
  }

  has_added
}

// Lists the positions from the start, along the way from one of its grips, which takes this many
// moves. The other grip mustn't have a shorter way, or the first move could go nowhere.
//
// excess.stet has the same loop over its own kind of Way. They're kept apart because each loop's
// invariants are the proof for its search: this one counts moves, and that one adds up excess too.
fn follow(
  route: Route,
  span: ProofOnly<Int>,
  ways: [Way?],
  from: Grip,
  moves: Size,
) -> List<Position> {
  proved require route.start != route.finish
  proved require can_hold(route, route.start, span) and can_hold(route, route.finish, span)
  proved require are_sound(route, span, ways, moves) and not starts_within(route, ways, moves - 1)
  proved require has_grip(route, route.start, from) and is_within(ways, from, moves)
  claim is_climb(route, result, span) and result.size == moves + 2

  var positions: List<Position> = [route.start], grip = from
  for done in 0..moves {
    invariant positions.size == done + 1 and is_attempt(route, positions, span)
    invariant grip < ways.size and ways[grip]?.moves == moves - done
    invariant has_grip(route, positions[done], grip)
    invariant not is_within(ways, left_grip(positions[done].left), moves - done - 1)
    invariant not is_within(ways, right_grip(route, positions[done].right), moves - done - 1)
    invariant done == 0 or positions[done] != route.finish

    way = ways[grip] else panic("a way leads to a grip that has one")
    positions.push(grips.position(route, grip, way.next))
    grip = way.next
  }

  positions.push(route.finish)
  positions
}
