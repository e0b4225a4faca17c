// Finds the shortest sequence of moves for a climber with a given span.
import ./grid { Squared }
import ./grips { Grip }
import ./route { Position, Route }

// How to go on from a grip: keep it, and move the other hand to `next`. After `moves` such moves,
// one hand is on its finishing hold.
data Way { moves: Size, next: Grip }

// Returns the positions from the start to the finish, or none if the span is too small. Among
// sequences of one length, the order of the holds decides.
pub fn fewest(route: Route, span: Squared) -> List<Position>? {
  if route.stretch(route.start) > span or route.stretch(route.finish) > span { return none }
  if route.start == route.finish { return [route.start] }

  // This is a breadth-first search. It runs backward, so that its ways lead forward.
  var ways = List<Way?>.filled(grips.count(route), none)
  for grip in [grips.left(route.finish), grips.right(route, route.finish)] {
    ways[grip] = Way { moves: 0, next: grip }
  }

  var moves = 0
  loop {
    for grip in [grips.left(route.start), grips.right(route, route.start)] {
      if ways[grip] is not none { return follow(route, ways, grip) }
    }

    if not add_level(route, span, moves, edit ways) { return none }
    moves += 1
  }
}

// Gives a way to each new partner of the grips whose ways take this many moves. Returns false if
// there are no such grips.
fn add_level(route: Route, span: Squared, moves: Size, edit ways: [Way?]) -> Bool {
  require ways.size == grips.count(route)

  var has_any = false
  for grip in 0..ways.size {
    if ways[grip]?.moves != moves { continue }
    has_any = true
    (first, end) = grips.partners(route, grip)
    for partner in first..end {
      if ways[partner] is none
          and grips.link(route, grip, partner) is some(stretch)
          and stretch <= span {
        ways[partner] = Way { moves: moves + 1, next: grip }
      }
    }
  }

  has_any
}

// Lists the positions along the way from one of the start's grips.
fn follow(route: Route, ways: [Way?], from: Grip) -> List<Position> {
  var positions: List<Position> = [route.start], grip = from
  while ways[grip] is some(way) and way.moves > 0 {
    positions.push(grips.position(route, grip, way.next))
    grip = way.next
  }

  positions.push(route.finish)
  positions
}
