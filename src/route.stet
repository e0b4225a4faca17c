// A route, and the rules of climbing it. The spec functions here say what a climb is, for the
// claims of the modules that search for one.
import ./grid { Point, Squared }

pub data Hold { name: Text, panel: Text, point: Point, is_single_hand: Bool }

// Where the two hands are, as indexes into a route's holds.
pub data Position { left: Size, right: Size }

pub type Route {
  pub readonly holds: List<Hold>,
  pub readonly start: Position,
  pub readonly finish: Position,
}
  // Not even the start or the finish matches on a single-hand hold.
  claim is_legal(@holds, @start) and is_legal(@holds, @finish)

// Says which end of a route has both hands on a single-hand hold.
pub type ForbiddenMatch = at_start | at_finish

pub fn Route.new(take holds: List<Hold>, start: Position, finish: Position) -> Route {
  require is_on(holds, start), is_on(holds, finish)
  claim succeeds == (is_legal(old holds, start) and is_legal(old holds, finish))
  claim if succeeds {
    result.holds == old holds and result.start == start and result.finish == finish
  }

  if is_forbidden_match(holds, start) { fail ForbiddenMatch.at_start }
  if is_forbidden_match(holds, finish) { fail ForbiddenMatch.at_finish }
  Route { holds, start, finish }
}

pub fn is_on(holds: [Hold], position: Position) -> Bool {
  position.left < holds.size and position.right < holds.size
}

fn is_forbidden_match(holds: [Hold], position: Position) -> Bool {
  require is_on(holds, position)

  position.left == position.right and holds[position.left].is_single_hand
}

pub fn Route.allows(self, position: Position) -> Bool {
  require is_on(@holds, position)

  not is_forbidden_match(@holds, position)
}

// Returns the squared distance between the hands.
pub fn Route.stretch(self, position: Position) -> Squared {
  require is_on(@holds, position)
  claim result == width(self, position)

  grid.squared_distance(@holds[position.left].point, @holds[position.right].point)
}

// Both hands are on holds, and they don't share one that's for a single hand.
pub spec fn is_legal(holds: [Hold], position: Position) -> Bool {
  position.left < holds.size
    and position.right < holds.size
    and not (position.left == position.right and holds[position.left].is_single_hand)
}

// The squared distance between the hands.
pub spec fn width(route: Route, position: Position) -> Int {
  if position.left >= route.holds.size or position.right >= route.holds.size { return 0 }
  grid.exact_squared_distance(route.holds[position.left].point, route.holds[position.right].point)
}

// A climber with this squared span can be in this position.
pub spec fn can_hold(route: Route, position: Position, span: Int) -> Bool {
  is_legal(route.holds, position) and width(route, position) <= span
}

// One hand moves, and the other stays.
pub spec fn is_move(from: Position, to: Position) -> Bool {
  (from.left == to.left) != (from.right == to.right)
}

// A climber with this squared span can go through these positions, from the route's start.
pub spec fn is_attempt(route: Route, positions: [Position], span: Int) -> Bool {
  positions.size > 0
    and positions[0] == route.start
    and (every i in 0..positions.size { can_hold(route, positions[i], span) })
    and (every i in 1..positions.size { is_move(positions[i - 1], positions[i]) })
}

// The same, all the way to the finish.
pub spec fn is_climb(route: Route, positions: [Position], span: Int) -> Bool {
  is_attempt(route, positions, span) and positions[positions.size - 1] == route.finish
}

// A climber with this squared span can get a hand on this hold, by some moves from the start.
pub spec fn can_touch(route: Route, hold: Int, span: Int) -> Bool {
  opaque
  any walk: Walk {
    is_attempt(route, walk.positions, span)
      and has_hold(walk.positions[walk.positions.size - 1], hold)
  }
}

pub spec fn has_hold(position: Position, hold: Int) -> Bool {
  position.left == hold or position.right == hold
}

// A sequence of positions of any length, for claims about all of them.
pub spec data Walk { positions: List<Position> }
