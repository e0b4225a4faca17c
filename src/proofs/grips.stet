// Why a climber can get to each grip that's linked to one that they can get to.
part of grips

spec fn ends_on(route: Route, positions: [Position], grip: Int, span: Int) -> Bool {
  is_attempt(route, positions, span) and has_grip(route, positions[positions.size - 1], grip)
}

pub spec fn is_reachable(route: Route, grip: Int, span: Int) -> Bool {
  opaque
  any walk: Walk { ends_on(route, walk.positions, grip, span) }
}

// An attempt that ends in a position shows that both of its grips are reachable.
pub proof fn witness(route: Route, walk: Walk, span: Int) {
  require is_attempt(route, walk.positions, span)

  spec last = walk.positions[walk.positions.size - 1]
  claim is_reachable(route, left_grip(last.left), span)
  claim is_reachable(route, right_grip(route, last.right), span)
  claim if last == route.finish {
    any climb: Walk { is_climb(route, climb.positions, span) }
  }
}

pub proof fn start_is_reachable(route: Route) {
  spec span = width(route, route.start)
  claim is_reachable(route, left_grip(route.start.left), span)
  claim is_reachable(route, right_grip(route, route.start.right), span)

  witness(route, Walk { positions: [route.start] }, span)
}

// A climber who can get to a grip can keep it, and go on to any position that has it and fits.
pub proof fn move_other_hand(route: Route, grip: Int, so_far: Int, to: Position, span: Int) {
  require is_reachable(route, grip, so_far), so_far <= span
  require has_grip(route, to, grip), can_hold(route, to, span)

  spec arrives = is_reachable(route, left_grip(to.left), span)
    and is_reachable(route, right_grip(route, to.right), span)
    and (to != route.finish or any climb: Walk { is_climb(route, climb.positions, span) })
  claim arrives

  prove every walk: Walk {
    if ends_on(route, walk.positions, grip, so_far) { arrives }
  } by {
    if walk.positions[walk.positions.size - 1] == to {
      witness(route, walk, span)
    } else {
      witness(route, Walk { positions: walk.positions + [to] }, span)
    }
  }
}

pub proof fn partners_are_reachable(route: Route, grip: Int, so_far: Int) {
  require is_reachable(route, grip, so_far)
  claim every other in 0..grip_count(route) {
    if are_linked(route, grip, other) {
      is_reachable(route, other, max(so_far, link_width(route, grip, other)))
    }
  } by {
    move_other_hand(
      route,
      grip,
      so_far,
      pair(route, grip, other),
      max(so_far, link_width(route, grip, other)),
    )
  }
}
