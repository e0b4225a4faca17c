// The whole answer for one climber: whether they finish, and if not, what's in their way.
import ./climber { Climber }
import ./excess
import ./grid { Squared }
import ./moves
import ./reachable
import ./route { Position, Route }
import ./solution { Solution }
import ./span

// Both lengths are in grid steps.
pub type Outcome = finishes(spare: Size) | falls_short(too_wide: Size, excess: i128)

pub data Verdict {
  climber: Climber,
  outcome: Outcome,
  out_of_reach: List<Size>,  // Indexes into the route's holds.
  shown: Solution,           // The route's smallest span, with the moves for this climber.
}

// Returns none if no span finishes the route.
pub fn check(route: Route, climber: Climber) -> Verdict? {
  smallest = try span.smallest(route)
  (outcome, positions) = if smallest <= climber.squared_span() {
    finish(route, climber, smallest)
  } else {
    fall_short(route, climber, smallest)
  }

  widest =
    positions.find_max_by(position => route.stretch(position)) else panic("a climb has a start")
  Verdict {
    climber,
    outcome,
    out_of_reach: reachable.out_of_reach(route, climber.squared_span()),
    shown: Solution { span: smallest, positions, widest },
  }
}

fn finish(route: Route, climber: Climber, smallest: Squared) -> (Outcome, List<Position>) {
  positions = moves.fewest(route, climber.squared_span())
    else panic("a span that's no less than the smallest finishes the route")
  (:finishes(climber.span - grid.steps_to_cover(smallest)), positions)
}

fn fall_short(route: Route, climber: Climber, smallest: Squared) -> (Outcome, List<Position>) {
  positions =
    excess.least(route, climber, smallest) else panic("the smallest span finishes the route")

  var too_wide: Size = 0, total: i128 = 0
  for position in positions {
    over = climber.excess(route.stretch(position))
    if over > 0 { too_wide += 1 }
    total += over
  }

  (:falls_short(too_wide, total), positions)
}
