// The whole answer for one climber: whether they finish, and if not, what's in their way.
import ./climber { Climber, excess_of, max_excess, total_excess }
import ./excess { is_no_worse }
import ./grid { Squared }
import ./moves
import ./reachable
import ./route { Position, Route, Walk, can_hold, can_touch, is_climb, is_legal, width }
import ./sequence { Sequence, is_first_widest }
import ./span

// Both lengths are in grid steps.
pub type Outcome = finishes(spare: Size) | falls_short(too_wide: Size, excess: i128)

pub data Verdict {
  climber: Climber,
  outcome: Outcome,
  out_of_reach: List<Size>,  // Indexes into the route's holds.
  squared_minimum: Squared,  // The route's smallest span, whoever climbs it.
  shown: Sequence,           // For a climber who finishes, this may be wider than the minimum.
}

// Returns none if no span finishes the route.
pub fn check(route: Route, climber: Climber) -> Verdict? {
  claim terminates
  claim never panics

  spec reach = climber.span * climber.span

  // The minimum span is the route's. There's a verdict whenever there's a climb.
  claim if result is some(found) {
    found.climber == climber
      and any walk: Walk { is_climb(route, walk.positions, found.squared_minimum) }
  }

  claim every walk: Walk {
    every other: Int {
      if is_climb(route, walk.positions, other) {
        result is some(found) and found.squared_minimum <= other
      }
    }
  }

  // A climber who's said to finish can do so by the moves shown. One who can finish is said to, and
  // there's no way with fewer moves.
  claim if result is some(found) and found.outcome is :finishes(spare) {
    is_climb(route, found.shown.positions, reach)
      and spare == climber.span - grid.steps_to_cover(found.squared_minimum)
  }

  claim every walk: Walk {
    if is_climb(route, walk.positions, reach) {
      result is some(found)
        and found.outcome is :finishes(_)
        and found.shown.positions.size <= walk.positions.size
    }
  }

  // The printed minimum span finishes, and anything less doesn't.
  claim if result is some(found) {
    (found.outcome is :finishes(_)) == (climber.span >= grid.steps_to_cover(found.squared_minimum))
  }

  // Otherwise the moves fit the minimum span, and no others that do are better.
  claim if result is some(found) and found.outcome is :falls_short(too_wide, total) {
    is_climb(route, found.shown.positions, found.squared_minimum)
      and too_wide == found.shown.positions.count(position => width(route, position) > reach)
      and total == total_excess(route, climber, found.shown.positions)
      and every walk: Walk {
        if is_climb(route, walk.positions, found.squared_minimum) {
          is_no_worse(route, climber, found.shown.positions, walk.positions)
        }
      }
  }

  // The setter is never told that a climber fails with nothing to fix, and the climber can hold
  // every position that has no excess.
  claim if result is some(found) and found.outcome is :falls_short(too_wide, total) {
    too_wide > 0 and total > 0
  }

  claim if result is some(found) {
    every position in found.shown.positions {
      is_legal(route.holds, position)
        and can_hold(route, position, reach) == (excess_of(climber, width(route, position)) == 0)
    }
  }

  claim if result is some(found) {
    is_first_widest(route, found.shown.positions, found.shown.widest)
  }

  // The holds that are listed are just those that are out of reach, once each and in order.
  claim if result is some(found) {
    listed = found.out_of_reach
    (every hold in listed { hold < route.holds.size })
      and (every i in 1..listed.size { listed[i - 1] < listed[i] })
      and every hold in 0..route.holds.size {
        listed.has(hold) == not can_touch(route, hold, reach)
      }
  }

  smallest = try span.smallest(route)
  (outcome, positions) = if smallest <= climber.squared_span() {
    finish(route, climber, smallest)
  } else {
    fall_short(route, climber, smallest)
  }

  Verdict {
    climber,
    outcome,
    out_of_reach: reachable.out_of_reach(route, climber.squared_span()),
    squared_minimum: smallest,
    shown: Sequence(route, positions),
  }
}

fn finish(route: Route, climber: Climber, smallest: Squared) -> (Outcome, List<Position>) {
  positions = moves.fewest(route, climber.squared_span())
    else panic("a span that's no less than the smallest finishes the route")
  (:finishes(climber.span - grid.steps_to_cover(smallest)), positions)
}

fn fall_short(route: Route, climber: Climber, smallest: Squared) -> (Outcome, List<Position>) {
  positions =
    excess.least(route, climber, smallest) else panic("the smallest span finishes the route")

  var too_wide: Size = 0, total: i128 = 0
  for at, position in positions {
    // The count so far is of the positions that are wider than the climber's span.
    invariant too_wide
      == positions[..at].count(each => width(route, each) > climber.span * climber.span)
    invariant too_wide <= total <= at * max_excess

    over = climber.excess(route.stretch(position))
    if over > 0 { too_wide += 1 }
    total += over
  }

  (:falls_short(too_wide, total), positions)
}
