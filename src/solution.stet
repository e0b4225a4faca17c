// The whole answer for a route: its smallest span, and the moves that show that it's enough.
import ./grid { Squared }
import ./moves
import ./route { Route, Walk, is_climb, width }
import ./sequence { Sequence }
import ./span

pub data Solution {
  squared_minimum: Squared,
  shown: Sequence,  // The fewest moves that fit the minimum span.
}

// Returns none if no span finishes the route.
pub fn solve(route: Route) -> Solution? {
  claim terminates
  claim never panics

  // The span works, and the moves show it.
  claim if result is some(found) {
    is_climb(route, found.shown.positions, found.squared_minimum)
  }

  // Any climb takes at least that span, and with just that span, at least as many moves. So there's
  // a solution whenever there's a climb.
  claim every walk: Walk {
    every other: Int {
      if is_climb(route, walk.positions, other) {
        result is some(found)
          and found.squared_minimum <= other
          and (found.squared_minimum < other or found.shown.positions.size <= walk.positions.size)
      }
    }
  }

  // The stretch that's called the widest takes the whole span, and no earlier one does.
  claim if result is some(found) {
    Sequence { positions, widest } = found.shown
    widest < positions.size
      and width(route, positions[widest]) == found.squared_minimum
      and every earlier in 0..widest { width(route, positions[earlier]) < found.squared_minimum }
  }

  // Nobody is told to share a single-hand hold, or to let go with both hands.
  claim if result is some(found) {
    every position in found.shown.positions {
      position.left != position.right or not route.holds[position.left].is_single_hand
    }
  }

  claim if result is some(found) {
    every i in 1..found.shown.positions.size {
      found.shown.positions[i].left == found.shown.positions[i - 1].left
        or found.shown.positions[i].right == found.shown.positions[i - 1].right
    }
  }

  smallest = try span.smallest(route)
  positions = moves.fewest(route, smallest) else panic("the smallest span finishes the route")
  prove any position in positions { width(route, position) == smallest } by {
    spec same = Walk { positions }
    prove not is_climb(route, same.positions, smallest - 1)
  }

  Solution { squared_minimum: smallest, shown: Sequence(route, positions) }
}
