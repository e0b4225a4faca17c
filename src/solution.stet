// The whole answer for a route: its smallest span, and the moves that show that it's enough.
import ./grid { Squared }
import ./moves
import ./route { Position, Route, Walk, is_climb, width }
import ./span

pub data Solution {
  span: Squared,
  positions: List<Position>,  // From the start to the finish.
  widest: Size,               // The index of the first position that no other is wider than.
}

// Returns none if no span finishes the route.
pub fn solve(route: Route) -> Solution? {
  claim terminates
  claim never panics

  // The span works, and the moves show it.
  claim if result is some(found) { is_climb(route, found.positions, found.span) }

  // Any climb takes at least that span, and with just that span, at least as many moves. So there's
  // a solution whenever there's a climb.
  claim every walk: Walk {
    every other: Int {
      if is_climb(route, walk.positions, other) {
        result is some(found)
          and found.span <= other
          and (found.span < other or found.positions.size <= walk.positions.size)
      }
    }
  }

  // The stretch that's called the widest takes the whole span, and no earlier one does.
  claim if result is some(found) {
    found.widest < found.positions.size
      and width(route, found.positions[found.widest]) == found.span
      and every earlier in 0..found.widest { width(route, found.positions[earlier]) < found.span }
  }

  // Nobody is told to share a single-hand hold, or to let go with both hands.
  claim if result is some(found) {
    every position in found.positions {
      position.left != position.right or not route.holds[position.left].is_single_hand
    }
  }

  claim if result is some(found) {
    every i in 1..found.positions.size {
      found.positions[i].left == found.positions[i - 1].left
        or found.positions[i].right == found.positions[i - 1].right
    }
  }

  smallest = try span.smallest(route)
  positions = moves.fewest(route, smallest) else panic("the smallest span finishes the route")
  prove any position in positions { width(route, position) == smallest } by {
    spec same = Walk { positions }
    prove not is_climb(route, same.positions, smallest - 1)
  }

  widest = positions.find_where(position => route.stretch(position) == smallest)
    else panic("if no position took the whole span, a smaller one would do")
  Solution { span: smallest, positions, widest }
}
