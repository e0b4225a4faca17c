// The whole answer for a route: its smallest span, and the moves that show that it's enough.
import ./grid { Squared }
import ./moves
import ./route { Position, Route }
import ./span

pub data Solution {
  span: Squared,
  positions: List<Position>,  // From the start to the finish.
  widest: Size,               // The index of the first position that takes the whole span.
}

// Returns none if no span finishes the route.
pub fn solve(route: Route) -> Solution? {
  smallest = try span.smallest(route)
  positions = moves.fewest(route, smallest) else panic("the smallest span finishes the route")
  widest = positions.find_where(position => route.stretch(position) == smallest)
    else panic("if no position took the whole span, a smaller one would do")
  Solution { span: smallest, positions, widest }
}
