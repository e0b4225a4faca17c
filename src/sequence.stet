// The moves that a report shows, and which of their positions is the widest.
import ./route { Position, Route, is_on, width }

pub data Sequence {
  positions: List<Position>,  // From the start to the finish.
  widest: Size,               // The index of the first position that no other is wider than.
}

pub fn Sequence.new(route: Route, take positions: List<Position>) -> Sequence {
  proved require positions.size > 0
  proved require every position in positions { is_on(route.holds, position) }
  claim never panics
  claim result.positions == old positions
  claim is_first_widest(route, result.positions, result.widest)

  widest =
    positions.find_max_by(position => route.stretch(position)) else panic("a climb has a start")
  Sequence { positions, widest }
}

pub spec fn is_first_widest(route: Route, positions: [Position], at: Int) -> Bool {
  0 <= at < positions.size
    and (every position in positions { width(route, position) <= width(route, positions[at]) })
    and every earlier in 0..at {
      width(route, positions[earlier]) < width(route, positions[at])
    }
}
