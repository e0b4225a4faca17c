// Small routes for tests, on a grid of 5 by 5 by 5 points. Their holds are named h0, h1 and so on.
import ./grid { Point }
import ./route { Hold, Position, Route }

// With so few values, ties are common, and so are two holds in one place.
pub type Near = Int where 0 <= it <= 4
pub data SmallHold { x: Near, y: Near, z: Near, is_single_hand: Bool }

// Every squared distance that two small holds can be apart is in this range.
pub type SquaredSpan = Int where 0 <= it <= 48

// A span in grid steps. The longest one reaches between any two small holds.
pub type SpanSteps = Int where 0 <= it <= 7

pub fn jug(x: Near, y: Near) -> SmallHold { SmallHold { x, y, z: 0, is_single_hand: false } }

pub fn mono(x: Near, y: Near) -> SmallHold { SmallHold { x, y, z: 0, is_single_hand: true } }

pub fn at(left: Size, right: Size) -> Position { Position { left, right } }

pub fn route_of(small_holds: [SmallHold], start: Position, finish: Position) -> Route {
  holds = List.filled_by(small_holds.size, i => {
    SmallHold { x, y, z, is_single_hand } = small_holds[i]
    Hold { name: "h{i}", panel: "wall", point: Point { x, y, z }, is_single_hand }
  })

  Route(holds, start, finish) catch _ { panic("the test's route has a forbidden match") }
}

// Any route of 1 to 9 holds. The four ends are wrapped around to fit the holds.
pub data Sketch { first: SmallHold, others: [SmallHold?; 8], ends: [u8; 4] }

// Returns none if the sketch starts or finishes with a forbidden match.
pub fn Sketch.route(self) -> Route? {
  small_holds = [@first] + @others.filter_map(hold => hold)
  ends = @ends.map(end => Int(end) % small_holds.size)
  for i in [0, 2] {
    if ends[i] == ends[i + 1] and small_holds[ends[i]].is_single_hand { return none }
  }

  route_of(small_holds, at(ends[0], ends[1]), at(ends[2], ends[3]))
}
