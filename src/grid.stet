// Points on the three-dimensional grid, and exact distances between them. Lengths are counted in
// grid steps, and stay squared until they're printed, so comparing two of them never rounds.

pub const steps_per_cm = 1000

// This is 5 km each way, which keeps every squared distance inside an Int.
pub const max_coordinate = 500_000_000

pub type Coordinate = Int where -max_coordinate <= it <= max_coordinate

pub const max_squared = 3 * (2 * max_coordinate) * (2 * max_coordinate)

// The square of a length in grid steps.
pub type Squared = Int where 0 <= it <= max_squared

pub data Point { x: Coordinate, y: Coordinate, z: Coordinate }

// The square of the straight line between two points, in unbounded arithmetic, for claims.
pub spec fn exact_squared_distance(a: Point, b: Point) -> Int {
  opaque

  claim 0 <= result <= max_squared

  (a.x - b.x) * (a.x - b.x) + (a.y - b.y) * (a.y - b.y) + (a.z - b.z) * (a.z - b.z)
}

pub fn squared_distance(a: Point, b: Point) -> Squared {
  claim never panics
  claim result == exact_squared_distance(a, b)

  (x, y, z) = (a.x - b.x, a.y - b.y, a.z - b.z)
  x * x + y * y + z * z
}

// Returns the fewest whole grid steps that cover a length. Rounding to the nearest step instead
// could give a span that's too short to work.
pub fn steps_to_cover(squared: Squared) -> Size {
  claim never panics
  claim result * result >= squared
  claim every fewer in 0..result { fewer * fewer < squared }

  root = squared.isqrt()
  if root * root == squared { root } else { root + 1 }
}

// Writes a number of grid steps as centimeters. A sum of lengths may be too large for a Decimal.
pub fn centimeters(steps: i128) -> Text {
  require steps >= 0

  "{steps / steps_per_cm}.{Int(steps % steps_per_cm).zero_pad(3)}"
}
