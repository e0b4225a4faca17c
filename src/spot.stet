// Places in space before they're rounded, and how to move along a face that's tilted and turned.
// This is the only module that rounds a position to the grid.
//
// Seen from in front of the wall, x runs to the right, y runs up and z runs toward the viewer.
import ./grid { Coordinate, Point }

// This is 1 km, so that a hold is on the grid wherever its panel is, and whatever its angles.
pub const max_centimeters = 100_000.0
pub const max_degrees = 360.0

pub type Centimeters = F64 where -max_centimeters <= it <= max_centimeters
pub type Degrees = F64 where -max_degrees <= it <= max_degrees

// In centimeters.
pub data Spot { x: F64, y: F64, z: F64 }

// The prover can't see into `sin` and `cos`, so their range is checked as the program runs.
pub type Ratio = F64 where -1.0 <= it <= 1.0

pub data Angle { sine: Ratio, cosine: Ratio }

pub fn Angle.new(degrees: Degrees) -> Angle {
  claim identical(angle_of(degrees), some(result))

  Angle { sine: degrees.to_radians().sin(), cosine: degrees.to_radians().cos() }
}

// No coordinate is farther from zero than the limit.
pub fn Spot.is_within(self, limit: F64) -> Bool {
  claim result == (@x.abs() <= limit and @y.abs() <= limit and @z.abs() <= limit)

  -limit <= @x <= limit and -limit <= @y <= limit and -limit <= @z <= limit
}

// Moves across and up a face that has these angles.
pub fn Spot.along_face(
  self,
  tilt: Angle,
  turn: Angle,
  across: Centimeters,
  up: Centimeters,
) -> Spot {
  overhang = up * tilt.sine
  Spot {
    x: @x + across * turn.cosine - overhang * turn.sine,
    y: @y + up * tilt.cosine,
    z: @z + across * turn.sine + overhang * turn.cosine,
  }
}

pub fn Spot.nearest_point(self) -> Point {
  proved require @is_within(400_000.0)

  Point { x: round_to_grid(@x), y: round_to_grid(@y), z: round_to_grid(@z) }
}

fn round_to_grid(centimeters: F64) -> Coordinate {
  proved require centimeters.abs() <= 400_000.0
  claim never panics
  claim (F64(result) - centimeters * 1000.0).abs() <= 0.500001

  steps = (centimeters * F64(grid.steps_per_cm)).round()
  steps.to_int(-grid.max_coordinate, grid.max_coordinate)
    else panic("a hold is within three times max_centimeters of the wall's origin")
}

pub spec fn angle_of(degrees: F64) -> Angle? {
  radians = degrees.to_radians()
  Angle { sine: try Ratio.of(radians.sin()), cosine: try Ratio.of(radians.cos()) }
}

// Rotates (a, b) in its plane, from the first axis toward the second.
spec fn rotated(a: F64, b: F64, angle: Angle) -> (F64, F64) {
  (a * angle.cosine - b * angle.sine, a * angle.sine + b * angle.cosine)
}

// Tilting swings the face's top toward the viewer, and then turning does so to its right side.
pub spec fn placed(origin: Spot, tilt: Angle, turn: Angle, across: F64, up: F64) -> Spot {
  (y, outward) = rotated(up, 0.0, tilt)
  (x, z) = rotated(across, outward, turn)
  Spot { x: origin.x + x, y: origin.y + y, z: origin.z + z }
}

// The point is at most half a step of 0.001 cm away on each axis. The rest allows for the floats.
pub spec fn is_nearest(point: Point, spot: Spot) -> Bool {
  (F64(point.x) - spot.x * 1000.0).abs() <= 0.50001
    and (F64(point.y) - spot.y * 1000.0).abs() <= 0.50001
    and (F64(point.z) - spot.z * 1000.0).abs() <= 0.50001
}

// They agree to a millionth of a step, which rounding either one to the grid would break.
pub spec fn is_same_spot(a: Spot, b: Spot) -> Bool {
  (a.x - b.x).abs() <= 1e-9 and (a.y - b.y).abs() <= 1e-9 and (a.z - b.z).abs() <= 1e-9
}

pub spec fn is_beyond(spot: Spot, limit: F64) -> Bool {
  spot.x.abs() > limit or spot.y.abs() > limit or spot.z.abs() > limit
}
