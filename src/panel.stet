// Flat panels, and where their holds are in space. This is the only module that computes with
// floats, and the only one that rounds a position.
//
// Seen from in front of the wall, x runs to the right, y runs up and z runs toward the viewer.
import ./chain
import ./grid { Coordinate, Point }

// This is 1 km, so that a hold is on the grid wherever its panel is, and whatever its angles.
pub const max_centimeters = 100_000.0
pub const max_degrees = 360.0

pub type Centimeters = F64 where -max_centimeters <= it <= max_centimeters
pub type Degrees = F64 where -max_degrees <= it <= max_degrees

// Floats can put an origin that's exactly at the limit a hair beyond it, so this allows for a
// hundred-thousandth of a grid step more.
const max_origin = max_centimeters + 1e-8

type OriginCoordinate = F64 where -max_origin <= it <= max_origin

// What a float lost of an origin's coordinate, in centimeters. It's too little to matter to a hold,
// but would add up along a chain of panels, so it's carried to the next one.
type Carry = F64 where -2e-10 <= it <= 2e-10

// Why a panel can't be attached to another.
pub type OverLimit = origin_too_far | chain_too_long

// A panel starts out upright, facing the viewer, with its origin at (x, y, z). It's tilted about
// its horizontal axis, and then turned about the vertical line through its origin.
pub data Panel {
  x: OriginCoordinate,
  y: OriginCoordinate,
  z: OriginCoordinate,
  tilt: Degrees,  // Positive overhangs, so 90 is a roof. Negative is a slab.
  turn: Degrees,  // Positive swings the right side toward the viewer.
  carry: (Carry, Carry, Carry) = (0, 0, 0),
  chain_length: chain.Length = 0,
}

// Returns the grid point nearest to a spot that's measured along the panel's face from its origin.
pub fn Panel.locate(self, across: Centimeters, up: Centimeters) -> Point {
  claim never panics except [Angle.new]
  claim is_located(self, across, up, result)

  @locate_at_angles(Angle(@tilt), Angle(@turn), across, up)
}

// This is apart from `locate` so that its proof sees only the ranges of the sines and cosines.
fn Panel.locate_at_angles(
  self,
  tilt: Angle,
  turn: Angle,
  across: Centimeters,
  up: Centimeters,
) -> Point {
  claim never panics
  claim is_nearest(result, placed(self, tilt, turn, across, up))

  (x, y, z) = along_face((@x, @y, @z), tilt, turn, across, up)

  spec spot = placed(self, tilt, turn, across, up)
  prove (x - spot.x).abs() <= 1e-9
  prove (y - spot.y).abs() <= 1e-9
  prove (z - spot.z).abs() <= 1e-9

  Point { x: round_to_grid(x), y: round_to_grid(y), z: round_to_grid(z) }
}

// Returns a panel with these angles, whose origin is a spot on this one's face. The origin isn't
// rounded, since the holds on it would then be rounded twice.
pub fn Panel.attach(
  self,
  across: Centimeters,
  up: Centimeters,
  tilt: Degrees,
  turn: Degrees,
) -> Panel {
  claim never panics except [Angle.new]

  // It keeps its own angles, whatever this panel's are.
  claim if succeeds {
    identical(result.tilt, tilt) and identical(result.turn, turn)
  }

  // Its origin is the spot where a hold would be, and it's called too far just when it is.
  claim spot_on(self, across, up) is some(spot)
    and (if succeeds {
      is_same_spot(origin_of(result), spot) and not is_beyond(origin_of(result), 100_000.00000001)
    })
    and (if fails :origin_too_far { is_beyond(spot, 100_000.0) })

  // Its chain is longer by ACROSS and UP, and it's called too long just when it is.
  spec length = chain_centimeters(self) + across.abs() + up.abs()
  claim if succeeds {
    (chain_centimeters(result) - length).abs() <= 1e-8 and chain_centimeters(result) <= 1_000_000.01
  }

  claim if fails :chain_too_long { length > 1_000_000.0 }

  offset = @offset_at_angles(Angle(@tilt), Angle(@turn), across, up)
  (x, carry_x) = shift(@x, offset.0)
  (y, carry_y) = shift(@y, offset.1)
  (z, carry_z) = shift(@z, offset.2)
  chain_length = chain.extended(@chain_length, across, up) else fail OverLimit.chain_too_long
  Panel { x, y, z, tilt, turn, carry: (carry_x, carry_y, carry_z), chain_length }
}

// Returns what to add to the origin to get to a spot. Like `locate_at_angles`, it's apart so that
// its proof sees only the ranges of the sines and cosines.
fn Panel.offset_at_angles(
  self,
  tilt: Angle,
  turn: Angle,
  across: Centimeters,
  up: Centimeters,
) -> (F64, F64, F64) {
  spec spot = placed(self, tilt, turn, across, up)
  claim (@x + result.0 - spot.x).abs() <= 1e-9
  claim (@y + result.1 - spot.y).abs() <= 1e-9
  claim (@z + result.2 - spot.z).abs() <= 1e-9

  along_face(@carry, tilt, turn, across, up)
}

// Returns the sum and what its rounding lost, as in Kahan's summation.
fn shift(from: OriginCoordinate, offset: F64) -> (OriginCoordinate, Carry) {
  proved require offset.abs() <= 300_000.0
  claim never panics

  to = OriginCoordinate.of(from + offset) else fail OverLimit.origin_too_far
  (to, offset - (to - from))
}

// Moves a spot across and up a face that has these angles.
fn along_face(
  from: (F64, F64, F64),
  tilt: Angle,
  turn: Angle,
  across: Centimeters,
  up: Centimeters,
) -> (F64, F64, F64) {
  (x, y, z) = from
  overhang = up * tilt.sine
  (
    x + across * turn.cosine - overhang * turn.sine,
    y + up * tilt.cosine,
    z + across * turn.sine + overhang * turn.cosine,
  )
}

// The prover can't see into `sin` and `cos`, so their range is checked as the program runs.
type Ratio = F64 where -1.0 <= it <= 1.0

data Angle { sine: Ratio, cosine: Ratio }

fn Angle.new(degrees: Degrees) -> Angle {
  claim identical(angle_of(degrees), some(result))

  Angle { sine: degrees.to_radians().sin(), cosine: degrees.to_radians().cos() }
}

fn round_to_grid(centimeters: F64) -> Coordinate {
  proved require centimeters.abs() <= 400_000.0
  claim never panics
  claim (F64(result) - centimeters * 1000.0).abs() <= 0.500001

  steps = (centimeters * F64(grid.steps_per_cm)).round()
  steps.to_int(-grid.max_coordinate, grid.max_coordinate)
    else panic("a hold is within three times max_centimeters of the wall's origin")
}

// The point is the nearest one to this spot on the panel.
pub spec fn is_located(panel: Panel, across: Centimeters, up: Centimeters, point: Point) -> Bool {
  opaque

  spot_on(panel, across, up) is some(spot) and is_nearest(point, spot)
}

spec fn spot_on(panel: Panel, across: Centimeters, up: Centimeters) -> Spot? {
  placed(panel, try angle_of(panel.tilt), try angle_of(panel.turn), across, up)
}

spec fn angle_of(degrees: F64) -> Angle? {
  radians = degrees.to_radians()
  Angle { sine: try Ratio.of(radians.sin()), cosine: try Ratio.of(radians.cos()) }
}

// A place in space before it's rounded, in centimeters.
spec data Spot { x: F64, y: F64, z: F64 }

// Rotates (a, b) in its plane, from the first axis toward the second.
spec fn rotated(a: F64, b: F64, angle: Angle) -> (F64, F64) {
  (a * angle.cosine - b * angle.sine, a * angle.sine + b * angle.cosine)
}

// Tilting swings the panel's top toward the viewer, and then turning does so to its right side.
spec fn placed(panel: Panel, tilt: Angle, turn: Angle, across: F64, up: F64) -> Spot {
  (y, outward) = rotated(up, 0.0, tilt)
  (x, z) = rotated(across, outward, turn)
  Spot { x: panel.x + x, y: panel.y + y, z: panel.z + z }
}

// The point is at most half a step of 0.001 cm away on each axis. The rest allows for the floats.
spec fn is_nearest(point: Point, spot: Spot) -> Bool {
  (F64(point.x) - spot.x * 1000.0).abs() <= 0.50001
    and (F64(point.y) - spot.y * 1000.0).abs() <= 0.50001
    and (F64(point.z) - spot.z * 1000.0).abs() <= 0.50001
}

spec fn origin_of(panel: Panel) -> Spot { Spot { x: panel.x, y: panel.y, z: panel.z } }

// They agree to a millionth of a step, which rounding either one to the grid would break.
spec fn is_same_spot(a: Spot, b: Spot) -> Bool {
  (a.x - b.x).abs() <= 1e-9 and (a.y - b.y).abs() <= 1e-9 and (a.z - b.z).abs() <= 1e-9
}

spec fn is_beyond(spot: Spot, limit: F64) -> Bool {
  spot.x.abs() > limit or spot.y.abs() > limit or spot.z.abs() > limit
}

spec fn chain_centimeters(panel: Panel) -> F64 { F64(panel.chain_length) / 1e12 }
