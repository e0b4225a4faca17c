// Flat panels: where a hold on one is, and where a panel that's on one is.
import ./chain
import ./grid { Point }
import ./origin { Origin }
import ./spot { Angle, Centimeters, Degrees, Spot }
import ./spot { angle_of, is_beyond, is_nearest, is_same_spot, placed }

// Why a panel can't be attached to another.
pub type OverLimit = origin_too_far | chain_too_long

// A panel starts out upright, facing the viewer. It's tilted about its horizontal axis, and then
// turned about the vertical line through its origin.
pub data Panel {
  origin: Origin,
  tilt: Degrees,  // Positive overhangs, so 90 is a roof. Negative is a slab.
  turn: Degrees,  // Positive swings the right side toward the viewer.
  chain_length: chain.Length = 0,
}

// Returns the grid point nearest to a spot that's measured along the panel's face from its origin.
pub fn Panel.locate(self, across: Centimeters, up: Centimeters) -> Point {
  claim never panics except [Angle.new]
  claim is_located(self, across, up, result)

  @locate_at_angles(Angle(@tilt), Angle(@turn), across, up)
}

// This is apart from `locate` so that its proof sees only the ranges of the sines and cosines.
fn Panel.locate_at_angles(
  self,
  tilt: Angle,
  turn: Angle,
  across: Centimeters,
  up: Centimeters,
) -> Point {
  claim never panics
  claim is_nearest(result, placed(@origin.spot, tilt, turn, across, up))

  found = @origin.spot.along_face(tilt, turn, across, up)

  spec exact = placed(@origin.spot, tilt, turn, across, up)
  prove (found.x - exact.x).abs() <= 1e-9
  prove (found.y - exact.y).abs() <= 1e-9
  prove (found.z - exact.z).abs() <= 1e-9

  found.nearest_point()
}

// Returns a panel with these angles, whose origin is a spot on this one's face. The origin isn't
// rounded, since the holds on it would then be rounded twice.
pub fn Panel.attach(
  self,
  across: Centimeters,
  up: Centimeters,
  tilt: Degrees,
  turn: Degrees,
) -> Panel {
  claim never panics except [Angle.new]

  // It keeps its own angles, whatever this panel's are.
  claim if succeeds {
    identical(result.tilt, tilt) and identical(result.turn, turn)
  }

  // Its origin is the spot where a hold would be, and it's called too far just when it is.
  claim spot_on(self, across, up) is some(spot)
    and (if succeeds {
      is_same_spot(result.origin.spot, spot) and not is_beyond(result.origin.spot, 100_000.00000001)
    })
    and (if fails :origin_too_far { is_beyond(spot, 100_000.0) })

  // Its chain is longer by ACROSS and UP, and it's called too long just when it is.
  spec length = chain_centimeters(self) + across.abs() + up.abs()
  claim if succeeds {
    (chain_centimeters(result) - length).abs() <= 1e-8 and chain_centimeters(result) <= 1_000_000.01
  }

  claim if fails :chain_too_long { length > 1_000_000.0 }

  // A panel that's over both limits is refused for its origin.
  claim if fails :chain_too_long {
    spot_on(self, across, up) is some(spot) and not is_beyond(spot, 100_000.00000002)
  }

  moved = @origin.moved(Angle(@tilt), Angle(@turn), across, up)
  match (moved, chain.extended(@chain_length, across, up)) {
    (some(origin), some(chain_length)) => Panel { origin, tilt, turn, chain_length }
    (some(_), none) => fail OverLimit.chain_too_long
    (none, _) => fail OverLimit.origin_too_far
  }
}

// The point is the nearest one to this spot on the panel.
pub spec fn is_located(panel: Panel, across: Centimeters, up: Centimeters, point: Point) -> Bool {
  opaque

  spot_on(panel, across, up) is some(spot) and is_nearest(point, spot)
}

spec fn spot_on(panel: Panel, across: Centimeters, up: Centimeters) -> Spot? {
  placed(panel.origin.spot, try angle_of(panel.tilt), try angle_of(panel.turn), across, up)
}

spec fn chain_centimeters(panel: Panel) -> F64 { F64(panel.chain_length) / 1e12 }
