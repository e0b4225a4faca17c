// Flat panels, and where their holds are in space. This is the only module that computes with
// floats, and the only one that rounds a position.
//
// Seen from in front of the wall, x runs to the right, y runs up and z runs toward the viewer.
import ./grid { Coordinate, Point }

// This is 1 km, so that a hold is on the grid wherever its panel is, and whatever its angles.
pub const max_centimeters = 100_000.0
pub const max_degrees = 360.0

pub type Centimeters = F64 where -max_centimeters <= it <= max_centimeters
pub type Degrees = F64 where -max_degrees <= it <= max_degrees

// A panel starts out upright, facing the viewer, with its origin at (x, y, z). It's tilted about
// its horizontal axis, and then turned about the vertical line through its origin.
pub data Panel {
  x: Centimeters,
  y: Centimeters,
  z: Centimeters,
  tilt: Degrees,  // Positive overhangs, so 90 is a roof. Negative is a slab.
  turn: Degrees,  // Positive swings the right side toward the viewer.
}

// Returns the grid point nearest to a spot that's measured along the panel's face from its origin.
pub fn Panel.locate(self, across: Centimeters, up: Centimeters) -> Point {
  tilt = @tilt.to_radians()
  turn = @turn.to_radians()
  overhang = up * tilt.sin()
  Point {
    x: round_to_grid(@x + across * turn.cos() - overhang * turn.sin()),
    y: round_to_grid(@y + up * tilt.cos()),
    z: round_to_grid(@z + across * turn.sin() + overhang * turn.cos()),
  }
}

fn round_to_grid(centimeters: F64) -> Coordinate {
  steps = (centimeters * F64(grid.steps_per_cm)).round()
  steps.to_int(-grid.max_coordinate, grid.max_coordinate)
    else panic("a hold is within three times max_centimeters of the wall's origin")
}
