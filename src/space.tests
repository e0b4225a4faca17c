// Where a hold really is, worked out from README.md's words. It moves a spot one rotation at a
// time, and shares no formula with the program, nor its sine and cosine.
import ./grid { Point }

// In centimeters.
pub data Vector { x: F64, y: F64, z: F64 }

fn Vector.plus(self, other: Vector) -> Vector {
  Vector { x: @x + other.x, y: @y + other.y, z: @z + other.z }
}

fn Vector.times(self, factor: F64) -> Vector {
  Vector { x: @x * factor, y: @y * factor, z: @z * factor }
}

// How far it is from zero on its worst axis.
pub fn Vector.farthest(self) -> F64 { max(@x.abs(), max(@y.abs(), @z.abs())) }

// A rotation is given by which way it moves each spot. This sums the exponential series of that
// motion, whose terms have vanished by the 50th, even for a whole turn.
fn rotated(spot: Vector, degrees: F64, motion: fn(Vector) -> Vector) -> Vector {
  radians = degrees / 180 * 3.141592653589793
  var sum = spot, term = spot
  for n in 1..=50 {
    term = motion(term).times(radians / F64(n))
    sum = sum.plus(term)
  }

  sum
}

pub fn place(origin: Vector, tilt: F64, turn: F64, across: F64, up: F64) -> Vector {
  upright = Vector { x: across, y: up, z: 0 }

  // Tilting brings what's above toward the viewer, and what's toward the viewer down.
  tilted = rotated(upright, tilt, spot => Vector { x: 0, y: -spot.z, z: spot.y })

  // Turning brings what's on the right toward the viewer, and what's toward the viewer to the left.
  origin.plus(rotated(tilted, turn, spot => Vector { x: -spot.z, y: 0, z: spot.x }))
}

// The nearest grid point is at most half a step away on each axis. A further ten-thousandth of a
// step allows for the floats, here and in the program.
pub fn is_nearest(point: Point, spot: Vector) -> Bool {
  [(point.x, spot.x), (point.y, spot.y), (point.z, spot.z)].all(((steps, centimeters)) => {
    (F64(steps) - centimeters * 1000).abs() <= 0.5001
  })
}
