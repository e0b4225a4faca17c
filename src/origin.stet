// A panel's origin: its limit, and how it's kept from drifting along a chain of panels.
import ./spot { Angle, Centimeters, Spot, is_beyond, is_same_spot, placed }

// Floats can put an origin that's exactly at the limit a hair beyond it, so this allows for a
// hundred-thousandth of a grid step more.
pub const max_coordinate = spot.max_centimeters + 1e-8

pub const max_carry = 2e-10

type WithinLimit = Spot where it.is_within(max_coordinate)

// What floats lost of an origin's coordinates. It's too little to matter to a hold, but would add
// up along a chain of panels, so it's carried to the next origin, as in Kahan's summation.
type Carry = Spot where it.is_within(max_carry)

pub data Origin { spot: WithinLimit, carry: Carry = Spot { x: 0, y: 0, z: 0 } }

// Moves across and up a face that has these angles. Returns none if that ends beyond the limit.
pub fn Origin.moved(
  self,
  tilt: Angle,
  turn: Angle,
  across: Centimeters,
  up: Centimeters,
) -> Origin? {
  claim never panics

  spec exact = placed(@spot, tilt, turn, across, up)
  claim if result is some(next) {
    is_same_spot(next.spot, exact) and not is_beyond(exact, 100_000.00000002)
  } else {
    is_beyond(exact, 100_000.0)
  }

  offset = @offset_along_face(tilt, turn, across, up)
  sum = Spot { x: @spot.x + offset.x, y: @spot.y + offset.y, z: @spot.z + offset.z }
  to = try WithinLimit.of(sum)
  carry = Spot {
    x: lost_in_sum(@spot.x, offset.x, to.x),
    y: lost_in_sum(@spot.y, offset.y, to.y),
    z: lost_in_sum(@spot.z, offset.z, to.z),
  }

  Origin { spot: to, carry }
}

// Returns what to add to the origin. This is apart from `moved` so that its proof is only about
// the angles, and not the limit or the next carry.
fn Origin.offset_along_face(
  self,
  tilt: Angle,
  turn: Angle,
  across: Centimeters,
  up: Centimeters,
) -> Spot {
  spec exact = placed(@spot, tilt, turn, across, up)
  claim (@spot.x + result.x - exact.x).abs() <= 1e-9
  claim (@spot.y + result.y - exact.y).abs() <= 1e-9
  claim (@spot.z + result.z - exact.z).abs() <= 1e-9

  // The offset starts from the carry, and not from zero, so that it makes up what was lost last
  // time. If the carry were added to the origin itself, it would only be rounded away again.
  @carry.along_face(tilt, turn, across, up)
}

// Returns the part of the offset that was rounded away when it was added to `from`, giving `sum`.
fn lost_in_sum(from: F64, offset: F64, sum: F64) -> F64 { offset - (sum - from) }
