// The length of the chain of panels that leads to a panel, which is the sum of each ACROSS and UP
// along the way, without its sign.
import ./spot { Centimeters }

// Sines and cosines are good to about 15 digits, so an origin's error grows with the length of its
// chain. After 10 km, it's still well inside what `spot.is_nearest` allows.
pub const max_centimeters = 1_000_000

// A length is a whole number of these tiny units. A float would round more coarsely as the sum
// grew, and there may be any number of panels.
const units_per_cm = 1_000_000_000_000

// Decimals that add up to exactly the limit can be read as a hair more, so this allows 0.000001 cm.
const max_units = max_centimeters * units_per_cm + 1_000_000

pub type Length = Int where 0 <= it <= max_units

// Returns the length with one more panel, or none if that's over the limit.
pub fn extended(length: Length, across: Centimeters, up: Centimeters) -> Length? {
  Length.of(length + to_units(across) + to_units(up))
}

// Leaves out the sign.
fn to_units(distance: Centimeters) -> Length {
  claim never panics
  claim (F64(result) / 1e12 - distance.abs()).abs() <= 1e-10

  (distance.abs() * F64(units_per_cm)).to_int(0, max_units)
    else panic("a distance is at most a tenth of the longest chain")
}
