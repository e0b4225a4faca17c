// One climber's arm span, and how far a stretch goes beyond it.
import ./grid { Squared }
import ./route { Position, Route, width }

const max_centimeters = 1_000_000

// A span in grid steps.
pub type Steps = Int where 0 <= it <= max_centimeters * grid.steps_per_cm

// This is more than any length on the grid, in steps.
pub const max_excess = 1 << 32

pub data Climber { span: Steps }

pub Climber is Shown {
  fn text(self) -> Text { grid.centimeters(@span) }
}

// A climber is written as their span in centimeters.
pub Climber is FromText {
  misfit = "must be centimeters from 0 to 1000000, with at most three decimals"

  fn read(text: Str) -> Climber? {
    claim never panics

    (whole, after_point) = text.cut('.')
    decimals = after_point else "0"
    if decimals.size > 3 { return none }
    centimeters = try whole.parse_digits_max(10, max_centimeters)
    fraction = try decimals.parse_digits(10)
    step = match decimals.size {
      1 => 100
      2 => 10
      else => 1
    }

    Climber { span: try Steps.of(centimeters * grid.steps_per_cm + fraction * step) }
  }
}

pub fn Climber.squared_span(self) -> Squared { @span * @span }

// Returns the printed length of a stretch less the span, in grid steps, or 0 if it isn't too wide.
pub fn Climber.excess(self, stretch: Squared) -> Size {
  claim never panics
  claim result == excess_of(self, stretch)

  if stretch > @squared_span() { grid.steps_to_cover(stretch) - @span } else { 0 }
}

// The same, for claims. Rounding never makes a stretch too wide, or hides one that is.
pub spec fn excess_of(climber: Climber, stretch: Int) -> Int {
  opaque

  claim 0 <= result <= max_excess
  claim if stretch <= grid.max_squared { (result > 0) == (stretch > climber.span * climber.span) }

  if not (0 <= stretch <= grid.max_squared) { return 0 }
  max(grid.steps_to_cover(stretch) - climber.span, 0)
}

pub spec fn total_excess(route: Route, climber: Climber, positions: [Position]) -> Int {
  positions.sum(position => excess_of(climber, width(route, position)))
}
