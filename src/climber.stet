// One climber's arm span, and how far a stretch goes beyond it.
import ./grid { Squared }

const max_centimeters = 1_000_000

// A span in grid steps.
pub type Steps = Int where 0 <= it <= max_centimeters * grid.steps_per_cm

pub data Climber { span: Steps }

pub Climber is Shown {
  fn text(self) -> Text { grid.centimeters(@span) }
}

// A climber is written as their span in centimeters.
pub Climber is FromText {
  misfit = "must be centimeters from 0 to 1000000, with at most three decimals"

  fn read(text: Str) -> Climber? {
    (whole, after_point) = text.cut('.')
    decimals = after_point else "0"
    if decimals.size > 3 { return none }
    centimeters = try whole.parse_digits_max(10, max_centimeters)
    fraction = try decimals.parse_digits(10)
    step = match decimals.size {
      1 => 100
      2 => 10
      else => 1
    }

    Climber { span: try Steps.of(centimeters * grid.steps_per_cm + fraction * step) }
  }
}

pub fn Climber.squared_span(self) -> Squared { @span * @span }

// Returns the printed length of a stretch less the span, in grid steps, or 0 if it isn't too wide.
pub fn Climber.excess(self, stretch: Squared) -> Size {
  if stretch > @squared_span() { grid.steps_to_cover(stretch) - @span } else { 0 }
}
