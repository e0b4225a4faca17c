// One climber's arm span, and how far a stretch goes beyond it.
import ./grid { Squared }

// A span in grid steps, of up to 1,000,000 cm.
pub type Steps = Int where 0 <= it <= 1_000_000 * grid.steps_per_cm

pub data Climber { span: Steps }

pub fn Climber.squared_span(self) -> Squared { @span * @span }

// Returns the printed length of a stretch less the span, in grid steps, or 0 if it isn't too wide.
pub fn Climber.excess(self, stretch: Squared) -> Size {
  if stretch > @squared_span() { grid.steps_to_cover(stretch) - @span } else { 0 }
}
