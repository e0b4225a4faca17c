// The graph that the searches walk. A grip is one hand on one hold.
//
// While one hand keeps its grip, the other can go to any hold in reach with one move, wherever it
// was before. So the searches only have to track grips, and each two-hand position is a link
// between a left grip and a right one. For n holds that's 2n nodes and n² links, where a graph of
// positions would have n² nodes and n³ links.
import ./grid { Squared }
import ./route { Position, Route }

// The left hand's grips come first, in the order of the holds, and then the right hand's.
pub type Grip = Size

pub fn count(route: Route) -> Size { 2 * route.holds.size }

pub fn left(position: Position) -> Grip { position.left }

pub fn right(route: Route, position: Position) -> Grip { route.holds.size + position.right }

// Returns where the other hand's grips begin and end.
pub fn partners(route: Route, grip: Grip) -> (Grip, Grip) {
  holds = route.holds.size
  if grip < holds { (holds, 2 * holds) } else { (0, holds) }
}

// Returns the position that a grip makes with one of its partners.
pub fn position(route: Route, grip: Grip, partner: Grip) -> Position {
  Position { left: min(grip, partner), right: max(grip, partner) - route.holds.size }
}

// Returns the stretch between a grip and one of its partners, or none if that match is forbidden.
pub inline fn link(route: Route, grip: Grip, partner: Grip) -> Squared? {
  both = position(route, grip, partner)
  if route.allows(both) { route.stretch(both) } else { none }
}
