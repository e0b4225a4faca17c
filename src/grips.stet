// The graph that the searches walk. A grip is one hand on one hold.
//
// While one hand keeps its grip, the other can go to any hold in reach with one move, wherever it
// was before. So the searches only have to track grips, and each two-hand position is a link
// between a left grip and a right one. For n holds that's 2n nodes and n² links, where a graph of
// positions would have n² nodes and n³ links.
import ./grid { Squared }
import ./route { Position, Route, Walk, can_hold, is_attempt, is_climb, is_legal, width }

part proofs/grips

// The left hand's grips come first, in the order of the holds, and then the right hand's. Only this
// file relies on that: code uses the functions below, and proofs use the spec functions at the end.
pub type Grip = Size

pub fn count(route: Route) -> Size { 2 * route.holds.size }

pub fn left(hold: Size) -> Grip { hold }

pub fn right(route: Route, hold: Size) -> Grip { route.holds.size + hold }

// Returns where the other hand's grips begin and end.
pub fn partners(route: Route, grip: Grip) -> (Grip, Grip) {
  holds = route.holds.size
  if grip < holds { (holds, 2 * holds) } else { (0, holds) }
}

// Returns the position that a grip makes with one of its partners.
pub fn position(route: Route, grip: Grip, partner: Grip) -> Position {
  Position { left: min(grip, partner), right: max(grip, partner) - route.holds.size }
}

// Returns the stretch between a grip and one of its partners, or none if that match is forbidden.
pub inline fn link(route: Route, grip: Grip, partner: Grip) -> Squared? {
  proved require are_partners(route, grip, partner)
  claim (result is not none) == are_linked(route, grip, partner)
  claim if result is some(stretch) { stretch == link_width(route, grip, partner) }

  both = position(route, grip, partner)
  if route.allows(both) { route.stretch(both) } else { none }
}

pub spec fn grip_count(route: Route) -> Int { 2 * route.holds.size }

pub spec fn left_grip(hold: Int) -> Int { hold }

pub spec fn right_grip(route: Route, hold: Int) -> Int { route.holds.size + hold }

// One is a grip of the left hand, and the other of the right.
pub spec fn are_partners(route: Route, a: Int, b: Int) -> Bool {
  holds = route.holds.size
  0 <= a < holds <= b < 2 * holds or 0 <= b < holds <= a < 2 * holds
}

pub spec fn pair(route: Route, a: Int, b: Int) -> Position {
  if not are_partners(route, a, b) { return Position { left: 0, right: 0 } }
  Position { left: min(a, b), right: max(a, b) - route.holds.size }
}

pub spec fn are_linked(route: Route, a: Int, b: Int) -> Bool {
  are_partners(route, a, b) and is_legal(route.holds, pair(route, a, b))
}

pub spec fn link_width(route: Route, a: Int, b: Int) -> Int { width(route, pair(route, a, b)) }

pub spec fn is_in_reach(route: Route, span: Int, a: Int, b: Int) -> Bool {
  are_linked(route, a, b) and link_width(route, a, b) <= span
}

pub spec fn has_grip(route: Route, position: Position, grip: Int) -> Bool {
  (grip == left_grip(position.left) and position.left < route.holds.size)
    or grip == right_grip(route, position.right)
}
