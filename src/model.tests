// A slow, plain solver that's written from the spec's words. It searches whole positions, and calls
// none of the program's logic.
import ./route { Position, Route }
import ./small_routes { at }

pub fn width(route: Route, position: Position) -> Int {
  a = route.holds[position.left].point
  b = route.holds[position.right].point
  (a.x - b.x).pow(2) + (a.y - b.y).pow(2) + (a.z - b.z).pow(2)
}

pub fn fits(route: Route, position: Position, span: Int) -> Bool {
  is_match = position.left == position.right
  width(route, position) <= span and not (is_match and route.holds[position.left].is_single_hand)
}

// Every position that one hand's move leads to, whether or not it's allowed.
fn neighbors(route: Route, from: Position) -> List<Position> {
  List
    .filled_by(route.holds.size, hold => hold)
    .flat_map(hold => [at(hold, from.right), at(from.left, hold)])
    .filter(next => next != from)
}

// Returns none if a climber with this squared span can't finish.
pub fn fewest_moves(route: Route, span: Int) -> Int? {
  if not fits(route, route.start, span) { return none }
  var seen = Set.of([route.start]), queue = Deque<(Position, Int)>()
  queue.push_back((route.start, 0))
  while queue.pop_front() is some((position, moves)) {
    if position == route.finish { return moves }
    for next in neighbors(route, position) {
      if fits(route, next, span) and not seen.has(next) {
        seen.add(next)
        queue.push_back((next, moves + 1))
      }
    }
  }

  none
}

// The span is squared. It tries the distance between every two holds, shortest first.
pub fn smallest_span(route: Route) -> Int? {
  holds = List.filled_by(route.holds.size, hold => hold)
  stretches = holds.flat_map(left => holds.map(right => width(route, at(left, right)))).sorted()
  stretches.first_where(stretch => fewest_moves(route, stretch) is not none)
}

pub fn is_climb(route: Route, positions: [Position], span: Int) -> Bool {
  for i in 1..positions.size {
    left_moved = positions[i].left != positions[i - 1].left
    right_moved = positions[i].right != positions[i - 1].right
    if left_moved == right_moved { return false }
  }

  positions.first() == route.start
    and positions.last() == route.finish
    and positions.all(position => fits(route, position, span))
}

// The holds that aren't in any position that a climber with this squared span can get to.
pub fn out_of_reach(route: Route, span: Int) -> List<Size> {
  var reached = List<Position>(), waiting: List<Position> = [route.start]
  while waiting.pop() is some(position) {
    if reached.has(position) or not fits(route, position, span) { continue }
    reached.push(position)
    waiting.append(neighbors(route, position))
  }

  List
    .filled_by(route.holds.size, hold => Size(hold))
    .filter(hold => reached.all(position => position.left != hold and position.right != hold))
}

// A length as it's printed, in grid steps, by a plain binary search.
pub fn rounded_up(squared: Int) -> Int {
  var low = 0, high = 2_000_000_000
  while low < high {
    middle = (low + high) / 2
    if middle * middle >= squared { high = middle } else { low = middle + 1 }
  }

  low
}

// Here and below, the span is in grid steps, and isn't squared.
pub fn excess(route: Route, position: Position, span: Int) -> Int {
  stretch = width(route, position)
  if stretch > span * span { rounded_up(stretch) - span } else { 0 }
}

pub fn total_excess(route: Route, positions: [Position], span: Int) -> Int {
  positions.sum(position => excess(route, position, span))
}

// The least excess of any climb that fits the squared limit, and the fewest moves that have it. It
// goes on from a position again whenever it finds a better way there.
pub fn least_excess(route: Route, span: Int, limit: Int) -> (Int, Int)? {
  var best = Map<Position, (Int, Int)>(), queue = Deque<(Position, Int, Int)>()
  queue.push_back((route.start, 0, 0))
  while queue.pop_front() is some((position, before, moves)) {
    if not fits(route, position, limit) { continue }
    total = before + excess(route, position, span)
    if best.get(position) is some(known) and known <= (total, moves) { continue }
    best[position] = (total, moves)
    for next in neighbors(route, position) { queue.push_back((next, total, moves + 1)) }
  }

  best.get(route.finish)
}

// The names in each warning. The first hold at a point has one, if another hold is there too and
// any of them is for a single hand.
pub fn warned_names(route: Route) -> List<Text> {
  route.holds.filter_map(hold => {
    here = route.holds.filter(other => other.point == hold.point)
    if here[0] == hold and here.size >= 2 and here.count(other => other.is_single_hand) >= 1 {
      some(here.map(other => other.name).join(" "))
    } else {
      none
    }
  })
}
