// Reads a printed report, and checks every word of it against the plain solver. The route's holds
// have to be named h0, h1 and so on.
import ./model
import ./route { Position, Route }

pub fn centimeters(steps: Int) -> Text { "{steps / 1000}.{(steps % 1000).zero_pad(3)}" }

fn length(squared: Int) -> Text { centimeters(model.rounded_up(squared)) }

fn square(squared: Int) -> Text {
  var text = "{squared / 1_000_000}.{(squared % 1_000_000).zero_pad(6)}"
  while text.ends_with("0") { _ = text.pop() }
  text.trim_suffix(".")
}

pub fn single_spaced_lines(report: Str) -> List<Text> {
  report.lines().map(line => line.words().list().join(" "))
}

// Reads the minimum span in a report's first line, as grid steps.
pub fn minimum_in(lines: [Text]) -> Int {
  lines[0].words().get(3)?.replace(".", "").to_int() else panic("that word is a length")
}

// Reads the two holds in each row of the table of moves. The lines begin at the minimum span.
pub fn positions_in(lines: [Text]) -> List<Position> {
  lines[6..].map(row => {
    holds = row.words().filter_map(word => word.strip_prefix("h")?.parse_digits(10))
    Position { left: holds[0], right: holds[1] }
  })
}

pub fn expect_right(route: Route, report: Str) {
  lines = single_spaced_lines(report)
  positions = positions_in(lines)
  span = positions.map(position => model.width(route, position)).max()
    else panic("the table has the start")
  expect model.is_climb(route, positions, span)
  expect model.fewest_moves(route, span) == positions.size - 1
  expect model.fewest_moves(route, span - 1) is none
  expect_describes(route, span, positions, none, lines)
}

// The same, for a climber with this span in grid steps.
pub fn expect_right_for(route: Route, span: Int, report: Str) {
  var lines = single_spaced_lines(report)
  first = lines.remove(0)
  names = model.out_of_reach(route, span * span).map(hold => "h{hold}")
  if names.size > 0 { expect lines.remove(0) == "Out of reach: {names.join(" ")}" }

  positions = positions_in(lines)
  smallest = model.smallest_span(route) else panic("the route has a report")
  if model.fewest_moves(route, span * span) is some(moves) {
    expect model.is_climb(route, positions, span * span) and positions.size - 1 == moves
    spare = centimeters(span - model.rounded_up(smallest))
    expect first == "A span of {centimeters(span)} cm finishes, with {spare} cm to spare."
  } else {
    total = model.total_excess(route, positions, span)
    expect model.is_climb(route, positions, smallest)
    expect model.least_excess(route, span, smallest) == (total, positions.size - 1)
    count = positions.count(position => not model.fits(route, position, span * span))
    noun = if count == 1 { "stretch is" } else { "stretches are" }
    ending = "{count} {noun} too wide, by {centimeters(total)} cm in all."
    expect first == "A span of {centimeters(span)} cm can't finish: {ending}"
  }

  expect_describes(route, smallest, positions, span, lines)
}

// Checks the lines from the minimum span on.
fn expect_describes(route: Route, smallest: Int, positions: [Position], span: Int?, lines: [Text]) {
  widths = positions.map(position => model.width(route, position))
  most = widths.max() else panic("the table has the start")
  widest = widths.find(most) else panic("the widest is one of them")
  moment = if widest == 0 { "at the start" } else { "after move {widest}" }
  (left, right) = (route.holds[positions[widest].left], route.holds[positions[widest].right])
  expect lines[..6] == [
    "Minimum arm span: {length(smallest)} cm (exactly the square root of {square(smallest)})",
    "Widest stretch: {length(most)} cm, {moment}",
    "left hand on {left.name} (panel {left.panel})",
    "right hand on {right.name} (panel {right.panel})",
    "",
    "Move Hand Left Right Stretch (cm)",
  ]

  for i, position in positions {
    move = if i == 0 {
      "start"
    } else if position.right == positions[i - 1].right {
      "{i} left"
    } else {
      "{i} right"
    }

    mark = if span is some(steps) and widths[i] > steps * steps {
      excess = centimeters(model.excess(route, position, steps))
      if i == widest { " <- widest, too wide by {excess}" } else { " <- too wide by {excess}" }
    } else if i == widest {
      " <- widest"
    } else {
      ""
    }

    expect lines[6 + i] == "{move} h{position.left} h{position.right} {length(widths[i])}{mark}"
  }
}
