// Checks every word of a printed report against the plain solver. The route's holds have to be
// named h0, h1 and so on.
import ./model
import ./route { Position, Route }

fn centimeters(steps: Int) -> Text { "{steps / 1000}.{(steps % 1000).zero_pad(3)}" }

fn length(squared: Int) -> Text { centimeters(model.rounded_up(squared)) }

fn square(squared: Int) -> Text {
  var text = "{squared / 1_000_000}.{(squared % 1_000_000).zero_pad(6)}"
  while text.ends_with("0") { _ = text.pop() }
  text.trim_suffix(".")
}

// Reads the two holds in a row of the table of moves.
fn position_in(row: Str) -> Position {
  holds = row.words().filter_map(word => word.strip_prefix("h")?.parse_digits(10))
  model.at(holds[0], holds[1])
}

pub fn expect_right(route: Route, report: Str) {
  lines = report.lines().map(line => line.words().list().join(" "))
  positions = lines[6..].map(row => position_in(row))
  widths = positions.map(position => model.width(route, position))
  span = widths.max() else panic("the table has the start")
  expect model.is_climb(route, positions, span)
  expect model.fewest_moves(route, span) == positions.size - 1
  expect model.fewest_moves(route, span - 1) is none

  widest = widths.find(span) else panic("the widest is one of them")
  moment = if widest == 0 { "at the start" } else { "after move {widest}" }
  (left, right) = (route.holds[positions[widest].left], route.holds[positions[widest].right])
  expect lines[..6] == [
    "Minimum arm span: {length(span)} cm (exactly the square root of {square(span)})",
    "Widest stretch: {length(span)} cm, {moment}",
    "left hand on {left.name} (panel {left.panel})",
    "right hand on {right.name} (panel {right.panel})",
    "",
    "Move Hand Left Right Stretch (cm)",
  ]

  for i, position in positions {
    move = if i == 0 {
      "start"
    } else if position.right == positions[i - 1].right {
      "{i} left"
    } else {
      "{i} right"
    }

    mark = if i == widest { " <- widest" } else { "" }
    expect lines[6 + i] == "{move} h{position.left} h{position.right} {length(widths[i])}{mark}"
  }
}
