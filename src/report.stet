// Words a solution for the route setter.
import unicode
import ./grid { Squared }
import ./route { Hold, Position, Route, is_legal }
import ./solution { Solution }

// One unit of these is a grid step, and a square grid step.
type Centimeters = Decimal(3)
type SquareCentimeters = Decimal(6)

pub fn describe(route: Route, found: Solution) -> Text {
  proved require found.widest < found.positions.size
  proved require every position in found.positions { is_legal(route.holds, position) }
  claim never panics

  widest = found.positions[found.widest]
  moment = if found.widest == 0 { "at the start" } else { "after move {found.widest}" }
  square = SquareCentimeters.units(found.span).text().without_trailing_zeros()
  """
    Minimum arm span: {length(found.span)} cm (exactly the square root of {square})
    Widest stretch: {length(route.stretch(widest))} cm, {moment}
      left hand on {hold_and_panel(route.holds[widest.left])}
      right hand on {hold_and_panel(route.holds[widest.right])}

    {move_table(route, found)}
    """
}

fn move_table(route: Route, found: Solution) -> Text {
  var rows: List<List<Text>> = [["Move", "Hand", "Left", "Right", "Stretch (cm)"]]
  for number, position in found.positions {
    var row: List<Text> = [
      if number == 0 { "start" } else { "{number}" },
      if number == 0 { "" } else { moved_hand(found.positions[number - 1], position) },
      route.holds[position.left].name,
      route.holds[position.right].name,
      length(route.stretch(position)),
    ]
    if number == found.widest { row.push("<- widest") }
    rows.push(row)
  }

  unicode.format_table(rows, [:right, :left, :left, :left, :right])
}

fn moved_hand(from: Position, to: Position) -> Text {
  if from.left != to.left { "left" } else { "right" }
}

fn hold_and_panel(hold: Hold) -> Text { "{hold.name} (panel {hold.panel})" }

fn length(squared: Squared) -> Text { Centimeters.units(grid.steps_to_cover(squared)).text() }
