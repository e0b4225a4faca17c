// Words what the route setter is told: a solution, one climber's verdict, and the warning for holds
// at one spot.
import unicode
import ./climber { Climber }
import ./grid { Squared }
import ./route { Hold, Position, Route, is_legal }
import ./sequence { Sequence }
import ./solution { Solution }
import ./verdict { Outcome, Verdict }

// One unit of this is a square grid step.
type SquareCentimeters = Decimal(6)

pub fn describe(route: Route, found: Solution) -> Text {
  proved require found.shown.widest < found.shown.positions.size
  proved require every position in found.shown.positions { is_legal(route.holds, position) }
  claim never panics

  describe_moves(route, found.squared_minimum, found.shown, none)
}

pub fn describe_verdict(route: Route, found: Verdict) -> Text {
  proved require found.shown.widest < found.shown.positions.size
  proved require every position in found.shown.positions { is_legal(route.holds, position) }
  proved require every hold in found.out_of_reach { hold < route.holds.size }
  proved require if found.outcome is :falls_short(_, excess) { excess >= 0 }
  claim never panics

  var text = "A span of {found.climber} cm {outcome_phrase(found.outcome)}.\n"
  if not found.out_of_reach.is_empty() {
    names = found.out_of_reach.map(hold => route.holds[hold].name)
    text.add("Out of reach: {names.join(" ")}\n")
  }

  text + describe_moves(route, found.squared_minimum, found.shown, found.climber)
}

pub fn describe_shared_spot(holds: [Hold]) -> Text {
  claim never panics

  "{holds.map(hold => hold.name).join(" ")} are at one spot, but count as separate holds"
}

fn outcome_phrase(outcome: Outcome) -> Text {
  match outcome {
    :finishes(spare) => "finishes, with {grid.centimeters(spare)} cm to spare"
    :falls_short(too_wide, excess) => {
      stretches = if too_wide == 1 { "1 stretch is" } else { "{too_wide} stretches are" }
      "can't finish: {stretches} too wide, by {grid.centimeters(excess)} cm in all"
    }
  }
}

// With a climber, it also marks the positions that are too wide for them.
fn describe_moves(route: Route, minimum: Squared, shown: Sequence, climber: Climber?) -> Text {
  widest = shown.positions[shown.widest]
  moment = if shown.widest == 0 { "at the start" } else { "after move {shown.widest}" }
  square = SquareCentimeters.units(minimum).text().without_trailing_zeros()
  """
    Minimum arm span: {length(minimum)} cm (exactly the square root of {square})
    Widest stretch: {length(route.stretch(widest))} cm, {moment}
      left hand on {hold_and_panel(route.holds[widest.left])}
      right hand on {hold_and_panel(route.holds[widest.right])}

    {move_table(route, shown, climber)}
    """
}

fn move_table(route: Route, shown: Sequence, climber: Climber?) -> Text {
  var rows: List<List<Text>> = [["Move", "Hand", "Left", "Right", "Stretch (cm)"]]
  for number, position in shown.positions {
    var row: List<Text> = [
      if number == 0 { "start" } else { "{number}" },
      if number == 0 { "" } else { moved_hand(shown.positions[number - 1], position) },
      route.holds[position.left].name,
      route.holds[position.right].name,
      length(route.stretch(position)),
    ]
    var marks = List<Text>()
    if number == shown.widest { marks.push("widest") }
    if climber?.excess(route.stretch(position)) is some(excess) and excess > 0 {
      marks.push("too wide by {grid.centimeters(excess)}")
    }

    if not marks.is_empty() { row.push("<- {marks.join(", ")}") }
    rows.push(row)
  }

  unicode.format_table(rows, [:right, :left, :left, :left, :right])
}

fn moved_hand(from: Position, to: Position) -> Text {
  if from.left != to.left { "left" } else { "right" }
}

fn hold_and_panel(hold: Hold) -> Text { "{hold.name} (panel {hold.panel})" }

fn length(squared: Squared) -> Text { grid.centimeters(grid.steps_to_cover(squared)) }
