// Reads the text that describes a wall and its route. README.md gives the format.
import unicode
import ./chain
import ./origin { Origin }
import ./panel { Panel }
import ./route { Hold, Position, Route }
import ./spot { Centimeters, Degrees, Spot }

part proofs/route_file

// There's no line number if the mistake is that a line is missing.
pub data Mistake { line_number: Size?, message: Text }

// A mistake in the line that's being read.
type BadLine { message: Text }

// A start or finish line. Its holds are looked up last, so it may come before them.
type Hands { line_number: Size, left: Text, right: Text }

// Where a panel line puts its origin.
type Placement = at(Origin) | on(base: Panel, across: Centimeters, up: Centimeters)

// What the lines so far have said.
type Draft {
  panels: Map<Text, Panel> = Map(),
  current_panel: (Text, Panel)? = none,
  holds: List<Hold> = [],
  hold_indexes: Map<Text, Size> = Map(),
  start: Hands? = none,
  finish: Hands? = none,
}
  // A name leads to the hold that has it, and each hold's name leads back to it.
  claim every name, index in @hold_indexes { index < @holds.size and @holds[index].name == name }
  claim every index, hold in @holds { @hold_indexes.get(hold.name) == index }

pub fn parse(text: Str) -> Route {
  claim never panics except [spot.Angle.new]
  claim if succeeds {
    any read_lines(_) returned read { identical(read, result) }
  }

  lines = text.trim_prefix("\u{feff}").lines()
  for index, line in lines { check_is_one_line(index + 1, line) }
  read_lines(lines.map(line => line.cut('#').0.words().list()))
}

// Some editors start a new line at these characters, and others don't. So there's no telling
// whether what follows one was meant as part of a comment, or as a hold.
fn check_is_one_line(line_number: Size, line: Str) {
  for char in unicode.trim(line).chars {
    if char is '\u{b}' | '\u{c}' | '\r' | '\u{85}' | '\u{2028}' | '\u{2029}' {
      code = Int(char).hex(4).upper_ascii()
      fail Mistake {
        line_number,
        message: "a line has to end with LF or CR LF, but found U+{code}",
      }
    }
  }
}

// Takes the words of each line, without its comment.
fn read_lines(lines: [List<Str>]) -> Route {
  // No line or word is passed over, so a misspelled one can't quietly change the wall.
  claim if succeeds {
    every words in lines { is_in_format(words) }
  }

  // Each panel line gives a panel with a new name, even if it has no holds. So one that's on
  // another names an earlier panel, and has its origin within the limit.
  claim if succeeds { gives_panels(lines, lines.size) }

  // Each hold line gives one hold, in order, placed on the last panel above it.
  claim if succeeds { lists_holds(lines, lines.size, result.holds) }

  // The hands start and finish on the holds that are named, and a name can only mean one hold.
  claim if succeeds {
    gives_position(lines, "start", result.holds, result.start)
      and gives_position(lines, "finish", result.holds, result.finish)
      and have_distinct_names(result.holds)
  }

  var draft = Draft {}
  for index, words in lines {
    invariant every done in 0..index { is_in_format(lines[done]) }
    invariant lists_holds(lines, index, draft.holds)
    invariant gives_panels(lines, index)
    invariant every name: Text {
      identical(draft.panels.get(name), panel_named(lines, index, name))
    }

    invariant is_panel_of(panel_above(lines, index), draft.panels, draft.current_panel)
    invariant gives_hands(lines, index, "start", draft.start)
    invariant gives_hands(lines, index, "finish", draft.finish)

    line_number = index + 1
    draft.add_line(line_number, words) catch BadLine { message } {
      fail Mistake { line_number, message }
    }
  }

  draft.to_route()
}

fn Draft.add_line(edit self, line_number: Size, words: [Str]) {
  keyword = words.first() else return
  match keyword {
    "panel" => @add_panel(words[1..])
    "hold" => @add_hold(words[1..])
    "start" => set_hands(edit @start, line_number, keyword, words[1..])
    "finish" => set_hands(edit @finish, line_number, keyword, words[1..])
    else => fail BadLine { message: "expected panel, hold, start or finish, but found '{keyword}'" }
  }
}

fn Draft.add_panel(edit self, words: [Str]) {
  claim if succeeds {
    @current_panel is some((name, surface))
      and is_panel_of(words, @panels, @current_panel)
      and not (old @panels).has(name)
      and (every other: Text {
        other == name or identical(@panels.get(other), (old @panels).get(other))
      })
      and words.size > 2
      and if words[1] == "on" {
        (old @panels).get(words[2]) is some(base)
          and identical(panel_on(words, base), some(surface))
      } else {
        identical(panel_at(words), some(surface))
      }
  }

  // If a line has several mistakes, the order of these steps decides which one is reported.
  if not has_panel_layout(words) { fail panel_usage(words) }
  name = words[0]
  if @panels.has(name) {
    fail BadLine { message: "there's already a panel named '{name}'" }
  }

  panel_name = parse_name(name)
  placement = @parse_placement(words)
  tilt = parse_angle_after(words[5..], "tilt")
  turn = parse_angle_after(words[5..], "turn")
  surface = placement.to_panel(tilt, turn)

  @panels[name] = surface
  @current_panel = (panel_name, surface)
}

// Both forms have a name and four words that place the panel, and then each angle at most once.
fn has_panel_layout(words: [Str]) -> Bool {
  words.size >= 5
    and words[5..] is [] | ["tilt" | "turn", _] | ["tilt", _, "turn", _] | ["turn", _, "tilt", _]
}

fn Draft.parse_placement(self, words: [Str]) -> Placement {
  match words {
    [_, "at", x, y, z, ..] =>
      :at(Origin { spot: Spot { x: parse_length(x), y: parse_length(y), z: parse_length(z) } })
    [_, "on", other, across, up, ..] => {
      base = @panels.get(other)
        else fail BadLine { message: "there's no panel named '{other}' on an earlier line" }
      :on(base, parse_length(across), parse_length(up))
    }
    else => fail panel_usage(words)
  }
}

// An angle that's left out of a panel line is 0.
fn parse_angle_after(angle_words: [Str], keyword: Str) -> Degrees {
  match angle_words {
    [first, angle, ..] if first == keyword => parse_angle(angle)
    [_, _, second, angle] if second == keyword => parse_angle(angle)
    else => 0
  }
}

fn Placement.to_panel(self, tilt: Degrees, turn: Degrees) -> Panel {
  match self {
    :at(origin) => Panel { origin, tilt, turn }
    :on(base, across, up) => base.attach(across, up, tilt, turn) catch panel.OverLimit(reason) {
      fail BadLine { message: over_limit_message(reason) }
    }
  }
}

// Gives the form that the line is meant to have, or both if there's no telling.
fn panel_usage(words: [Str]) -> BadLine {
  at_form = "panel NAME at X Y Z [tilt DEGREES] [turn DEGREES]"
  on_form = "panel NAME on OTHER ACROSS UP [tilt DEGREES] [turn DEGREES]"
  match words {
    [_, "at", ..] => BadLine { message: "expected: {at_form}" }
    [_, "on", ..] => BadLine { message: "expected: {on_form}" }
    else => BadLine { message: "expected: {at_form}, or {on_form}" }
  }
}

fn over_limit_message(reason: panel.OverLimit) -> Text {
  match reason {
    :origin_too_far =>
      "the origin's X, Y or Z comes out beyond {spot.max_centimeters} cm either way"
    :chain_too_long => "the chain is longer than {chain.max_centimeters} cm"
  }
}

fn Draft.add_hold(edit self, words: [Str]) {
  claim if succeeds {
    @current_panel is some((name, surface))
      and @holds.last() is some(hold)
      and @holds == old @holds + [hold]
      and describes_hold(words, name, surface, hold)
  }

  (name, across, up, is_single_hand) = match words {
    [a, b, c] => (a, b, c, false)
    [a, b, c, "single"] => (a, b, c, true)
    else => fail BadLine { message: "expected: hold NAME ACROSS UP [single]" }
  }

  (panel_name, surface) = @current_panel
    else fail BadLine { message: "a hold has to come after its panel" }
  if @hold_indexes.has(name) {
    fail BadLine { message: "there's already a hold named '{name}'" }
  }

  point = surface.locate(parse_length(across), parse_length(up))
  hold = Hold { name: parse_name(name), panel: panel_name, point, is_single_hand }
  @hold_indexes[name] = @holds.size
  @holds.push(hold)
}

fn set_hands(edit hands: Hands?, line_number: Size, keyword: Str, words: [Str]) {
  [left, right] = words else fail BadLine { message: "expected: {keyword} LEFT_HOLD RIGHT_HOLD" }
  if hands is some(earlier) {
    fail BadLine { message: "there's already a {keyword}, on line {earlier.line_number}" }
  }

  hands = Hands { line_number, left, right }
}

// Names are printed in the report, so one mustn't be able to control the terminal.
fn parse_name(word: Str) -> Text {
  if word.chars.any(char => char.is_unsafe_to_print()) {
    fail BadLine { message: "a name can't have control characters" }
  }

  word
}

fn parse_length(word: Str) -> Centimeters {
  if word.to_float() is some(number) and Centimeters.of(number) is some(length) { return length }
  fail out_of_range(word, "centimeters", spot.max_centimeters)
}

fn parse_angle(word: Str) -> Degrees {
  if word.to_float() is some(number) and Degrees.of(number) is some(angle) { return angle }
  fail out_of_range(word, "degrees", spot.max_degrees)
}

fn out_of_range(word: Str, unit: Str, limit: F64) -> BadLine {
  BadLine { message: "expected a number of {unit} from -{limit} to {limit}, but found '{word}'" }
}

fn Draft.to_route(self) -> Route {
  start = @start else fail Mistake { line_number: none, message: "there's no start line" }
  finish = @finish else fail Mistake { line_number: none, message: "there's no finish line" }
  Route(@holds, @look_up(start), @look_up(finish)) catch route.ForbiddenMatch(end) {
    hands = match end {
      :at_start => start
      :at_finish => finish
    }

    fail hands.mistake("both hands can't be on '{hands.left}', which is a single-hand hold")
  }
}

fn Draft.look_up(self, hands: Hands) -> Position {
  Position { left: @index_of(hands.left, hands), right: @index_of(hands.right, hands) }
}

fn Draft.index_of(self, name: Str, named_by: Hands) -> Size {
  @hold_indexes.get(name) else fail named_by.mistake("there's no hold named '{name}'")
}

fn Hands.mistake(self, message: Str) -> Mistake { Mistake { line_number: @line_number, message } }
