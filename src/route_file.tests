import ./grid { Point }
import ./walls

const corner = """
  # A corner.
  start jug jug
  panel main at 0 10 0
    hold jug 20 30.5
  panel side at 100 0 0 tilt 30 turn 90  # This is the right wall.
    hold mono 10 100 single

  finish jug mono
  """

fn mistake_in(text: Str) -> Text {
  _ = parse(text) catch mistake {
    return if mistake.line_number is some(n) { "{n}: {mistake.message}" } else { mistake.message }
  }

  "no mistake"
}

// The line is read as line 3, below a panel and its one hold.
fn mistake_in_line(line: Str) -> Text {
  mistake_in("panel p at 0 0 0\nhold a 0 0\n{line}\nstart a a\nfinish a a")
}

test "each hold is placed on the panel above it" {
  read = parse(corner)
  expect read.holds == [
    Hold {
      name: "jug",
      panel: "main",
      point: Point { x: 20_000, y: 40_500, z: 0 },
      is_single_hand: false,
    },
    Hold {
      name: "mono",
      panel: "side",
      point: Point { x: 50_000, y: 86_603, z: 10_000 },
      is_single_hand: true,
    },
  ]
  expect read.start == Position { left: 0, right: 0 }
  expect read.finish == Position { left: 0, right: 1 }
}

test "each number of a panel and a hold keeps its place, its sign and its decimals" {
  (panel, hold, x, y, z) = each(
    ("1.5 -20 300", "0 0", 1_500, -20_000, 300_000),
    ("-1.5 20 -300", "-4 -5", -5_500, 15_000, -300_000),
    ("0.0004 0.0004 0", "0.0004 0.0004", 1, 1, 0),
    ("0 0 250 turn -90", "10 100", 0, 100_000, 240_000),
    ("0 300 0 tilt 120", "10 100", 10_000, 250_000, 86_603),
    ("0 0 0 tilt -22.5", "10 100", 10_000, 92_388, -38_268),
    ("0 0 0 turn -90 tilt 30", "10 100", 50_000, 86_603, -10_000),
  )
  read = parse("panel p at {panel}\nhold a {hold}\nstart a a\nfinish a a")
  expect read.holds[0].point == Point { x, y, z }
}

test "a random wall is read as it was written" (seed: u64) {
  wall = walls.draw(seed)
  wall.expect_read_as(parse(wall.text))
}

test "either angle may be left out, or come first" {
  (angles, x, y, z) = each(
    ("tilt 90", 1000, 0, 2000),
    ("turn 90", 0, 2000, 1000),
    ("turn 90 tilt 90", -2000, 0, 1000),
  )
  read = parse("panel p at 0 0 0 {angles}\nhold a 1 2\nstart a a\nfinish a a")
  expect read.holds[0].point == Point { x, y, z }
}

test "a panel follows the one that it's on, and keeps its own angles" {
  (base, steep, x, y, z) = each(
    ("0 0 0", "", 10_000, 600_000, 0),
    ("1 2 3", "", 11_000, 602_000, 3_000),
    ("0 0 0", "tilt 30", 10_000, 573_205, 100_000),
    ("0 0 0", "turn 90 tilt 30", -90_000, 573_205, 0),
    ("0 0 0 tilt 90", "", 10_000, 300_000, 300_000),
    ("0 0 0 turn 90", "tilt 90", 10_000, 400_000, 200_000),
  )
  read = parse("""
    panel base at {base}
    panel steep on base 0 300 {steep}
    panel head on steep 0 200
      hold a 10 100
    start a a
    finish a a
    """)
  expect read.holds[0].panel == "head" and read.holds[0].point == Point { x, y, z }
}

test "a panel can only be on a panel that's on an earlier line" {
  other = each("later", "q", "P", "a")
  expect mistake_in_line("panel q on {other} 0 0\npanel later at 0 0 0")
    == "3: there's no panel named '{other}' on an earlier line"
}

test "an origin may come out at the limit, on each axis and either way, but not beyond it" {
  lines = each(
    "panel q at S60000 0 0\npanel r on q SN 0",
    "panel q at 0 S60000 0\npanel r on q 0 SN",
    "panel q at 0 0 S60000 tilt 90\npanel r on q 0 SN",
  )
  signed = lines.replace("S", each("", "-"))
  expect mistake_in_line(signed.replace("N", "40000")) == "no mistake"
  expect mistake_in_line(signed.replace("N", "40000.0000001"))
    == "4: the origin's X, Y or Z comes out beyond 100000 cm either way"
}

// Below the panel p, these make a chain of exactly 1000000 cm, which ends on line 7.
const longest_chain = """
  panel p1 on p 100000 -100000
  panel p2 on p1 -100000 100000
  panel p3 on p2 100000 -100000
  panel p4 on p3 -100000 100000
  panel p5 on p4 100000 -100000

  """

test "a chain counts each ACROSS and UP without its sign, even for a panel with no holds" {
  expect mistake_in_line(longest_chain + "panel p6 on p5 " + each("-1 0", "0 1", "-0.006 0.006"))
    == "8: the chain is longer than 1000000 cm"
}

test "a chain doesn't count holds, or panels that don't lead to it" {
  rest = each(
    "hold b 100000 100000",
    "panel q on p4 100000 100000",
    "panel q at 100000 0 0\npanel r on q -100000 100000",
  )
  expect mistake_in_line(longest_chain + rest) == "no mistake"
}

test "a panel that's past both limits is refused for its origin" {
  expect mistake_in_line(longest_chain + "panel p6 on p5 1 0")
    == "8: the origin's X, Y or Z comes out beyond 100000 cm either way"
}

// Each pair of holds is either side of halfway, by just over the hundred-thousandth of a step
// that's allowed.
test "a chain keeps its holds at their nearest grid points, or is refused as too long" (seed: u64) {
  trip = walls.draw_round_trip(seed)
  last = trip.lengths.size - 1
  text = trip.text + """
    panel wall on p{last} 0 0
      hold a 0.000499989 0.000499989
      hold b 0.000500011 0.000500011
    panel roof on p{last} 0 0 tilt 90
      hold c 0 0.000499989
      hold d 0 0.000500011
    start a a
    finish a a
    """
  first_too_long = trip.lengths.find_where(tenths => tenths > 10_000_000)
  read = parse(text) catch mistake {
    expect first_too_long is some(index) and mistake.line_number == index + 1
    expect mistake.message == "the chain is longer than 1000000 cm"
    return
  }

  expect read.holds.map(hold => (hold.point.x, hold.point.y, hold.point.z))
    == [(0, 0, 0), (1, 1, 0), (0, 0, 0), (0, 0, 1)]
  expect first_too_long is none
}

test "a byte-order mark, CR LF and tabs are accepted" {
  expect parse("\u{feff}" + corner.replace("\n", "\r\n").replace(" ", "\t")).holds
    == parse(corner).holds
}

test "a file whose lines all end with a lone CR is refused for that" {
  expect mistake_in(corner.replace("\n", "\r"))
    == "1: a line has to end with LF or CR LF, but found U+000D"
}

test "a stray break with no text before or after it is only white space" {
  expect parse(corner.replace("\n", each("\r\r\n", "\n\r", "\n\u{c}\n"))).holds
    == parse(corner).holds
}

// Unicode says that each of these ends a line, and some editor or terminal shows it that way.
const line_breaks = "\n\u{b}\u{c}\r\u{85}\u{2028}\u{2029}"

test "however a line ends, the wall is read as it's shown or else refused" (seed: u64, place: u8) {
  wall = walls.draw(seed)
  lines = wall.text.lines()
  number = 1 + Int(place) % (lines.size - 1)
  (above, below) = (lines[..number].join("\n"), lines[number..].join("\n"))
  for ending in line_breaks.chars {
    for comment in ["", " # a note"] {
      read = parse("{above}{comment}{ending}{below}") catch mistake {
        expect ending != '\n' and mistake.line_number == number
        continue
      }

      wall.expect_read_as(read)
    }
  }
}

test "a comment may have anything in it but a line break" (note: Text) {
  if note.chars.any(char => line_breaks.chars.has(char)) { return }
  expect parse(corner.replace("the right wall", note)).holds == parse(corner).holds
}

test "a line of the wrong shape is refused" {
  expect mistake_in_line("foot b 0 0")
    == "3: expected panel, hold, start or finish, but found 'foot'"
  expect mistake_in_line(each("hold b 0", "hold b 0 0 singel", "hold b 0 0 single x"))
    == "3: expected: hold NAME ACROSS UP [single]"
  expect mistake_in_line("panel q " + each("at 0 0", "at 0 0 0 tilt", "at 0 0 0 tilt 1 tilt 2"))
    == "3: expected: panel NAME at X Y Z [tilt DEGREES] [turn DEGREES]"
  expect mistake_in_line("finish a") == "3: expected: finish LEFT_HOLD RIGHT_HOLD"
}

test "a panel line of the wrong shape is shown its form, or else both" {
  on_form = "panel NAME on OTHER ACROSS UP [tilt DEGREES] [turn DEGREES]"
  rest = each("", "p 0", "p 0 tilt 40", "p 0 0 0", "p 0 0 turn", "p 0 0 turn 1 turn 2")
  expect mistake_in_line("panel q on {rest}") == "3: expected: {on_form}"
  expect mistake_in_line("panel " + each("", "q 0 0 0", "q onto p 0 0"))
    == "3: expected: panel NAME at X Y Z [tilt DEGREES] [turn DEGREES], or {on_form}"
}

test "a number has to be in range" {
  bad = each("nan", "inf", "-100000.001", "1e999", "1,5", "12cm")
  expect mistake_in_line("hold b {bad} 0")
    == "3: expected a number of centimeters from -100000 to 100000, but found '{bad}'"
  expect mistake_in_line("panel q at 0 0 0 turn 361")
    == "3: expected a number of degrees from -360 to 360, but found '361'"
  expect mistake_in_line("panel q at 100000 -100000 0 tilt -360") == "no mistake"
}

test "every number on a line has its own range, which includes both ends" {
  (line, unit, limit) = each(
    ("panel q at N 0 0", "centimeters", 100_000),
    ("panel q at 0 N 0", "centimeters", 100_000),
    ("panel q at 0 0 N", "centimeters", 100_000),
    ("hold b N 0", "centimeters", 100_000),
    ("hold b 0 N", "centimeters", 100_000),
    ("panel q at 0 0 0 tilt N", "degrees", 360),
    ("panel q at 0 0 0 turn N", "degrees", 360),
    ("panel q on p N 0", "centimeters", 100_000),
    ("panel q on p 0 N", "centimeters", 100_000),
    ("panel q on p 0 0 tilt N", "degrees", 360),
    ("panel q on p 0 0 turn N", "degrees", 360),
  )
  end = each(-limit, limit)
  expect mistake_in_line(line.replace("N", "{end}")) == "no mistake"
  expect mistake_in_line(line.replace("N", "{end}.001"))
    == "3: expected a number of {unit} from -{limit} to {limit}, but found '{end}.001'"
}

test "nothing can be given twice" {
  expect mistake_in_line("panel p at 1 1 1") == "3: there's already a panel named 'p'"
  expect mistake_in_line("panel p on p 1 1") == "3: there's already a panel named 'p'"
  expect mistake_in_line("panel q on p 1 1\npanel q at 1 1 1")
    == "4: there's already a panel named 'q'"
  expect mistake_in_line("panel q at 1 1 1\nhold a 1 1") == "4: there's already a hold named 'a'"
  expect mistake_in_line("start a a") == "4: there's already a start, on line 3"
  expect mistake_in_line("finish a a") == "5: there's already a finish, on line 3"
}

test "nothing can be missing" {
  expect mistake_in("") == "there's no start line"
  expect mistake_in("start a a") == "there's no finish line"
  expect mistake_in("hold a 0 0") == "1: a hold has to come after its panel"
  expect mistake_in(corner.replace("finish jug mono", "finish jug top"))
    == "8: there's no hold named 'top'"
}

test "matching on a single-hand hold is refused at either end" {
  expect mistake_in(corner.replace("start jug jug", "start mono mono"))
    == "2: both hands can't be on 'mono', which is a single-hand hold"
  expect mistake_in(corner.replace("finish jug mono", "finish mono mono"))
    == "8: both hands can't be on 'mono', which is a single-hand hold"
}

test "a name can be in any script, but can't control the terminal" {
  expect mistake_in_line("hold 岩-1 0 0") == "no mistake"
  name = each("\u{1b}[2J", "a\u{9b}", "a\u{202e}b", "a\u{200e}")
  expect mistake_in_line(each("hold {name} 0 0", "panel {name} at 0 0 0", "panel {name} on p 0 0"))
    == "3: a name can't have control characters"
}

test "case matters in a name, and a hold may share one with a panel" {
  expect mistake_in_line(each("hold A 0 0", "panel P at 0 0 0", "hold p 0 0")) == "no mistake"
  expect mistake_in(corner.replace("start jug jug", "start jug JUG"))
    == "2: there's no hold named 'JUG'"
}

test "only the first mistake that's found is reported" {
  expect mistake_in_line("hold a 1 1\nfoot b 0 0") == "3: there's already a hold named 'a'"
  expect mistake_in("panel p at 0 0 0\nhold a 0 0 single\nstart a a\nfinish a a")
    == "3: both hands can't be on 'a', which is a single-hand hold"
}

// Each line has the mistake that's named, and others that it outranks.
test "a panel line with several mistakes is refused for the one that ranks first" {
  (line, named) = each(
    ("p at x y", "expected: panel NAME at"),
    ("p at x y z tilt", "expected: panel NAME at"),
    ("\u{1b} on missing x y turn b turn b", "expected: panel NAME on"),
    ("p onto x y z", "there's already a panel named 'p'"),
    ("p on missing x y", "there's already a panel named 'p'"),
    ("\u{1b} onto x y z", "a name can't have control characters"),
    ("\u{1b} at x y z", "a name can't have control characters"),
    ("q onto x y z tilt a", ", or panel NAME on"),
    ("q at x y z tilt a", "found 'x'"),
    ("q at 0 y z tilt a", "found 'y'"),
    ("q at 0 0 z tilt a", "found 'z'"),
    ("q at 0 0 0 turn b tilt a", "found 'a'"),
    ("q on missing x y tilt a", "there's no panel named 'missing'"),
    ("q on far x y tilt a", "found 'x'"),
    ("q on far 1 y tilt a", "found 'y'"),
    ("q on far 1 0 turn b tilt a", "found 'a'"),
    ("q on far 1 0 turn b", "found 'b'"),
  )
  expect mistake_in_line("panel far at 100000 0 0\npanel {line}").contains(named)
}

test "damaged text is read or refused, and never panics" (place: u16, inserted: Char?) {
  at = Int(place) % corner.size
  rest = if inserted is some(char) { "{char}{corner[at + 1..]}" } else { "" }
  _ = mistake_in(corner[..at] + rest)
}
