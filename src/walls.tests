// Random walls of angled panels, each written as a route file, beside what that file means.
import random
import ./route { Position, Route }
import ./space { Vector }

pub data PlacedHold { name: Text, panel: Text, spot: Vector, is_single_hand: Bool }
pub data Wall { text: Text, holds: List<PlacedHold>, start: Position, finish: Position }

// Has more decimals than the grid, and is now and then whole.
fn draw_number(edit rng: random.Rng, limit: Int) -> F64 {
  parts = if rng.below(4) == 0 { 1 } else { 100_000 }
  F64(rng.below(2 * limit * parts + 1) - limit * parts) / F64(parts)
}

// Returns none for an angle that's left out.
fn draw_angle(edit rng: random.Rng) -> F64? {
  if rng.below(4) == 0 { none } else { draw_number(edit rng, 360) }
}

fn draw_position(edit rng: random.Rng, holds: [PlacedHold]) -> Position {
  loop {
    (left, right) = (rng.below(holds.size), rng.below(holds.size))
    if left != right or not holds[left].is_single_hand { return Position { left, right } }
  }
}

data Face { origin: Vector, tilt: F64, turn: F64 }

fn Face.spot(self, across: F64, up: F64) -> Vector {
  space.place(@origin, @tilt, @turn, across, up)
}

// Returns the words that place a panel, and the origin that they mean. Most panels are on an
// earlier one, where that keeps them within the limit.
fn draw_origin(edit rng: random.Rng, earlier: [Face], size: Int) -> (Text, Vector) {
  if not earlier.is_empty() and rng.below(3) != 0 {
    other = rng.below(earlier.size)
    (across, up) = (draw_number(edit rng, size), draw_number(edit rng, size))
    origin = earlier[other].spot(across, up)
    if origin.farthest() <= 100_000 { return ("on p{other} {across} {up}", origin) }
  }

  (x, y, z) =
    (draw_number(edit rng, size), draw_number(edit rng, size), draw_number(edit rng, size))
  ("at {x} {y} {z}", Vector { x, y, z })
}

// Draws one to four panels, some of them bare, on the scale of a gym or of the largest input.
pub fn draw(seed: u64) -> Wall {
  var rng = random.new(seed), lines = List<Text>(), holds = List<PlacedHold>(), faces = List<Face>()
  size = if rng.below(4) == 0 { 100_000 } else { 300 }
  for number in 0..1 + rng.below(4) {
    panel = "p{number}"
    (place, origin) = draw_origin(edit rng, faces, size)
    (tilt, turn) = (draw_angle(edit rng), draw_angle(edit rng))
    var angles = List<Text>()
    if tilt is some(degrees) { angles.push("tilt {degrees}") }
    if turn is some(degrees) { angles.push("turn {degrees}") }
    rng.shuffle(edit angles)
    lines.push("panel {panel} {place} {angles.join(" ")}")
    faces.push(Face { origin, tilt: tilt else 0, turn: turn else 0 })

    for _ in 0..rng.below(4) + if number == 0 { 2 } else { 0 } {
      name = "h{holds.size}"
      (across, up) = (draw_number(edit rng, size), draw_number(edit rng, size))
      is_single_hand = rng.below(2) == 0
      lines.push("  hold {name} {across} {up} {if is_single_hand { "single" } else { "# single" }}")
      spot = faces[number].spot(across, up)
      holds.push(PlacedHold { name, panel, spot, is_single_hand })
    }
  }

  (start, finish) = (draw_position(edit rng, holds), draw_position(edit rng, holds))
  for line in [
    "start h{start.left} h{start.right}",
    "finish h{finish.left} h{finish.right}",
    "# panel old at 1 2 3",
    "",
  ] {
    lines.insert(rng.below(lines.size + 1), line)
  }

  Wall { text: lines.join("\n"), holds, start, finish }
}

// Draws two to nine holds around eight neighboring grid points. So holds at one point are seldom
// written alike, and may be farther apart than holds at different ones.
pub fn draw_crowded(seed: u64) -> Wall {
  var rng = random.new(seed), lines = List<Text>(), holds = List<PlacedHold>(), panel = "", z = 0.0
  for number in 0..2 + rng.below(8) {
    if number == 0 or rng.below(2) == 0 {
      panel = "p{number}"
      z = draw_near_grid(edit rng)
      lines.push("panel {panel} at 0 0 {z}")
    }

    name = "h{number}"
    (x, y) = (draw_near_grid(edit rng), draw_near_grid(edit rng))
    is_single_hand = rng.below(2) == 0
    lines.push("  hold {name} {x} {y} {if is_single_hand { "single" } else { "" }}")
    holds.push(PlacedHold { name, panel, spot: Vector { x, y, z }, is_single_hand })
  }

  (start, finish) = (draw_position(edit rng, holds), draw_position(edit rng, holds))
  lines.push("start h{start.left} h{start.right}")
  lines.push("finish h{finish.left} h{finish.right}")
  Wall { text: lines.join("\n"), holds, start, finish }
}

// Rounds to 0 or to 0.001 cm.
fn draw_near_grid(edit rng: random.Rng) -> F64 {
  F64(100 * rng.below(2) + rng.below(99) - 49) / 100_000
}

pub fn Wall.expect_read_as(self, route: Route) {
  expect route.start == @start and route.finish == @finish
  expect route.holds.map(hold => (hold.name, hold.panel, hold.is_single_hand))
    == @holds.map(hold => (hold.name, hold.panel, hold.is_single_hand))
  for i, hold in route.holds { expect space.is_nearest(hold.point, @holds[i].spot) }
}

// The panel lines of a chain that ends exactly where it began, at 0 0 0. Each line's chain length
// is in tenths of a centimeter, so it's exact, and is never in the band that may go either way.
pub data RoundTrip { text: Text, lengths: List<Int> }

fn tenths(count: Int) -> Text { (F64(count) / 10).to_fixed(1) }

// Goes out and back up to 2,000 times. The way back is written with other angles, so its errors
// don't cancel those of the way out, and each lap adds as much again.
pub fn draw_round_trip(seed: u64) -> RoundTrip {
  var rng = random.new(seed)
  size = [3000, 100_000, 700_000][rng.below(3)]  // More could put an origin beyond its own limit.
  (across, up) = (rng.below(2 * size + 1) - size, rng.below(2 * size + 1) - size)
  (tilt, turn) = (rng.below(7201) - 3600, rng.below(7201) - 3600)
  out = "tilt {tenths(tilt)} turn {tenths(turn)}"
  back = "tilt {tenths(-half_turned(tilt))} turn {tenths(half_turned(turn))}"
  var trip = RoundTrip { text: "panel p0 at 0 0 0 {out}\n", lengths: [0] }
  for number in 1..=2 * (1 + rng.below([5, 200, 2000][rng.below(3)])) {
    angles = if number % 2 == 1 { back } else { out }
    trip.text.add("panel p{number} on p{number - 1} {tenths(across)} {tenths(up)} {angles}\n")
    trip.lengths.push(number * (across.abs() + up.abs()))
  }

  trip
}

// In tenths of a degree.
fn half_turned(angle: Int) -> Int {
  if angle > 0 { angle - 1800 } else { angle + 1800 }
}
