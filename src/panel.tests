import ./space { Vector }

fn at(x: Centimeters, y: Centimeters, z: Centimeters) -> Origin {
  Origin { spot: Spot { x, y, z } }
}

fn angled(tilt: Degrees, turn: Degrees) -> Panel { Panel { origin: at(0, 0, 0), tilt, turn } }

type DrawnCoordinate = F64 where -origin.max_coordinate <= it <= origin.max_coordinate
type DrawnCarry = F64 where -origin.max_carry <= it <= origin.max_carry

// Any panel. A generated Panel would seldom have a far origin or a carry, since its limits are on
// a whole Spot, and not on each number.
data AnyPanel {
  spot: [DrawnCoordinate; 3],
  carry: [DrawnCarry; 3],
  tilt: Degrees,
  turn: Degrees,
  chain_length: chain.Length,
}

fn AnyPanel.panel(self) -> Panel {
  origin = Origin {
    spot: Spot { x: @spot[0], y: @spot[1], z: @spot[2] },
    carry: Spot { x: @carry[0], y: @carry[1], z: @carry[2] },
  }

  Panel { origin, tilt: @tilt, turn: @turn, chain_length: @chain_length }
}

test "an upright panel only moves its holds by its origin" {
  panel = Panel { origin: at(100, -20, 3.5), tilt: 0, turn: 0 }
  expect panel.locate(1.25, 30) == Point { x: 101_250, y: 10_000, z: 3_500 }
}

test "an overhang leans toward the viewer, and a slab away" {
  expect angled(30, 0).locate(10, 100) == Point { x: 10_000, y: 86_603, z: 50_000 }
  expect angled(-30, 0).locate(10, 100) == Point { x: 10_000, y: 86_603, z: -50_000 }
  expect angled(90, 0).locate(10, 100) == Point { x: 10_000, y: 0, z: 100_000 }
}

test "the right wall of a corner runs toward the viewer, and overhangs to the left" {
  expect angled(0, 90).locate(10, 100) == Point { x: 0, y: 100_000, z: 10_000 }
  expect angled(30, 90).locate(10, 100) == Point { x: -50_000, y: 86_603, z: 10_000 }
}

test "the left wall of a corner runs away from the viewer, and overhangs to the right" {
  expect angled(0, -90).locate(10, 100) == Point { x: 0, y: 100_000, z: -10_000 }
  expect angled(30, -90).locate(10, 100) == Point { x: 50_000, y: 86_603, z: -10_000 }
}

test "a panel that's tilted past a roof, or past a floor, runs down" {
  expect angled(120, 0).locate(10, 100) == Point { x: 10_000, y: -50_000, z: 86_603 }
  expect angled(-120, 0).locate(10, 100) == Point { x: 10_000, y: -50_000, z: -86_603 }
  expect angled(180, 0).locate(10, 100) == Point { x: 10_000, y: -100_000, z: 0 }
}

test "a panel that's turned around runs to the left, and overhangs away from the viewer" {
  expect angled(30, each(180.0, -180.0)).locate(10, 100)
    == Point { x: -10_000, y: 86_603, z: -50_000 }
}

test "a hold goes to the nearest grid point, on either side of zero" {
  expect angled(0, 0).locate(0.0014, 0.0016) == Point { x: 1, y: 2, z: 0 }
  expect angled(0, 0).locate(-0.0014, -0.0016) == Point { x: -1, y: -2, z: 0 }
}

// A sixteenth is exact in a float. Rounding both halves up would make mirrored routes differ.
test "a hold that's halfway between grid points goes away from zero" {
  expect angled(0, 0).locate(0.0625, -0.0625) == Point { x: 63, y: -63, z: 0 }
}

test "the panel's origin and the hold's offset are added before they're rounded" {
  panel = Panel { origin: at(0.0004, 0.0006, 0), tilt: 0, turn: 0 }
  expect panel.locate(0.0004, 0.0006) == Point { x: 1, y: 1, z: 0 }
}

test "the farthest holds are on the grid" {
  far = each(-spot.max_centimeters, spot.max_centimeters)
  panel = Panel { origin: at(far, far, far), tilt: each(-90.0, 0.0, 90.0), turn: each(-45.0, 45.0) }
  point = panel.locate(far, far)
  expect [point.x, point.y, point.z].all(steps => steps.abs() <= 241_421_357)
}

// Rounding moves each end by at most half of a step's diagonal, so a length changes by less than 2.
test "angles don't change the distance between two holds on a panel" (
  drawn: AnyPanel,
  first: (Centimeters, Centimeters),
  second: (Centimeters, Centimeters),
) {
  panel = drawn.panel()
  squared = grid.squared_distance(panel.locate(first.0, first.1), panel.locate(second.0, second.1))
  along_face = (first.0 - second.0).hypot(first.1 - second.1)
  expect (F64(squared).sqrt() - along_face * 1000).abs() < 2
}

fn modeled_spot(panel: Panel, across: Centimeters, up: Centimeters) -> Vector {
  Spot { x, y, z } = panel.origin.spot
  space.place(Vector { x, y, z }, panel.tilt, panel.turn, across, up)
}

fn check_against_model(panel: Panel, across: Centimeters, up: Centimeters) {
  expect space.is_nearest(panel.locate(across, up), modeled_spot(panel, across, up))
}

test "a hold is where the model puts it, at every 15 degrees of tilt and turn" {
  for tilt in -360..=360 by 15 {
    for turn in -360..=360 by 15 {
      panel = Panel { origin: at(-12.3456, 234.5678, -345.6789), tilt: F64(tilt), turn: F64(turn) }
      for (across, up) in [(98.7654, 43.2109), (-99_999.9, -76_543.2)] {
        check_against_model(panel, across, up)
      }
    }
  }
}

test "any hold is where the model puts it" (drawn: AnyPanel, across: Centimeters, up: Centimeters) {
  check_against_model(drawn.panel(), across, up)
}

test "a headwall starts at the top of its overhang, and is upright" {
  expect angled(30, 0).attach(10, 200, 0, 0).locate(0, 100)
    == Point { x: 10_000, y: 273_205, z: 100_000 }
}

test "an attached panel's origin isn't rounded" {
  expect angled(0, 0).attach(0.0004, 0.0006, 0, 0).locate(0.0004, 0.0006)
    == Point { x: 1, y: 1, z: 0 }
}

test "an attached panel is where the model puts it, unless that's too far, and keeps its angles" (
  drawn: AnyPanel,
  across: Centimeters,
  up: Centimeters,
  tilt: Degrees,
  turn: Degrees,
) {
  base = drawn.panel()
  spot = modeled_spot(base, across, up)
  chain_length = F64(base.chain_length) / 1e12 + across.abs() + up.abs()
  panel = base.attach(across, up, tilt, turn) catch reason {
    match reason {
      :origin_too_far => expect spot.farthest() > 100_000
      :chain_too_long => expect chain_length > 1_000_000
    }

    return
  }

  expect spot.farthest() < 100_000.0000001 and chain_length < 1_000_000.01
  expect panel.tilt == tilt and panel.turn == turn
  expect space.is_nearest(panel.locate(up, across), space.place(spot, tilt, turn, up, across))
}

// In floats, the sine of 180 degrees isn't quite 0, and nor is the cosine of 270.
test "an origin may stay exactly at the limit, at any right angles" {
  far = each(-spot.max_centimeters, spot.max_centimeters)
  for angle in -360..=360 by 180 {
    base = Panel { origin: at(0, 0, far), tilt: F64(angle), turn: F64(angle) }
    expect base.attach(each(-far, far), far, 0, 0) succeeds
  }

  roof = Panel { origin: at(0, far, 0), tilt: each(-270.0, -90.0, 90.0, 270.0), turn: 0 }
  expect roof.attach(0, each(-far, far), 0, 0) succeeds
}

// Each sum rounds the same way, so a plain running total ends nearly a thousandth of a step off.
test "a long chain of panels doesn't drift, on any axis" {
  (tilt, turn, axis) = each((90.0, -90.0, 0), (0.0, 0.0, 1), (90.0, 0.0, 2))
  var panel = Panel { origin: at(90_000, 90_000, 90_000), tilt, turn }
  for _ in 0..100_000 { panel = panel.attach(0, 0.1, tilt, turn) }

  // These are two hundred-thousandths of a step either side of halfway.
  for (up, steps) in [(0.00049998, 100_000_000), (0.00050002, 100_000_001)] {
    Point { x, y, z } = panel.locate(0, up)
    expect [x, y, z][axis] == steps
  }
}

// As floats, 3.2 is a little too large, and 0.3 and 9.7 are a little too small.
test "many short panels may add up to exactly the longest chain, but no more" {
  (across, up, count) = each((0.0, 3.2, 312_500), (0.3, 9.7, 100_000))
  var panel = angled(0, 0)
  for _ in 0..count / 2 {
    panel = panel.attach(across, up, 0, 0).attach(-across, -up, 0, 0)
  }

  expect panel.attach(0, 0, 0, 0) succeeds
  expect panel.attach(0, 0.010001, 0, 0) fails :chain_too_long
}
