fn angled(tilt: Degrees, turn: Degrees) -> Panel { Panel { x: 0, y: 0, z: 0, tilt, turn } }

test "an upright panel only moves its holds by its origin" {
  panel = Panel { x: 100, y: -20, z: 3.5, tilt: 0, turn: 0 }
  expect panel.locate(1.25, 30) == Point { x: 101_250, y: 10_000, z: 3_500 }
}

test "an overhang leans toward the viewer, and a slab away" {
  expect angled(30, 0).locate(10, 100) == Point { x: 10_000, y: 86_603, z: 50_000 }
  expect angled(-30, 0).locate(10, 100) == Point { x: 10_000, y: 86_603, z: -50_000 }
  expect angled(90, 0).locate(10, 100) == Point { x: 10_000, y: 0, z: 100_000 }
}

test "the right wall of a corner runs toward the viewer, and overhangs to the left" {
  expect angled(0, 90).locate(10, 100) == Point { x: 0, y: 100_000, z: 10_000 }
  expect angled(30, 90).locate(10, 100) == Point { x: -50_000, y: 86_603, z: 10_000 }
}

test "a hold goes to the nearest grid point, on either side of zero" {
  expect angled(0, 0).locate(0.0014, 0.0016) == Point { x: 1, y: 2, z: 0 }
  expect angled(0, 0).locate(-0.0014, -0.0016) == Point { x: -1, y: -2, z: 0 }
}

test "the panel's origin and the hold's offset are added before they're rounded" {
  panel = Panel { x: 0.0004, y: 0.0006, z: 0, tilt: 0, turn: 0 }
  expect panel.locate(0.0004, 0.0006) == Point { x: 1, y: 1, z: 0 }
}

test "the farthest holds are on the grid" {
  far = each(-max_centimeters, max_centimeters)
  panel = Panel { x: far, y: far, z: far, tilt: each(-90.0, 0.0, 90.0), turn: each(-45.0, 45.0) }
  point = panel.locate(far, far)
  expect [point.x, point.y, point.z].all(steps => steps.abs() <= 241_421_357)
}

// Rounding moves each end by at most half of a step's diagonal, so a length changes by less than 2.
test "angles don't change the distance between two holds on a panel" (
  panel: Panel,
  first: (Centimeters, Centimeters),
  second: (Centimeters, Centimeters),
) {
  squared = grid.squared_distance(panel.locate(first.0, first.1), panel.locate(second.0, second.1))
  along_face = (first.0 - second.0).hypot(first.1 - second.1)
  expect (F64(squared).sqrt() - along_face * 1000).abs() < 2
}
