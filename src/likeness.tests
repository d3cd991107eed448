// A band of columns, in a field that's ten wide.
fn band(from: Int, to: Int, density: F32) -> Field {
  Field.of(10, 2, (x, _) => if from <= x < to { density } else { 0.0 })
}

// No cell is far from it.
fn nearby(shape: Field, shape_parts: [Part] = []) -> Target {
  Target { coverage: shape, parts: shape_parts, far: Field.new(shape.width, shape.height) }
}

fn in_full_view(density: Field, shape: Field) -> Percent {
  measure(density, nearby(shape), band(0, 10, 1.0))
}

test "solid smoke in just the shape is a perfect likeness" {
  expect in_full_view(band(2, 6, each(0.5, 1.0, 9.0)), band(2, 6, 1.0)) == 100
}

test "no smoke, or smoke somewhere else, is no likeness" {
  expect in_full_view(band(0, 0, 0.0), band(2, 6, 1.0)) == 0
  expect in_full_view(band(6, 10, 1.0), band(2, 6, 1.0)) == 0
  expect in_full_view(band(0, 0, 0.0), band(0, 0, 0.0)) == 0
}

test "gaps, thin smoke and a fog that hides the shape all count against it" {
  expect in_full_view(band(2, 4, 9.0), band(2, 6, 1.0)) == 50
  expect in_full_view(band(2, 6, 0.125), band(2, 6, 1.0)) == 25
  expect in_full_view(band(0, 10, 1.0), band(2, 6, 1.0)) == 40
}

test "it rounds down" { expect in_full_view(band(0, 2, 1.0), band(0, 3, 1.0)) == 66 }

test "smoke outside the picture doesn't count" {
  expect measure(band(0, 6, 1.0), nearby(band(2, 6, 1.0)), band(2, 8, 1.0)) == 100
}

// Measures a full shape of eight cells, with more smoke in two cells that are near or far.
fn with_stray_smoke(density: F32, is_far: Bool) -> Percent {
  target = Target { ..nearby(band(0, 4, 1.0)), far: band(8, 10, 1.0) }
  stray = if is_far { 8 } else { 7 }
  smoke = Field.of(10, 2, (x, _) => if x < 4 { 1.0 } else if x == stray { density } else { 0.0 })
  measure(smoke, target, band(0, 10, 1.0))
}

test "stray smoke counts in full, unless it's both faint and far" {
  expect with_stray_smoke(0.149, is_far: true) == 100
  expect with_stray_smoke(0.149, is_far: false) == 93
  expect with_stray_smoke(0.15, is_far: true) == 93
  expect with_stray_smoke(0.5, is_far: true) == 80
}

test "leaving out faint, far smoke never lowers a likeness" (levels: [u8; 20]) {
  smoke = Field.of(10, 2, (x, y) => F32(levels[10 * y + x]) / 400.0)
  shape = band(0, 4, 1.0)
  target = Target { ..nearby(shape), far: band(6, 10, 1.0) }
  expect measure(smoke, target, band(0, 10, 1.0)) >= in_full_view(smoke, shape)
}

test "a part's fullness goes by its own area, and not by the smoke around it" {
  shape = Field.of(10, 2, (x, _) => if x == 2 { 0.5 } else if x >= 3 { 1.0 } else { 0.0 })
  target = nearby(shape)
  part = Part { cells: [2, 3, 12, 13], area: 3.0 }
  in_view = band(0, 10, 1.0)
  expect fullness(band(0, 10, 9.0), target, in_view, part) == 100
  expect fullness(band(3, 10, 9.0), target, in_view, part) == 66
  expect fullness(band(0, 10, 0.125), target, in_view, part) == 33
  expect fullness(band(4, 10, 9.0), target, in_view, part) == 0
}

// Measures a shape whose parts are six rows at the top and one at the bottom, which covers this
// share of its nine cells.
fn with_two_parts(top_density: F32, low_density: F32, low_share: F32 = 1.0) -> Percent {
  shape_parts = [
    Part { cells: List.filled_by(54, i => i), area: 54.0 },
    Part { cells: List.filled_by(9, i => 81 + i), area: 9.0 * low_share },
  ]
  in_view = Field.of(9, 10, (_, _) => 1.0)
  measure(
    two_bars(top_density, low_density),
    nearby(two_bars(1.0, low_share), shape_parts),
    in_view,
  )
}

fn two_bars(top: F32, low: F32) -> Field {
  Field.of(9, 10, (_, y) => if y < 6 { top } else if y == 9 { low } else { 0.0 })
}

test "the emptiest part sets the likeness, whether it's large or small" {
  expect with_two_parts(1.0, 1.0) == 100
  expect with_two_parts(1.0, 0.0) == 0 and with_two_parts(0.0, 1.0) == 0
  expect with_two_parts(1.0, 0.1875) == 37 and with_two_parts(0.1875, 1.0) == 37
}

test "a part of less than nine cells only counts by its area" {
  expect with_two_parts(1.0, 0.0, low_share: 0.9375) == 86
}
