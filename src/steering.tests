import ./fill
import ./layout
import ./outline
import ./parts { Part }

// Two separate squares, side by side.
fn squares() -> Field {
  Field.of(32, 32, (x, y) => if 14 <= y < 18 and (6 <= x < 10 or 22 <= x < 26) { 1.0 } else { 0.0 })
}

fn square_from(left: Int) -> Part {
  Part { cells: List.filled_by(16, i => 32 * (14 + i / 4) + left + i % 4), area: 16.0 }
}

fn gripping() -> Guide {
  both = [square_from(6), square_from(22)]
  var guide =
    Guide.new(Target { coverage: squares(), parts: both, far: Field.new(32, 32) }, 32.0, 8.0)
  guide.tighten(4.0)
  guide
}

test "distances are measured in a straight line" {
  found = distances(Field.of(16, 16, (x, y) => if (x, y) == (5, 9) { 1.0 } else { 0.0 }))
  for i, distance in found.cells {
    straight = vec2(F32(i % 16 - 5), F32(i / 16 - 9)).length()
    expect distance.is_near(straight, 0.001)
  }
}

test "smoke is drawn toward the shape from every side" {
  var guide = gripping()
  guide.observe(Field.new(32, 32), 0.0)
  (x, y) = each((1, 16), (30, 16), (8, 2), (24, 29))
  inward = vec2(F32(16 - x), F32(16 - y))
  expect guide.force(x, y).dot(inward) > 0.0 and guide.drift(x, y).dot(inward) > 0.0
}

test "smoke is drawn from a full part toward an empty one" {
  var guide = gripping()
  guide.observe(
    Field.of(32, 32, (x, y) => if x < 16 { 2.0 * squares().at(x, y) } else { 0.0 }),
    0.0,
  )
  expect guide.force(13, 16).x > 0.0 and guide.drift(8, 16).x > 0.0
}

type Left = Int where 48 <= it <= 64
type Top = Int where 4 <= it <= 56
type SmallSide = Int where 3 <= it <= 8

test "an empty part draws smoke away from a full one, however small and far off it is" (
  left: Left,
  top: Top,
  side: SmallSide,
) {
  // One cell is one pixel, and the picture starts at cell (4, 4).
  grid = layout.Layout.new(72, 72, 72)
  full = "M4 24h24v24H4z"
  drawn = outline.parse("{full} M{left} {top}h{side}v{side}h-{side}z")
  var guide = Guide.new(Target.new(grid, drawn), 72.0, 8.0)
  guide.tighten(4.0)
  for _ in 0..3 { guide.observe(fill.coverage(grid, outline.parse(full)), 0.0) }

  // This wisp is just to the right of the full part, which mustn't take it back.
  expect guide.force(33, 40).x > 0.0
}

test "a guide that has let go does nothing" {
  var guide = gripping()
  guide.loosen(1.0)
  guide.observe(Field.new(32, 32), 0.0)
  expect guide.force(3, 3).length() == 0.0 and guide.drift(3, 3).length() == 0.0
  expect guide.hunger(0.0) == 0.0
}
