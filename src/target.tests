import vectors { vec2 }
import ./outline { Point }

fn distance_to_edge(point: Point, from: Point, to: Point) -> F64 {
  share = (point - from).dot(to - from) / (to - from).length_squared()
  (point - from.mix(to, share.clamp(0.0, 1.0))).length()
}

type Tenths = Int where 5 <= it <= 100

test "a cell is far if it's over 12% of the longer side from the shape, give or take half a cell" (
  width: Tenths,
  height: Tenths,
  shift: Tenths,
  degrees: u8,
) {
  // One cell is two pixels, and the limit is 4.8 cells.
  grid = Layout.new(80, 64, 40)
  turn = vec2(F64(degrees).to_radians().cos(), F64(degrees).to_radians().sin())
  size = vec2(F64(width), F64(height)).scale(0.2)
  corners = [vec2(0.0, 0.0), vec2(size.x, 0.0), size, vec2(0.0, size.y)].map(
    corner => corner.rotate(turn) + vec2(40.0, 31.0 + F64(shift) / 50.0)
  )
  target = Target.new(grid, Outline { loops: [corners] })
  for cell, far in target.far.cells {
    at = vec2(F64(cell % grid.columns), F64(cell / grid.columns))
    distances = List.filled_by(4, i => {
      distance_to_edge(at, grid.to_grid(corners[i]), grid.to_grid(corners[(i + 1) % 4]))
    })

    if target.coverage.cells[cell] > 0.0 or distances.any(each => each < 4.3) {
      expect far == 0.0
    } else if distances.all(each => each > 5.3) {
      expect far == 1.0
    }
  }
}

// One cell is four pixels, as it is by default.
fn target_of(path: Str) -> Target { Target.new(Layout.new(160, 160, 40), outline.parse(path)) }

test "a speck of one cell or more is kept, and anything less is left out" {
  square = "M8 8h40v40H8z"
  expect target_of(square + "M101 101h5v3h-5z") == target_of(square)
  side = each(4, 11)
  expect target_of(square + "M101 101h{side}v{side}h-{side}z").parts.map(part => part.area)
    == [100.0, F32(side * side) / 16.0]
}

test "a shape that's nothing but marks keeps them" {
  marks = target_of("M8 8h2v2H8z M101 101h3v3h-3z")
  expect marks.parts.size == 2 and marks.coverage.total() == 13.0 / 16.0
}

test "a stray mark is left out of a shape that has a string too" {
  kite = "M8 8h40v40H8z M40 20h80v4H40z M120 12h20v20h-20z"
  expect target_of(kite + "M{each(20, 80, 130)} 60h1v1h-1z") == target_of(kite)
}
