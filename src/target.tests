import vectors { vec2 }
import ./outline { Point }

fn distance_to_edge(point: Point, from: Point, to: Point) -> F64 {
  share = (point - from).dot(to - from) / (to - from).length_squared()
  (point - from.mix(to, share.clamp(0.0, 1.0))).length()
}

type Tenths = Int where 5 <= it <= 100

test "a cell is far if it's over 12% of the longer side from the shape, give or take half a cell" (
  width: Tenths,
  height: Tenths,
  shift: Tenths,
  degrees: u8,
) {
  // One cell is two pixels, and the limit is 4.8 cells.
  grid = Layout.new(80, 64, 40)
  turn = vec2(F64(degrees).to_radians().cos(), F64(degrees).to_radians().sin())
  size = vec2(F64(width), F64(height)).scale(0.2)
  corners = [vec2(0.0, 0.0), vec2(size.x, 0.0), size, vec2(0.0, size.y)].map(
    corner => corner.rotate(turn) + vec2(40.0, 31.0 + F64(shift) / 50.0)
  )
  target = Target.new(grid, Outline { loops: [corners] })
  for cell, far in target.far.cells {
    at = vec2(F64(cell % grid.columns), F64(cell / grid.columns))
    distances = List.filled_by(4, i => {
      distance_to_edge(at, grid.to_grid(corners[i]), grid.to_grid(corners[(i + 1) % 4]))
    })

    if target.shape.cells[cell] > 0.0 or distances.any(each => each < 4.3) {
      expect far == 0.0
    } else if distances.all(each => each > 5.3) {
      expect far == 1.0
    }
  }
}
