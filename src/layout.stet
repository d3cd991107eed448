// Lays the simulation's grid over the picture.
import vectors { vec2 }
import ./field { Span }
import ./outline { Point }

pub type Pixels = Int where 1 <= it <= 8192

// The number of cells along the picture's longer side.
pub type Resolution = Int where 16 <= it <= 1024

// The grid reaches this many cells or more past the picture, so that its edges aren't seen.
const margin = 4

// The grid's sides are multiples of this, so that they can be halved several times.
const side_step = 16

pub type Layout {
  pub readonly width: Pixels,
  pub readonly height: Pixels,
  pub readonly resolution: Resolution,
  pub readonly columns: Span,
  pub readonly rows: Span,
}

pub fn Layout.new(width: Pixels, height: Pixels, resolution: Resolution) -> Layout {
  longer = max(width, height)
  columns = ((width * resolution).ceil_div(longer) + 2 * margin).round_up(side_step)
  rows = ((height * resolution).ceil_div(longer) + 2 * margin).round_up(side_step)
  Layout { width, height, resolution, columns, rows }
}

pub fn Layout.cells_per_pixel(self) -> F64 { F64(@resolution) / F64(max(@width, @height)) }

// Converts a place in the picture to the grid's coordinates. The two have the same middle.
pub fn Layout.to_grid(self, point: Point) -> Point {
  from_middle = point - vec2(F64(@width), F64(@height)).scale(0.5)
  from_middle.scale(@cells_per_pixel()) + vec2(F64(@columns - 1), F64(@rows - 1)).scale(0.5)
}
