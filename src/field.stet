// A grid of numbers, such as the smoke's density or one component of the wind.
import math

// A field has at least two cells each way, so that there's always something to interpolate.
pub type Span = Int where 2 <= it <= 1 << 15

// The cells are stored row by row, from the top left. Cell (x, y) is at those coordinates.
pub data Field { width: Span, height: Span, cells: List<F32> } where cells.size == width * height

pub fn Field.new(width: Span, height: Span) -> Field {
  Field { width, height, cells: List.filled(width * height, F32(0)) }
}

// Builds a field from the value of each cell, on all cores.
pub inline fn Field.of(width: Span, height: Span, value: pure fn(Int, Int) -> F32) -> Field {
  var cells = List.filled(width * height, F32(0))
  cells.parallel_chunks(width, (start, edit row) => {
    y = start / width
    for x in 0..row.size { row[x] = value(x, y) }
  })

  Field { width, height, cells }
}

pub inline fn Field.at(self, x: Int, y: Int) -> F32 { @cells[y * @width + x] }

// Beyond its edges, a field goes on with the value of the nearest cell.
pub inline fn Field.nearest(self, x: Int, y: Int) -> F32 {
  @at(x.clamp(0, @width - 1), y.clamp(0, @height - 1))
}

// The steps from a cell to its eight neighbors, in the list of a field that's this wide.
pub fn around(width: Size) -> [Int; 8] {
  [-width - 1, -width, -width + 1, -1, 1, width - 1, width, width + 1]
}

// `from` and `to` are places in such a list.
pub fn distance_squared(from: Size, to: Size, width: Size) -> Int {
  (to % width - from % width).pow(2) + (to / width - from / width).pow(2)
}

// The four cells around a point, and how far the point is from the top left one.
pub data Patch {
  top_left: F32,
  top_right: F32,
  low_left: F32,
  low_right: F32,
  across: F32,
  down: F32,
}

pub inline fn Field.patch(self, x: F32, y: F32) -> Patch {
  left = x.to_int_clamped(0, @width - 2)
  top = y.to_int_clamped(0, @height - 2)
  Patch {
    top_left: @at(left, top),
    top_right: @at(left + 1, top),
    low_left: @at(left, top + 1),
    low_right: @at(left + 1, top + 1),
    across: (x - F32(left)).clamp(0.0, 1.0),
    down: (y - F32(top)).clamp(0.0, 1.0),
  }
}

pub inline fn Patch.value(self) -> F32 {
  top = @top_left + (@top_right - @top_left) * @across
  low = @low_left + (@low_right - @low_left) * @across
  top + (low - top) * @down
}

// Returns the nearest number to `wanted` that's within the range of the four cells.
pub inline fn Patch.limit(self, wanted: F32) -> F32 {
  low = min(min(@top_left, @top_right), min(@low_left, @low_right))
  high = max(max(@top_left, @top_right), max(@low_left, @low_right))
  min(max(wanted, low), high)
}

// Returns the value between cells, by bilinear interpolation.
pub inline fn Field.sample(self, x: F32, y: F32) -> F32 { @patch(x, y).value() }

pub fn Field.total(self) -> F32 { math.sum(@cells) }

// Averages each square of `factor` cells each way into one cell.
pub fn Field.shrunk(self, factor: Int) -> Field {
  require factor > 0, @width % factor == 0, @height % factor == 0

  Field.of(@width / factor, @height / factor, (x, y) => {
    var sum = F32(0)
    for down in 0..factor {
      for across in 0..factor { sum += @at(x * factor + across, y * factor + down) }
    }

    sum / F32(factor * factor)
  })
}

// Spreads each cell over its neighbors, by weights of 1, 2 and 1 each way.
pub fn Field.blurred(self) -> Field {
  rows = Field.of(@width, @height, (x, y) => {
    0.25 * (@nearest(x - 1, y) + @nearest(x + 1, y)) + 0.5 * @at(x, y)
  })

  Field.of(@width, @height, (x, y) => {
    0.25 * (rows.nearest(x, y - 1) + rows.nearest(x, y + 1)) + 0.5 * rows.at(x, y)
  })
}
