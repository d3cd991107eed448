// Splits a shape into its parts, which are its connected pieces inside the picture.
import graph { UnionFind }
import ./layout { Layout }
import ./outline { Outline }

// `cells` are places in the list of the filled shape's cells, and `area` is how much of them it
// covers.
pub data Part { cells: List<Size>, area: F32 }

// The grid is too coarse to be sure of filling a part this small, so a shape can pass without it.
pub fn Part.is_speck(self) -> Bool { @area < 9.0 }

// Cells that share a side or a corner are in the same part, so pieces that are less than three
// cells apart may be too.
pub fn find(grid: Layout, drawn: Outline) -> List<Part> {
  touched = grid.touched(drawn)
  var joined = UnionFind.new()
  for (x, y) in touched {
    for (next_x, next_y) in [(x + 1, y), (x - 1, y + 1), (x, y + 1), (x + 1, y + 1)] {
      if touched.has((next_x, next_y)) {
        _ = joined.union(y * grid.columns + x, next_y * grid.columns + next_x)
      }
    }
  }

  var found = Map<Size, Part>()
  for cell, share in grid.fill(drawn).cells {
    if share == 0.0 { continue }
    edit part = found.get_or_insert(joined.find(cell), Part { cells: [], area: 0.0 })
    part.cells.push(cell)
    part.area += share
  }

  found.values()
}
