// Splits a shape into its parts. A part is what's connected inside the picture, but pieces that are
// only tied by thin strokes are a part each. Four words are used for the steps on the way:
//
// - A region is a connected patch of samples that are all thick or all thin. A long, thin one is a
//   stroke.
// - A piece is the regions that hold together without the help of a stroke.
// - A group is the cells that are connected in any way, by strokes too.
// - A part is a whole group, unless that has several large pieces. Then each of those makes a part,
//   with the group's cells that are nearest to it.
//
// So a house and a kite on a string are two pieces, one group and two parts.
import graph { UnionFind }
import ./field { Field, around, distance_squared }
import ./fill { Samples, samples_per_side }
import ./pieces

// `cells` are places in the list of the filled shape's cells, and `area` is how much of them it
// covers.
pub data Part { cells: List<Size>, area: F32 }

// A shape can pass without such a part.
pub fn Part.is_speck(self) -> Bool { @area < pieces.least_area }

pub fn find(samples: Samples) -> List<Part> {
  coverage = samples.filled.shrunk(samples_per_side)
  owners = pieces.find(samples)
  groups(coverage, samples.touched.shrunk(samples_per_side))
    .flat_map(cells => split(cells, owners, coverage.width))
    .map(cells => Part { area: cells.sum(cell => coverage.cells[cell]), cells })
}

// Leaves out stray marks, which are parts of less than a cell, unless the shape has nothing else.
pub fn without_marks(found: [Part]) -> List<Part> {
  kept = found.filter(part => part.area >= 1.0)
  if kept.is_empty() { found } else { kept }
}

// Groups the shape's cells. Those that share a side or a corner are together, so pieces that are
// less than three cells apart may be too.
fn groups(coverage: Field, touched: Field) -> List<List<Size>> {
  var joined = UnionFind.new()
  for cell, share in touched.cells {
    if share == 0.0 { continue }
    for step in around(coverage.width) {
      if touched.cells[cell + step] > 0.0 { _ = joined.union(cell, cell + step) }
    }
  }

  var found = Map<Size, List<Size>>()
  for cell, share in coverage.cells {
    if share > 0.0 { found.get_or_insert(joined.find(cell), []).push(cell) }
  }

  found.values()
}

// Shares a group's cells out among its pieces. `owners` has the piece that each cell is in, if any.
fn split(cells: [Size], owners: [Size?], columns: Size) -> List<List<Size>> {
  owned = cells.filter(cell => owners[cell] is not none)
  if owned.all(cell => owners[cell] == owners[owned[0]]) { return [cells] }

  var closest = List.filled(cells.size, Size(0))
  closest.parallel_each((i, edit each) => { each = nearest(cells[i], owned, columns) })
  var found = Map<Size?, List<Size>>()
  for i, cell in cells { found.get_or_insert(owners[closest[i]], []).push(cell) }
  found.values()
}

// Returns the nearest of some cells, which are in order. It tries the rows from its own outward.
fn nearest(cell: Size, others: [Size], columns: Size) -> Size {
  var best = others[0], rows_away = 0
  while rows_away * rows_away < distance_squared(cell, best, columns) {
    for in_line in [cell - rows_away * columns, cell + rows_away * columns] {
      next = others.partition_point(other => other < in_line)
      for other in others[max(next - 1, 0)..min(next + 1, others.size)] {
        if distance_squared(cell, other, columns) < distance_squared(cell, best, columns) {
          best = other
        }
      }
    }

    rows_away += 1
  }

  best
}
