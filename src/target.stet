// An outline as it lies on the grid, which the smoke is steered toward and judged against.
// It has no trace of a stray mark that's left out.
import ./field { Field }
import ./fill { samples_per_side }
import ./layout { Layout }
import ./outline { Outline }
import ./parts { Part }

// As a share of the picture's longer side.
const far_distance: F32 = 0.12

pub data Target {
  coverage: Field,  // how much of each cell it covers, from 0 to 1
  parts: List<Part>,
  far: Field,  // 1 for a cell whose middle is more than `far_distance` from it, and otherwise 0
}

pub fn Target.new(grid: Layout, drawn: Outline) -> Target {
  // Only a part of less than a cell is ever left out.
  claim every part in parts.find(fill.sample(grid, drawn)) {
    if part.area >= 1.0 { result.parts.has(part) }
  }

  samples = fill.sample(grid, drawn)
  kept = parts.without_marks(parts.find(samples))
  filled = only_in(kept, samples.filled, grid)
  Target { coverage: filled.shrunk(samples_per_side), parts: kept, far: far_cells(grid, filled) }
}

// Clears the samples that aren't in any of these parts.
fn only_in(kept: [Part], samples: Field, grid: Layout) -> Field {
  var is_kept = Field.new(grid.columns, grid.rows)
  for part in kept {
    for cell in part.cells { is_kept.cells[cell] = 1.0 }
  }

  Field.of(samples.width, samples.height, (x, y) => {
    samples.at(x, y) * is_kept.at(x / samples_per_side, y / samples_per_side)
  })
}

// The steering's distances go by whole cells, and so can be more than half a cell out. This goes by
// samples: first along each of their lines, and then by way of any line that's near enough.
fn far_cells(grid: Layout, samples: Field) -> Field {
  var lines = List.filled(samples.height, List<F32>())
  for i, sample in samples.cells {
    if sample > 0.0 { lines[i / samples.width].push(F32(i % samples.width)) }
  }

  along_line = Field.of(grid.columns, samples.height, (x, y) => gap(middle(x), lines[y]))
  limit = far_distance * F32(grid.resolution * samples_per_side)
  Field.of(grid.columns, grid.rows, (x, y) => {
    first = (middle(y) - limit).to_int_clamped(0, samples.height - 1)
    last = (middle(y) + limit).to_int_clamped(0, samples.height - 1)
    for line in first..=last {
      (across, down) = (along_line.at(x, line), F32(line) - middle(y))
      if across * across + down * down <= limit * limit { return 0.0 }
    }

    1.0
  })
}

// Where a cell's middle is among the samples.
fn middle(cell: Int) -> F32 { (F32(cell) + 0.5) * F32(samples_per_side) - 0.5 }

// The distance to the nearest of some places, which are in order.
fn gap(from: F32, places: [F32]) -> F32 {
  next = places.partition_point(place => place < from)
  before = if next > 0 { from - places[next - 1] } else { F32.infinity() }
  if next < places.size { min(before, places[next] - from) } else { before }
}
