// Measures how much the smoke looks like a shape.
import ./field { Field }
import ./parts { Part }
import ./target { Target }
import ./units { Percent }

// Smoke this dense reads as solid. More doesn't make up for a gap somewhere else.
const solid_density: F32 = 0.5

// Smoke under this is faint, like the thread that's left between the pipe and a shape.
const faint_density: F32 = 0.3 * solid_density

// Returns the lower of the overlap and the fullness of the emptiest part, leaving out specks.
pub fn measure(density: Field, target: Target, in_view: Field) -> Percent {
  claim result <= overlap(density, target, in_view)
  claim every part in target.parts {
    if not part.is_speck() { result <= fullness(density, target, in_view, part) }
  }

  // Nothing else holds a shape back.
  claim result == overlap(density, target, in_view) or any part in target.parts {
    part.area >= 9.0 and result == fullness(density, target, in_view, part)
  }

  var lowest = overlap(density, target, in_view)
  for part in target.parts {
    if not part.is_speck() {
      lowest = min(lowest, fullness(density, target, in_view, part))
    }
  }

  lowest
}

// Returns the area that's both smoke and shape, as a share of the area that's either, rounded down.
// So gaps in the shape and smoke outside it both count against it, unless that's faint and far.
// `in_view` is the share of each cell that's in the picture, since smoke that nobody sees spoils
// nothing.
fn overlap(density: Field, target: Target, in_view: Field) -> Percent {
  require density.cells.size == target.coverage.cells.size, in_view.cells.size == density.cells.size

  var both = 0.0, either = 0.0
  for i, wanted in target.coverage.cells {
    if density.cells[i] < faint_density and target.far.cells[i] > 0.0 { continue }
    seen = smoke_seen(density, in_view, i)
    both += min(seen, wanted)
    either += max(seen, wanted)
  }

  percent(both, either)
}

// Returns the share of the part's own area that's smoke, rounded down.
pub fn fullness(density: Field, target: Target, in_view: Field, part: Part) -> Percent {
  var both = 0.0
  for i in part.cells {
    both += min(smoke_seen(density, in_view, i), target.coverage.cells[i])
  }

  percent(both, part.area)
}

// How much of a cell reads as smoke, from 0 to 1.
inline fn smoke_seen(density: Field, in_view: Field, cell: Size) -> F32 {
  min(density.cells[cell] / solid_density, 1.0) * in_view.cells[cell]
}

fn percent(area: F64, whole: F64) -> Percent {
  if whole == 0.0 { return 0 }
  (100.0 * area / whole).floor().to_int(0, 100) else panic("densities are finite and not negative")
}
