// Measures how much the smoke looks like a shape.
import ./field { Field }
import ./timeline { Percent }

// Smoke this dense reads as solid. More doesn't make up for a gap somewhere else.
const solid_density: F32 = 0.5

// Returns the area that's both smoke and shape, as a share of the area that's either, rounded down.
// So gaps in the shape and smoke outside it both count against it. `in_view` is the share of
// each cell that's in the picture, since smoke that nobody sees spoils nothing.
pub fn measure(density: Field, shape: Field, in_view: Field) -> Percent {
  require density.cells.size == shape.cells.size, in_view.cells.size == shape.cells.size

  var both = 0.0, either = 0.0
  for i, wanted in shape.cells {
    seen = min(density.cells[i] / solid_density, 1.0) * in_view.cells[i]
    both += min(seen, wanted)
    either += max(seen, wanted)
  }

  if either == 0.0 { return 0 }
  (100.0 * both / either).floor().to_int(0, 100) else panic("densities are finite and not negative")
}
