// Solves Poisson's equation by multigrid. The air's pressure and the pull of a shape both need it.
//
// The equation says that 4 times each cell, less its four neighbors, equals the cell's charge. The
// solution is 0 on the grid's border, which lets air flow in and out there.
import ./field { Field }

const smoothing_sweeps = 2

// The border is half a cell outside the outer cells, so a cell beyond it is the negative of the one
// inside. This returns the sum of the neighbors that exist, and what to multiply the cell by.
inline fn stencil(solution: Field, x: Int, y: Int) -> (F32, F32) {
  var sum = F32(0), weight = F32(4)
  if x > 0 { sum += solution.at(x - 1, y) } else { weight += 1.0 }
  if y > 0 { sum += solution.at(x, y - 1) } else { weight += 1.0 }
  if x + 1 < solution.width { sum += solution.at(x + 1, y) } else { weight += 1.0 }
  if y + 1 < solution.height { sum += solution.at(x, y + 1) } else { weight += 1.0 }
  (sum, weight)
}

// Gauss-Seidel sweeps, over the two colors of a chessboard in turn.
fn relax(edit solution: Field, charge: Field, sweeps: Int) {
  for pass in 0..2 * sweeps {
    for y in 0..solution.height {
      for x in (y + pass) % 2..solution.width by 2 {
        (sum, weight) = stencil(solution, x, y)
        solution.cells[y * solution.width + x] = (charge.at(x, y) + sum) / weight
      }
    }
  }
}

fn residual(solution: Field, charge: Field) -> Field {
  Field.of(solution.width, solution.height, (x, y) => {
    (sum, weight) = stencil(solution, x, y)
    charge.at(x, y) + sum - weight * solution.at(x, y)
  })
}

// Runs one V-cycle, which removes most of the solution's error. Start from the last step's
// solution.
pub fn improve(edit solution: Field, charge: Field) {
  require solution.width == charge.width, solution.height == charge.height

  width = solution.width
  height = solution.height
  if width % 2 == 1 or height % 2 == 1 or min(width, height) < 4 {
    return relax(edit solution, charge, 2 * max(width, height))
  }

  relax(edit solution, charge, smoothing_sweeps)
  var coarse = Field.new(width / 2, height / 2)
  improve(edit coarse, residual(solution, charge).shrunk(2))
  for y in 0..height {
    for x in 0..width {
      // A coarse cell has four times the area, and so four times the charge.
      correction = 4.0 * coarse.sample(0.5 * F32(x) - 0.25, 0.5 * F32(y) - 0.25)
      solution.cells[y * width + x] += correction
    }
  }

  relax(edit solution, charge, smoothing_sweeps)
}

// Returns the solution at a cell of the grid, or at one just beyond its border.
pub inline fn value(solution: Field, x: Int, y: Int) -> F32 {
  is_inside = 0 <= x < solution.width and 0 <= y < solution.height
  if is_inside { solution.at(x, y) } else { -solution.nearest(x, y) }
}
