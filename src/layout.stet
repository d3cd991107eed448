// Lays the simulation's grid over the picture, and fills outlines onto it.
import vectors { vec2 }
import ./field { Field, Span }
import ./outline { Outline, Point }

pub type Pixels = Int where 1 <= it <= 8192

// The number of cells along the picture's longer side.
pub type Resolution = Int where 16 <= it <= 1024

// The grid reaches this many cells or more past the picture, so that its edges aren't seen.
const margin = 4

// The grid's sides are multiples of this, so that they can be halved several times.
const side_step = 16

// An outline is sampled at this many points each way in a cell.
pub const samples_per_side = 4

// Edges that are closer than this, in cells, lie on each other but for rounding.
const least_width = 1.0e-6

pub type Layout {
  pub readonly width: Pixels,
  pub readonly height: Pixels,
  pub readonly resolution: Resolution,
  pub readonly columns: Span,
  pub readonly rows: Span,
}

pub fn Layout.new(width: Pixels, height: Pixels, resolution: Resolution) -> Layout {
  longer = max(width, height)
  columns = ((width * resolution).ceil_div(longer) + 2 * margin).round_up(side_step)
  rows = ((height * resolution).ceil_div(longer) + 2 * margin).round_up(side_step)
  Layout { width, height, resolution, columns, rows }
}

pub fn Layout.cells_per_pixel(self) -> F64 { F64(@resolution) / F64(max(@width, @height)) }

// Converts a place in the picture to the grid's coordinates. The two have the same middle.
pub fn Layout.to_grid(self, point: Point) -> Point {
  from_middle = point - vec2(F64(@width), F64(@height)).scale(0.5)
  from_middle.scale(@cells_per_pixel()) + vec2(F64(@columns - 1), F64(@rows - 1)).scale(0.5)
}

// Returns where the loops cross the line at height y, from the left, with 1 for an edge that goes
// down and -1 for one that goes up.
fn crossings(loops: [List<Point>], y: F64) -> List<(F64, Int)> {
  var found = List<(F64, Int)>()
  for points in loops {
    for i, from in points {
      to = points[(i + 1) % points.size]
      if (from.y <= y) == (to.y <= y) { continue }
      x = from.x + (to.x - from.x) * (y - from.y) / (to.y - from.y)
      found.push((x, if to.y > from.y { 1 } else { -1 }))
    }
  }

  found.sorted_by(((x, _)) => x)
}

// Returns 1 for each sample that's inside both the outline and the picture, and 0 for the rest. It
// fills by the nonzero rule, as SVG does, so a loop that runs the other way is a hole.
pub fn Layout.samples(self, drawn: Outline) -> Field {
  loops = drawn.loops.map(points => points.map(point => @to_grid(point)))
  top_left = @to_grid(vec2(0.0, 0.0))
  low_right = @to_grid(vec2(F64(@width), F64(@height)))
  var filled = Field.new(@columns * samples_per_side, @rows * samples_per_side)
  for line in 0..filled.height {
    y = sample_position(line)
    if not (top_left.y <= y < low_right.y) { continue }
    edges = crossings(loops, y)
    var passed = 0, winding = 0
    for sample in 0..filled.width {
      x = sample_position(sample)
      while edges.get(passed) is some((edge_x, turn)) and edge_x <= x {
        winding += turn
        passed += 1
      }

      if winding != 0 and top_left.x <= x < low_right.x {
        filled.cells[line * filled.width + sample] = 1.0
      }
    }
  }

  filled
}

// Returns how much of each cell is inside both the outline and the picture, from 0 to 1.
pub fn Layout.fill(self, drawn: Outline) -> Field { @samples(drawn).shrunk(samples_per_side) }

// Returns how much of each cell is inside the picture.
pub fn Layout.in_view(self) -> Field {
  (right, bottom) = (F64(@width), F64(@height))
  @fill(Outline {
    loops: [[vec2(0.0, 0.0), vec2(right, 0.0), vec2(right, bottom), vec2(0.0, bottom)]],
  })
}

// Returns 1 for each sample that has any of the filled outline in its square, inside the picture.
// Unlike `samples`, it sees a stroke that's thin enough to run between them, since that still
// crosses their rows or their columns.
pub fn Layout.touched(self, drawn: Outline) -> Field {
  loops = drawn.loops.map(points => points.map(point => @to_grid(point)))
  top_left = @to_grid(vec2(0.0, 0.0))
  low_right = @to_grid(vec2(F64(@width), F64(@height)))
  (width, height) = (@columns * samples_per_side, @rows * samples_per_side)
  var touched = Field.new(width, height)
  for (y, first, last) in touched_runs(loops, top_left, low_right, height) {
    for x in first..=last { touched.cells[y * width + x] = 1.0 }
  }

  mirrored = loops.map(points => points.map(mirror))
  for (x, first, last) in touched_runs(mirrored, mirror(top_left), mirror(low_right), width) {
    for y in first..=last { touched.cells[y * width + x] = 1.0 }
  }

  touched
}

fn mirror(point: Point) -> Point { vec2(point.y, point.x) }

// Returns each run's line of samples, and its first and last sample there.
fn touched_runs(
  loops: [List<Point>],
  top_left: Point,
  low_right: Point,
  lines: Span,
) -> List<(Int, Int, Int)> {
  var runs = List<(Int, Int, Int)>()
  for line in 0..lines {
    y = sample_position(line)
    if not (top_left.y <= y < low_right.y) { continue }
    edges = crossings(loops, y)
    var winding = 0
    for i in 1..edges.size {
      winding += edges[i - 1].1
      (from, to) = (max(edges[i - 1].0, top_left.x), min(edges[i].0, low_right.x))
      if winding == 0 or to - from < least_width { continue }
      runs.push((line, sample_at(from), sample_at(to)))
    }
  }

  runs
}

fn sample_at(position: F64) -> Int {
  ((position + 0.5) * F64(samples_per_side)).floor().to_int() else panic("it's in the picture")
}

fn sample_position(index: Int) -> F64 { (F64(index) + 0.5) / F64(samples_per_side) - 0.5 }
