// Fills outlines onto the grid, by sampling them at several points in each cell. It fills by the
// nonzero rule, as SVG does, so a loop that runs the other way is a hole. Only what's inside the
// picture is filled.
import vectors { vec2 }
import ./field { Field, Span }
import ./layout { Layout }
import ./outline { Outline, Point }

// An outline is sampled at this many points each way in a cell.
pub const samples_per_side = 4

// Edges that are closer than this, in cells, lie on each other but for rounding.
const least_width = 1.0e-6

// A filled outline. Both fields have a 1 or a 0 for each sample. A stroke that's thin enough to run
// between the samples is only in `touched`, which sees it cross their rows or their columns.
pub data Samples {
  filled: Field,   // whether the sample itself is inside the outline
  touched: Field,  // whether any of the square around it is
}

pub fn sample(grid: Layout, drawn: Outline) -> Samples {
  drawing = Drawing.new(grid, drawn)
  Samples { filled: drawing.filled(), touched: drawing.touched() }
}

// Returns how much of each cell is inside both the outline and the picture, from 0 to 1.
pub fn coverage(grid: Layout, drawn: Outline) -> Field {
  Drawing.new(grid, drawn).filled().shrunk(samples_per_side)
}

// Returns how much of each cell is inside the picture.
pub fn in_view(grid: Layout) -> Field {
  (right, bottom) = (F64(grid.width), F64(grid.height))
  corners = [vec2(0.0, 0.0), vec2(right, 0.0), vec2(right, bottom), vec2(0.0, bottom)]
  coverage(grid, Outline { loops: [corners] })
}

// An outline and the picture's corners, in the grid's coordinates. `width` and `height` are the
// grid's, in samples.
data Drawing {
  loops: List<List<Point>>,
  top_left: Point,
  low_right: Point,
  width: Span,
  height: Span,
}

fn Drawing.new(grid: Layout, drawn: Outline) -> Drawing {
  Drawing {
    loops: drawn.loops.map(points => points.map(point => grid.to_grid(point))),
    top_left: grid.to_grid(vec2(0.0, 0.0)),
    low_right: grid.to_grid(vec2(F64(grid.width), F64(grid.height))),
    width: grid.columns * samples_per_side,
    height: grid.rows * samples_per_side,
  }
}

// Swaps x and y, so that the columns become lines.
fn Drawing.mirrored(self) -> Drawing {
  Drawing {
    loops: @loops.map(points => points.map(mirror)),
    top_left: mirror(@top_left),
    low_right: mirror(@low_right),
    width: @height,
    height: @width,
  }
}

fn mirror(point: Point) -> Point { vec2(point.y, point.x) }

fn Drawing.filled(self) -> Field {
  var filled = Field.new(@width, @height)
  @each_run(run => {
    for x in run.first()..=run.last() {
      if run.from <= sample_position(x) < run.to { filled.cells[run.line * @width + x] = 1.0 }
    }
  })

  filled
}

fn Drawing.touched(self) -> Field {
  var touched = Field.new(@width, @height)
  @each_run(run => if run.has_width() {
    for x in run.first()..=run.last() { touched.cells[run.line * @width + x] = 1.0 }
  })

  @mirrored().each_run(run => if run.has_width() {
    for y in run.first()..=run.last() { touched.cells[y * @width + run.line] = 1.0 }
  })

  touched
}

// A stretch of one line of samples that's inside both the outline and the picture. `from` and `to`
// are in the grid's coordinates.
data Run { line: Size, from: F64, to: F64 }

fn Run.has_width(self) -> Bool { @to - @from >= least_width }

// These are the samples in whose squares it begins and ends.
fn Run.first(self) -> Int { sample_at(@from) }
fn Run.last(self) -> Int { sample_at(@to) }

fn Drawing.each_run(self, visit: fn(Run)) {
  for line in 0..@height {
    y = sample_position(line)
    if not (@top_left.y <= y < @low_right.y) { continue }
    edges = @crossings(y)
    var winding = 0
    for i in 1..edges.size {
      winding += edges[i - 1].turn
      (from, to) = (max(edges[i - 1].x, @top_left.x), min(edges[i].x, @low_right.x))
      if winding != 0 and from < to { visit(Run { line, from, to }) }
    }
  }
}

// `turn` is 1 for an edge that goes down, and -1 for one that goes up.
data Crossing { x: F64, turn: Int }

// Returns where the loops cross the line at height y, from the left.
fn Drawing.crossings(self, y: F64) -> List<Crossing> {
  var found = List<Crossing>()
  for points in @loops {
    for i, from in points {
      to = points[(i + 1) % points.size]
      if (from.y <= y) == (to.y <= y) { continue }
      x = from.x + (to.x - from.x) * (y - from.y) / (to.y - from.y)
      found.push(Crossing { x, turn: if to.y > from.y { 1 } else { -1 } })
    }
  }

  found.sorted_by(crossing => crossing.x)
}

fn sample_at(position: F64) -> Int {
  ((position + 0.5) * F64(samples_per_side)).floor().to_int() else panic("it's in the picture")
}

fn sample_position(index: Int) -> F64 { (F64(index) + 0.5) / F64(samples_per_side) - 0.5 }
