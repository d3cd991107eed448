// Joins a shape's regions into pieces, and finds the cells of those that are large enough to count.
// parts.stet says how pieces lead to parts.
import graph { UnionFind }
import ./field { Field, around }
import ./fill { Samples, samples_per_side }
import ./regions { Region }

// The grid is too coarse to be sure of filling less than this many cells.
pub const least_area: F32 = 9.0

// A tip that has more cells than this doesn't taper, so it's the stub of a stroke.
const largest_tip: F32 = 2.0

// Where the thick reaches into a stroke, a sample has that stroke all along one side, which is
// three of its eight neighbors. Fewer is just a hairline that passes by, which takes nothing from a
// piece.
const neighbors_on_a_side = 3

// Two regions, by their places in the list of them all.
data Link { from: Size, to: Size }

// Returns a number for each cell that's in a piece of `least_area` or more, which is the same
// throughout a piece.
pub fn find(samples: Samples) -> List<Size?> {
  all = regions.find(samples)
  (owners, nearby) = lay_on_cells(all, samples.filled)
  piece_of = join(all, nearby)
  var totals = List.filled(all.size, F32(0))
  for index, area in areas(all, samples.filled) { totals[piece_of[index]] += area }
  owners.map(owner => {
    piece = piece_of[try owner]
    if totals[piece] >= least_area { some(piece) } else { none }
  })
}

// Returns the region that each cell goes with, leaving out strokes, and links between regions that
// meet in the same or neighboring cells.
fn lay_on_cells(all: [Region], filled: Field) -> (List<Size?>, List<Link>) {
  (columns, rows) = (filled.width / samples_per_side, filled.height / samples_per_side)
  steps = around(columns)[..] + [0]
  var owners: List<Size?> = List.filled(columns * rows, none), nearby = List<Link>()
  for index, region in all {
    if region.is_stroke { continue }
    for sample in region.samples {
      cell = cell_of(sample, filled.width)
      if owners[cell] == index { continue }
      for step in steps {
        if owners[cell + step] is some(other) and other != index {
          nearby.push(Link { from: index, to: other })
        }
      }

      owners[cell] = index
    }
  }

  (owners, nearby)
}

// Converts a place in the list of samples, which are `width` to a row, to one in the list of cells.
fn cell_of(sample: Size, width: Size) -> Size {
  (column, row) = (sample % width / samples_per_side, sample / width / samples_per_side)
  row * (width / samples_per_side) + column
}

// Returns the number of each region's piece. Regions that touch are one piece, unless either is a
// stroke. So are those that are only nearby, as in a group, unless strokes are what tie them.
fn join(all: [Region], nearby: [Link]) -> List<Size> {
  var touching = List<Link>()
  for from, region in all {
    for to in region.neighbors { touching.push(Link { from, to }) }
  }

  tied = connect(all.size, touching)
  solid = touching.filter(link => not all[link.from].is_stroke and not all[link.to].is_stroke)
  untied = nearby.filter(link => tied[link.from] != tied[link.to])
  connect(all.size, solid + untied)
}

// Returns a number for each region, which is the same for all that a chain of these links connects.
fn connect(count: Size, links: [Link]) -> List<Size> {
  var sets = UnionFind.new()
  for link in links { _ = sets.union(link.from, link.to) }
  List.filled_by(count, index => sets.find(index))
}

// Returns the area that each region adds to its piece, in cells. A stroke adds none, even where the
// thick reaches into it, or there would be a piece wherever two strokes cross.
fn areas(all: [Region], filled: Field) -> List<F32> {
  var strokes_beside = List.filled(filled.cells.size, u8(0))
  for region in all {
    if not region.is_stroke { continue }
    for sample in region.samples {
      for step in around(filled.width) { strokes_beside[sample + step] += 1 }
    }
  }

  all.map(region => {
    count = region.samples.count(each => {
      filled.cells[each] > 0.0 and strokes_beside[each] < neighbors_on_a_side
    })

    area = F32(count) / F32(samples_per_side * samples_per_side)
    is_tip = not region.is_stroke and area <= largest_tip
    if region.thickness == :thick or is_tip { area } else { 0.0 }
  })
}
