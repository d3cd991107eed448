// Tells a shape's pieces from the thin strokes between them. A cell is too coarse to show how wide
// a stroke is, so this works on the layout's samples, and lengths in the constants count those.
import graph { UnionFind }
import ./field { Field, around, distance_squared }
import ./fill { samples_per_side }

// The grid is too coarse to be sure of filling less than this many cells.
pub const least_area: F32 = 9.0

// A shape is thick where a disc fits in it. At any angle, this one is two cells wide or a little
// more, so it never fits in a thin stroke, and slides freely along one of three cells.
const thick_radius_squared = 20

// This reaches from the middle of that disc into a square corner.
const corner_radius_squared = 32

// What's left is thin, but it's only a stroke if it stretches this far. Otherwise it's where two
// pieces touch, or it's a sharp tip or a dot, which may be longer since it joins nothing. The thick
// reaches into each end of a stroke, so one across a gap of three cells may have just one left.
const least_joining_stroke = 4
const least_other_stroke = 16

// Between the crossings of a net, a wide stroke has no length left at all.
const least_wide_stroke = 5

// A tip that has more cells than this doesn't taper, so it's the stub of a stroke.
const largest_tip: F32 = 2.0

type Build = empty | thin | thick

// The steps from the middle of a disc to each sample in it, shortest first.
fn disc(radius_squared: Int) -> List<(Int, Int)> {
  radius = radius_squared.isqrt()
  var steps = List<(Int, Int)>()
  for y in -radius..=radius {
    for x in -radius..=radius {
      if x * x + y * y <= radius_squared { steps.push((x, y)) }
    }
  }

  steps.sorted_by(((x, y)) => x * x + y * y)
}

// The grid's margin is wider than the discs, so they never reach past its edge.
fn builds(filled: Field, touched: Field) -> List<Build> {
  (fitted, cornered) = (disc(thick_radius_squared), disc(corner_radius_squared))
  middles = Field.of(filled.width, filled.height, (x, y) => {
    if fitted.all(((across, down)) => filled.at(x + across, y + down) > 0.0) { 1.0 } else { 0.0 }
  })

  List.filled_by(touched.cells.size, sample => {
    if touched.cells[sample] == 0.0 { return Build.empty }
    (x, y) = (sample % touched.width, sample / touched.width)
    is_thick = cornered.any(((across, down)) => middles.at(x + across, y + down) > 0.0)
    if is_thick { Build.thick } else { Build.thin }
  })
}

// Connected samples that are all thick or all thin. `neighbors` are the other regions that they
// touch, by their places in the list of them all.
data Region { build: Build, samples: List<Size>, neighbors: Set<Size> = Set() }

fn regions(sample_builds: [Build], width: Size) -> List<Region> {
  var found = List<Region>(), labels = List.filled(sample_builds.size, i32(-1))
  for first, build in sample_builds {
    if build == :empty or labels[first] >= 0 { continue }
    label = i32(found.size)
    var region = Region { build, samples: [first] }, visited = 0
    labels[first] = label
    while region.samples.get(visited) is some(sample) {
      visited += 1
      for step in around(width) {
        next = sample + step
        if sample_builds[next] == build and labels[next] < 0 {
          labels[next] = label
          region.samples.push(next)
        } else if 0 <= labels[next] < label {
          _ = region.neighbors.add(labels[next])
          _ = found[labels[next]].neighbors.add(label)
        }
      }
    }

    found.push(region)
  }

  found
}

// A slanting edge leaves a ragged fringe of thin samples between the thick and the empty. That
// mustn't count, so a stroke's length is taken clear of the one, and its width clear of the other.
fn Region.is_stroke(self, sample_builds: [Build], width: Size) -> Bool {
  if @build == :thick { return false }
  if @neighbors.size < 2 {
    return @stretches(least_other_stroke, :thick, sample_builds, width)
  }

  @stretches(least_joining_stroke, :thick, sample_builds, width)
    or @stretches(least_wide_stroke, :empty, sample_builds, width)
}

fn Region.stretches(
  self,
  least: Int,
  clear_of: Build,
  sample_builds: [Build],
  width: Size,
) -> Bool {
  clear = @samples.filter(each => around(width).all(step => sample_builds[each + step] != clear_of))

  // The fringe can link a few stray samples that are far apart.
  if clear.size < least { return false }
  clear.any(from => clear.any(to => distance_squared(from, to, width) >= least * least))
}

// Returns the area that each region adds to its piece, in cells. A stroke adds none, even where the
// thick reaches into it, or there would be a piece wherever two strokes cross.
fn areas(all: [Region], is_stroke: [Bool], filled: Field) -> List<F32> {
  var strokes_beside = List.filled(filled.cells.size, u8(0))
  for index, region in all {
    if not is_stroke[index] { continue }
    for sample in region.samples {
      for step in around(filled.width) { strokes_beside[sample + step] += 1 }
    }
  }

  List.filled_by(all.size, index => {
    count = all[index].samples.count(each => filled.cells[each] > 0.0 and strokes_beside[each] < 3)
    area = F32(count) / F32(samples_per_side * samples_per_side)
    is_tip = not is_stroke[index] and area <= largest_tip
    if all[index].build == :thick or is_tip { area } else { 0.0 }
  })
}

// Returns a number for each cell that's in a piece of `least_area` or more, which is the same
// throughout a piece. `filled` and `touched` are an outline's samples.
pub fn find(filled: Field, touched: Field) -> List<Size?> {
  (width, columns) = (filled.width, filled.width / samples_per_side)
  sample_builds = builds(filled, touched)
  all = regions(sample_builds, width)
  is_stroke = all.map(region => region.is_stroke(sample_builds, width))

  // Regions that touch are tied, and are joined into one piece unless either is a stroke.
  var tied = UnionFind.new(), joined = UnionFind.new()
  for index, region in all {
    for other in region.neighbors {
      _ = tied.union(index, other)
      if not is_stroke[index] and not is_stroke[other] { _ = joined.union(index, other) }
    }
  }

  // Those that nothing ties are joined if they're in neighboring cells, as parts are.
  var owners: List<Size?> = List.filled(columns * filled.height / samples_per_side, none)
  for index, region in all {
    if is_stroke[index] { continue }
    for sample in region.samples {
      cell = sample / width / samples_per_side * columns + sample % width / samples_per_side
      if owners[cell] == index { continue }
      for step in around(columns)[..] + [0] {
        if owners[cell + step] is some(other) and tied.find(index) != tied.find(other) {
          _ = joined.union(index, other)
        }
      }

      owners[cell] = index
    }
  }

  var totals = List.filled(all.size, F32(0))
  for index, area in areas(all, is_stroke, filled) { totals[joined.find(index)] += area }
  owners.map(owner => {
    piece = joined.find(try owner)
    if totals[piece] >= least_area { some(piece) } else { none }
  })
}
