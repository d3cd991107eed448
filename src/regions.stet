// Divides a shape into thick and thin regions, and picks out those that are strokes. A cell is too
// coarse to show how wide a stroke is, so this works on samples, and lengths in the constants count
// those. parts.stet says how regions lead to parts.
import ./field { Field, around, distance_squared }
import ./fill { Samples }

// A shape is thick where a disc fits in it. At any angle, this one is two cells wide or a little
// more, so it never fits in a thin stroke, and slides freely along one of three cells.
const thick_radius_squared = 20

// This reaches from the middle of that disc into a square corner.
const corner_radius_squared = 32

// What's left is thin, but it's only a stroke if it stretches this far. Otherwise it's where two
// pieces touch, or it's a sharp tip or a dot, which may be longer since it joins nothing. The thick
// reaches into each end of a stroke, so one across a gap of three cells may have just one left.
const least_joining_stroke = 4
const least_other_stroke = 16

// Between the crossings of a net, a wide stroke has no length left at all.
const least_wide_stroke = 5

pub type Thickness = empty | thin | thick

// Connected samples that are all thick or all thin. `neighbors` are the other regions that they
// touch, by their places in the list of them all.
pub data Region {
  thickness: Thickness,
  samples: List<Size>,
  neighbors: Set<Size> = Set(),
  is_stroke: Bool = false,
}

pub fn find(samples: Samples) -> List<Region> {
  map = ThicknessMap.new(samples)
  var found = map.regions()
  for edit region in found { region.is_stroke = map.is_stroke(region) }
  found
}

// How thick the shape is at each sample, row by row.
data ThicknessMap { width: Size, samples: List<Thickness> }

// The grid's margin is wider than the discs, so they never reach past its edge.
fn ThicknessMap.new(samples: Samples) -> ThicknessMap {
  (filled, touched) = (samples.filled, samples.touched)
  (fitted, cornered) = (disc(thick_radius_squared), disc(corner_radius_squared))
  middles = Field.of(filled.width, filled.height, (x, y) => {
    if fitted.all(((across, down)) => filled.at(x + across, y + down) > 0.0) { 1.0 } else { 0.0 }
  })

  thicknesses = List.filled_by(touched.cells.size, sample => {
    if touched.cells[sample] == 0.0 { return Thickness.empty }
    (x, y) = (sample % touched.width, sample / touched.width)
    is_thick = cornered.any(((across, down)) => middles.at(x + across, y + down) > 0.0)
    if is_thick { Thickness.thick } else { Thickness.thin }
  })

  ThicknessMap { width: touched.width, samples: thicknesses }
}

// The steps from the middle of a disc to each sample in it, shortest first.
fn disc(radius_squared: Int) -> List<(Int, Int)> {
  radius = radius_squared.isqrt()
  var steps = List<(Int, Int)>()
  for y in -radius..=radius {
    for x in -radius..=radius {
      if x * x + y * y <= radius_squared { steps.push((x, y)) }
    }
  }

  steps.sorted_by(((x, y)) => x * x + y * y)
}

fn ThicknessMap.regions(self) -> List<Region> {
  var found = List<Region>(), labels = List.filled(@samples.size, i32(-1))
  for first, thickness in @samples {
    if thickness == :empty or labels[first] >= 0 { continue }
    label = i32(found.size)
    var region = Region { thickness, samples: [first] }, visited = 0
    labels[first] = label
    while region.samples.get(visited) is some(sample) {
      visited += 1
      for step in around(@width) {
        next = sample + step
        if @samples[next] == thickness and labels[next] < 0 {
          labels[next] = label
          region.samples.push(next)
        } else if 0 <= labels[next] < label {
          _ = region.neighbors.add(labels[next])
          _ = found[labels[next]].neighbors.add(label)
        }
      }
    }

    found.push(region)
  }

  found
}

// A slanting edge leaves a ragged fringe of thin samples between the thick and the empty. That
// mustn't count, so a stroke's length is taken clear of the one, and its width clear of the other.
fn ThicknessMap.is_stroke(self, region: Region) -> Bool {
  if region.thickness == :thick { return false }
  if region.neighbors.size < 2 {
    return @stretches(region, least_other_stroke, clear_of: :thick)
  }

  @stretches(region, least_joining_stroke, clear_of: :thick)
    or @stretches(region, least_wide_stroke, clear_of: :empty)
}

fn ThicknessMap.stretches(self, region: Region, least: Int, clear_of: Thickness) -> Bool {
  clear =
    region.samples.filter(each => around(@width).all(step => @samples[each + step] != clear_of))

  // The fringe can link a few stray samples that are far apart.
  if clear.size < least { return false }
  clear.any(from => clear.any(to => distance_squared(from, to, @width) >= least * least))
}
