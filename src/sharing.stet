// Shares the smoke out among a shape's parts. By its area alone, a small part would pull too weakly
// to get any from a large one.
//
// Specks are left out, and a shape that has just one part besides them is left as it is.
import shading { smoothstep }
import ./field { Field }
import ./parts { Part }

// An empty part pulls this many times as hard as the rest of the shape would if that were empty. It
// has to be well above 1, since a pull weakens with distance and toward the picture's edges.
const starved_pull: F32 = 10.0

pub type Sharing {
  parts: List<Part>,
  nearest: List<Size>,          // each cell's nearest part, or nothing if there's no sharing to do
  pub readonly urgency: Field,  // what to multiply each cell's pull by
  pub readonly excess: Field,   // from 0 to 1, how far its nearest part is oversupplied
}

// `distance` is each cell's distance from the shape.
pub fn Sharing.new(shape_parts: [Part], distance: Field) -> Sharing {
  has_several = shape_parts.count(part => not part.is_speck()) > 1
  Sharing {
    parts: shape_parts,
    nearest: if has_several { nearest_parts(shape_parts, distance) } else { [] },
    urgency: Field.of(distance.width, distance.height, (_, _) => 1.0),
    excess: Field.new(distance.width, distance.height),
  }
}

// Works outward from the shape, and gives each cell the part of its closest neighbor.
fn nearest_parts(shape_parts: [Part], distance: Field) -> List<Size> {
  (width, height) = (distance.width, distance.height)
  var found: List<Size?> = List.filled(width * height, none)
  for index, part in shape_parts {
    for cell in part.cells { found[cell] = index }
  }

  for cell in List.filled_by(found.size, i => i).sorted_by(i => distance.cells[i]) {
    if found[cell] is not none { continue }
    var closest = cell
    for y in max(cell / width - 1, 0)..min(cell / width + 2, height) {
      for x in max(cell % width - 1, 0)..min(cell % width + 2, width) {
        if distance.at(x, y) < distance.cells[closest] { closest = y * width + x }
      }
    }

    found[cell] = found[closest]
  }

  found.map(index => index else panic("a cell outside the shape has a neighbor that's closer"))
}

// Both are amounts of smoke for each cell of a part's area, so about 1 is just enough. `nearby` is
// all that's nearest to the part, in it or on its way there.
data Supply { inside: F32, nearby: F32 }

fn Sharing.supplies(self, density: Field) -> List<Supply> {
  var nearby = List.filled(@parts.size, F32(0))
  for cell, index in @nearest { nearby[index] += density.cells[cell] }
  List.filled_by(@parts.size, index => {
    part = @parts[index]
    Supply {
      inside: part.cells.sum(cell => density.cells[cell]) / part.area,
      nearby: nearby[index] / part.area,
    }
  })
}

// How far a part is from having enough, from 0 to 1. It eases off once plenty is on its way, or it
// would be swamped.
fn Supply.lack(self) -> F32 { 1.0 - smoothstep(0.3, 0.9, max(@inside, 0.4 * @nearby)) }

pub fn Sharing.observe(edit self, density: Field) {
  if @nearest.is_empty() { return }

  supplies = @supplies(density)
  whole = @parts.sum(part => if part.is_speck() { 0.0 } else { part.area })
  var excesses = List.filled(@parts.size, F32(0)), all_fed = F32(1)
  for index, part in @parts {
    if part.is_speck() { continue }
    (supply, rest) = (supplies[index], whole - part.area)
    urgency = 1.0 + starved_pull * supply.lack() * rest / part.area
    for cell in part.cells { @urgency.cells[cell] = urgency }
    excesses[index] = smoothstep(1.1, 2.0, supply.nearby) * rest / whole
    all_fed = min(all_fed, smoothstep(0.6, 0.9, supply.inside))
  }

  // While any part is short, the smoke around another may just be passing on its way there.
  for cell, index in @nearest { @excess.cells[cell] = all_fed * excesses[index] }
}
