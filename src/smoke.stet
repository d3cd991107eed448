// The smoke itself. It's kept on a finer grid than the air, so that it's drawn out into thin wisps.
// Places and amounts are given in the air's cells.
import shading { Vec2, smoothstep, vec2 }
import ./field { Field, Span }
import ./flow { Flow, gradient }

// The smoke has this many cells each way for each of the air's.
pub const detail = 4

// Smoke this thin can't be seen. It's dropped, so that `carry` can skip most of the room.
const trace_density: F32 = 1.0e-4

// Only this module can change the density, and only `puff` adds to it.
pub type Smoke { pub readonly density: Field }

pub fn Smoke.new(columns: Span, rows: Span) -> Smoke {
  Smoke { density: Field.new(columns * detail, rows * detail) }
}

inline fn to_coarse(x: Int, y: Int) -> Vec2 {
  vec2((F32(x) + 0.5) / F32(detail) - 0.5, (F32(y) + 0.5) / F32(detail) - 0.5)
}

pub inline fn to_fine(at: Vec2) -> Vec2 { at.map(each => (each + 0.5) * F32(detail) - 0.5) }

// The density of each of the air's cells.
pub fn Smoke.coarse(self) -> Field { @density.shrunk(detail) }

pub fn Smoke.amount(self) -> F32 { @density.total() / F32(detail * detail) }

// Whether a fine row or column, of `count`, is within the radius of a place. The edge ones stand
// for all that's beyond them.
spec fn is_within(line: Int, middle: F32, radius: F32, count: Span) -> Bool {
  low = (middle - radius + 0.5) * F32(detail) - 0.5
  high = (middle + radius + 0.5) * F32(detail) - 0.5
  low.to_int_clamped(0, count - 1) <= line <= high.to_int_clamped(0, count - 1)
}

// Adds a soft, round puff, which raises the density at its middle by `thickness`.
pub fn Smoke.puff(edit self, at: Vec2, radius: F32, thickness: F32) {
  claim @density.width == old @density.width and @density.height == old @density.height

  // It changes nothing outside the square around it.
  claim every i, cell in @density.cells {
    identical(cell, (old @density.cells)[i])
      or is_within(i % @density.width, at.x, radius, @density.width)
        and is_within(i / @density.width, at.y, radius, @density.height)
  }

  first = to_fine(at - vec2(radius, radius))
  last = to_fine(at + vec2(radius, radius))
  width = @density.width
  height = @density.height
  for y in first.y.to_int_clamped(0, height - 1)..=last.y.to_int_clamped(0, height - 1) {
    for x in first.x.to_int_clamped(0, width - 1)..=last.x.to_int_clamped(0, width - 1) {
      share = 1.0 - smoothstep(0.0, radius, (to_coarse(x, y) - at).length())
      @density.cells[y * width + x] += thickness * share
    }
  }
}

// Blends each cell with its neighbors by `softening`, and keeps a share of it. Both are from 0
// to 1.
pub fn Smoke.disperse(edit self, softening: F32, kept: Field) {
  require 0.0 <= softening <= 1.0, kept.cells.all(share => 0.0 <= share <= 1.0)

  @density = Field.of(@density.width, @density.height, (x, y) => {
    beside = @density.nearest(x - 1, y) + @density.nearest(x + 1, y)
    around = beside + @density.nearest(x, y - 1) + @density.nearest(x, y + 1)
    softened = shading.mix(@density.at(x, y), 0.25 * around, softening)
    if softened < trace_density { 0.0 } else { softened * kept.at(x / detail, y / detail) }
  })
}

// Carries the smoke along a flow, by MacCormack's method: look upstream, see how far that's off by
// coming back again, and correct for half of it. Where the flow converges, the smoke thickens.
pub fn Smoke.carry(edit self, wind: Flow, seconds: F32) {
  amount_before = @amount()
  back = wind.travel(-seconds)
  ahead = wind.travel(seconds)
  squeeze = Field.of(back.x.width, back.x.height, (x, y) => {
    across = gradient(back.x, x, y)
    down = gradient(back.y, x, y)
    max((1.0 + across.x) * (1.0 + down.y) - across.y * down.x, 0.0)
  })

  width = @density.width
  height = @density.height
  guess = Field.of(width, height, (x, y) => {
    from = moved(x, y, back)
    @density.sample(from.x, from.y)
  })

  @density = Field.of(width, height, (x, y) => {
    // The outer cells stay empty, so smoke that leaves is gone, and the air that enters is clean.
    if x == 0 or y == 0 or x == width - 1 or y == height - 1 { return 0.0 }
    if guess.at(x, y) == 0.0 { return 0.0 }
    from = moved(x, y, back)
    to = moved(x, y, ahead)
    corrected = guess.at(x, y) + 0.5 * (@density.at(x, y) - guess.sample(to.x, to.y))
    here = to_coarse(x, y)
    @density.patch(from.x, from.y).limit(corrected) * squeeze.sample(here.x, here.y)
  })

  // Looking upstream can count some smoke twice, which would let it grow out of nothing.
  amount_after = @amount()
  if amount_after > amount_before {
    for edit cell in @density.cells { cell *= amount_before / amount_after }
  }
}

inline fn moved(x: Int, y: Int, travel: Flow) -> Vec2 {
  vec2(F32(x), F32(y)) + travel.sample(to_coarse(x, y)).scale(F32(detail))
}
