// Works out how to draw smoke into a shape. It only ever moves smoke, and never adds any.
//
// A force pulls the smoke toward the parts of the shape that are still empty, and the air curls as
// it goes. But air can't be squeezed, so a force alone leaves a haze. As in Fattal and Lischinski's
// target-driven smoke, the smoke also drifts through the air, which gathers it inside the outline.
//
// Lengths in the constants are shares of the picture's longer side, and times are in seconds.
import shading { Vec2, noise, smoothstep, vec2 }
import ./field { Field }
import ./flow { gradient }
import ./poisson
import ./sharing { Sharing }
import ./target { Target }

const pull_strength: F32 = 0.7  // toward the empty parts
const wall_strength: F32 = 0.5  // toward the nearest part
const gather_speed: F32 = 0.1   // of stray smoke, toward both
const spread_rate: F32 = 4.0    // from parts with too much smoke to those with too little
const sharpening: F32 = 16.0    // the same between neighbors, in square cells a second
const reach: F32 = 0.12         // how far from the shape still counts as near it

const seconds_to_grip: F32 = 1.0
const seconds_to_focus: F32 = 4.0
const seconds_to_let_go: F32 = 0.3

// `grip` and `focus` run from 0 to 1. The force comes on with the grip, and the drift comes later,
// with the focus, so the smoke billows toward the shape before it settles there.
pub type Guide {
  pub readonly target: Target,
  pub readonly grip: F32 = 0.0,
  pub readonly focus: F32 = 0.0,
  focus_seconds: F32,
  longer_side: F32,  // of the picture, in cells
  area: F32,         // of the shape, in cells
  distance: Field,   // from the shape, in cells
  need: Field,       // a potential that rises toward the empty parts
  imbalance: Field,  // one that also falls toward the overfull parts
  gap: Field,        // the density that's wanted, less what's there
  sharing: Sharing,
}
  claim 0.0 <= @grip <= 1.0

// A short allowance hurries the focus.
pub fn Guide.new(take target: Target, longer_side: F32, allowance_seconds: F32) -> Guide {
  blank = Field.new(target.coverage.width, target.coverage.height)
  distance = distances(target.coverage)
  Guide {
    focus_seconds: min(seconds_to_focus, 0.7 * allowance_seconds),
    longer_side,
    area: target.coverage.total(),
    sharing: Sharing.new(target.parts, distance),
    distance,
    need: blank,
    imbalance: blank,
    gap: blank,
    target,
  }
}

// Returns each cell's distance from the shape: first along its column, and then by way of whichever
// column is best. It has to be exact, since smoke would collect along the creases of a rough one.
fn distances(coverage: Field) -> Field {
  far = F32(coverage.width + coverage.height)
  along_column = Field.of(coverage.width, coverage.height, (x, y) => {
    var best = far
    for row in 0..coverage.height {
      if coverage.at(x, row) > 0.0 {
        best = min(best, F32((row - y).abs()) + 1.0 - coverage.at(x, row))
      }
    }

    best
  })

  Field.of(coverage.width, coverage.height, (x, y) => {
    var best = far * far
    for column in 0..coverage.width {
      best = min(best, vec2(F32(column - x), along_column.at(column, y)).length_squared())
    }

    best.sqrt()
  })
}

// The guide does nothing to the smoke, and asks for none.
pub fn Guide.idle(edit self) {
  claim @grip == 0.0 and @focus == 0.0

  @grip = 0.0
  @focus = 0.0
}

pub fn Guide.tighten(edit self, seconds: F32) {
  require seconds >= 0.0

  @grip = min(@grip + seconds / seconds_to_grip, 1.0)
  @focus = min(@focus + seconds / @focus_seconds, 1.0)
}

// A shape can pass long before the guide has tightened, as when it's much like the last one.
pub fn Guide.hold(edit self) {
  claim @grip == 1.0 and @focus == 1.0

  @grip = 1.0
  @focus = 1.0
}

pub fn Guide.loosen(edit self, seconds: F32) {
  require seconds >= 0.0

  @grip = max(@grip - seconds / seconds_to_let_go, 0.0)
  @focus = max(@focus - seconds / seconds_to_let_go, 0.0)
}

// The density to aim for inside the shape. It averages 1, and has slow billows so that a held shape
// still looks like smoke.
fn billows(at: Vec2, time: F32) -> F32 {
  bend = noise(at * 11.0 + vec2(-0.3, 0.4) * time)
  0.55 + 0.9 * noise(at * 17.0 + shading.direction(7.0 * bend) * 0.8 + vec2(0.2, 0.6) * time)
}

// Compares the smoke with the shape, for `force` and `drift` to act on.
pub fn Guide.observe(edit self, density: Field, time: F32) {
  (width, height) = (density.width, density.height)
  seen = density.blurred()
  gap = Field.of(width, height, (x, y) => {
    if @target.coverage.at(x, y) == 0.0 { return -seen.at(x, y) }
    @target.coverage.at(x, y) * billows(vec2(F32(x), F32(y)) / @longer_side, time) - seen.at(x, y)
  })

  @sharing.observe(density)
  empty = Field.of(width, height, (x, y) => {
    max(gap.at(x, y) - 0.2 * @target.coverage.at(x, y), 0.0) * @sharing.urgency.at(x, y)
  })

  poisson.improve(edit @need, empty)
  poisson.improve(edit @imbalance, gap)

  // Without this floor, the sharpening would overshoot in the thickest smoke.
  @gap = Field.of(width, height, (x, y) => max(gap.at(x, y), -3.0)).blurred()
}

// How hard to puff, from 0 to 1, when the room has this much smoke.
pub fn Guide.hunger(self, amount: F32) -> F32 {
  claim result.is_nan() or 0.0 <= result <= 1.0

  lack = (1.05 * @area - amount) / (@longer_side * @longer_side)
  @grip * shading.saturate(lack / 0.03)
}

// How far the room's smoke is beyond what the shape can hold, from 0 to 1.
pub fn Guide.surplus(self, amount: F32) -> F32 { @grip * smoothstep(1.05, 1.6, amount / @area) }

// The same for the smoke around one part, which would blur its outline. It's 0 in the shape.
pub inline fn Guide.halo(self, x: Int, y: Int) -> F32 {
  @grip * @sharing.excess.at(x, y) * (1.0 - @target.coverage.at(x, y))
}

// This is 1 in the shape, and falls to 0 away from it.
pub inline fn Guide.nearness(self, x: Int, y: Int) -> F32 {
  1.0 - smoothstep(0.0, reach * @longer_side, @distance.at(x, y))
}

// How much to still the air, from 0 to 1, so that the shape can be read.
pub inline fn Guide.calm(self, x: Int, y: Int) -> F32 {
  smoothstep(0.0, 1.0, @focus) * @nearness(x, y)
}

// Points toward the empty parts. It's up to 1 long, and shrinks to nothing as they fill.
inline fn Guide.pull(self, x: Int, y: Int) -> Vec2 {
  slope = gradient(@need, x, y) * @longer_side / @area
  slope / (slope.length() + 0.025)
}

// Points toward the nearest part. It gives way to a pull in the other direction, or the first
// letter of a word would keep all the smoke.
inline fn Guide.inward(self, x: Int, y: Int, pull: Vec2) -> Vec2 {
  outward = gradient(@distance, x, y)
  outward * (smoothstep(0.2, 0.6, pull.dot(outward)) - 1.0)
}

// The acceleration of thick smoke.
pub inline fn Guide.force(self, x: Int, y: Int) -> Vec2 {
  pull = @pull(x, y)
  (pull * pull_strength + @inward(x, y, pull) * wall_strength) * @grip
}

// The smoke's velocity through the air.
pub inline fn Guide.drift(self, x: Int, y: Int) -> Vec2 {
  spread = gradient(@imbalance, x, y) * (spread_rate * @nearness(x, y))
  sharpen = gradient(@gap, x, y) * sharpening
  strayed = smoothstep(0.0, 0.05 * @longer_side, @distance.at(x, y))
  pull = @pull(x, y)
  gather = (pull + @inward(x, y, pull)) * (gather_speed * strayed)
  eased = smoothstep(0.0, 1.0, @focus)
  ((spread + sharpen) / @longer_side + gather) * (0.1 * @grip + 0.9 * eased * eased)
}
