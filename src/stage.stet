// The room in which the smoke rises. It advances the simulation a frame at a time.
//
// Lengths in the constants are shares of the picture's longer side, and times are in seconds, so a
// story plays much the same at any grid size and frame rate.
import shading { Vec2, noise, vec2 }
import ./air { Air }
import ./field { Field }
import ./flow { Flow, gradient }
import ./layout { Layout }
import ./likeness
import ./picture
import ./smoke { Smoke }
import ./story { FrameRate, Story }
import ./timeline { Percent }

const min_steps_per_second = 72
const buoyancy: F32 = 0.45
const source_heat: F32 = 2.5  // This lifts new smoke clear of the source.
const drag: F32 = 0.5
const swirl: F32 = 0.03
const draft: F32 = 0.5
const fade_rate: F32 = 0.25
const source_radius: F32 = 0.018
const idle_puff: F32 = 12.0

pub type Stage {
  grid: Layout,
  fps: FrameRate,
  source: Vec2,
  seed: u16,
  air: Air,
  smoke: Smoke,
  steps_taken: Int = 0,
}

pub fn Stage.new(tale: Story) -> Stage {
  grid = tale.layout
  Stage {
    grid,
    fps: tale.fps,
    source: grid.to_grid(tale.source).to_f32(),
    seed: tale.seed,
    air: Air.new(grid.columns, grid.rows),
    smoke: Smoke.new(grid.columns, grid.rows),
  }
}

fn Stage.steps_per_frame(self) -> Int { min_steps_per_second.ceil_div(@fps) }
fn Stage.step_seconds(self) -> F32 { 1.0 / F32(@fps * @steps_per_frame()) }
fn Stage.time(self) -> F32 { F32(@steps_taken) * @step_seconds() }

// The room's drafts are eddies that drift slowly upward. They follow this field's contours.
fn Stage.drafts(self) -> Field {
  length = F32(@grid.resolution)
  time = @time()
  start = vec2(shading.random(2 * Int(@seed)), shading.random(2 * Int(@seed) + 1)) * 200.0
  Field.of(@grid.columns, @grid.rows, (x, y) => {
    at = vec2(F32(x), F32(y)) / length
    large = noise(start + at * 9.0 + vec2(0.3, 0.8) * time)
    small = noise(start + at * 23.0 + vec2(-0.9, 1.3) * time)
    length * (large / 9.0 + 0.8 * small / 23.0)
  })
}

fn Stage.step(edit self) {
  seconds = @step_seconds()
  length = F32(@grid.resolution)
  radius = max(source_radius * length, 1.0)
  @smoke.puff(@source, radius, idle_puff * seconds)

  density = @smoke.coarse()
  spin = air.confinement(@air.wind())
  drafts = @drafts()
  force = Flow.of(@grid.columns, @grid.rows, (x, y) => {
    thickness = min(density.at(x, y), 1.0)
    heat = 1.0 - shading.smoothstep(0.0, 2.0 * radius, (vec2(F32(x), F32(y)) - @source).length())
    lift = vec2(0.0, -buoyancy * thickness - source_heat * heat)
    gust = gradient(drafts, x, y).perpendicular() * (draft * thickness)
    (lift + gust + spin.at(x, y) * swirl) * length
  })

  @air.step(seconds, force, drag)
  @smoke.carry(@air.wind(), seconds)
  @smoke.thin((-fade_rate * seconds).exp())
  @steps_taken += 1
}

// Runs the simulation for one frame, and returns how much the smoke then looks like the shape.
pub fn Stage.advance(edit self, shape: Field) -> Percent {
  for _ in 0..@steps_per_frame() { @step() }
  likeness.measure(@smoke.coarse(), shape)
}

pub fn Stage.picture(self) -> List<u8> { picture.paint(@smoke, @grid, @source) }
