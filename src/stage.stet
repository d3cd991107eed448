// The room in which the smoke rises. It advances the simulation a frame at a time.
//
// Lengths in the constants are shares of the picture's longer side, and times are in seconds, so a
// story plays much the same at any grid size and frame rate.
import shading { Vec2, noise, smoothstep, vec2 }
import ./air { Air }
import ./field { Field }
import ./fill
import ./flow { Flow, gradient }
import ./likeness
import ./picture
import ./pipe { Interval }
import ./shot { Phase, Shot }
import ./smoke { Smoke }
import ./steering { Guide }
import ./story { Story }
import ./target { Target }
import ./units { Percent }

const min_steps_per_second = 72

const buoyancy: F32 = 0.45
const source_heat: F32 = 2.5  // lifts new smoke clear of the source
const swirl: F32 = 4.0        // a rate, since it makes up for a loss that shrinks with the cells
const draft: F32 = 0.65
const drag: F32 = 0.5
const calm_drag: F32 = 3.0  // more drag, where a shape is settling
const fade_rate: F32 = 0.35
const halo_fading: F32 = 8.0  // times that rate, so that a halo is gone early in a hold

const source_radius: F32 = 0.018
const idle_puff: F32 = 6.0  // density a second, at the middle of the source
const full_puff: F32 = 32.0

pub type Stage {
  pub readonly tale: Story,
  air: Air,
  smoke: Smoke,
  guide: Guide,
  in_view: Field,
  steps_taken: Int = 0,
  pub readonly frame: Int = 0,                        // the number of the latest
  pub readonly aim: ProofOnly<Size> = proof_only(0),  // the shape that the guide is for
}
  // The guide's target has that shape's own outline and parts.
  claim @aim < @tale.outlines.size
    and identical(@guide.target, Target.new(@tale.layout, @tale.outlines[@aim]))
  claim identical(@in_view, fill.in_view(@tale.layout))

// Here and below, `shape` is a shape's place in the story.
fn guide_for(tale: Story, shape: Size) -> Guide {
  target = Target.new(tale.layout, tale.outlines[shape])
  allowance_seconds = F32(tale.cues[shape].allowance) / F32(tale.fps)
  Guide.new(target, F32(tale.layout.resolution), allowance_seconds)
}

pub fn Stage.new(tale: Story) -> Stage {
  (columns, rows) = (tale.layout.columns, tale.layout.rows)
  Stage {
    tale,
    air: Air.new(columns, rows),
    smoke: Smoke.new(columns, rows),
    guide: guide_for(tale, 0),
    in_view: fill.in_view(tale.layout),
  }
}

fn Stage.steps_per_frame(self) -> Int { min_steps_per_second.ceil_div(@tale.fps) }
fn Stage.step_seconds(self) -> F32 { 1.0 / F32(@tale.fps * @steps_per_frame()) }
fn Stage.time(self) -> F32 { F32(@steps_taken) * @step_seconds() }
fn Stage.longer_side(self) -> F32 { F32(@tale.layout.resolution) }

// Where the pipe is on the grid, at a time in the clip.
fn pipe_at(tale: Story, time: F64) -> Vec2 {
  tale.layout.to_grid(tale.source.place_at(time)).to_f32()
}

// The room's drafts are eddies that drift slowly upward. They follow this field's contours.
fn Stage.drafts(self) -> Field {
  longer_side = @longer_side()
  time = @time()
  seed = Int(@tale.seed)
  start = vec2(shading.random(2 * seed), shading.random(2 * seed + 1)) * 200.0
  Field.of(@tale.layout.columns, @tale.layout.rows, (x, y) => {
    at = vec2(F32(x), F32(y)) / longer_side
    large = noise(start + at * 9.0 + vec2(0.3, 0.8) * time)
    small = noise(start + at * 23.0 + vec2(-0.9, 1.3) * time)
    longer_side * (large / 9.0 + 0.8 * small / 23.0)
  })
}

// A puff may reach 4% of the picture's longer side from the pipe, or one cell. It's centered where
// the pipe is at some time from `from` to `to`.
pub spec fn is_at_source(tale: Story, from: F64, to: F64, at: Vec2, radius: F32) -> Bool {
  not (radius > max(0.04 * F32(tale.layout.resolution), 1.0)) and any time: F64 {
    from <= time <= to and identical(at, tale.layout.to_grid(tale.source.place_at(time)).to_f32())
  }
}

// The pipe smolders by itself, and gives larger puffs while the shape needs smoke. Returns the
// puff's radius, in cells.
fn Stage.puff(edit self, during: Interval) -> F32 {
  claim before Smoke.puff(_, at, radius, _) {
    is_at_source(old @tale, during.from, during.to, at, radius)
  }

  hunger = @guide.hunger(@smoke.amount())
  breath = 1.0 + 0.8 * (9.0 * @time()).sin()
  rate = idle_puff * (1.0 - 0.8 * @guide.grip) + full_puff * hunger * breath
  radius = max(source_radius * (1.0 + hunger) * @longer_side(), 1.0)
  spacing = 0.5 * F64(radius) / @tale.layout.cells_per_pixel()
  for each in @tale.source.puffs(during, spacing) {
    @smoke.puff(pipe_at(@tale, each.time), radius, rate * @step_seconds() * F32(each.share))
  }

  radius
}

// As the guide takes hold, its force takes the place of the smoke's own lift.
fn Stage.forces(self, density: Field, source: Vec2, puff_radius: F32) -> Flow {
  (longer_side, grip) = (@longer_side(), @guide.grip)
  wind = @air.wind()
  spin = air.confinement(wind)
  drafts = @drafts()
  Flow.of(density.width, density.height, (x, y) => {
    thickness = min(density.at(x, y), 1.0)
    calm = @guide.calm(x, y)
    heat = 1.0 - smoothstep(0.0, 2.0 * puff_radius, (vec2(F32(x), F32(y)) - source).length())
    lift = buoyancy * thickness * (1.0 - grip) + source_heat * heat * (1.0 - 0.6 * grip)
    gust = gradient(drafts, x, y).perpendicular() * (draft * (1.0 - 0.55 * calm))
    eddies = spin.at(x, y) * (swirl * (1.0 - 0.8 * calm) * min(4.0 * thickness, 1.0))
    push = vec2(0.0, -lift) + (gust + @guide.force(x, y)) * thickness
    push * longer_side + eddies - wind.at(x, y) * (calm_drag * (0.2 * grip + 0.8 * calm))
  })
}

fn Stage.move_smoke(edit self) {
  (seconds, longer_side) = (@step_seconds(), @longer_side())
  (columns, rows) = (@tale.layout.columns, @tale.layout.rows)
  wind = @air.wind()
  @smoke.carry(
    Flow.of(columns, rows, (x, y) => wind.at(x, y) + @guide.drift(x, y) * longer_side),
    seconds,
  )

  // Smoke doesn't fade in a shape, or the pipe would need a thick plume to keep the shape full.
  // But a surplus does, such as what's left of a larger shape, or more than a small part holds.
  surplus = @guide.surplus(@smoke.amount())
  kept = Field.of(columns, rows, (x, y) => {
    shelter = @guide.grip * (0.5 + 0.5 * @guide.nearness(x, y))
    1.0 - fade_rate * seconds * (1.0 - shelter + surplus + halo_fading * @guide.halo(x, y))
  })

  // The drift presses wisps into hard creases unless they're softened.
  // allow(slow-guard): checking `kept` costs far less than the pass over the finer grid.
  @smoke.disperse(seconds * (2.0 + 10.0 * @guide.focus), kept)
}

fn Stage.step(edit self, phase: Phase, during: Interval) {
  seconds = @step_seconds()
  match phase {
    :waiting => @guide.idle()
    :forming => @guide.tighten(seconds)
    :holding => @guide.hold()
    :releasing => @guide.loosen(seconds)
  }

  puff_radius = @puff(during)
  density = @smoke.coarse()
  @guide.observe(density, @time())
  @air.step(seconds, @forces(density, pipe_at(@tale, during.to), puff_radius), drag)
  @move_smoke()
  @steps_taken += 1
}

// Whether each part of that shape that has an area of nine cells is at least this full of smoke.
pub spec fn Stage.fills_each_part(self, shape: Size, least: Percent) -> Bool {
  grid = @tale.layout
  shape < @tale.outlines.size and every part in Target.new(grid, @tale.outlines[shape]).parts {
    target = Target.new(grid, @tale.outlines[shape])
    if part.area >= 9.0 {
      likeness.fullness(@smoke.coarse(), target, fill.in_view(grid), part) >= least
    }
  }
}

// Runs the simulation for one frame, and returns how much the smoke then looks like its shape.
pub fn Stage.advance(edit self, shot: Shot) -> Percent {
  claim identical(@tale, old @tale) and @frame == shot.number
  claim @aim == if shot.starts_afresh() { shot.shape } else { old @aim }
  claim result == likeness.measure(@smoke.coarse(), @guide.target, @in_view)
  claim @fills_each_part(@aim, result)

  // The guide only lets go in a release, and never tightens there.
  claim before Guide.loosen(_, _) { shot.phase is :releasing }
  claim before Guide.tighten(_, _) { shot.phase is not :releasing }
  claim before Guide.hold(_) { shot.phase is :holding }

  // However soon a hold begins, all of it is steered at full strength.
  claim before Stage.forces(room, _, _, _) {
    if shot.phase is :holding { room.guide.grip == 1.0 and room.guide.focus == 1.0 }
  }

  claim before Stage.move_smoke(room) {
    if shot.phase is :holding { room.guide.grip == 1.0 and room.guide.focus == 1.0 }
  }

  claim before Smoke.puff(_, at, radius, _) {
    fps = F64((old @tale).fps)
    is_at_source(old @tale, F64(shot.number - 1) / fps, F64(shot.number) / fps, at, radius)
  }

  // A wait isn't steered at all, whatever came before it.
  claim before Stage.puff(room, _) {
    if shot.phase is :waiting { room.guide.grip == 0.0 }
  }

  claim before Stage.forces(room, _, _, _) {
    if shot.phase is :waiting { room.guide.grip == 0.0 and room.guide.focus == 0.0 }
  }

  claim before Stage.move_smoke(room) {
    if shot.phase is :waiting { room.guide.grip == 0.0 and room.guide.focus == 0.0 }
  }

  if shot.starts_afresh() {
    @guide = guide_for(@tale, shot.shape)
    @aim = proof_only(shot.shape)
  }

  @frame = shot.number
  (during, steps) = (Interval.of_frame(shot.number, @tale.fps), @steps_per_frame())
  for step in 0..steps { @step(shot.phase, during.piece(step, steps)) }
  likeness.measure(@smoke.coarse(), @guide.target, @in_view)
}

fn Stage.ember(self) -> Vec2 { pipe_at(@tale, F64(@frame) / F64(@tale.fps)) }

pub fn Stage.picture(self) -> List<u8> { picture.paint(@smoke, @tale.layout, @ember()) }
