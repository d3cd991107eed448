// Incompressible air in an open room, by Stam's stable fluids. Speeds are in cells a second.
import shading { vec2 }
import ./field { Field, Span }
import ./flow { Flow, gradient }
import ./poisson

// Each speed is kept on the wall that it crosses: `right` at (x, y) is on the left wall of that
// cell, and `down` is on its top wall.
pub type Air { right: Field, down: Field, pressure: Field }

pub fn Air.new(width: Span, height: Span) -> Air {
  Air {
    right: Field.new(width + 1, height),
    down: Field.new(width, height + 1),
    pressure: Field.new(width, height),
  }
}

pub fn Air.wind(self) -> Flow {
  Flow.of(@pressure.width, @pressure.height, (x, y) => {
    vec2(@right.at(x, y) + @right.at(x + 1, y), @down.at(x, y) + @down.at(x, y + 1)).scale(0.5)
  })
}

// Returns a force that spins up each eddy, to make up for the spin that a grid smears away. This is
// Fedkiw's vorticity confinement.
pub fn confinement(wind: Flow) -> Flow {
  curl = wind.curl()
  spin = Field.of(curl.width, curl.height, (x, y) => curl.at(x, y).abs())
  Flow.of(curl.width, curl.height, (x, y) => {
    inward = gradient(spin, x, y).normalize_or_zero()
    vec2(inward.y, -inward.x).scale(curl.at(x, y))
  })
}

// Moves the air along itself, and then pushes it. `drag` is the rate at which it slows, per second.
pub fn Air.step(edit self, seconds: F32, force: Flow, drag: F32) {
  back = @wind().travel(-seconds)
  kept = (-drag * seconds).exp()
  @right = Field.of(@right.width, @right.height, (x, y) => {
    wall = vec2(F32(x) - 0.5, F32(y))
    from = vec2(F32(x), F32(y)) + back.sample(wall)
    kept * @right.sample(from.x, from.y) + seconds * force.x.sample(wall.x, wall.y)
  })

  @down = Field.of(@down.width, @down.height, (x, y) => {
    wall = vec2(F32(x), F32(y) - 0.5)
    from = vec2(F32(x), F32(y)) + back.sample(wall)
    kept * @down.sample(from.x, from.y) + seconds * force.y.sample(wall.x, wall.y)
  })

  @project()
}

// The air that enters each cell, less the air that leaves it.
fn Air.inflow(self) -> Field {
  Field.of(@pressure.width, @pressure.height, (x, y) => {
    @right.at(x, y) - @right.at(x + 1, y) + @down.at(x, y) - @down.at(x, y + 1)
  })
}

// Finds the pressure that stops air from piling up anywhere, and applies it.
fn Air.project(edit self) {
  inflow = @inflow()
  for _ in 0..2 { poisson.improve(edit @pressure, inflow) }
  @right = Field.of(@right.width, @right.height, (x, y) => {
    @right.at(x, y) + poisson.value(@pressure, x - 1, y) - poisson.value(@pressure, x, y)
  })

  @down = Field.of(@down.width, @down.height, (x, y) => {
    @down.at(x, y) + poisson.value(@pressure, x, y - 1) - poisson.value(@pressure, x, y)
  })
}
