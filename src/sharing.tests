// Columns from `from` up to `to`, in a room that's 40 wide and 4 high.
fn band(from: Int, to: Int, density: F32 = 1.0) -> Field {
  Field.of(40, 4, (x, _) => if from <= x < to { density } else { 0.0 })
}

fn of_bands(bands: [(Int, Int)]) -> Sharing {
  shape_parts = bands.map(((from, to)) => Part {
    cells: List.filled_by(160, cell => Size(cell)).filter(cell => from <= cell % 40 < to),
    area: F32(4 * (to - from)),
  })

  distance = Field.of(40, 4, (x, _) => {
    F32(bands.map(((from, to)) => max(max(from - x, x - to + 1), 0)).min() else 0)
  })

  Sharing.new(shape_parts, distance)
}

fn Sharing.seeing(take self, density: Field) -> Sharing {
  @observe(density)
  self
}

test "each cell goes with its nearest part" {
  for cell, index in of_bands([(0, 12), (36, 39)]).nearest {
    expect index == if cell % 40 < 24 { 0 } else { 1 }
  }
}

test "a small part pulls harder than all the rest, until it has its smoke or plenty is near" {
  plan = of_bands([(0, 12), (36, 39)])
  expect plan.seeing(band(0, 12)).urgency.at(37, 1) > 12.0 / 3.0
  expect plan.seeing(band(0, 12)).urgency.at(5, 1) == 1.0
  expect plan.seeing(band(36, 39)).urgency.at(37, 1) == 1.0
  expect plan.seeing(band(24, 34)).urgency.at(37, 1) == 1.0
}

test "smoke around a full part is excess, but not while another part is short" {
  plan = of_bands([(0, 12), (36, 39)])
  with_halo = Field.of(40, 4, (x, _) => if x < 12 or x >= 32 { 1.0 } else { 0.0 })
  expect plan.seeing(with_halo).excess == band(24, 40, 0.8)
  expect plan.seeing(band(32, 40)).excess == band(0, 0)
}

test "a shape with one part is left as it is, with or without specks" (smoke: (u8, u8)) {
  specks = each(0..3)
  plan = of_bands([(0, 12), (20, 22), (36, 37)][..1 + specks])
    .seeing(band(0, smoke.0 % 40, F32(smoke.1) / 64.0))
  expect plan.urgency == band(0, 40) and plan.excess == band(0, 0)
}
