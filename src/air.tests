import shading

fn lift() -> Flow {
  Flow.of(32, 32, (x, y) => vec2(0.0, if 14 <= x < 18 and 14 <= y < 18 { -50.0 } else { 0.0 }))
}

fn fastest(wind: Flow) -> F32 {
  (wind.x.cells + wind.y.cells).map(x => x.abs()).max() else 0.0
}

test "air that's pushed up in the middle comes down at the sides" {
  var air = Air.new(32, 32)
  air.step(0.1, lift(), 0.0)
  wind = air.wind()
  expect wind.y.at(15, 16) < -1.0
  expect wind.y.at(12, 16) > 0.1 and wind.y.at(12, 16).is_near(wind.y.at(19, 16), 0.01)
  expect wind.curl().at(18, 16) > 0.0 and wind.curl().at(13, 16) < 0.0
}

test "no air piles up, however it's stirred" (seed: u16) {
  var air = Air.new(32, 16)
  force = Flow.of(32, 16, (x, y) => shading.direction(7.0 * shading.random(seed + 32 * y + x)))
  for _ in 0..3 { air.step(1.0, force, 0.0) }
  expect fastest(air.wind()) > 0.3
  expect air.inflow().cells.all(cell => cell.abs() < 0.01)
}

test "drag slows the air" {
  var air = Air.new(16, 16)
  air.step(1.0, Flow.of(16, 16, (_, _) => vec2(3.0, 0.0)), 0.0)
  air.step(0.5, Flow.of(16, 16, (_, _) => vec2(0.0, 0.0)), 2.0)
  expect air.wind().x.at(8, 8).is_near(1.104, 0.001)
}

test "confinement pushes an eddy the way that it's turning" {
  eddy = Flow.of(16, 16, (x, y) => {
    offset = vec2(F32(x - 8), F32(y - 8))
    offset.perpendicular().scale((-offset.length_squared() / 16.0).exp())
  })

  (x, y) = each((10, 8), (8, 10), (7, 7))
  expect confinement(eddy).at(x, y).dot(eddy.at(x, y)) > 0.0
}
