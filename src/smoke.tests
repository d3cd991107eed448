import shading

fn puffed() -> Smoke {
  var smoke = Smoke.new(16, 16)
  smoke.puff(vec2(6.0, 8.0), 3.0, 1.0)
  smoke
}

fn breeze(x: F32, y: F32) -> Flow { Flow.of(16, 16, (_, _) => vec2(x, y)) }

test "a puff is thickest at its middle, and stays within its radius" {
  seen = puffed().coarse()
  expect seen.cells.max() == seen.at(6, 8) and seen.at(6, 8) > 0.9
  expect seen.at(10, 8) == 0.0 and seen.at(6, 4) == 0.0
}

test "a breeze moves a puff and hardly blurs it" {
  var smoke = puffed()
  for _ in 0..10 { smoke.carry(breeze(3.0, -1.0), 0.1) }
  expect smoke.coarse().at(9, 7).is_near(puffed().coarse().at(6, 8), 0.03)
  expect smoke.amount().is_near(puffed().amount(), 0.1)
}

test "smoke that blows away is gone" {
  var smoke = puffed()
  for _ in 0..10 { smoke.carry(breeze(0.0, -20.0), 0.1) }
  for _ in 0..5 { smoke.carry(breeze(0.0, 20.0), 0.1) }
  expect smoke.amount() < 0.001
}

test "a converging flow thickens the smoke" {
  var smoke = puffed()
  inward = Flow.of(16, 16, (x, y) => vec2(F32(6 - x), F32(8 - y)))
  for _ in 0..10 { smoke.carry(inward, 0.03) }
  expect smoke.coarse().at(6, 8) > 1.5
  expect smoke.amount().is_near(puffed().amount(), 0.1)
}

test "no flow makes smoke, or less than none" (seed: u16, speed: u8) {
  var smoke = puffed()
  gusts = Flow.of(16, 16, (x, y) => shading.direction(7.0 * shading.random(seed + 16 * y + x)))
  smoke.carry(gusts, F32(speed) / 16.0)
  expect smoke.amount() <= puffed().amount() * 1.0001
  expect smoke.density.cells.all(cell => cell >= 0.0)
}

test "dispersing softens the smoke, and loses only the share that isn't kept" {
  var smoke = puffed()
  smoke.disperse(1.0, Field.of(16, 16, (_, _) => 0.5))
  expect smoke.amount().is_near(0.5 * puffed().amount(), 0.001)
  expect smoke.density.cells.count(cell => cell > 0.0)
    > puffed().density.cells.count(cell => cell > 0.0)
}

test "no dispersing makes smoke, even at the edges" (x: u8, y: u8, softening: u8) {
  var smoke = Smoke.new(16, 16)
  smoke.puff(vec2(F32(x), F32(y)) / 17.0, 1.0, 1.0)
  amount = smoke.amount()
  smoke.disperse(F32(softening) / 255.0, Field.of(16, 16, (_, _) => 1.0))
  expect smoke.amount() <= amount * 1.00001
}
