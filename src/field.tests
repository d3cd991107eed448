fn slope() -> Field { Field.of(4, 4, (x, y) => F32(x + 10 * y)) }

test "sampling interpolates inside, and takes the edge outside" {
  expect slope().sample(1.5, 2.25) == 24.0
  expect slope().sample(3.0, 3.0) == 33.0
  expect slope().sample(-7.0, 0.5) == 5.0
  expect slope().sample(1.0e20, 9.0) == 33.0
}

test "shrinking averages each square" { expect slope().shrunk(2).cells == [5.5, 7.5, 25.5, 27.5] }

test "blurring spreads a cell and loses nothing, even at an edge" {
  spike = (each(0..4), each(0..4))
  blurred = Field.of(4, 4, (x, y) => if (x, y) == spike { 16.0 } else { 0.0 }).blurred()
  expect blurred.total() == 16.0
  if spike == (1, 2) {
    expect blurred.cells[4..12] == [1.0, 2.0, 1.0, 0.0, 2.0, 4.0, 2.0, 0.0]
  }
}
