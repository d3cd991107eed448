import shading

fn value_or_mirror(known: Field, x: Int, y: Int) -> F32 {
  is_inside = 0 <= x < known.width and 0 <= y < known.height
  if is_inside { known.at(x, y) } else { -known.nearest(x, y) }
}

test "a few cycles recover a known solution from its charge" {
  (width, height) = each((16, 16), (48, 32), (16, 112), (176, 128))
  known = Field.of(width, height, (x, y) => 1.0 + shading.random(y * width + x))
  charge = Field.of(width, height, (x, y) => {
    4.0 * known.at(x, y)
      - value_or_mirror(known, x - 1, y)
      - value_or_mirror(known, x + 1, y)
      - value_or_mirror(known, x, y - 1)
      - value_or_mirror(known, x, y + 1)
  })

  var solution = Field.new(width, height)
  for _ in 0..4 { improve(edit solution, charge) }
  for i, cell in solution.cells { expect cell.is_near(known.cells[i], 0.002) }
}
