const header = "P6\n40 20\n255\n"

fn pixel(file: [u8], x: Int, y: Int) -> [u8] { file[header.size + 3 * (40 * y + x)..][..3] }

test "smoke is pale where it is, the room is dark, and the ember glows" {
  grid = Layout.new(40, 20, 20)
  var cloud = Smoke.new(grid.columns, grid.rows)
  cloud.puff(grid.to_grid(vectors.vec2(30.5, 5.5)).to_f32(), 2.0, 2.0)
  file = paint(cloud, grid, grid.to_grid(vectors.vec2(5.5, 15.5)).to_f32())

  expect file.starts_with(header) and file.size == header.size + 3 * 40 * 20
  expect pixel(file, 30, 5).all(level => level > 170)
  expect pixel(file, 30, 14).all(level => level < 30)
  expect pixel(file, 9, 5).all(level => level < 30)
  expect pixel(file, 5, 15) == [255, 122, 41]
}
