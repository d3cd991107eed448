test "the grid covers the picture, with a margin" (
  width: Pixels,
  height: Pixels,
  cells: Resolution,
) {
  layout = Layout.new(width, height, cells)
  top_left = layout.to_grid(vec2(0.0, 0.0))
  low_right = layout.to_grid(vec2(F64(width), F64(height)))
  expect top_left.x > 3.0 and top_left.y > 3.0
  expect low_right.x < F64(layout.columns - 4) and low_right.y < F64(layout.rows - 4)
}
