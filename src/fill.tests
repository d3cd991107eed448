// One cell is one pixel here, and the picture starts at cell (4, 4).
fn filled(path: Str) -> Field { coverage(Layout.new(40, 40, 40), outline.parse(path)) }

test "a rectangle fills its cells, and part of those that it cuts" {
  box = filled("M10 20h5.5v2H10z")
  expect box.total() == 11.0
  expect [13, 14, 19, 20].map(x => box.at(x, 24)) == [0.0, 1.0, 0.5, 0.0]
  expect [23, 24, 25, 26].map(y => box.at(14, y)) == [0.0, 1.0, 1.0, 0.0]
}

test "a circle has its area" {
  expect filled("M10 20a10 10 0 0 0 20 0a10 10 0 0 0-20 0").total().is_near(314.16, 1.0)
}

test "a loop that runs the other way is a hole, and one that runs the same way isn't" {
  expect filled("M0 0h10v10H0z M2 2v4h4V2z").total() == 84.0
  expect filled("M0 0h10v10H0z M2 2h4v4H2z").total() == 100.0
}

test "only what's inside the picture is filled" {
  expect filled("M-99-99H99V99H-99z").total() == 1600.0
  expect filled("M-99-99H99V99H-99z") == in_view(Layout.new(40, 40, 40))
  expect filled("M41 0h2v9h-2z").total() == 0.0
}
