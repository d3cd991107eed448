fn turning() -> Flow { Flow.of(9, 9, (x, y) => vec2(F32(4 - y), F32(x - 4))) }

test "a turning flow has an even curl" { expect turning().curl().at(2, 5) == 2.0 }

test "a speck follows the curve of the flow, forward or back" {
  expect turning().travel(0.5).at(6, 4) == vec2(-0.25, 1.0)
  expect turning().travel(-0.5).at(6, 4) == vec2(-0.25, -1.0)
}
