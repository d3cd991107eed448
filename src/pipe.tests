import vectors { vec2 }

fn through(points: [(F64, F64, F64)]) -> Pipe {
  Pipe { waypoints: points.map(((time, x, y)) => Waypoint { time, place: vec2(x, y) }) }
}

fn waved() -> Pipe {
  through([(1.0, 10.0, 40.0), (3.0, 30.0, 20.0), (11.0, 14.0, 20.0)])
}

test "the pipe goes straight from each place to the next, at a steady speed" {
  expect [1.0, 1.5, 2.0, 3.0, 5.0, 11.0].map(time => waved().place_at(time)) == [
    vec2(10.0, 40.0),
    vec2(15.0, 35.0),
    vec2(20.0, 30.0),
    vec2(30.0, 20.0),
    vec2(26.0, 20.0),
    vec2(14.0, 20.0),
  ]
}

test "it rests at the first place until its time, and at the last afterward" {
  expect waved().place_at(each(-1.0, 0.0, 0.999)) == vec2(10.0, 40.0)
  expect waved().place_at(each(11.001, 1.0e9)) == vec2(14.0, 20.0)
}

test "between two places that are the same, it doesn't move by even a rounding" (tick: u8) {
  pipe = through([(0.0, 99.0, 9.0), (0.1, 0.1, 433.3), (0.7, 0.1, 433.3), (0.8, 9.0, 9.0)])
  expect pipe.place_at(0.1 + F64(tick) / 426.0) == vec2(0.1, 433.3)
}

test "times that are as close as can be still give a place" {
  pipe = through([(0.0, 1.0, 2.0), (5.0e-324, 3.0, 4.0)])
  expect pipe.place_at(0.0) == vec2(1.0, 2.0) and pipe.place_at(5.0e-324) == vec2(3.0, 4.0)
}
