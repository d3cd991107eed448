import vectors { vec2 }

fn through(points: [(F64, F64, F64)]) -> Pipe {
  Pipe { waypoints: points.map(((time, x, y)) => Waypoint { time, place: vec2(x, y) }) }
}

fn waved() -> Pipe {
  through([(1.0, 10.0, 40.0), (3.0, 30.0, 20.0), (11.0, 14.0, 20.0)])
}

test "the pipe goes straight from each place to the next, at a steady speed" {
  expect [1.0, 1.5, 2.0, 3.0, 5.0, 11.0].map(time => waved().place_at(time)) == [
    vec2(10.0, 40.0),
    vec2(15.0, 35.0),
    vec2(20.0, 30.0),
    vec2(30.0, 20.0),
    vec2(26.0, 20.0),
    vec2(14.0, 20.0),
  ]
}

test "it rests at the first place until its time, and at the last afterward" {
  expect waved().place_at(each(-1.0, 0.0, 0.999)) == vec2(10.0, 40.0)
  expect waved().place_at(each(11.001, 1.0e9)) == vec2(14.0, 20.0)
}

test "between two places that are the same, it doesn't move by even a rounding" (tick: u8) {
  pipe = through([(0.0, 99.0, 9.0), (0.1, 0.1, 433.3), (0.7, 0.1, 433.3), (0.8, 9.0, 9.0)])
  expect pipe.place_at(0.1 + F64(tick) / 426.0) == vec2(0.1, 433.3)
}

test "times that are as close as can be still give a place" {
  pipe = through([(0.0, 1.0, 2.0), (5.0e-324, 3.0, 4.0)])
  expect pipe.place_at(0.0) == vec2(1.0, 2.0) and pipe.place_at(5.0e-324) == vec2(3.0, 4.0)
}

test "a pipe that rests gives one whole puff, even as it passes a waypoint" {
  pipe = through([(1.0, 5.0, 5.0), (2.0, 5.0, 5.0), (3.0, 9.0, 9.0)])
  expect pipe.puffs(Interval { from: 0.5, to: 2.0 }, 1.0) == [Puff { time: 2.0, share: 1.0 }]
}

data Leg { hundredths: u8, x: u8, y: u8 }

test "puffs share out the smoke by time, and leave no gap along the way" (
  legs: [Leg; 5],
  frame: u8,
) {
  var points = List<(F64, F64, F64)>(), time = 0.0
  for leg in legs {
    time += (F64(leg.hundredths) + 1.0) / 100.0
    points.push((time, F64(leg.x), F64(leg.y)))
  }

  pipe = through(points)
  during = Interval.of_frame(frame % 8, 1)
  puffs = pipe.puffs(during, 8.0)
  expect puffs.sum(puff => puff.share).is_near(1.0, 1.0e-9)
  expect puffs.all(puff => during.from <= puff.time <= during.to and puff.share >= 0.0)

  // The pipe is never far from a puff, and the smoke's middle is its own average place.
  places = puffs.map(puff => pipe.place_at(puff.time))
  var offset = vec2(0.0, 0.0)
  for tick in 0..100 {
    here = pipe.place_at(during.from + (F64(tick) + 0.5) / 100.0)
    expect places.any(place => (place - here).length() <= 4.001)
    offset += here / 100.0
  }

  for i, puff in puffs { offset -= places[i] * puff.share }
  expect offset.length() < 1.0e-6
}
