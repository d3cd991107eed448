const ship = Cue { name: "ship", threshold: 80, allowance: 3, hold: 2, release: 1 }

// Plays a whole clip, whose frames have these likenesses and then 0.
fn play(cues: [Cue], likenesses: [Percent], length: Size? = none) -> (Timeline, List<Shot>) {
  var timeline = Timeline.new(cues, length), shots = List<Shot>()
  while timeline.next_shot() is some(shot) {
    shots.push(shot)
    timeline.record(likenesses.get(shot.number) else 0)
  }

  (timeline, shots)
}

// Returns the first letter of each frame's phase, and the outcome.
fn play_ship(likenesses: [Percent]) -> (Text, Outcome) {
  (timeline, shots) = play([ship], likenesses)
  (letters(shots), timeline.takes[0].outcome())
}

fn letters(shots: [Shot]) -> Text { shots.map(shot => shot.phase.name[..1]).join("") }

test "the hold begins after the first frame that passes" {
  expect play_ship([95]) == ("fhhr", :formed)
  expect play_ship([79, 80]) == ("ffhhr", :formed)
}

test "passing on the allowance's last frame is in time" {
  expect play_ship([0, 0, 80]) == ("fffhhr", :formed)
}

test "a shape that runs out of time is still held" {
  expect play_ship([79, 79, 79, 79, 79]) == ("fffhhr", :never_formed)
  expect play_ship([0, 0, 0, 0, 80]) == ("fffhhr", :formed_late)
}

test "a likeness after the release doesn't count" {
  (timeline, _) = play([ship], [10, 40, 20, 30, 30, 99])
  expect timeline.takes[0].outcome() == :never_formed
  expect timeline.takes[0].best() == 40
}

test "a length cuts or stretches the last release, and no other" {
  expect letters(play([ship, ship], [], 11).1) == "fffhhrfffhh"
  expect letters(play([ship, ship], [], 14).1) == "fffhhrfffhhrrr"
  expect letters(play([ship, ship], [80], 11).1) == "fhhrfffhhrr"
}

test "a shape with a moment waits, and is held longer if it forms early" {
  due = Cue { ..ship, moment: 5 }
  expect letters(play([due], []).1) == "wwfffhhr"
  expect letters(play([due], [0, 0, 80]).1) == "wwfhhhhr"
}

test "the release before a moment is cut short, or runs in full before the wait" {
  slow = Cue { ..ship, release: 2 }
  expect letters(play([slow, Cue { ..ship, moment: 8 }], []).1) == "fffhhfffhhr"
  expect letters(play([slow, Cue { ..ship, moment: 9 }], []).1) == "fffhhrfffhhr"
  expect letters(play([slow, Cue { ..ship, moment: 9 }], [80]).1) == "fhhrrwfffhhr"
}

test "a likeness in a wait doesn't count" {
  (timeline, shots) = play([Cue { ..ship, moment: 5 }], [99, 99, 10])
  expect letters(shots) == "wwfffhhr"
  expect timeline.takes[0].outcome() == :never_formed and timeline.takes[0].best() == 10
}

type Few = Int where 1 <= it <= 4
data SmallCue { threshold: Percent, allowance: Few, hold: Few, release: Few }

test "the shots match a plain reading of the spec" (small: List<SmallCue>, seen: List<Percent>) {
  var cues = List<Cue>(), expected = List<Shot>()
  for shape, each in small {
    SmallCue { threshold, allowance, hold, release } = each
    cues.push(Cue { name: "", threshold, allowance, hold, release: release - 1 })
    for frames_in in 0..allowance {
      expected.push(Shot { number: expected.size, shape, phase: :forming, frames_in })
      if (seen.get(expected.size - 1) else 0) >= threshold { break }
    }

    for frames_in in 0..hold {
      expected.push(Shot { number: expected.size, shape, phase: :holding, frames_in })
    }

    for frames_in in 0..release - 1 {
      expected.push(Shot { number: expected.size, shape, phase: :releasing, frames_in })
    }
  }

  (timeline, shots) = play(cues, seen)
  expect shots == expected
  expect timeline.length == expected.size
}
