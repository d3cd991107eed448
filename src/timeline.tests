import ./clips { play }
import ./shot { Phase }
import ./takes { Outcome }

const ship = Cue { name: "ship", threshold: 80, allowance: 3, hold: 2, release: 1 }

// Returns the first letter of each frame's phase, and the outcome.
fn play_ship(likenesses: [Percent]) -> (Text, Outcome) {
  (timeline, shots) = play([ship], likenesses)
  (letters(shots), timeline.takes[0].outcome())
}

fn letters(shots: [Shot]) -> Text { shots.map(shot => shot.phase.name[..1]).join("") }

test "the hold begins after the first frame that passes" {
  expect play_ship([95]) == ("fhhr", :formed)
  expect play_ship([79, 80]) == ("ffhhr", :formed)
}

test "passing on the allowance's last frame is in time" {
  expect play_ship([0, 0, 80]) == ("fffhhr", :formed)
}

test "a shape that runs out of time is still held" {
  expect play_ship([79, 79, 79, 79, 79]) == ("fffhhr", :never_formed)
  expect play_ship([0, 0, 0, 0, 80]) == ("fffhhr", :formed_late)
}

test "a likeness after the release doesn't count" {
  (timeline, _) = play([ship], [10, 40, 20, 30, 30, 99])
  expect timeline.takes[0].outcome() == :never_formed
  expect timeline.takes[0].best() == 40
}

test "a length cuts or stretches the last release, and no other" {
  expect letters(play([ship, ship], [], 11).1) == "fffhhrfffhh"
  expect letters(play([ship, ship], [], 14).1) == "fffhhrfffhhrrr"
  expect letters(play([ship, ship], [80], 11).1) == "fhhrfffhhrr"
}

test "a shape with a moment waits, and is held longer if it forms early" {
  due = Cue { ..ship, moment: 5 }
  expect letters(play([due], []).1) == "wwfffhhr"
  expect letters(play([due], [0, 0, 80]).1) == "wwfhhhhr"
}

test "the release before a moment is cut short, or runs in full before the wait" {
  slow = Cue { ..ship, release: 2 }
  expect letters(play([slow, Cue { ..ship, moment: 8 }], []).1) == "fffhhfffhhr"
  expect letters(play([slow, Cue { ..ship, moment: 9 }], []).1) == "fffhhrfffhhr"
  expect letters(play([slow, Cue { ..ship, moment: 9 }], [80]).1) == "fhhrrwfffhhr"
}

test "a likeness in a wait doesn't count" {
  (timeline, shots) = play([Cue { ..ship, moment: 5 }], [99, 99, 10])
  expect letters(shots) == "wwfffhhr"
  expect timeline.takes[0].outcome() == :never_formed and timeline.takes[0].best() == 10
}

// Returns those letters, with a bar between the pre-roll and the clip.
fn with_preroll(preroll: Size, cues: [Cue], likenesses: [Percent], length: Size? = none) -> Text {
  (_, shots) = play(cues, likenesses, length, preroll)
  expect shots[preroll].number == 0
  "{letters(shots[..preroll])}|{letters(shots[preroll..])}"
}

test "forming in the pre-roll uses up allowance" {
  expect with_preroll(2, [ship], []) == "ff|fhhr"
  expect with_preroll(3, [ship], []) == "fff|hhr"
}

test "moments and a length count from the end of the pre-roll" {
  expect with_preroll(3, [Cue { ..ship, moment: 1 }], [], 5) == "wff|fhhrr"
  expect with_preroll(1, [Cue { ..ship, moment: 4 }], []) == "w|wfffhhr"
  expect with_preroll(3, [Cue { ..ship, moment: 0 }], [80]) == "fhh|hhr"
}

test "a pre-roll never uses up a hold, or a whole shape" {
  expect with_preroll(2, [ship], [80]) == "fh|hhr"
  expect with_preroll(9, [ship, ship], []) == "fffhhhhhh|hhrfffhhr"
  expect with_preroll(9, [ship, ship], [80], 8) == "fhhhhhhhh|hhrfffhh"
}

test "the pre-roll's frames count toward the best and the outcome, unless they're a wait's" {
  formed = play([ship], [80, 90], preroll: 3).0.takes[0]
  expect (formed.outcome(), formed.best()) == (:formed, 90)
  late = play([ship], [0, 0, 0, 85], preroll: 4).0.takes[0]
  expect (late.outcome(), late.best()) == (:formed_late, 85)
  waited = play([Cue { ..ship, moment: 0 }], [99, 10], preroll: 4).0.takes[0]
  expect (waited.outcome(), waited.best()) == (:never_formed, 10)
}

type Few = Int where 1 <= it <= 4
data SmallCue { threshold: Percent, allowance: Few, hold: Few, release: Few }

test "the shots match a plain reading of the spec" (small: List<SmallCue>, seen: List<Percent>) {
  var cues = List<Cue>(), expected = List<Shot>()
  for shape, each in small {
    SmallCue { threshold, allowance, hold, release } = each
    cues.push(Cue { name: "", threshold, allowance, hold, release: release - 1 })
    for frames_in in 0..allowance {
      expected.push(Shot { number: expected.size, shape, phase: :forming, frames_in })
      if (seen.get(expected.size - 1) else 0) >= threshold { break }
    }

    for frames_in in 0..hold {
      expected.push(Shot { number: expected.size, shape, phase: :holding, frames_in })
    }

    for frames_in in 0..release - 1 {
      expected.push(Shot { number: expected.size, shape, phase: :releasing, frames_in })
    }
  }

  (timeline, shots) = play(cues, seen)
  expect shots == expected
  expect timeline.length() == expected.size
}

// Lays out a clip by the rules in README.md's "Fitting a shot", from the start of its pre-roll. A
// release that would run on too long is taken back again. Fails with the first misfit, if more than
// a release would have to go.
fn plain_shots(cues: [Cue], length: Size?, preroll: Size, seen: [Percent]) -> List<Shot> {
  var shots = List<Shot>()
  for shape, cue in cues {
    if cue.moment is some(moment) {
      start = preroll + moment - cue.allowance
      while shots.size > start and ends_in_release(shots) { _ = shots.pop() }
      if shots.size > start {
        fail schedule.Misfit.too_soon(cue.name, shots.size - preroll + cue.allowance)
      }

      while shots.size < start { add_shot(edit shots, shape, :waiting) }
    }

    for _ in 0..cue.allowance {
      add_shot(edit shots, shape, :forming)
      if (seen.get(shots.size - 1) else 0) >= cue.threshold { break }
    }

    // The hold goes on until enough of it has been seen, from its moment if it has one.
    var shown = 0
    while shown < cue.hold {
      if shots.size - preroll >= (cue.moment else 0) { shown += 1 }
      add_shot(edit shots, shape, :holding)
    }

    for _ in 0..cue.release { add_shot(edit shots, shape, :releasing) }
  }

  if length is some(frames) {
    while shots.size - preroll > frames and ends_in_release(shots) { _ = shots.pop() }
    if shots.size - preroll > frames { fail schedule.Misfit.too_short(shots.size - preroll) }
    while shots.size - preroll < frames { add_shot(edit shots, cues.size - 1, :releasing) }
  }

  shots.map(shot => Shot { ..shot, number: shot.number - preroll })
}

fn ends_in_release(shots: [Shot]) -> Bool { shots.last()?.phase == :releasing }

fn add_shot(edit shots: List<Shot>, shape: Size, phase: Phase) {
  frames_in = shots.count(shot => shot.shape == shape and shot.phase == phase)
  shots.push(Shot { number: shots.size, shape, phase, frames_in })
}

// A moment or a length is this much more than 7 frames for each shape before it, which may not fit.
type Slack = Int where 0 <= it <= 12
data TimedCue { allowance: Few, hold: Few, release: Few, slack: Slack? }

test "moments, a length and a pre-roll match a plain reading of the README" (
  timed: [TimedCue; 4],
  count: Few,
  slack: Slack?,
  passes: [Bool; 40],
) {
  cues = List.filled_by(count, i => {
    TimedCue { allowance, hold, release, .. } = timed[i]
    moment: Size? = timed[i].slack.map(frames => Size(7 * i + frames))
    Cue { name: "{i}", threshold: 50, allowance, hold, release: release - 1, moment }
  })

  length: Size? = slack.map(frames => Size(7 * count + frames))
  preroll = each(0, 1, 2, 4, 13)
  _ = plain_shots(cues, length, preroll, []) catch misfit {
    expect schedule.first_misfit(cues, length, preroll) == misfit
    return
  }

  expect schedule.first_misfit(cues, length, preroll) is none
  seen = passes.map(is_passing => Percent(if is_passing { 50 } else { 49 }))
  (timeline, shots) = play(cues, seen, length, preroll)
  expect shots == plain_shots(cues, length, preroll, seen)
  expect timeline.length() == shots.size - preroll
}
