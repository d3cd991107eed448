import ./clips { play }
import ./cue { Cue }
import ./units { Percent }

fn clip_of(names: [Str], likenesses: [Percent]) -> Timeline {
  cues = names.map(name => Cue { name, threshold: 80, allowance: 2, hold: 1, release: 1 })
  play(cues, likenesses).0
}

test "the report has a row for each shape, and names each that never formed" {
  clip = clip_of(["ship", "whale", "gull", "moon"], [85, 90, 30, 10, 79, 70, 99, 5, 6, 81])
  expect timing(clip, 10) == """
    15 frames at 10 fps, 1.50 s

    shape  starts  first  forming  hold  release  frames  best  needed  outcome
    ship   0.00 s      0        1     1        1       3   90%     80%  formed
    whale  0.30 s      3        2     1        1       4   79%     80%  never formed
    gull   0.70 s      7        2     1        1       4   81%     80%  formed late
    moon   1.10 s     11        2     1        1       4    0%     80%  never formed

    Never formed: whale
    Never formed: moon

    """
}

test "the report says so if every shape formed" {
  expect timing(clip_of(["ship"], [80]), 24).ends_with("  formed\n\nEvery shape formed.\n")
}

test "the first line writes the clip's length as the table does, with no comma" {
  cue = Cue { name: "far", threshold: 1, allowance: 1, hold: 1, release: 1198 }
  (clip, _) = play([cue], [])
  expect timing(clip, 1000) == """
    1200 frames at 1000 fps, 1.20 s

    shape  starts  first  forming  hold  release  frames  best  needed  outcome
    far    0.00 s      0        1     1     1198    1200    0%      1%  never formed

    Never formed: far

    """
}

type ClipLength = Int where 1 <= it <= 1200

test "the first line agrees with the number of frames that were saved" (length: ClipLength) {
  cue = Cue { name: "far", threshold: 1, allowance: 1, hold: 1, release: 0 }
  (clip, _) = play([cue], [], length, preroll: 1)
  expect timing(clip, 1).lines()[0]
    == length.with_noun("frame").replace(",", "") + " at 1 fps, {length}.00 s"
}

test "the log has each frame's likeness" {
  expect likeness_log(clip_of(["ship", "whale"], [85, 90, 30, 10, 80, 70, 9])) == """
    frame,shape,phase,likeness
    0,1,forming,85
    1,1,hold,90
    2,1,release,30
    3,2,forming,10
    4,2,forming,80
    5,2,hold,70
    6,2,release,9

    """
}

// With so few names, shapes often share one.
type Name = ship | whale | gull
type NearThreshold = Int where 78 <= it <= 81

test "the table, the last lines and the log all tell the same story" (
  names: List<Name>,
  seen: List<NearThreshold>,
) {
  clip = clip_of(names.map(each => each.name), seen.map(likeness => Percent(likeness)))
  lines = timing(clip, 1).lines()
  log = likeness_log(clip).lines()[1..].map(line => line.split(',').list())
  expect lines[0].starts_with("{log.size} frame")
  for frame, cells in log {
    expect cells[0] == "{frame}" and cells[3] == "{seen.get(frame) else 0}"
  }

  var first = 0, missed = List<Text>()
  for i, shape in names {
    forming = if (seen.get(first) else 0) >= 80 { 1 } else { 2 }
    frames = log[first..first + forming + 2]
    expect frames.all(cells => cells[1] == "{i + 1}")
    expect frames.map(cells => cells[2]).join(" ") == "forming ".repeat(forming) + "hold release"
    shown = List.filled_by(forming + 1, frame => Int(seen.get(first + frame) else 0))
    outcome = match shown.find_where(likeness => likeness >= 80) {
      none => "never formed"
      some(frame) => if frame < forming { "formed" } else { "formed late" }
    }

    expect lines[3 + i].words().list().join(" ")
      == "{shape.name} {first}.00 s {first} {forming} 1 1 {frames.size} {shown.max() else 0}% 80% {outcome}"
    if outcome == "never formed" { missed.push("Never formed: {shape.name}") }
    first += frames.size
  }

  expect first == log.size
  expect lines[4 + names.size..].join("\n")
    == if missed.is_empty() { "Every shape formed." } else { missed.join("\n") }
}

fn clip_with_wait() -> Timeline {
  ship = Cue { name: "ship", threshold: 80, allowance: 2, hold: 1, release: 1 }
  whale = Cue { ..ship, name: "whale", moment: 7 }
  play([ship, whale], [85, 90, 30, 99, 12, 80, 81, 82, 20, 10], length: 10).0
}

test "the log gives a wait's frames to the shape that's waiting" {
  expect likeness_log(clip_with_wait()).lines()[3..7]
    == ["2,1,release,30", "3,2,wait,99", "4,2,wait,12", "5,2,forming,80"]
}

test "with a moment, the table has a wait column, and gives the frames that were really used" {
  expect timing(clip_with_wait(), 10) == """
    10 frames at 10 fps, 1.00 s

    shape  starts  first  wait  forming  hold  release  frames  best  needed  outcome
    ship   0.00 s      0     0        1     1        1       3   90%     80%  formed
    whale  0.30 s      3     2        1     2        2       7   82%     80%  formed

    Every shape formed.

    """
}

fn clip_with_preroll(preroll: Size, moment: Size?, likenesses: [Percent]) -> Timeline {
  ship = Cue { name: "ship", threshold: 80, allowance: 3, hold: 1, release: 1 }
  play([Cue { ..ship, moment }, Cue { ..ship, name: "whale" }], likenesses, none, preroll).0
}

test "the counts and the log leave out the pre-roll, but the best and the outcome don't" {
  clip = clip_with_preroll(3, none, [10, 85, 95, 70, 30, 80, 81, 9])
  expect timing(clip, 10) == """
    5 frames at 10 fps, 0.50 s

    shape  starts  first  forming  hold  release  frames  best  needed  outcome
    ship   0.00 s      0        0     1        1       2   95%     80%  formed
    whale  0.20 s      2        1     1        1       3   81%     80%  formed

    Every shape formed.

    """

  expect likeness_log(clip) == """
    frame,shape,phase,likeness
    0,1,hold,70
    1,1,release,30
    2,2,forming,80
    3,2,hold,81
    4,2,release,9

    """
}

type Few = Int where 0 <= it <= 8

test "wherever the pre-roll ends, the table and the log have just the frames after it" (
  preroll: Few,
  moment: Few?,
  seen: [NearThreshold; 20],
) {
  likenesses = seen.map(likeness => Percent(likeness))
  clip = clip_with_preroll(preroll, moment.map(frame => Size(max(frame, 3 - preroll))), likenesses)
  log = likeness_log(clip).lines()[1..].map(line => line.split(',').list())
  expect log.size == clip.length()
  for frame, cells in log {
    expect cells[0] == "{frame}" and cells[3] == "{seen.get(preroll + frame) else 0}"
  }

  phases: List<Str> = ["wait", "forming", "hold", "release"]
  var first = 0
  for i, line in timing(clip, 1).lines()[3..5] {
    frames = log.filter(cells => cells[1] == "{i + 1}")
    counts = phases.map(phase => "{frames.count(cells => cells[2] == phase)}")
    columns = counts[(if moment is none { 1 } else { 0 })..].join(" ")
    expect line.words()
      .list()[1..]
      .join(" ")
      .starts_with("{first}.00 s {first} {columns} {frames.size} ")
    first += frames.size
  }

  expect first == log.size
}
