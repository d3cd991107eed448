import ./timeline { Cue, Percent }

fn clip_of(names: [Str], likenesses: [Percent]) -> Timeline {
  var clip =
    Timeline.new(names.map(name => Cue { name, threshold: 80, allowance: 2, hold: 1, release: 1 }))
  while clip.next_shot() is some(shot) { clip.record(likenesses.get(shot.number) else 0) }
  clip
}

test "the report has a row for each shape, and names each that never formed" {
  clip = clip_of(["ship", "whale", "gull", "moon"], [85, 90, 30, 10, 79, 70, 99, 5, 6, 81])
  expect timing(clip, 10) == """
    15 frames at 10 fps, 1.50 s

    shape  starts  first  forming  hold  release  frames  best  needed  outcome
    ship   0.00 s      0        1     1        1       3   90%     80%  formed
    whale  0.30 s      3        2     1        1       4   79%     80%  never formed
    gull   0.70 s      7        2     1        1       4   81%     80%  formed late
    moon   1.10 s     11        2     1        1       4    0%     80%  never formed

    Never formed: whale
    Never formed: moon

    """
}

test "the report says so if every shape formed" {
  expect timing(clip_of(["ship"], [80]), 24).ends_with("  formed\n\nEvery shape formed.\n")
}

test "the log has each frame's likeness" {
  expect likeness_log(clip_of(["ship", "whale"], [85, 90, 30, 10, 80, 70, 9])) == """
    frame,shape,phase,likeness
    0,1,forming,85
    1,1,hold,90
    2,1,release,30
    3,2,forming,10
    4,2,forming,80
    5,2,hold,70
    6,2,release,9

    """
}
