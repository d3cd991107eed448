// These tests run the real main on a simulated machine.
import file_details
import sim
import server/scenarios { CommandResult, read_file, read_file_bytes, run_command, write_file }
import ./drafts { Draft, Place, Shape, resting }

const ship = Shape {
  name: "ship",
  outline: "M9 1h5v5H9z",
  allowance: 0.03,
  hold: 0.01,
  release: 0.01,
}

const whale = Shape {
  name: "whale",
  outline: "M1 1h5v3H1z",
  allowance: 0.01,
  hold: 0.01,
  release: 0.0,
}

// Neither shape has time to form.
const hurried = Draft {
  width: 16,
  height: 12,
  grid: 16,
  fps: 72,
  source: resting(2.0, 11.0),
  shapes: [ship, whale],
}

// The same, with only a frame of forming and a frame of hold for each shape.
const brief = Draft { ..hurried, shapes: [Shape { ..ship, allowance: 0.01, release: 0.0 }, whale] }

// A source that gives either story other frames.
const elsewhere = resting(9.0, 11.0)

const hurried_report = """
  6 frames at 72 fps, 0.08 s

  shape  starts  first  forming  hold  release  frames  best  needed  outcome
  ship   0.00 s      0        2     1        1       4    0%     75%  never formed
  whale  0.06 s      4        1     1        0       2    0%     75%  never formed

  Never formed: ship
  Never formed: whale

  """

fn with_tool(scene: fn()) {
  scenarios.run(
    main,
    autostart: false,
    files: [("hurried", hurried.text()), ("empty", `{}`)],
    scene,
  )
}

fn write_story(path: Str, draft: Draft) { write_file(path, draft.text()) }

fn has_frame(number: Int) -> Bool { read_file_bytes("clip/frame-0000{number}.ppm") is not none }

test "a run saves as many frames as its report says" with scenarios {
  with_tool(() => {
    expect run_command("hurried clip") == CommandResult { stdout: hurried_report }
    expect read_file("clip/report.txt") == hurried_report
    expect read_file("clip/likeness.csv")?.lines().size == 7
    for number in 0..8 { expect has_frame(number) == (number < 6) }
  })
}

test "a bad story or command line exits with 2, and makes nothing" with scenarios {
  with_tool(() => {
    expect run_command("x clip")
      == CommandResult { exit_code: 2, stderr: "smoke: \"x\": no such file or folder\n" }
    expect run_command("empty clip")
      == CommandResult { exit_code: 2, stderr: "smoke: \"source\": is needed\n" }
    expect run_command("hurried").exit_code == 2
    expect not has_frame(0)
  })
}

test "a folder that can't be made exits with 1" with scenarios {
  with_tool(() => { expect run_command("hurried empty/clip").exit_code == 1 })
}

test "a new clip replaces all of a longer one, and nothing else" with scenarios {
  others = ["clip/notes.txt", "clip/frame-7.ppm", "clip/frame-00007.png", "clip/00007"]
  with_tool(() => {
    write_story("longer", Draft { ..hurried, shapes: [Shape { ..ship, allowance: 0.06 }, whale] })
    expect run_command("longer clip").exit_code == 0 and has_frame(7)
    for path in others { write_file(path, "mine") }

    expect run_command("hurried clip").stdout == hurried_report
    for number in 0..8 { expect has_frame(number) == (number < 6) }
    for path in others { expect read_file(path) == "mine" }
  })
}

test "a new clip removes the frame that an interrupted run was saving" with scenarios {
  with_tool(() => {
    unfinished = "clip/.frame-00008.ppm.38af83c838cfdcde.saving~"
    write_file(unfinished, "P6\n")
    expect run_command("hurried clip").exit_code == 0
    expect read_file(unfinished) is none
  })
}

test "the story file is never replaced" with scenarios {
  with_tool(() => {
    path = each("clip/report.txt", "clip/likeness.csv", "clip/frame-00009.ppm")
    write_story(path, hurried)
    expect run_command("{path} clip")
      == CommandResult { exit_code: 2, stderr: "smoke: the clip would replace the story file\n" }
    expect read_file(path) == hurried.text()
  })
}

test "a link that has a frame's name is replaced, and what it leads to isn't" with scenarios {
  with_tool(() => {
    write_file("mine", "mine")
    write_file("clip/mine", "mine")
    targets: List<Path> = ["../mine", "mine", "nowhere", "frame-00001.ppm"]
    target = targets[each(0..targets.size)]
    scenarios.main_host()
      .run_function(() => file_details.make_symlink(target, "clip/frame-00001.ppm"))
    expect run_command("hurried clip") == CommandResult { stdout: hurried_report }
    expect has_frame(1) and read_file("mine") == "mine" and read_file("clip/mine") == "mine"
  })
}

test "a run that fills the disk leaves no report" with scenarios {
  with_tool(() => {
    expect run_command("hurried clip").exit_code == 0
    write_story("larger", Draft { ..hurried, height: 16 })
    scenarios.main_host().edit_disk(disk => { disk.free_bytes = 0 })
    expect run_command("larger clip").exit_code == 1
    expect read_file("clip/report.txt") is none
  })
}

// Every file in the folder, with its contents.
fn folder_now(name: Str = "clip") -> List<(Text, List<u8>)> {
  var found = List<(Text, List<u8>)>()
  scenarios.main_host().edit_disk(
    disk => for path, bytes in disk.files {
      if path.cut_text("{name}/").1 is some(file) { found.push((file, bytes)) }
    }
  )

  found.sorted()
}

test "whatever fails, a folder with a report has just that report's clip" with scenarios {
  set_time_limit(120s)
  with_tool(() => {
    write_story("shorter", Draft { ..brief, source: elsewhere })
    expect run_command("shorter clip").exit_code == 0
    shorter = folder_now()
    expect run_command("hurried clip").exit_code == 0
    longer = folder_now()
    expect shorter.size == 4 + 2 and longer.size == 6 + 2

    exit_code = simulate(() => run_command("shorter clip").exit_code)
    if exit_code == 0 {
      scenarios.power_loss()
      expect folder_now() == shorter
    } else if read_file("clip/report.txt") is not none {
      expect folder_now() == shorter or folder_now() == longer
    }

    // Another run clears up whatever was left.
    expect run_command("shorter clip").exit_code == 0
    expect folder_now() == shorter
  })
}

test "wherever a run is killed, a shorter clip leaves nothing of it" with scenarios {
  set_time_limit(120s)
  with_tool(() => {
    write_story("shorter", brief)
    expect run_command("shorter expected").exit_code == 0

    operation = each(1..=120)
    (_, killed) = sim.pause_at_file_operation(
      operation,
      1m,
      () => run_command("hurried clip"),
      caller => sim.kill(caller),
    )
    if operation == 120 { expect killed is none }  // So no operation was left out.
    expect run_command("shorter clip").exit_code == 0
    expect folder_now().map(((name, _)) => name) == folder_now("expected").map(((name, _)) => name)
  })
}

test "two runs never mix their frames in one folder" with scenarios {
  with_tool(() => {
    write_story("first", brief)
    write_story("second", Draft { ..brief, source: elsewhere })
    scenarios.check_concurrent("first clip", "second clip", busy: ["another run is using"])
  })
}

fn move_folder() {
  scenarios.main_host().run_function(() => io.rename("clip", "moved"))
}

test "a run whose folder is moved aside keeps out of the one that takes its name" with scenarios {
  with_tool(() => {
    write_story("other", Draft { ..hurried, source: elsewhere })
    expect run_command("other expected").exit_code == 0
    _ = sim.pause_at_file_operation(
      30,
      1m,
      () => run_command("hurried clip"),
      _ => {
        expect has_frame(0) and not has_frame(5)
        move_folder()
        expect run_command("other clip").exit_code == 0
      },
    )

    expect folder_now() == folder_now("expected")
  })
}

test "whenever its folder is moved, a run leaves its whole clip in one place" with scenarios {
  set_time_limit(120s)
  with_tool(() => {
    write_story("brief", brief)
    expect run_command("brief expected").exit_code == 0
    write_file("clip/frame-00009.ppm", "from an earlier clip")

    operation = each(1..=90)
    (run, moved) = sim.pause_at_file_operation(
      operation,
      1m,
      () => run_command("brief clip"),
      _ => {
        move_folder()
        write_file("clip/frame-00009.ppm", "from an earlier clip")
      },
    )

    if operation == 90 { expect moved is none }  // So no operation was left out.
    (used, other) = if read_file("moved/report.txt") is none {
      ("clip", "moved")
    } else {
      ("moved", "clip")
    }

    expect run.exit_code == 0 and folder_now(used) == folder_now("expected")
    if moved is not none {
      expect folder_now(other).map(((name, _)) => name) == ["frame-00009.ppm"]
    }
  })
}

// The first shape is on the left and the second is on the right. The third has no time to form.
const three_shapes = `
  {"width": 24, "height": 24, "grid": 24, "fps": 1, "source": {"x": 12, "y": 23}, "shapes": [
    {"name": "left", "outline": "M2 6h8v8H2z", "threshold": 80,
     "allowance": 9, "hold": 1, "release": 1},
    {"name": "right", "outline": "M14 6h8v8h-8z", "threshold": 80,
     "allowance": 9, "hold": 1, "release": 1},
    {"name": "speck", "outline": "M1 1h2v2H1z", "allowance": 1, "hold": 1, "release": 0}
  ]}
  `

// Returns the number of the frame in which a shape is held, by the likeness log.
fn held_frame(shape: Int) -> Int {
  log = read_file("clip/likeness.csv") else panic("there's a log")
  log.lines()[1..].find_where(line => line.contains(",{shape},hold,")) else panic("it was held")
}

// The left, top and side of each of those shapes.
const three_squares = [(2, 6, 8), (14, 6, 8), (1, 1, 2)]

fn blue_levels(frame: Int) -> List<u8> {
  file = read_file_bytes("clip/frame-{frame.zero_pad(5)}.ppm") else panic("the frame was saved")
  List.filled_by(24 * 24, pixel => file["P6\n24 24\n255\n".size + 3 * pixel + 2])
}

fn is_smoky(frame: Int, x: Int, y: Int) -> Bool { blue_levels(frame)[24 * y + x] > 70 }

// Judges a frame from its pixels alone. The room's blue is below 24, and solid smoke's is near 104.
// Faint smoke's is up to 51, which is over 30% of the way since thin smoke shows more for its
// density.
fn likeness_by_eye(frame: Int, square: (Int, Int, Int)) -> F64 {
  (left, top, side) = square
  var inside = 0.0, outside = 0.0
  for pixel, blue in blue_levels(frame) {
    smoke = ((F64(blue) - 24.0) / 80.0).clamp(0.0, 1.0)
    is_inside = left <= pixel % 24 < left + side and top <= pixel / 24 < top + side
    (x, y) = (F64(pixel % 24 - left) + 0.5, F64(pixel / 24 - top) + 0.5)
    is_far = (x - x.clamp(0.0, F64(side))).hypot(y - y.clamp(0.0, F64(side))) > 0.12 * 24.0
    if is_inside { inside += smoke } else if blue > 51 or not is_far { outside += smoke }
  }

  100.0 * inside / (F64(side * side) + outside)
}

test "the saved pictures show the shapes in order, as the report says" with scenarios {
  set_time_limit(120s)
  with_tool(() => {
    write_file("story", three_shapes)
    run = run_command("story clip")
    expect run.exit_code == 0
    expect run.stdout.count("%  formed\n") == 2
      and run.stdout.ends_with("\n\nNever formed: speck\n")

    (left, right) = (held_frame(1), held_frame(2))
    expect left < right
    expect is_smoky(left, 6, 10) and not is_smoky(left, 18, 10)
    expect is_smoky(right, 18, 10) and not is_smoky(right, 6, 10)

    // The lighting makes the eye up to 4 points out. A frame of forming changes far more than that.
    log = read_file("clip/likeness.csv") else panic("there's a log")
    for frame, line in log.lines()[1..] {
      [_, shape, _, likeness] =
        line.split(',').map(cell => cell.to_int() else 0) else panic("a line has four cells")
      expect F64(likeness).is_near(likeness_by_eye(frame, three_squares[shape - 1]), 4.0)
    }
  })
}

// The second shape is the first with a notch, so the smoke passes for it in its first frame.
const two_alike = `
  {"width": 24, "height": 24, "grid": 24, "fps": 12, "source": {"x": 12, "y": 23}, "shapes": [
    {"name": "bar", "outline": "M3 8h18v5H3z", "allowance": 9, "hold": 1, "release": 0},
    {"name": "notched", "outline": "M3 8h17v1h1v4H3z", "allowance": 9, "release": 0}
  ]}
  `

test "a shape that's much like the last one stays together during its hold" with scenarios {
  set_time_limit(120s)
  with_tool(() => {
    write_file("story", two_alike)
    expect run_command("story clip").exit_code == 0
    log = read_file("clip/likeness.csv") else panic("there's a log")
    expect log.count(",2,forming,") == 1 and log.count(",2,hold,") == 18
    for line in log.lines().filter(line => line.contains(",2,hold,")) {
      expect line.cut_last(',').1?.to_int() is some(likeness) and likeness >= 75
    }
  })
}

// The source is in the large square, and smoke has no time to reach the small one.
const out_of_reach = `
  {"width": 32, "height": 32, "grid": 32, "source": {"x": 5, "y": 27}, "shapes": [
    {"name": "squares", "outline": "M2 24h6v6H2z M27 2h3v3h-3z",
     "allowance": 0.25, "hold": 0.25, "release": 0, "threshold": 1}
  ]}
  `

test "a shape with a part that stays empty never forms" with scenarios {
  with_tool(() => {
    write_file("story", out_of_reach)
    expect run_command("story clip").stdout.ends_with("\n\nNever formed: squares\n")
    log = read_file("clip/likeness.csv") else panic("there's a log")
    expect log.lines()[1..].map(line => line.ends_with(",0")) == List.filled(12, true)
  })
}

// Runs a story, and returns its frames.
fn frames_of(draft: Draft) -> List<List<u8>> {
  write_story("story", draft)
  expect run_command("story clip").exit_code == 0
  folder_now().filter(((name, _)) => name.ends_with(".ppm")).map(((_, bytes)) => bytes)
}

// The pipe is in this shape, so any frame of forming passes. A frame is a tenth of a second.
const box = Shape { name: "box", outline: "M4 7h8v8H4z", threshold: 1, allowance: 0.1 }

fn near_pipe(shapes: [Shape], length: F64? = none, preroll: F64? = none) -> Draft {
  Draft {
    width: 16,
    height: 16,
    grid: 16,
    fps: 10,
    length,
    preroll,
    source: resting(8.0, 12.0),
    shapes,
  }
}

fn tenths(count: Int) -> F64 { F64(count) / 10.0 }

test "a last release that's cut or stretched looks as if it had been asked for" with scenarios {
  run_as_written()
  with_tool(() => {
    (length, release) = each((3, 0), (4, 1), (9, 6))
    shape = Shape { ..box, hold: 0.2, release: 0.3 }
    fitted = frames_of(near_pipe([shape], length: tenths(length)))
    asked = frames_of(near_pipe([Shape { ..shape, release: tenths(release) }]))
    expect fitted.size == length and fitted == asked
  })
}

test "a longer hold looks as if it had been asked for" with scenarios {
  run_as_written()
  with_tool(() => {
    shape = Shape { ..box, allowance: 0.5, release: 0.2 }
    early = frames_of(near_pipe([Shape { ..shape, hold: 0.2, at: 0.5 }]))
    expect early.size == 9 and early == frames_of(near_pipe([Shape { ..shape, hold: 0.6 }]))
  })
}

test "a release that a moment cuts looks as if it had been asked for" with scenarios {
  run_as_written()
  with_tool(() => {
    first = Shape { ..box, hold: 0.2, release: 9.0 }
    second = Shape { name: "bar", outline: "M1 1h9v2H1z", allowance: 0.2, hold: 0.1 }
    cut = frames_of(near_pipe([first, Shape { ..second, at: 0.6 }]))
    expect cut == frames_of(near_pipe([Shape { ..first, release: 0.1 }, second]))
  })
}

test "a story that doesn't fit exits with 2, and leaves an earlier clip alone" with scenarios {
  run_as_written()
  with_tool(() => {
    expect run_command("hurried clip").exit_code == 0
    earlier = folder_now()
    write_story("story", near_pipe([Shape { ..box, allowance: 0.5, at: 0.4 }]))
    expect run_command("story clip")
      == CommandResult { exit_code: 2, stderr: "smoke: box can't be ready before frame 5\n" }
    expect folder_now() == earlier
  })
}

test "a pre-roll's frames are played as usual, and only the rest are saved" with scenarios {
  run_as_written()
  with_tool(() => {
    shape = Shape { ..box, allowance: 0.3, hold: 0.2, release: 0.1, at: 0.5 }
    whole = frames_of(near_pipe([shape]))
    preroll = each(0..=5)
    sooner = Shape { ..shape, at: tenths(5 - preroll) }
    rest = frames_of(near_pipe([sooner], preroll: tenths(preroll)))
    expect whole.size == 8 and rest == whole[preroll..]
    for number in 0..9 { expect has_frame(number) == (number < rest.size) }
  })
}

test "a shape that forms in the pre-roll still has its whole hold in the clip" with scenarios {
  run_as_written()
  with_tool(() => {
    shape = Shape { ..box, allowance: 0.3, hold: 0.2, release: 0.1 }
    shown = frames_of(near_pipe([shape], preroll: 0.7))
    expect read_file("clip/likeness.csv")?.count(",hold,") == 2
    expect shown.size == 3 and shown == frames_of(near_pipe([Shape { ..shape, hold: 0.8 }]))[7..]
  })
}

// The pipe leaves the box at `start`, and stops a quarter of a second later. With a frame of an
// eighth of a second, those times are exact.
fn leaving_box(start: F64, hold: F64, preroll: F64? = none) -> Draft {
  way = [Place { at: start, x: 8.0, y: 12.0 }, Place { at: start + 0.25, x: 2.0, y: 14.0 }]
  shape = Shape { ..box, hold, release: 0.0 }
  Draft { ..near_pipe([shape], preroll: preroll), fps: 8, source: :moving(way) }
}

test "the pipe rests through the pre-roll, and its times count from frame 0" with scenarios {
  run_as_written()
  with_tool(() => {
    whole = frames_of(leaving_box(start: 1.25, hold: 1.6))
    rest = frames_of(leaving_box(start: 0.0, hold: 0.5, preroll: 1.25))
    expect rest.size == 4 and rest == whole[10..]
  })
}
