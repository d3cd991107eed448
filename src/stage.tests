import vectors
import ./cue { Cue }
import ./drafts { Draft, Shape }
import ./layout
import ./outline
import ./pipe { Pipe, Waypoint }
import ./units { FrameRate }

const one_part = "M12 9h8v8h-8z"
const two_parts = "{one_part} M1 1h3v3H1z"

// Neither shape is above the source, or overlaps the other.
const square = Shape { name: "square", outline: one_part, allowance: 4.0 }
const bar = Shape { name: "bar", outline: "M3 2h16v4H3z", allowance: 4.0 }

// A small, coarse story.
fn small_story(shapes: [Shape] = [square, bar], fps: FrameRate = 24) -> Story {
  source = drafts.resting(6.0, 22.0)
  story.parse(Draft { width: 24, height: 24, grid: 24, fps, source, shapes }.text())
}

fn small_stage(seed: u16 = 0, fps: FrameRate = 24) -> Stage {
  Stage.new(Story { ..small_story(), seed, fps })
}

// The same, with another outline in place of the square's.
fn stage_for(path: Str) -> Stage {
  Stage.new(small_story([Shape { ..square, outline: path }, bar]))
}

fn resting_at(place: outline.Point) -> Pipe { Pipe { waypoints: [Waypoint { time: 0.0, place }] } }

// Returns the last frame's likeness.
fn Stage.play(edit self, shape: Size, phase: Phase, frames: Int) -> Percent {
  var latest: Percent = 0
  for frames_in in 0..frames {
    latest = @advance(Shot { number: 0, shape, phase, frames_in })
  }

  latest
}

fn left_alone(take stage: Stage, frames: Int) -> Stage {
  _ = stage.play(0, :releasing, frames)
  stage
}

// The smoke's center of mass, in pixels.
fn Stage.middle(self) -> Vec2 {
  density = @smoke.coarse()
  var sum = vec2(0.0, 0.0)
  for i, cell in density.cells {
    sum += vec2(F32(i % density.width), F32(i / density.width)) * cell
  }

  sum / density.total() - vec2(3.5, 3.5)
}

test "smoke starts at the source, and rises" {
  expect (left_alone(small_stage(), 2).middle() - vec2(6.0, 22.0)).length() < 0.5
  expect left_alone(small_stage(), 48).middle().y < 20.0
}

test "the frame rate doesn't change how the smoke moves" {
  expect left_alone(small_stage(fps: 6), 3).picture() == left_alone(small_stage(), 12).picture()
}

test "a second of frames is a second of smoke, at any frame rate" {
  fps = each(7, 25, 100)
  expect left_alone(small_stage(fps: fps), fps).time().is_near(1.0, 0.0001)
}

test "a short allowance hurries the steering of its own shape, and no other's" {
  tale = small_story([square, Shape { ..bar, allowance: 9.0 }])
  var stage = Stage.new(tale)
  _ = stage.play(0, :forming, 6)
  expect stage.guide.focus.is_near(0.25 / (0.7 * 4.0), 0.0001)
  _ = stage.play(1, :forming, 6)
  expect stage.guide.focus.is_near(0.25 / 4.0, 0.0001)
}

test "a seed repeats its smoke, and another seed doesn't" {
  first = left_alone(small_stage(seed: 1), 12).picture()
  expect first == left_alone(small_stage(seed: 1), 12).picture()
  expect first != left_alone(small_stage(seed: 2), 12).picture()
}

test "smoke forms a shape, keeps it, curls away, and forms the next" {
  set_time_limit(120s)
  var stage = small_stage()
  expect stage.play(0, :forming, 144) >= 60
  expect stage.play(0, :holding, 24) >= 60
  _ = stage.play(0, :releasing, 48)

  // Here even faint, far smoke counts, since that's what it has curled away into.
  nothing_far = Target { ..stage.guide.target, far: Field.new(32, 32) }
  expect likeness.measure(stage.smoke.coarse(), nothing_far, stage.in_view) < 30
  expect stage.play(1, :forming, 144) >= 60
}

test "a shape has no smoke until some has had time to come from the source" {
  var stage = small_stage()
  _ = stage.play(0, :forming, 12)
  density = stage.smoke.coarse()
  for i, share in stage.guide.target.coverage.cells {
    if share > 0.0 { expect density.cells[i] < 1.0e-6 }
  }
}

// Two seconds of steps, which take a hurried guide to its full focus and let it go again, and then
// a short wait.
fn hurried_phases() -> List<Phase> {
  List.filled(72, Phase.forming)
    + List.filled(36, Phase.holding)
    + List.filled(36, Phase.releasing)
    + List.filled(6, Phase.waiting)
}

fn hurried_story(first_outline: Str) -> Story {
  first = Shape { ..square, outline: first_outline, allowance: 1.0 }
  small_story([first, Shape { ..bar, allowance: 1.0 }], fps: 72)
}

test "with the pipe out of the room, no smoke is ever made or painted" {
  set_time_limit(120s)
  tale = Story {
    ..hurried_story(each(one_part, two_parts)),
    source: resting_at(vectors.vec2(-99.0, 22.0)),
  }

  var stage = Stage.new(tale)
  empty_room = picture.paint(Smoke.new(32, 32), tale.layout, stage.ember())
  for frames_in, phase in hurried_phases() {
    expect stage.advance(Shot { number: 0, shape: 0, phase, frames_in }) == 0
    expect stage.smoke.amount() == 0.0
    expect stage.picture() == empty_room
  }
}

fn has_smoke_beside(density: Field, x: Int, y: Int) -> Bool {
  [-1, 0, 1].any(across => [-1, 0, 1].any(down => density.nearest(x + across, y + down) > 0.0))
}

test "after the pipe's puff, a step adds no smoke, and moves none past the next cell" {
  set_time_limit(120s)
  var stage = Stage.new(hurried_story(each(one_part, two_parts)))

  // The shape has a wisp from the start, in case smoke could only grow where there's some already.
  stage.smoke.puff(vec2(17.0, 19.0), 2.0, 0.5)
  for phase in hurried_phases() {
    var puffed = copy stage
    seconds = stage.step_seconds()
    match phase {
      :waiting => puffed.guide.idle()
      :forming => puffed.guide.tighten(seconds)
      :holding => puffed.guide.hold()
      :releasing => puffed.guide.loosen(seconds)
    }

    _ = puffed.puff(Interval.of_frame(0, 72))
    stage.step(phase, Interval.of_frame(0, 72))

    expect stage.smoke.amount() <= puffed.smoke.amount() * 1.00001
    (earlier, later) = (puffed.smoke.coarse(), stage.smoke.coarse())
    for i, cell in later.cells {
      if cell != 0.0 {
        expect has_smoke_beside(earlier, i % later.width, i / later.width)
      }
    }
  }
}

test "the pipe puffs more for a shape, and eases off once there's enough" {
  set_time_limit(120s)
  var stage = small_stage()
  _ = stage.play(0, :forming, 36)
  expect stage.smoke.amount() > 3.0 * left_alone(small_stage(), 36).smoke.amount()
  _ = stage.play(0, :holding, 144)
  expect stage.smoke.amount().is_near(64.0, 10.0)
}

test "a shape forms in a room that has far too much smoke for it" {
  set_time_limit(120s)
  var stage = small_stage()
  stage.smoke.puff(vec2(18.0, 16.0), 9.0, 4.0)
  expect stage.smoke.amount() > 4.0 * 64.0
  expect stage.play(0, :forming, 192) >= 70
}

type Side = Int where 1 <= it <= 24

test "odd pictures, sources and shapes leave the smoke finite" (
  width: Side,
  height: Side,
  across: u8,
  down: u8,
  size: Side,
  seed: u16,
) {
  set_time_limit(120s)
  tale = Story {
    layout: layout.Layout.new(width, height, 16),
    fps: 72,
    seed,
    source: resting_at(vectors.vec2(F64(width * across), F64(height * down)) / 255.0),
    cues: [Cue { name: "", threshold: 75, allowance: 1, hold: 1, release: 0 }],
    outlines: [outline.parse("M0 0h{size}v{size}z")],
  }

  var stage = Stage.new(tale)
  _ = stage.play(0, :forming, 3)
  expect stage.smoke.density.cells.all(cell => cell.is_finite() and cell >= 0.0)
}

test "a shape whose parts are far apart fills them all" {
  set_time_limit(120s)
  var stage = stage_for("M1 12h6v6H1z M17 3h6v6h-6z")
  expect stage.play(0, :forming, 216) >= 65
}

test "a hold keeps its likeness, however soon after the last shape it begins" {
  set_time_limit(120s)
  next_outline = each(one_part, "M11 9h8v8h-8z", "M12 9h8v6h-8z")
  var settled = Stage.new(small_story([square, Shape { ..bar, outline: next_outline }]))
  _ = settled.play(0, :forming, 108)
  for (release, forming) in [(0, 1), (0, 6), (3, 1), (8, 1)] {
    var stage = copy settled
    _ = stage.play(0, :releasing, release)
    reached = stage.play(1, :forming, forming)

    // The billows alone move a likeness by a few points.
    for _ in 0..24 { expect stage.play(1, :holding, 1) >= reached - 5 }
  }
}

// A box in one quarter of the small picture, and the smoke that's put over it.
type BoxSide = Int where 1 <= it <= 9
data Quarter { width: BoxSide, height: BoxSide, smoke: u8 }

// From the middle of a pixel.
fn distance_to(box: Quarter, corner: (Int, Int), x: Int, y: Int) -> F64 {
  (across, down) = (F64(x - corner.0) + 0.5, F64(y - corner.1) + 0.5)
  (across - across.clamp(0.0, F64(box.width))).hypot(down - down.clamp(0.0, F64(box.height)))
}

test "the likeness is the lowest of the overlap and each large part's fullness" (
  quarters: [Quarter; 4],
  haze: u8,
) {
  set_time_limit(120s)
  corners = [(0, 0), (12, 0), (0, 12), (12, 12)]
  var path = ""
  for i, (left, top) in corners {
    path.add("M{left} {top}h{quarters[i].width}v{quarters[i].height}H{left}z")
  }

  var stage = Stage.new(hurried_story(path))
  for i, (left, top) in corners {
    stage.smoke.puff(vec2(F32(left + 6), F32(top + 6)), 6.0, F32(quarters[i].smoke) / 64.0)
  }

  stage.smoke.puff(vec2(16.0, 16.0), 24.0, F32(haze) / 640.0)
  measured = stage.play(0, :forming, 1)

  // The picture starts at cell (4, 4), and a density of a half is solid.
  density = stage.smoke.coarse()
  var inside = [0.0; 4], outside = 0.0
  for y in 0..24 {
    for x in 0..24 {
      seen = F64(min(2.0 * density.at(x + 4, y + 4), 1.0))
      i = x / 12 + 2 * (y / 12)
      is_inside = x % 12 < quarters[i].width and y % 12 < quarters[i].height
      is_far = [0, 1, 2, 3].all(box => distance_to(quarters[box], corners[box], x, y) > 0.12 * 24.0)
      if is_inside { inside[i] += seen } else if seen >= 0.3 or not is_far { outside += seen }
    }
  }

  areas = quarters.map(box => F64(box.width * box.height))
  var lowest = inside.sum() / (areas.sum() + outside)
  for i, area in areas {
    if area >= 9.0 { lowest = min(lowest, inside[i] / area) }
  }

  expect F64(measured) == (100.0 * lowest + 1.0e-9).floor()
}

test "a small part gets its smoke and keeps it, wherever it is" {
  set_time_limit(120s)
  corner = each("0 0", "10 1", "21 0", "20 10", "21 21")
  var stage = stage_for("M1 10h9v9H1z M{corner}h3v3h-3z")
  _ = stage.play(0, :forming, 216)
  for _ in 0..24 { expect stage.play(0, :holding, 1) >= 60 }
}

test "a halo around a small part clears within a second of its hold, and the part stays" {
  set_time_limit(120s)
  var stage = stage_for("M1 12h10v10H1z M17 3h4v4h-4z")
  _ = stage.play(0, :forming, 216)

  // The small part's middle is at (22.5, 8.5) on the grid.
  stage.smoke.puff(vec2(22.5, 8.5), 6.0, 1.5)
  expect stage.play(0, :holding, 24) >= 70
  density = stage.smoke.coarse()
  for (x, y) in [(19, 8), (26, 8), (22, 5), (22, 12)] { expect density.at(x, y) < 0.15 }
}

test "a wait looks like smoke that's left alone" {
  var stage = small_stage()
  _ = stage.play(each(0, 1), :waiting, 12)
  expect stage.picture() == left_alone(small_stage(), 12).picture()
}

test "a wait isn't steered toward any shape, even straight after a hold" {
  var held = small_stage()
  _ = held.play(0, :holding, 12)
  var for_bar = copy held
  _ = held.play(0, :waiting, 6)
  _ = for_bar.play(1, :waiting, 6)
  expect for_bar.picture() == held.picture()
}

test "a shape forms after a wait just as it would after a release" {
  var waited = small_stage(), released = left_alone(small_stage(), 6)
  _ = waited.play(1, :waiting, 6)
  expect waited.play(1, :forming, 6) == released.play(1, :forming, 6)
  expect waited.picture() == released.picture()
}

// The small story, with a pipe that goes through these places. Each is a time, an x and a y.
fn moving_stage(places: [(F64, F64, F64)], fps: FrameRate) -> Stage {
  waypoints = places.map(((time, x, y)) => Waypoint { time, place: vectors.vec2(x, y) })
  Stage.new(Story { ..small_story(), fps, source: Pipe { waypoints } })
}

fn Stage.make_frame(edit self, number: Size, phase: Phase = :waiting) {
  _ = @advance(Shot { number, shape: 0, phase, frames_in: number })
}

// The pixel with the most red for its blue.
fn ember_pixel(file: [u8]) -> (Int, Int) {
  warmth = file["P6\n24 24\n255\n".size..].chunks(3).map(pixel => Int(pixel[0]) - Int(pixel[2]))
  warmest = warmth.find_max_by(level => level) else panic("there are pixels")
  (warmest % 24, warmest / 24)
}

test "a frame shows the ember where the pipe is at that frame's own time" {
  var stage = moving_stage([(0.05, 2.5, 20.5), (0.35, 20.5, 8.5)], 10)
  for number, expected in [(2, 20), (5, 18), (11, 14), (17, 10), (20, 8), (20, 8)] {
    stage.make_frame(number)
    expect ember_pixel(stage.picture()) == expected
  }
}

test "a pipe that rests acts just like a source that's one place, until it moves" {
  var still = small_stage(fps: 10)
  var stage =
    moving_stage([(0.11, 6.0, 22.0), (0.23, 6.0, 22.0), (0.3, 6.0, 22.0), (1.0, 9.0, 9.0)], 10)
  for number in 0..5 {
    still.make_frame(number, :forming)
    stage.make_frame(number, :forming)
    expect (stage.smoke.density == still.smoke.density) == (number <= 3)
    expect (stage.picture() == still.picture()) == (number <= 3)
  }
}

test "earlier smoke stays behind when the pipe moves" {
  var stage = moving_stage([(0.25, 4.0, 20.0), (0.26, 20.0, 20.0)], 24)
  for number in 0..=6 { stage.make_frame(number) }
  earlier = stage.smoke.amount()
  for number in 7..=9 { stage.make_frame(number) }
  density = stage.smoke.coarse()
  var left = F32(0)
  for i, cell in density.cells {
    if i % density.width < 12 { left += cell }
  }

  expect left.is_near(earlier, 0.15 * earlier)
  expect stage.smoke.amount() - left > 0.3 * earlier
}

test "a frame's smoke is an unbroken trail along the pipe's way, and is nowhere else" {
  // In the first step of frame 1, the pipe goes right and then up. It only goes left in frame 2.
  var stage = moving_stage(
    [
      (0.0, 2.5, 20.5),
      (0.005, 20.5, 20.5),
      (0.01, 20.5, 2.5),
      (0.042, 20.5, 2.5),
      (0.05, 2.5, 2.5),
    ],
    24,
  )
  stage.make_frame(1)
  density = stage.smoke.coarse()
  for y in 0..24 {
    for x in 0..24 {
      is_on_way = y == 20 and 2 <= x <= 20 or x == 20 and 2 <= y <= 20
      is_far = (y - 20).abs() > 2 and (x - 20).abs() > 2
      if is_on_way { expect density.at(x + 4, y + 4) > 0.0005 }
      if is_far { expect density.at(x + 4, y + 4) == 0.0 }
    }
  }
}

test "a moving pipe puffs as much as one that rests" {
  var still = small_stage(), stage = moving_stage([(0.0, 2.0, 20.0), (0.1, 22.0, 12.0)], 24)
  for number in 0..3 {
    still.make_frame(number)
    stage.make_frame(number)
  }

  expect stage.smoke.amount().is_near(still.smoke.amount(), 0.05 * still.smoke.amount())
}

// A mark that's less than a cell each way, at least three cells from both shapes below. Its place
// and size are in quarters of a cell.
type MarkLeft = Int where 0 <= it <= 32
type MarkTop = Int where 28 <= it <= 92
type MarkSide = Int where 1 <= it <= 3
data Mark { left: MarkLeft, top: MarkTop, width: MarkSide, height: MarkSide }

fn Mark.path(self) -> Text {
  [left, top, width, height] = [@left, @top, @width, @height].map(each => F64(each) / 4.0) else {
    panic("there are four")
  }

  "M{left} {top}h{width}v{height}h-{width}z"
}

test "a stray mark changes neither the smoke nor the likeness" (mark: Mark, is_first: Bool) {
  set_time_limit(120s)
  drawing = each(one_part, two_parts, "M20 20h1v1h-1z")
  path = if is_first { mark.path() + drawing } else { drawing + mark.path() }
  var plain = Stage.new(hurried_story(drawing)), marked = Stage.new(hurried_story(path))

  // There's faint smoke everywhere, so it matters which of it is near the shape.
  plain.smoke.puff(vec2(16.0, 16.0), 24.0, 0.14)
  marked.smoke = plain.smoke
  for phase in [Phase.forming, Phase.holding] {
    expect marked.play(0, phase, 1) == plain.play(0, phase, 1)
    expect marked.smoke.density == plain.smoke.density
  }
}
