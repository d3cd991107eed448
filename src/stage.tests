// A small, coarse story, with a square well to the right of the source.
const small_file = `
  {"width": 24, "height": 24, "grid": 24, "source": {"x": 6, "y": 22},
   "shapes": [{"name": "square", "outline": "M11 5h8v8h-8z", "allowance": 4}]}
  `

fn small_story(seed: u16 = 0, fps: FrameRate = 12) -> Story {
  Story { ..story.parse(small_file), seed, fps }
}

fn left_alone(tale: Story, frames: Int) -> Stage {
  var stage = Stage.new(tale)
  shape = tale.layout.fill(tale.outlines[0])
  for _ in 0..frames { _ = stage.advance(shape) }
  stage
}

// The smoke's center of mass, in pixels.
fn Stage.middle(self) -> Vec2 {
  density = @smoke.coarse()
  var sum = vec2(0.0, 0.0)
  for i, cell in density.cells {
    sum += vec2(F32(i % density.width), F32(i / density.width)) * cell
  }

  sum / density.total() - vec2(3.5, 3.5)
}

test "smoke starts at the source, and rises" {
  expect (left_alone(small_story(), 1).middle() - vec2(6.0, 22.0)).length() < 0.5
  expect left_alone(small_story(), 24).middle().y < 20.0
}

test "the frame rate doesn't change how the smoke moves" {
  expect left_alone(small_story(fps: 6), 3).picture()
    == left_alone(small_story(fps: 24), 12).picture()
}

test "a seed repeats its smoke, and another seed doesn't" {
  first = left_alone(small_story(seed: 1), 6).picture()
  expect first == left_alone(small_story(seed: 1), 6).picture()
  expect first != left_alone(small_story(seed: 2), 6).picture()
}
