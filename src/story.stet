// Reads the animator's story file, and checks all of it before any frame is made.
import json { Json }
import vectors { vec2 }
import ./cue { Cue }
import ./fill
import ./layout { Layout, Pixels, Resolution }
import ./outline { Outline }
import ./pipe { Pipe, Waypoint }
import ./schedule { Misfit }
import ./units { FrameRate }

type Threshold = Int where 1 <= it <= 100
type Seconds = F64 where 0.0 < it <= 86_400.0, "must be above 0 seconds, and at most a day"
type SecondsOrZero = F64 where 0.0 <= it <= 86_400.0, "must be from 0 seconds to a day"
type Name = Text where is_name(it), "must be one line, and not blank"

fn is_name(text: Str) -> Bool {
  not text.is_blank() and not text.chars.any(char => char < ' ' or char.is_unsafe_to_print())
}

// These are the file as it's written.
data Place is Json { x: F64, y: F64 }
data TimedPlace is Json { at: SecondsOrZero, x: F64, y: F64 }
type Source = resting(Place) | moving(List<TimedPlace>)

data Shape {
  name: Name,
  outline: Text,
  allowance: Seconds,
  hold: Seconds = 1.5,
  release: SecondsOrZero = 1.5,
  threshold: Threshold = 75,
  at: SecondsOrZero?,
}

data StoryFile {
  width: Pixels = 640,
  height: Pixels = 480,
  fps: FrameRate = 24,
  grid: Resolution = 160,
  seed: u16 = 0,
  length: Seconds?,
  preroll: SecondsOrZero = 0.0,
  source: Source,
  shapes: List<Shape>,
}

Source is Json { tag = :untagged }
Shape is Json { null_is_none = false }
StoryFile is Json { null_is_none = false }

// `cues` and `outlines` have an item for each shape, and there's at least one. The shapes fit
// their times.
pub data Story {
  layout: Layout,
  fps: FrameRate,
  seed: u16,
  length: Size? = none,  // in frames
  preroll: Size = 0,     // the frames that are played before frame 0
  source: Pipe,
  cues: List<Cue>,
  outlines: List<Outline>,
}
  where cues.size == outlines.size
    and cues.size > 0
    and schedule.first_misfit(cues, length, preroll) is none

pub data Mistake { message: Text }

// A time is rounded to the nearest frame, but one that isn't zero always gets a frame. One
// that's written as halfway between two frames reads as just that quotient, and rounds up.
spec fn is_nearest_frame(frames: Size, seconds: F64, fps: FrameRate) -> Bool {
  exact = seconds * F64(fps)
  if seconds == 0.0 { return frames == 0 }
  if exact < 1.0 { return frames == 1 }
  (F64(frames) - exact).abs() <= 0.500001
    and F64(2 * frames - 1) / F64(2 * fps) <= seconds < F64(2 * frames + 1) / F64(2 * fps)
}

spec fn is_nearest_if_given(frames: Size?, seconds: F64?, fps: FrameRate) -> Bool {
  given = seconds else return frames is none
  frames is some(count) and is_nearest_frame(count, given, fps)
}

fn to_frames(seconds: SecondsOrZero, fps: FrameRate) -> Size {
  claim is_nearest_frame(result, seconds, fps)

  if seconds == 0.0 { return 0 }
  whole = (seconds * F64(fps)).floor().to_int() else panic("a day's frames fit in an Int")

  // The product can fall just short of a half, as 2.3 * 25 does, so this compares the times.
  halfway = F64(2 * whole + 1) / F64(2 * fps)
  max(if seconds >= halfway { whole + 1 } else { whole }, 1)
}

fn to_frames_if_given(seconds: SecondsOrZero?, fps: FrameRate) -> Size? {
  claim is_nearest_if_given(result, seconds, fps)

  to_frames(try seconds, fps)
}

// The cue asks for just what the file does.
spec fn Shape.is_cued_by(self, cue: Cue, fps: FrameRate) -> Bool {
  cue.name == @name
    and cue.threshold == @threshold
    and is_nearest_frame(cue.allowance, @allowance, fps)
    and is_nearest_frame(cue.hold, @hold, fps)
    and is_nearest_frame(cue.release, @release, fps)
    and is_nearest_if_given(cue.moment, @at, fps)
}

fn Shape.cue(self, fps: FrameRate) -> Cue {
  claim @is_cued_by(result, fps)

  Cue {
    name: @name,
    threshold: @threshold,
    allowance: to_frames(@allowance, fps),
    hold: to_frames(@hold, fps),
    release: to_frames(@release, fps),
    moment: to_frames_if_given(@at, fps),
  }
}

fn Shape.drawn(self, grid: Layout) -> Outline {
  claim if succeeds { identical(result, outline.parse(@outline)) }

  drawn = outline.parse(@outline) catch e {
    fail Mistake { message: "the outline of {@name}, at character {e.offset + 1}: {e.message}" }
  }

  if fill.coverage(grid, drawn).total() == 0.0 {
    fail Mistake { message: "the outline of {@name} encloses too little of the picture" }
  }

  drawn
}

// The pipe has just the file's places and times.
spec fn Source.is_followed_by(self, way: Pipe) -> Bool {
  match self {
    :resting(place) =>
      way.waypoints.size == 1 and identical(way.waypoints[0].place, vec2(place.x, place.y))
    :moving(places) => way.waypoints.size == places.size and every i, each in places {
      identical(way.waypoints[i], Waypoint { time: each.at, place: vec2(each.x, each.y) })
    }
  }
}

fn Source.pipe(self, width: Pixels, height: Pixels) -> Pipe {
  claim if succeeds { @is_followed_by(result) }

  waypoints: List<Waypoint> = match self {
    :resting(place) => [Waypoint { time: 0.0, place: vec2(place.x, place.y) }]
    :moving(places) => places.map(each => Waypoint { time: each.at, place: vec2(each.x, each.y) })
  }

  if waypoints.is_empty() { fail Mistake { message: "the source has no places" } }
  if not pipe.times_increase(waypoints) {
    fail Mistake { message: "the source's times don't increase" }
  }

  for each in waypoints {
    if not (0.0 <= each.place.x <= F64(width) and 0.0 <= each.place.y <= F64(height)) {
      fail Mistake { message: "the source is outside the picture" }
    }
  }

  Pipe { waypoints }
}

fn describe(misfit: Misfit) -> Text {
  match misfit {
    :too_soon(name, ready) => "{name} can't be ready before frame {ready}"
    :too_short(needed) => "the clip needs at least {needed} frames"
  }
}

pub fn parse(text: [u8]) -> Story uses nothing {
  // The story has each of the file's shapes, in order, with its own times and its own outline.
  claim if succeeds and json.decode_strict<StoryFile>(text) returns written {
    result.fps == written.fps
      and is_nearest_if_given(result.length, written.length, written.fps)
      and is_nearest_frame(result.preroll, written.preroll, written.fps)
      and result.cues.size == written.shapes.size
      and every i, shape in written.shapes { shape.is_cued_by(result.cues[i], written.fps) }
  }

  claim if succeeds and json.decode_strict<StoryFile>(text) returns written {
    every i, shape in written.shapes {
      if shape.drawn(result.layout) returns drawn { identical(result.outlines[i], drawn) }
    }
  }

  // Its source and its picture are the file's too.
  claim if succeeds and json.decode_strict<StoryFile>(text) returns written {
    written.source.is_followed_by(result.source)
      and result.layout.width == written.width
      and result.layout.height == written.height
  }

  file = json.decode_strict<StoryFile>(text) catch e { fail Mistake { message: "{e}" } }
  if file.shapes.is_empty() { fail Mistake { message: "there are no shapes" } }
  source = file.source.pipe(file.width, file.height)
  grid = Layout.new(file.width, file.height, file.grid)
  outlines = file.shapes.map(shape => shape.drawn(grid))
  cues = file.shapes.map(shape => shape.cue(file.fps))
  length = to_frames_if_given(file.length, file.fps)
  preroll = to_frames(file.preroll, file.fps)
  if schedule.first_misfit(cues, length, preroll) is some(misfit) {
    fail Mistake { message: describe(misfit) }
  }

  Story { layout: grid, fps: file.fps, seed: file.seed, length, preroll, source, cues, outlines }
}
