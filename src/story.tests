const sample = `
  {"source": {"x": 9, "y": 470}, "shapes": [
    {"name": "ship", "outline": "M0 0h90v90z", "allowance": 4},
    {"name": "whale", "outline": "M5 5h90v90z", "allowance": 0.001,
     "hold": 0.52, "release": 0, "threshold": 60}
  ]}
  `

// Returns what's wrong with the sample after an edit.
fn mistake(from: Str, to: Str) -> Text {
  _ = parse(sample.replace(from, to)) catch e { return e.message }
  "nothing"
}

test "shapes keep their order, and their times become frames" {
  story = parse(sample)
  expect story.cues == [
    Cue { name: "ship", threshold: 75, allowance: 96, hold: 36, release: 36 },
    Cue { name: "whale", threshold: 60, allowance: 1, hold: 12, release: 0 },
  ]
  expect story.outlines.map(drawn => drawn.loops[0][0].x) == [0.0, 5.0]
  expect (story.layout.width, story.layout.height, story.fps) == (640, 480, 24)
  expect (story.layout.resolution, story.seed) == (160, 0)
}

test to_frames {
  0.99, 24       => 24
  1.02, 24       => 24
  1.03, 24       => 25
  1.25, 2        => 3
  2.1, 25        => 53
  2.3, 25        => 58
  2.5, 25        => 63
  2.05, 30       => 62
  0.0, 24        => 0
  1.0e-300, 1    => 1
  86_400.0, 1000 => 86_400_000
}

// Reads a pre-roll of so many billionths of a second, written as a decimal.
fn frames_in(billionths: Int, fps: FrameRate) -> Size {
  time = "{billionths / 1_000_000_000}.{(billionths % 1_000_000_000).zero_pad(9)}"
  settings = `"width": 16, "height": 16, "grid": 16, "fps": ` + "{fps}, " + with_preroll(time)
  parse(sample.replace("470", "9").replace(`"shapes"`, settings)).preroll
}

test "a time rounds up from halfway between two frames, and down from just under it" {
  fps = each(24, 25, 30, 50, 60, 100, 1000)
  for frame in 1..150 {
    // Only some halves can be written exactly.
    scaled = (2 * frame + 1) * 500_000_000
    if scaled % fps != 0 { continue }
    expect frames_in(scaled / fps, fps) == frame + 1
    expect frames_in(scaled / fps - 1, fps) == frame
  }
}

test "every setting reaches the story" {
  story = parse(`
    {"width": 90, "height": 70, "fps": 10, "grid": 32, "seed": 7, "source": {"x": 9, "y": 60},
     "shapes": [{"name": "ship", "outline": "M0 0h40v40z", "threshold": 50,
                 "allowance": 2.96, "hold": 0.99, "release": 0.47}]}
    `)
  expect story.cues == [Cue { name: "ship", threshold: 50, allowance: 30, hold: 10, release: 5 }]
  expect (story.layout.width, story.layout.height, story.layout.resolution) == (90, 70, 32)
  expect (story.fps, story.seed) == (10, 7)
  expect story.source.waypoints.map(each => each.place) == [vec2(9.0, 60.0)]
}

test "a bad outline is reported by its shape's name" {
  expect mistake("M5 5h90", "M5 5h") == "the outline of whale, at character 6: expected a number"
  expect mistake("M5 5h90v90z", each("M5 5h90", "M5 5h.1v.1z", "M700 5h90v90z"))
    == "the outline of whale encloses too little of the picture"
}

test "a story needs a source in the picture, and a shape" {
  expect mistake("470", each("481", "-1", `"NaN"`)) == "the source is outside the picture"
  expect mistake(`"x": 9`, each(`"x": 641`, `"x": -1`)) == "the source is outside the picture"
  expect parse(`{"source": {"x": 9, "y": 9}, "shapes": []}`) fails Mistake {
    message: "there are no shapes",
  }
}

test "a bad or misspelled setting is reported by its place" {
  expect mistake("0.001", each("0", "-1", "1e9"))
    == `"shapes[1].allowance": must be above 0 seconds, and at most a day`
  expect mistake("60", "101") == `"shapes[1].threshold": must be 1 to 100`
  expect mistake("whale", each(" ", `a\nb`)) == `"shapes[1].name": must be one line, and not blank`
  expect mistake("hold", "hodl").contains("hodl")
}

fn with_length(seconds: Str) -> Text { `"length": ` + seconds + `, "shapes"` }

test "a length is rounded like other times" {
  expect parse(sample).length is none
  expect parse(sample.replace(`"shapes"`, with_length("20.03"))).length == 481
  expect parse(sample.replace(`"shapes"`, with_length("86400"))).length == 2_073_600
  expect mistake(`"shapes"`, with_length(each("0", "-1", "86400.1", `"NaN"`)))
    == `"length": must be above 0 seconds, and at most a day`
  expect mistake(`"shapes"`, with_length("null")).starts_with(`"length": `)
}

test "a length that's too short is refused with the least that would do" {
  expect mistake(`"shapes"`, with_length(each("0.001", "7.5")))
    == "the clip needs at least 181 frames"
  expect mistake(`"shapes"`, with_length("7.53")) == "nothing"
}

test "a moment is rounded like other times, and refused if the shape can't be ready" {
  expect parse(sample.replace(`"hold"`, `"at": 5.53, "hold"`)).cues.map(cue => cue.moment)
    == [none, some(133)]
  expect mistake(`"hold"`, `"at": ` + each("0", "5.52") + `, "hold"`)
    == "whale can't be ready before frame 133"
  expect mistake(`"hold"`, `"at": ` + each("-1", "86400.1", `"NaN"`) + `, "hold"`)
    == `"shapes[1].at": must be from 0 seconds to a day`
  expect mistake(`"hold"`, `"at": null, "hold"`).starts_with(`"shapes[1].at": `)
}

fn with_preroll(seconds: Str) -> Text { `"preroll": ` + seconds + `, "shapes"` }

test "a pre-roll is rounded like other times, and is 0 by default" {
  expect parse(sample).preroll == 0
  for (seconds, frames) in [
    ("0", 0),
    ("0.001", 1),
    ("2.02", 48),
    ("2.03", 49),
    ("86400", 2_073_600),
  ] {
    expect parse(sample.replace(`"shapes"`, with_preroll(seconds))).preroll == frames
  }
}

test "a bad pre-roll is refused by name" {
  expect mistake(`"shapes"`, with_preroll(each("-1", "-0.001", "86400.1", `"NaN"`)))
    == `"preroll": must be from 0 seconds to a day`
  expect mistake(`"shapes"`, with_preroll(each("null", "true", `"long"`, "[2]")))
    .starts_with(`"preroll": `)
}

test "a ship with an allowance of 6 seconds fits at 3 if the pre-roll has the other 3" {
  early = sample.replace(`"allowance": 4`, `"allowance": 6, "at": 3`)
  expect parse(early.replace(`"shapes"`, with_preroll("3"))).cues[0].moment == 72
  expect parse(early.replace(`"shapes"`, with_preroll("2.95"))) fails Mistake {
    message: "ship can't be ready before frame 73",
  }
}

const one_place = `{"x": 9, "y": 470}`
const two_places = `[{"at": 0.01, "x": 0, "y": 480}, {"at": 86400, "x": 640, "y": 0}]`

// Returns what's wrong with the sample, if it has those two places after an edit.
fn source_mistake(from: Str, to: Str) -> Text { mistake(one_place, two_places.replace(from, to)) }

test "a source may be a list of places, whose times aren't rounded" {
  expect parse(sample.replace(one_place, two_places)).source.waypoints == [
    Waypoint { time: 0.01, place: vec2(0.0, 480.0) },
    Waypoint { time: 86_400.0, place: vec2(640.0, 0.0) },
  ]
}

test "a bad list of places is refused, with a message that names the source" {
  expect mistake(one_place, "[]") == "the source has no places"
  expect source_mistake("86400", each("0.01", "0")) == "the source's times don't increase"
  expect source_mistake(each(" 640", " 480"), each("641", "-1", `"NaN"`))
    == "the source is outside the picture"
  expect source_mistake("86400", each("86400.1", "-1", `"NaN"`))
    == `"source[1].at": must be from 0 seconds to a day`
  expect source_mistake(`"at": 0.01, `, "") == `"source[0].at": is needed`
  expect mistake(one_place, each("7", "null", "[7]", `{"at": 0, "x": 9, "y": 9}`))
    .contains("source")
}
