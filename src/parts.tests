import vectors { Vec2, vec2 }
import ./layout { Layout }
import ./outline

// One cell is one pixel here.
fn grid() -> Layout { Layout.new(40, 40, 40) }

fn parts_of(path: Str) -> List<Part> { find(fill.sample(grid(), outline.parse(path))) }

// The parts' areas, from the top.
fn areas(path: Str) -> List<F32> { parts_of(path).map(part => part.area) }

test "pieces that are three cells apart are separate parts, wherever they lie on the grid" {
  shift = F64(each(0..8)) / 8.0
  expect areas("M{shift} 2h4v4h-4z m7 0h2v4h-2z") == [16.0, 8.0]
  expect areas("M2 {shift}h4v4h-4z m0 7h4v2h-4z") == [16.0, 8.0]
  expect areas("M{shift} {shift}h4v4h-4z m6.125 6.125h2v2h-2z") == [16.0, 4.0]
}

test "loops that touch or overlap are one part" {
  expect areas("M2 2h4v4H2z M4 4h4v4H4z") == [28.0]
  expect areas("M2 2h4v4H2z M6 2v4h4V2z") == [32.0]
  expect areas("M2 2h4v4H2z M6 6h4v4H6z") == [32.0]
  expect areas("M6 2h4v4H6z M2 6h4v4H2z") == [32.0]
  expect areas("M2 6l4-4 4 4-4 4z M10 6l4-4 4 4-4 4z") == [64.0]
}

test "a hole isn't a part, but an island in it is" {
  expect areas("M0 0h20v20H0z M2 2v16h16V2z") == [144.0]
  expect areas("M0 0h20v20H0z M2 2v16h16V2z M8 8h4v4H8z") == [144.0, 16.0]
}

test "a hole that reaches right across a piece cuts it in two" {
  expect areas("M2 2h20v4H2z M8 2v4h6V2z") == [24.0, 32.0]
}

test "pieces that only join outside the picture are separate, and what's outside is no part" {
  expect areas("M2 30h4v10h20V34h4v20H2z") == [40.0, 24.0]
  expect areas("M30 2h20v28H34v-4h6V6H30z") == [40.0, 24.0]
  expect areas("M2 2h4v4H2z M40 2h9v9h-9z M-9-9h9v9h-9z") == [16.0]
}

type Place = Int where 40 <= it <= 360

// Squares around two places, which are given in tenths of a cell.
fn two_squares(from: (Place, Place), to: (Place, Place)) -> Text {
  [from, to].map(((x, y)) => "M{F64(x - 20) / 10.0} {F64(y - 20) / 10.0}h4v4h-4z").join(" ")
}

test "a hairline only joins pieces that are close" (from: (Place, Place), to: (Place, Place)) {
  (x, y) = (F64(to.0 - from.0) / 10.0, F64(to.1 - from.1) / 10.0)
  stroke =
    "M{F64(from.0) / 10.0} {F64(from.1) / 10.0}l{x} {y} {-y / 2000.0} {x / 2000.0} {-x} {-y}z"
  apart = max(x.abs() - 4.0, 0.0).hypot(max(y.abs() - 4.0, 0.0))
  if apart == 0.0 { expect areas(two_squares(from, to) + stroke).size == 1 }
  if apart >= 3.0 { expect areas(two_squares(from, to) + stroke).size == 2 }
}

fn large_part_count(path: Str) -> Int { areas(path).count(area => area >= 9.0) }

test "a line that encloses nothing joins nothing" (from: (Place, Place), to: (Place, Place)) {
  line = "M{F64(from.0) / 10.0} {F64(from.1) / 10.0}L{F64(to.0) / 10.0} {F64(to.1) / 10.0}"
  expect large_part_count(two_squares(from, to) + line) == areas(two_squares(from, to)).size
}

test "a line that runs right through one of the fill's samples leaves only a speck" {
  expect areas(two_squares((275, 255), (114, 122)) + "M27.5 25.5L11.4 12.2") == [16.0, 0.0625, 16.0]
}

test "each filled cell is in just one part" (loops: List<[(i8, i8); 3]>) {
  corners = loops.map(points => points.map(((x, y)) => "{F64(x) / 3.0} {F64(y) / 3.0}").join(" "))
  drawn = outline.parse("M0 0 " + corners.map(each => "M{each}z").join(" "))
  shape = fill.coverage(grid(), drawn)
  found = find(fill.sample(grid(), drawn))
  filled = List.filled_by(shape.cells.size, cell => cell).filter(cell => shape.cells[cell] > 0.0)
  expect found.flat_map(part => part.cells).sorted() == filled
  for part in found {
    expect part.area == part.cells.sum(cell => shape.cells[cell])
  }
}

// Lengths in hundredths of a cell.
type Thin = Int where 1 <= it <= 199
type Thick = Int where 300 <= it <= 600
type Tiny = Int where 0 <= it <= 260
type Apart = Int where 300 <= it <= 1200
type Spacing = Int where 30 <= it <= 300
type Shift = Int where 0 <= it < 100

// Where a drawing lies on the grid. Its origin is near the picture's middle.
data Pose { degrees: u8, right: Shift, down: Shift }

fn hundredths(count: Int) -> F64 { F64(count) / 100.0 }

fn Pose.place(self, x: F64, y: F64) -> Vec2<F64> {
  angle = F64(@degrees).to_radians()
  origin = vec2(20.0 + hundredths(@right), 20.0 + hundredths(@down))
  origin + vec2(x, y).rotate(vec2(angle.cos(), angle.sin()))
}

fn Pose.polygon(self, corners: [(F64, F64)]) -> Text {
  "M" + corners.map(((x, y)) => "{@place(x, y).x} {@place(x, y).y}").join(" ") + "z"
}

fn Pose.box(self, left: F64, top: F64, width: F64, height: F64) -> Text {
  (right, bottom) = (left + width, top + height)
  @polygon([(left, top), (right, top), (right, bottom), (left, bottom)])
}

// A piece of about ten cells, whose left end is at the origin.
type Small = square | diamond | triangle | disc

fn Pose.small(self, kind: Small) -> Text {
  match kind {
    :square => @box(0.0, -1.6, 3.2, 3.2)
    :diamond => @polygon([(0.0, 0.0), (2.3, -2.3), (4.6, 0.0), (2.3, 2.3)])
    :triangle => @polygon([(0.0, -2.2), (5.0, 0.0), (0.0, 2.2)])
    :disc => @polygon(List.filled_by(20, i => {
      angle = F64(18 * i).to_radians()
      (1.85 + 1.85 * angle.cos(), 1.85 * angle.sin())
    }))
  }
}

test "a small piece on a thin stroke is a part of its own" (
  pose: Pose,
  kind: Small,
  width: Thin,
  apart: Apart,
) {
  (thin, gap) = (hundredths(width), hundredths(apart))
  path = pose.box(-gap - 5.0, -4.0, 5.0, 8.0)
    + pose.box(-gap - 1.0, -thin / 2.0, gap + 2.0, thin)
    + pose.small(kind)
  expect areas(path).size == 2 and large_part_count(path) == 2
}

test "pieces are separate parts, however many thin strokes tie them" (
  pose: Pose,
  apart: Apart,
  strokes: List<(Thin, Spacing)>,
) {
  gap = hundredths(apart)
  var path = pose.box(-gap - 3.0, -9.0, 3.0, 18.0) + pose.box(0.0, -9.0, 3.0, 18.0), top = -9.0
  for (width, spacing) in strokes {
    if top < 7.0 {
      path.add(pose.box(-gap - 1.0, top, gap + 2.0, hundredths(width)))
    }

    top += hundredths(width + spacing)
  }

  expect areas(path).size == 2 and large_part_count(path) == 2
}

test "each bit of a thin stroke goes with the nearest piece" (
  pose: Pose,
  sides: [Thick; 4],
  widths: [Thin; 4],
) {
  // Four squares are tied in a ring.
  middles = [(-9.0, -9.0), (9.0, -9.0), (9.0, 9.0), (-9.0, 9.0)]
  squares = List.filled_by(4, i => {
    (side, (x, y)) = (hundredths(sides[i]) + 0.25, middles[i])
    pose.box(x - side / 2.0, y - side / 2.0, side, side)
  })

  thin = widths.map(width => hundredths(width))
  ring = pose.box(-9.0, -9.0, 18.0, thin[0])
    + pose.box(9.0 - thin[1], -9.0, thin[1], 18.0)
    + pose.box(-9.0, 9.0 - thin[2], 18.0, thin[2])
    + pose.box(-9.0, -9.0, thin[3], 18.0)
  found = parts_of(squares.join("") + ring)
  expect found.size == 4

  alone = squares.map(square => parts_of(square)[0].cells)
  for own in alone {
    part = found.first_where(each => each.cells.has(own[0])) else panic("each cell is in a part")
    for cell in part.cells {
      // Where a piece ends and its stroke begins is only known to a cell or so.
      expect alone.all(other => distance(cell, own) <= distance(cell, other) + 1.5)
    }
  }
}

fn distance(cell: Int, others: [Size]) -> F64 {
  columns = grid().columns
  lengths = others.map(other => {
    F64(other % columns - cell % columns).hypot(F64(other / columns - cell / columns))
  })

  lengths.min() else panic("there are cells")
}

test "a stroke that's three cells wide joins two pieces" (pose: Pose, width: Thick, apart: Apart) {
  (thick, gap) = (hundredths(width), hundredths(apart))
  pieces = pose.box(-gap - 4.0, -4.0, 4.0, 8.0) + pose.box(0.0, -4.0, 4.0, 8.0)
  expect areas(pieces + pose.box(-gap, -thick / 2.0, gap, thick)).size == 1
}

test "a thin stroke that leads to a speck, or to nothing, makes no new part" (
  pose: Pose,
  width: Thin,
  apart: Apart,
  speck: Tiny,
) {
  (thin, gap, side) = (hundredths(width), hundredths(apart), hundredths(speck))
  path = pose.box(-gap - 5.0, -4.0, 5.0, 8.0)
    + pose.box(-gap - 1.0, -thin / 2.0, gap + 1.0, thin)
    + pose.box(0.0, -side / 2.0, side, side)
  expect areas(path).size == 1
}

test "a piece of just nine cells is a part of its own, and one of less isn't" {
  tied = "M2 2h8v8H2z M10 {each(4.0, 4.5, 6.0)}h10v{each(0.1, 1.0)}H10z"
  expect large_part_count(tied + "M20 4h3v3h-3z") == 2
  expect areas(tied + "M20 4h2.75v2.75H20z").size == 1
}

test "a net of thin strokes doesn't join the pieces at its ends" {
  (width, pitch) = (each(0.25, 1.0, 1.75), each(3.75, 4.0, 6.0))
  var path = "M0 4h4v30H0z M36 4h4v30h-4z"
  for i in 0..5 {
    at = 7.0 + F64(i) * pitch
    path.add("M2 {at}h36v{width}H2z M{at} 4h{width}v30H{at}z")
  }

  expect areas(path).size == 2
}

test "a stroke that stops just short of a piece doesn't join it either" {
  expect large_part_count("M2 2h8v8H2z M10 5h{each(19.0, 19.5)}v1H10z M30 4h4v4h-4z") == 2
}

type Near = Int where -100 <= it <= 300

test "with no stroke, pieces that touch or are in neighboring cells are one part" (
  pose: Pose,
  kind: Small,
  near: Near,
) {
  // The small piece faces a side or a corner of the other. The triangle's tip is so sharp that it
  // may be a thin stroke itself, if it touches.
  faces_corner = each(false, true)
  if kind == :triangle and near < 75 { return }
  x = hundredths(near) + match kind {
    :square => 3.2
    :diamond => 4.6
    :triangle => 5.0
    :disc => 3.7
  }

  other = if faces_corner {
    pose.polygon([(x, 0.0), (x + 4.0, -4.0), (x + 8.0, 0.0), (x + 4.0, 4.0)])
  } else {
    pose.box(x, -4.0, 5.0, 8.0)
  }

  drawn = outline.parse(pose.small(kind) + other)
  expect find(fill.sample(grid(), drawn)).map(part => part.cells) == groups(
    fill.coverage(grid(), drawn),
    fill.sample(grid(), drawn).touched.shrunk(samples_per_side),
  )
}

test "a corner that touches a slanting side or another corner is no stroke" {
  (pose, kind, x) = each(
    (Pose { degrees: 17, right: 27, down: 26 }, Small.square, 3.2),
    (Pose { degrees: 255, right: 77, down: 2 }, Small.square, 3.147),
    (Pose { degrees: 150, right: 0, down: 42 }, Small.diamond, 4.63),
  )
  other = pose.polygon([(x, 0.0), (x + 4.0, -4.0), (x + 8.0, 0.0), (x + 4.0, 4.0)])
  expect areas(pose.small(kind) + other).size == 1
}

// Two that are wider than this make a thick spot of about nine cells.
type Crossing = Int where 1 <= it <= 165

test "there's no new part where two thin strokes cross" (pose: Pose, widths: (Crossing, Crossing)) {
  (first, second) = (hundredths(widths.0), hundredths(widths.1))
  path = pose.box(-14.0, -4.0, 5.0, 8.0)
    + pose.box(-10.0, 0.0, 18.0, first)
    + pose.box(0.0, -7.0, second, 15.0)
  expect areas(path).size == 1
}

test "a piece of just nine cells is a part of its own, with a hairline at its corner" {
  expect large_part_count("M2 2h8v8H2z M9 9h0.1L21.1 21H21z M20 20h3v3h-3z") == 2
}
