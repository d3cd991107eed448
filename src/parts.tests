// One cell is one pixel here.
fn grid() -> Layout { Layout.new(40, 40, 40) }

// The parts' areas, from the top.
fn areas(path: Str) -> List<F32> { find(grid(), outline.parse(path)).map(part => part.area) }

test "pieces that are three cells apart are separate parts, wherever they lie on the grid" {
  shift = F64(each(0..8)) / 8.0
  expect areas("M{shift} 2h4v4h-4z m7 0h2v4h-2z") == [16.0, 8.0]
  expect areas("M2 {shift}h4v4h-4z m0 7h4v2h-4z") == [16.0, 8.0]
  expect areas("M{shift} {shift}h4v4h-4z m6.125 6.125h2v2h-2z") == [16.0, 4.0]
}

test "loops that touch or overlap are one part" {
  expect areas("M2 2h4v4H2z M4 4h4v4H4z") == [28.0]
  expect areas("M2 2h4v4H2z M6 2v4h4V2z") == [32.0]
  expect areas("M2 2h4v4H2z M6 6h4v4H6z") == [32.0]
  expect areas("M6 2h4v4H6z M2 6h4v4H2z") == [32.0]
}

test "a hole isn't a part, but an island in it is" {
  expect areas("M0 0h20v20H0z M2 2v16h16V2z") == [144.0]
  expect areas("M0 0h20v20H0z M2 2v16h16V2z M8 8h4v4H8z") == [144.0, 16.0]
}

test "a hole that reaches right across a piece cuts it in two" {
  expect areas("M2 2h20v4H2z M8 2v4h6V2z") == [24.0, 32.0]
}

test "pieces that only join outside the picture are separate, and what's outside is no part" {
  expect areas("M2 30h4v10h20V34h4v20H2z") == [40.0, 24.0]
  expect areas("M30 2h20v28H34v-4h6V6H30z") == [40.0, 24.0]
  expect areas("M2 2h4v4H2z M40 2h9v9h-9z M-9-9h9v9h-9z") == [16.0]
}

type Place = Int where 40 <= it <= 360

// Squares around two places, which are given in tenths of a cell.
fn two_squares(from: (Place, Place), to: (Place, Place)) -> Text {
  [from, to].map(((x, y)) => "M{F64(x - 20) / 10.0} {F64(y - 20) / 10.0}h4v4h-4z").join(" ")
}

test "a stroke joins two pieces, however thin it is" (from: (Place, Place), to: (Place, Place)) {
  (x, y) = (F64(to.0 - from.0) / 10.0, F64(to.1 - from.1) / 10.0)
  stroke =
    "M{F64(from.0) / 10.0} {F64(from.1) / 10.0}l{x} {y} {-y / 2000.0} {x / 2000.0} {-x} {-y}z"
  expect areas(two_squares(from, to) + stroke).size == 1
}

fn large_part_count(path: Str) -> Int { areas(path).count(area => area >= 9.0) }

test "a line that encloses nothing joins nothing" (from: (Place, Place), to: (Place, Place)) {
  line = "M{F64(from.0) / 10.0} {F64(from.1) / 10.0}L{F64(to.0) / 10.0} {F64(to.1) / 10.0}"
  expect large_part_count(two_squares(from, to) + line) == areas(two_squares(from, to)).size
}

test "a line that runs right through one of the fill's samples leaves only a speck" {
  expect areas(two_squares((275, 255), (114, 122)) + "M27.5 25.5L11.4 12.2") == [16.0, 0.0625, 16.0]
}

test "each filled cell is in just one part" (loops: List<[(i8, i8); 3]>) {
  corners = loops.map(points => points.map(((x, y)) => "{F64(x) / 3.0} {F64(y) / 3.0}").join(" "))
  drawn = outline.parse("M0 0 " + corners.map(each => "M{each}z").join(" "))
  shape = grid().fill(drawn)
  found = find(grid(), drawn)
  filled = List.filled_by(shape.cells.size, cell => cell).filter(cell => shape.cells[cell] > 0.0)
  expect found.flat_map(part => part.cells).sorted() == filled
  for part in found {
    expect part.area == part.cells.sum(cell => shape.cells[cell])
  }
}
