fn corners(path: Str) -> List<List<(F64, F64)>> {
  parse(path).loops.map(points => points.map(point => (point.x, point.y)))
}

test "lines may be absolute, relative or implied" {
  path = each("M 1 2 L 5 2 L 5 7 Z", "M1,2H5V7", "m1 2 4 0 0 5z", " M1 2 5 2\n5 7 ", "m1 2h4v5")
  expect corners(path) == [[(1.0, 2.0), (5.0, 2.0), (5.0, 7.0)]]
}

test "numbers need no space between them" {
  expect corners("M1.5.5-2e1+3") == [[(1.5, 0.5), (-20.0, 3.0)]]
}

test "closing a loop returns the pen to its start" {
  expect corners("M1 1h2zm0 5h3zv1")
    == [[(1.0, 1.0), (3.0, 1.0)], [(1.0, 6.0), (4.0, 6.0)], [(1.0, 6.0), (1.0, 7.0)]]
}

test "a curve goes through its known midpoint" {
  expect (parse("M0 0C0 8 8 8 8 0").loops[0][12] - vec2(4.0, 6.0)).length() < 1.0e-9
  expect (parse("M0 0Q4 8 8 0").loops[0][12] - vec2(4.0, 4.0)).length() < 1.0e-9
}

test "a smooth curve mirrors only a handle of its own kind" {
  expect corners("M0 0C0 8 8 8 8 0s8-8 8 0") == corners("M0 0C0 8 8 8 8 0C8-8 16-8 16 0")
  expect corners("M0 0Q4 8 8 0t8 0") == corners("M0 0Q4 8 8 0Q12-8 16 0")
  expect corners("M0 0Q4 8 8 0S9 9 16 0") == corners("M0 0Q4 8 8 0C8 0 9 9 16 0")
}

fn passes_halfway(path: Str, x: F64, y: F64) -> Bool {
  (parse(path).loops[0][24] - vec2(x, y)).length() < 1.0e-6
}

test "an arc's flags choose among the four that join its ends" {
  expect passes_halfway("M0 0A5 5 0 0 1 8 0", 4.0, -2.0)
  expect passes_halfway("M0 0A5 5 0 0 0 8 0", 4.0, 2.0)
  expect passes_halfway("M0 0A5 5 0 1 1 8 0", 4.0, -8.0)
  expect passes_halfway("M0 0a5 5 0 108 0", 4.0, 8.0)
}

test "an arc may be tilted, too small or flat" {
  expect passes_halfway("M0 0A9 4 90 0 1 8 0", 4.0, -9.0)
  expect passes_halfway("M0 0A1 1 0 0 1 8 0", 4.0, -4.0)
  expect corners("M0 0A0 5 0 0 1 8 0") == corners("M0 0H8")
}

test "an arc whose ends are as close as two numbers can be is still finite" {
  drawn = parse(each("M1e8 0a5 5 0 1 0 1e-8 0", "M20 999999999a5 5 0 0 1 0 1.2e-7"))
  expect drawn.loops[0].all(point => point.is_finite())
}

test "a mistake is reported with its place" {
  expect parse("") fails scan.ParseError { message: "expected M to begin the path", .. }
  expect parse("M1 2 L3") fails scan.ParseError { message: "expected a number", offset: 7, .. }
  expect parse("M1 2 X3") fails scan.ParseError { message: "expected a command", offset: 5, .. }
  expect parse("M1 2 Z3") fails scan.ParseError { message: "expected a command", offset: 6, .. }
  expect parse("M0 0A5 5 0 2 1 8 0") fails scan.ParseError { message: "expected 0 or 1", .. }
  expect parse("M1e99 2") fails scan.ParseError { message: "the number is too large", .. }
}

test "any path is either refused or finite" (choices: List<u8>) {
  words = [
    "M", "l", "H", "v", "c", "S", "q", "T", "A", "a", "z", "0 0", "-1e9 1e9", "1", "1 1", "1e-300",
    "é",
  ]
  path = "M0 0 " + choices.map(choice => words[Int(choice) % words.size]).join(" ")
  drawn = parse(path) catch _ { return }
  expect drawn.loops.all(points => points.all(point => point.is_finite()))
}
