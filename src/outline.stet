// Reads outlines that are written as SVG path data, which any drawing program can export.
import math { tau }
import scan { Scanner }
import vectors { Vec2, vec2 }

// A place in the picture, in pixels from its top left corner.
pub type Point = Vec2<F64>

// Closed polygons. Curves have been cut into short, straight pieces.
pub data Outline { loops: List<List<Point>> }

const pieces_per_curve = 24
const separators = ascii_set(" ,\t\r\n")
const digits = ascii_set("0123456789")
const number_starts = ascii_set("0123456789+-.")

// This is far outside any picture, and keeps the sums and products of coordinates finite.
const max_coordinate = 1.0e9

fn has_number(edit scanner: Scanner) -> Bool {
  scanner.skip_while(separators)
  scanner.peek_byte() is some(byte) and number_starts.has(byte)
}

// A number ends where it can't go on, so "1.5.5-2" is three of them.
fn read_number(edit scanner: Scanner) -> F64 {
  scanner.skip_while(separators)
  start = scanner.offset()
  _ = scanner.eat("-") or scanner.eat("+")
  scanner.skip_while(digits)
  if scanner.eat(".") { scanner.skip_while(digits) }
  if scanner.eat("e") or scanner.eat("E") {
    _ = scanner.eat("-") or scanner.eat("+")
    scanner.skip_while(digits)
  }

  number =
    scanner.text_since(start).to_float() else fail scanner.error_at(start, "expected a number")
  if number.abs() > max_coordinate { fail scanner.error_at(start, "the number is too large") }
  number
}

fn read_point(edit scanner: Scanner, origin: Point) -> Point {
  x = read_number(edit scanner)
  y = read_number(edit scanner)
  origin + vec2(x, y)
}

// A flag is one digit, and needs no space after it.
fn read_flag(edit scanner: Scanner) -> Bool {
  scanner.skip_while(separators)
  if scanner.eat("0") { return false }
  if scanner.eat("1") { return true }
  fail scanner.error("expected 0 or 1")
}

// Part of an ellipse. Four of them join two points, and the flags choose one.
data Arc { radii: Point, degrees: F64, is_large: Bool, is_clockwise: Bool }

fn read_arc(edit scanner: Scanner) -> Arc {
  radii = read_point(edit scanner, vec2(0.0, 0.0)).abs()
  degrees = read_number(edit scanner)
  is_large = read_flag(edit scanner)
  Arc { radii, degrees, is_large, is_clockwise: read_flag(edit scanner) }
}

fn direction(angle: F64) -> Point { vec2(angle.cos(), angle.sin()) }

// The last control point of the curve that was just drawn, which S and T mirror.
type Handle = straight | cubic(Point) | quadratic(Point)

type Pen {
  loops: List<List<Point>> = [],
  points: List<Point> = [],
  at: Point = vec2(0.0, 0.0),
  handle: Handle = :straight,
}

fn Pen.move_to(edit self, point: Point) {
  if not @points.is_empty() { @loops.push(replace(edit @points, [])) }
  @at = point
  @handle = :straight
}

fn Pen.close(edit self) { @move_to(@points.first() else @at) }

fn Pen.line_to(edit self, point: Point) {
  if @points.is_empty() { @points.push(@at) }
  @points.push(point)
  @at = point
  @handle = :straight
}

fn Pen.cubic_to(edit self, first: Point, second: Point, end: Point) {
  start = @at
  for piece in 1..pieces_per_curve {
    t = F64(piece) / F64(pieces_per_curve)
    middle = first.mix(second, t)
    @line_to(start.mix(first, t).mix(middle, t).mix(middle.mix(second.mix(end, t), t), t))
  }

  @line_to(end)
  @handle = :cubic(second)
}

fn Pen.quadratic_to(edit self, control: Point, end: Point) {
  @cubic_to(@at.mix(control, 2.0 / 3.0), end.mix(control, 2.0 / 3.0), end)
  @handle = :quadratic(control)
}

fn Pen.arc_to(edit self, arc: Arc, end: Point) {
  speck = 1.0e-9
  if min(arc.radii.x, arc.radii.y) < speck or (end - @at).length() < speck { return @line_to(end) }

  // Work where the ellipse is a circle and the chord's middle is the origin. The radius is 1,
  // unless the circle has to grow to reach both ends.
  tilt = arc.degrees.to_radians()
  middle = @at.mix(end, 0.5)
  start = (@at - end).scale(0.5).rotate(direction(-tilt)).over(arc.radii)
  half_chord = start.length()
  radius = max(half_chord, 1.0)
  side = if arc.is_large == arc.is_clockwise { 1.0 } else { -1.0 }
  rise = (radius * radius - half_chord * half_chord).sqrt()
  center = start.perpendicular().scale(side * rise / half_chord)

  small_angle = 2.0 * (half_chord / radius).asin()
  angle = if arc.is_large { tau - small_angle } else { small_angle }
  sweep = if arc.is_clockwise { angle } else { -angle }
  pieces = 2 * pieces_per_curve
  for piece in 1..pieces {
    on_circle = center + (start - center).rotate(direction(sweep * F64(piece) / F64(pieces)))
    @line_to(middle + on_circle.times(arc.radii).rotate(direction(tilt)))
  }

  @line_to(end)
}

// Reads one set of a command's numbers, and draws it. Returns false for an unknown command.
fn Pen.draw(edit self, command: Char, edit scanner: Scanner) -> Bool {
  origin = if command is 'a'..='z' { @at } else { vec2(0.0, 0.0) }
  match command.lower_ascii() {
    'm' => @move_to(read_point(edit scanner, origin))
    'l' => @line_to(read_point(edit scanner, origin))
    'h' => @line_to(vec2(origin.x + read_number(edit scanner), @at.y))
    'v' => @line_to(vec2(@at.x, origin.y + read_number(edit scanner)))
    'c' => {
      first = read_point(edit scanner, origin)
      second = read_point(edit scanner, origin)
      @cubic_to(first, second, read_point(edit scanner, origin))
    }
    's' => {
      first = if @handle is :cubic(handle) { @at + (@at - handle) } else { @at }
      second = read_point(edit scanner, origin)
      @cubic_to(first, second, read_point(edit scanner, origin))
    }
    'q' => {
      control = read_point(edit scanner, origin)
      @quadratic_to(control, read_point(edit scanner, origin))
    }
    't' => {
      control = if @handle is :quadratic(handle) { @at + (@at - handle) } else { @at }
      @quadratic_to(control, read_point(edit scanner, origin))
    }
    'a' => {
      arc = read_arc(edit scanner)
      @arc_to(arc, read_point(edit scanner, origin))
    }
    'z' => @close()
    else => return false
  }

  true
}

// Every part of the path is closed, whether or not it ends with Z.
pub fn parse(path: Str) -> Outline {
  var scanner = scan.new(path), pen = Pen {}
  scanner.skip_while(separators)
  if scanner.peek() is not some('M' | 'm') { fail scanner.error("expected M to begin the path") }

  loop {
    start = scanner.offset()
    var command = scanner.next() else break
    if not pen.draw(command, edit scanner) { fail scanner.error_at(start, "expected a command") }

    // More numbers repeat the command, except that those after a move draw lines.
    if command == 'M' { command = 'L' }
    if command == 'm' { command = 'l' }
    while has_number(edit scanner) and command.lower_ascii() != 'z' {
      _ = pen.draw(command, edit scanner)
    }
  }

  pen.close()
  Outline { loops: pen.loops }
}
