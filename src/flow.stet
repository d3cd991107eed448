// A vector at the middle of each cell, such as a wind or a force. Positive y is down.
import shading { Vec2, vec2 }
import ./field { Field, Span }

pub data Flow { x: Field, y: Field } where x.width == y.width and x.height == y.height

pub inline fn Flow.of(width: Span, height: Span, value: pure fn(Int, Int) -> Vec2) -> Flow {
  var x = Field.new(width, height), y = Field.new(width, height)
  for row in 0..height {
    for column in 0..width {
      vector = value(column, row)
      x.cells[row * width + column] = vector.x
      y.cells[row * width + column] = vector.y
    }
  }

  Flow { x, y }
}

pub inline fn Flow.at(self, x: Int, y: Int) -> Vec2 { vec2(@x.at(x, y), @y.at(x, y)) }

pub inline fn Flow.sample(self, at: Vec2) -> Vec2 {
  vec2(@x.sample(at.x, at.y), @y.sample(at.x, at.y))
}

// Points uphill, and is as long as the rise from one cell to the next.
pub inline fn gradient(heights: Field, x: Int, y: Int) -> Vec2 {
  across = heights.nearest(x + 1, y) - heights.nearest(x - 1, y)
  down = heights.nearest(x, y + 1) - heights.nearest(x, y - 1)
  vec2(across, down).scale(0.5)
}

// How fast the flow turns at each cell, clockwise.
pub fn Flow.curl(self) -> Field {
  Field.of(@x.width, @x.height, (x, y) => gradient(@y, x, y).x - gradient(@x, x, y).y)
}

// Returns how far the flow carries a speck from each cell in this time, which may be negative.
pub fn Flow.travel(self, seconds: F32) -> Flow {
  Flow.of(@x.width, @x.height, (x, y) => {
    halfway = vec2(F32(x), F32(y)) + @at(x, y).scale(0.5 * seconds)
    @sample(halfway).scale(seconds)
  })
}
