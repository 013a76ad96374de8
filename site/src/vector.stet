// Points and frames in the plane. As on a canvas, y points down.

pub data Vector { x: F64 = 0.0, y: F64 = 0.0 }
pub Vector is vector

// The angle is in radians, clockwise from the right.
pub fn Vector.polar(angle: F64, length: F64) -> Vector {
  Vector { x: angle.cos() * length, y: angle.sin() * length }
}

pub fn Vector.length(self) -> F64 { (@x * @x + @y * @y).sqrt() }

pub fn Vector.dot(self, other: Vector) -> F64 { @x * other.x + @y * other.y }

// The nearest point of the straight line between two others.
pub fn Vector.onto(self, from: Vector, to: Vector) -> Vector {
  line = to - from
  from + line * ((self - from).dot(line) / line.dot(line)).clamp(0.0, 1.0)
}

// The nearest point that's no further from (0, 0) than `reach`, across or down.
pub fn Vector.within(self, reach: Vector) -> Vector {
  Vector { x: min(max(@x, -reach.x), reach.x), y: min(max(@y, -reach.y), reach.y) }
}

// A quarter turn clockwise.
pub fn Vector.turned(self) -> Vector { Vector { x: -@y, y: @x } }

pub data Circle { middle: Vector, radius: F64 }

// Where a flat shape lies. Its own point (0, 0) is at `origin`, and its x and y axes run `along`
// and `across`.
pub data Frame { origin: Vector, along: Vector, across: Vector }

// Takes a point of the shape to the plane.
pub fn Frame.place(self, point: Vector) -> Vector {
  Vector {
    x: @origin.x + @along.x * point.x + @across.x * point.y,
    y: @origin.y + @along.y * point.x + @across.y * point.y,
  }
}

// Takes a frame that's inside the shape to the plane.
pub fn Frame.holding(self, inner: Frame) -> Frame {
  Frame {
    origin: @place(inner.origin),
    along: @place(inner.along) - @origin,
    across: @place(inner.across) - @origin,
  }
}

// Takes a point of the plane back to the shape.
pub fn Frame.locate(self, point: Vector) -> Vector {
  (x, y) = (point.x - @origin.x, point.y - @origin.y)
  area = @along.x * @across.y - @along.y * @across.x
  Vector { x: (x * @across.y - y * @across.x) / area, y: (y * @along.x - x * @along.y) / area }
}

test "a frame locates the points that it places" {
  frame = Frame {
    origin: Vector { x: 10.0, y: 20.0 },
    along: Vector { x: 4.0, y: 2.0 },
    across: Vector { x: -1.0, y: 3.0 },
  }

  expect frame.place(Vector { x: 0.5, y: 2.0 }) == Vector { x: 10.0, y: 27.0 }
  expect frame.locate(Vector { x: 10.0, y: 27.0 }) == Vector { x: 0.5, y: 2.0 }
}
