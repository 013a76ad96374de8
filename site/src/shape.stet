// The flat shapes that leaves, stems and insects are all cut from. Each runs from x = 0 at its base
// to x = 1 at its tip, between two edges, with a rib down the middle. The same curves are drawn and
// measured, so what the rules see is what the searcher sees.
import ./vector { Vector }

// The heights of a cubic Bézier curve's control points. Their x's are always 0, 0, 1/3 and 1, which
// makes x the square of the curve's parameter, and lets a leaf have a round base.
pub data Curve { first: F64, second: F64, third: F64, last: F64 }

fn curve(first: F64, second: F64, third: F64, last: F64) -> Curve {
  Curve { first, second, third, last }
}

pub fn Curve.height_at(self, x: F64) -> F64 {
  done = x.sqrt()
  left = 1.0 - done
  left * left * (left * @first + 3.0 * done * @second) + x * (3.0 * left * @third + done * @last)
}

pub fn Curve.point_at(self, x: F64) -> Vector { Vector { x, y: @height_at(x) } }

// No shape has a point further than this from its x axis.
pub const most_height = 1.05

pub table Shape | low: Curve                       | rib: Curve                 | high: Curve {
  oval          | curve(0.0, -0.3, -1.7, 0.0)      | curve(0.0, 0.0, 0.3, 0.0)  | curve(0.0, 0.4, 1.95, 0.0)
  heart         | curve(0.0, -1.0, -1.7, 0.15)     | curve(0.0, 0.0, 0.0, 0.15) | curve(0.0, 1.0, 1.6, 0.15)
  sickle        | curve(0.0, -0.3, -1.9, 0.9)      | curve(0.0, 0.0, -0.4, 0.9) | curve(0.0, 0.3, 1.3, 0.9)
  lobe          | curve(0.0, -0.6, -1.7, 0.0)      | curve(0.0, 0.0, 0.0, 0.0)  | curve(0.0, 0.6, 1.7, 0.0)
  stem          | curve(-0.04, -0.04, -0.03, 0.99) | curve(0.0, 0.0, 0.0, 1.0)  | curve(0.04, 0.04, 0.03, 1.01)
}

pub type Half = low | high

// Which side of the rib a point is on, or none if it's outside.
pub fn Shape.half_at(self, point: Vector) -> Half? {
  if not (0.0 <= point.x <= 1.0 and point.y.abs() <= most_height) { return none }
  if point.y < @low.height_at(point.x) or point.y > @high.height_at(point.x) { return none }
  if point.y < @rib.height_at(point.x) { :low } else { :high }
}

test "a point is on one side of the rib, or outside" {
  expect Shape.lobe.half_at(Vector { x: 0.25, y: 0.86 }) == some(:high)
  expect Shape.lobe.half_at(Vector { x: 0.25, y: -0.86 }) == some(:low)
  expect Shape.lobe.half_at(Vector { x: 0.25, y: 0.87 }) is none
  expect Shape.lobe.half_at(Vector { x: 1.01, y: 0.0 }) is none
  expect Shape.lobe.half_at(Vector { x: F64.nan(), y: 0.0 }) is none
}

test "the rib is between the edges, which stay within the most height" {
  for shape in Shape.all {
    for hundredths in 1..100 {
      x = F64(hundredths) / 100.0
      (low, high) = (shape.low.height_at(x), shape.high.height_at(x))
      expect -most_height <= low < shape.rib.height_at(x) < high <= most_height
    }
  }
}
