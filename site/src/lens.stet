// How the picture is laid on a canvas.
import ./vector { Frame, Vector }

// The canvas is `size` pixels, the picture's (0, 0) is at `origin`, and its unit is `scale` pixels.
pub data Lens { size: Vector, origin: Vector, scale: F64 }

// A lens that puts a point of the picture at a pixel.
pub fn Lens.aimed(size: Vector, point: Vector, pixel: Vector, scale: F64) -> Lens {
  Lens { size, origin: pixel - point * scale, scale }
}

pub fn Lens.pixel_of(self, point: Vector) -> Vector { @origin + point * @scale }
pub fn Lens.point_at(self, pixel: Vector) -> Vector { (pixel - @origin) / @scale }

pub fn Lens.project(self, frame: Frame) -> Frame {
  Frame {
    origin: @pixel_of(frame.origin),
    along: frame.along * @scale,
    across: frame.across * @scale,
  }
}

// The same view on a canvas that has more pixels.
pub fn Lens.sharpened(self, ratio: F64) -> Lens {
  Lens { size: @size * ratio, origin: @origin * ratio, scale: @scale * ratio }
}
