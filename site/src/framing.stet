// Which part of the field is on the screen.
import ./lens { Lens }
import ./plan { Field }
import ./vector { Circle, Vector }

pub const most_zoom = 4.0

// The canvas is `size` pixels, and its clearing is the part that no control covers.
pub data Screen { size: Vector, clearing_middle: Vector, clearing_size: Vector }

// Whether a window of this size lies the other way from the field. A square one never does.
pub fn is_turned(size: Vector, field: Field) -> Bool {
  match field {
    :wide => size.y > size.x
    :tall => size.x > size.y
  }
}

// The scale at which the whole field fits in the clearing.
fn Screen.fit(self, field: Field) -> F64 {
  fit = min(@clearing_size.x / field.half_width, @clearing_size.y / field.half_height) / 2.0
  max(fit, 0.05)
}

// The scale of a view that isn't zoomed. In a turned window, a field that fitted would leave the
// edges bare. A window that's been squeezed flat counts as one pixel thick.
pub fn Screen.least_scale(self, field: Field) -> F64 {
  claim if not is_turned(@size, field) { identical(result, @fit(field)) }

  if not is_turned(@size, field) { return @fit(field) }
  @fit(field) * max(@size.x, @size.y) / max(min(@size.x, @size.y), 1.0)
}

// How much of the field's width and height is in the clearing, when nothing is zoomed.
fn Screen.share_shown(self, field: Field) -> Vector {
  if not is_turned(@size, field) { return Vector { x: 1.0, y: 1.0 } }
  reach = @clearing_size / 2.0 / @least_scale(field)
  Vector { x: min(reach.x / field.half_width, 1.0), y: min(reach.y / field.half_height, 1.0) }
}

// The nearest pixel that's in the clearing.
pub fn Screen.in_clearing(self, pixel: Vector) -> Vector {
  @clearing_middle + (pixel - @clearing_middle).within(@clearing_size / 2.0)
}

// `middle` is the point of the picture that's in the middle of the clearing.
pub data Framing { zoom: F64 = 1.0, middle: Vector = Vector {} }

pub fn Framing.lens(self, screen: Screen, field: Field) -> Lens {
  Lens.aimed(screen.size, @middle, screen.clearing_middle, screen.least_scale(field) * @zoom)
}

// Whether all of a circle of the field is in the clearing.
pub fn Framing.shows(self, circle: Circle, screen: Screen, field: Field) -> Bool {
  (gap, shown) = (circle.middle - @middle, screen.share_shown(field) / @zoom)
  gap.x.abs() + circle.radius <= field.half_width * shown.x
    and gap.y.abs() + circle.radius <= field.half_height * shown.y
}

// The opening view, unless a turned window cuts off some of this circle there. Then it's the view
// that has the circle nearest its middle.
pub fn Framing.taking_in(circle: Circle, screen: Screen, field: Field) -> Framing {
  opening = Framing {}
  if opening.shows(circle, screen, field) { return opening }
  Framing { middle: circle.middle }.kept_in(screen, field)
}

// Zooms about a point of the picture, which stays where it is on the screen.
pub fn Framing.zoomed(self, factor: F64, about: Vector, screen: Screen, field: Field) -> Framing {
  zoom = (@zoom * factor).clamp(1.0, most_zoom)
  Framing { zoom, middle: about + (@middle - about) * (@zoom / zoom) }.kept_in(screen, field)
}

// Zooms, and brings what was at one pixel as near to another as the field allows.
pub fn Framing.carried(
  self,
  from: Vector,
  to: Vector,
  factor: F64,
  screen: Screen,
  field: Field,
) -> Framing {
  zoom = (@zoom * factor).clamp(1.0, most_zoom)
  middle = @lens(screen, field).point_at(from) - Framing { zoom }.lens(screen, field).point_at(to)
  Framing { zoom, middle }.kept_in(screen, field)
}

pub fn Framing.panned(self, by: Vector, screen: Screen, field: Field) -> Framing {
  Framing { zoom: @zoom, middle: @middle + by }.kept_in(screen, field)
}

// The view can go as far as the field's edges, and no further. A turned window cuts off the field's
// ends, so it can go to those even when it isn't zoomed, and every insect stays within reach.
pub fn Framing.kept_in(self, screen: Screen, field: Field) -> Framing {
  shown = screen.share_shown(field) / @zoom
  slack = Vector { x: field.half_width * (1.0 - shown.x), y: field.half_height * (1.0 - shown.y) }
  Framing { zoom: @zoom, middle: @middle.within(slack) }
}

// Goes a share of the way to the goal. Easing the view's width, and not its zoom, keeps the point
// that's being zoomed about still.
pub fn Framing.toward(self, goal: Framing, share: F64) -> Framing {
  if (@zoom - goal.zoom).abs() < 0.001 and (@middle - goal.middle).length() < 0.2 { return goal }
  width = 1.0 / @zoom + (1.0 / goal.zoom - 1.0 / @zoom) * share
  Framing { zoom: 1.0 / width, middle: @middle + (goal.middle - @middle) * share }
}
