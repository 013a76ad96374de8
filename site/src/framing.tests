const laptop = Screen {
  size: Vector { x: 760.0, y: 600.0 },
  clearing_middle: Vector { x: 380.0, y: 280.0 },
  clearing_size: Vector { x: 760.0, y: 440.0 },
}

const corner = Vector { x: 760.0, y: 370.0 }

test "the whole field fits the clearing at first" {
  lens = Framing {}.lens(laptop, :wide)
  expect lens.pixel_of(corner) == Vector { x: 760.0, y: 465.0 }
  expect lens.point_at(Vector { x: 0.0, y: 95.0 }) == -corner
}

test "the point that's zoomed about stays still, all the way in" {
  about = Vector { x: 400.0, y: -100.0 }
  goal = Framing {}.zoomed(2.0, about, laptop, :wide)
  for framing in [goal, Framing {}.toward(goal, 0.3)] {
    expect (framing.lens(laptop, :wide).pixel_of(about) - Vector { x: 580.0, y: 230.0 }).length()
      < 0.001
  }
}

test "a close view reaches the field's corner, and zooming out shows it all again" {
  close = Framing {}.zoomed(100.0, Vector {}, laptop, :wide).panned(corner * 9.0, laptop, :wide)
  expect close.zoom == most_zoom
  expect close.lens(laptop, :wide).pixel_of(corner) == Vector { x: 760.0, y: 465.0 }
  expect close.zoomed(0.001, corner, laptop, :wide) == Framing {}
}

test "the whole field fits any clearing of 80 pixels or more, in a window that isn't turned" (
  width: u16,
  height: u16,
  field: Field,
) {
  size = Vector { x: F64(width) + 80.0, y: F64(height) + 80.0 }
  square = Vector { x: size.x + size.y, y: size.x + size.y }
  window = if (size.x > size.y) == (field == :wide) { size * 2.0 } else { square }
  screen = Screen { size: window, clearing_middle: size * 0.75, clearing_size: size }
  for far_corner in [field.reach(), -field.reach()] {
    offset = Framing {}.lens(screen, field).pixel_of(far_corner) - screen.clearing_middle
    expect offset.x.abs() <= size.x / 2.0 + 0.001 and offset.y.abs() <= size.y / 2.0 + 0.001
  }
}

test "a turned window that's been squeezed flat still has a picture that can be painted" {
  (size, field) = each((Vector { x: 800.0 }, Field.tall), (Vector { y: 800.0 }, Field.wide))
  screen = Screen { size, clearing_middle: size / 2.0, clearing_size: size }
  lens = Framing {}.lens(screen, field)
  expect lens.scale.is_finite() and lens.origin == size / 2.0
}

// A window of any shape, with bars like the page's above and below its clearing.
fn screen_of(width: u16, height: u16) -> Screen {
  clearing_size = Vector { x: F64(width % 4000) + 200.0, y: F64(height % 4000) + 80.0 }
  Screen {
    size: clearing_size + Vector { y: 180.0 },
    clearing_middle: clearing_size / 2.0 + Vector { y: 76.0 },
    clearing_size,
  }
}

fn is_in_clearing(point: Vector, framing: Framing, screen: Screen, field: Field) -> Bool {
  pixel = framing.lens(screen, field).pixel_of(point)
  (screen.in_clearing(pixel) - pixel).length() < 0.001
}

test "in any window, at any zoom, looking around brings each corner of the field into view" (
  width: u16,
  height: u16,
  field: Field,
  closeness: u8,
) {
  screen = screen_of(width, height)
  framing = Framing {}.zoomed(1.0 + F64(closeness) / 64.0, Vector {}, screen, field)
  for far_corner in [field.reach(), -field.reach()] {
    expect is_in_clearing(far_corner, framing.panned(far_corner, screen, field), screen, field)
  }
}

test "looking around shows no more of the clearing than the field and the opening view" (
  width: u16,
  height: u16,
  field: Field,
  closeness: u8,
  x: i16,
  y: i16,
) {
  screen = screen_of(width, height)
  framing = Framing {}.zoomed(1.0 + F64(closeness) / 64.0, Vector {}, screen, field)
    .panned(Vector { x: F64(x), y: F64(y) }, screen, field)
  opening = screen.clearing_size / 2.0 / Framing {}.lens(screen, field).scale
  reach = screen.clearing_size / 2.0 / framing.lens(screen, field).scale
  expect framing.middle.x.abs() + reach.x <= max(field.half_width, opening.x) + 0.001
  expect framing.middle.y.abs() + reach.y <= max(field.half_height, opening.y) + 0.001
}

test "a circle of the field that's taken in is in the clearing, if the clearing is large enough" (
  width: u16,
  height: u16,
  field: Field,
  x: i8,
  y: i8,
) {
  (screen, radius) = (screen_of(width, height), 90.0)
  middle = Vector {
    x: (field.half_width - radius) * F64(x) / 128.0,
    y: (field.half_height - radius) * F64(y) / 128.0,
  }

  framing = Framing.taking_in(Circle { middle, radius }, screen, field)
  expect framing.zoom == 1.0 and is_in_clearing(middle, framing, screen, field)
  corners = [1.0, -1.0].map(side => middle + Vector { x: radius, y: radius } * side)
  across = 2.0 * radius * framing.lens(screen, field).scale
  if across <= min(screen.clearing_size.x, screen.clearing_size.y) {
    expect corners.all(it => is_in_clearing(it, framing, screen, field))
  }

  if corners.all(it => is_in_clearing(it, Framing {}, screen, field)) {
    expect framing == Framing {}
  }
}
