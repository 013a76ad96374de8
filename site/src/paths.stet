// Shapes and insects as SVG path data, which a canvas can draw too.
import ./anatomy { Anatomy }
import ./shape { Curve, Shape }
import ./vector { Frame, Vector }

const unit = Frame { origin: Vector {}, along: Vector { x: 1.0 }, across: Vector { y: 1.0 } }

fn point(frame: Frame, x: F64, y: F64) -> Text {
  placed = frame.place(Vector { x, y })
  "{placed.x.to_fixed(4)} {placed.y.to_fixed(4)}"
}

// From a curve's base to its tip.
fn outward(curve: Curve, frame: Frame) -> Text {
  "M {point(frame, 0.0, curve.first)} C {point(frame, 0.0, curve.second)} "
    + "{point(frame, 1.0 / 3.0, curve.third)} {point(frame, 1.0, curve.last)} "
}

// Out along one curve, and back along another.
fn between(out: Curve, back: Curve, frame: Frame) -> Text {
  outward(out, frame)
    + "L {point(frame, 1.0, back.last)} C {point(frame, 1.0 / 3.0, back.third)} "
    + "{point(frame, 0.0, back.second)} {point(frame, 0.0, back.first)} Z "
}

pub fn whole(shape: Shape, frame: Frame = unit) -> Text { between(shape.low, shape.high, frame) }

pub fn low_half(shape: Shape) -> Text { between(shape.low, shape.rib, unit) }

// The rib and the side veins, as slivers to fill. That's quicker than stroking them, and they
// taper.
pub fn veins(shape: Shape, frame: Frame = unit) -> Text {
  rib = shape.rib
  var path = between(
    Curve { ..rib, first: rib.first - 0.05, second: rib.second - 0.05 },
    Curve { ..rib, first: rib.first + 0.05, second: rib.second + 0.05 },
    frame,
  )
  for x in [0.06, 0.22, 0.39, 0.56] {
    path += side_vein(rib, shape.low, x, frame) + side_vein(rib, shape.high, x + 0.04, frame)
  }

  path
}

fn side_vein(rib: Curve, edge: Curve, x: F64, frame: Frame) -> Text {
  end = x + 0.21
  height = rib.height_at(end) * 0.15 + edge.height_at(end) * 0.85
  bow = point(frame, x + 0.08, rib.height_at(x) * 0.35 + height * 0.65)
  "M {point(frame, x, rib.height_at(x))} Q {bow} {point(frame, end, height)} "
    + "Q {bow} {point(frame, x + 0.026, rib.height_at(x + 0.026))} Z "
}

// Every part winds the same way, so filling this paints their union.
pub fn silhouette(anatomy: Anatomy, frame: Frame = unit) -> Text {
  anatomy.parts.map(part => whole(part.shape, frame: frame.holding(part.frame))).join("")
}

// The veins with which an insect's broad parts pass for leaves.
pub fn markings(anatomy: Anatomy) -> Text {
  blades = anatomy.parts.filter(part => part.kind == :blade)
  blades.map(part => veins(part.shape, frame: part.frame)).join("")
}

// The edges of those broad parts.
pub fn trunk(anatomy: Anatomy) -> Text {
  blades = anatomy.parts.filter(part => part.kind == :blade)
  blades.map(part => whole(part.shape, frame: part.frame)).join("")
}

pub fn eyes(anatomy: Anatomy) -> Text {
  circle = "a 0.016 0.016 0 1 0 0.032 0 a 0.016 0.016 0 1 0 -0.032 0 Z "
  anatomy.eyes.map(eye => "M {point(unit, eye.x - 0.016, eye.y)} {circle}").join("")
}
