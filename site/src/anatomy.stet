// The insects' bodies. Each is put together from leaf shapes, in a space where the body is about
// one unit long, with its middle at (0, 0) and its head toward +x.
import ./shape { Shape }
import ./vector { Frame, Vector }

// A `blade` is broad enough to have veins, and a `limb` isn't.
pub type Kind = blade | limb
pub data Part { kind: Kind, shape: Shape, frame: Frame }
pub data Anatomy { parts: List<Part>, eyes: List<Vector> }

// No part reaches further than this from the middle.
pub const body_radius = 0.66

// An insect's outline is the pale line that comes loose. It's this wide, along each part's edges.
pub const outline_width = 0.024

// For pointing, an edge is cut into straight pieces, which stray from it by less than 0.001.
const edge_pieces = 32
const outline_reach = outline_width / 2.0 + 0.001

fn at(x: F64, y: F64) -> Vector { Vector { x, y } }

fn part(kind: Kind, shape: Shape, from: Vector, to: Vector, half_width: F64) -> Part {
  along = to - from
  across = along.turned() * (half_width / along.length())
  Part { kind, shape, frame: Frame { origin: from, along, across } }
}

fn blade(shape: Shape, from: Vector, to: Vector, half_width: F64) -> Part {
  part(:blade, shape, from, to, half_width)
}

// A limb runs a little past its far joint, so that its point overlaps the next one.
fn limb(from: Vector, to: Vector, half_width: F64) -> Part {
  part(:limb, :lobe, from, to + (to - from) * 0.12, half_width)
}

fn leg(hip: Vector, knee: Vector, foot: Vector, thigh: F64, shin: F64 = 0.014) -> List<Part> {
  [limb(hip, knee, thigh), limb(knee, foot, shin)]
}

fn flipped(point: Vector) -> Vector { at(point.x, -point.y) }

// These parts, and their twins on the other side of the body.
fn paired(parts: [Part]) -> List<Part> {
  parts.flat_map(it => {
    Frame { origin, along, across } = it.frame
    twin = Frame { origin: flipped(origin), along: flipped(along), across: -flipped(across) }
    [it, Part { ..it, frame: twin }]
  })
}

pub fn walking_leaf() -> Anatomy {
  side = leg(at(0.27, 0.02), at(0.42, 0.19), at(0.57, 0.13), 0.058, shin: 0.024)
    + leg(at(0.18, 0.04), at(0.2, 0.28), at(0.29, 0.39), 0.042)
    + leg(at(0.03, 0.12), at(-0.07, 0.33), at(-0.22, 0.39), 0.036)
  trunk = [
    blade(:lobe, at(0.22, 0.0), at(-0.58, 0.0), 0.245),
    limb(at(0.12, 0.0), at(0.35, 0.0), 0.06),
    limb(at(0.44, 0.0), at(0.3, 0.0), 0.05),
  ]

  Anatomy { parts: paired(side) + trunk, eyes: [at(0.4, 0.034), at(0.4, -0.034)] }
}

pub fn giant_leaf() -> Anatomy {
  side = leg(at(0.28, 0.02), at(0.42, 0.22), at(0.57, 0.17), 0.082, shin: 0.036)
    + leg(at(0.19, 0.05), at(0.19, 0.32), at(0.28, 0.43), 0.056, shin: 0.02)
    + leg(at(0.02, 0.16), at(-0.06, 0.39), at(-0.21, 0.45), 0.042, shin: 0.02)
    + [blade(:lobe, at(-0.1, 0.08), at(-0.48, 0.25), 0.12)]
  trunk = [
    blade(:lobe, at(0.23, 0.0), at(-0.6, 0.0), 0.29),
    limb(at(0.13, 0.0), at(0.36, 0.0), 0.068),
    limb(at(0.45, 0.0), at(0.31, 0.0), 0.054),
  ]

  Anatomy { parts: paired(side) + trunk, eyes: [at(0.41, 0.037), at(0.41, -0.037)] }
}

// A katydid is seen from the side, with its legs toward +y.
pub fn katydid() -> Anatomy {
  legs = leg(at(0.28, 0.08), at(0.41, 0.18), at(0.43, 0.34), 0.02)
    + leg(at(0.2, 0.09), at(0.17, 0.22), at(0.23, 0.35), 0.02)
    + leg(at(0.1, 0.1), at(-0.27, 0.2), at(-0.2, 0.38), 0.04)
  trunk = [
    limb(at(0.39, -0.03), at(0.53, -0.3), 0.009),
    limb(at(0.39, -0.03), at(0.36, -0.4), 0.009),
    blade(:lobe, at(0.26, 0.03), at(-0.6, -0.14), 0.235),
    limb(at(0.15, 0.01), at(0.37, 0.03), 0.085),
    limb(at(0.36, -0.06), at(0.42, 0.13), 0.06),
  ]

  Anatomy { parts: legs + trunk, eyes: [at(0.39, -0.005)] }
}

pub fn moth() -> Anatomy {
  side = [
    limb(at(0.23, 0.01), at(0.42, 0.14), 0.02),
    blade(:heart, at(-0.33, 0.33), at(0.08, -0.01), 0.17),
    blade(:heart, at(0.19, 0.57), at(0.07, -0.03), 0.195),
  ]

  trunk = [limb(at(0.17, 0.0), at(-0.27, 0.0), 0.055), limb(at(0.26, 0.0), at(0.13, 0.0), 0.048)]
  Anatomy { parts: paired(side) + trunk, eyes: [at(0.225, 0.032), at(0.225, -0.032)] }
}

pub fn mantis() -> Anatomy {
  side = leg(at(0.27, 0.08), at(0.43, 0.24), at(0.56, 0.14), 0.036, shin: 0.022)
    + leg(at(0.02, 0.04), at(0.02, 0.3), at(0.12, 0.43), 0.016)
    + leg(at(-0.08, 0.06), at(-0.22, 0.29), at(-0.42, 0.36), 0.016)
    + [limb(at(0.46, 0.01), at(0.61, 0.05), 0.007)]
  trunk = [
    blade(:lobe, at(0.1, 0.0), at(-0.62, 0.0), 0.19),
    blade(:heart, at(0.38, 0.0), at(-0.01, 0.0), 0.21),
    part(:limb, :heart, at(0.48, 0.0), at(0.34, 0.0), 0.072),
  ]

  Anatomy { parts: paired(side) + trunk, eyes: [at(0.455, 0.054), at(0.455, -0.054)] }
}

pub fn Anatomy.has(self, point: Vector) -> Bool {
  @parts.any(it => it.shape.half_at(it.frame.locate(point)) is not none)
}

// For each piece of each edge, its point that's nearest to this one.
fn Anatomy.edges_near(self, point: Vector) -> List<Vector> {
  var nearest = List<Vector>()
  for it in @parts {
    for edge in [it.shape.low, it.shape.high] {
      corners = List.filled_by(edge_pieces + 1, i => {
        it.frame.place(edge.point_at((F64(i) / F64(edge_pieces)).powi(2)))
      })

      for i in 0..edge_pieces { nearest.push(point.onto(corners[i], corners[i + 1])) }
    }
  }

  nearest
}

pub fn Anatomy.outline_has(self, point: Vector) -> Bool {
  @edges_near(point).any(on_edge => (point - on_edge).length() <= outline_reach)
}

// For each piece of the outline, its point that's nearest to this one.
pub fn Anatomy.outline_near(self, point: Vector) -> List<Vector> {
  var nearest = @edges_near(point)
  for edit it in nearest {
    gap = (point - it).length()
    it = if gap <= outline_reach { point } else { it + (point - it) * (outline_reach / gap) }
  }

  nearest
}

// Points that are spread evenly over the body, at which it's compared with the thicket.
pub fn Anatomy.spots(self) -> List<Vector> {
  var spots = List<Vector>()
  for column in -8..=8 {
    for row in -8..=8 {
      point = at(F64(column), F64(row)) * 0.08
      if @has(point) { spots.push(point) }
    }
  }

  spots
}
